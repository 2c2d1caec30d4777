// The ants. Each is drawn in a frame of her own, in which she's 1 long and faces along x.
import math { pi }
import shading {
  Quad, Rgb, Rgba, Vec2, abs, black, cos, saturate, sign, sin, smoothstep, vec2, white,
}
import ../sim/ant { Ant }
import ./colors
import ./light { Light }

// `build` is how stout she is, and is 1 for a middling ant.
pub data Figure { at: Vec2, heading: Vec2, length: F32, build: F32, stride: F32, color: Rgb }

pub fn Figure.new(ant: Ant) -> Figure {
  build: F32 = match ant.species {
    :quick => 1
    :strong => 1.2
    :sun => 0.92
  }

  // She seems to shrink as she goes down the hole.
  emerged = 0.45 + 0.55 * smoothstep(0.8, 2.6, ant.distance_to(ant.species.nest()))
  length = ant.habits().length * emerged
  Figure {
    at: ant.at,
    heading: ant.heading,
    length,
    build,
    stride: ant.stride,
    color: colors.body(ant.species),
  }
}

pub fn Figure.quad(self) -> Quad { Quad.square(@at, @length * 0.85) }

fn Figure.local(self, offset: Vec2) -> Vec2 {
  offset.rotate(vec2(@heading.x, -@heading.y)) / @length
}

// The result is premultiplied, and includes her shadow.
pub fn Figure.color_at(self, at: Vec2, light: Light) -> Rgba {
  local = @local(at - @at)
  part = @body_at(local)
  cast = @body_at(@local(at - @at - light.shadow * (@length * 0.13)))
  shadow = black.with_alpha(smoothstep(0.06, -0.04, cast.distance) * 0.5)
  limbs = light.coverage(@limb_distance(local) * @length) * 0.9

  slope = part.slope.rotate(@heading)
  gleam = smoothstep(0.55, 0.1, (slope + light.shadow * 0.4).length())
  shell = @color * light.relief(slope * 1.3) * (1.15 - slope.length_squared() * 0.85)
    + (@color + 0.25) * (gleam * 0.55)
  shadow
    .mix((@color * 0.16).opaque(), limbs)
    .mix(shell.opaque(), light.coverage(part.distance * @length))
}

// `slope` runs from the middle of a part of her body, and has a length of 1 at its edge.
data Part { distance: F32, slope: Vec2 }

fn oval(offset: Vec2, radii: Vec2) -> Part {
  slope = offset / radii
  Part { distance: (slope.length() - 1) * radii.y, slope: slope / max(slope.length(), 1) }
}

fn nearer(a: Part, b: Part) -> Part {
  if a.distance < b.distance { a } else { b }
}

fn Figure.body_at(self, local: Vec2) -> Part {
  gaster = oval(local - vec2(-0.3, sin(@stride) * 0.012), vec2(0.21, 0.135 * @build))
  waist = oval(local - vec2(-0.07, 0), vec2(0.06, 0.045))
  thorax = oval(local - vec2(0.08, 0), vec2(0.14, 0.075 * @build))
  head = oval(local - vec2(0.3, 0), vec2(0.115, 0.098 * @build) * @build)
  nearer(nearer(gaster, waist), nearer(thorax, head))
}

// She's the same on both sides, except that her legs move in two sets of three.
fn Figure.limb_distance(self, local: Vec2) -> F32 {
  (point, side) = (vec2(local.x, abs(local.y)), sign(local.y))
  var nearest: F32 = 1
  for pair in 0..3 {
    forward = 1 - F32(pair)
    swing = sin(@stride + F32(pair) * pi) * side * 0.1
    knee = vec2(0.06 + forward * 0.15 + swing * 0.5, 0.2)
    foot = vec2(forward * 0.36 + swing - 0.03, 0.42 - abs(forward) * 0.07) / @build.sqrt()
    nearest = min(nearest, jointed(point, vec2(0.07 + forward * 0.05, 0), knee, foot))
  }

  wave = cos(@stride + side) * 0.04
  feeler = jointed(point, vec2(0.36, 0.04), vec2(0.46, 0.17), vec2(0.64, 0.14 + wave))
  jaw = jointed(point, vec2(0.36, 0.07), vec2(0.41, 0.06) * @build, vec2(0.46 * @build, 0.015))
  min(nearest - 0.014 * @build, min(feeler - 0.008, jaw - 0.012 * @build))
}

// The distance to a line with one bend in it.
fn jointed(point: Vec2, start: Vec2, bend: Vec2, end: Vec2) -> F32 {
  min(straight(point, start, bend), straight(point, bend, end))
}

fn straight(point: Vec2, start: Vec2, end: Vec2) -> F32 {
  along = saturate((point - start).dot(end - start) / (end - start).length_squared())
  (point - start.mix(end, along)).length()
}
