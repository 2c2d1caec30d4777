// Two strings of paper lanterns, which hang over the square and come on at dusk.
import math { pi, tau }
import shading { Quad, Rgb, Rgba, Vec2, abs, cos, exp, fract, rgb, sin, smoothstep, vec2 }
import ./light { Light }

const per_string = 9
const spacing: F32 = 24
const pool_radius: F32 = 36
const half_size: Vec2 = vec2(2.3, 1.9)

// From the cord to the middle of a lantern.
const drop: F32 = 3
const iron = rgb(0.02, 0.012, 0.01)

// `color` is that of its light.
pub data Lantern { at: Vec2, color: Rgb, paper: Rgb }

// `first` is the place of its first lantern, before any sag.
pub data Cord { first: Vec2 }

pub const cords: List<Cord> = [Cord { first: vec2(-14, 27) }, Cord { first: vec2(-2, 63) }]

// The cords sag, and swing in the breeze. A day holds a whole number of swings.
fn Cord.y_at(self, x: F32, light: Light) -> F32 {
  swing = sin(light.time * tau / 5 + (x - @first.x) / spacing * 0.7 + (@first.y - 27) / 18) * 0.9
  @first.y + sin(x / 56) * 9 + swing
}

pub fn all(light: Light) -> List<Lantern> {
  papers = [rgb(1.5, 0.5, 0.05), rgb(1.5, 0.16, 0.06), rgb(1.3, 0.2, 0.45)]
  List.filled_by(2 * per_string, number => {
    cord = cords[number / per_string]
    x = cord.first.x + F32(number % per_string) * spacing
    warmth = rgb(1, 0.6, 0.24).mix(rgb(1, 0.5, 0.42), F32(number % 3) / 2)
    Lantern {
      at: vec2(x, cord.y_at(x, light)),
      color: warmth * light.night,
      paper: papers[number % 3],
    }
  })
}

// ## The pool of light on the ground

pub fn Lantern.pool_quad(self) -> Quad { Quad.square(@at + vec2(0, 4), pool_radius) }

pub fn Lantern.pool_at(self, at: Vec2) -> Rgba {
  distance = (at - @at - vec2(0, 4)).length()
  (@color * (1.0 / (1 + distance * distance / 150) * smoothstep(pool_radius, 8, distance))).opaque()
}

// ## The cord and the lantern itself

// They hang straight down the window. `is_turned` is the camera's.
fn upright(offset: Vec2, is_turned: Bool) -> Vec2 {
  if is_turned { vec2(offset.y, offset.x) } else { offset }
}

// They're left out by day, when they'd only hide the ants.
fn presence(light: Light) -> F32 { smoothstep(0, 0.4, light.night) }

pub fn Cord.quad(self) -> Quad {
  middle = @first + vec2(spacing * (per_string - 1) / 2, 0)
  Quad.rectangle(middle, vec2(spacing * (per_string + 1) + 12, 34), 0)
}

// It droops from each lantern to the next, and ends at a post beyond the square.
pub fn Cord.color_at(self, at: Vec2, is_turned: Bool, light: Light) -> Rgba {
  place = at + upright(vec2(0, drop), is_turned)
  along = (place.x - @first.x) / spacing
  off_line = place.y - @y_at(place.x, light) - sin(fract(along) * pi) * 2.2
  past_end = (abs(along - (per_string - 1) / 2) - (per_string + 1) / 2) * spacing
  cord = light.coverage(max(abs(off_line) - max(0.11, light.pixel * 0.5), past_end))
  post = light.coverage(vec2(past_end, off_line).length() - 1.3)
  rgb(1.1, 0.85, 0.5).mix(iron, post).with_alpha(max(cord * 0.9, post) * presence(light))
}

pub fn Lantern.quad(self) -> Quad { Quad.square(@at, 7) }

pub fn Lantern.halo_at(self, at: Vec2) -> Rgba {
  distance = (at - @at).length()
  (@color * (exp(distance * -0.55) * smoothstep(7, 4, distance))).opaque()
}

// A ribbed paper globe with a candle in it, between two caps, with a hook above and a tassel below.
pub fn Lantern.color_at(self, at: Vec2, is_turned: Bool, light: Light) -> Rgba {
  local = upright(at - @at, is_turned)
  globe = local / half_size
  ribs = 0.72 + cos(globe.x / max(1 - globe.y * globe.y, 0.05).sqrt() * 17) * 0.28
  candle = rgb(3, 2.3, 1.2) * exp(globe.length_squared() * -11)
  paper =
    (@paper * (1.15 - globe.length_squared() * 0.75) * ribs + candle) * (0.3 + light.night * 0.7)

  caps = light.coverage(box(vec2(local.x, abs(local.y) - half_size.y), vec2(0.95, 0.28)))
  hook = light.coverage(box(local + vec2(0, 2.5), vec2(0.1, 0.5)))
  tassel = light.coverage(box(local - vec2(0, 2.9), vec2(0.1 + (local.y - 2.2) * 0.17, 0.7)))
  body = light.coverage((globe.length() - 1) * half_size.y)
  paper
    .mix(@paper * 0.6, tassel)
    .mix(iron, max(caps, hook))
    .with_alpha(max(max(body, tassel), max(caps, hook)) * presence(light))
}

// The distance outside a box that's centered on the origin, and reaches this far each way.
fn box(offset: Vec2, reach: Vec2) -> F32 { max(abs(offset.x) - reach.x, abs(offset.y) - reach.y) }
