// The wedding cake and its trolley, seen from above.
import math { tau }
import shading {
  Quad, Rgb, Rgba, Vec2, abs, black, cos, direction, noise, rgb, round, sin, smoothstep,
  transparent, vec2,
}
import ../sim/cake { Cake }
import ./light { Light }
import ./sponge { berry, cream }

const tiers = 3
const tier_height: F32 = 2.2
const half_size: Vec2 = vec2(16, 13)

pub data Trolley { at: Vec2, heading: Vec2, icing: Rgb }

pub fn Trolley.new(cake: Cake) -> Trolley {
  icing = match cake.flavor() {
    :vanilla => cream
    :strawberry => rgb(1.25, 0.72, 0.72)
    :chocolate => rgb(0.2, 0.08, 0.04)
  }

  Trolley { at: cake.at(), heading: cake.heading(), icing }
}

pub fn Trolley.quad(self) -> Quad { Quad.square(@at, 30) }

pub fn Trolley.color_at(self, at: Vec2, light: Light) -> Rgba {
  shadow = smoothstep(1.2, -1.2, @cloth_edge(at - light.shadow * 3))
  var color = over(black.with_alpha(shadow * 0.6), @cloth_at(at, light))
  for tier in 0..tiers {
    // The higher a tier is, the more it wobbles over the cobbles.
    wobble = vec2(sin(light.time * 13), cos(light.time * 9.5)) * (F32(tier) * 0.13 + 0.05)
    offset = at - @at - wobble
    radius = 10.6 - F32(tier) * 3.1
    cast = smoothstep(1.3, -0.2, (offset - light.shadow * tier_height).length() - radius)
    color = over(color, black.with_alpha(cast * 0.62))
    color = over(color, @tier_at(offset, radius, light))
    color = over(color, pearls_at(offset, radius, light))
    color = over(color, berries_at(offset, radius - 1.8, F32(12 - tier * 4), light))
  }

  over(color, rose_at(at - @at, light)) * light.overhead().opaque()
}

// Lays a color over a premultiplied one, and gives a premultiplied one.
fn over(below: Rgba, above: Rgba) -> Rgba { below.mix(above.rgb().opaque(), above.a) }

fn Trolley.cloth_edge(self, at: Vec2) -> F32 {
  local = (at - @at).rotate(vec2(@heading.x, -@heading.y))
  corner = local.abs() - half_size + 4
  scallops = abs(sin(local.y.atan2(local.x) * 22)) * 0.6
  corner.max(Vec2.zero()).length() + min(max(corner.x, corner.y), 0) - 4 - scallops
}

// A blue cloth with a lace border, and a silver platter on it.
fn Trolley.cloth_at(self, at: Vec2, light: Light) -> Rgba {
  (edge, offset) = (@cloth_edge(at), at - @at)
  lace = smoothstep(-1.6, -1.4, edge) * (1 - smoothstep(0.25, 0.1, abs(edge + 0.7)) * 0.6)
  cloth = (rgb(0.22, 0.36, 0.45) * (0.85 + noise(offset * 0.4) * 0.3)).mix(cream, lace)
  silver = rgb(0.6, 0.63, 0.68) * (1 + cos(offset.y.atan2(offset.x) * 4) * 0.35)
  cloth.mix(silver, light.coverage(offset.length() - 11.7)).with_alpha(light.coverage(edge))
}

fn Trolley.tier_at(self, offset: Vec2, radius: F32, light: Light) -> Rgba {
  shoulder = offset / radius * smoothstep(radius - 1.5, radius, offset.length())
  knife_marks = 0.72 + noise(vec2(offset.length() * 2.5, offset.x * 0.2)) * 0.1
  (@icing * light.relief(shoulder) * knife_marks).with_alpha(
    light.coverage(offset.length() - radius)
  )
}

// The way to `offset` from the nearest of `count` places that are spaced around a ring.
fn from_ring(offset: Vec2, radius: F32, count: F32) -> Vec2 {
  offset - direction(round(offset.y.atan2(offset.x) / tau * count) / count * tau) * radius
}

fn ball(offset: Vec2, radius: F32, color: Rgb, light: Light) -> Rgba {
  (color * light.relief(offset / radius * 1.3)).with_alpha(light.coverage(offset.length() - radius))
}

fn pearls_at(offset: Vec2, radius: F32, light: Light) -> Rgba {
  ball(from_ring(offset, radius - 0.2, round(radius * 5.5)), 0.58, cream, light)
}

fn berries_at(offset: Vec2, radius: F32, count: F32, light: Light) -> Rgba {
  local = from_ring(offset, radius, count)
  ball(local, 0.85, berry * (0.75 + noise(local * 5) * 0.7), light)
}

// A sugar rose, whose petals wind out from its middle.
fn rose_at(offset: Vec2, light: Light) -> Rgba {
  angle = offset.y.atan2(offset.x)
  petals = 0.8 + sin(offset.length() * 13 + angle * 2 + sin(angle * 5)) * 0.25
  ball(offset, 1.6 + sin(angle * 5) * 0.1, rgb(1.1, 0.3, 0.38) * petals, light)
}
