// Rose petals that the guests threw. They lie near the edges, and the ants take no notice of them.
import math { tau }
import shading { Quad, Rgba, Vec2, abs, black, direction, random, rgb, smoothstep, vec2 }
import ../sim/square
import ./light { Light }

pub data Petal { at: Vec2, facing: Vec2, size: F32, paleness: F32 }

pub const all: List<Petal> = List.filled_by(70, number => {
  seed = 5000 + number * 8
  around = direction(random(seed) * F32(tau)) * (0.43 + random(seed + 1) * 0.22)
  Petal {
    at: square.size * (around * vec2(1.15, 0.95) + 0.5),
    facing: direction(random(seed + 2) * F32(tau)),
    size: 1.1 + random(seed + 3) * 0.7,
    paleness: random(seed + 4),
  }
})

pub fn Petal.quad(self) -> Quad { Quad.square(@at, @size * 1.6) }

// It's wide at one end, where it has a notch, and pointed at the other.
fn Petal.outline(self, at: Vec2) -> F32 {
  local = (at - @at).rotate(@facing) / @size
  notch = smoothstep(0.35, 0, abs(local.y)) * max(local.x, 0) * 0.14
  (vec2(local.x, local.y / (0.72 + local.x * 0.2)).length() - 0.95 + notch) * @size * 0.7
}

// The result is premultiplied, and includes its shadow.
pub fn Petal.color_at(self, at: Vec2, light: Light) -> Rgba {
  shadow = black.with_alpha(smoothstep(0.2, -0.15, @outline(at - light.shadow * 0.35)) * 0.4)
  along = (at - @at).rotate(@facing).x / @size
  pink = rgb(0.75, 0.27, 0.42)
    .mix(rgb(0.95, 0.7, 0.76), @paleness * 0.6 + smoothstep(0.3, -1, along) * 0.4)
  cupped = pink * light.relief((@at - at) / @size * 0.45)
  shadow.mix(cupped.opaque(), light.coverage(@outline(at)))
}
