// The cobbled square. Places are in centimeters from its top left corner. The ants and the shaders
// both ask `paving_at`, so the cracks that are drawn are the ones that the ants follow.
import shading { Vec2, exp, ln, noise, random, smoothstep, vec2 }

pub const width = 176
pub const height = 100
pub const size: Vec2 = vec2(width, height)

// The distance from one cobble to the next, across and down.
const pitch: Vec2 = vec2(11.5, 9.2)
const half_crack: F32 = 0.42

// `depth` is how far a place is inside its cobble, and is negative in a crack. `outward` points to
// the cobble's edge. `variety` is a number from 0 to 1 that's the same all over one cobble.
pub data Paving { depth: F32, outward: Vec2, variety: F32 }

// The cobbles are the cells of a Voronoi diagram, with their corners rounded by a smooth minimum.
pub fn paving_at(place: Vec2) -> Paving {
  at = place + vec2(noise(place * 0.21), noise(place * 0.19 + 40)) * 1.3
  column = (at.x / pitch.x).floor().to_int_clamped(-100, 100)
  row = (at.y / pitch.y).floor().to_int_clamped(-100, 100)
  var centers = [Vec2.zero(); 9], nearest = vec2(1e6, 1e6)
  for k in 0..9 {
    centers[k] = cobble_center(column + k % 3 - 1, row + k / 3 - 1)
    if (centers[k] - at).length_squared() < (nearest - at).length_squared() { nearest = centers[k] }
  }

  var total: F32 = 1e-9, outward = Vec2.zero()
  for center in centers {
    apart = (center - nearest).length()
    if apart < 0.01 { continue }
    toward = (center - nearest) / apart
    nearness = exp((at - (center + nearest) / 2).dot(toward) * 1.25)
    total += nearness
    outward += toward * nearness
  }

  Paving {
    depth: ln(total) / -1.25 - half_crack,
    outward: outward / total,
    variety: random((nearest.x * 3 + nearest.y * 517).to_int_clamped(-1_000_000, 1_000_000)),
  }
}

// Every other row is shifted by half a cobble.
fn cobble_center(column: Int, row: Int) -> Vec2 {
  seed = (column * 211 + row) * 2
  shift: F32 = if row % 2 == 0 { 0.25 } else { 0.75 }
  vec2(F32(column) + shift + (random(seed) - 0.5) * 0.5, F32(row) + 0.34 + random(seed + 1) * 0.32)
    * pitch
}

// This is 0 in a crack, and 1 on top of a cobble.
pub fn Paving.exposure(self) -> F32 { smoothstep(-0.4, 1.5, @depth) }

// The nearest place that's at least `margin` inside the square.
pub fn keep_inside(at: Vec2, margin: F32) -> Vec2 {
  at.max(vec2(margin, margin)).min(size - margin)
}
