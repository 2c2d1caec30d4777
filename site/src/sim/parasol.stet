// A lace parasol, which the viewer moves. Its shade lets the stone cool.
import shading { Vec2, smoothstep, vec2 }
import ./day { Day }
import ./square

pub const radius: F32 = 14
pub const opening_place: Vec2 = vec2(24, 24)
const height: F32 = 11

// `at` is the middle of the canopy, which is always over the square.
pub type Parasol { pub readonly at: Vec2 }

pub fn Parasol.new(at: Vec2) -> Parasol { Parasol { at: square.keep_inside(at, 0) } }

// The shade creeps from one side to the other as the day goes on.
pub fn Parasol.shade_center(self, today: Day) -> Vec2 { @at + today.shadow() * height }

// How much of the sun reaches a place that's this far from the middle of the shade, from 0 to 1.
pub fn sunshine(distance: F32) -> F32 { smoothstep(radius - 1.5, radius + 0.5, distance) }
