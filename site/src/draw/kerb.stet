// A row of pale kerbstones, which marks the square's edge.
import shading { Rgb, Vec2, abs, floor, fract, noise, random, rgb, smoothstep }
import ../sim/square
import ./light { Light }

// It reaches a little way in, where no ant goes, so that it shows in a window of the square's
// shape.
const inner_side: F32 = -0.9
const outer_side: F32 = 2.3
const stone_length: F32 = 8

// Lays the kerb over the ground's color, and dims what's beyond it.
pub fn lay(ground: Rgb, at: Vec2, light: Light) -> Rgb {
  past = (at - square.size / 2).abs() - square.size / 2
  beyond = max(past.x, past.y)
  along = (if past.x > past.y { at.y + 2 } else { at.x }) / stone_length
  from_side = min(beyond - inner_side, outer_side - beyond)
  depth = min(from_side, (0.5 - abs(fract(along) - 0.5)) * stone_length + 0.1)

  variety = random(floor(along).to_int_clamped(-1000, 1000))
  stone = rgb(0.7, 0.68, 0.62) * (0.8 + variety * 0.2 + noise(at * 2.5) * 0.15)
  pointed = rgb(0.12, 0.11, 0.09).mix(stone, smoothstep(0, 0.35, depth))
  (ground * (1 - smoothstep(0, outer_side, beyond) * 0.35)).mix(pointed, light.coverage(-from_side))
}
