// The parasol and its shade. It's sheer, with lace only at its hem and knob, so that the contest
// beneath it can be seen.
import math { tau }
import shading { Quad, Rgb, Rgba, Vec2, abs, fract, mix, rgb, sin, smoothstep, vec2 }
import ../sim/parasol
import ./light { Light }

const ribs = 10

// `along` runs from 0 at the middle to 1 at the hem. `across` is 0 on a rib, and 1 midway between
// two. Every other panel is pink.
data Panel { along: F32, across: F32, is_pink: Bool }

fn panel_at(offset: Vec2, light: Light) -> Panel {
  turns = offset.y.atan2(offset.x) / tau + sin(light.time * tau / 12) * 0.008
  across = abs(fract(turns * ribs) * 2 - 1)
  hem = parasol.radius * (1.06 - across * (2 - across) * 0.11) + abs(sin(across * tau * 0.75)) * 0.2
  Panel { along: offset.length() / hem, across, is_pink: fract(turns * ribs / 2 + 0.25) < 0.5 }
}

// How much of the cloth is thread, from 0 to 1. It has a hem of eyelets, a fine seam and a
// rosette around the knob.
fn Panel.thread(self) -> F32 {
  from_hem = (1 - @along) * parasol.radius
  eyelet = vec2((fract(@across * 3) - 0.5) * 1.4, from_hem - 0.65).length()
  hem = smoothstep(1.45, 1.3, from_hem) * smoothstep(0.25, 0.4, eyelet)
  seam = smoothstep(0.16, 0.04, abs(from_hem - 2.4)) * 0.5
  rosette = smoothstep(0.01, 0, @along - 0.08 - @across * (2 - @across) * 0.04)
  max(max(hem, seam), rosette)
}

pub fn quad(center: Vec2) -> Quad { Quad.square(center, parasol.radius * 1.1) }

// `offset` is measured from the middle of the canopy. It fades as the camera's `zoom` passes under
// it.
pub fn canopy_at(offset: Vec2, zoom: F32, light: Light) -> Rgba {
  panel = panel_at(offset, light)
  rib = light.coverage(panel.across * offset.length() * tau / (2 * ribs) - 0.05)
  knob = light.coverage(offset.length() - 0.6)
  solid = max(panel.thread() * 0.65, max(rib * 0.5, knob))
  dye = if panel.is_pink { rgb(1.1, 0.3, 0.45) } else { rgb(1.15, 1.05, 1) }
  cloth = dye.mix(rgb(1.15, 1.05, 1), panel.thread())
    * light.relief(offset / parasol.radius * (0.4 + panel.across * 0.4))
  color = cloth.mix(rgb(0.75, 0.5, 0.25), max(rib * 0.6, knob)) * light.overhead()

  // Even a thin veil washes out a dark ant, so the cloth mostly shows where it curves away.
  sheen = 0.02 + panel.along.powi(6) * 0.22
  opacity = max(sheen, solid) * mix(1, 0.15, smoothstep(1.5, 3.5, zoom))
  color.with_alpha(opacity * light.coverage((panel.along - 1) * parasol.radius))
}

// How much of the sun gets through, at this offset from the middle of the shade.
pub fn sunshine_at(offset: Vec2, light: Light) -> F32 {
  panel = panel_at(offset, light)
  mix(0.33 - panel.thread() * 0.16, 1, smoothstep(0.97, 1.03, panel.along))
}
