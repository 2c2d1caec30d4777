// The parasol and its shade. It's made of lace, so that the ants beneath it can be seen.
import math { tau }
import shading { Quad, Rgb, Rgba, Vec2, abs, cos, fract, mix, rgb, sin, smoothstep, vec2 }
import ../sim/parasol
import ./light { Light }

const ribs = 10

// `along` runs from 0 at the middle to 1 at the hem. `across` is 0 on a rib, and 1 midway between
// two.
data Panel { along: F32, across: F32 }

fn panel_at(offset: Vec2, light: Light) -> Panel {
  turns = offset.y.atan2(offset.x) / tau + sin(light.time * tau / 12) * 0.008
  across = abs(fract(turns * ribs) * 2 - 1)
  hem = parasol.radius * (1.03 - across * (2 - across) * 0.06)
    + abs(sin(across * tau * 0.75)) * 0.35
  Panel { along: offset.length() / hem, across }
}

// How much of the cloth is thread, from 0 to 1. It has bands of eyelets, and a petal in each panel.
fn Panel.thread(self) -> F32 {
  eyelet = vec2((fract(@across * 3) - 0.5) * 1.4, (@along - 0.92) * parasol.radius).length()
  hem = smoothstep(0.845, 0.86, @along) * smoothstep(0.3, 0.45, eyelet)
  petal = vec2((1 - @across) * 1.45, (@along - 0.6) * 5.2).length()
  embroidery = smoothstep(0.14, 0.05, abs(petal - 0.9)) + smoothstep(0.1, 0.03, abs(petal - 0.45))
  crown = smoothstep(0.3, 0.28, @along) * (0.7 + cos(@along * 75) * 0.3)
  max(max(hem, crown), embroidery * 0.7)
}

pub fn quad(center: Vec2) -> Quad { Quad.square(center, parasol.radius * 1.1) }

// `offset` is measured from the middle of the canopy. It fades as the camera's `zoom` passes under
// it.
pub fn canopy_at(offset: Vec2, zoom: F32, light: Light) -> Rgba {
  panel = panel_at(offset, light)
  rib = light.coverage(panel.across * offset.length() * tau / (2 * ribs) - 0.13)
  knob = light.coverage(offset.length() - 0.8)
  cloth = rgb(1.15, 1.05, 1) * light.relief(offset / parasol.radius * (0.4 + panel.across * 0.4))
  color = cloth.mix(rgb(0.75, 0.5, 0.25), max(rib * 0.6, knob)) * light.overhead()
  opacity =
    max(mix(0.1, 0.8, panel.thread()), max(rib, knob)) * mix(1, 0.15, smoothstep(1.5, 3.5, zoom))
  color.with_alpha(opacity * light.coverage((panel.along - 1) * parasol.radius))
}

// How much of the sun gets through, at this offset from the middle of the shade.
pub fn sunshine_at(offset: Vec2, light: Light) -> F32 {
  panel = panel_at(offset, light)
  mix(0.2 - panel.thread() * 0.16, 1, smoothstep(0.97, 1.03, panel.along))
}
