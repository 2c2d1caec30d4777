// The ring around each nest in a match. It's dashed, so that it isn't taken for a ripple.
import math { tau }
import shading { Quad, Rgb, Rgba, Vec2, abs, fract, smoothstep }
import ../rules/plate { ring_radius }
import ../rules/species { Species }
import ./colors
import ./light { Light }

const dashes = 36

pub data Ring { at: Vec2, color: Rgb }

pub fn Ring.new(species: Species) -> Ring {
  Ring { at: species.nest(), color: colors.stain(species) }
}

pub fn Ring.quad(self) -> Quad { Quad.square(@at, ring_radius + 2) }

// The line is never much under two pixels wide, and a faint glow shows which side is inside.
pub fn Ring.color_at(self, at: Vec2, light: Light) -> Rgba {
  offset = at - @at
  outside = offset.length() - ring_radius
  line = light.coverage(abs(outside) - max(0.22, light.pixel * 0.9))
  along = abs(fract(offset.y.atan2(offset.x) / tau * dashes) - 0.5)
  dash = light.coverage((along - 0.3) * ring_radius * tau / dashes)
  glow = smoothstep(-3, 0, outside) * light.coverage(outside) * 0.14
  (@color * (1 - line * (1 - dash) * 0.88)).with_alpha(max(line * 0.9, glow))
}
