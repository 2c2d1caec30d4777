// The ring of sand around each nest's hole.
import shading { Quad, Rgb, Rgba, Vec2, noise, rgb, smoothstep, vec2 }
import ../rules/species { Species }
import ./colors
import ./light { Light }

const radius: F32 = 6.5

pub data Mound { at: Vec2, color: Rgb }

pub fn Mound.new(species: Species) -> Mound {
  Mound { at: species.nest(), color: colors.stain(species) }
}

pub fn Mound.quad(self) -> Quad { Quad.square(@at, radius * 1.4) }

pub fn Mound.color_at(self, at: Vec2, light: Light) -> Rgba {
  grains = noise(at.rotate(vec2(3.6, 2.5)))
  distance = (at - @at).length() + (noise(at * 0.6) - 0.5) * 0.8

  // The sand slopes down into the hole, and down again to the cobbles.
  steepness = smoothstep(2.4, 3.4, distance) * 1.3 - 0.7
  slope = (at - @at).normalize_or_zero() * steepness * smoothstep(radius, radius * 0.7, distance)
  sand = rgb(0.5, 0.39, 0.25).mix(@color * 0.7, smoothstep(5.5, 2.5, distance) * 0.8)
  color = sand * ((0.7 + grains * 0.6) * light.relief(slope) * smoothstep(1.1, 2.1, distance))
  color.with_alpha(smoothstep(radius, radius - 0.7, distance + (grains - 0.5) * 2.6))
}
