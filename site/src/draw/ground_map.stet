// Shows what the ants feel underfoot: the heat of the stone, and each colony's stain.
import gpu
import graphics { Frame, Texture }
import shading {
  Rgb, Rgba, Vec2, Vec3, black, direction, noise, rgb, smoothstep, transparent, vec2,
}
import ../sim/ground { Ground }
import ../sim/square
import ./colors

const wash_samples = 40

// Turning by this much each time spreads samples evenly around a point.
const golden_angle: F32 = 2.4

// Both textures have a pixel for each patch. `roads` has the stains, with the heat in its alpha.
// `wash` has the same stains blurred, which shows whose ground lies between the roads.
pub data GroundMap { roads: Texture, wash: Texture }

pub fn draw(edit frame: Frame, ground: Ground) -> GroundMap {
  patches = gpu.Buffer.of(ground.patches)
  roads = frame.render_to_texture(square.width, square.height, transparent, (edit pass) => {
    pass.fill_with_alpha(:replace, pixel => {
      (column, row) = (min(pixel.column(), square.width - 1), min(pixel.row(), square.height - 1))
      patch = patches.items()[row * square.width + column]
      Rgb.of(patch.stains).with_alpha(patch.heat)
    })
  })

  wash = frame.render_to_texture(square.width, square.height, transparent, (edit pass) => {
    pass.fill(pixel => blurred(roads, pixel.uv))
  })

  GroundMap { roads, wash }
}

fn blurred(roads: Texture, uv: Vec2) -> Rgb {
  var sum = transparent
  for k in 0..wash_samples {
    offset = direction(F32(k) * golden_angle) * (F32(k) / wash_samples).pow(0.7) * 6.5
    sum += roads.sample(uv + offset / square.size)
  }

  sum.rgb() / wash_samples
}

// The map ends at the square's edge. Beyond that there are no stains, and the stone has `far_heat`.
pub fn tint(
  paving: Rgb,
  roads: Texture,
  wash: Texture,
  at: Vec2,
  far_heat: F32,
  night: F32,
) -> Rgb {
  // The stains bleed unevenly, like ink on wet paper, which also hides the patches' corners.
  bleed = (vec2(noise(at * 1.3), noise(at * 1.3 + 17)) - 0.5) * 0.7
  beyond = smoothstep(0, 2, (at - square.keep_inside(at, 0)).length())
  here = roads.sample((at + bleed) / square.size).mix(black.with_alpha(far_heat), beyond)
  around = wash.sample((at + bleed * 2) / square.size).xyz() * (1 - beyond)

  glowing = paving.mix(paving * rgb(1.7, 1.1, 0.8), smoothstep(34, 64, here.a))
  washed = dye(glowing, around, smoothstep(0.01, 0.12, around.max_abs_component()) * 0.17)
  road = smoothstep(0.03, 0.5, here.xyz().max_abs_component())

  // The roads shine a little at night, so that the ants on them can still be seen.
  dye(washed, here.xyz(), road * 0.85) * (1 + road * night * 1.6)
}

// The deepest stain gives most of the color, so that borders are sharp and not muddy.
fn dye(under: Rgb, stains: Vec3, amount: F32) -> Rgb {
  weights = (stains / (stains.max_abs_component() + 1e-4)).map(share => share.powi(5))
  color = (
    colors.stain(:quick) * weights.x + colors.stain(:strong) * weights.y
      + colors.stain(:sun) * weights.z
  ) / (weights.x + weights.y + weights.z + 1e-4)
  under.mix(color * (0.3 + under.g * 1.5), amount)
}
