// Pieces of cake, from specks to iced slices.
import shading {
  Quad, Rgb, Rgba, Vec2, abs, black, direction, mix, noise, random, rgb, saturate, smoothstep, vec2,
}
import ../rules/crumbs { Crumbs, Flavor }
import ../sim/portions
import ./light { Light }

pub const cream = rgb(1.25, 1.18, 1.02)
pub const berry = rgb(0.62, 0.025, 0.04)

pub table sponge_color(flavor: Flavor) -> Rgb {
  :vanilla    => rgb(1.1, 0.76, 0.3)
  :strawberry => rgb(1.15, 0.56, 0.46)
  :chocolate  => rgb(0.24, 0.1, 0.045)
}

// `height` is how far it's off the ground. `seed` gives each piece its own shape.
pub data Lump { at: Vec2, radius: F32, height: F32, seed: F32, color: Rgb }

// The largest come first, so that they don't hide the others.
pub fn lumps(crumbs: Crumbs, tick: Int) -> List<Lump> {
  all = crumbs.pieces.map((id, piece) => {
    falling = saturate(F32(piece.lands_at - tick) / portions.falling_ticks)
    Lump {
      at: piece.at,
      radius: portions.radius(piece.weight),
      height: falling * (2 - falling) * 9 + (if piece.is_carried { 0.5 } else { 0 }),
      seed: random(id) * 90,
      color: sponge_color(piece.flavor),
    }
  })

  all.sorted_by(lump => -lump.radius)
}

// A falling piece is nearer to the viewer, so it looks larger.
fn Lump.size(self) -> F32 { @radius * (1 + @height * 0.07) }

// This is 0 for a crumb, and 1 for a slice that still has its layers and its corners.
fn Lump.wholeness(self) -> F32 { smoothstep(1.5, 3.8, @radius) }

// A place in the piece's own frame, in which its radius is 1.
fn Lump.local(self, offset: Vec2) -> Vec2 { offset.rotate(direction(@seed)) / @size() }

// The distance to the outline in that frame, which is negative inside.
fn Lump.outline(self, local: Vec2) -> F32 {
  corner = local.abs() - vec2(0.72, 0.58 - local.x * 0.17)
  block = corner.max(Vec2.zero()).length() + min(max(corner.x, corner.y), 0) - 0.2
  ragged = (noise(local * 1.7 + @seed) - 0.5) * mix(0.55, 0.1, @wholeness())
  crumbly = (noise(local * @radius * 2.2 + @seed) - 0.5) * 0.3 / (@radius + 1)
  mix(local.length() - 0.92, block, @wholeness()) + ragged + crumbly
}

pub fn Lump.quad(self) -> Quad { Quad.square(@at, @size() * 1.35) }

pub fn Lump.color_at(self, at: Vec2, light: Light) -> Rgba {
  local = @local(at - @at)
  edge = @outline(local)
  grain = local * @radius * 2.6 + @seed
  pores = noise(grain) * 0.6 + noise(grain.rotate(vec2(1.9, 1.4))) * 0.4
  baked = @color * rgb(0.72, 0.5, 0.3).mix(rgb(1.05, 1.05, 1.1), smoothstep(0.2, 0.55, pores))
  rounding = (at - @at) / @size() * smoothstep(-0.45, 0.1, edge) * 1.1
  shaded =
    @ice(baked, local, pores) * light.relief(rounding) * (1 - smoothstep(-0.14, 0.05, edge) * 0.4)
  shaded.with_alpha(light.coverage(edge * @size()))
}

// A slice lies on its side, with jam and cream between its layers and icing along its wide end.
fn Lump.ice(self, baked: Rgb, local: Vec2, pores: F32) -> Rgb {
  across = local.x + (noise(local * 3 + @seed) - 0.5) * 0.1 + (pores - 0.5) * 0.05
  layer = abs(abs(across - 0.14) - 0.27)
  filling = cream.mix(berry, smoothstep(-0.01, 0.02, abs(across - 0.14) - 0.28))
  layered = baked.mix(filling, smoothstep(0.1, 0.07, layer) * smoothstep(1.4, 2, @radius))
  layered.mix(cream, smoothstep(-0.5, -0.56, across) * smoothstep(0.7, 1.1, @radius))
}

fn Lump.shadow_center(self, light: Light) -> Vec2 {
  @at + light.shadow * (@radius * 0.35 + @height)
}

pub fn Lump.shadow_quad(self, light: Light) -> Quad {
  Quad.square(@shadow_center(light), @size() * 1.6)
}

pub fn Lump.shadow_at(self, at: Vec2, light: Light) -> Rgba {
  edge = @outline(@local(at - @shadow_center(light)))
  black.with_alpha(smoothstep(0.25, -0.12, edge) * 0.6 / (1 + @height * 0.15))
}
