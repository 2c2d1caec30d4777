// Shows what the ants feel underfoot.
import gpu
import graphics { Frame, Texture }
import shading { Rgb, Vec2, rgb, rgba, smoothstep, transparent }
import ../sim/ground { Ground }
import ../sim/square

// A texture with a pixel for each patch, which has the heat in its alpha.
pub fn draw(edit frame: Frame, ground: Ground) -> Texture {
  patches = gpu.Buffer.of(ground.patches)
  frame.render_to_texture(square.width, square.height, transparent, (edit pass) => {
    pass.fill_with_alpha(:replace, pixel => {
      patch = patches.items()[
        min(pixel.row(), square.height - 1) * square.width + min(pixel.column(), square.width - 1)
      ]
      rgba(0, 0, 0, patch.heat)
    })
  })
}

// Hot stone glows.
pub fn tint(paving: Rgb, map: Texture, at: Vec2) -> Rgb {
  heat = map.sample(at / square.size).a
  paving.mix(paving * rgb(1.7, 1.1, 0.8), smoothstep(34, 64, heat))
}
