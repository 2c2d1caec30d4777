// Draws a frame, from the ground up.
import browser
import graphics { Frame, RenderPass }
import shading { Rgb, Vec2, black, exp, transparent, vec2 }
import ../sim/day
import ../sim/square
import ../sim/world { World }
import ./camera { Camera }
import ./cobbles
import ./light { Light }

pub fn draw(canvas: HTMLCanvasElement, world: World, camera: Camera) {
  var frame = Frame.new(canvas)
  (view, is_turned) = (camera.view(), camera.is_turned())
  (width, height) = (max(frame.width, frame.height), min(frame.width, frame.height))

  // An F32 can't count ticks for long, so the shaders' clock starts again each day.
  time = F32(world.tick % day.ticks_per_day) * day.tick_seconds
  light = Light.new(world.day(), view.size.x / F32(width), time)
  picture = frame.render_to_texture(width, height, transparent, (edit pass) => {
    pass.camera = view
    draw_square(edit pass, light)
  })

  frame.render_to_screen(black, (edit pass) => pass.fill(pixel => {
    uv = if is_turned { vec2(pixel.uv.y, pixel.uv.x) } else { pixel.uv }
    develop(pixel.sample(picture, uv).rgb(), uv)
  }))
}

fn draw_square(edit pass: RenderPass, light: Light) {
  pass.fill(pixel => {
    at = pixel.position_2d()
    cobbles.color_at(at, square.paving_at(at), light) * (light.sun + light.sky)
  })
}

// Darkens the corners, and lets bright colors fade gently to white, as film does.
fn develop(color: Rgb, uv: Vec2) -> Rgb {
  vignette = 1.05 - (uv - 0.5).length_squared() * 0.6
  (color * vignette).map(amount => max(1 - exp(amount * -1.75), 0).pow(1.45))
}
