// Runs the world, and draws it on each frame.
import browser
import gpu
import graphics
import shading { vec2 }
import ../draw/camera { Camera }
import ../draw/scene
import ../sim/day
import ../sim/world { World }

// A hidden tab gets no frames, and mustn't have to catch up on all that it missed.
const longest_frame_ms = 100.0
const most_pixels = 3_000_000

pub var has_gpu: Bool? = none
var screen: HTMLCanvasElement? = none
var camera = Camera()

pub fn show_on(canvas: HTMLCanvasElement) { @screen = canvas }

// A browser may take its GPU away, as after a long sleep, and then have none for a while.
task find_gpu {
  loop {
    @has_gpu = await gpu.start()
    if @has_gpu == true {
      await gpu.lost()
      @has_gpu = none
    }

    await sleep(2s)
  }
}

// The world keeps nothing on the GPU, so it just waits while there's none.
task run_world {
  run while @screen is some(canvas)

  var world = World()
  var last_frame = await Window.next_frame(), ticks_due = 0.5
  loop {
    now = await Window.next_frame()
    elapsed_ms = min(now - replace(edit last_frame, now), longest_frame_ms)
    if @has_gpu != true { continue }

    ticks_due += elapsed_ms / 1000.0 * day.ticks_per_second
    while ticks_due >= 1.0 {
      world.step()
      ticks_due -= 1.0
    }

    graphics.resize_to_display(canvas, most_pixels)
    @camera.resize(vec2(F32(canvas.client_width), F32(canvas.client_height)))
    scene.draw(canvas, world, @camera)
  }
}
