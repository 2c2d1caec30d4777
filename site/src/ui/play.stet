// Runs the world, passes it what the viewer does, and draws it on each frame.
import browser
import gpu
import graphics
import shading { Vec2, vec2 }
import extra/gestures
import ../draw/camera { Camera }
import ../draw/scene
import ../sim/day
import ../sim/parasol
import ../sim/world { Order, Serving, World }
import ./standings { Standings }

// A hidden tab gets no frames, and mustn't have to catch up on all that it missed.
const longest_frame_ms = 100.0
const ms_per_reading = 250.0
const most_pixels = 3_000_000

// Every visit opens on the same morning, and goes its own way at the viewer's first touch.
pub const seed = 1

pub table Pace | rate: F64 {
  paused       | 0.0
  normal       | 1.0
  fast         | 4.0
}

pub var has_gpu: Bool? = none
pub var standings = Standings {}
pub var serving = Serving.morsel
pub var pace = Pace.normal
pub var is_cake_crossing = true
pub var is_over_parasol = false

var screen: HTMLCanvasElement? = none
var camera = Camera()
var orders: List<Order> = []
var pointers = gestures.Pointers()
var parasol_at = Vec2.zero()

// While the parasol is held, this is the way from the pointer to its middle.
var grip: Vec2? = none

pub fn show_on(canvas: HTMLCanvasElement) { @screen = canvas }

// ## What the viewer does

pub fn choose(chosen: Serving) { @serving = chosen }

pub fn toggle_pace(chosen: Pace) {
  @pace = if @pace == chosen { :normal } else { chosen }
}

pub fn send_cake() { @orders.push(:send_cake) }

pub fn drop_in_shade() { @orders.push(:serve_in_shade(@serving)) }

// x and y are steps across and down the window.
pub fn nudge_parasol(x: Int, y: Int) {
  move_parasol(@parasol_at + @camera.turn(vec2(F32(x), F32(y))) * 4)
}

fn move_parasol(to: Vec2) {
  @parasol_at = to
  @orders.push(:move_parasol(to))
}

fn place_of(event: PointerEvent) -> Vec2 { @camera.place_under(vec2(F32(event.x), F32(event.y))) }

fn is_on_parasol(event: PointerEvent) -> Bool {
  (place_of(event) - @parasol_at).length() < parasol.radius
}

pub fn press(event: PointerEvent) {
  @pointers.press(event)
  @grip = if is_on_parasol(event) { @parasol_at - place_of(event) } else { none }
}

pub fn move(event: PointerEvent) {
  @is_over_parasol = is_on_parasol(event)
  if @pointers.move(event) is not none and @grip is some(grip) {
    move_parasol(place_of(event) + grip)
  }
}

// A tap drops cake, even through the parasol.
pub fn lift(event: PointerEvent) {
  @grip = none
  if @pointers.lift(event) { @orders.push(:serve(@serving, place_of(event))) }
}

pub fn cancel(event: PointerEvent) {
  @grip = none
  @pointers.cancel(event)
}

// ## The loop

// A browser may take its GPU away, as after a long sleep, and then have none for a while.
task find_gpu {
  loop {
    @has_gpu = await gpu.start()
    if @has_gpu == true {
      await gpu.lost()
      @has_gpu = none
    }

    await sleep(2s)
  }
}

// The world keeps nothing on the GPU, so it just waits while there's none.
task run_world {
  run while @screen is some(canvas)

  var world = World(seed)
  var last_frame = await Window.next_frame(), ticks_due = 0.5, next_reading = 0.0
  loop {
    now = await Window.next_frame()
    elapsed_ms = min(now - replace(edit last_frame, now), longest_frame_ms)
    if @has_gpu != true { continue }

    for order in replace(edit @orders, []) { world.obey(order) }
    ticks_due += elapsed_ms / 1000.0 * day.ticks_per_second * @pace.rate
    while ticks_due >= 1.0 {
      world.step()
      ticks_due -= 1.0
    }

    // Figures that changed at every frame would be too quick to read.
    if now >= next_reading or @pace == :paused {
      (@standings, next_reading) = (Standings.of(world), now + ms_per_reading)
    }

    @parasol_at = world.parasol.at
    @is_cake_crossing = not world.cake.is_gone()
    graphics.resize_to_display(canvas, most_pixels)
    @camera.resize(vec2(F32(canvas.client_width), F32(canvas.client_height)))
    scene.draw(canvas, world, @camera)
  }
}
