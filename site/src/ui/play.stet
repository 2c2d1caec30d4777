// Runs the world, passes it what the viewer does, and draws it on each frame.
import browser
import gpu
import graphics
import shading { vec2 }
import ../draw/scene
import ../sim/game { Game, Wager }
import ./following
import ./margins
import ./orders
import ./readings
import ./refusals
import ./steering
import ./timing { Pace, Timer }

const most_pixels = 3_000_000

pub var has_gpu: Bool? = none
pub var pace = Pace.normal

var screen: HTMLCanvasElement? = none
var wager: Wager? = none
var games_begun = 0

pub fn show_on(canvas: HTMLCanvasElement) { @screen = canvas }

pub fn begin(chosen: Wager?) {
  (@wager, @pace) = (chosen, :normal)
  @games_begun += 1
  readings.start_over(@has_gpu == true)
}

pub fn toggle_pace(chosen: Pace) {
  @pace = if @pace == chosen { :normal } else { chosen }
}

// A browser may take its GPU away, as after a long sleep, and then have none for a while.
task find_gpu {
  loop {
    @has_gpu = await gpu.start()
    if @has_gpu == true {
      await gpu.lost()
      @has_gpu = none
    }

    await sleep(2s)
  }
}

// The world keeps nothing on the GPU, so it just waits while there's none.
task run_world {
  run while @screen is some(canvas)
  restart on @games_begun

  var running = Game(@wager)
  var timer = Timer(await Window.next_frame())
  loop {
    now = await Window.next_frame()
    elapsed_ms = timer.begin_frame(now)
    if @has_gpu != true { continue }

    obey_orders(edit running)
    for _ in 0..timer.take_ticks(elapsed_ms, @pace) { running.step() }
    readings.update(running, now, @pace == :paused)
    show(running, canvas, F32(elapsed_ms / 1000.0))
  }
}

fn obey_orders(edit running: Game) {
  for order in orders.take_waiting() {
    // The plate won't be empty any more, or the square as full.
    if order == :take_back and running.can_take_back() { refusals.forget() }
    if running.obey(order) is some(reason) { refusals.tell(reason) }
  }

  orders.see_parasol(running.world().parasol.at)
}

fn show(running: Game, canvas: HTMLCanvasElement, seconds: F32) {
  followed = following.update(running.world())
  window = vec2(F32(canvas.client_width), F32(canvas.client_height))
  steering.aim(window, margins.measure(window.y), followed?.at, seconds)
  graphics.resize_to_display(canvas, most_pixels)
  scene.draw(canvas, running.world(), steering.camera, followed, running is :playing(_))
}
