// Runs the world, passes it what the viewer does, and draws it on each frame.
import browser
import gpu
import graphics
import page
import shading { vec2 }
import ../draw/scene
import ../sim/day
import ../sim/game { Game, Outcome, Wager }
import ../sim/world { World }
import ./following
import ./orders
import ./refusals
import ./standings { Standings }
import ./steering

// A hidden tab gets no frames, and mustn't have to catch up on all that it missed.
const longest_frame_ms = 100.0
const ms_per_reading = 250.0
const most_pixels = 3_000_000

// The pixels that are left between the whole square and the panels around it.
const panel_gap = 8.0

pub table Pace | rate: F64 {
  paused       | 0.0
  normal       | 1.0
  fast         | 4.0
}

// `left` is the milligrams on the plate. `has_dropped` stays true when a drop is taken back.
pub data Stake { wager: Wager, left: Int, has_dropped: Bool }

pub var has_gpu: Bool? = none
pub var standings: Standings? = none  // There are none until the game starts.
pub var stake: Stake? = none          // There's one while a match is on.
pub var outcome: Outcome? = none
pub var pace = Pace.normal
pub var can_send_cake = false
pub var can_take_back = false

var screen: HTMLCanvasElement? = none
var wager: Wager? = none
var games_begun = 0

pub fn show_on(canvas: HTMLCanvasElement) { @screen = canvas }

pub fn begin(chosen: Wager?) {
  (@wager, @outcome, @pace) = (chosen, none, :normal)
  (@can_send_cake, @can_take_back) = (false, false)
  @games_begun += 1

  // With a GPU, the next frame replaces these.
  if @has_gpu != true { (@standings, @stake) = (none, none) }
}

pub fn toggle_pace(chosen: Pace) {
  @pace = if @pace == chosen { :normal } else { chosen }
}

// A browser may take its GPU away, as after a long sleep, and then have none for a while.
task find_gpu {
  loop {
    @has_gpu = await gpu.start()
    if @has_gpu == true {
      await gpu.lost()
      @has_gpu = none
    }

    await sleep(2s)
  }
}

// The world keeps nothing on the GPU, so it just waits while there's none.
task run_world {
  run while @screen is some(canvas)
  restart on @games_begun

  var running = Game(@wager)
  var last_frame = await Window.next_frame(), ticks_due = 0.5, next_reading = 0.0
  loop {
    now = await Window.next_frame()
    elapsed_ms = min(now - replace(edit last_frame, now), longest_frame_ms)
    if @has_gpu != true { continue }

    for order in orders.take_waiting() {
      // The plate won't be empty any more, or the square as full.
      if order == :take_back and running.can_take_back() { refusals.forget() }
      if running.obey(order) is some(reason) { refusals.tell(reason) }
    }

    ticks_due += elapsed_ms / 1000.0 * day.ticks_per_second * @pace.rate
    while ticks_due >= 1.0 {
      running.step()
      ticks_due -= 1.0
    }

    if @outcome is none and running is :playing(played) and played.is_over() {
      (@outcome, next_reading) = (played.outcome(), now)
    }

    world = running.world()

    // Figures that changed at every frame would be too quick to read.
    if now >= next_reading or @pace == :paused {
      (@standings, next_reading) = (Standings.of(world), now + ms_per_reading)
    }

    @stake = if running is :playing(played) {
      Stake {
        wager: played.wager,
        left: played.plate.left,
        has_dropped: world.commons.crumbs.drops > 0,
      }
    } else {
      none
    }

    @can_send_cake = running is :watching(_) and world.cake.is_gone()
    @can_take_back = running.can_take_back()
    orders.see_parasol(world.parasol.at)
    show(world, canvas, F32(elapsed_ms / 1000.0))
  }
}

fn show(world: World, canvas: HTMLCanvasElement, seconds: F32) {
  followed = following.update(world)
  window = vec2(F32(canvas.client_width), F32(canvas.client_height))
  header = page.rect("main > header") else panic("the page has no header")
  toolbar = page.rect(".toolbar") else panic("the page has no toolbar")

  // On a phone that's held sideways, the style sheet puts the header down the left side.
  (above, left) = if header.x + header.width <= toolbar.x {
    (0.0, header.x + header.width + panel_gap)
  } else {
    (header.y + header.height + panel_gap, 0.0)
  }

  below = window.y - F32(toolbar.y - panel_gap)
  steering.aim(window, F32(above), below, F32(left), followed?.at, seconds)
  graphics.resize_to_display(canvas, most_pixels)
  scene.draw(canvas, world, steering.camera, followed, @stake is not none)
}
