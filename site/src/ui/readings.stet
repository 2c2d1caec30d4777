// What the panels and the buttons know of the game. The loop brings it up to date on each frame.
import ../sim/game { Game, Outcome, Wager }
import ./standings { Standings }

const ms_per_reading = 250.0

// `left` is the milligrams on the plate.
pub data Stake { wager: Wager, left: Int }

pub var standings: Standings? = none  // There are none until the game starts.
pub var stake: Stake? = none          // There's one while a match is on.
pub var outcome: Outcome? = none
pub var can_send_cake = false
pub var can_take_back = false

// While a plate is showing, a try may come to nothing, so only cake that has fallen counts.
// Otherwise a try counts at once, even if it's waiting for a GPU. Taking back doesn't undo it.
pub var has_dropped_cake = false

var next_reading = 0.0

pub fn start_over(has_gpu: Bool) {
  (@outcome, @can_send_cake, @can_take_back, @next_reading) = (none, false, false, 0.0)

  // With a GPU, the next frame replaces these.
  if not has_gpu { (@standings, @stake) = (none, none) }
  if @stake is none { @has_dropped_cake = false }
}

pub fn notice_try() {
  if @stake is none { @has_dropped_cake = true }
}

// `now` is the frame's time in milliseconds.
pub fn update(running: Game, now: F64, is_paused: Bool) {
  if @outcome is none and running is :playing(played) and played.is_over() {
    (@outcome, @next_reading) = (played.outcome(), now)
  }

  // Figures that changed at every frame would be too quick to read.
  if now >= @next_reading or is_paused {
    (@standings, @next_reading) = (Standings.of(running.world()), now + ms_per_reading)
  }

  // A plate that's showing in Just watch is the last game's, and this frame takes it away.
  if running is :playing(_) or @stake is not none {
    @has_dropped_cake = running.world().commons.crumbs.drops > 0
  }

  @stake = if running is :playing(played) {
    Stake { wager: played.wager, left: played.plate.left }
  } else {
    none
  }

  @can_send_cake = running is :watching(world) and world.cake.is_gone()
  @can_take_back = running.can_take_back()
}
