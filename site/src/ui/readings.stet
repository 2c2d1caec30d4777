// What the panels and the buttons know of the game. The loop brings it up to date on each frame.
import ../sim/game { Game, Outcome, Wager }
import ./standings { Standings }

const ms_per_reading = 250.0

// `left` is the milligrams on the plate. `has_dropped` stays true when a drop is taken back.
pub data Stake { wager: Wager, left: Int, has_dropped: Bool }

pub var standings: Standings? = none  // There are none until the game starts.
pub var stake: Stake? = none          // There's one while a match is on.
pub var outcome: Outcome? = none
pub var can_send_cake = false
pub var can_take_back = false

var next_reading = 0.0

pub fn start_over(has_gpu: Bool) {
  (@outcome, @can_send_cake, @can_take_back, @next_reading) = (none, false, false, 0.0)

  // With a GPU, the next frame replaces these.
  if not has_gpu { (@standings, @stake) = (none, none) }
}

// `now` is the frame's time in milliseconds.
pub fn update(running: Game, now: F64, is_paused: Bool) {
  if @outcome is none and running is :playing(played) and played.is_over() {
    (@outcome, @next_reading) = (played.outcome(), now)
  }

  // Figures that changed at every frame would be too quick to read.
  if now >= @next_reading or is_paused {
    (@standings, @next_reading) = (Standings.of(running.world()), now + ms_per_reading)
  }

  @stake = stake_in(running)
  @can_send_cake = running is :watching(world) and world.cake.is_gone()
  @can_take_back = running.can_take_back()
}

fn stake_in(running: Game) -> Stake? {
  :playing(played) = running else return none
  Stake {
    wager: played.wager,
    left: played.plate.left,
    has_dropped: played.world.commons.crumbs.drops > 0,
  }
}
