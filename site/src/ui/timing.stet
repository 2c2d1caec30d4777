// Turns the time between frames into ticks of the game.
import ../sim/day

// A hidden tab gets no frames, and mustn't have to catch up on all that it missed.
const longest_frame_ms = 100.0

pub table Pace | rate: F64 {
  paused       | 0.0
  normal       | 1.0
  fast         | 4.0
}

// Times are in milliseconds. It begins half a tick in, so that a frame which is a little early or
// late still gets just one tick.
pub type Timer { last_frame: F64, ticks_due: F64 = 0.5 }

pub fn Timer.new(first_frame: F64) -> Timer { Timer { last_frame: first_frame } }

// Returns the milliseconds that this frame counts for.
pub fn Timer.begin_frame(edit self, now: F64) -> F64 {
  min(now - replace(edit @last_frame, now), longest_frame_ms)
}

// Returns the whole ticks that are due, and keeps the rest for the next frame.
pub fn Timer.take_ticks(edit self, elapsed_ms: F64, pace: Pace) -> Int {
  @ticks_due += elapsed_ms / 1000.0 * day.ticks_per_second * pace.rate
  var ticks = 0
  while @ticks_due >= 1.0 {
    @ticks_due -= 1.0
    ticks += 1
  }

  ticks
}
