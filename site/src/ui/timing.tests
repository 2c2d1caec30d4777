// The ticks of each frame, if the first was at 0 and the rest come at these times.
fn ticks_at(times: [F64], pace: Pace) -> List<Int> {
  var timer = Timer(0.0)
  times.map(now => timer.take_ticks(timer.begin_frame(now), pace))
}

test "frames that are a little early or late get one tick each, or four in fast forward" {
  times = [16.0, 34.0, 49.0, 67.0]
  expect ticks_at(times, :normal) == [1, 1, 1, 1]
  expect ticks_at(times, :fast) == [4, 4, 4, 4]
  expect ticks_at(times, :paused) == [0, 0, 0, 0]
}

test "a quick screen's frames share their ticks, and a long gap counts as a tenth of a second" {
  expect ticks_at([7.0, 14.0, 21.0, 28.0, 60_000.0], :normal) == [0, 1, 0, 1, 6]
}
