test "the world begins at six, and a day lasts five minutes" {
  expect Day.at(0).hour == 6
  expect Day.at(75 * ticks_per_second).hour == 12
  expect Day.at(300 * ticks_per_second).hour == 6
}

test "only stone that's in the sun gets hot, and only around noon" {
  expect 60 < Day { hour: 13 }.temperature(1) < 65
  expect Day { hour: 13 }.temperature(0) < 30
  expect Day { hour: each(0, 8, 18, 23) }.temperature(1) < 35
}

test "shadows swing from one side to the other" {
  expect Day { hour: 8 }.shadow().x > 0.5 and Day { hour: 18 }.shadow().x < -0.5
}
