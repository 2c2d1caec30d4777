test clock {
  0     => "00:00"
  8.5   => "08:30"
  23.99 => "23:50"
}

test "the shares of the ground add up, apart from rounding" {
  expect 98 <= Standings.of(World(1)).colonies.sum(colony => colony.ground) <= 100
}
