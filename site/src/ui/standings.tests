test clock {
  0     => "00:00"
  8.5   => "08:30"
  23.99 => "23:50"
}

test "the shares of the ground add up, apart from rounding" {
  expect 98 <= Standings.of(World(1)).colonies.sum(colony => colony.ground) <= 100
}

test "a colony with no raid says why it's quiet" {
  expect Species.all.map(species => doing(Nest(species), Day { hour: 1 }))
    == ["Scouting", "Scouting", "Awaiting the sun"]
  expect Species.all.map(species => doing(Nest(species), Day { hour: 13 }))
    == ["Shunning the heat", "Shunning the heat", "Scouting"]
}
