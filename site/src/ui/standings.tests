import shading { vec2 }
import ../sim/ant { Errand }
import ../sim/nest { with_ants_home, with_errands }
import ../sim/world { with_ground_held }

test clock {
  0     => "00:00"
  8.5   => "08:30"
  23.99 => "23:50"
}

test "the shares of the ground add up, apart from rounding" {
  expect 98 <= Standings.of(World(1)).colonies.sum(colony => colony.ground) <= 100
}

test "each card gives its own colony's share of the ground that's held" {
  (patches, shares) = each(([1, 2, 5], [12, 25, 62]), ([0, 0, 0], [0, 0, 0]))
  expect Standings.of(with_ground_held(patches)).colonies.map(colony => colony.ground) == shares
}

test "a colony with no raid says why it's quiet" {
  expect Species.all.map(species => doing(Nest(species), Day { hour: 1 }))
    == ["Scouting", "Scouting", "Awaiting the sun"]
  expect Species.all.map(species => doing(Nest(species), Day { hour: 13 }))
    == ["Shunning the heat", "Shunning the heat", "Scouting"]
}

const scouting = Errand.scouting(vec2(80, 50))

test "a colony is only said to shun the heat if at least half of it is at home" {
  expect doing(with_ants_home(:quick, 65, scouting), Day { hour: 13 }) == "Shunning the heat"
  expect doing(with_ants_home(:quick, 64, scouting), Day { hour: 13 }) == "Scouting"
}

test "a colony is only said to await the sun if at least half of it is at home" {
  expect doing(with_ants_home(:sun, 40, scouting), Day { hour: 1 }) == "Awaiting the sun"
  expect doing(with_ants_home(:sun, 39, scouting), Day { hour: 1 }) == "Scouting"
}

test "at any hour, a card tells of a raid first, and of the weather only with half the ants at home" {
  (species, today) = (Species.all[each(0..3)], Day { hour: F32(each(0..24)) })
  (all, when_all_home) = (Nest(species).ants.size, doing(Nest(species), today))
  for home in 0..all {
    expected = if home >= all - home { when_all_home } else { "Scouting" }
    expect doing(with_ants_home(species, home, scouting), today) == expected
    expect doing(with_ants_home(species, home, :returning), today) == expected
    expect doing(with_ants_home(species, home, :gnawing(1)), today) == "Raiding 1 piece"
  }
}

test "a card counts each piece that's being raided once" {
  errands: List<Errand> = [
    :gnawing(1), :gnawing(1), :hauling(2), :marching(3, vec2(80, 50)), :carrying(4), :summoning(5),
  ]
  expect doing(with_errands(:sun, errands), Day { hour: 1 }) == "Raiding 3 pieces"
}
