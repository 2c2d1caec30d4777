import shading { vec2 }
import ../rules/species { Species }
import ./day { Day }

// The percentage of a long walk that she spends on top of cobbles, or none if she never arrives.
fn percent_on_cobbles(species: Species, hour: F32) -> Int? {
  var ground = Ground(Day { hour })
  var ant = Ant { species, at: vec2(10, 10) }, dice = Dice(1), exposed = 0
  for tick in 1..60 * day.ticks_per_second {
    walk(edit ant, vec2(160, 80), 1, edit ground, edit dice)
    if ground.at(ant.at).exposure > 0.7 { exposed += 1 }
    if ant.distance_to(vec2(160, 80)) < 0.5 { return exposed * 100 / tick }
  }

  none
}

test "quick and strong ants keep to the cracks, and sun ants cross the cobbles" {
  expect percent_on_cobbles(each(Species.quick, :strong), 9) is some(0..=25)
  expect percent_on_cobbles(:sun, 9) is some(45..=100)
}
