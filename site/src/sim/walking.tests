import shading { vec2 }
import ../rules/species { Species }

// The percentage of a long walk that she spends on top of cobbles, or none if she never arrives.
fn percent_on_cobbles(species: Species) -> Int? {
  var ant = Ant { species, at: vec2(10, 10) }, commons = Commons(1), exposed = 0
  for tick in 1..60 * day.ticks_per_second {
    walk(edit ant, vec2(160, 80), 1, edit commons)
    if commons.ground.at(ant.at).exposure > 0.7 { exposed += 1 }
    if ant.distance_to(vec2(160, 80)) < 0.5 { return exposed * 100 / tick }
  }

  none
}

test "quick and strong ants keep to the cracks, and sun ants cross the cobbles" {
  expect percent_on_cobbles(each(Species.quick, :strong)) is some(0..=25)
  expect percent_on_cobbles(:sun) is some(45..=100)
}
