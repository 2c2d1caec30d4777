import shading { vec2 }
import ../rules/species { Species }

// The percentage of a long walk that she spends on top of cobbles, or none if she never arrives.
fn percent_on_cobbles(species: Species) -> Int? {
  var ant = Ant { species, at: vec2(10, 10) }, commons = Commons(1), exposed = 0
  for tick in 1..60 * day.ticks_per_second {
    walk(edit ant, vec2(160, 80), 1, edit commons)
    if commons.ground.at(ant.at).exposure > 0.7 { exposed += 1 }
    if ant.distance_to(vec2(160, 80)) < 0.5 { return exposed * 100 / tick }
  }

  none
}

test "quick and strong ants keep to the cracks, and sun ants cross the cobbles" {
  expect percent_on_cobbles(each(Species.quick, :strong)) is some(0..=25)
  expect percent_on_cobbles(:sun) is some(45..=100)
}

// The seconds that she takes to walk home, or none if she's still out after 90.
fn seconds_to_get_home(take ant: Ant, take commons: Commons) -> Int? {
  for tick in 0..90 * day.ticks_per_second {
    walk(edit ant, ant.species.nest(), 1, edit commons)
    if ant.species.is_home(ant.at) { return tick / day.ticks_per_second }
  }

  none
}

// At noon a cool crack that runs out of the square is more inviting than the cobbles on each side.
test "an ant who's facing out of the square finds her way home, from anywhere on its edge" {
  (species, hour) = (Species.all[each(0..3)], each(6, 13))
  fresh = Commons(1, tick: (hour - 6) * day.ticks_per_day / 24)
  across = List
    .filled_by(58, k => F32(k * 3 + 1))
    .flat_map(x => [(vec2(x, 1), vec2(0, -1)), (vec2(x, 99), vec2(0, 1))])
  down = List
    .filled_by(33, k => F32(k * 3 + 1))
    .flat_map(y => [(vec2(1, y), vec2(-1, 0)), (vec2(175, y), vec2(1, 0))])
  for (at, heading) in across + down {
    expect seconds_to_get_home(Ant { species, at, heading, errand: :returning }, fresh)
      is some(0..=45)
  }
}
