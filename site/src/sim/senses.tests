import shading { vec2 }

fn standing(species: Species, x: F32) -> Presence { Presence { species, at: vec2(x, 50) } }

test "she weighs the ants within her range by their might, and counts herself" {
  ant = Ant { species: :quick, at: vec2(50, 50) }
  friends = [standing(:quick, 50), standing(:quick, 47), standing(:quick, 43)]
  rivals = [standing(:strong, 54), standing(:sun, 46), standing(:strong, 57)]
  (odds, danger) = look_around(ant, friends[..] + rivals)
  expect odds == Odds { side: 2, rivals: 8 }
  expect danger == vec2(52, 50)
}

test "a sun ant smells a leftover from much farther than any other crumb" {
  var commons = Commons(1)
  ant = Ant { species: :sun, at: vec2(50, 50) }
  commons.crumbs.drop(Piece { weight: 15, at: vec2(62, 50), lands_at: -1000 })
  expect smell(ant, Colony(:sun), commons) is none

  leftover = commons.crumbs.drop(Piece { weight: 15, at: vec2(70, 50), is_leftover: true })
  expect smell(ant, Colony(:sun), commons) == leftover
  expect smell(Ant { ..ant, species: :quick }, Colony(:quick), commons) is none
}

test "a quick ant smells a piece from much farther while it's fresh" {
  var commons = Commons(1)
  ant = Ant { species: :quick, at: vec2(50, 50) }
  fresh = commons.crumbs.drop(Piece { weight: 5, at: vec2(70, 50), lands_at: 10 })
  expect smell(ant, Colony(:quick), commons) is none

  commons.tick = 10
  expect smell(ant, Colony(:quick), commons) == fresh
  expect smell(Ant { ..ant, species: :strong }, Colony(:strong), commons) is none

  commons.tick = 10 + 6 * day.ticks_per_second
  expect smell(ant, Colony(:quick), commons) is none
}

test "she's nudged away from an ant who's too close, and not by herself or one who's farther off" {
  ant = Ant { species: :quick, at: vec2(50, 50) }
  crowd = [standing(:quick, 50), standing(:quick, 51), standing(:quick, 47)]
  expect way_out_of_crush(ant, crowd) == vec2(-1, 0)
}
