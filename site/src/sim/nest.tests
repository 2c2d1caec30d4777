import shading { vec2 }
import ../rules/crumbs { Piece }
import ./day

fn run_for(edit nest: Nest, edit commons: Commons, seconds: Int) {
  for _ in 0..seconds * day.ticks_per_second {
    commons.tick += 1
    nest.step(nest.presences(), edit commons)
  }
}

test "each species carries light crumbs home alone, and scores their weight" {
  species = each(Species.quick, :strong, :sun)
  var nest = Nest(species), commons = Commons(1)
  for k in 0..4 {
    commons.crumbs.drop(Piece { weight: 7 + k, at: species.nest() + vec2(F32(k) * 4, -12) })
  }

  for _ in 0..60 {
    run_for(edit nest, edit commons, 1)
    expect nest.colony.raids.is_empty() and not nest.ants.any(ant => ant.errand is :summoning(_))
  }

  expect commons.crumbs.pieces.is_empty() and commons.crumbs.score(species) == 34
}

test "a scout summons help for a slice, which comes home to the last milligram" {
  var nest = Nest(:strong), commons = Commons(1), largest_party = 0
  slice = commons.crumbs.drop(Piece { weight: 1501, at: Species.strong.nest() + vec2(-14, -10) })
  for _ in 0..150 {
    run_for(edit nest, edit commons, 1)
    largest_party = max(largest_party, nest.ants.count(ant => ant.raid() == slice))
  }

  expect largest_party == 16
  expect commons.crumbs.score(:strong) == 1501 and nest.colony.raids.is_empty()
}

test "a party hauls a morsel home whole" {
  var nest = Nest(:strong), commons = Commons(1)
  commons.crumbs.drop(Piece { weight: 350, at: Species.strong.nest() + vec2(-14, -10) })
  for _ in 0..60 {
    run_for(edit nest, edit commons, 1)
    expect commons.crumbs.score(:strong) is 0 | 350
  }

  expect commons.crumbs.score(:strong) == 350
}

fn guards_around(at: shading.Vec2) -> List<Presence> {
  List.filled_by(24, k => Presence { species: :strong, at: at + shading.direction(F32(k)) * 5 })
}

test "scouts concede a slice that stronger rivals surround, and never call for help with it" {
  var nest = Nest(:quick), commons = Commons(1), has_fled = false
  at = Species.quick.nest() + vec2(25, -10)
  commons.crumbs.drop(Piece { weight: 1500, at })
  for _ in 0..30 * day.ticks_per_second {
    commons.tick += 1
    nest.step(nest.presences() + guards_around(at), edit commons)
    has_fled = has_fled or nest.ants.any(ant => ant.is_retreating())
    expect nest.colony.raids.is_empty()
  }

  expect has_fled and commons.crumbs.score(:quick) == 0
}

test "a colony withdraws when its party is driven off, and the whole party leaves" {
  var nest = Nest(:quick), commons = Commons(1)
  at = Species.quick.nest() + vec2(25, -10)
  slice = commons.crumbs.drop(Piece { weight: 5000, at })
  run_for(edit nest, edit commons, 20)
  expect nest.ants.count(ant => ant.raid() == slice) == 24

  for _ in 0..8 * day.ticks_per_second {
    commons.tick += 1
    nest.step(nest.presences() + guards_around(at), edit commons)
  }

  expect nest.colony.shunned.has(slice) and not nest.ants.any(ant => ant.raid() == slice)
}
