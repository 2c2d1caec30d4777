test "a handful of crumbs falls near the tap" {
  var world = World(1)
  before = world.commons.crumbs.pieces.size
  world.obey(:serve(:crumbs, vec2(20, 90)))
  expect world.commons.crumbs.pieces.size == before + 12
  expect world.commons.crumbs.pieces.count((_, piece) => (piece.at - vec2(20, 90)).length() <= 6)
    == 12
}

test "a full square takes no more" {
  var world = World(1)
  for _ in 0..1000 { world.obey(:serve(:slice, vec2(20, 90))) }
  expect world.commons.crumbs.pieces.size == 700
}
