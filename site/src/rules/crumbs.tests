import shading { vec2 }

const middle = vec2(88, 50)

test "the two parts of a broken piece weigh what it did" {
  var crumbs = Crumbs()
  slice = crumbs.drop(Piece { weight: 101, at: middle, flavor: :chocolate })
  bite = crumbs.break_off(slice, 34, middle) else panic("it should break")
  expect (crumbs.weight_of(slice), crumbs.weight_of(bite), crumbs.fallen) == (67, 34, 101)
  expect crumbs.pieces.get(bite)?.flavor == Flavor.chocolate
}

test "a piece can't be broken into itself and nothing" {
  var crumbs = Crumbs()
  crumb = crumbs.drop(Piece { weight: 5, at: middle })
  expect crumbs.break_off(crumb, each(5, 6), middle) is none
  expect crumbs.weight_of(crumb) == 5
}

test "a piece scores once, at the nest, for the colony whose nest it is" {
  var crumbs = Crumbs()
  crumb = crumbs.drop(Piece { weight: 9, at: Species.sun.nest() + vec2(2, 0) })
  expect not crumbs.bring_home(crumb, :sun)

  crumbs.move(crumb, Species.sun.nest() + vec2(1, 0), true)
  expect not crumbs.bring_home(crumb, :quick)
  expect crumbs.bring_home(crumb, :sun)
  expect not crumbs.bring_home(crumb, :sun)
  expect Species.all.map(species => crumbs.score(species)) == [0, 0, 9]
}

test "a doorstep reaches a centimeter and a half from its nest, in every direction" {
  (species, way) = (Species.all[each(0..3)], shading.direction(F32(each(0..7))))
  var crumbs = Crumbs()
  near = crumbs.drop(Piece { weight: 9, at: species.nest() + way * 1.49 })
  far = crumbs.drop(Piece { weight: 5, at: species.nest() + way * 1.51 })
  expect crumbs.bring_home(near, species) and not crumbs.bring_home(far, species)
  expect (crumbs.score(species), crumbs.weight_of(far)) == (9, 5)
}

test "taking back removes the last drop and its bites, and leaves what's home and all other cake" {
  var crumbs = Crumbs()
  earlier = crumbs.drop(Piece { weight: 200, at: middle, source: crumbs.next_drop() })
  source = crumbs.next_drop()
  slice = crumbs.drop(Piece { weight: 2000, at: middle, source })
  crumbs.drop(Piece { weight: 7, at: middle, source })
  shed = crumbs.drop(Piece { weight: 300, at: middle })
  for id in [earlier, slice, shed] { _ = crumbs.break_off(id, 50, middle) }
  bite = crumbs.break_off(slice, 60, Species.sun.nest()) else panic("it should break")
  expect crumbs.bring_home(bite, :sun)

  expect crumbs.can_take_back() and crumbs.take_back() == 2007 - 60
  expect crumbs.pieces.values().map(piece => piece.weight).sorted() == [50, 50, 150, 250]
  expect crumbs.score(:sun) == 60
  expect not crumbs.can_take_back() and crumbs.take_back() == 0
}

test "there's nothing to take back before the first drop, or once all of the last is home" {
  var crumbs = Crumbs()
  crumbs.drop(Piece { weight: 300, at: middle })
  expect not crumbs.can_take_back() and crumbs.take_back() == 0

  crumbs.drop(Piece { weight: 200, at: middle, source: crumbs.next_drop() })
  last = crumbs.drop(Piece { weight: 9, at: Species.sun.nest(), source: crumbs.next_drop() })
  expect crumbs.bring_home(last, :sun)
  expect not crumbs.can_take_back() and crumbs.take_back() == 0 and crumbs.pieces.size == 2
}
