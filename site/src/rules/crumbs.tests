import shading { vec2 }

const middle = vec2(88, 50)

test "the two parts of a broken piece weigh what it did" {
  var crumbs = Crumbs()
  slice = crumbs.drop(Piece { weight: 101, at: middle, flavor: :chocolate })
  bite = crumbs.break_off(slice, 34, middle) else panic("it should break")
  expect (crumbs.weight_of(slice), crumbs.weight_of(bite), crumbs.fallen) == (67, 34, 101)
  expect crumbs.pieces.get(bite)?.flavor == Flavor.chocolate
}

test "a piece can't be broken into itself and nothing" {
  var crumbs = Crumbs()
  crumb = crumbs.drop(Piece { weight: 5, at: middle })
  expect crumbs.break_off(crumb, each(5, 6), middle) is none
  expect crumbs.weight_of(crumb) == 5
}

test "a piece scores once, at the nest, for the colony whose nest it is" {
  var crumbs = Crumbs()
  crumb = crumbs.drop(Piece { weight: 9, at: Species.sun.nest() + vec2(2, 0) })
  expect not crumbs.bring_home(crumb, :sun)

  crumbs.move(crumb, Species.sun.nest() + vec2(1, 0), true)
  expect not crumbs.bring_home(crumb, :quick)
  expect crumbs.bring_home(crumb, :sun)
  expect not crumbs.bring_home(crumb, :sun)
  expect Species.all.map(species => crumbs.score(species)) == [0, 0, 9]
}

test "a doorstep reaches a centimeter and a half from its nest, in every direction" {
  (species, way) = (Species.all[each(0..3)], shading.direction(F32(each(0..7))))
  var crumbs = Crumbs()
  near = crumbs.drop(Piece { weight: 9, at: species.nest() + way * 1.49 })
  far = crumbs.drop(Piece { weight: 5, at: species.nest() + way * 1.51 })
  expect crumbs.bring_home(near, species) and not crumbs.bring_home(far, species)
  expect (crumbs.score(species), crumbs.weight_of(far)) == (9, 5)
}
