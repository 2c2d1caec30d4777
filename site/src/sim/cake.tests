test "a cake sheds large and small pieces all the way across" (seed: u16, number: u8) {
  var dice = Dice(seed), crumbs = Crumbs()
  var cake = Cake(number, edit dice)
  for tick in 0..crossing_ticks { cake.roll(edit crumbs, tick) }

  expect cake.is_gone()
  expect crumbs.pieces.count((_, piece) => piece.weight > 1000) == 3
  expect crumbs.pieces.count((_, piece) => piece.weight <= 10) > 50
  expect crumbs.pieces.all((_, piece) => square.keep_inside(piece.at, 3) == piece.at)
  for left in 0..square.width by 22 {
    expect crumbs.pieces.any((_, piece) => F32(left) <= piece.at.x < F32(left + 22))
  }
}
