import shading { vec2 }
import ../rules/crumbs { Piece }
import ./day { Day }

test "each species finds the crumbs near its nest, and scores their weight" {
  species = each(Species.quick, :strong, :sun)
  var nest = Nest(species), crumbs = Crumbs(), dice = Dice(1)
  for k in 0..4 {
    crumbs.drop(Piece { weight: 5 + k, at: species.nest() + vec2(F32(k) * 4, -12) })
  }

  var ground = Ground(Day { hour: 9 })
  for tick in 0..40 * day.ticks_per_second { nest.step(edit crumbs, edit ground, tick, edit dice) }
  expect crumbs.pieces.is_empty() and crumbs.score(species) == 26
}
