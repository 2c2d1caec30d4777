import shading { vec2 }
import ../rules/crumbs { Piece }

const start = Species.strong.nest() + vec2(-10, 0)

// Returns the strong ants' score and the distance left, after a crew has pulled for five seconds.
fn pull(crew_size: Int, weight: Int) -> (Int, F32) {
  var commons = Commons(1)
  id = commons.crumbs.drop(Piece { weight, at: start })
  var crew = List.filled(crew_size, Ant { species: :strong, at: start, errand: :gnawing(id) })
  for _ in 0..5 * day.ticks_per_second { haul(edit crew, :strong, id, edit commons) }

  at = commons.crumbs.pieces.get(id)?.at else Species.strong.nest()
  (commons.crumbs.score(:strong), (at - Species.strong.nest()).length())
}

test "a crew hauls what it can lift, and not a milligram more" {
  expect pull(5, 300) == (300, 0)
  expect pull(5, 301) == (0, 10)
  expect pull(0, 1) == (0, 10)
}
