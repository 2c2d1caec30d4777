import shading { Vec2 }
import ../rules/crumbs { Piece }
import ../rules/judgment { Odds }

test "a retreat is told before anything else, with the odds that caused it" {
  var crumbs = Crumbs()
  load = crumbs.drop(Piece { weight: 9, at: Vec2.zero() })
  calm = Ant { species: :quick, at: Vec2.zero(), errand: :carrying(load) }
  expect describe(calm, crumbs) == "She can manage 9 mg alone, and carries it home."
  expect odds(calm) == "No rivals near"

  scared = Ant { ..calm, fright: 5, odds: Odds { side: 2, rivals: 6 } }
  expect describe(scared, crumbs) == "She's outmatched, and retreats."
  expect odds(scared) == "Her side 2, rivals 6"
}
