import shading { Vec2, vec2 }
import ../rules/crumbs { Piece }
import ../rules/judgment { Odds }
import ../sim/commons { Commons }
import ../sim/retreat

test "a retreat is told before anything else, with the odds that caused it" {
  var crumbs = Crumbs()
  load = crumbs.drop(Piece { weight: 9, at: Vec2.zero() })
  calm = Ant { species: :quick, at: Vec2.zero(), errand: :carrying(load) }
  expect describe(calm, crumbs) == "She can manage 9 mg alone, and carries it home."
  expect odds(calm) == "No rivals near"

  scared = Ant { ..calm, fright: 5, odds: Odds { side: 2, rivals: 6 } }
  expect describe(scared, crumbs) == "She's outmatched, and retreats."
  expect odds(scared) == "Her side 2, rivals 6"
}

const fleeing = "She's outmatched, and retreats."

fn scout() -> Ant {
  Ant { species: :quick, at: vec2(80, 50), errand: :scouting(vec2(90, 50)) }
}

// She senses these odds, and a tenth of a second passes. Returns the caption's two lines.
fn caption_after(edit ant: Ant, side: Int, rivals: Int, edit commons: Commons) -> (Text, Text) {
  retreat.weigh_up(edit ant, Odds { side, rivals }, ant.at + vec2(2, 0))
  for _ in 0..6 {
    if ant.is_retreating() { retreat.flee(edit ant, edit commons) }
  }

  (describe(ant, commons.crumbs), odds(ant))
}

test "the odds that she fled from are told until she stops running" {
  var ant = scout(), commons = Commons(1)
  expect caption_after(edit ant, 1, 6, edit commons) == (fleeing, "Her side 1, rivals 6")
  for _ in 0..3 {
    expect caption_after(edit ant, 1, 0, edit commons) == (fleeing, "Her side 1, rivals 6")
  }

  expect caption_after(edit ant, 1, 0, edit commons)
    == ("She's scouting for cake.", "No rivals near")
}

test "the odds that are told in a retreat only change when she's outmatched again" {
  var ant = scout(), commons = Commons(1)
  expect caption_after(edit ant, 1, 6, edit commons) == (fleeing, "Her side 1, rivals 6")
  expect caption_after(edit ant, 3, 2, edit commons) == (fleeing, "Her side 1, rivals 6")
  expect caption_after(edit ant, 3, 3, edit commons) == (fleeing, "Her side 1, rivals 6")
  expect caption_after(edit ant, 2, 4, edit commons) == (fleeing, "Her side 2, rivals 4")
}
