import shading { Vec2, vec2 }
import ../rules/crumbs { Piece }
import ../rules/judgment { Odds }
import ../sim/ant { Errand }
import ../sim/commons { Commons }
import ../sim/retreat

test "a retreat is told before anything else, with the odds that caused it" {
  var crumbs = Crumbs()
  load = crumbs.drop(Piece { weight: 9, at: Vec2.zero() })
  calm = Ant { species: :quick, at: Vec2.zero(), errand: :carrying(load) }
  expect describe(calm, crumbs) == "She can manage 9 mg alone, and carries it home."
  expect odds(calm) == "No rivals near"

  var scared = copy calm
  retreat.weigh_up(edit scared, Odds { side: 2, rivals: 6 }, vec2(2, 0))
  expect describe(scared, crumbs) == "She's outmatched, and retreats."
  expect odds(scared) == "Her side 2, rivals 6"
}

const fleeing = "She's outmatched, and retreats."

fn scout() -> Ant {
  Ant { species: :quick, at: vec2(80, 50), errand: :scouting(vec2(90, 50)) }
}

// She senses these odds, and a tenth of a second passes. Returns the caption's two lines.
fn caption_after(edit ant: Ant, side: Int, rivals: Int, edit commons: Commons) -> (Text, Text) {
  retreat.weigh_up(edit ant, Odds { side, rivals }, ant.at + vec2(2, 0))
  for _ in 0..6 {
    if ant.is_retreating() { retreat.flee(edit ant, edit commons) }
  }

  (describe(ant, commons.crumbs), odds(ant))
}

test "the odds that she fled from are told until she stops running" {
  var ant = scout(), commons = Commons(1)
  expect caption_after(edit ant, 1, 6, edit commons) == (fleeing, "Her side 1, rivals 6")
  for _ in 0..3 {
    expect caption_after(edit ant, 1, 0, edit commons) == (fleeing, "Her side 1, rivals 6")
  }

  expect caption_after(edit ant, 1, 0, edit commons)
    == ("She's scouting for cake.", "No rivals near")
}

test "the odds that are told in a retreat only change when she's outmatched again" {
  var ant = scout(), commons = Commons(1)
  expect caption_after(edit ant, 1, 6, edit commons) == (fleeing, "Her side 1, rivals 6")
  expect caption_after(edit ant, 3, 2, edit commons) == (fleeing, "Her side 1, rivals 6")
  expect caption_after(edit ant, 3, 3, edit commons) == (fleeing, "Her side 1, rivals 6")
  expect caption_after(edit ant, 2, 4, edit commons) == (fleeing, "Her side 2, rivals 4")
}

type Might = Int where 0 <= it <= 4

// A retreat lasts half a second, so it's over at the end of the fifth tenth.
test "the caption gives the odds that last outmatched her while she runs, and else the latest" (
  sensed: List<(Might, Might)>,
) {
  var ant = scout(), commons = Commons(1), cause = "", tenths_left = 0
  for (friends, rivals) in sensed {
    line = if rivals == 0 { "No rivals near" } else { "Her side {friends + 1}, rivals {rivals}" }
    if rivals > friends + 1 { (cause, tenths_left) = (line, 5) }
    tenths_left -= 1
    expected = if tenths_left > 0 { (fleeing, cause) } else { ("She's scouting for cake.", line) }
    expect caption_after(edit ant, friends + 1, rivals, edit commons) == expected
  }
}

// Pieces 0, 1 and 2 weigh 9, 2,150 and 240 mg.
fn words_for(errand: Errand, fever: F32) -> Text {
  var crumbs = Crumbs()
  for weight in [9, 2150, 240] { crumbs.drop(Piece { weight, at: Vec2.zero() }) }
  describe(Ant { ..scout(), errand, fever }, crumbs)
}

const there = vec2(90, 50)

test words_for {
  :resting, 0                => "She's resting in the nest."
  :scouting(there), 0        => "She's scouting for cake."
  :approaching(0), 0         => "She smells cake, and goes to size it up."
  :carrying(0), 0            => "She can manage 9 mg alone, and carries it home."
  :summoning(1), 0           => "She can't lift what she found, and runs for help."
  :marching(1, there), 0     => "She's answering a call for help."
  :gnawing(1), 0             => "She's gnawing at a piece of 2,150 mg."
  :hauling(2), 0             => "Her crew can lift 240 mg, and hauls it home."
  :warning(1, :heat), 1      => "The stone was too hot, and she runs to tell the colony."
  :warning(1, :rivals(6)), 1 => "She was driven off, and runs to tell the colony."
  :returning, 0.5            => "She's heading home."
  :returning, 0.51           => "She's too hot, and heads home."
}

test "a retreat is told whatever her errand" (errand: Errand) {
  var ant = Ant { ..scout(), errand }
  retreat.weigh_up(edit ant, Odds { side: 1, rivals: 2 }, there)
  expect (describe(ant, Crumbs()), odds(ant)) == (fleeing, "Her side 1, rivals 2")
}
