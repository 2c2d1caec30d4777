// How a match has ended, for the viewer who backed a colony.
import ./crumbs { Crumbs }
import ./species { Species }

pub type Verdict = win | draw | loss

// `untouched` is what the colony scores on the same morning if the viewer does nothing.
pub data Tally { species: Species, score: Int, untouched: Int }

pub fn Tally.difference(self) -> Int {
  claim @untouched + result == @score

  @score - @untouched
}

pub fn verdict(backed: Species, crumbs: Crumbs) -> Verdict {
  spec mine = crumbs.score(backed)
  claim (result == :win) == every rival: Species { rival == backed or crumbs.score(rival) < mine }
  claim (result == :loss) == any rival: Species { crumbs.score(rival) > mine }

  score = crumbs.score(backed)
  if Species.all.any(rival => crumbs.score(rival) > score) { return :loss }
  if Species.all.any(rival => rival != backed and crumbs.score(rival) == score) {
    :draw
  } else {
    :win
  }
}
