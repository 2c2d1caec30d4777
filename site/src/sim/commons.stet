// What all the ants share, and any of them may change.
import ../rules/crumbs { Crumbs, PieceId }
import ../rules/species { Species }
import ./day { Day }
import ./dice { Dice }
import ./ground { Ground }
import ./news { Deed, News }

pub data Commons { tick: Int, crumbs: Crumbs, ground: Ground, dice: Dice, news: News }

pub fn Commons.new(seed: Int, tick: Int = 0) -> Commons {
  Commons { tick, crumbs: Crumbs(), ground: Ground(Day.at(tick)), dice: Dice(seed), news: News() }
}

pub fn Commons.day(self) -> Day { Day.at(@tick) }

pub fn Commons.announce(edit self, species: Species, deed: Deed, id: PieceId) {
  if @crumbs.pieces.get(id) is some(piece) { @news.add(@tick, species, deed, piece) }
}
