// What all the ants share, and any of them may change.
import ../rules/crumbs { Crumbs }
import ./day { Day }
import ./dice { Dice }
import ./ground { Ground }

pub data Commons { tick: Int, crumbs: Crumbs, ground: Ground, dice: Dice }

pub fn Commons.new(seed: Int, tick: Int = 0) -> Commons {
  Commons { tick, crumbs: Crumbs(), ground: Ground(Day.at(tick)), dice: Dice(seed) }
}

pub fn Commons.day(self) -> Day { Day.at(@tick) }
