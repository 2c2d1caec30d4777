// What an ant does when the rivals that she senses outweigh her side.
import shading { Vec2 }
import ../rules/judgment { Odds }
import ./ant { Ant, Errand }
import ./commons { Commons }
import ./square
import ./walking

const fright_ticks = 30
const fleeing_pace: F32 = 1.2

// A recruit who meets rivals farther than this from her piece goes around them, and tries again.
const contested_range: F32 = 14

// Takes in what she has just sensed. `danger` is the middle of the rivals.
pub fn weigh_up(edit ant: Ant, odds: Odds, danger: Vec2) {
  // Whatever she's doing, she retreats if she's outmatched, and is undisturbed if she isn't.
  claim if odds.rivals > odds.side {
    ant.is_retreating()
      and ant.alarm == odds
      and ant.errand is not :approaching(_) | :gnawing(_) | :hauling(_)
  } else {
    identical(ant, Ant { ..old ant, odds })
  }

  claim if odds.rivals > odds.side { is_next_errand(old ant, odds.rivals, ant.errand) }
  claim ant.odds == odds and ant.species == old ant.species and identical(ant.at, old ant.at)

  ant.odds = odds
  if odds.is_outmatched() { give_way(edit ant, danger) }
}

// What becomes of an ant who's outmatched by this much might. A recruit reports it if she's at her
// piece or within 14 cm of it. A scout with a find concedes it and goes home, and one without goes
// on scouting. The rest keep their errand, and so any load or news.
spec fn is_next_errand(ant: Ant, rivals: Int, next: Errand) -> Bool {
  match ant.errand {
    :gnawing(id) | :hauling(id) => next == :warning(id, :rivals(rivals))
    :marching(id, toward) if ant.distance_to(toward) < 14 => next == :warning(id, :rivals(rivals))
    :approaching(_) => next == :returning
    :scouting(_) => next is :scouting(_)
    else => identical(next, ant.errand)
  }
}

fn give_way(edit ant: Ant, danger: Vec2) {
  require ant.odds.is_outmatched()

  ant.escape = (ant.at - danger).normalize() else -ant.heading
  (ant.alarm, ant.fright) = (ant.odds, fright_ticks)
  match ant.errand {
    :scouting(_) => ant.errand = :scouting(square.keep_inside(ant.at + ant.escape * 25, 5))
    // If she went on scouting, she'd smell the same piece as soon as she stopped running.
    :approaching(_) => ant.begin(:returning)
    :gnawing(id) | :hauling(id) => ant.begin(:warning(id, :rivals(ant.odds.rivals)))
    :marching(id, toward) if ant.distance_to(toward) < contested_range => {
      ant.begin(:warning(id, :rivals(ant.odds.rivals)))
    }
    else => {}
  }
}

// She veers toward home as she runs, which takes her around a crowd that's in her way.
pub fn flee(edit ant: Ant, edit commons: Commons) {
  ant.fright -= 1
  homeward = (ant.species.nest() - ant.at).normalize_or_zero()
  walking.dash(edit ant, ant.escape + homeward * 0.7, fleeing_pace, edit commons)
}
