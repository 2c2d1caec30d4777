// The turning points of the contest, for the viewer to notice. No ant reads them.
import shading { Vec2 }
import ../rules/colony { Setback }
import ../rules/crumbs { Piece }
import ../rules/species { Species }
import ./day

pub type Deed = summons | takes_over(from: Species) | withdraws(Setback) | hauls_home

// `at` and `weight` are those of the piece that it's about.
pub data Event { tick: Int, species: Species, deed: Deed, at: Vec2, weight: Int }

const memory_ticks = 12 * day.ticks_per_second

// The latest events, oldest first.
pub type News { pub readonly events: List<Event> = [] }

pub fn News.new() -> News { News {} }

// Several scouts often find a piece at once, and that's only news the first time.
pub fn News.add(edit self, tick: Int, species: Species, deed: Deed, piece: Piece) {
  is_echo = @events.any(
    event => (event.species, event.deed, event.at) == (species, deed, piece.at)
      and tick - event.tick < day.ticks_per_second
  )
  if is_echo { return }
  @events.push(Event { tick, species, deed, at: piece.at, weight: piece.weight })
}

pub fn News.forget(edit self, tick: Int) {
  @events.retain(event => tick - event.tick < memory_ticks)
}
