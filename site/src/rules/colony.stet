// What a colony decides, from the news that its ants bring home.
import ./crumbs { PieceId }
import ./species { Species }

// A raid is a standing call for help with one piece. `party` is how many ants it asks for.
pub data Raid { weight: Int, party: Int }

pub type Colony { pub readonly species: Species, pub readonly raids: Map<PieceId, Raid> = Map() }
  // Help is only ever called for a piece that's too heavy for one ant.
  claim every _, raid in @raids { raid.weight > @species.lift }

pub fn Colony.new(species: Species) -> Colony { Colony { species } }

// A scout has come home and asked for help. Returns true if that starts a raid.
pub fn Colony.hear_find(edit self, id: PieceId, weight: Int) -> Bool {
  claim result == (weight > @species.lift and not (old @raids).has(id))
  claim if result { @raids.get(id)?.weight == weight } else { identical(self, old self) }

  if weight <= @species.lift or @raids.has(id) { return false }

  // They send enough to carry it whole if they can, and a couple to spare.
  @raids[id] = Raid { weight, party: min(weight / @species.lift + 3, @species.largest_party) }
  true
}

// A raid ends once its piece is gone, or has been whittled down to one ant's load.
pub fn Colony.hear_weight(edit self, id: PieceId, weight: Int) {
  claim @raids.has(id) == ((old @raids).has(id) and weight > @species.lift)

  raid = @raids.get(id) else return
  if weight <= @species.lift {
    _ = @raids.swap_remove(id)
  } else {
    @raids[id] = Raid { ..raid, weight }
  }
}
