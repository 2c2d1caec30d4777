// What a colony decides, from the news that its ants bring home.
import ./crumbs { PieceId }
import ./species { Species }

// After it withdraws from a piece, a colony leaves it alone for this many seconds.
pub const shunning_seconds = 25

// A raid is a standing call for help with one piece. `party` is how many ants it asks for, and
// `setbacks` counts those who were lately driven from it.
pub data Raid { weight: Int, party: Int, setbacks: Size = 0 }

// What drove an ant from a piece.
pub type Setback = rivals(might: Int) | heat
pub type Decision = press_on | withdraw

// `shunned` has the seconds that are left for each piece that the colony has withdrawn from.
pub type Colony {
  pub readonly species: Species,
  pub readonly raids: Map<PieceId, Raid> = Map(),
  pub readonly shunned: Map<PieceId, Int> = Map(),
}
  // Help is only ever called for a piece that's too heavy for one ant.
  claim every _, raid in @raids { raid.weight > @species.lift }
  // No raid outlasts the colony's nerve, or its decision to withdraw.
  claim every id, raid in @raids { raid.setbacks <= @species.nerve and not @shunned.has(id) }

pub fn Colony.new(species: Species) -> Colony { Colony { species } }

pub fn Colony.knows_of(self, id: PieceId) -> Bool { @raids.has(id) or @shunned.has(id) }

// Whether a colony has the same mind about a piece in both.
spec fn is_unchanged(id: PieceId, before: Colony, after: Colony) -> Bool {
  after.raids.get(id) == before.raids.get(id) and after.shunned.get(id) == before.shunned.get(id)
}

// A scout has come home and asked for help. Returns true if that starts a raid.
pub fn Colony.hear_find(edit self, id: PieceId, weight: Int) -> Bool {
  claim result == (weight > @species.lift and not (old @raids).has(id) and not @shunned.has(id))
  claim if result { @raids.get(id)?.weight == weight } else { identical(self, old self) }
  claim every other: PieceId { other == id or is_unchanged(other, old self, self) }

  if weight <= @species.lift or @knows_of(id) { return false }

  // They send enough to carry it whole if they can, and a couple to spare.
  @raids[id] = Raid { weight, party: min(weight / @species.lift + 3, @species.party) }
  true
}

// A raid ends once its piece is gone, or has been whittled down to one ant's load.
pub fn Colony.hear_weight(edit self, id: PieceId, weight: Int) {
  claim @raids.has(id) == ((old @raids).has(id) and weight > @species.lift)
  claim if @raids.get(id) is some(raid) { raid.weight == weight }
  claim identical(@shunned, old @shunned)
  claim every other: PieceId { other == id or is_unchanged(other, old self, self) }

  raid = @raids.get(id) else return
  if weight <= @species.lift {
    _ = @raids.swap_remove(id)
  } else {
    @raids[id] = Raid { ..raid, weight }
  }
}

// An ant has been driven from a piece. `muster` is how many ants the colony could put on it. The
// result is none if there's no raid on that piece.
pub fn Colony.hear_setback(edit self, id: PieceId, setback: Setback, muster: Size) -> Decision? {
  spec is_hopeless = setback is :rivals(might) and might > muster * (old @species).might

  claim (result is none) == (not (old @raids).has(id))
  claim if (old @raids).get(id) is some(raid) {
    (result == Decision.withdraw) == (is_hopeless or raid.setbacks == @species.nerve)
  }

  claim if result == Decision.withdraw {
    not @raids.has(id) and @shunned.get(id) == shunning_seconds
  }

  claim if result == Decision.press_on {
    (old @raids).get(id) is some(raid) and @raids.get(id)?.setbacks == raid.setbacks + 1
  }

  claim every other: PieceId { other == id or is_unchanged(other, old self, self) }

  raid = try @raids.get(id)
  rivals = match setback {
    :rivals(might) => might
    :heat => 0
  }

  if raid.setbacks >= @species.nerve or rivals > muster * @species.might {
    _ = @raids.swap_remove(id)
    @shunned[id] = shunning_seconds
    return :withdraw
  }

  // More ants can drive off rivals, but they're no help against the heat.
  party = if setback == :heat { raid.party } else { min(raid.party + 2, 2 * @species.party) }
  @raids[id] = Raid { ..raid, party, setbacks: raid.setbacks + 1 }
  :press_on
}

// Call this once a second. It takes three for a colony to get over one setback.
pub fn Colony.forget(edit self, second: Int) {
  // Time ends no raid, and takes just one second off each piece that's shunned.
  claim every id: PieceId { @raids.has(id) == (old @raids).has(id) }
  claim every id: PieceId {
    if (old @shunned).get(id) is some(left) and left > 1 {
      @shunned.get(id) == left - 1
    } else {
      not @shunned.has(id)
    }
  }

  // Every third second takes one setback off each raid that has any.
  spec relief = if second % 3 == 0 { 1 } else { 0 }
  claim every id, raid in @raids {
    (old @raids).get(id) is some(before) and raid.setbacks == max(before.setbacks - relief, 0)
  }

  if second % 3 == 0 {
    for _, edit raid in @raids { raid.setbacks = max(raid.setbacks - 1, 0) }
  }

  for _, edit seconds in @shunned { seconds -= 1 }
  @shunned.retain((_, seconds) => seconds > 0)
}
