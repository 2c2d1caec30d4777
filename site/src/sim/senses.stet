// What an ant can tell of the world around her.
import shading { Vec2 }
import ../rules/colony { Colony }
import ../rules/crumbs { Piece, PieceId }
import ../rules/judgment { Odds }
import ../rules/species { Species }
import ./ant { Ant }
import ./commons { Commons }
import ./day
import ./portions

const fresh_ticks = 6 * day.ticks_per_second

// An ant who's out of her nest.
pub data Presence { species: Species, at: Vec2 }

// The might of those in a crowd who are within her range, and are on her side, or else aren't.
pub spec fn might_near(ant: Ant, crowd: [Presence], is_her_side: Bool) -> Int {
  range = ant.habits().wariness
  crowd.sum(other => {
    is_too_far = (other.at - ant.at).length_squared() > range * range
    if is_too_far or (other.species == ant.species) != is_her_side {
      0
    } else {
      other.species.might
    }
  })
}

// Returns the odds, and the middle of the rivals. `crowd` includes her.
pub fn look_around(ant: Ant, crowd: [Presence]) -> (Odds, Vec2) {
  claim result.0.side == might_near(ant, crowd, true)
  claim result.0.rivals == might_near(ant, crowd, false)

  range = ant.habits().wariness
  var odds = Odds { side: 0, rivals: 0 }, pull = Vec2.zero()
  for other in crowd {
    if (other.at - ant.at).length_squared() > range * range { continue }
    if other.species == ant.species {
      odds.side += other.species.might
    } else {
      odds.rivals += other.species.might
      pull += (other.at - ant.at) * F32(other.species.might)
    }
  }

  (odds, ant.at + pull / F32(max(odds.rivals, 1)))
}

// The way out of any crush of ants that she's in, with a length of up to 1.
pub fn way_out_of_crush(ant: Ant, crowd: [Presence]) -> Vec2 {
  room = ant.habits().length * 0.9
  var push = Vec2.zero()
  for other in crowd {
    apart = ant.at - other.at
    if apart.length_squared() < room * room { push += apart.normalize_or_zero() }
  }

  push / max(push.length(), 1)
}

// How far she is from the edge of a piece.
pub fn gap(ant: Ant, piece: Piece) -> F32 {
  ant.distance_to(piece.at) - portions.radius(piece.weight)
}

pub fn can_touch(ant: Ant, piece: Piece) -> Bool { gap(ant, piece) < ant.habits().length * 0.45 }

// The piece on the ground that smells strongest to her, unless her colony has already made up its
// mind about it.
pub fn smell(ant: Ant, colony: Colony, commons: Commons) -> PieceId? {
  var found: PieceId? = none, faintest: F32 = 1
  for id, piece in commons.crumbs.pieces {
    if piece.is_carried or piece.lands_at > commons.tick { continue }
    faintness = ant.distance_to(piece.at) / scent_range(ant, piece, commons.tick)
    if faintness < faintest and not colony.knows_of(id) { (found, faintest) = (id, faintness) }
  }

  found
}

// Large pieces smell from farther away. Quick ants have a nose for cake that has just fallen, and
// sun ants for leftovers.
fn scent_range(ant: Ant, piece: Piece, tick: Int) -> F32 {
  is_keen = match ant.species {
    :quick => not piece.is_leftover and tick - piece.lands_at < fresh_ticks
    :strong => false
    :sun => piece.is_leftover and piece.weight <= ant.species.lift
  }

  ant.habits().nose * (1 + F32(piece.weight).sqrt() * 0.03) * (if is_keen { 3.5 } else { 1 })
}
