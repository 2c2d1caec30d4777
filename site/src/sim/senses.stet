// What an ant can tell of the world around her.
import ../rules/colony { Colony }
import ../rules/crumbs { Piece, PieceId }
import ./ant { Ant }
import ./commons { Commons }
import ./portions

// How far she is from the edge of a piece.
pub fn gap(ant: Ant, piece: Piece) -> F32 {
  ant.distance_to(piece.at) - portions.radius(piece.weight)
}

pub fn can_touch(ant: Ant, piece: Piece) -> Bool { gap(ant, piece) < ant.habits().length * 0.45 }

// The piece on the ground that smells strongest to her, unless her colony is already raiding it.
pub fn smell(ant: Ant, colony: Colony, commons: Commons) -> PieceId? {
  var found: PieceId? = none, faintest: F32 = 1
  for id, piece in commons.crumbs.pieces {
    if piece.is_carried or piece.lands_at > commons.tick { continue }
    faintness = ant.distance_to(piece.at) / scent_range(ant, piece)
    if faintness < faintest and not colony.raids.has(id) { (found, faintest) = (id, faintness) }
  }

  found
}

// Large pieces smell from farther away, and sun ants have a nose for leftovers.
fn scent_range(ant: Ant, piece: Piece) -> F32 {
  if ant.species == :sun and piece.is_leftover and piece.weight <= ant.species.lift { return 24 }
  ant.habits().nose + F32(piece.weight).sqrt() * 0.15
}
