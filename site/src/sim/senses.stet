// What an ant can tell of the world around her.
import ../rules/crumbs { Crumbs, Piece, PieceId }
import ./ant { Ant }
import ./portions

// How far she is from the edge of a piece.
pub fn gap(ant: Ant, piece: Piece) -> F32 {
  ant.distance_to(piece.at) - portions.radius(piece.weight)
}

pub fn can_touch(ant: Ant, piece: Piece) -> Bool { gap(ant, piece) < ant.habits().length * 0.45 }

// The nearest piece on the ground that she can smell.
pub fn smell(ant: Ant, crumbs: Crumbs, tick: Int) -> PieceId? {
  var found: PieceId? = none, nearest = ant.habits().nose
  for id, piece in crumbs.pieces {
    if piece.is_carried or piece.lands_at > tick or piece.weight > ant.species.lift { continue }
    distance = ant.distance_to(piece.at)
    if distance < nearest { (found, nearest) = (id, distance) }
  }

  found
}
