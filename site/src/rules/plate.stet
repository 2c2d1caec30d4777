// The viewer's cake in a match, and the rings that keep it away from the nests.
import shading { Vec2 }
import ./crumbs { Crumbs, Piece, PieceId, is_untouched }
import ./species { Species }

pub const full_weight = 3000
pub const ring_radius: F32 = 20

// Both are in milligrams, and only `drop` and `put_back` can change them.
pub type Plate { pub readonly left: Size = full_weight, pub readonly used: Size = 0 }
  claim @left + @used == 3000

pub fn Plate.new() -> Plate { Plate {} }

fn is_in_ring(at: Vec2) -> Bool {
  Species.all.any(species => (at - species.nest()).length() < ring_radius)
}

// On the line is outside.
pub spec fn is_outside_rings(at: Vec2) -> Bool {
  every species: Species { not ((at - species.nest()).length() < 20) }
}

// Whether all that has happened to the square is that cake has fallen outside the rings.
pub spec fn is_fair_drop(before: Crumbs, after: Crumbs) -> Bool {
  (every species: Species { after.score(species) == before.score(species) }) and every id: PieceId {
    is_untouched(id, before, after)
      or (not before.pieces.has(id)
        and after.pieces.get(id) is some(piece)
        and is_outside_rings(piece.at))
  }
}

// Lets a piece fall from the plate, unless it would land in a ring.
pub fn Plate.drop(edit self, piece: Piece, edit crumbs: Crumbs) {
  proved require piece.weight <= @left and crumbs.pieces.size < 700
  claim if is_outside_rings(piece.at) {
    @left == old @left - piece.weight and crumbs.fallen == old crumbs.fallen + piece.weight
  } else {
    identical(self, old self) and identical(crumbs, old crumbs)
  }

  claim is_fair_drop(old crumbs, crumbs)

  if is_in_ring(piece.at) { return }
  crumbs.drop(piece)
  @left -= piece.weight
  @used += piece.weight
}

// Puts back cake that has been taken out of the square.
pub fn Plate.put_back(edit self, weight: Int) {
  proved require 0 <= weight <= @used
  claim @left == old @left + weight

  @left += weight
  @used -= weight
}
