// Watches which colony holds each large piece, to tell when one changes hands.
import ../rules/crumbs { PieceId }
import ../rules/species { Species }
import ./commons { Commons }
import ./nest { Nest }

// A piece stays with the last colony that had a crew on it, even once they've all left.
pub type Holders { by_piece: Map<PieceId, Species> = Map() }

pub fn Holders.new() -> Holders { Holders {} }

pub fn Holders.update(edit self, nests: [Nest], edit commons: Commons) {
  @by_piece.retain((id, _) => commons.crumbs.pieces.has(id))
  for nest in nests {
    for id, _ in nest.colony.raids {
      if not is_held_by(nest, id, nests) { continue }
      if @by_piece.get(id) is some(rival) and rival != nest.species() {
        commons.announce(nest.species(), :takes_over(rival), id)
      }

      @by_piece[id] = nest.species()
    }
  }
}

fn crew_size(nest: Nest, id: PieceId) -> Int { nest.ants.count(ant => ant.is_holding(id)) }

fn is_held_by(nest: Nest, id: PieceId, nests: [Nest]) -> Bool {
  crew = crew_size(nest, id)
  crew >= 2 and crew == nests.sum(any_nest => crew_size(any_nest, id))
}
