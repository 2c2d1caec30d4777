// A crew that's strong enough drags a piece home whole.
import ../rules/crumbs { Crumbs, PieceId, is_only_gain, is_untouched }
import ../rules/species { Species }
import ./ant { Ant }
import ./commons { Commons }
import ./day
import ./walking

const hauling_pace: F32 = 0.5

// A colony's crew is hauling a piece while those of its ants who hold it can lift it between them.
pub fn is_under_way(ants: [Ant], species: Species, id: PieceId, crumbs: Crumbs) -> Bool {
  piece = crumbs.pieces.get(id) else return false
  not piece.is_carried and ants.count(ant => ant.is_holding(id)) * species.lift >= piece.weight
}

// Does nothing unless the ants that hold the piece can lift it between them.
pub fn haul(edit ants: [Ant], species: Species, id: PieceId, edit commons: Commons) {
  spec crew = (old ants).count(ant => ant.is_holding(id))
  spec before = (old commons).crumbs
  claim if crew * species.lift < before.weight_of(id) { identical(commons.crumbs, before) }
  claim every other: PieceId { other == id or is_untouched(other, before, commons.crumbs) }
  claim is_only_gain(species, before, commons.crumbs)

  piece = commons.crumbs.pieces.get(id) else return
  can_lift = is_under_way(ants, species, id, commons.crumbs)
  way = (species.nest() - piece.at).normalize_or_zero()
  step = way * (species.speed * hauling_pace * day.tick_seconds)
  for edit ant in ants {
    if not ant.is_holding(id) { continue }
    if can_lift {
      if ant.errand is :gnawing(_) { ant.begin(:hauling(id)) }
      walking.shift(edit ant, step, edit commons)
    } else if ant.errand is :hauling(_) {
      ant.begin(:gnawing(id))
    }
  }

  if not can_lift { return }
  commons.crumbs.move(id, piece.at + step, false)
  if commons.crumbs.bring_home(id, species) {
    commons.news.add(commons.tick, species, :hauls_home, piece)
    for edit ant in ants {
      if ant.is_holding(id) { ant.begin(:returning) }
    }
  }
}
