// A colony's ants, who bring it their news, rest and are sent out again.
import ../rules/colony { Colony, Decision }
import ../rules/crumbs { Crumbs, PieceId, is_only_gain }
import ../rules/species { Species }
import ./ant { Ant, Errand }
import ./commons { Commons }
import ./day
import ./errands
import ./habits
import ./hauling
import ./heat
import ./retreat
import ./senses { Presence }

// Each ant sniffs the air once in this many ticks, and they take turns.
const ticks_per_sniff = 6
const shortest_rest = 30

pub type Nest { pub readonly colony: Colony, pub readonly ants: List<Ant> }
  claim every ant in @ants { ant.species == @colony.species }
  // No errand outside the nest lasts two minutes, at 60 ticks to the second.
  claim every ant in @ants { ant.errand == :resting or ant.ticks < 120 * 60 }
  // No ant goes up to a piece, or works at one, while she's retreating.
  claim every ant in @ants { not ant.is_retreating() or not ant.is_at_food() }

pub fn Nest.new(species: Species) -> Nest {
  Nest {
    colony: Colony(species),
    ants: List.filled_by(habits.of(species).ants, number => Ant(species, number)),
  }
}

pub fn Nest.species(self) -> Species { @colony.species }

pub fn Nest.presences(self) -> List<Presence> {
  @ants.filter(ant => ant.is_out()).map(ant => Presence { species: ant.species, at: ant.at })
}

pub fn Nest.step(edit self, crowd: [Presence], edit commons: Commons) {
  // An ant only leaves the nest to help with a piece that's in the square, in nobody's jaws, and
  // too heavy for her alone.
  claim every index, ant in @ants {
    if not (old @ants)[index].is_out() and ant.raid() is some(id) {
      needs_help(id, @species(), commons.crumbs)
    }
  }

  // A colony never withdraws from a piece while its own crew is hauling it.
  claim spares_crews(old @colony, self, commons.crumbs)

  // A colony's ants make no cake, and never change a rival's score or lower their own.
  claim @species() == old @species()
    and is_only_gain(@species(), old commons.crumbs, commons.crumbs)
  claim @ants.size == old @ants.size

  for id in @colony.raids.keys() {
    hauling.haul(edit @ants, @colony.species, id, edit commons)
    @colony.hear_weight(id, commons.crumbs.weight_of(id))
  }

  for index, edit ant in @ants {
    invariant every k in 0..index { @ants[k].errand == :resting or @ants[k].ticks <= 90 * 60 }
    invariant every other in @ants { not other.is_retreating() or not other.is_at_food() }

    if (commons.tick + index) % ticks_per_sniff == 0 and ant.is_out() {
      sniff(edit ant, @colony, crowd, commons)
    }

    heat.feel(edit ant, edit commons)
    errands.pursue(edit ant, @colony, edit commons)
  }

  for index in 0..@ants.size {
    invariant every k, ant in @ants { (old @ants)[k].is_out() or not ant.is_out() }
    invariant spares_crews(old @colony, self, commons.crumbs)

    @welcome(index, edit commons)
  }

  if commons.tick % day.ticks_per_second == 0 {
    @colony.forget(commons.tick / day.ticks_per_second)
  }

  if commons.tick % habits.of(@species()).ticks_apart == 0 { @send_out(edit commons) }
}

// Cake that's taken back goes between ticks, and perhaps in a pause, so this can't wait for a step.
pub fn Nest.notice_loss(edit self, crumbs: Crumbs) {
  for edit ant in @ants { errands.notice_loss(edit ant, crumbs) }
}

spec fn needs_help(id: PieceId, species: Species, crumbs: Crumbs) -> Bool {
  crumbs.pieces.get(id) is some(piece) and not piece.is_carried and piece.weight > species.lift
}

// Whether those of these ants who hold a piece can lift it between them.
spec fn is_hauled(id: PieceId, ants: [Ant], species: Species, crumbs: Crumbs) -> Bool {
  crew = ants.count(ant => ant.errand == :gnawing(id) or ant.errand == :hauling(id))
  crumbs.pieces.get(id) is some(piece)
    and not piece.is_carried
    and crew * species.lift >= piece.weight
}

// Whether its crews are hauling none of the pieces that a nest has withdrawn from since `before`.
spec fn spares_crews(before: Colony, nest: Nest, crumbs: Crumbs) -> Bool {
  every id: PieceId {
    if nest.colony.shunned.has(id) and not before.shunned.has(id) {
      not is_hauled(id, nest.ants, nest.species(), crumbs)
    }
  }
}

fn sniff(edit ant: Ant, colony: Colony, crowd: [Presence], commons: Commons) {
  // She takes fright when the rivals around her have more might than her side, and only then.
  spec side = senses.might_near(old ant, crowd, true)
  spec rivals = senses.might_near(old ant, crowd, false)
  claim ant.odds.side == side and ant.odds.rivals == rivals
  claim if rivals > side { ant.is_retreating() } else { ant.fright == old ant.fright }
  claim if ant.is_retreating() and ant.is_at_food() {
    (old ant).is_retreating() and (old ant).is_at_food()
  }

  ant.jostle = senses.way_out_of_crush(ant, crowd)
  (odds, danger) = senses.look_around(ant, crowd)
  retreat.weigh_up(edit ant, odds, danger)
  if ant.errand is :scouting(_) and not ant.is_retreating() {
    if senses.smell(ant, colony, commons) is some(id) { ant.begin(:approaching(id)) }
  }
}

// An ant who was making for home, and has got there, gives her news and goes in.
fn Nest.welcome(edit self, index: Int, edit commons: Commons) {
  spec messenger = (old @ants)[index]
  spec is_home = (old @colony).species.is_home(messenger.at)

  // A report of a piece that the crew is hauling changes nothing, makes no news and isn't kept.
  claim if is_home
      and messenger.errand is :warning(id, _)
      and is_hauled(id, old @ants, @species(), old commons.crumbs) {
    identical(@colony, old @colony)
      and identical(commons, old commons)
      and not @ants[index].is_out()
  }

  // Otherwise the colony withdraws if the rivals outweigh all who are in the nest or on that raid,
  // or if its nerve is used up.
  claim if is_home
      and messenger.errand is :warning(id, setback)
      and not is_hauled(id, old @ants, @species(), old commons.crumbs)
      and (old @colony).raids.get(id) is some(raid) {
    at_hand = (old @ants).count(ant => is_at_hand(ant.errand, id))
    is_hopeless = setback is :rivals(might) and might > at_hand * @species().might
    withdraws = is_hopeless or raid.setbacks == @species().nerve
    @colony.shunned.has(id) == withdraws and @colony.raids.has(id) == (not withdraws)
  }

  // A call for help starts a raid, unless the piece has become light or the colony knows of it.
  claim if is_home and messenger.errand is :summoning(id) and not (old @colony).knows_of(id) {
    @colony.raids.has(id) == (commons.crumbs.weight_of(id) > @species().lift)
  }

  // Her going in starts no haul, and stops none.
  claim every id: PieceId {
    is_hauled(id, @ants, @species(), commons.crumbs)
      == is_hauled(id, old @ants, @species(), old commons.crumbs)
  }

  // News only counts once she's home with it.
  claim if not is_home { identical(self, old self) }

  if not @species().is_home(@ants[index].at) { return }
  match @ants[index].errand {
    :summoning(id) => _ = @colony.hear_find(id, commons.crumbs.weight_of(id))
    // Whatever drove her off hasn't stopped the crew, so her report counts for nothing.
    :warning(id, _) if hauling.is_under_way(@ants, @species(), id, commons.crumbs) => {}
    :warning(id, setback) => if @colony.hear_setback(id, setback, @muster(id))
        == Decision.withdraw {
      commons.announce(@species(), :withdraws(setback), id)
    }
    :returning => {}
    else => return
  }

  @ants[index].go_in()
}

spec fn is_at_hand(errand: Errand, piece: PieceId) -> Bool {
  match errand {
    :resting => true
    :marching(id, _) | :gnawing(id) | :hauling(id) => id == piece
    else => false
  }
}

// The ants who are on this raid, or at home, even if they have yet to rest or cool down.
fn Nest.muster(self, id: PieceId) -> Size {
  @ants.count(ant => not ant.is_out() or ant.raid() == id)
}

fn Nest.send_out(edit self, edit commons: Commons) {
  claim @ants.size == old @ants.size
  claim every index, ant in @ants {
    if ant.raid() != (old @ants)[index].raid() and ant.raid() is some(id) {
      needs_help(id, @species(), commons.crumbs)
    }
  }

  // A recruit has yet to reach her piece, so she starts no haul.
  claim every id: PieceId {
    is_hauled(id, @ants, @species(), commons.crumbs)
      == is_hauled(id, old @ants, @species(), old commons.crumbs)
  }

  if @ants.count(ant => ant.is_scout()) < heat.scouts_wanted(@species(), commons.day()) {
    if edit @rested_ant() is some(ant) {
      ant.set_out(:scouting(ant.last_find else errands.somewhere_to_look(ant, edit commons)))
    }
  }

  if heat.is_too_cold(@species(), commons.day()) { return }
  errand = @raid_to_join(commons.crumbs) else return
  if edit @rested_ant() is some(ant) { ant.set_out(errand) }
}

fn Nest.rested_ant(self) -> edit Ant? {
  @ants[
    try @ants.find_where(ant => not ant.is_out() and ant.ticks >= shortest_rest and ant.fever < 0.2)
  ]
}

// Of the raids that are short of ants, the one with the most cake for the shortest walk. A raid
// waits while an ant carries its piece, since she may yet drop it. The piece is weighed afresh,
// since the raid's record doesn't have this tick's bites.
fn Nest.raid_to_join(self, crumbs: Crumbs) -> Errand? {
  claim if result is some(errand) {
    errand is :marching(id, _) and needs_help(id, @species(), crumbs)
  }

  var best: Errand? = none, best_worth: F32 = 0
  for id, raid in @colony.raids {
    piece = crumbs.pieces.get(id) else continue
    if piece.is_carried or piece.weight <= @species().lift { continue }
    worth = F32(piece.weight).sqrt() / ((piece.at - @species().nest()).length() + 10)
    if worth > best_worth and @ants.count(ant => ant.raid() == id) < raid.party {
      (best, best_worth) = (:marching(id, piece.at), worth)
    }
  }

  best
}
