// What an ant does next, for each errand that she can be on.
import shading { Vec2, vec2 }
import ../rules/colony { Colony }
import ../rules/crumbs { Crumbs, Piece, PieceId, is_only_gain, is_untouched }
import ../rules/judgment { judge }
import ./ant { Ant }
import ./commons { Commons }
import ./day { ticks_per_second }
import ./portions
import ./retreat
import ./senses
import ./square
import ./walking { walk }

const scouting_ticks = 30 * ticks_per_second
const gnawing_ticks = 3 * ticks_per_second
const waiting_ticks = 12 * ticks_per_second
const longest_errand_ticks = 90 * ticks_per_second
const laden_pace: F32 = 0.8
const urgent_pace: F32 = 1.25

// Does one tick of her errand.
pub fn pursue(edit ant: Ant, colony: Colony, edit commons: Commons) {
  claim ant.errand == :resting or ant.ticks <= 90 * 60

  // She only runs for help with a piece that's really too heavy for her, and never when outmatched.
  claim if ant.errand is :summoning(id) and old ant.errand != :summoning(id) {
    commons.crumbs.weight_of(id) > ant.species.lift and ant.odds.rivals <= ant.odds.side
  }

  // She only picks up what she can lift, and never takes it from another's jaws.
  claim if ant.errand is :carrying(id) and old ant.errand != :carrying(id) {
    commons.crumbs.pieces.get(id) is some(load)
      and load.is_carried
      and load.weight <= ant.species.lift
      and (old commons).crumbs.pieces.get(id)?.is_carried != true
  }

  // Nor does she bite, move or take in another's load.
  claim every id, piece in (old commons).crumbs.pieces {
    if piece.is_carried and old ant.errand != :carrying(id) {
      is_untouched(id, old commons.crumbs, commons.crumbs)
    }
  }

  // Unless she's retreating, she leaves a raid as soon as her colony has given it up.
  claim if ant.raid() is some(id) and not (old ant).is_retreating() { colony.raids.has(id) }

  // A retreat never brings her to a piece.
  claim if ant.is_retreating() and ant.is_at_food() {
    (old ant).is_retreating() and (old ant).is_at_food()
  }

  // She only scores for her own colony, and only by the load that she was carrying.
  claim ant.species == old ant.species
    and is_only_gain(ant.species, old commons.crumbs, commons.crumbs)
  claim if commons.crumbs.score(ant.species) != (old commons).crumbs.score(ant.species) {
    (old ant).errand is :carrying(id) and not commons.crumbs.pieces.has(id)
  }

  if ant.is_out() and ant.ticks >= longest_errand_ticks { give_up(edit ant, edit commons) }
  ant.ticks += 1
  if ant.is_retreating() {
    retreat.flee(edit ant, edit commons)
    if ant.errand is :carrying(id) { hold(ant, id, edit commons) }
    return
  }

  match ant.errand {
    :resting => {}
    :scouting(toward) => scout(edit ant, toward, edit commons)
    :approaching(id) => approach(edit ant, id, edit commons)
    :carrying(id) => carry(edit ant, id, edit commons)
    :summoning(_) | :warning(_, _) => walk(edit ant, ant.species.nest(), urgent_pace, edit commons)
    :marching(id, toward) => march(edit ant, id, toward, colony, edit commons)
    :gnawing(id) | :hauling(id) => gnaw(edit ant, id, colony, edit commons)
    :returning => walk(edit ant, ant.species.nest(), 1, edit commons)
  }
}

// Rivals can bar her way for as long as they like. If it's the way home, she tries again later.
fn give_up(edit ant: Ant, edit commons: Commons) {
  if ant.errand is :summoning(_) | :warning(_, _) | :returning {
    ant.begin(:scouting(somewhere_to_look(ant, edit commons)))
  } else {
    head_home(edit ant, edit commons)
  }
}

// She leaves any load where it is.
pub fn head_home(edit ant: Ant, edit commons: Commons) {
  if ant.errand is :carrying(id) and commons.crumbs.pieces.get(id) is some(load) {
    commons.crumbs.move(id, load.at, false)
  }

  ant.begin(:returning)
}

// If the piece that she has, or is going to, is gone, she looks for more where it was.
pub fn notice_loss(edit ant: Ant, crumbs: Crumbs) {
  match ant.errand {
    :approaching(id) | :carrying(id) | :gnawing(id) | :hauling(id) if not crumbs.pieces.has(id) =>
      ant.begin(:scouting(ant.at))
    :marching(id, toward) if not crumbs.pieces.has(id) => ant.begin(:scouting(toward))
    else => {}
  }
}

// Somewhere to look next. Half the time she follows a whiff of cake, which gives only a rough idea.
pub fn somewhere_to_look(ant: Ant, edit commons: Commons) -> Vec2 {
  anywhere = vec2(commons.dice.between(0, square.width), commons.dice.between(0, square.height))
  whiff = commons.crumbs.pieces.values()
    .filter(piece => not piece.is_carried)
    .min_by(piece => (piece.at - anywhere.mix(ant.at, 0.3)).length())
  guess = if whiff is some(piece) and commons.dice.chance(0.5) {
    piece.at + commons.dice.within(14)
  } else {
    anywhere
  }

  square.keep_inside(guess, 3)
}

fn scout(edit ant: Ant, toward: Vec2, edit commons: Commons) {
  walk(edit ant, toward, 1, edit commons)
  if ant.distance_to(toward) < 4 { ant.errand = :scouting(somewhere_to_look(ant, edit commons)) }

  if ant.ticks > scouting_ticks { ant.begin(:returning) }
}

// Returns none if the piece has gone, or another ant has picked it up.
fn lying(commons: Commons, id: PieceId) -> Piece? {
  piece = try commons.crumbs.pieces.get(id)
  if piece.is_carried { none } else { piece }
}

fn approach(edit ant: Ant, id: PieceId, edit commons: Commons) {
  // A scout who has reached a piece, and isn't outmatched, carries it if she can and else calls.
  claim if lying(old commons, id) is some(piece)
      and senses.can_touch(old ant, piece)
      and ant.odds.rivals <= ant.odds.side {
    ant.errand == if piece.weight <= ant.species.lift { :carrying(id) } else { :summoning(id) }
  }

  piece = lying(commons, id) else return ant.begin(:scouting(ant.at))
  if not senses.can_touch(ant, piece) { return walk(edit ant, piece.at, 1, edit commons) }
  match judge(ant.species, piece.weight, ant.odds) {
    :carry => pick_up(edit ant, id, edit commons)
    :summon => {
      ant.begin(:summoning(id))
      commons.announce(ant.species, :summons, id)
    }
    :concede => ant.begin(:returning)
  }
}

fn pick_up(edit ant: Ant, id: PieceId, edit commons: Commons) {
  ant.begin(:carrying(id))
  ant.last_find = ant.at
  hold(ant, id, edit commons)
}

fn carry(edit ant: Ant, id: PieceId, edit commons: Commons) {
  walk(edit ant, ant.species.nest(), laden_pace, edit commons)
  hold(ant, id, edit commons)
  if commons.crumbs.bring_home(id, ant.species) { ant.begin(:returning) }
}

// She holds a load in her jaws, and draws it in near the nest so that it can't overshoot.
fn hold(ant: Ant, id: PieceId, edit commons: Commons) {
  reach = ant.habits().length * 0.42 + portions.radius(commons.crumbs.weight_of(id)) * 0.7
  jaws = ant.at + ant.heading * min(reach, ant.distance_to(ant.species.nest()))
  commons.crumbs.move(id, square.keep_inside(jaws, 1), true)
}

// If the piece is used up before she gets there, she looks for what's left where it lay.
fn march(edit ant: Ant, id: PieceId, toward: Vec2, colony: Colony, edit commons: Commons) {
  piece = lying(commons, id) else return ant.begin(:scouting(toward))
  if not colony.raids.has(id) { return leave_raid(edit ant, id, colony) }
  if senses.can_touch(ant, piece) { return ant.begin(:gnawing(id)) }
  ant.errand = :marching(id, piece.at)
  walk(edit ant, piece.at, 1, edit commons)
}

// Either the colony has withdrawn, or the piece is now light enough for her alone.
fn leave_raid(edit ant: Ant, id: PieceId, colony: Colony) {
  ant.begin(if colony.shunned.has(id) { :returning } else { :approaching(id) })
}

// She works at her own part of the edge, until she has torn off as much as she can carry.
fn gnaw(edit ant: Ant, id: PieceId, colony: Colony, edit commons: Commons) {
  piece = lying(commons, id) else return ant.begin(:scouting(ant.at))
  if not colony.raids.has(id) { return leave_raid(edit ant, id, colony) }
  walking.hold_on(edit ant, piece)
  if ant.errand is :hauling(_) { return }

  // If a full party could haul it whole, she gives the others time to arrive.
  lift = ant.species.lift
  can_be_hauled = piece.weight <= lift * ant.species.party
  patience = if can_be_hauled { waiting_ticks } else { gnawing_ticks }
  if ant.ticks < patience or not commons.dice.chance(day.tick_seconds * 0.5) { return }

  weight = commons.dice.whole(lift * 2 / 3, lift)
  bite = commons.crumbs.break_off(id, weight, ant.at) else return ant.begin(:approaching(id))
  shed_flake(ant, id, edit commons)
  pick_up(edit ant, bite, edit commons)
}

// Big jaws are messy, and leave flakes for others to steal.
fn shed_flake(ant: Ant, id: PieceId, edit commons: Commons) {
  if not commons.dice.chance(ant.habits().messiness) { return }
  at = square.keep_inside(ant.at - ant.heading * 2 + commons.dice.within(3), 2)
  _ = commons.crumbs.break_off(id, commons.dice.whole(11, 30), at)
}
