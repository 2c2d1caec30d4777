// Plays whole games with a meddling viewer, and checks the rules from outside at every tick.
import shading { Vec2, vec2 }
import ../rules/colony { Colony }
import ../rules/crumbs { Crumbs, Piece, PieceId }
import ../rules/judgment { Odds }
import ../rules/species { Species }
import ./ant { Ant, Errand }
import ./day
import ./dice { Dice }
import ./nest { Nest }
import ./senses
import ./square
import ./world { Order, Serving, World, all_ants }

// Some of these places are outside the square, as a tap in a wide window can be.
fn meddle(edit dice: Dice) -> Order {
  at = vec2(dice.between(-30, 200), dice.between(-20, 120))
  match dice.whole(0, 5) {
    0 => :move_parasol(at)
    1 => :serve(Serving.all[dice.whole(0, 2)], Species.all[dice.whole(0, 2)].nest())
    2 => :serve_in_shade(:morsel)
    else => :serve(Serving.all[dice.whole(0, 2)], at)
  }
}

// A piece may be gnawed in the tick in which it's taken in, so this adds up what lay at each nest.
fn check_scores(before: Crumbs, after: Crumbs) {
  for species in Species.all {
    at_nest = before.pieces.values().filter(piece => (piece.at - species.nest()).length() < 7)
    expect 0 <= after.score(species) - before.score(species) <= at_nest.sum(piece => piece.weight)
  }

  scored = Species.all.sum(species => after.score(species))
  expect after.fallen == scored + after.pieces.values().sum(piece => piece.weight)
}

// Whether a colony has enough ants right at a piece, and holding it, to lift it.
fn can_haul(species: Species, id: PieceId, piece: Piece, ants: [Ant]) -> Bool {
  crew =
    ants.count(ant => ant.species == species and ant.is_holding(id) and senses.gap(ant, piece) < 3)
  crew * species.lift >= piece.weight
}

// A piece on the ground only moves if a crew can lift it, and then at half their speed. `ants` are
// as they were before the tick.
fn check_pieces(before: Crumbs, after: Crumbs, ants: [Ant]) {
  for id, piece in before.pieces {
    later = after.pieces.get(id) else continue
    expect later.weight <= piece.weight

    // An ant who picks it up swings it around to her jaws.
    if piece.is_carried or later.is_carried {
      expect (later.at - piece.at).length() < 6
      continue
    }

    if later.at == piece.at { continue }
    crews = Species.all.filter(species => can_haul(species, id, later, ants))
    expect not crews.is_empty()
    expect (later.at - piece.at).length() < crews.sum(species => species.speed / 2 / 60) + 0.001
  }
}

// The colony whose own ants have got a piece to their nest. A crew is one step from the doorstep. A
// carrier's jaws reach up to 2.4 cm ahead of her, and swing with her as she turns.
fn taker(id: PieceId, piece: Piece, ants: [Ant]) -> Species? {
  if ants.first_where(ant => ant.errand == :carrying(id)) is some(carrier) {
    return if carrier.distance_to(carrier.species.nest()) < 4.2 { carrier.species } else { none }
  }

  Species.all.first_where(
    species => (piece.at - species.nest()).length() < 1.7 and can_haul(species, id, piece, ants)
  )
}

// Each piece that has gone is in its taker's score, less any part that was just broken off it.
fn check_deliveries(before: Crumbs, after: Crumbs, ants: [Ant]) {
  var due = [0, 0, 0]
  for id, piece in before.pieces {
    if after.pieces.has(id) { continue }
    species = taker(id, piece, ants) else panic("a piece has gone, and nobody took it home")
    due[Int(species)] += piece.weight
  }

  broken_off = after.pieces
    .filter((id, piece) => piece.is_leftover and not before.pieces.has(id))
    .values()
    .sum(piece => piece.weight)
  for species in Species.all {
    expect 0 <= due[Int(species)] - (after.score(species) - before.score(species)) <= broken_off
  }
}

fn check_loads(world: World) {
  var carried = 0
  for ant in all_ants(world) {
    :carrying(id) = ant.errand else continue
    load = world.commons.crumbs.pieces.get(id) else panic("an ant is carrying nothing")
    expect load.is_carried and load.weight <= ant.species.lift and ant.distance_to(load.at) < 3
    carried += 1
  }

  expect world.commons.crumbs.pieces.count((_, piece) => piece.is_carried) == carried
}

// A flake can be shed and found in one tick, so a piece is weighed both before the tick and after.
fn check_ant(before: Ant, after: Ant, earlier: Crumbs, later: Crumbs) {
  expect square.keep_inside(after.at, 1) == after.at and after.distance_to(before.at) < 0.5
  if after.errand is :summoning(id) and before.errand != after.errand {
    weight = max(earlier.weight_of(id), later.weight_of(id))
    expect weight > after.species.lift and after.odds.rivals <= after.odds.side
  }

  if after.is_out() {
    if after.odds.rivals > after.odds.side { expect after.is_retreating() }
    expect after.ticks < 120 * day.ticks_per_second
  }

  // The limit on an errand rests on her clock, so that may only start again when the errand
  // changes.
  expect not is_same(before.errand, after.errand) or after.ticks == before.ticks + 1
}

// She's still at the same errand if all that has changed is the place that she's making for.
fn is_same(before: Errand, after: Errand) -> Bool {
  match (before, after) {
    (:scouting(_), :scouting(_)) => true
    (:marching(piece, _), :marching(other, _)) => piece == other
    else => before == after
  }
}

// These two are written out, so that the count below doesn't rest on the ants' own figures.
table might(species: Species) -> Int {
  :quick  => 1
  :strong => 6
  :sun    => 2
}

table range(species: Species) -> F32 {
  :quick or :strong => 5
  :sun              => 3.5
}

fn count_around(ant: Ant, ants: [Ant], reach: F32) -> Odds {
  near = ants.filter(other => other.errand != :resting and ant.distance_to(other.at) <= reach)
  side = near.count(other => other.species == ant.species) * might(ant.species)
  Odds { side, rivals: near.sum(other => might(other.species)) - side }
}

// `ants` is all of them, as they stood before the tick. A hauler takes a step before she looks.
fn check_senses(before: Ant, after: Ant, ants: [Ant], is_her_turn: Bool) {
  if not before.is_out() or not after.is_out() { return }
  if not is_her_turn {
    expect after.odds == before.odds and after.fright == max(before.fright - 1, 0)
    return
  }

  slack: F32 = if before.errand is :gnawing(_) | :hauling(_) { 0.11 } else { 0.001 }
  least = count_around(before, ants, range(before.species) - slack)
  most = count_around(before, ants, range(before.species) + slack)
  expect least.side <= after.odds.side <= most.side
  expect least.rivals <= after.odds.rivals <= most.rivals
  expect (after.fright > before.fright) == (after.odds.rivals > after.odds.side)
}

// Each ant looks around her ten times a second, and a nest's ants take turns.
fn whose_turn(world: World) -> List<Bool> {
  world.nests.flat_map(
    nest => List.filled_by(nest.ants.size, k => (world.commons.tick + k) % 6 == 0)
  )
}

// No raid is called off, set back or reinforced while its crew can lift the piece. `crumbs` is from
// before the tick, since a rival may bite the piece after a report has counted.
fn check_raids(before: Colony, after: Nest, crumbs: Crumbs) {
  for id, raid in before.raids {
    crew = after.ants.count(ant => ant.is_holding(id))
    if crew == 0 or crew * before.species.lift < crumbs.weight_of(id) { continue }
    expect not after.colony.shunned.has(id)
    later = after.colony.raids.get(id) else continue
    expect later.setbacks <= raid.setbacks and later.party == raid.party
  }
}

fn check_step(edit world: World) {
  (crumbs, ants) = (copy world.commons.crumbs, all_ants(world))
  colonies = world.nests.map(nest => nest.colony)
  world.step()
  for index, nest in world.nests { check_raids(colonies[index], nest, crumbs) }
  check_scores(crumbs, world.commons.crumbs)
  check_pieces(crumbs, world.commons.crumbs, ants)
  check_deliveries(crumbs, world.commons.crumbs, ants)
  check_loads(world)
  expect world.commons.crumbs.pieces.all((_, piece) => square.keep_inside(piece.at, 0) == piece.at)
  expect world.commons.news.events.all(event => world.commons.tick - event.tick < 13 * 60)
  turns = whose_turn(world)
  for index, ant in all_ants(world) {
    check_ant(ants[index], ant, crumbs, world.commons.crumbs)
    check_senses(ants[index], ant, ants, turns[index])
  }
}

test "the rules hold through a whole day of meddling" {
  set_time_limit(10m)
  seed = each(1, 2, 3)
  var world = World(seed), dice = Dice(seed)
  for tick in 0..day.ticks_per_day {
    if tick % 600 == 0 { world.obey(meddle(edit dice)) }
    check_step(edit world)
  }

  expect Species.all.all(species => world.commons.crumbs.score(species) > 3000)
}

test "the rules hold through five days of the untouched game, and cakes keep coming" {
  set_time_limit(10m)
  var world = World(1)
  for _ in 0..5 {
    fallen = world.commons.crumbs.fallen
    for _ in 0..day.ticks_per_day { check_step(edit world) }
    expect world.commons.crumbs.fallen > fallen
  }
}

test "the rules hold while a viewer keeps the square full" {
  set_time_limit(10m)
  var world = World(4), dice = Dice(4), full_ticks = 0
  for tick in 0..90 * day.ticks_per_second {
    if tick % 10 == 0 {
      world.obey(if dice.chance(0.1) { :send_cake } else { meddle(edit dice) })
    }

    if world.commons.crumbs.pieces.size >= 700 { full_ticks += 1 }
    check_step(edit world)
  }

  expect full_ticks > 30 * day.ticks_per_second
}

test "the rules hold while the ants fight over cake along the square's edge" {
  set_time_limit(10m)
  var world = World(5), dice = Dice(5)
  for tick in 0..day.ticks_per_day {
    if tick % 300 == 0 {
      at = vec2(dice.between(50, 130), if dice.chance(0.5) { 0 } else { square.height })
      world.obey(:serve(if dice.chance(0.5) { :crumbs } else { :morsel }, at))
    }

    check_step(edit world)
  }
}

// The pieces of the viewer's last drop, by the test's own account and not by their marks. A new
// bite or flake is one of them if one of them has just lost weight. That can't be told in a tick
// when other cake loses weight too, and only then does this go by the mark.
fn follow_bites(edit mine: Set<PieceId>, before: Crumbs, after: Crumbs) {
  bitten = before.pieces.filter((id, piece) => after.weight_of(id) < piece.weight).keys()
  for id, piece in after.pieces {
    if before.pieces.has(id) or not piece.is_leftover { continue }
    is_mixed = bitten.any(other => mine.has(other)) and not bitten.all(other => mine.has(other))
    if (if is_mixed { after.is_from_last_drop(piece) } else { mine.has(bitten[0]) }) {
      mine.add(id)
    }
  }
}

test "the rules hold through a day of taking back, which removes the last drop and nothing else" {
  set_time_limit(10m)
  seed = each(6, 7)
  var world = World(seed), dice = Dice(seed), mine = Set<PieceId>(), from_jaws = 0, from_crews = 0
  while world.commons.tick < day.ticks_per_day {
    before = copy world.commons.crumbs
    if dice.chance(0.5) {
      world.obey(meddle(edit dice))
      fell = world.commons.crumbs.pieces.keys().filter(id => not before.pieces.has(id))
      if not fell.is_empty() { mine = Set.of(fell) }
    } else {
      from_jaws += before.pieces.count((id, piece) => mine.has(id) and piece.is_carried)
      from_crews += all_ants(world).count(ant => mine.any(id => ant.is_holding(id)))
      world.obey(:take_back)
      expect world.commons.crumbs.pieces == before.pieces.filter((id, _) => not mine.has(id))
      expect Species.all.all(
        species => world.commons.crumbs.score(species) == before.score(species)
      )
      check_loads(world)
    }

    for _ in 0..dice.whole(0, 12 * day.ticks_per_second) {
      earlier = copy world.commons.crumbs
      check_step(edit world)
      follow_bites(edit mine, earlier, world.commons.crumbs)
    }
  }

  expect from_jaws > 0 and from_crews > 0
}

// A find that the ant with this index was driven from, and when.
data Concession { index: Int, piece: PieceId, tick: Int }

test "a scout leaves each find that she has conceded, until she has been home or a minute has passed" {
  set_time_limit(10m)
  seed = each(1, 2)
  var world = World(seed), dice = Dice(seed), standing = List<Concession>(), total = 0
  for tick in 0..day.ticks_per_day {
    if tick % 600 == 0 { world.obey(meddle(edit dice)) }
    before = all_ants(world)
    world.step()
    ants = all_ants(world)
    for index, ant in ants {
      if before[index].errand is :approaching(piece) and ant.is_retreating() {
        standing.push(Concession { index, piece, tick })
        total += 1
      }
    }

    standing.retain(made => ants[made.index].is_out() and tick - made.tick < 60 * 60)
    expect standing.all(made => ants[made.index].errand != :approaching(made.piece))
  }

  expect total > 100
}
