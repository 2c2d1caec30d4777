// Plays whole games with a meddling viewer, and checks the rules from outside at every tick.
import shading { Vec2, vec2 }
import ../rules/crumbs { Crumbs }
import ../rules/judgment { Odds }
import ../rules/species { Species }
import ./ant { Ant, Errand }
import ./day
import ./dice { Dice }
import ./square
import ./world { Order, Serving, World }

fn all_ants(world: World) -> List<Ant> { world.nests.flat_map(nest => nest.ants) }

// Some of these places are outside the square, as a tap in a wide window can be.
fn meddle(edit dice: Dice) -> Order {
  at = vec2(dice.between(-30, 200), dice.between(-20, 120))
  match dice.whole(0, 5) {
    0 => :move_parasol(at)
    1 => :serve(Serving.all[dice.whole(0, 2)], Species.all[dice.whole(0, 2)].nest())
    2 => :serve_in_shade(:morsel)
    else => :serve(Serving.all[dice.whole(0, 2)], at)
  }
}

// A piece may be gnawed in the tick in which it's taken in, so this adds up what lay at each nest.
fn check_scores(before: Crumbs, after: Crumbs) {
  for species in Species.all {
    at_nest = before.pieces.values().filter(piece => (piece.at - species.nest()).length() < 7)
    expect 0 <= after.score(species) - before.score(species) <= at_nest.sum(piece => piece.weight)
  }

  scored = Species.all.sum(species => after.score(species))
  expect after.fallen == scored + after.pieces.values().sum(piece => piece.weight)
}

fn check_loads(world: World) {
  var carried = 0
  for ant in all_ants(world) {
    :carrying(id) = ant.errand else continue
    load = world.commons.crumbs.pieces.get(id) else panic("an ant is carrying nothing")
    expect load.is_carried and load.weight <= ant.species.lift and ant.distance_to(load.at) < 3
    carried += 1
  }

  expect world.commons.crumbs.pieces.count((_, piece) => piece.is_carried) == carried
}

// A flake can be shed and found in one tick, so a piece is weighed both before the tick and after.
fn check_ant(before: Ant, after: Ant, earlier: Crumbs, later: Crumbs) {
  expect square.keep_inside(after.at, 1) == after.at and after.distance_to(before.at) < 0.5
  if after.errand is :summoning(id) and before.errand != after.errand {
    weight = max(earlier.weight_of(id), later.weight_of(id))
    expect weight > after.species.lift and after.odds.rivals <= after.odds.side
  }

  if after.is_out() {
    if after.odds.rivals > after.odds.side { expect after.is_retreating() }
    expect after.ticks < 120 * day.ticks_per_second
  }

  // The limit on an errand rests on her clock, so that may only start again when the errand
  // changes.
  expect not is_same(before.errand, after.errand) or after.ticks == before.ticks + 1
}

// She's still at the same errand if all that has changed is the place that she's making for.
fn is_same(before: Errand, after: Errand) -> Bool {
  match (before, after) {
    (:scouting(_), :scouting(_)) => true
    (:marching(piece, _), :marching(other, _)) => piece == other
    else => before == after
  }
}

// These two are written out, so that the count below doesn't rest on the ants' own figures.
table might(species: Species) -> Int {
  :quick  => 1
  :strong => 6
  :sun    => 2
}

table range(species: Species) -> F32 {
  :quick or :strong => 5
  :sun              => 3.5
}

fn count_around(ant: Ant, ants: [Ant], reach: F32) -> Odds {
  near = ants.filter(other => other.errand != :resting and ant.distance_to(other.at) <= reach)
  side = near.count(other => other.species == ant.species) * might(ant.species)
  Odds { side, rivals: near.sum(other => might(other.species)) - side }
}

// `ants` is all of them, as they stood before the tick. A hauler takes a step before she looks.
fn check_senses(before: Ant, after: Ant, ants: [Ant], is_her_turn: Bool) {
  if not before.is_out() or not after.is_out() { return }
  if not is_her_turn {
    expect after.odds == before.odds and after.fright == max(before.fright - 1, 0)
    return
  }

  slack: F32 = if before.errand is :gnawing(_) | :hauling(_) { 0.11 } else { 0.001 }
  least = count_around(before, ants, range(before.species) - slack)
  most = count_around(before, ants, range(before.species) + slack)
  expect least.side <= after.odds.side <= most.side
  expect least.rivals <= after.odds.rivals <= most.rivals
  expect (after.fright > before.fright) == (after.odds.rivals > after.odds.side)
}

// Each ant looks around her ten times a second, and a nest's ants take turns.
fn whose_turn(world: World) -> List<Bool> {
  world.nests.flat_map(
    nest => List.filled_by(nest.ants.size, k => (world.commons.tick + k) % 6 == 0)
  )
}

test "the rules hold through a whole day of meddling" {
  set_time_limit(10m)
  seed = each(1, 2, 3)
  var world = World(seed), dice = Dice(seed)
  for tick in 0..day.ticks_per_day {
    if tick % 600 == 0 { world.obey(meddle(edit dice)) }
    (crumbs, ants) = (copy world.commons.crumbs, all_ants(world))
    world.step()
    check_scores(crumbs, world.commons.crumbs)
    check_loads(world)
    turns = whose_turn(world)
    for index, ant in all_ants(world) {
      check_ant(ants[index], ant, crumbs, world.commons.crumbs)
      check_senses(ants[index], ant, ants, turns[index])
    }
  }

  expect Species.all.all(species => world.commons.crumbs.score(species) > 3000)
}
