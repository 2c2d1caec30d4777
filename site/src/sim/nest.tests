import shading { vec2 }
import ../rules/colony { Raid, Setback }
import ../rules/crumbs { Piece }
import ./day
import ./news

fn run_for(edit nest: Nest, edit commons: Commons, seconds: Int) {
  for _ in 0..seconds * day.ticks_per_second {
    commons.tick += 1
    nest.step(nest.presences(), edit commons)
  }
}

test "each species carries light crumbs home alone, and scores their weight" {
  species = each(Species.quick, :strong, :sun)
  var nest = Nest(species), commons = Commons(1)
  for k in 0..4 {
    commons.crumbs.drop(Piece { weight: 7 + k, at: species.nest() + vec2(F32(k) * 4, -12) })
  }

  for _ in 0..60 {
    run_for(edit nest, edit commons, 1)
    expect nest.colony.raids.is_empty() and not nest.ants.any(ant => ant.errand is :summoning(_))
  }

  expect commons.crumbs.pieces.is_empty() and commons.crumbs.score(species) == 34
}

test "a scout summons help for a slice, which comes home to the last milligram" {
  var nest = Nest(:strong), commons = Commons(1), largest_party = 0
  slice = commons.crumbs.drop(Piece { weight: 1501, at: Species.strong.nest() + vec2(-14, -10) })
  for _ in 0..150 {
    run_for(edit nest, edit commons, 1)
    largest_party = max(largest_party, nest.ants.count(ant => ant.raid() == slice))
  }

  expect largest_party == 16
  expect commons.crumbs.score(:strong) == 1501 and nest.colony.raids.is_empty()
}

test "a party hauls a morsel home whole" {
  var nest = Nest(:strong), commons = Commons(1)
  commons.crumbs.drop(Piece { weight: 350, at: Species.strong.nest() + vec2(-14, -10) })
  for _ in 0..60 {
    run_for(edit nest, edit commons, 1)
    expect commons.crumbs.score(:strong) is 0 | 350
  }

  expect commons.crumbs.score(:strong) == 350
}

fn guards_around(at: shading.Vec2) -> List<Presence> {
  List.filled_by(24, k => Presence { species: :strong, at: at + shading.direction(F32(k)) * 5 })
}

test "scouts concede a slice that stronger rivals surround, and never call for help with it" {
  var nest = Nest(:quick), commons = Commons(1), has_fled = false
  at = Species.quick.nest() + vec2(25, -10)
  commons.crumbs.drop(Piece { weight: 1500, at })
  for _ in 0..30 * day.ticks_per_second {
    commons.tick += 1
    nest.step(nest.presences() + guards_around(at), edit commons)
    has_fled = has_fled or nest.ants.any(ant => ant.is_retreating())
    expect nest.colony.raids.is_empty()
  }

  expect has_fled and commons.crumbs.score(:quick) == 0
}

test "a scout who has conceded a slice doesn't go back to it before she has been home" {
  var commons = Commons(1), tries = 0
  at = Species.quick.nest() + vec2(40, -10)
  slice = commons.crumbs.drop(Piece { weight: 2500, at })
  scout = Ant { species: :quick, at: at - vec2(14, 0), errand: :scouting(at) }
  var nest = Nest { colony: Colony(:quick), ants: [scout] }
  while nest.ants[0].is_out() and commons.tick < 60 * day.ticks_per_second {
    was_approaching = nest.ants[0].errand == :approaching(slice)
    commons.tick += 1
    nest.step(nest.presences() + guards_around(at), edit commons)
    if nest.ants[0].errand == :approaching(slice) and not was_approaching { tries += 1 }
  }

  expect tries == 1
}

test "a colony withdraws when its party is driven off, and the whole party leaves" {
  var nest = Nest(:quick), commons = Commons(1)
  at = Species.quick.nest() + vec2(25, -10)
  slice = commons.crumbs.drop(Piece { weight: 5000, at })
  run_for(edit nest, edit commons, 20)
  expect nest.ants.count(ant => ant.raid() == slice) == 24

  for _ in 0..8 * day.ticks_per_second {
    commons.tick += 1
    nest.step(nest.presences() + guards_around(at), edit commons)
  }

  expect nest.colony.shunned.has(slice) and not nest.ants.any(ant => ant.raid() == slice)
}

const middle = vec2(87, 70)

// The quick ants, all rested and at home, with a raid on each piece in the square.
fn raiders(commons: Commons) -> Nest {
  var nest = Nest(:quick)
  for edit ant in nest.ants { ant.ticks = shortest_rest }
  for id, piece in commons.crumbs.pieces { _ = nest.colony.hear_find(id, piece.weight) }
  nest
}

// A strong colony of one ant, who has just picked up this crumb.
fn carrier_of(crumb: PieceId, edit commons: Commons) -> Nest {
  at = commons.crumbs.pieces.get(crumb)?.at else panic("there's no such crumb")
  var ant = Ant { species: :strong, at, errand: :approaching(crumb) }
  errands.pursue(edit ant, Colony(:strong), edit commons)
  expect ant.errand == :carrying(crumb)
  Nest { colony: Colony(:strong), ants: [ant] }
}

// Does one tick for both colonies, and returns the piece that each new quick recruit set out for.
fn step_both(edit quick: Nest, edit strong: Nest, edit commons: Commons) -> List<PieceId> {
  (before, crowd) = (copy quick.ants, quick.presences() + strong.presences())
  commons.tick += 1
  quick.step(crowd, edit commons)
  strong.step(crowd, edit commons)

  var calls = List<PieceId>()
  for index, ant in quick.ants {
    if not before[index].is_out() and ant.raid() is some(id) { calls.push(id) }
  }

  calls
}

test "nobody sets out for a crumb that a rival is carrying home, and that's no withdrawal" {
  var commons = Commons(1)
  crumb = commons.crumbs.drop(Piece { weight: 30, at: middle })
  var quick = raiders(commons), strong = carrier_of(crumb, edit commons)
  while commons.crumbs.pieces.has(crumb) {
    expect step_both(edit quick, edit strong, edit commons).is_empty()
    expect quick.colony.shunned.is_empty() and commons.news.events.is_empty()
  }

  expect commons.crumbs.score(:strong) == 30
}

// The slice is so far off that the crumb would be the better raid, if it were lying there.
test "while a crumb is carried, the recruits go to the colony's other raid" {
  var commons = Commons(1), calls = List<PieceId>()
  crumb = commons.crumbs.drop(Piece { weight: 30, at: Species.quick.nest() + vec2(4, 0) })
  slice = commons.crumbs.drop(Piece { weight: 1800, at: vec2(170, 8) })
  var quick = raiders(commons), strong = carrier_of(crumb, edit commons)
  while commons.crumbs.pieces.has(crumb) {
    calls.append(step_both(edit quick, edit strong, edit commons))
  }

  expect calls.size >= 24 and calls.all(id => id == slice)
}

// It's noon, and the cobbles are soon too much for her.
test "a crumb is raided again once its carrier has overheated and dropped it" {
  var commons = Commons(1, tick: day.ticks_per_day / 4), calls = List<PieceId>()
  crumb = commons.crumbs.drop(Piece { weight: 30, at: middle })
  var quick = raiders(commons), strong = carrier_of(crumb, edit commons)
  while strong.ants[0].errand == :carrying(crumb) {
    expect step_both(edit quick, edit strong, edit commons).is_empty()
  }

  expect strong.ants[0].fever == 1 and commons.crumbs.pieces.has(crumb)
  for _ in 0..day.ticks_per_second {
    calls.append(step_both(edit quick, edit strong, edit commons))
  }

  expect calls == List.filled(6, crumb)
}

test "recruits still set out for a morsel that a rival crew is hauling" {
  var commons = Commons(1), calls = List<PieceId>()
  morsel = commons.crumbs.drop(Piece { weight: 350, at: middle })
  hauler = Ant { species: :strong, at: middle, errand: :hauling(morsel) }
  var quick = raiders(commons)
  var strong = Nest { colony: Colony(:strong), ants: List.filled(6, hauler) }
  _ = strong.colony.hear_find(morsel, 350)
  for _ in 0..day.ticks_per_second {
    calls.append(step_both(edit quick, edit strong, edit commons))
    expect strong.ants.all(ant => ant.errand == :hauling(morsel))
  }

  expect calls == List.filled(7, morsel)
}

// With some of these seeds, the bite comes in the very tick in which the next ant is sent out.
test "nobody sets out for a crumb that a bite has just made light enough for one" {
  var commons = Commons(each(0..24)), nobody = Nest { colony: Colony(:strong), ants: [] }
  crumb = commons.crumbs.drop(Piece { weight: 15, at: vec2(170, 8) })
  var quick = raiders(commons), calls = List<PieceId>()
  quick.ants[0] = Ant { species: :quick, at: vec2(169, 8), errand: :gnawing(crumb), ticks: 12 * 60 }
  while commons.crumbs.weight_of(crumb) == 15 {
    calls = step_both(edit quick, edit nobody, edit commons)
  }

  expect 0 < commons.crumbs.weight_of(crumb) <= 10 and calls.is_empty()
}

// A colony with this many ants in the nest, and the others out on this errand.
pub fn with_ants_home(species: Species, home: Int, errand: Errand) -> Nest {
  var nest = Nest(species)
  for index in home..nest.ants.size { nest.ants[index].begin(errand) }
  nest
}

pub fn with_errands(species: Species, errands: [Errand]) -> Nest {
  Nest {
    colony: Colony(species),
    ants: errands.map(errand => Ant { species, at: species.nest(), errand }),
  }
}

// A ring of strong ants, too close together for a quick one to slip between them.
fn cordon(center: shading.Vec2, radius: F32) -> List<Presence> {
  List.filled_by(120, k => Presence {
    species: :strong,
    at: center + shading.direction(F32(k)) * radius,
  })
}

// Runs a colony of one ant until she begins something else, for three minutes at most. Returns the
// seconds that she kept at it, and her next errand.
fn keep_at_it(
  ant: Ant,
  colony: Colony,
  rivals: [Presence],
  edit commons: Commons,
) -> (Int, Errand) {
  var nest = Nest { colony, ants: [ant] }, ticks = 0
  while nest.ants[0].errand == ant.errand and ticks < 180 * 60 {
    (commons.tick, ticks) = (commons.tick + 1, ticks + 1)
    nest.step(nest.presences() + rivals, edit commons)
  }

  (ticks / 60, nest.ants[0].errand)
}

test "a recruit who's turned back again and again gives up, and goes home" {
  var commons = Commons(1)
  slice = commons.crumbs.drop(Piece { weight: 2000, at: middle })
  recruit = Ant { species: :quick, at: Species.quick.nest(), errand: :marching(slice, middle) }
  expect keep_at_it(recruit, raiders(commons).colony, cordon(middle, 20), edit commons)
    == (90, :returning)
}

test "an ant who can't get home goes scouting, and tries again later" {
  var commons = Commons(1)
  errand = each(Errand.returning, :summoning(0), :warning(0, :heat))
  ant = Ant { species: :quick, at: middle, errand }
  expect keep_at_it(ant, Colony(:quick), cordon(Species.quick.nest(), 12), edit commons)
    is (90, :scouting(_))
}

test "an ant who can't get her load home puts it down" {
  var commons = Commons(1)
  load = commons.crumbs.drop(Piece { weight: 9, at: middle, is_carried: true })
  ant = Ant { species: :quick, at: middle, errand: :carrying(load) }
  expect keep_at_it(ant, Colony(:quick), cordon(Species.quick.nest(), 12), edit commons)
    == (90, :returning)
  expect commons.crumbs.pieces.get(load) is some(Piece { weight: 9, is_carried: false, .. })
}

test "an ant who's driven to the square's edge, and drops her load there, leaves it inside" {
  var commons = Commons(1), at = vec2(134, 3)
  load = commons.crumbs.drop(Piece { weight: 60, at, is_carried: true })
  carrier = Ant { species: :strong, at, heading: vec2(0, -1), errand: :carrying(load) }
  var nest = Nest { colony: Colony(:strong), ants: [carrier] }
  rivals = List.filled(7, Presence { species: :quick, at: vec2(134, 5) })
  while nest.ants[0].at.y > 1 and commons.tick < 60 {
    nest.step(nest.presences() + rivals, edit commons)
    commons.tick += 1
  }

  expect nest.ants[0].at.y == 1
  errands.head_home(edit nest.ants[0], edit commons)
  expect commons.crumbs.pieces.get(load) is some(piece) and not piece.is_carried and piece.at.y >= 0
}

// Of these quick ants, two are at home and three are on the raid on piece 1. The first has just got
// home from it, with news of this much might.
fn hears_of_rivals(might: Int) -> Colony {
  errands: List<Errand> = [
    :warning(1, :rivals(might)),
    :resting,
    :resting,
    :marching(1, middle),
    :gnawing(1),
    :hauling(1),
    :marching(2, middle),
    :gnawing(2),
    :hauling(2),
    :scouting(middle),
    :approaching(1),
    :carrying(3),
    :summoning(1),
    :warning(1, :heat),
    :returning,
  ]
  var nest = with_errands(:quick, errands), commons = Commons(1)
  nest.ants[2].fever = 1
  _ = nest.colony.hear_find(1, 1000)
  _ = nest.colony.hear_find(2, 1000)
  expect nest.muster(1) == 5

  nest.welcome(0, edit commons)
  nest.colony
}

test "a colony musters the ants at home and those on that raid, and withdraws from more might" {
  (matched, outmatched) = (hears_of_rivals(5), hears_of_rivals(6))
  expect matched.raids.keys() == [1, 2] and matched.shunned.is_empty()
  expect outmatched.raids.keys() == [2] and outmatched.shunned.keys() == [1]
}

test "a nest shuns a piece for 25 seconds by the clock" {
  var nest = Nest { colony: hears_of_rivals(6), ants: [] }, commons = Commons(1)
  run_for(edit nest, edit commons, 24)
  expect nest.colony.shunned.has(1)
  run_for(edit nest, edit commons, 1)
  expect not nest.colony.shunned.has(1)
}

test "a withdrawal is news, and a setback that the colony gets over isn't" {
  (might, deeds) = each((0, List<news.Deed>()), (1, [:withdraws(:rivals(1))]))
  var nest = with_errands(:quick, [:warning(0, :rivals(might))]), commons = Commons(1)
  _ = nest.colony.hear_find(commons.crumbs.drop(Piece { weight: 500, at: middle }), 500)
  nest.welcome(0, edit commons)
  expect commons.news.events.map(event => event.deed) == deeds
}

// It's longer than a gnawer would wait for the rest of her party.
test "a crew keeps a morsel whole on a long haul, and its arrival is news" {
  var commons = Commons(1), at = vec2(20, 20)
  morsel = commons.crumbs.drop(Piece { weight: 350, at })
  var nest = Nest {
    colony: Colony(:strong),
    ants: List.filled(6, Ant { species: :strong, at, errand: :gnawing(morsel) }),
  }

  _ = nest.colony.hear_find(morsel, 350)
  run_for(edit nest, edit commons, 40)
  expect commons.crumbs.weight_of(morsel) == 350 and commons.news.events.is_empty()

  run_for(edit nest, edit commons, 2)
  expect commons.crumbs.score(:strong) == 350
  expect commons.news.events.map(event => (event.species, event.deed, event.weight))
    == [(:strong, :hauls_home, 350)]
}

test "an ant who came home overheated stays in until she has cooled" {
  var nest = with_errands(:quick, [:resting]), commons = Commons(1)
  nest.ants[0].fever = 1
  run_for(edit nest, edit commons, 13)
  expect not nest.ants[0].is_out()
  run_for(edit nest, edit commons, 1)
  expect nest.ants[0].is_out()
}

const prize_at = Species.quick.nest() + vec2(12, 0)

// Starts a raid on a new piece of 262 mg, on which the colony has stood this many setbacks.
fn raid_on_new_piece(
  edit nest: Nest,
  at: shading.Vec2,
  setbacks: Int,
  edit commons: Commons,
) -> PieceId {
  id = commons.crumbs.drop(Piece { weight: 262, at })
  expect nest.colony.hear_find(id, 262)
  for _ in 0..setbacks {
    expect nest.colony.hear_setback(id, :heat, 0) == Decision.press_on
  }

  id
}

// All 130 quick ants, with a raid on a piece near their nest. The last `crew` of them hold it.
fn with_crew(crew: Int, setbacks: Int, edit commons: Commons) -> (Nest, PieceId) {
  var nest = Nest(:quick)
  prize = raid_on_new_piece(edit nest, prize_at, setbacks, edit commons)
  for edit ant in nest.ants[130 - crew..] {
    ant.at = prize_at + ant.grip * 3
    ant.begin(:gnawing(prize))
  }

  (nest, prize)
}

// Does one tick, in which the first ant gets home with this report, and goes in.
fn report(edit nest: Nest, id: PieceId, setback: Setback, edit commons: Commons) {
  nest.ants[0].begin(:warning(id, setback))
  commons.tick += 1
  nest.step(nest.presences(), edit commons)
  expect not nest.ants[0].is_out()
}

fn deeds_in(commons: Commons) -> List<news.Deed> { commons.news.events.map(event => event.deed) }

test "a colony with no nerve left hears of the heat, and lets its crew haul the piece home" {
  var commons = Commons(1)
  var (nest, prize) = with_crew(27, setbacks: 6, edit commons)
  raid = copy nest.colony.raids.get(prize)
  report(edit nest, prize, :heat, edit commons)
  expect nest.colony.raids.get(prize) == raid and nest.colony.shunned.is_empty()

  run_for(edit nest, edit commons, 2)
  expect commons.crumbs.score(:quick) == 262 and deeds_in(commons) == [:hauls_home]
}

test "a report of more might than the whole colony has is no setback while its crew is hauling" {
  var commons = Commons(1)
  var (nest, prize) = with_crew(27, setbacks: 0, edit commons)
  report(edit nest, prize, :rivals(200), edit commons)
  expect nest.colony.raids.get(prize) == Raid { weight: 262, party: 24, setbacks: 0 }
  expect nest.colony.shunned.is_empty() and deeds_in(commons) == []
}

test "a crew that's one ant short of lifting its piece is called off" {
  var commons = Commons(1)
  var (nest, prize) = with_crew(26, setbacks: 6, edit commons)
  report(edit nest, prize, :heat, edit commons)
  expect nest.colony.raids.is_empty() and nest.colony.shunned.get(prize) == 25
  expect deeds_in(commons) == [:withdraws(:heat)]
}

// Five strong ants, who stand in a row just beyond the prize.
fn strong_five(errand: Errand) -> List<Ant> {
  List.filled_by(5, k => Ant { species: :strong, at: prize_at + vec2(3, F32(k - 2) * 0.5), errand })
}

test "a rival's crew doesn't keep a colony from withdrawing" {
  var commons = Commons(1)
  var (quick, prize) = with_crew(0, setbacks: 6, edit commons)
  var strong = Nest { colony: Colony(:strong), ants: strong_five(:hauling(prize)) }
  _ = strong.colony.hear_find(prize, 262)
  quick.ants[0].begin(:warning(prize, :rivals(30)))
  _ = step_both(edit quick, edit strong, edit commons)
  expect strong.ants.all(ant => ant.errand == :hauling(prize))
  expect quick.colony.shunned.has(prize) and deeds_in(commons) == [:withdraws(:rivals(30))]
}

// The three had hold of it until she took it, and could have lifted it.
test "a colony may withdraw from a piece while a rival carries it" {
  var commons = Commons(1)
  crumb = commons.crumbs.drop(Piece { weight: 30, at: middle })
  var quick = raiders(commons)
  for edit ant in quick.ants[1..4] { ant.begin(:gnawing(crumb)) }
  _ = carrier_of(crumb, edit commons)
  quick.ants[0].begin(:warning(crumb, :rivals(200)))
  quick.welcome(0, edit commons)
  expect quick.colony.shunned.has(crumb)
}

test "a colony withdraws from one piece while its crew hauls another" {
  var commons = Commons(1)
  var (nest, prize) = with_crew(27, setbacks: 6, edit commons)
  other = raid_on_new_piece(edit nest, middle, setbacks: 6, edit commons)
  report(edit nest, other, :heat, edit commons)
  expect nest.colony.raids.keys() == [prize] and nest.colony.shunned.keys() == [other]

  run_for(edit nest, edit commons, 2)
  expect commons.crumbs.score(:quick) == 262
}

test "rivals can break up a crew, and then the next report counts" {
  var commons = Commons(1)
  var (nest, prize) = with_crew(27, setbacks: 6, edit commons)
  rivals = strong_five(:scouting(prize_at)).map(ant => Presence { species: :strong, at: ant.at })
  report(edit nest, prize, :heat, edit commons)
  for _ in 0..ticks_per_sniff {
    commons.tick += 1
    nest.step(nest.presences() + rivals, edit commons)
  }

  sensed_all = nest.ants.filter(ant => ant.odds.rivals == 30)
  expect not sensed_all.is_empty()
  expect sensed_all.all(ant => ant.is_retreating() and ant.errand == :warning(prize, :rivals(30)))

  // The report that came while they were hauling wasn't kept for now.
  stopped_at = commons.crumbs.pieces.get(prize)?.at
  expect nest.colony.raids.has(prize)
  report(edit nest, prize, :heat, edit commons)
  expect commons.crumbs.pieces.get(prize)?.at == stopped_at
  expect nest.colony.shunned.has(prize) and deeds_in(commons) == [:withdraws(:heat)]
}

test "a hauler who overheats lets go, and a report that gets home in that tick counts" {
  var commons = Commons(1, tick: day.ticks_per_day / 4)
  var (nest, prize) = with_crew(27, setbacks: 6, edit commons)
  hottest = nest.ants[103..].max_by(ant => commons.ground.at(ant.at).heat) else panic("no crew")
  for edit ant in nest.ants {
    if ant.at == hottest.at { ant.fever = 1 }
  }

  report(edit nest, prize, :heat, edit commons)
  expect nest.ants.count(ant => ant.errand == :warning(prize, :heat)) == 1
  expect nest.colony.shunned.has(prize)
}
