import shading { vec2 }
import ../rules/crumbs { Crumbs, Piece }
import ./ant { Ant }
import ./news { Deed }
import ./square

pub fn all_ants(world: World) -> List<Ant> { world.nests.flat_map(nest => nest.ants) }

test "a handful of crumbs falls near the tap" {
  var world = World(1)
  before = world.commons.crumbs.pieces.size
  world.obey(:serve(:crumbs, vec2(20, 90)))
  expect world.commons.crumbs.pieces.size == before + 12
  expect world.commons.crumbs.pieces.count((_, piece) => (piece.at - vec2(20, 90)).length() <= 6)
    == 12
}

test "a full square takes no more" {
  var world = World(1)
  for _ in 0..1000 { world.obey(:serve(:slice, vec2(20, 90))) }
  expect world.commons.crumbs.pieces.size == 700
}

// The opening square, with its cake still crossing, and slices added to make this many pieces.
fn world_with(pieces: Int) -> World {
  var world = World(1)
  for _ in world.commons.crumbs.pieces.size..pieces { world.obey(:serve(:slice, vec2(20, 90))) }
  world
}

test "a handful of crumbs stops falling once the square is full" {
  (before, after) = each((687, 699), (688, 700), (689, 700), (699, 700), (700, 700))
  var world = world_with(before)
  world.obey(:serve(:crumbs, vec2(20, 90)))
  expect world.commons.crumbs.pieces.size == after
}

test "a crossing cake sheds nothing on a full square, and goes on once there's room" {
  var world = world_with(700), full_ticks = 0
  fallen_at_first = world.commons.crumbs.fallen
  while not world.cake.is_gone() {
    (pieces, fallen) = (world.commons.crumbs.pieces.size, world.commons.crumbs.fallen)
    world.step()
    if pieces < 700 { continue }
    expect world.commons.crumbs.fallen == fallen
    full_ticks += 1
  }

  expect full_ticks > 100 and world.commons.crumbs.fallen > fallen_at_first
}

// An empty square, with every ant at home.
fn world_at(seed: Int, hour: Int) -> World {
  var commons = Commons(seed, tick: (hour - 6) * day.ticks_per_day / 24)
  cake = Cake(0, edit commons.dice)
  World {
    commons,
    cake,
    parasol: Parasol(vec2(0, 0)),
    nests: Species.all.map(species => Nest(species)),
  }
}

// No cake crosses meanwhile, and the ground stays as warm as it was.
fn run_ants(edit world: World, seconds: Int) {
  for _ in 0..seconds * day.ticks_per_second {
    world.commons.tick += 1
    world.step_ants()
  }
}

// Drops a slice somewhere between the nests, on a cool afternoon. Returns the colony that's first
// to call for help with it, and the one that has put the most lift into it 50 seconds later.
fn contest(seed: Int) -> (Species?, Species?) {
  var world = world_at(seed, hour: 17), first: Species? = none, work = [0, 0, 0]
  run_ants(edit world, 20)
  at = vec2(87, 60) + world.commons.dice.within(25)
  slice = world.commons.crumbs.drop(Piece { weight: 2500, at, lands_at: world.commons.tick })
  for _ in 0..50 {
    run_ants(edit world, 1)
    for nest in world.nests {
      if nest.ants.any(ant => ant.errand == :summoning(slice)) { first = first else nest.species() }
      work[Int(nest.species())] += nest.ants.count(ant => ant.is_holding(slice))
        * nest.species().lift
    }
  }

  (first, Species.all.max_by(species => work[Int(species)]))
}

test "quick ants usually find a slice first, and strong ants usually take it over" {
  set_time_limit(5m)
  contests = List.filled_by(12, contest)
  expect contests.count(((first, _)) => first == Species.quick) >= 9
  expect contests.count(((_, most)) => most == Species.strong) >= 9
}

// The leftovers are as far from each nest as from the others, and any ant could lift them.
test "sun ants steal most of the leftovers at noon" {
  set_time_limit(3m)
  var world = world_at(1, hour: 12)
  for _ in 0..60 {
    at = vec2(87, 72) + world.commons.dice.within(9)
    world.commons.crumbs.drop(Piece { weight: 10, at, is_leftover: true })
  }

  run_ants(edit world, 30)
  expect world.commons.crumbs.score(:sun) > 300
}

// The deeds about a slice that lies on top of a cobble for a minute. Any that come after a crew has
// hauled it away, and so out of any shade, are left out.
fn deeds_over_slice(seed: Int, hour: Int, is_shaded: Bool) -> Set<(Species, Deed)> {
  var world = world_at(seed, hour), deeds = Set<(Species, Deed)>()
  places = List.filled_by(400, k => vec2(F32(k % 20) + 80.5, F32(k / 20) + 62.5))
  at = places.max_by(place => square.paving_at(place).depth) else panic("no places")
  if is_shaded {
    for _ in 0..20 { world.commons.ground.weather(world.day(), at, 1) }
  }

  world.commons.crumbs.drop(Piece { weight: 2600, at, lands_at: world.commons.tick })
  for _ in 0..60 {
    run_ants(edit world, 1)
    for event in world.commons.news.events {
      is_where_it_fell = (event.at - at).length() < parasol.radius
      if event.weight > 300 and is_where_it_fell { deeds.add((event.species, event.deed)) }
    }
  }

  deeds
}

test "the news tells of a slice that changes hands" {
  deeds = deeds_over_slice(1, 17, false)
  expect deeds.has((:quick, :summons)) and deeds.has((:strong, :takes_over(:quick)))
}

// Now and then their rivals drive them off before the heat does.
test "at noon the strong ants usually give up a slice to the heat, unless it's in the shade" {
  set_time_limit(5m)
  sunlit = List.filled_by(6, seed => deeds_over_slice(seed, 12, false))
  expect sunlit.count(deeds => deeds.has((:strong, :withdraws(:heat)))) >= 4

  shaded = List.filled_by(6, seed => deeds_over_slice(seed, 12, true))
  expect shaded.all(
    deeds => deeds.has((:strong, :summons)) and not deeds.has((:strong, :withdraws(:heat)))
  )
}

// The first cake has gone, and this much is left. Returns whether another comes within a second.
fn gets_another_cake(weight: Int) -> Bool {
  var world = world_at(1, hour: 17), shed = Crumbs()
  while not world.cake.is_gone() { world.cake.roll(edit shed, 0) }
  world.commons.crumbs.drop(Piece { weight, at: vec2(170, 8) })
  for _ in 0..day.ticks_per_second { world.step() }
  not world.cake.is_gone()
}

test gets_another_cake {
  1    => true
  1499 => true
  1500 => false
}

test "the viewer can send a cake once the last has gone, unless the square is full" {
  var world = World(1)
  crossing = world.cake.at()
  expect world.obey(:send_cake) is none and world.cake.at() == crossing

  while not world.cake.is_gone() { world.step() }
  var full = copy world
  while not full.is_full() { full.obey(:serve(:slice, vec2(20, 90))) }
  expect world.obey(:send_cake) is none and full.obey(:send_cake) == Refusal.full_square
  expect not world.cake.is_gone() and full.cake.is_gone()
}

test "each serving has its size, and lands in the square wherever it's dropped" (x: i16, y: i16) {
  (serving, lightest, heaviest) =
    each((Serving.crumbs, 4, 45), (:morsel, 150, 380), (:slice, 1800, 2600))
  var world = world_at(x, hour: 17)
  world.obey(:serve(serving, vec2(F32(x), F32(y))))
  expect world.commons.crumbs.pieces.size == if serving == :crumbs { 12 } else { 1 }
  for _, piece in world.commons.crumbs.pieces {
    expect lightest <= piece.weight <= heaviest and square.keep_inside(piece.at, 3) == piece.at
  }
}

// At 11, the shade lies nearly 8 cm to one side of the canopy.
test "the stone cools where the parasol's shade falls, and cake can be dropped there" {
  var world = world_at(1, hour: 11)
  world.obey(:move_parasol(vec2(60, 30)))
  for _ in 0..10 * day.ticks_per_second { world.step() }

  shade = world.parasol.shade_center(world.day())
  expect (shade - vec2(60, 30)).length() > 5
  for k in 0..square.width * square.height {
    at = vec2(F32(k % square.width), F32(k / square.width)) + 0.5
    patch = world.commons.ground.at(at)
    if (at - shade).length() < 11 { expect patch.heat < 30 }
    if 16 < (at - shade).length() < 25 and patch.exposure == 1 { expect patch.heat > 50 }
  }

  world.obey(:serve_in_shade(:morsel))
  expect world.commons.crumbs.pieces.any((_, piece) => piece.at == shade)
}

test "the parasol can't be dragged off the square" {
  var world = World(1)
  world.obey(:move_parasol(vec2(-50, 400)))
  expect world.parasol.at == vec2(0, 100)
}

// An empty square, in which each colony holds this many patches of ground.
pub fn with_ground_held(patches: [Int]) -> World {
  var world = world_at(1, hour: 6)
  for row, species in Species.all {
    for column in 0..patches[row] {
      world.commons.ground.stain(vec2(F32(column), F32(row)) + 10.5, species, 0.5)
    }
  }

  world
}

// ## Serving from a plate

// A plate from which all but this much has been dropped.
fn plate_with(left: Int) -> Plate {
  var some_left = Plate(), elsewhere = Crumbs()
  if left < 3000 {
    some_left.drop(Piece { weight: 3000 - left, at: vec2(88, 70) }, edit elsewhere)
  }

  some_left
}

fn weights(world: World) -> List<Int> {
  world.commons.crumbs.pieces.values().map(piece => piece.weight)
}

test "a piece that would land in a ring doesn't fall, and one on the line does" {
  (serving, at, falls) = each<(Serving, Vec2, Bool)>(
    (:morsel, vec2(57, 68), false),
    (:slice, vec2(92, -5), false),
    (:crumbs, vec2(134, 70), false),
    (:morsel, vec2(58, 68), true),
    (:morsel, vec2(122, 54), true),
    (:slice, vec2(92, 45), true),
    (:slice, vec2(92, 44.99), false),
  )
  var world = world_at(1, hour: 17), mine = Plate()
  expect world.serve_in_match(edit mine, serving, at)
    == if falls { none } else { some(Refusal.ring) }
  expect weights(world).size == (if falls { 1 } else { 0 })
  expect mine.left == 3000 - weights(world).sum()
}

test "a second slice weighs all that's left, and then the plate is empty even inside a ring" {
  var world = world_at(each(1..20), hour: 17), mine = Plate()
  expect world.serve_in_match(edit mine, :slice, vec2(88, 70)) is none
  expect weights(world) is [first] and 1800 <= first <= 2600 and mine.left == 3000 - first
  expect world.serve_in_match(edit mine, :slice, vec2(88, 70)) is none
  expect weights(world).size == 2 and world.weight_in_square() == 3000 and mine.left == 0
  for at in [vec2(88, 70), vec2(38, 68)] {
    expect world.serve_in_match(edit mine, :slice, at) == Refusal.empty_plate
  }

  expect world.weight_in_square() == 3000 and mine.used == 3000
}

// The same dice scatter the same handful when there are no rings.
test "of a handful on a ring's line, just the crumbs that land outside it fall" {
  var world = world_at(each(1..20), hour: 17), mine = Plate()
  var ringless = copy world
  ringless.obey(:serve(:crumbs, vec2(58, 68)))
  outside = ringless.commons.crumbs.pieces.values()
    .filter(piece => (piece.at - vec2(38, 68)).length() >= 20)
  expect world.serve_in_match(edit mine, :crumbs, vec2(58, 68)) is none
  expect 0 < outside.size < 12 and world.commons.crumbs.pieces.values() == outside
  expect mine.left == 3000 - outside.sum(piece => piece.weight)
}

test "with 5 mg on the plate, a handful drops exactly 5 mg" {
  var world = world_at(each(1..20), hour: 17), mine = plate_with(5)
  expect world.serve_in_match(edit mine, :crumbs, vec2(88, 70)) is none
  expect world.weight_in_square() == 5 and mine.left == 0
}

// A whole slice would land 8 cm inside the edge, which is in the sun ants' ring.
test "a piece that's cut down to what's left lands as one of its own size does" {
  var world = world_at(1, hour: 17), mine = plate_with(5)
  expect world.serve_in_match(edit mine, :slice, vec2(92, -5)) is none
  expect world.commons.crumbs.pieces.values() is [piece]
    and piece.weight == 5
    and 3 < piece.at.y < 4
}

test "the reason is an empty plate, else a full square, else the ring" {
  (left, pieces, reason) = each(
    (0, 700, Refusal.empty_plate),
    (1, 700, :full_square),
    (0, 699, :empty_plate),
    (1, 699, :ring),
  )
  var world = world_with(pieces), mine = plate_with(left)
  expect world.serve_in_match(edit mine, :crumbs, vec2(38, 68)) == reason and mine.left == left
}

test "a handful that fills the square costs only the crumbs that fell" {
  var world = world_with(697), mine = Plate()
  before = world.weight_in_square()
  expect world.serve_in_match(edit mine, :crumbs, vec2(88, 70)) is none
  expect weights(world).size == 700 and mine.used == world.weight_in_square() - before
}

fn next_roll(world: World) -> Int {
  var dice = copy world.commons.dice
  dice.whole(0, 1_000_000)
}

test "a handful that a full square refuses rolls the dice in Just watch, and not in a match" {
  var watched = world_with(700), played = world_with(700), mine = Plate()
  untried = next_roll(watched)
  expect watched.obey(:serve(:crumbs, vec2(88, 70))) == Refusal.full_square
  expect played.serve_in_match(edit mine, :crumbs, vec2(88, 70)) == Refusal.full_square
  expect next_roll(watched) != untried and next_roll(played) == untried
}
