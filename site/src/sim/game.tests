import shading { vec2 }
import ../rules/crumbs { Crumbs }
import ./ant { Errand }
import ./dice { Dice }
import ./world { Serving, all_ants }

const first_scores = [6691, 7702, 6851]

fn scores(world: World) -> List<Int> {
  Species.all.map(species => world.commons.crumbs.score(species))
}

fn looks_same(a: World, b: World) -> Bool {
  (a.commons.tick, a.parasol.at, a.cake.at(), scores(a))
      == (b.commons.tick, b.parasol.at, b.cake.at(), scores(b))
    and a.commons.crumbs.pieces == b.commons.crumbs.pieces
    and a.nests.flat_map(nest => nest.presences()) == b.nests.flat_map(nest => nest.presences())
}

fn finish(edit played: Match) -> Outcome {
  while not played.is_over() { played.step() }
  played.outcome() else panic("it's over")
}

fn scores_in(ended: Outcome) -> List<Int> { ended.tallies.map(tally => tally.score) }

fn untouched_in(ended: Outcome) -> List<Int> { ended.tallies.map(tally => tally.untouched) }

test "a match that's left alone ends at midnight, and nothing changes after that" {
  set_time_limit(5m)
  var played = Match(Wager { backed: :quick })
  for _ in 1..(3 * 60 + 34) * 60 { played.step() }
  expect played.outcome() is none and played.world.day().hour > 23.99
  expect scores(played.world)[0] == 6691 - 6

  played.step()
  ended = played.outcome() else panic("it should be over")
  expect played.world.day().hour == 0 and played.world.weight_in_square() == 7883
  expect ended.verdict == :loss and ended.used == 0
  expect scores_in(ended) == first_scores and untouched_in(ended) == first_scores

  at_midnight = copy played.world
  for _ in 0..60 {
    for order in [
      Order.serve(:slice, vec2(88, 70)), :serve_in_shade(:crumbs), :move_parasol(vec2(9, 9)),
    ] {
      expect played.obey(order) is none
    }

    for _ in 0..60 { played.step() }
  }

  expect looks_same(played.world, at_midnight) and played.outcome() == ended
}

test "drops in a ring, and calls for another cake, leave the morning untouched" {
  set_time_limit(5m)
  var played = Match(Wager { backed: :strong })
  expect played.obey(:serve(:morsel, vec2(57, 68))) == Refusal.ring
  expect played.obey(:serve(:slice, vec2(92, -5))) == Refusal.ring
  expect played.obey(:serve(:crumbs, vec2(134, 70))) == Refusal.ring
  while not played.world.cake.is_gone() { played.step() }
  expect played.obey(:send_cake) is none and played.world.cake.is_gone()
  expect played.plate.left == 3000

  ended = finish(edit played)
  expect scores_in(ended) == first_scores and ended.verdict == :win
}

test "the whole plate changes the scores, and not the untouched ones" {
  set_time_limit(5m)
  var played = Match(Wager { backed: :sun })
  for _ in 0..2 { expect played.obey(:serve(:slice, vec2(88, 70))) is none }
  expect played.obey(:serve_in_shade(:slice)) == Refusal.empty_plate

  ended = finish(edit played)
  expect ended.used == 3000 and untouched_in(ended) == first_scores
  expect scores_in(ended) == scores(played.world) and scores_in(ended) != first_scores
}

test "a later morning goes its own way, and the same way each time" {
  set_time_limit(5m)
  var played = Match(Wager { backed: :quick, morning: 2 })
  var again = Match(Wager { backed: :sun, morning: 2 })
  expect played.world.commons.tick == World(1).commons.tick
  (ended, ended_again) = (finish(edit played), finish(edit again))
  expect scores_in(ended) != first_scores and ended.tallies == ended_again.tallies
  expect ended.tallies.all(tally => tally.difference() == 0)
}

test "cake that's dropped in the shade keeps out of the rings too" {
  var played = Match(Wager { backed: :quick })
  expect played.obey(:move_parasol(vec2(38, 68))) is none
  expect played.world.parasol.at == vec2(38, 68)
  expect played.obey(:serve_in_shade(:morsel)) == Refusal.ring
}

// The test keeps its own account, from the pieces that appear in the square.
test "through a match of meddling, the plate and what has fallen from it come to 3,000 mg" {
  set_time_limit(5m)
  morning = each(1, 3)
  var played = Match(Wager { backed: :quick, morning }), dice = Dice(morning), dropped = 0
  while not played.is_over() {
    before = copy played.world.commons.crumbs
    at = vec2(dice.between(-30, 200), dice.between(-20, 120))
    order: Order = match dice.whole(0, 9) {
      0 => :move_parasol(at)
      1 => :serve_in_shade(:crumbs)
      2 => :serve(:morsel, at)
      3 => :send_cake
      else => :serve(:crumbs, Species.all[dice.whole(0, 2)].nest() + dice.within(24))
    }

    _ = played.obey(order)
    for id, piece in played.world.commons.crumbs.pieces {
      if before.pieces.has(id) { continue }
      dropped += piece.weight
      expect [vec2(38, 68), vec2(134, 70), vec2(92, 25)].all(
        nest => (piece.at - nest).length() >= 20
      )
    }

    expect played.plate.left + dropped == 3000
    for _ in 0..70 { played.step() }
  }

  var alone = World(morning)
  while alone.day().hour > 0 { alone.step() }
  ended = finish(edit played)
  expect dropped == 3000 and ended.used == 3000 and untouched_in(ended) == scores(alone)
}

test "just watching has no plate, rings or end" {
  set_time_limit(5m)
  var game = Game(none)
  expect looks_same(game.world(), World(1))
  before = game.world().weight_in_square()
  for _ in 0..3 { expect game.obey(:serve(:slice, vec2(38, 68))) is none }
  expect game.world().weight_in_square() >= before + 3 * 1800
  for _ in 0..215 * 60 { game.step() }
  expect game.world().commons.tick == day.midnight + 60
}

// ## Taking back

fn plate_of(game: Game) -> Int {
  if game is :playing(played) { played.plate.left } else { panic("there's no plate") }
}

fn expect_nothing_to_take_back(edit game: Game) {
  before = copy game.world()
  expect not game.can_take_back() and game.obey(:take_back) is none
  expect looks_same(game.world(), before) and all_ants(game.world()) == all_ants(before)
}

test "a handful is taken back whole, and the morsel before it is all that the result counts" {
  set_time_limit(5m)
  var game = Game(Wager { backed: :quick })
  expect game.obey(:serve(:morsel, vec2(88, 70))) is none
  (with_morsel, morsel) = (copy game.world(), 3000 - plate_of(game))
  expect game.obey(:serve(:crumbs, vec2(88, 70))) is none and game.can_take_back()
  expect game.world().commons.crumbs.pieces.size == with_morsel.commons.crumbs.pieces.size + 12

  expect game.obey(:take_back) is none and looks_same(game.world(), with_morsel)
  expect_nothing_to_take_back(edit game)
  expect 150 <= morsel <= 380 and plate_of(game) == 3000 - morsel
  :playing(played) = game else panic("it's a match")
  var rest = copy played
  expect finish(edit rest).used == morsel
}

test "a try of which nothing fell, or a call for a cake, leaves the drop before it the last" {
  var game = Game(Wager { backed: :quick })
  before = game.world().commons.crumbs.pieces
  expect game.obey(:serve(:crumbs, vec2(58, 68))) is none
  expect game.obey(:serve(:morsel, vec2(57, 68))) == Refusal.ring
  for order in [Order.send_cake, :move_parasol(vec2(60, 30)), :take_back] {
    expect game.obey(order) is none
  }

  expect game.world().commons.crumbs.pieces == before and plate_of(game) == 3000
  expect game.world().parasol.at == vec2(60, 30)
}

test "taking back makes room on a full square, and isn't refused there" {
  var game = Game(none)
  while game.world().commons.crumbs.pieces.size < 700 {
    expect game.obey(:serve(:morsel, vec2(88, 70))) is none
  }

  expect game.obey(:serve(:morsel, vec2(88, 70))) == Refusal.full_square
  expect game.obey(:take_back) is none and game.world().commons.crumbs.pieces.size == 699
  expect game.obey(:serve(:morsel, vec2(88, 70))) is none and game.world().is_full()
}

test "a drop can be taken back until midnight, and not after" {
  set_time_limit(5m)
  var game = Game(Wager { backed: :quick })
  expect_nothing_to_take_back(edit game)
  while game.world().commons.tick < day.midnight - 1 { game.step() }
  expect game.obey(:serve(:slice, vec2(88, 70))) is none and game.can_take_back()
  left = plate_of(game)
  game.step()
  expect_nothing_to_take_back(edit game)
  expect plate_of(game) == left
}

// Whether her errand is one that needs a piece, and that piece isn't in the square.
fn is_at_nothing(errand: Errand, crumbs: Crumbs) -> Bool {
  errand is :approaching(id) | :marching(id, _) | :gnawing(id) | :hauling(id) | :carrying(id)
    and not crumbs.pieces.has(id)
}

test "of a slice that's being eaten, all but what's home goes back, even from the ants' jaws" {
  set_time_limit(5m)
  var game = Game(Wager { backed: :strong })
  expect game.obey(:serve(:slice, vec2(134, 48))) is none
  slice = 3000 - plate_of(game)
  for _ in 0..40 * 60 { game.step() }
  before = copy game.world()
  expect game.obey(:take_back) is none
  after = game.world().commons.crumbs
  gone = before.commons.crumbs.pieces.filter((id, _) => not after.pieces.has(id)).values()
  back = gone.sum(piece => piece.weight)
  expect gone.any(piece => piece.is_carried) and gone.any(piece => not piece.is_leftover)
  expect 0 < back < slice and plate_of(game) == 3000 - slice + back
  expect scores(game.world()) == scores(before) and game.world().commons.tick == before.commons.tick

  for index, was in all_ants(before) {
    now = all_ants(game.world())[index]
    expect if is_at_nothing(was.errand, after) { now.errand is :scouting(_) } else { now == was }
  }

  expect_nothing_to_take_back(edit game)
}

// The scores and the weight left after two minutes of dropping cake and moving the parasol.
fn figures_after_meddling(wager: Wager?) -> List<Int> {
  var game = Game(wager), dice = Dice(9)
  for _ in 0..40 {
    at = vec2(dice.between(-30, 200), dice.between(-20, 120))
    _ = game.obey(
      if dice.chance(0.2) { :move_parasol(at) } else { :serve(Serving.all[dice.whole(0, 1)], at) }
    )
    for _ in 0..3 * 60 { game.step() }
  }

  scores(game.world()) + [game.world().weight_in_square()]
}

// These figures were recorded from a run, so that any change in how a game goes is noticed.
test "a game of random orders ends on the recorded scores" {
  set_time_limit(5m)
  expect figures_after_meddling(none) == [2858, 4167, 5160, 5217]
  expect figures_after_meddling(Wager { backed: :quick }) == [2633, 3865, 4135, 2337]
}
