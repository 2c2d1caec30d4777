import shading { vec2 }
import ./dice { Dice }
import ./world { Serving }

const first_scores = [6691, 7702, 6851]

fn scores(world: World) -> List<Int> {
  Species.all.map(species => world.commons.crumbs.score(species))
}

fn looks_same(a: World, b: World) -> Bool {
  (a.commons.tick, a.parasol.at, a.cake.at(), scores(a))
      == (b.commons.tick, b.parasol.at, b.cake.at(), scores(b))
    and a.commons.crumbs.pieces == b.commons.crumbs.pieces
    and a.nests.flat_map(nest => nest.presences()) == b.nests.flat_map(nest => nest.presences())
}

fn finish(edit played: Match) -> Outcome {
  while not played.is_over() { played.step() }
  played.outcome() else panic("it's over")
}

fn scores_in(ended: Outcome) -> List<Int> { ended.tallies.map(tally => tally.score) }

fn untouched_in(ended: Outcome) -> List<Int> { ended.tallies.map(tally => tally.untouched) }

test "a match that's left alone ends at midnight, and nothing changes after that" {
  set_time_limit(5m)
  var played = Match(Wager { backed: :quick })
  for _ in 1..(3 * 60 + 34) * 60 { played.step() }
  expect played.outcome() is none and played.world.day().hour > 23.99
  expect scores(played.world)[0] == 6691 - 6

  played.step()
  ended = played.outcome() else panic("it should be over")
  expect played.world.day().hour == 0 and played.world.weight_in_square() == 7883
  expect ended.verdict == :loss and ended.used == 0
  expect scores_in(ended) == first_scores and untouched_in(ended) == first_scores

  at_midnight = copy played.world
  for _ in 0..60 {
    for order in [
      Order.serve(:slice, vec2(88, 70)), :serve_in_shade(:crumbs), :move_parasol(vec2(9, 9)),
    ] {
      expect played.obey(order) is none
    }

    for _ in 0..60 { played.step() }
  }

  expect looks_same(played.world, at_midnight) and played.outcome() == ended
}

test "drops in a ring, and calls for another cake, leave the morning untouched" {
  set_time_limit(5m)
  var played = Match(Wager { backed: :strong })
  expect played.obey(:serve(:morsel, vec2(57, 68))) == Refusal.ring
  expect played.obey(:serve(:slice, vec2(92, -5))) == Refusal.ring
  expect played.obey(:serve(:crumbs, vec2(134, 70))) == Refusal.ring
  while not played.world.cake.is_gone() { played.step() }
  expect played.obey(:send_cake) is none and played.world.cake.is_gone()
  expect played.plate.left == 3000

  ended = finish(edit played)
  expect scores_in(ended) == first_scores and ended.verdict == :win
}

test "the whole plate changes the scores, and not the untouched ones" {
  set_time_limit(5m)
  var played = Match(Wager { backed: :sun })
  for _ in 0..2 { expect played.obey(:serve(:slice, vec2(88, 70))) is none }
  expect played.obey(:serve_in_shade(:slice)) == Refusal.empty_plate

  ended = finish(edit played)
  expect ended.used == 3000 and untouched_in(ended) == first_scores
  expect scores_in(ended) == scores(played.world) and scores_in(ended) != first_scores
}

test "a later morning goes its own way, and the same way each time" {
  set_time_limit(5m)
  var played = Match(Wager { backed: :quick, morning: 2 })
  var again = Match(Wager { backed: :sun, morning: 2 })
  expect played.world.commons.tick == World(1).commons.tick
  (ended, ended_again) = (finish(edit played), finish(edit again))
  expect scores_in(ended) != first_scores and ended.tallies == ended_again.tallies
  expect ended.tallies.all(tally => tally.difference() == 0)
}

test "cake that's dropped in the shade keeps out of the rings too" {
  var played = Match(Wager { backed: :quick })
  expect played.obey(:move_parasol(vec2(38, 68))) is none
  expect played.world.parasol.at == vec2(38, 68)
  expect played.obey(:serve_in_shade(:morsel)) == Refusal.ring
}

// The test keeps its own account, from the pieces that appear in the square.
test "through a match of meddling, the plate and what has fallen from it come to 3,000 mg" {
  set_time_limit(5m)
  morning = each(1, 3)
  var played = Match(Wager { backed: :quick, morning }), dice = Dice(morning), dropped = 0
  while not played.is_over() {
    before = copy played.world.commons.crumbs
    at = vec2(dice.between(-30, 200), dice.between(-20, 120))
    order: Order = match dice.whole(0, 9) {
      0 => :move_parasol(at)
      1 => :serve_in_shade(:crumbs)
      2 => :serve(:morsel, at)
      3 => :send_cake
      else => :serve(:crumbs, Species.all[dice.whole(0, 2)].nest() + dice.within(24))
    }

    _ = played.obey(order)
    for id, piece in played.world.commons.crumbs.pieces {
      if before.pieces.has(id) { continue }
      dropped += piece.weight
      expect [vec2(38, 68), vec2(134, 70), vec2(92, 25)].all(
        nest => (piece.at - nest).length() >= 20
      )
    }

    expect played.plate.left + dropped == 3000
    for _ in 0..70 { played.step() }
  }

  var alone = World(morning)
  while alone.day().hour > 0 { alone.step() }
  ended = finish(edit played)
  expect dropped == 3000 and ended.used == 3000 and untouched_in(ended) == scores(alone)
}

test "just watching has no plate, rings or end" {
  set_time_limit(5m)
  var game = Game(none)
  expect looks_same(game.world(), World(1))
  before = game.world().weight_in_square()
  for _ in 0..3 { expect game.obey(:serve(:slice, vec2(38, 68))) is none }
  expect game.world().weight_in_square() >= before + 3 * 1800
  for _ in 0..215 * 60 { game.step() }
  expect game.world().commons.tick == day.midnight + 60
}
