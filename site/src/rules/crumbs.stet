// All the cake that has fallen, whether it's still in the square or in a nest. Other modules can
// only change it through these methods, so the rules here hold whatever the ants do.
import shading { Vec2 }
import ./species { Species }

// No more is dropped while this many pieces lie in the square, which keeps each tick quick. The
// ants can still make more, by breaking the ones that are there.
const most_pieces = 700

// Weights are whole milligrams, so nothing is lost to rounding.
pub type Weight = Int where it >= 1
pub type PieceId = Int
pub type Flavor = vanilla | strawberry | chocolate

// The viewer's drops are numbered from 1, and all the crumbs of a handful have the same number.
pub type Source = passing_cake | viewer(drop: Int)

// `lands_at` is the tick at which it reaches the ground. A leftover was broken off a larger piece.
pub data Piece {
  weight: Weight,
  at: Vec2,
  flavor: Flavor = :vanilla,
  source: Source = :passing_cake,
  lands_at: Int = 0,
  is_leftover: Bool = false,
  is_carried: Bool = false,
}

pub type Crumbs {
  pub readonly pieces: Map<PieceId, Piece> = Map(),
  pub readonly fallen: Int = 0,
  pub readonly drops: Int = 0,  // The number of the viewer's last drop.
  scores: [Int; 3] = [0; 3],
  next_id: PieceId = 0,
}
  // Every milligram that has fallen, and not been taken back, is in the square or in exactly one
  // colony's score.
  claim @fallen
    == @pieces.values().sum(piece => piece.weight) + @scores[0] + @scores[1] + @scores[2]
  claim every id, _ in @pieces { id < @next_id }
  // The next drop's number is on no piece yet.
  claim @drops >= 0 and every _, piece in @pieces {
    if piece.source is :viewer(number) { number <= @drops }
  }

pub fn Crumbs.new() -> Crumbs {
  claim result.pieces.is_empty() and result.fallen == 0
  claim every species: Species { result.score(species) == 0 }

  Crumbs {}
}

// The milligrams that a colony has brought home.
pub fn Crumbs.score(self, species: Species) -> Int { @scores[Int(species)] }

pub fn Crumbs.weight_of(self, id: PieceId) -> Int { @pieces.get(id)?.weight else 0 }

pub fn Crumbs.is_full(self) -> Bool { @pieces.size >= most_pieces }

pub fn Crumbs.next_drop(self) -> Source { :viewer(@drops + 1) }

pub fn Crumbs.is_from_last_drop(self, piece: Piece) -> Bool { piece.source == :viewer(@drops) }

pub fn Crumbs.can_take_back(self) -> Bool { @pieces.any((_, piece) => @is_from_last_drop(piece)) }

// The milligrams in the square that are from the viewer's last drop.
pub spec fn Crumbs.last_drop_weight(self) -> Int {
  @pieces.values().sum(piece => if piece.source == :viewer(@drops) { piece.weight } else { 0 })
}

// Whether a piece has the same weight, place and marks in both, or is in neither.
pub spec fn is_untouched(id: PieceId, before: Crumbs, after: Crumbs) -> Bool {
  identical(after.pieces.get(id), before.pieces.get(id))
}

// Whether no cake has fallen meanwhile, the viewer's last drop hasn't grown, and no score has
// changed, except that this one may have risen.
pub spec fn is_only_gain(species: Species, before: Crumbs, after: Crumbs) -> Bool {
  after.fallen == before.fallen
    and keeps_last_drop(before, after)
    and after.score(species) >= before.score(species)
    and every rival: Species {
      rival == species or after.score(rival) == before.score(rival)
    }
}

// Whether the viewer's last drop is now just the pieces that are new since `before`.
pub spec fn is_new_drop(before: Crumbs, after: Crumbs) -> Bool {
  after.drops == before.drops + 1 and every id, piece in after.pieces {
    (piece.source == :viewer(after.drops)) == not before.pieces.has(id)
  }
}

// Whether all of the viewer's last drop has left the square, and nothing else has happened.
pub spec fn is_taken_back(before: Crumbs, after: Crumbs) -> Bool {
  after.drops == before.drops
    and after.fallen == before.fallen - before.last_drop_weight()
    and (every species: Species { after.score(species) == before.score(species) })
    and every id: PieceId {
      if before.pieces.get(id)?.source == Source.viewer(before.drops) {
        not after.pieces.has(id)
      } else {
        is_untouched(id, before, after)
      }
    }
}

// Whether the viewer's last drop is still the same one, and has gained no weight.
pub spec fn keeps_last_drop(before: Crumbs, after: Crumbs) -> Bool {
  after.drops == before.drops and after.last_drop_weight() <= before.last_drop_weight()
}

pub fn Crumbs.drop(edit self, piece: Piece) -> ignorable PieceId {
  proved require @pieces.size < 700
  claim not (old @pieces).has(result) and identical(@pieces.get(result), some(piece))
  claim every other: PieceId { other == result or is_untouched(other, old self, self) }
  claim @fallen == old @fallen + piece.weight and @scores == old @scores

  if piece.source is :viewer(number) { @drops = max(@drops, number) }
  @fallen += piece.weight
  @pieces[@next_id] = piece
  @next_id += 1
  @next_id - 1
}

// Removes all that's left in the square of the viewer's last drop, and returns its weight.
pub fn Crumbs.take_back(edit self) -> ignorable Int {
  claim is_taken_back(old self, self) and result == (old self).last_drop_weight()
  claim not @can_take_back() and @last_drop_weight() == 0

  // No cake goes that came from a passing cake, or from an earlier drop.
  claim every id, piece in old @pieces {
    if piece.source == :passing_cake or (piece.source is :viewer(number) and number < old @drops) {
      is_untouched(id, old self, self)
    }
  }

  last = Source.viewer(@drops)
  weight = @pieces.values().sum(piece => if piece.source == last { piece.weight } else { 0 })
  @pieces.retain((_, piece) => piece.source != last)
  @fallen -= weight
  weight
}

// Returns the new part, which lies at `at`. It's none unless some of the piece would be left.
pub fn Crumbs.break_off(edit self, id: PieceId, weight: Weight, at: Vec2) -> PieceId? {
  claim (result is not none) == (weight < old @weight_of(id))
  claim if result is some(part) {
    not (old @pieces).has(part)
      and @weight_of(part) == weight
      and @weight_of(id) + @weight_of(part) == old @weight_of(id)
      and identical(@pieces.get(part)?.at, some(at))
      and identical(@pieces.get(id)?.at, (old @pieces).get(id)?.at)
      and @pieces.get(part)?.source == (old @pieces).get(id)?.source
      and @pieces.get(id)?.source == (old @pieces).get(id)?.source
  } else {
    identical(self, old self)
  }

  claim every other: PieceId {
    other == id or result == other or is_untouched(other, old self, self)
  }

  claim @fallen == old @fallen and @scores == old @scores
  claim @drops == old @drops and @last_drop_weight() == (old self).last_drop_weight()

  whole = try @pieces.get(id)
  if weight >= whole.weight { return none }
  part = Piece { ..whole, weight, at, is_leftover: true, is_carried: false }
  @pieces[id] = Piece { ..whole, weight: whole.weight - weight }
  @pieces[@next_id] = part
  @next_id += 1
  @next_id - 1
}

pub fn Crumbs.move(edit self, id: PieceId, to: Vec2, is_carried: Bool) {
  claim @weight_of(id) == old @weight_of(id)
  claim @pieces.get(id)?.source == (old @pieces).get(id)?.source
  claim if @pieces.get(id) is some(piece) {
    identical(piece.at, to) and piece.is_carried == is_carried
  }

  claim every other: PieceId { other == id or is_untouched(other, old self, self) }
  claim @fallen == old @fallen and @scores == old @scores
  claim @drops == old @drops and @last_drop_weight() == (old self).last_drop_weight()

  piece = @pieces.get(id) else return
  @pieces[id] = Piece { ..piece, at: to, is_carried }
}

// Takes a piece into a colony's nest, and returns false if it isn't on that nest's doorstep.
pub fn Crumbs.bring_home(edit self, id: PieceId, species: Species) -> ignorable Bool {
  claim result == ((old @pieces).get(id) is some(piece) and species.is_home(piece.at))
  claim @score(species) == old @score(species) + (if result { old @weight_of(id) } else { 0 })
  claim every rival: Species { rival == species or @score(rival) == old @score(rival) }
  claim if result { not @pieces.has(id) } else { identical(self, old self) }
  claim every other: PieceId { other == id or is_untouched(other, old self, self) }
  claim @fallen == old @fallen and keeps_last_drop(old self, self)

  piece = @pieces.get(id) else return false
  if not species.is_home(piece.at) { return false }
  @scores[Int(species)] += piece.weight
  _ = @pieces.swap_remove(id)
  true
}
