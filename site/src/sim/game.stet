// The two ways to play: just watching, or a match that ends at midnight.
import ../rules/crumbs { is_taken_back }
import ../rules/outcome { Tally, Verdict }
import ../rules/plate { Plate, is_fair_drop }
import ../rules/species { Species }
import ./day
import ./world { Order, Refusal, World }

// A morning's number is its world's seed.
pub const first_morning = 1

pub data Wager { backed: Species, morning: Int = first_morning }

// `used` is the milligrams of cake that the viewer dropped, and didn't take back.
pub data Outcome { wager: Wager, verdict: Verdict, used: Int, tallies: List<Tally> }

// `untouched` is the same morning with no viewer. It's stepped alongside, so there's nothing left
// to work out at midnight.
pub type Match {
  pub readonly wager: Wager,
  pub readonly world: World,
  pub readonly plate: Plate = Plate(),
  untouched: World,
  has_moved_parasol: Bool = false,
}
  claim if @world.commons.crumbs.drops == 0 and not @has_moved_parasol {
    identical(@world, @untouched)
  }
  // Taking back can't put more on the plate than came off it.
  claim @world.commons.crumbs.last_drop_weight() <= @plate.used
  claim if @world.commons.crumbs.drops == 0 { @plate.used == 0 }

pub fn Match.new(wager: Wager) -> Match {
  claim result.plate.left == 3000 and result.world.commons.crumbs.drops == 0

  world = World(wager.morning)
  Match { wager, world, untouched: world }
}

pub fn Match.is_over(self) -> Bool { @world.commons.tick >= day.midnight }

pub fn Match.obey(edit self, order: Order) -> Refusal? {
  // The plate pays for just what falls, and none of that lands in a ring. It gets back just what's
  // taken out of the square.
  claim @plate.used - old @plate.used
    == @world.commons.crumbs.fallen - old @world.commons.crumbs.fallen
  claim if order == :take_back and old @world.commons.tick < 13_500 {
    is_taken_back(old @world.commons.crumbs, @world.commons.crumbs)
  } else {
    is_fair_drop(old @world.commons.crumbs, @world.commons.crumbs)
  }

  claim if order == :take_back and old @world.commons.tick < 13_500 {
    @plate.left == old @plate.left + (old @world).commons.crumbs.last_drop_weight()
  }

  // Only cake that comes off the plate makes a drop.
  claim @world.commons.crumbs.drops
    == old @world.commons.crumbs.drops + (if @plate.used > old @plate.used { 1 } else { 0 })
  claim if order == :take_back {
    @world.commons.tick == old @world.commons.tick and identical(@world.parasol, old @world.parasol)
  }

  claim if order == :take_back and not (old @world).commons.crumbs.can_take_back() {
    identical(self, old self)
  }

  claim if old @world.commons.tick >= 13_500 or result is not none or order == :send_cake {
    identical(self, old self)
  }

  claim identical(@untouched, old @untouched)
  claim @has_moved_parasol == old @has_moved_parasol or order is :move_parasol(_)

  if @is_over() { return none }
  match order {
    :serve(serving, at) => @world.serve_in_match(edit @plate, serving, at)
    :serve_in_shade(serving) => @world.serve_in_match(edit @plate, serving, @world.shade())
    :take_back => {
      @plate.put_back(@world.take_back())
      none
    }
    :move_parasol(to) => {
      @world.move_parasol(to)
      @has_moved_parasol = true
      none
    }
    :send_cake => none
  }
}

pub fn Match.step(edit self) {
  claim if old @world.commons.tick >= 13_500 {
    identical(self, old self)
  } else {
    @world.commons.tick == old @world.commons.tick + 1
  }

  claim identical(@plate, old @plate) and @has_moved_parasol == old @has_moved_parasol
  claim @world.commons.crumbs.drops == old @world.commons.crumbs.drops

  if @is_over() { return }
  @world.step()
  @untouched.step()
}

pub fn Match.outcome(self) -> Outcome? {
  claim (result is none) == (@world.commons.tick < 13_500)
  claim if result is some(ended) and @world.commons.crumbs.drops == 0 and not @has_moved_parasol {
    every tally in ended.tallies { tally.score == tally.untouched }
  }

  if not @is_over() { return none }
  (played, untouched) = (@world.commons.crumbs, @untouched.commons.crumbs)
  Outcome {
    wager: @wager,
    verdict: outcome.verdict(@wager.backed, played),
    used: @plate.used,
    tallies: Species.all.map(species => Tally {
      species,
      score: played.score(species),
      untouched: untouched.score(species),
    }),
  }
}

pub type Game = watching(World) | playing(Match)

pub fn Game.new(wager: Wager?) -> Game {
  if wager is some(made) { :playing(Match(made)) } else { :watching(World(first_morning)) }
}

pub fn Game.world(self) -> read World {
  match self {
    :watching(world) => world
    :playing(played) => played.world
  }
}

pub fn Game.can_take_back(self) -> Bool {
  if self is :playing(played) and played.is_over() { return false }
  @world().commons.crumbs.can_take_back()
}

// Returns the reason to give the viewer, if cake that was asked for hasn't come.
pub fn Game.obey(edit self, order: Order) -> Refusal? {
  match edit self {
    :watching(world) => world.obey(order)
    :playing(played) => played.obey(order)
  }
}

pub fn Game.step(edit self) {
  match edit self {
    :watching(world) => world.step()
    :playing(played) => played.step()
  }
}
