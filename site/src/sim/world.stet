// Everything that happens in the square. None of it needs a GPU.
import shading { Vec2 }
import ../rules/crumbs {
  Flavor, Piece, Source, Weight, is_new_drop, is_taken_back, keeps_last_drop,
}
import ../rules/plate { Plate, is_fair_drop }
import ../rules/species { Species }
import ./cake { Cake }
import ./commons { Commons }
import ./day { Day }
import ./dice { Dice }
import ./holders { Holders }
import ./nest { Nest }
import ./parasol { Parasol }
import ./portions { Portion }

// The page opens when the first cake is most of the way across.
const opening_ticks = 11 * day.ticks_per_second

// The next cake comes by itself once there are fewer milligrams than this to fight over.
const lean_weight = 1500

const ticks_per_weather = 10

pub table Serving | pieces: Size {
  crumbs          | 12
  morsel          | 1
  slice           | 1
}

// A serving that's aimed at `at`, and is about to fall.
data Drop { serving: Serving, at: Vec2, flavor: Flavor, source: Source, tick: Int }

// Where one of its pieces is let go.
fn Drop.place(self, edit dice: Dice) -> Vec2 {
  if @serving == :crumbs { @at + dice.within(6) } else { @at }
}

fn Drop.piece(self, number: Int, edit dice: Dice, most: Weight = Int.max_value()) -> Piece {
  portion: Portion = match @serving {
    :crumbs => if number < 8 { :speck } else { :crumb }
    :morsel => :morsel
    :slice => :slice
  }

  over = @place(edit dice)
  portion.piece(over, @flavor, @source, @tick, edit dice, most: most)
}

// Why cake that was asked for hasn't come.
pub type Refusal = empty_plate | full_square | ring

// Something that the viewer does.
pub type Order =
  | serve(Serving, Vec2)
  | serve_in_shade(Serving)
  | take_back
  | move_parasol(Vec2)
  | send_cake

pub type World {
  pub readonly commons: Commons,
  pub readonly cake: Cake,
  pub readonly parasol: Parasol,
  pub readonly nests: List<Nest>,
  holders: Holders = Holders(),
  cakes_sent: Size = 1,
}

pub fn World.new(seed: Int) -> World {
  var commons = Commons(seed)
  cake = Cake(0, edit commons.dice)
  var world = World {
    commons,
    cake,
    parasol: Parasol(parasol.opening_place),
    nests: Species.all.map(species => Nest(species)),
  }

  for _ in 0..opening_ticks { world.step() }
  world
}

pub fn World.day(self) -> Day { @commons.day() }

// The milligrams of cake that no colony has brought home yet.
pub fn World.weight_in_square(self) -> Int {
  @commons.crumbs.pieces.values().sum(piece => piece.weight)
}

pub fn World.shade(self) -> Vec2 { @parasol.shade_center(@day()) }

pub fn World.is_full(self) -> Bool { @commons.crumbs.is_full() }

// ## What the viewer does

// Obeys as in "Just watch", where only a full square refuses cake. `Match.obey` is for a match.
pub fn World.obey(edit self, order: Order) -> ignorable Refusal? {
  claim every species: Species {
    @commons.crumbs.score(species) == old @commons.crumbs.score(species)
  }

  claim if order == :take_back { is_taken_back(old @commons.crumbs, @commons.crumbs) }
  claim if order is :serve(_, _) | :serve_in_shade(_) and old @commons.crumbs.pieces.size < 700 {
    is_new_drop(old @commons.crumbs, @commons.crumbs)
  } else if order != :take_back {
    identical(@commons.crumbs, old @commons.crumbs)
  }

  claim if order is :take_back | :move_parasol(_) or old @commons.crumbs.pieces.size < 700 {
    result is none
  } else {
    result == Refusal.full_square
  }

  match order {
    :serve(serving, at) => return @serve_while_watching(serving, at)
    :serve_in_shade(serving) => return @serve_while_watching(serving, @shade())
    :send_cake => return @send_cake()
    :take_back => @take_back()
    :move_parasol(to) => @move_parasol(to)
  }

  none
}

// The ants share the dice that a serving rolls, and the two kinds of game treat them differently.
// Here each piece that there's no room for still rolls for its place, so even a handful that's
// refused changes how the game goes. In a match it rolls nothing.
fn World.serve_while_watching(edit self, serving: Serving, at: Vec2) -> Refusal? {
  // As much of the serving falls as there's room for.
  spec before = (old @commons).crumbs.pieces.size
  spec room = max(700 - before, 0)
  claim @commons.crumbs.pieces.size == before + min(if serving == :crumbs { 12 } else { 1 }, room)
  claim if room > 0 {
    result is none and is_new_drop(old @commons.crumbs, @commons.crumbs)
  } else {
    result == Refusal.full_square and identical(@commons.crumbs, old @commons.crumbs)
  }

  (was_full, drop) = (@is_full(), @next_drop(serving, at))
  for k in 0..serving.pieces {
    invariant @commons.crumbs.pieces.size == before + min(k, room)
    invariant every id, _ in (old @commons).crumbs.pieces { @commons.crumbs.pieces.has(id) }
    invariant if min(k, room) > 0 {
      is_new_drop(old @commons.crumbs, @commons.crumbs)
    } else {
      identical(@commons.crumbs, old @commons.crumbs)
    }

    if @is_full() {
      _ = drop.place(edit @commons.dice)
    } else {
      @commons.crumbs.drop(drop.piece(k, edit @commons.dice))
    }
  }

  if was_full { :full_square } else { none }
}

// If none of the serving falls, this says why, and nothing changes.
pub fn World.serve_in_match(edit self, edit plate: Plate, serving: Serving, at: Vec2) -> Refusal? {
  claim plate.used - old plate.used == @commons.crumbs.fallen - old @commons.crumbs.fallen
  claim is_fair_drop(old @commons.crumbs, @commons.crumbs) and @commons.tick == old @commons.tick
  claim if result is none {
    plate.used > old plate.used
      and is_new_drop(old @commons.crumbs, @commons.crumbs)
      and @commons.crumbs.last_drop_weight() == plate.used - old plate.used
  } else {
    identical(self, old self) and identical(plate, old plate)
  }

  claim (result == Refusal.empty_plate) == (old plate.left == 0)
  claim (result == Refusal.full_square)
    == (old plate.left > 0 and old @commons.crumbs.pieces.size >= 700)

  if plate.left == 0 { return :empty_plate }
  if @is_full() { return :full_square }

  // A serving that comes to nothing mustn't have rolled the ants' dice, so it rolls a copy.
  var dice = copy @commons.dice
  (left, drop) = (plate.left, @next_drop(serving, at))
  for k in 0..serving.pieces {
    invariant plate.left <= left
    invariant every id, _ in (old @commons).crumbs.pieces { @commons.crumbs.pieces.has(id) }
    invariant if plate.left < left {
      is_new_drop(old @commons.crumbs, @commons.crumbs)
        and @commons.crumbs.last_drop_weight() == left - plate.left
    } else {
      identical(@commons.crumbs, old @commons.crumbs)
    }

    if plate.left == 0 or @is_full() { break }
    plate.drop(drop.piece(k, edit dice, most: plate.left), edit @commons.crumbs)
  }

  if plate.left == left { return :ring }
  @commons.dice = dice
  none
}

fn World.next_drop(self, serving: Serving, at: Vec2) -> Drop {
  Drop {
    serving,
    at,
    flavor: @cake.flavor(),
    source: @commons.crumbs.next_drop(),
    tick: @commons.tick,
  }
}

// Takes the last drop out of the square, in either kind of game, and returns the weight that left.
pub fn World.take_back(edit self) -> ignorable Int {
  claim is_taken_back(old @commons.crumbs, @commons.crumbs)
  claim result == (old @commons).crumbs.last_drop_weight()

  if not @commons.crumbs.can_take_back() { return 0 }
  weight = @commons.crumbs.take_back()
  for edit nest in @nests { nest.notice_loss(@commons.crumbs) }
  weight
}

pub fn World.move_parasol(edit self, to: Vec2) { @parasol = Parasol(to) }

// While a cake is still crossing there's no other, but that isn't a refusal.
fn World.send_cake(edit self) -> ignorable Refusal? {
  if @is_full() { return :full_square }
  if not @cake.is_gone() { return none }
  @cake = Cake(@cakes_sent, edit @commons.dice)
  @cakes_sent += 1
  none
}

// ## Time

// Moves the world on by one tick.
pub fn World.step(edit self) {
  claim every species: Species {
    @commons.crumbs.score(species) >= old @commons.crumbs.score(species)
  }

  claim if old @commons.crumbs.pieces.size >= 700 {
    @commons.crumbs.fallen == old @commons.crumbs.fallen
  }

  claim keeps_last_drop(old @commons.crumbs, @commons.crumbs)

  @commons.tick += 1
  if @commons.tick % ticks_per_weather == 0 {
    @commons.ground.weather(
      @day(),
      @parasol.shade_center(@day()),
      day.tick_seconds * ticks_per_weather,
    )
  }

  @cake.roll(edit @commons.crumbs, @commons.tick)
  @step_ants()
  if @commons.tick % day.ticks_per_second == 0 and @weight_in_square() < lean_weight {
    @send_cake()
  }
}

fn World.step_ants(edit self) {
  claim keeps_last_drop(old @commons.crumbs, @commons.crumbs)

  crowd = @nests.flat_map(nest => nest.presences())
  for edit nest in @nests { nest.step(crowd, edit @commons) }
  if @commons.tick % day.ticks_per_second == 0 {
    @holders.update(@nests, edit @commons)
    @commons.news.forget(@commons.tick)
  }
}
