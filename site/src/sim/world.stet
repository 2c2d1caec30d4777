// Everything that happens in the square. None of it needs a GPU.
import shading { Vec2 }
import ../rules/crumbs { is_new_drop, is_taken_back, keeps_last_drop }
import ../rules/plate { Plate, is_fair_drop }
import ../rules/species { Species }
import ./cake { Cake }
import ./commons { Commons }
import ./day { Day }
import ./dice { Dice }
import ./holders { Holders }
import ./nest { Nest }
import ./parasol { Parasol }
import ./portions { Portion }

// The page opens when the first cake is most of the way across.
const opening_ticks = 11 * day.ticks_per_second

// The next cake comes by itself once there are fewer milligrams than this to fight over.
const lean_weight = 1500

const ticks_per_weather = 10

pub table Serving | pieces: Size {
  crumbs          | 12
  morsel          | 1
  slice           | 1
}

// The size of one of its pieces, and where that's let go if the serving is aimed at `at`.
fn Serving.part(self, number: Int, at: Vec2, edit dice: Dice) -> (Portion, Vec2) {
  match self {
    :crumbs => (if number < 8 { :speck } else { :crumb }, at + dice.within(6))
    :morsel => (:morsel, at)
    :slice => (:slice, at)
  }
}

// Why nothing of a serving fell.
pub type Refusal = empty_plate | full_square | ring

// Something that the viewer does.
pub type Order =
  | serve(Serving, Vec2)
  | serve_in_shade(Serving)
  | take_back
  | move_parasol(Vec2)
  | send_cake

pub type World {
  pub readonly commons: Commons,
  pub readonly cake: Cake,
  pub readonly parasol: Parasol,
  pub readonly nests: List<Nest>,
  holders: Holders = Holders(),
  cakes_sent: Size = 1,
}

pub fn World.new(seed: Int) -> World {
  var commons = Commons(seed)
  cake = Cake(0, edit commons.dice)
  var world = World {
    commons,
    cake,
    parasol: Parasol(parasol.opening_place),
    nests: Species.all.map(species => Nest(species)),
  }

  for _ in 0..opening_ticks { world.step() }
  world
}

pub fn World.day(self) -> Day { @commons.day() }

// The milligrams of cake that no colony has brought home yet.
pub fn World.weight_in_square(self) -> Int {
  @commons.crumbs.pieces.values().sum(piece => piece.weight)
}

pub fn World.shade(self) -> Vec2 { @parasol.shade_center(@day()) }

pub fn World.is_full(self) -> Bool { @commons.crumbs.is_full() }

pub fn World.obey(edit self, order: Order) {
  claim every species: Species {
    @commons.crumbs.score(species) == old @commons.crumbs.score(species)
  }

  claim if order == :take_back { is_taken_back(old @commons.crumbs, @commons.crumbs) }
  claim if order is :serve(_, _) | :serve_in_shade(_) and old @commons.crumbs.pieces.size < 700 {
    is_new_drop(old @commons.crumbs, @commons.crumbs)
  } else if order != :take_back {
    identical(@commons.crumbs, old @commons.crumbs)
  }

  match order {
    :serve(serving, at) => @serve(serving, at)
    :serve_in_shade(serving) => @serve(serving, @shade())
    :take_back => @take_back()
    :move_parasol(to) => @parasol = Parasol(to)
    :send_cake => @send_cake()
  }
}

fn World.serve(edit self, serving: Serving, at: Vec2) {
  // As much of the serving falls as there's room for.
  spec before = (old @commons).crumbs.pieces.size
  spec room = max(700 - before, 0)
  claim @commons.crumbs.pieces.size == before + min(if serving == :crumbs { 12 } else { 1 }, room)
  claim if room > 0 {
    is_new_drop(old @commons.crumbs, @commons.crumbs)
  } else {
    identical(@commons.crumbs, old @commons.crumbs)
  }

  source = @commons.crumbs.next_drop()
  for k in 0..serving.pieces {
    invariant @commons.crumbs.pieces.size == before + min(k, room)
    invariant every id, _ in (old @commons).crumbs.pieces { @commons.crumbs.pieces.has(id) }
    invariant if min(k, room) > 0 {
      is_new_drop(old @commons.crumbs, @commons.crumbs)
    } else {
      identical(@commons.crumbs, old @commons.crumbs)
    }

    (portion, over) = serving.part(k, at, edit @commons.dice)
    if @is_full() { continue }
    piece = portion.piece(over, @cake.flavor(), source, @commons.tick, edit @commons.dice)
    @commons.crumbs.drop(piece)
  }
}

// Serves cake as in a match. If none of it falls, this says why.
pub fn World.serve_from(edit self, edit plate: Plate, serving: Serving, at: Vec2) -> Refusal? {
  claim plate.used - old plate.used == @commons.crumbs.fallen - old @commons.crumbs.fallen
  claim is_fair_drop(old @commons.crumbs, @commons.crumbs) and @commons.tick == old @commons.tick
  claim if result is none {
    plate.used > old plate.used
      and is_new_drop(old @commons.crumbs, @commons.crumbs)
      and @commons.crumbs.last_drop_weight() == plate.used - old plate.used
  } else {
    identical(self, old self) and identical(plate, old plate)
  }

  claim (result == Refusal.empty_plate) == (old plate.left == 0)
  claim (result == Refusal.full_square)
    == (old plate.left > 0 and old @commons.crumbs.pieces.size >= 700)

  if plate.left == 0 { return :empty_plate }
  if @is_full() { return :full_square }

  // The ants share these dice, so a serving that comes to nothing mustn't have rolled them.
  var dice = copy @commons.dice
  (left, source) = (plate.left, @commons.crumbs.next_drop())
  for k in 0..serving.pieces {
    if plate.left == 0 or @is_full() { break }
    (portion, over) = serving.part(k, at, edit dice)
    piece = portion.piece(over, @cake.flavor(), source, @commons.tick, edit dice, most: plate.left)
    plate.drop(piece, edit @commons.crumbs)
  }

  if plate.left == left { return :ring }
  @commons.dice = dice
  none
}

fn World.take_back(edit self) {
  if not @commons.crumbs.can_take_back() { return }
  @commons.crumbs.take_back()
  @notice_loss()
}

// Takes back the last drop as in a match.
pub fn World.take_back_to(edit self, edit plate: Plate) {
  proved require @commons.crumbs.last_drop_weight() <= plate.used
  claim is_taken_back(old @commons.crumbs, @commons.crumbs)
  claim plate.left == old plate.left + (old @commons).crumbs.last_drop_weight()

  if not @commons.crumbs.can_take_back() { return }
  plate.take_back(edit @commons.crumbs)
  @notice_loss()
}

fn World.notice_loss(edit self) {
  for edit nest in @nests { nest.notice_loss(@commons.crumbs) }
}

fn World.send_cake(edit self) {
  if not @cake.is_gone() or @is_full() { return }
  @cake = Cake(@cakes_sent, edit @commons.dice)
  @cakes_sent += 1
}

// Moves the world on by one tick.
pub fn World.step(edit self) {
  claim every species: Species {
    @commons.crumbs.score(species) >= old @commons.crumbs.score(species)
  }

  claim if old @commons.crumbs.pieces.size >= 700 {
    @commons.crumbs.fallen == old @commons.crumbs.fallen
  }

  claim keeps_last_drop(old @commons.crumbs, @commons.crumbs)

  @commons.tick += 1
  if @commons.tick % ticks_per_weather == 0 {
    @commons.ground.weather(
      @day(),
      @parasol.shade_center(@day()),
      day.tick_seconds * ticks_per_weather,
    )
  }

  @cake.roll(edit @commons.crumbs, @commons.tick)
  @step_ants()
  if @commons.tick % day.ticks_per_second == 0 and @weight_in_square() < lean_weight {
    @send_cake()
  }
}

fn World.step_ants(edit self) {
  claim keeps_last_drop(old @commons.crumbs, @commons.crumbs)

  crowd = @nests.flat_map(nest => nest.presences())
  for edit nest in @nests { nest.step(crowd, edit @commons) }
  if @commons.tick % day.ticks_per_second == 0 {
    @holders.update(@nests, edit @commons)
    @commons.news.forget(@commons.tick)
  }
}
