// Everything that happens in the square. None of it needs a GPU.
import shading { Vec2, vec2 }
import ../rules/species { Species }
import ./cake { Cake }
import ./commons { Commons }
import ./day { Day }
import ./holders { Holders }
import ./nest { Nest }
import ./parasol { Parasol }
import ./portions { Portion }

// The page opens when the first cake is most of the way across.
const opening_ticks = 11 * day.ticks_per_second

// The next cake comes by itself once there are fewer milligrams than this to fight over.
const lean_weight = 1500

const ticks_per_weather = 10

pub type Serving = crumbs | morsel | slice

// Something that the viewer does.
pub type Order = serve(Serving, Vec2) | serve_in_shade(Serving) | move_parasol(Vec2) | send_cake

pub type World {
  pub readonly commons: Commons,
  pub readonly cake: Cake,
  pub readonly parasol: Parasol,
  pub readonly nests: List<Nest>,
  holders: Holders = Holders(),
  cakes_sent: Size = 1,
}

pub fn World.new(seed: Int) -> World {
  var commons = Commons(seed)
  cake = Cake(0, edit commons.dice)
  var world = World {
    commons,
    cake,
    parasol: Parasol(vec2(24, 24)),
    nests: Species.all.map(species => Nest(species)),
  }

  for _ in 0..opening_ticks { world.step() }
  world
}

pub fn World.day(self) -> Day { @commons.day() }

// The milligrams of cake that no colony has brought home yet.
pub fn World.weight_in_square(self) -> Int {
  @commons.crumbs.pieces.values().sum(piece => piece.weight)
}

pub fn World.is_full(self) -> Bool { @commons.crumbs.is_full() }

pub fn World.obey(edit self, order: Order) {
  claim every species: Species {
    @commons.crumbs.score(species) == old @commons.crumbs.score(species)
  }

  match order {
    :serve(serving, at) => @serve(serving, at)
    :serve_in_shade(serving) => @serve(serving, @parasol.shade_center(@day()))
    :move_parasol(to) => @parasol = Parasol(to)
    :send_cake => @send_cake()
  }
}

fn World.serve(edit self, serving: Serving, at: Vec2) {
  // As much of the serving falls as there's room for.
  spec before = (old @commons).crumbs.pieces.size
  spec room = max(700 - before, 0)
  claim @commons.crumbs.pieces.size == before + min(if serving == :crumbs { 12 } else { 1 }, room)

  match serving {
    :crumbs => for k in 0..12 {
      invariant @commons.crumbs.pieces.size == before + min(k, room)

      @drop(if k < 8 { :speck } else { :crumb }, at + @commons.dice.within(6))
    }
    :morsel => @drop(:morsel, at)
    :slice => @drop(:slice, at)
  }
}

fn World.drop(edit self, portion: Portion, at: Vec2) {
  if @is_full() { return }
  @commons.crumbs.drop(portion.piece(at, @cake.flavor(), @commons.tick, edit @commons.dice))
}

fn World.send_cake(edit self) {
  if not @cake.is_gone() or @is_full() { return }
  @cake = Cake(@cakes_sent, edit @commons.dice)
  @cakes_sent += 1
}

// Moves the world on by one tick.
pub fn World.step(edit self) {
  claim every species: Species {
    @commons.crumbs.score(species) >= old @commons.crumbs.score(species)
  }

  claim if old @commons.crumbs.pieces.size >= 700 {
    @commons.crumbs.fallen == old @commons.crumbs.fallen
  }

  @commons.tick += 1
  if @commons.tick % ticks_per_weather == 0 {
    @commons.ground.weather(
      @day(),
      @parasol.shade_center(@day()),
      day.tick_seconds * ticks_per_weather,
    )
  }

  @cake.roll(edit @commons.crumbs, @commons.tick)
  @step_ants()
  if @commons.tick % day.ticks_per_second == 0 and @weight_in_square() < lean_weight {
    @send_cake()
  }
}

fn World.step_ants(edit self) {
  crowd = @nests.flat_map(nest => nest.presences())
  for edit nest in @nests { nest.step(crowd, edit @commons) }
  if @commons.tick % day.ticks_per_second == 0 {
    @holders.update(@nests, edit @commons)
    @commons.news.forget(@commons.tick)
  }
}
