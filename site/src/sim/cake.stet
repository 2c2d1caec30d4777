// A wedding cake on a trolley, which rattles across the square and sheds pieces as it goes.
import shading { Vec2, mix, sin, vec2 }
import ../rules/crumbs { Crumbs, Flavor }
import ./day
import ./dice { Dice }
import ./portions { Portion }
import ./square

pub const crossing_ticks = 16 * day.ticks_per_second

// The trolley starts and ends this far outside the square, where it can't be seen.
const run_up: F32 = 42

// `number` counts the cakes that came before this one. `sway` chooses its winding route.
pub type Cake { number: Size, sway: F32, dice: Dice, ticks: Size = 0 }

pub fn Cake.new(number: Size, edit dice: Dice) -> Cake {
  Cake { number, sway: dice.between(0, 6), dice: Dice(dice.whole(0, 1_000_000)) }
}

pub fn Cake.flavor(self) -> Flavor { Flavor.all[@number % Flavor.all.size] }

pub fn Cake.is_gone(self) -> Bool { @ticks >= crossing_ticks }

pub fn Cake.at(self) -> Vec2 { @place_after(@ticks) }

pub fn Cake.heading(self) -> Vec2 { (@place_after(@ticks + 1) - @at()).normalize_or_zero() }

// Cakes come from the left and from the right by turns.
fn Cake.place_after(self, ticks: Int) -> Vec2 {
  progress = F32(ticks) / crossing_ticks
  x = mix(-run_up, square.width + run_up, if @number % 2 == 0 { progress } else { 1 - progress })
  vec2(x, 48 + sin(x * 0.045 + @sway) * 7)
}

pub fn Cake.roll(edit self, edit crumbs: Crumbs, tick: Int) {
  // What it sheds is never part of a drop of the viewer's.
  claim every id, piece in crumbs.pieces {
    (old crumbs).pieces.has(id) or piece.source == :passing_cake
  }

  if @is_gone() { return }
  @ticks += 1
  if crumbs.is_full() { return }
  portion = shed_after(@ticks) else return
  at = @at() - @heading() * 14 + @dice.within(10)
  if 3 < at.x < square.width - 3 {
    crumbs.drop(portion.piece(at, @flavor(), :passing_cake, tick, edit @dice))
  }
}

// Small pieces fall all the way, and large ones at the worst jolts.
fn shed_after(ticks: Int) -> Portion? {
  if ticks % 210 == 120 { return :slice }
  if ticks % 110 == 35 { return :morsel }
  if ticks % 27 == 0 { return :crumb }
  if ticks % 7 == 0 { :speck } else { none }
}
