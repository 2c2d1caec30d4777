// The sizes in which cake falls.
import shading { Vec2 }
import ../rules/crumbs { Flavor, Piece, Source, Weight }
import ./dice { Dice }
import ./square

pub const falling_ticks = 24

pub table Portion | lightest: Weight | heaviest: Weight {
  speck           | 4                | 10
  crumb           | 11               | 45
  morsel          | 150              | 380
  slice           | 1800             | 2600
}

// A piece that's let go over `at`. If that's outside the square, it lands just inside. One that
// would weigh more than `most` weighs just that.
pub fn Portion.piece(
  self,
  at: Vec2,
  flavor: Flavor,
  source: Source,
  tick: Int,
  edit dice: Dice,
  most: Weight = Int.max_value(),
) -> Piece {
  weight = min(dice.whole(@lightest, @heaviest), most)
  Piece {
    weight,
    at: square.keep_inside(at, radius(weight) + 3),
    flavor,
    source,
    lands_at: tick + falling_ticks + dice.whole(0, 8),
  }
}

// In centimeters. Small pieces are larger than life, so that they can be seen.
pub fn radius(weight: Int) -> F32 { F32(weight).pow(0.4) * 0.25 }
