// Random numbers in the forms that the world needs. A seed repeats them.
import math { tau }
import random
import shading { Vec2, direction, mix }

pub type Dice { rng: random.Rng }

pub fn Dice.new(seed: Int) -> Dice { Dice { rng: random.new(seed) } }

pub fn Dice.between(edit self, low: F32, high: F32) -> F32 { mix(low, high, @rng.float32_pair().0) }

pub fn Dice.whole(edit self, low: Int, high: Int) -> Int { @rng.between(low, high) }

pub fn Dice.chance(edit self, probability: F32) -> Bool { @between(0, 1) < probability }

// A place in a circle around the origin.
pub fn Dice.within(edit self, radius: F32) -> Vec2 {
  (angle, reach) = @rng.float32_pair()
  direction(angle * tau) * (reach.sqrt() * radius)
}
