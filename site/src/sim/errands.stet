// What an ant does next, for each errand that she can be on.
import shading { Vec2, vec2 }
import ../rules/crumbs { Crumbs, PieceId }
import ./ant { Ant }
import ./day
import ./dice { Dice }
import ./ground { Ground }
import ./portions
import ./senses
import ./square
import ./walking { walk }

const scouting_ticks = 30 * day.ticks_per_second
const laden_pace: F32 = 0.8

// Does one tick of her errand.
pub fn pursue(edit ant: Ant, edit crumbs: Crumbs, edit ground: Ground, edit dice: Dice) {
  ant.ticks += 1
  match ant.errand {
    :resting => {}
    :scouting(toward) => scout(edit ant, toward, edit ground, edit dice)
    :approaching(id) => approach(edit ant, id, edit crumbs, edit ground, edit dice)
    :carrying(id) => carry(edit ant, id, edit crumbs, edit ground, edit dice)
    :returning => walk(edit ant, ant.species.nest(), 1, edit ground, edit dice)
  }
}

// Somewhere to look for cake, within a walk of where she is.
pub fn somewhere_near(ant: Ant, edit dice: Dice) -> Vec2 {
  anywhere = vec2(dice.between(4, square.width - 4), dice.between(8, square.height - 8))
  ant.at.mix(anywhere, dice.between(0.3, 1))
}

fn scout(edit ant: Ant, toward: Vec2, edit ground: Ground, edit dice: Dice) {
  walk(edit ant, toward, 1, edit ground, edit dice)
  if ant.distance_to(toward) < 4 { ant.errand = :scouting(somewhere_near(ant, edit dice)) }
  if ant.ticks > scouting_ticks { ant.begin(:returning) }
}

fn approach(edit ant: Ant, id: PieceId, edit crumbs: Crumbs, edit ground: Ground, edit dice: Dice) {
  piece = crumbs.pieces.get(id) else return ant.begin(:scouting(ant.at))
  if piece.is_carried { return ant.begin(:scouting(ant.at)) }
  if not senses.can_touch(ant, piece) { return walk(edit ant, piece.at, 1, edit ground, edit dice) }
  pick_up(edit ant, id, edit crumbs)
}

fn pick_up(edit ant: Ant, id: PieceId, edit crumbs: Crumbs) {
  ant.begin(:carrying(id))
  ant.last_find = ant.at
  crumbs.move(id, jaws(ant, crumbs.weight_of(id)), true)
}

fn carry(edit ant: Ant, id: PieceId, edit crumbs: Crumbs, edit ground: Ground, edit dice: Dice) {
  walk(edit ant, ant.species.nest(), laden_pace, edit ground, edit dice)
  crumbs.move(id, jaws(ant, crumbs.weight_of(id)), true)
  if crumbs.bring_home(id, ant.species) { ant.begin(:returning) }
}

// Where she holds a load. She draws it in as she comes to the nest, so that it can't overshoot.
fn jaws(ant: Ant, weight: Int) -> Vec2 {
  reach = ant.habits().length * 0.42 + portions.radius(weight) * 0.7
  ant.at + ant.heading * min(reach, ant.distance_to(ant.species.nest()))
}
