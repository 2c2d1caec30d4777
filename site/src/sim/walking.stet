// How an ant finds her way. She knows the direction of her goal, and feels the ground just ahead.
import math { tau }
import shading { Vec2, direction, sin, smoothstep }
import ../rules/crumbs { Piece }
import ./ant { Ant }
import ./commons { Commons }
import ./day
import ./ground { Ground, Patch }
import ./heat
import ./portions
import ./square

const feeler_length: F32 = 1.7
const feelers: [Vec2; 4] = [direction(-1), direction(-0.4), direction(0.4), direction(1)]

// `pace` is the share of her full speed that she goes at.
pub fn walk(edit ant: Ant, goal: Vec2, pace: F32, edit commons: Commons) {
  distance = ant.distance_to(goal)
  way = if distance < 3 {
    (goal - ant.at).normalize_or_zero()
  } else {
    best_way(ant, goal, commons.ground)
  }

  // She hangs back from an ant in front and hurries from one behind, which keeps a column in file.
  spacing = 1 + ant.jostle.dot(ant.heading) * 0.3
  step = min(stride_length(ant, commons.ground) * pace * spacing, distance)

  // She turns more sharply at the end, or she would circle her goal.
  turn(
    edit ant,
    way + ant.jostle * 0.3 + commons.dice.within(0.45),
    if distance < 3 { 0.9 } else { step * 1.5 },
  )
  shift(edit ant, ant.heading * step, edit commons)
}

// How far she goes in a tick, at her usual pace. Each ant's differs a little, so columns spread
// out.
fn stride_length(ant: Ant, ground: Ground) -> F32 {
  ant.species.speed * (1 + ant.grip.x * 0.1) * heat.vigor(ant.species, ground.at(ant.at).heat)
    * day.tick_seconds
}

// She runs straight, whatever is underfoot.
pub fn dash(edit ant: Ant, way: Vec2, pace: F32, edit commons: Commons) {
  turn(edit ant, way.normalize_or_zero() + commons.dice.within(0.5), 0.8)
  shift(edit ant, ant.heading * (stride_length(ant, commons.ground) * pace), edit commons)
}

// Moves her, whichever way she's facing.
pub fn shift(edit ant: Ant, step: Vec2, edit commons: Commons) {
  ant.at = square.keep_inside(ant.at + step, 1)
  move_legs(edit ant, step.length())
  commons.ground.stain(ant.at, ant.species, step.length() * stain_per_centimeter(ant))
}

// A road is made by ants who have found something. The others leave hardly a trace.
fn stain_per_centimeter(ant: Ant) -> F32 {
  has_purpose = ant.errand is :carrying(_) | :summoning(_) | :marching(_, _)
  ant.habits().length * (if has_purpose and not ant.is_retreating() { 0.065 } else { 0.007 })
}

// She sidles around to her own place at the edge of a piece, faces it and tugs.
pub fn hold_on(edit ant: Ant, piece: Piece) {
  outward = (ant.at - piece.at).normalize() else ant.grip
  reach = portions.radius(piece.weight) * 0.9
    + ant.habits().length * (0.36 + sin(F32(ant.ticks) * 0.25) * 0.04)
  place = piece.at + outward.mix(ant.grip, 0.25).normalize_or_zero() * reach
  step = min(ant.distance_to(place), ant.species.speed * day.tick_seconds)
  ant.at = square.keep_inside(ant.at + (place - ant.at).normalize_or_zero() * step, 1)
  turn(edit ant, -outward, 0.3)
  move_legs(edit ant, step)
}

fn turn(edit ant: Ant, way: Vec2, amount: F32) {
  ant.heading = (ant.heading + way * amount).normalize() else ant.heading
}

fn move_legs(edit ant: Ant, distance: F32) {
  ant.stride = (ant.stride + distance / ant.habits().length * 7) % F32(tau)
}

fn best_way(ant: Ant, goal: Vec2, ground: Ground) -> Vec2 {
  to_goal = (goal - ant.at).normalize_or_zero()

  // Near her goal she'll cross any ground, since cake may lie in the middle of a cobble. So she
  // will at the square's edge, or a crack that ends there would hold her for good.
  is_at_edge = square.keep_inside(ant.at, 1 + feeler_length) != ant.at
  care = if is_at_edge { 0 } else { smoothstep(4, 10, ant.distance_to(goal)) }
  var best = ant.heading, best_score = score(ant, ant.heading, to_goal, care, ground)
  for feeler in feelers {
    way = ant.heading.rotate(feeler)
    way_score = score(ant, way, to_goal, care, ground)
    if way_score > best_score { (best, best_score) = (way, way_score) }
  }

  best
}

fn score(ant: Ant, way: Vec2, to_goal: Vec2, care: F32, ground: Ground) -> F32 {
  way.dot(to_goal) + appeal(ant, ground.at(ant.at + way * feeler_length)) * care
}

// A scout is looking for something new, so only the others are drawn to their colony's roads.
fn appeal(ant: Ant, patch: Patch) -> F32 {
  road = if ant.is_scout() { 0 } else { patch.stain(ant.species).sqrt() * 0.55 }
  burn = min(heat.excess(ant.species, patch.heat) * 0.1, 0.7)
  road - burn - patch.exposure * ant.habits().crack_love
}
