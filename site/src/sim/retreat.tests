import shading { vec2 }
import ../rules/species { Species }

test "an outmatched ant runs from her rivals, even if they're between her and home" {
  var commons = Commons(1)
  danger = Species.quick.nest() + vec2(20, 0)
  var ant = Ant {
    species: :quick,
    at: danger + vec2(4, 0),
    heading: vec2(-1, 0.1),
    errand: :returning,
  }

  weigh_up(edit ant, Odds { side: 5, rivals: 6 }, danger)
  while ant.is_retreating() { flee(edit ant, edit commons) }
  expect ant.distance_to(danger) > 8
}

// Her errand once she has been outmatched, this far from piece 7.
fn errand_after_fright(errand: Errand, distance: F32) -> Errand {
  var ant = Ant { species: :quick, at: piece_at - vec2(distance, 0), errand }
  weigh_up(edit ant, Odds { side: 1, rivals: 6 }, piece_at)
  ant.errand
}

const piece_at = vec2(80, 50)

test errand_after_fright {
  :approaching(7), 1           => :returning
  :gnawing(7), 1               => :warning(7, :rivals(6))
  :hauling(7), 1               => :warning(7, :rivals(6))
  :marching(7, piece_at), 13.9 => :warning(7, :rivals(6))
  :marching(7, piece_at), 14   => :marching(7, piece_at)
  :carrying(7), 1              => :carrying(7)
  :summoning(7), 1             => :summoning(7)
  :warning(7, :heat), 1        => :warning(7, :heat)
}
