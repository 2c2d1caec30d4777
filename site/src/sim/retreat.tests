import shading { vec2 }
import ../rules/species { Species }

test "an outmatched ant runs from her rivals, even if they're between her and home" {
  var commons = Commons(1)
  danger = Species.quick.nest() + vec2(20, 0)
  var ant = Ant {
    species: :quick,
    at: danger + vec2(4, 0),
    heading: vec2(-1, 0.1),
    errand: :returning,
  }

  weigh_up(edit ant, Odds { side: 5, rivals: 6 }, danger)
  while ant.is_retreating() { flee(edit ant, edit commons) }
  expect ant.distance_to(danger) > 8
}
