import shading { Vec2, vec2 }
import ../rules/crumbs { Piece }

const noon = 7 * day.ticks_per_day / 24

// The quarter seconds that a laden ant lasts on a cobble at noon, up to 80, and whether she keeps
// her load.
fn stand_at_noon(species: Species) -> (Int, Bool) {
  var commons = Commons(1, tick: noon)
  places = List.filled_by(40, k => vec2(F32(k) + 60.5, 50.5))
  at = places.max_by(place => commons.ground.at(place).heat) else panic("no places")
  load = commons.crumbs.drop(Piece { weight: 5, at, is_carried: true })
  var ant = Ant { species, at, errand: :carrying(load) }, ticks = 0
  while ant.errand != :returning and ticks < 20 * day.ticks_per_second {
    feel(edit ant, edit commons)
    ticks += 1
  }

  (ticks / (day.ticks_per_second / 4), commons.crumbs.pieces.get(load)?.is_carried == true)
}

test "hot stone stops a strong ant first, then a quick one, and never a sun ant" {
  (strong, quick, sun) = (stand_at_noon(:strong), stand_at_noon(:quick), stand_at_noon(:sun))
  expect 0 < strong.0 < quick.0 < sun.0 == 80
  expect (strong.1, quick.1, sun.1) == (false, false, true)
}

test "sun ants come out at noon, when the others hold back" {
  expect Species.all.map(species => scouts_wanted(species, Day { hour: 6 })) == [40, 9, 4]
  expect Species.all.map(species => scouts_wanted(species, Day { hour: 13 })) == [12, 3, 44]
}
