// What the scoreboard says about the world.
import ../rules/species { Species }
import ../sim/world { World }

// `ground` is the colony's percentage of all the ground that's held.
pub data Standing { key species: Species, score: Int, ground: Int, ants_out: Int }

pub data Standings {
  colonies: List<Standing> = [],
  weight_in_square: Int = 0,
  clock: Text = "",
  stone_heat: Int = 0,
}

pub fn Standings.of(world: World) -> Standings {
  held = Species.all.map(species => world.commons.ground.patches_held_by(species))
  colonies = world.nests.map(nest => Standing {
    species: nest.species(),
    score: world.commons.crumbs.score(nest.species()),
    ground: held[Int(nest.species())] * 100 / max(held.sum(), 1),
    ants_out: nest.ants.count(ant => ant.is_out()),
  })

  Standings {
    colonies,
    weight_in_square: world.weight_in_square(),
    clock: clock(world.day().hour),
    stone_heat: world.day().temperature(1).round().to_int_clamped(),
  }
}

// The time of day, to the ten minutes.
fn clock(hour: F32) -> Text {
  tens = (hour * 6).to_int_clamped()
  "{(tens / 6).zero_pad(2)}:{tens % 6}0"
}

pub fn milligrams(weight: Int) -> Text { "{weight.with_commas()} mg" }

pub table name(species: Species) -> Str {
  :quick  => "Quick ants"
  :strong => "Strong ants"
  :sun    => "Sun ants"
}
