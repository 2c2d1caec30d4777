// What the scoreboard says about the world.
import ../rules/species { Species }
import ../sim/day { Day }
import ../sim/game { Wager }
import ../sim/heat
import ../sim/nest { Nest }
import ../sim/world { World }
import ./headlines { Headline }

// `ground` is the colony's percentage of all the ground that's held.
pub data Standing { key species: Species, score: Int, ground: Int, doing: Text }

pub data Standings {
  colonies: List<Standing>,
  weight_in_square: Int,
  clock: Text,
  stone_heat: Int,
  headlines: List<Headline>,
}

pub fn Standings.of(world: World) -> Standings {
  held = Species.all.map(species => world.commons.ground.patches_held_by(species))
  colonies = world.nests.map(nest => Standing {
    species: nest.species(),
    score: world.commons.crumbs.score(nest.species()),
    ground: held[Int(nest.species())] * 100 / max(held.sum(), 1),
    doing: doing(nest, world.day()),
  })

  Standings {
    colonies,
    weight_in_square: world.weight_in_square(),
    clock: clock(world.day().hour),
    stone_heat: world.day().temperature(1).round().to_int_clamped(),
    headlines: headlines.latest(world.commons.news.events),
  }
}

fn doing(nest: Nest, today: Day) -> Text {
  // A colony is never said to be keeping indoors while most of its ants are out.
  claim if result == "Shunning the heat" or result == "Awaiting the sun" {
    nest.ants.count(ant => ant.errand != :resting) * 2 <= nest.ants.size
  }

  raids = Set.of(nest.ants.filter_map(ant => ant.raid())).size
  if raids > 0 { return "Raiding {raids.with_noun("piece", "pieces")}" }
  if nest.ants.count(ant => ant.is_out()) * 2 > nest.ants.size { return "Scouting" }
  if heat.is_too_cold(nest.species(), today) { return "Awaiting the sun" }
  if heat.excess(nest.species(), today.temperature(1)) > 5 {
    "Shunning the heat"
  } else {
    "Scouting"
  }
}

// The time of day, to the ten minutes.
fn clock(hour: F32) -> Text {
  tens = (hour * 6).to_int_clamped()
  "{(tens / 6).zero_pad(2)}:{tens % 6}0"
}

pub fn milligrams(weight: Int) -> Text { "{weight.with_commas()} mg" }

pub fn describe(wager: Wager) -> Text { "Morning {wager.morning} · backing {name(wager.backed)}" }

pub table name(species: Species) -> Str {
  :quick  => "Quick ants"
  :strong => "Strong ants"
  :sun    => "Sun ants"
}
