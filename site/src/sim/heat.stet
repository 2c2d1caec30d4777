// What hot and cold ground do to the ants.
import shading { mix, saturate, smoothstep }
import ../rules/species { Species }
import ./ant { Ant }
import ./commons { Commons }
import ./day { Day }
import ./errands
import ./habits

// An ant gives up once her fever reaches 1. This is how fast each degree too many raises it.
const fever_per_degree_second: F32 = 0.06

// She soon gets over a short dash across hot stone, but once she's home she takes a long rest.
const recovery_outside: F32 = 0.2
const recovery_at_home: F32 = 0.06

// The degrees by which this ground is too hot for a species, or 0 if it isn't.
pub fn excess(species: Species, heat: F32) -> F32 { max(heat - species.tolerance, 0) }

// The share of her usual speed that she can manage. A sun ant needs warm ground to get going.
pub fn vigor(species: Species, heat: F32) -> F32 {
  if species == :sun { mix(0.55, 1.6, smoothstep(24, 58, heat)) } else { 1 }
}

// Sun ants won't join a raid until the cobbles are warm.
pub fn is_too_cold(species: Species, today: Day) -> Bool {
  species == :sun and today.temperature(1) < 27
}

// Sun ants come out as the cobbles heat up, which is when most of the others' scouts stay in.
pub fn scouts_wanted(species: Species, today: Day) -> Int {
  stone = today.temperature(1)
  share = if species == :sun {
    mix(0.1, 1, smoothstep(27, 45, stone))
  } else {
    1 - saturate(excess(species, stone) / 10) * 0.7
  }

  (F32(habits.of(species).scouts) * share).round().to_int_clamped()
}

// Does one tick of warming or cooling. An ant who has had enough drops everything and makes for
// home.
pub fn feel(edit ant: Ant, edit commons: Commons) {
  degrees = if ant.is_out() { excess(ant.species, heat_felt(ant, commons)) } else { 0 }
  recovery = if ant.is_out() { recovery_outside } else { recovery_at_home }
  change = if degrees > 0 { degrees * fever_per_degree_second } else { -recovery }
  ant.fever = saturate(ant.fever + change * day.tick_seconds)
  if ant.fever < 1 { return }

  match ant.errand {
    :scouting(_) | :approaching(_) | :carrying(_) => errands.head_home(edit ant, edit commons)
    :marching(id, _) | :gnawing(id) | :hauling(id) => ant.begin(:warning(id, :heat))
    else => {}
  }
}

// An ant who's working at a piece leans over the ground that it lies on, so she feels some of that
// too.
fn heat_felt(ant: Ant, commons: Commons) -> F32 {
  underfoot = commons.ground.at(ant.at).heat
  id = ant.raid() else return underfoot
  if not ant.is_holding(id) { return underfoot }
  piece = commons.crumbs.pieces.get(id) else return underfoot
  mix(underfoot, commons.ground.at(piece.at).heat, 0.5)
}
