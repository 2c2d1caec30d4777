// Follows one ant, and says what she's thinking.
import shading { Vec2 }
import ../rules/species { Species }
import ../sim/ant { Ant }
import ../sim/world { World }
import ./standings
import ./thoughts

pub var species: Species? = none

// How far she has moved since the last frame. It's zero if another ant was followed then.
pub var stride = Vec2.zero()

// Her place in her nest's list, once she has been chosen.
var number: Int? = none
var place = Vec2.zero()
var thought = ""
var odds = ""

pub fn start(chosen: Species) { (@species, @number) = (chosen, none) }

pub fn stop() { @species = none }

// Returns her as she is now. When she goes into the nest, one of her colony's scouts takes her
// place.
pub fn update(world: World) -> Ant? {
  ants = world.nests[Int(try @species)].ants
  last_number = @number
  if @number is none or not ants[@number else 0].is_out() {
    @number = ants.find_where(ant => ant.is_scout()) else @number
  }

  ant = ants[@number else 0]
  is_same_ant = last_number is not none and last_number == @number
  (@stride, @place) = (if is_same_ant { ant.at - @place } else { Vec2.zero() }, ant.at)
  (@thought, @odds) = (thoughts.describe(ant, world.commons.crumbs), thoughts.odds(ant))
  ant
}

pub view Caption() {
  followed = @species else return

  <section class="panel caption {followed.name}" aria-label="The ant that you're following">
    <p class="thought">{@thought}</p>
    <small class="odds">{@odds}</small>
    <div class="segmented" role="group" aria-label="Whose scout to follow">
      for choice in Species.all {
        <button class="small" aria-pressed={choice == followed} on.click={start(choice)}>
          {standings.name(choice)}
        </button>
      }
    </div>
  </section>
}
