// A colony's ants, who come home to rest and are sent out again.
import ../rules/crumbs { Crumbs }
import ../rules/species { Species }
import ./ant { Ant }
import ./dice { Dice }
import ./errands
import ./ground { Ground }
import ./habits
import ./senses

// Each ant sniffs the air once in this many ticks, and they take turns.
const ticks_per_sniff = 6
const ticks_per_departure = 7
const shortest_rest = 30

pub type Nest { pub readonly species: Species, pub readonly ants: List<Ant> }

pub fn Nest.new(species: Species) -> Nest {
  Nest { species, ants: List.filled(habits.of(species).ants, Ant(species)) }
}

pub fn Nest.step(edit self, edit crumbs: Crumbs, edit ground: Ground, tick: Int, edit dice: Dice) {
  for index, edit ant in @ants {
    if (tick + index) % ticks_per_sniff == 0 and ant.errand is :scouting(_) {
      if senses.smell(ant, crumbs, tick) is some(id) { ant.begin(:approaching(id)) }
    }

    errands.pursue(edit ant, edit crumbs, edit ground, edit dice)
    if ant.errand == :returning and @species.is_home(ant.at) { ant.begin(:resting) }
  }

  if tick % ticks_per_departure == 0 { @send_one_out(edit dice) }
}

fn Nest.send_one_out(edit self, edit dice: Dice) {
  if @ants.count(ant => ant.is_scout()) >= habits.of(@species).scouts { return }
  index = @ants.find_where(ant => not ant.is_out() and ant.ticks >= shortest_rest) else return
  edit ant = @ants[index]
  ant.begin(:scouting(ant.last_find.take() else errands.somewhere_near(ant, edit dice)))
  ant.heading = -ant.heading
}
