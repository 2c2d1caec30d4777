// One ant, and what she's busy with.
import shading { Vec2, direction, vec2 }
import ../rules/colony { Setback }
import ../rules/crumbs { PieceId }
import ../rules/judgment { Odds }
import ../rules/species { Species }
import ./habits { Habits }

pub type Errand =
  | resting
  | scouting(toward: Vec2)
  | approaching(PieceId)
  | carrying(PieceId)
  | summoning(PieceId)
  | marching(PieceId, toward: Vec2)
  | gnawing(PieceId)
  | hauling(PieceId)
  | warning(PieceId, Setback)
  | returning

pub data Ant {
  species: Species,
  at: Vec2,
  heading: Vec2 = vec2(1, 0),  // This has a length of 1.
  errand: Errand = :resting,
  ticks: Int = 0,  // These count from the start of her errand.
  stride: F32 = 0,  // The angle that her legs have reached in their cycle.
  last_find: Vec2? = none,  // She goes back there to look for more.
  grip: Vec2 = vec2(1, 0),  // Her side of a large piece, so that a party surrounds it.
  odds: Odds = Odds { side: 0, rivals: 0 },  // What she last sensed.
  jostle: Vec2 = Vec2.zero(),  // The way that her neighbors are nudging her.
  fever: F32 = 0,  // This rises from 0 to 1 on hot ground.
  fright: Int = 0,  // The ticks for which she'll go on retreating.
  escape: Vec2 = vec2(1, 0),  // The way that she retreats.
  alarm: Odds = Odds { side: 0, rivals: 0 },  // The odds by which she was last outmatched.
} where fright <= 0 or alarm.rivals > alarm.side

pub fn Ant.new(species: Species, number: Int) -> Ant {
  grip = direction(F32(number) * 2.4)
  Ant { species, at: species.nest(), heading: grip, grip }
}

pub fn Ant.habits(self) -> Habits { habits.of(@species) }

pub fn Ant.is_out(self) -> Bool { @errand != :resting }

pub fn Ant.is_retreating(self) -> Bool { @fright > 0 }

pub fn Ant.is_scout(self) -> Bool { @errand is :scouting(_) | :approaching(_) }

pub spec fn Ant.is_at_food(self) -> Bool { @errand is :approaching(_) | :gnawing(_) | :hauling(_) }

// The piece that she was recruited for, if she's on her way to it or working at it.
pub fn Ant.raid(self) -> PieceId? {
  match @errand {
    :marching(id, _) | :gnawing(id) | :hauling(id) => id
    else => none
  }
}

pub fn Ant.is_holding(self, id: PieceId) -> Bool {
  @errand == :gnawing(id) or @errand == :hauling(id)
}

pub fn Ant.distance_to(self, place: Vec2) -> F32 { (place - @at).length() }

pub fn Ant.begin(edit self, errand: Errand) { (@errand, @ticks) = (errand, 0) }

pub fn Ant.set_out(edit self, errand: Errand) {
  @begin(errand)
  (@heading, @last_find) = (-@heading, none)
}

// She's safe in the nest, and forgets whatever she sensed outside.
pub fn Ant.go_in(edit self) {
  @begin(:resting)
  (@fright, @odds) = (0, Odds { side: 0, rivals: 0 })
}
