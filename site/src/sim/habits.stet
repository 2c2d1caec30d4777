// The ways of each species that no rule depends on.
import ../rules/species { Species }

// Ants leave the nest `ticks_apart`. Lengths are in centimeters. `nose` is how far she smells cake,
// `wariness` is how far she senses other ants, and `crack_love` is how much she'd rather walk in a
// crack than over a cobble. `messiness` is her chance of shedding a flake with a bite.
pub data Habits {
  ants: Size,
  scouts: Size,
  ticks_apart: Int,
  length: F32,
  nose: F32,
  wariness: F32,
  crack_love: F32,
  messiness: F32,
}

pub table of(species: Species) -> Habits {
  :quick  => Habits { ants: 130, scouts: 40, ticks_apart: 8, length: 2.3, nose: 7.5, wariness: 5, crack_love: 1.05, messiness: 0.05 }
  :strong => Habits { ants: 48, scouts: 9, ticks_apart: 24, length: 3.4, nose: 4.5, wariness: 5, crack_love: 1.05, messiness: 0.8 }
  :sun    => Habits { ants: 80, scouts: 44, ticks_apart: 8, length: 2.7, nose: 6, wariness: 3.5, crack_love: -0.1, messiness: 0 }
}
