// The three kinds of ant. Each has one colony in the square.
import shading { Vec2, vec2 }

// `lift` is the milligrams that one ant can carry, and `might` is what she counts for in a
// standoff. `party` is the most ants that a scout's call brings out, and `nerve` is how many
// setbacks their colony will stand. `speed` is in centimeters a second. Ground that's hotter than
// `tolerance`, in °C, wears her out.
pub table Species | lift: Size | might: Size | party: Size | nerve: Size | speed: F32
    | tolerance: F32 {
  quick  | 10 | 1 | 24 | 6 | 13 | 46
  strong | 60 | 6 | 16 | 8 | 6  | 39
  sun    | 30 | 2 | 10 | 5 | 10 | 65
}

// A piece counts as home once it's this near to the middle of a nest.
pub const doorstep: F32 = 1.5

pub fn Species.nest(self) -> Vec2 {
  match self {
    :quick => vec2(38, 68)
    :strong => vec2(134, 70)
    :sun => vec2(92, 25)
  }
}

pub fn Species.is_home(self, at: Vec2) -> Bool { (at - @nest()).length() <= doorstep }
