// Time, which is counted in ticks, and the sun's path over the square.
import math { pi }
import shading { Vec2, cos, sin, smoothstep, vec2 }

pub const ticks_per_second = 60
pub const tick_seconds: F32 = 1.0 / 60.0
pub const ticks_per_day = 300 * ticks_per_second

const opening_hour = 6
const sunrise: F32 = 4
const hours_of_sun: F32 = 18

// The first tick at which the clock says 00:00.
pub const midnight = (24 - opening_hour) * ticks_per_day / 24

// The hour runs from 0 to 24. The sun is highest at 13.
pub data Day { hour: F32 }

pub fn Day.at(tick: Int) -> Day {
  Day { hour: (F32(opening_hour) + 24 * F32(tick % ticks_per_day) / ticks_per_day) % 24 }
}

fn Day.arc(self) -> F32 { (@hour - sunrise) / hours_of_sun * pi }

// This is 1 when the sun is highest, and negative at night.
pub fn Day.elevation(self) -> F32 { sin(@arc()) }

// How hard the sun beats on the stone, from 0 to 1.
pub fn Day.blaze(self) -> F32 { smoothstep(0.76, 1.01, @elevation()).powi(2) }

// The temperature in °C of ground that has this `exposure` to the sun, from 0 to 1.
pub fn Day.temperature(self, exposure: F32) -> F32 {
  elevation = max(@elevation(), 0)
  17 + elevation * 11 + (elevation * 8 + @blaze() * 26) * exposure
}

// From the foot of something that's a centimeter tall to the tip of its shadow.
pub fn Day.shadow(self) -> Vec2 {
  vec2(cos(@arc()) * 1.1, 0.45) * smoothstep(-0.3, 0, @elevation())
}
