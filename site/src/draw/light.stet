// The light of one moment, and helpers that every shader shares.
import shading { Rgb, Vec2, Vec3, rgb, saturate, smoothstep }
import ../sim/day { Day }

// `shadow` is as in Day, `pixel` is the width of one pixel in centimeters, and `time` is in
// seconds.
pub data Light { sun: Rgb, sky: Rgb, shadow: Vec2, night: F32, pixel: F32, time: F32 }

pub fn Light.new(today: Day, pixel: F32, time: F32) -> Light {
  elevation = today.elevation()
  night = smoothstep(0.3, -0.1, elevation)
  noon = smoothstep(0.25, 0.95, elevation)
  sun = rgb(1.25, 0.58, 0.25).mix(rgb(1.05, 0.92, 0.7), noon) * (1 - night)
  sky = rgb(0.36, 0.34, 0.5).mix(rgb(0.38, 0.45, 0.6), noon).mix(rgb(0.13, 0.2, 0.46), night)
  Light { sun, sky, shadow: today.shadow(), night, pixel, time }
}

// What falls on something tall, which is above any shade and near to the lanterns.
pub fn Light.overhead(self) -> Rgb { @sun + @sky + rgb(0.5, 0.3, 0.12) * @night }

// How much of a pixel is covered by a shape whose edge is this far away. Inside, it's negative.
pub fn Light.coverage(self, distance: F32) -> F32 { saturate(0.5 - distance / @pixel) }

// How bright a surface is, next to level ground. `slope` points downhill, and is as long as it's
// steep.
pub fn Light.relief(self, slope: Vec2) -> F32 {
  toward_sun = Vec3.of(@shadow * -1, 0.9).normalize_or_zero()
  0.35 + 0.65 * max(Vec3.of(slope, 1).normalize_or_zero().dot(toward_sun), 0) / toward_sun.z
}
