// Two rows of lanterns, which hang over the square and come on at dusk.
import math
import shading { Quad, Rgb, Rgba, Vec2, exp, rgb, sin, smoothstep, vec2 }
import ./light { Light }

const per_string = 9
const spacing: F32 = 24
const pool_radius: F32 = 36

pub data Lantern { at: Vec2, color: Rgb }

pub fn all(light: Light) -> List<Lantern> {
  List.filled_by(2 * per_string, number => {
    (string, along) = (F32(number / per_string), F32(number % per_string))
    x = along * spacing - 14 + string * spacing / 2

    // The strings sag, and swing in the breeze. A day holds a whole number of swings.
    sag = sin(x / 56) * 9
    swing = sin(light.time * F32(math.tau) / 5 + along * 0.7 + string * 2) * 0.9
    warmth = rgb(1, 0.6, 0.24).mix(rgb(1, 0.5, 0.42), F32(number % 3) / 2)
    Lantern { at: vec2(x, 27 + string * 36 + sag + swing), color: warmth * light.night }
  })
}

// ## The pool of light on the ground

pub fn Lantern.pool_quad(self) -> Quad { Quad.square(@at + vec2(0, 4), pool_radius) }

pub fn Lantern.pool_at(self, at: Vec2) -> Rgba {
  distance = (at - @at - vec2(0, 4)).length()
  (@color * (1.0 / (1 + distance * distance / 150) * smoothstep(pool_radius, 8, distance))).opaque()
}

// ## The lantern itself, which is too near to be in focus

pub fn Lantern.quad(self) -> Quad { Quad.square(@at, 7) }

pub fn Lantern.glow_at(self, at: Vec2) -> Rgba {
  distance = (at - @at).length()
  halo = exp(distance * -0.7) * smoothstep(7, 4, distance)
  (@color * (smoothstep(1.3, 0.9, distance) * 2.5 + halo * 1.1)).opaque()
}
