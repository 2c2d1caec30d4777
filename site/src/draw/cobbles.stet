// The cobbles, and the earth and moss between them.
import shading { Rgb, Vec2, fract, noise, rgb, smoothstep, vec2 }
import ../sim/square { Paving }
import ./light { Light }

pub fn color_at(at: Vec2, paving: Paving, light: Light) -> Rgb {
  grit = noise(at.rotate(vec2(4.1, 3.2))) * 0.6 + noise(at.rotate(vec2(6.3, -10.7))) * 0.4
  stone(at, paving, grit, light)
    .mix(earth(at, paving, grit), light.coverage(paving.depth + (grit - 0.5) * 0.12))
}

fn stone(at: Vec2, paving: Paving, grit: F32, light: Light) -> Rgb {
  // Each cobble has its own piece of the noise, so that no vein runs from one into the next.
  own = at.rotate(vec2(0.8, 0.6)) + paving.variety * 300
  mottle = noise(own * 0.35) * 0.6 + noise(own * 1.1) * 0.4
  tint = rgb(0.26, 0.29, 0.32)
    .mix(rgb(0.35, 0.34, 0.31), paving.variety)
    .mix(rgb(0.35, 0.31, 0.3), smoothstep(0.7, 1, fract(paving.variety * 7)) * 0.7)
  brightness = (0.82 + fract(paving.variety * 23) * 0.3) * (0.68 + mottle * 0.36 + grit * 0.28)

  dents = vec2(mottle - 0.5, noise(own * 0.6 + 9) - 0.5) * 0.25
  dome = paving.outward * (smoothstep(1.3, -0.4, paving.depth).powi(2) * 1.1 + 0.13)
  tint
    * (brightness * light.relief(dome + dents) * (0.78 + 0.22 * smoothstep(0, 1.4, paving.depth)))
}

fn earth(at: Vec2, paving: Paving, grit: F32) -> Rgb {
  moss = smoothstep(0.6, 0.75, noise(at * 0.07 + 5) * 0.6 + noise(at * 0.5) * 0.25 + grit * 0.2)
  shelter = smoothstep(0.1, -0.6, paving.depth)
  rgb(0.19, 0.17, 0.14).mix(rgb(0.11, 0.155, 0.07), moss)
    * ((0.6 + grit * 0.7) * (0.5 + shelter * 0.5))
}
