// Marks that show what the ants have decided: ripples for news, and a badge over an ant in trouble.
import shading { Quad, Rgb, Rgba, Vec2, abs, mix, rgb, sin, smoothstep, vec2, white }
import ../sim/ant { Ant }
import ../sim/news { Event }
import ../sim/portions
import ./colors
import ./light { Light }

const ripple_ticks = 60

pub data Ripple { at: Vec2, radius: F32, opacity: F32, color: Rgb }

// A ripple spreads from a piece that a colony wants, and closes in on one that it gives up.
pub fn ripple(event: Event, tick: Int) -> Ripple? {
  if tick - event.tick >= ripple_ticks { return none }
  age = F32(tick - event.tick) / ripple_ticks
  spread = if event.deed is :withdraws(_) { 1 - age } else { age * (2 - age) }
  size = portions.radius(event.weight)
  Ripple {
    at: event.at,
    radius: size + spread * (size + (if event.deed == :summons { 1 } else { 5 })),
    opacity: smoothstep(1, 0.4, age) * smoothstep(0, 0.1, age),
    color: colors.stain(event.species) * 1.5,
  }
}

// The ring around the ant that the viewer is following, inside which she senses other ants.
pub fn halo(ant: Ant) -> Ripple {
  Ripple { at: ant.at, radius: ant.habits().wariness, opacity: 0.3, color: white }
}

pub fn Ripple.quad(self) -> Quad { Quad.square(@at, @radius + 1) }

pub fn Ripple.color_at(self, at: Vec2, light: Light) -> Rgba {
  from_line = abs((at - @at).length() - @radius)
  @color.mix(white * 1.5, light.coverage(from_line - 0.05) * 0.7)
    .with_alpha(light.coverage(from_line - 0.2) * @opacity)
}

// An exclamation mark for an ant who's retreating, or wisps of heat for one who's feverish.
pub data Badge { at: Vec2, radius: F32, is_heat: Bool, is_turned: Bool }

// `is_turned` is the camera's, so that the badge is upright in the window.
pub fn badge(ant: Ant, is_turned: Bool) -> Badge? {
  if not ant.is_out() or not (ant.is_retreating() or ant.fever > 0.9) { return none }
  up = if is_turned { vec2(-1, 0) } else { vec2(0, -1) }
  radius = if ant.is_retreating() {
    F32(min(ant.fright, 8)) / 8
  } else {
    smoothstep(0.89, 0.93, ant.fever)
  }

  Badge {
    at: ant.at + up * (ant.habits().length * 0.4 + 0.8),
    radius: radius * 0.7,
    is_heat: not ant.is_retreating(),
    is_turned,
  }
}

pub fn Badge.quad(self) -> Quad {
  (x, y) = (vec2(@radius * 1.2, 0), vec2(0, @radius * 1.2))
  if @is_turned {
    Quad { center: @at, across: y, down: x }
  } else {
    Quad { center: @at, across: x, down: y }
  }
}

pub fn Badge.color_at(self, uv: Vec2, light: Light) -> Rgba {
  local = (uv - 0.5) * 2.4
  bar = vec2(local.x, max(abs(local.y + 0.22) - 0.3, 0)).length() - 0.15
  exclamation = min(bar, (local - vec2(0, 0.52)).length() - 0.16)
  wisps =
    vec2(abs(local.x + sin(local.y * 6) * 0.12) - 0.28, max(abs(local.y) - 0.5, 0)).length() - 0.11
  (paper, ink) = if @is_heat {
    (rgb(1.6, 0.3, 0.03), white * 2)
  } else {
    (white * 2, rgb(0.03, 0.02, 0.02))
  }

  glyph = if @is_heat { wisps } else { exclamation }
  paper.mix(ink, light.coverage(glyph * @radius))
    .with_alpha(light.coverage((local.length() - 1) * @radius) * 0.85)
}
