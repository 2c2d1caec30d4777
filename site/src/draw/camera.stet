// The part of the square that the window shows. Places in the window are in CSS pixels.
import shading { Camera2d, Vec2, clamp, vec2 }
import ../sim/square

const closest_zoom: F32 = 6

// At a zoom of 1, the whole square just fits.
pub type Camera {
  pub readonly window: Vec2 = vec2(1, 1),
  center: Vec2 = square.size / 2,
  pub readonly zoom: F32 = 1,
}

pub fn Camera.new() -> Camera { Camera {} }

pub fn Camera.resize(edit self, window: Vec2) {
  @window = window.max(vec2(1, 1))
  @look_at(@center)
}

// A tall window shows the square with x and y swapped, so that the square still fills it.
pub fn Camera.is_turned(self) -> Bool { @window.y > @window.x }

pub fn Camera.turn(self, v: Vec2) -> Vec2 {
  if @is_turned() { vec2(v.y, v.x) } else { v }
}

fn Camera.centimeters_per_pixel(self) -> F32 {
  (square.size / @turn(@window)).max_abs_component() / @zoom
}

pub fn Camera.view(self) -> Camera2d {
  size = @turn(@window) * @centimeters_per_pixel()
  Camera2d { top_left: @center - size / 2, size }
}

// The place in the square that's drawn at this point of the window.
pub fn Camera.place_under(self, point: Vec2) -> Vec2 {
  @view().top_left + @turn(point) * @centimeters_per_pixel()
}

// Zooms by `scale` about a point of the window, which has just moved by `shift`.
pub fn Camera.drag(edit self, point: Vec2, shift: Vec2, scale: F32) {
  held = @place_under(point - shift)
  @zoom = clamp(@zoom * scale, 1, closest_zoom)
  @look_at(@center + held - @place_under(point))
}

// Goes a `share` of the way to a place and a zoom.
pub fn Camera.glide(edit self, place: Vec2, zoom: F32, share: F32) {
  @zoom = clamp(@zoom + (zoom - @zoom) * share, 1, closest_zoom)
  @look_at(@center.mix(place, share))
}

// The closer the camera is, the nearer it may go to an edge, so the square can't be lost.
fn Camera.look_at(edit self, place: Vec2) {
  margin = square.size / 2 / @zoom.powi(2)
  @center = place.max(margin).min(square.size - margin)
}
