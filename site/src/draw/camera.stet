// The part of the square that the window shows. Places in the window are in CSS pixels.
import shading { Camera2d, Vec2, clamp, smoothstep, vec2 }
import ../sim/square

const closest_zoom: F32 = 6
pub const following_zoom: F32 = 3.5

// A zoom to glide to, which stands for as far out as the camera goes.
pub const whole_square: F32 = 0

// At a zoom of 1, the square just fits the window. In a tall one, or one with panels down its left
// side, the camera goes farther out, to fit it clear of the pixels that panels take up.
pub type Camera {
  pub readonly window: Vec2 = vec2(1, 1),
  above: F32 = 0,
  below: F32 = 0,
  left: F32 = 0,
  center: Vec2 = square.size / 2,
  pub readonly zoom: F32 = 1,
  scout: Vec2 = square.size / 2,  // Where a followed scout was last seen.
}

pub fn Camera.new() -> Camera { Camera {} }

pub fn Camera.resize(edit self, window: Vec2, above: F32 = 0, below: F32 = 0, left: F32 = 0) {
  was_whole = @zoom < @widest_zoom() * 1.001  // A glide never quite arrives.
  @window = window.max(vec2(1, 1))
  (@above, @below, @left) = if @is_turned() or left > 0 { (above, below, left) } else { (0, 0, 0) }
  @zoom = if was_whole { @widest_zoom() } else { max(@zoom, @widest_zoom()) }
  @look_at(@center)
}

// A tall window shows the square with x and y swapped, so that the square still fills it.
pub fn Camera.is_turned(self) -> Bool { @window.y > @window.x }

pub fn Camera.turn(self, v: Vec2) -> Vec2 {
  if @is_turned() { vec2(v.y, v.x) } else { v }
}

// The centimeters to a pixel at which the square just fits a box of this size.
fn Camera.fitting(self, box: Vec2) -> F32 { (square.size / @turn(box)).max_abs_component() }

fn Camera.widest_zoom(self) -> F32 {
  @fitting(@window) / @fitting((@window - vec2(@left, @above + @below)).max(vec2(1, 1)))
}

fn Camera.centimeters_per_pixel(self) -> F32 { @fitting(@window) / @zoom }

pub fn Camera.view(self) -> Camera2d {
  size = @turn(@window) * @centimeters_per_pixel()
  Camera2d { top_left: @center - size / 2, size }
}

// The place in the square that's drawn at this point of the window.
pub fn Camera.place_under(self, point: Vec2) -> Vec2 {
  @view().top_left + @turn(point) * @centimeters_per_pixel()
}

// Zooms by `scale` about a point of the window, which has just moved by `shift`.
pub fn Camera.drag(edit self, point: Vec2, shift: Vec2, scale: F32) {
  held = @place_under(point - shift)
  @zoom = clamp(@zoom * scale, @widest_zoom(), closest_zoom)
  @look_at(@center + held - @place_under(point))
}

// The share of its way that a glide covers in a frame this long.
pub fn glide_share(seconds: F32) -> F32 { min(seconds * 5, 1) }

// Goes a `share` of the way to a place and a zoom.
pub fn Camera.glide(edit self, place: Vec2, zoom: F32, share: F32) {
  widest = @widest_zoom()
  @zoom = clamp(@zoom + (max(zoom, widest) - @zoom) * share, widest, closest_zoom)
  @look_at(@center.mix(place, share))
}

// Glides to a scout who has just moved by `stride`. It moves by as much first, or it would trail
// farther behind the faster she went.
pub fn Camera.follow(edit self, scout: Vec2, stride: Vec2, zoom: F32, share: F32) {
  @scout = scout
  @center += stride
  @glide(scout, zoom, share)
}

// The closer the camera is, the nearer it may go to an edge, so the square can't be lost. From the
// zoom that following begins with, it may go right up to the scout. That lasts after she's let go,
// so that the picture doesn't jump.
fn Camera.look_at(edit self, place: Vec2) {
  margin = square.size / 2 / (@zoom / @widest_zoom()).powi(2)
  shift = @turn(vec2(-@left, @below - @above)) / 2 * @centimeters_per_pixel()
  (low, high) = (margin + shift, square.size - margin + shift)
  give = smoothstep(following_zoom - 1, following_zoom, @zoom)
  @center = place.max(low.min(low.mix(@scout, give))).min(high.max(high.mix(@scout, give)))
}
