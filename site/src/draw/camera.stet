// The part of the square that the window shows. Places in the window are in CSS pixels.
import shading { Camera2d, Vec2, vec2 }
import ../sim/square

pub type Camera { window: Vec2 = vec2(1, 1) }

pub fn Camera.new() -> Camera { Camera {} }

pub fn Camera.resize(edit self, window: Vec2) { @window = window.max(vec2(1, 1)) }

// A tall window shows the square with x and y swapped, so that the square still fills it.
pub fn Camera.is_turned(self) -> Bool { @window.y > @window.x }

pub fn Camera.turn(self, v: Vec2) -> Vec2 {
  if @is_turned() { vec2(v.y, v.x) } else { v }
}

fn Camera.centimeters_per_pixel(self) -> F32 { (square.size / @turn(@window)).max_abs_component() }

pub fn Camera.view(self) -> Camera2d {
  size = @turn(@window) * @centimeters_per_pixel()
  Camera2d { top_left: (square.size - size) / 2, size }
}

// The place in the square that's drawn at this point of the window.
pub fn Camera.place_under(self, point: Vec2) -> Vec2 {
  @view().top_left + @turn(point) * @centimeters_per_pixel()
}
