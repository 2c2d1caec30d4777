// Steers the camera, as the viewer asks or after the scout that's followed.
import shading { Vec2, vec2 }
import extra/gestures { Motion }
import ../draw/camera { Camera, following_zoom, glide_share, whole_square }
import ../sim/square
import ./following
import ./margins { Margins }

const zoom_per_key: F32 = 1.35

pub var camera = Camera()

// The zoom that the camera is gliding to, until the viewer takes it in hand.
var wanted_zoom: F32? = none

// This zooms out if `steps` is negative.
pub fn zoom(steps: Int) { zoom_by(zoom_per_key.pow(F32(steps))) }

// This zooms about the middle of the window.
pub fn zoom_by(scale: F32) { drag(@camera.window / 2, Vec2.zero(), scale) }

// x and y are steps across and down, and each is a tenth of the window's shorter side.
pub fn look(x: Int, y: Int) {
  following.stop()
  step = min(@camera.window.x, @camera.window.y) / 10
  drag(@camera.window / 2, vec2(F32(x), F32(y)) * -step, 1)
}

pub fn move(motion: Motion) {
  drag(vec2(F32(motion.x), F32(motion.y)), vec2(F32(motion.dx), F32(motion.dy)), F32(motion.scale))
}

fn drag(point: Vec2, shift: Vec2, scale: F32) {
  @wanted_zoom = none
  @camera.drag(point, shift, scale)
}

pub fn toggle_following() {
  if following.species is not none { return show_all() }
  following.start(:quick)
  @wanted_zoom = following_zoom
}

pub fn show_all() {
  following.stop()
  @wanted_zoom = whole_square
}

pub fn start_over() {
  show_all()
  @camera.glide(square.size / 2, whole_square, 1)
}

// ## For the loop

pub fn aim(window: Vec2, margins: Margins, followed: Vec2?, seconds: F32) {
  @camera.resize(window, above: margins.above, below: margins.below, left: margins.left)
  (zoom, share) = (@wanted_zoom else @camera.zoom, glide_share(seconds))
  if followed is some(scout) {
    @camera.follow(scout, following.stride, zoom, share)
  } else {
    @camera.glide(@camera.place_under(window / 2), zoom, share)
  }
}
