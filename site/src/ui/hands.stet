// Turns the pointer and the keys into orders for the world, and moves of the camera.
import browser
import shading { Vec2, vec2 }
import extra/gestures { Motion }
import ../draw/camera { Camera, following_zoom, glide_share, whole_square }
import ../sim/parasol
import ../sim/square
import ../sim/world { Order, Serving }
import ./following
import ./play
import ./shields { is_shielded }

const zoom_per_key: F32 = 1.35

pub var serving = Serving.morsel
pub var camera = Camera()
pub var is_over_parasol = false
pub var has_dropped_cake = false
pub var has_moved_parasol = false

var orders: List<Order> = []
var pointers = gestures.Pointers()
var parasol_at = parasol.opening_place

// While the parasol is held, this is the way from the pointer to its middle.
var grip: Vec2? = none

// Whether a second finger has touched since the first one did, even if it has lifted again.
var is_pinch = false

// Whether the latest press on the canvas was where a tap drops nothing.
var was_shielded = false

// The zoom that the camera is gliding to, until the viewer takes it in hand.
var wanted_zoom: F32? = none

// ## For the loop

pub fn take_orders() -> List<Order> { replace(edit @orders, []) }

pub fn see_parasol(at: Vec2) { @parasol_at = at }

pub fn aim_camera(window: Vec2, above: F32, below: F32, left: F32, followed: Vec2?, seconds: F32) {
  @camera.resize(window, above: above, below: below, left: left)
  (zoom, share) = (@wanted_zoom else @camera.zoom, glide_share(seconds))
  if followed is some(scout) {
    @camera.follow(scout, following.stride, zoom, share)
  } else {
    @camera.glide(@camera.place_under(window / 2), zoom, share)
  }
}

// ## For the buttons and keys

pub fn choose(chosen: Serving) { @serving = chosen }

pub fn send_cake() { @orders.push(:send_cake) }

pub fn drop_in_shade() { drop_cake(:serve_in_shade(@serving)) }

pub fn take_back() { @orders.push(:take_back) }

// x and y are steps across and down the window.
pub fn nudge_parasol(x: Int, y: Int) {
  move_parasol(@parasol_at + @camera.turn(vec2(F32(x), F32(y))) * 4)
}

// This zooms out if `steps` is negative.
pub fn zoom(steps: Int) { zoom_by(zoom_per_key.pow(F32(steps))) }

// x and y are steps across and down, and each is a tenth of the window's shorter side.
pub fn look(x: Int, y: Int) {
  following.stop()
  @wanted_zoom = none
  step = min(@camera.window.x, @camera.window.y) / 10
  @camera.drag(@camera.window / 2, vec2(F32(x), F32(y)) * -step, 1)
}

pub fn toggle_following() {
  if following.species is not none { return show_all() }
  following.start(:quick)
  @wanted_zoom = following_zoom
}

pub fn show_all() {
  following.stop()
  @wanted_zoom = whole_square
}

// Nothing that the viewer did in the last game carries over.
pub fn start_over() {
  show_all()
  @camera.glide(square.size / 2, whole_square, 1)
  (@serving, @has_dropped_cake, @has_moved_parasol) = (:morsel, false, false)
  (@orders, @parasol_at, @grip) = ([], parasol.opening_place, none)
}

// ## For the whole page

// Either finger of a pinch may land on a panel, where the canvas doesn't hear of it, or on a
// dialog, which no press bubbles out of. So this hears each press first, on its way down. The
// browser calls a finger primary if no other was down when it touched.
pub fn watch_presses(root: HTMLElement) {
  root.on_pointerdown(event => notice_press(event.is_primary), capture: true)
}

fn notice_press(is_primary: Bool) {
  @is_pinch = not is_primary
  if @is_pinch { @grip = none }
}

// A pinch on a trackpad comes as the wheel with Ctrl held, and the browser would magnify the page.
pub fn notice_wheel(event: PointerEvent) {
  if event.ctrl { event.prevent_default() }
}

// ## For the canvas

// A finger, a pen's tip and the mouse's main button are all button 0.
pub fn press(event: PointerEvent) {
  if event.button != 0 { return }
  @pointers.press(event)
  @is_pinch = @is_pinch or @pointers.count() > 1
  @was_shielded = is_shielded(event)
  can_grip = not @is_pinch and is_on_parasol(event)
  @grip = if can_grip { @parasol_at - place_of(event) } else { none }
}

// A drag moves the parasol if it began there, and otherwise moves the camera. While a scout is
// followed, a pinch only zooms, so that it can't push her out of the picture.
pub fn move(event: PointerEvent) {
  @is_over_parasol = is_on_parasol(event)
  motion = @pointers.move(event) else return
  if @grip is some(grip) { return move_parasol(place_of(event) + grip) }
  if @is_pinch and following.species is not none { return zoom_by(F32(motion.scale)) }
  following.stop()
  move_camera(motion)
}

// A tap drops cake, even through the parasol. It may slip a little, so both its ends count.
pub fn lift(event: PointerEvent) {
  @grip = none
  is_tap = @pointers.lift(event) and not @is_pinch
  if is_tap and not @was_shielded and not is_shielded(event) {
    drop_cake(:serve(@serving, place_of(event)))
  }
}

pub fn cancel(event: PointerEvent) {
  @grip = none
  @pointers.cancel(event)
}

pub fn turn_wheel(event: PointerEvent) {
  event.prevent_default()
  move_camera(gestures.wheel(event, always_zooms: true))
}

// This zooms about the middle of the window.
fn zoom_by(scale: F32) {
  @wanted_zoom = none
  @camera.drag(@camera.window / 2, Vec2.zero(), scale)
}

fn move_camera(motion: Motion) {
  @wanted_zoom = none
  @camera.drag(
    vec2(F32(motion.x), F32(motion.y)),
    vec2(F32(motion.dx), F32(motion.dy)),
    F32(motion.scale),
  )
}

fn drop_cake(order: Order) {
  @has_dropped_cake = true
  @orders.push(order)
}

fn move_parasol(to: Vec2) {
  (@parasol_at, @has_moved_parasol) = (to, true)
  @orders.push(:move_parasol(to))
}

fn place_of(event: PointerEvent) -> Vec2 { @camera.place_under(vec2(F32(event.x), F32(event.y))) }

// Once a match is over, the parasol is just part of the ground.
fn is_on_parasol(event: PointerEvent) -> Bool {
  play.outcome is none and (place_of(event) - @parasol_at).length() < parasol.radius
}
