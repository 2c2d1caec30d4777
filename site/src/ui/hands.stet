// Turns the mouse and fingers into orders for the world, and moves of the camera.
import browser
import shading { Vec2, vec2 }
import extra/gestures
import ../sim/parasol
import ./following
import ./orders
import ./play
import ./shields { is_shielded }
import ./steering

pub var is_over_parasol = false

var pointers = gestures.Pointers()

// While the parasol is held, this is the way from the pointer to its middle.
var grip: Vec2? = none

// Whether a second finger has touched since the first one did, even if it has lifted again.
var is_pinch = false

// Whether the latest press on the canvas was where a tap drops nothing.
var was_shielded = false

pub fn start_over() { @grip = none }

// ## For the whole page

// Either finger of a pinch may land on a panel, where the canvas doesn't hear of it, or on a
// dialog, which no press bubbles out of. So this hears each press first, on its way down. The
// browser calls a finger primary if no other was down when it touched.
pub fn watch_presses(root: HTMLElement) {
  root.on_pointerdown(event => notice_press(event.is_primary), capture: true)
}

fn notice_press(is_primary: Bool) {
  @is_pinch = not is_primary
  if @is_pinch { @grip = none }
}

// A pinch on a trackpad comes as the wheel with Ctrl held, and the browser would magnify the page.
pub fn notice_wheel(event: PointerEvent) {
  if event.ctrl { event.prevent_default() }
}

// ## For the canvas

// A finger, a pen's tip and the mouse's main button are all button 0.
pub fn press(event: PointerEvent) {
  if event.button != 0 { return }
  @pointers.press(event)
  @is_pinch = @is_pinch or @pointers.count() > 1
  @was_shielded = is_shielded(event)
  can_grip = not @is_pinch and is_on_parasol(event)
  @grip = if can_grip { orders.parasol_at - place_of(event) } else { none }
}

// A drag moves the parasol if it began there, and otherwise moves the camera. While a scout is
// followed, a pinch only zooms, so that it can't push her out of the picture.
pub fn move(event: PointerEvent) {
  @is_over_parasol = is_on_parasol(event)
  motion = @pointers.move(event) else return
  if @grip is some(grip) { return orders.move_parasol(place_of(event) + grip) }
  if @is_pinch and following.species is not none { return steering.zoom_by(F32(motion.scale)) }
  following.stop()
  steering.move(motion)
}

// A tap drops cake, even through the parasol. It may slip a little, so both its ends count.
pub fn lift(event: PointerEvent) {
  @grip = none
  is_tap = @pointers.lift(event) and not @is_pinch
  if is_tap and not @was_shielded and not is_shielded(event) { orders.drop_at(place_of(event)) }
}

pub fn cancel(event: PointerEvent) {
  @grip = none
  @pointers.cancel(event)
}

pub fn turn_wheel(event: PointerEvent) {
  event.prevent_default()
  steering.move(gestures.wheel(event, always_zooms: true))
}

fn place_of(event: PointerEvent) -> Vec2 {
  steering.camera.place_under(vec2(F32(event.x), F32(event.y)))
}

// Once a match is over, the parasol is just part of the ground.
fn is_on_parasol(event: PointerEvent) -> Bool {
  play.outcome is none and (place_of(event) - orders.parasol_at).length() < parasol.radius
}
