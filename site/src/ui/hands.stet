// Turns the mouse and fingers into orders for the world, and moves of the camera.
import browser
import shading { Vec2, vec2 }
import extra/gestures
import ../sim/parasol
import ./following
import ./gesture { Gesture }
import ./orders
import ./readings
import ./shields { is_shielded }
import ./steering

pub var is_over_parasol = false

var pointers = gestures.Pointers()
var gesture = Gesture()

pub fn start_over() { @gesture.let_go_of_parasol() }

// ## For the whole page

// Either finger of a pinch may land on a panel, where the canvas doesn't hear of it, or on a
// dialog, which no press bubbles out of. So this hears each press first, on its way down.
pub fn watch_presses(root: HTMLElement) {
  root.on_pointerdown(event => notice_press(event.is_primary), capture: true)
}

fn notice_press(is_primary: Bool) { @gesture.press_on_page(is_primary) }

// A pinch on a trackpad comes as the wheel with Ctrl held, and the browser would magnify the page.
pub fn notice_wheel(event: PointerEvent) {
  if event.ctrl { event.prevent_default() }
}

// ## For the canvas

// A finger, a pen's tip and the mouse's main button are all button 0.
pub fn press(event: PointerEvent) {
  if event.button != 0 { return }
  @pointers.press(event)
  grip = if is_on_parasol(event) { orders.parasol_at - place_of(event) } else { none }
  @gesture.press_on_canvas(@pointers.count(), grip, is_shielded(event))
}

pub fn move(event: PointerEvent) {
  @is_over_parasol = is_on_parasol(event)
  motion = @pointers.move(event) else return
  match @gesture.hold {
    :parasol(grip) => orders.move_parasol(place_of(event) + grip)

    // This only zooms, so that it can't push a followed scout out of the picture.
    :pinch if following.species is not none => steering.zoom_by(F32(motion.scale))
    :pinch | :ground => {
      following.stop()
      steering.move(motion)
    }
  }
}

// A tap may slip a little, onto a shield or off it, so both its ends count.
pub fn lift(event: PointerEvent) {
  @gesture.let_go_of_parasol()
  is_tap = @pointers.lift(event)
  if is_tap and @gesture.may_drop_cake() and not is_shielded(event) {
    orders.drop_at(place_of(event))
  }
}

pub fn cancel(event: PointerEvent) {
  @gesture.let_go_of_parasol()
  @pointers.cancel(event)
}

pub fn turn_wheel(event: PointerEvent) {
  event.prevent_default()
  steering.move(gestures.wheel(event, always_zooms: true))
}

fn place_of(event: PointerEvent) -> Vec2 {
  steering.camera.place_under(vec2(F32(event.x), F32(event.y)))
}

// Once a match is over, the parasol is just part of the ground.
fn is_on_parasol(event: PointerEvent) -> Bool {
  readings.outcome is none and (place_of(event) - orders.parasol_at).length() < parasol.radius
}
