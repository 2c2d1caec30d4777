// Tells what the fingers that are down, or the mouse, have taken hold of. Whether a press has moved
// far enough to be a drag, and not a tap, is left to extra/gestures.
import shading { Vec2 }

// `grip` is the way from the pointer to the parasol's middle. A pinch lasts until a new touch
// begins, even if just one of its fingers is left.
pub type Hold = ground | parasol(grip: Vec2) | pinch

pub type Gesture { pub readonly hold: Hold = :ground, began_on_shield: Bool = false }

pub fn Gesture.new() -> Gesture { Gesture {} }

// A pinch is found in two ways, and each misses what the other finds. The page hears every press
// first, even one on a panel, and the browser calls a finger primary if no other finger was down.
pub fn Gesture.press_on_page(edit self, is_primary: Bool) {
  if not is_primary { @hold = :pinch } else if @hold is :pinch { @hold = :ground }
}

// But the mouse is always primary, and so is the first finger beside it. Those two make a pinch
// only by the canvas's count of its `pointers`. `grip` is none if the press isn't on the parasol.
pub fn Gesture.press_on_canvas(edit self, pointers: Int, grip: Vec2?, is_shielded: Bool) {
  @began_on_shield = is_shielded
  @hold = if @hold is :pinch or pointers > 1 {
    :pinch
  } else if grip is some(way) {
    :parasol(way)
  } else {
    :ground
  }
}

pub fn Gesture.let_go_of_parasol(edit self) {
  if @hold is :parasol(_) { @hold = :ground }
}

// Whether a press that hasn't moved is meant to drop cake, which it does even through the parasol.
pub fn Gesture.may_drop_cake(self) -> Bool { @hold is not :pinch and not @began_on_shield }
