import shading { vec2 }

const on_parasol: Vec2? = vec2(1, 2)

// The page hears a press, and then the canvas does.
fn after_first_press(grip: Vec2?, is_shielded: Bool = false) -> Gesture {
  var gesture = Gesture()
  gesture.press_on_page(true)
  gesture.press_on_canvas(1, grip, is_shielded)
  gesture
}

test "one press holds the ground or the parasol, and may drop cake unless it's on a shield" {
  (grip, hold) = each<(Vec2?, Hold)>((none, :ground), (on_parasol, :parasol(vec2(1, 2))))
  is_shielded = each(false, true)
  gesture = after_first_press(grip, is_shielded: is_shielded)
  expect gesture.hold == hold and gesture.may_drop_cake() == not is_shielded
}

test "a second finger on a panel makes a pinch, which lasts until a new touch begins" {
  var gesture = after_first_press(on_parasol)
  gesture.press_on_page(false)
  gesture.let_go_of_parasol()
  expect gesture.hold == :pinch and not gesture.may_drop_cake()

  // The first finger comes back, and is the only one on the canvas.
  gesture.press_on_page(false)
  gesture.press_on_canvas(1, on_parasol, false)
  expect gesture.hold == :pinch

  gesture.press_on_page(true)
  gesture.press_on_canvas(1, none, false)
  expect gesture.hold == :ground and gesture.may_drop_cake()
}

test "the mouse and a finger make a pinch only if both are on the canvas" {
  var gesture = after_first_press(on_parasol)
  gesture.press_on_page(true)
  expect gesture.hold is :parasol(_)
  gesture.press_on_canvas(2, none, false)
  expect gesture.hold == :pinch
}
