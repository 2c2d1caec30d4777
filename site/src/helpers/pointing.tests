// Helpers that work the mouse and fingers.
import shading { Vec2, vec2 }
import test_tabs { BrowserTab, css, wait }
import ./windows { point_of, upright_point }

// ## At a point of the window, whatever is there

pub fn move_mouse(tab: BrowserTab, point: Vec2) {
  (target, across, down) = from_front(tab, point)
  tab.point_at(target, across, down)
}

pub fn click_point(tab: BrowserTab, point: Vec2) {
  move_mouse(tab, point)
  tab.pointer_down()
  tab.pointer_up()
}

pub fn land(tab: BrowserTab, point: Vec2, finger: Int = 1) {
  (target, across, down) = from_front(tab, point)
  tab.finger_down(target, across, down, finger: finger)
}

pub fn slide(tab: BrowserTab, point: Vec2, finger: Int = 1) {
  (target, across, down) = from_front(tab, point)
  tab.finger_move(target, across, down, finger: finger)
}

// Touches it with a finger, and lets a tenth of a second pass.
pub fn tap_point(tab: BrowserTab, point: Vec2) {
  land(tab, point)
  tab.finger_up()
  wait(100ms)
}

// A step names a point by an element that can be touched, and an open dialog leaves only itself.
// This gives that element, and where a point of the window is from its corner.
fn from_front(tab: BrowserTab, point: Vec2) -> (Text, F64, F64) {
  (x, y) = (F64(point.x), F64(point.y))
  if tab.count(css("dialog")) == 0 { return (css("html"), x, y) }
  dialog = tab.bounding_box(css("dialog"))
  (css("dialog"), x - dialog.x, y - dialog.y)
}

// ## With the mouse, at a place in the square

// This goes by `point_of`, and fails if the mouse would be on anything but the canvas.
pub fn hover_place(tab: BrowserTab, place: Vec2) {
  tab.point_at(css("canvas"), F64(point_of(place).x), F64(point_of(place).y))
}

pub fn click_place(tab: BrowserTab, place: Vec2) {
  hover_place(tab, place)
  tab.pointer_down()
  tab.pointer_up()
}

pub fn drag_place(tab: BrowserTab, from: Vec2, to: Vec2) {
  hover_place(tab, from)
  tab.pointer_down()
  hover_place(tab, to)
  tab.pointer_up()
}

// Whether an upright window's parasol is within a centimeter of a place, going by where the mouse
// may grab it.
pub fn is_parasol_at(tab: BrowserTab, place: Vec2) -> Bool {
  wait(100ms)
  [vec2(13, 0), vec2(-13, 0), vec2(0, 13), vec2(0, -13)].all(away => {
    move_mouse(tab, upright_point(tab, place + away))
    tab.attribute(css("canvas"), "class") == "grab"
  })
}
