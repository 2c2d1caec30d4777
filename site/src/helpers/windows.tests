// Helpers that say where things are in the window. In all the page tests, a point is in pixels from
// the window's top left corner, and a place is in centimeters from the square's.
import shading { Vec2, vec2 }
import test_tabs { BoundingBox, BrowserTab, css }

// Phones both ways up, tablets and desktops. The pairs that are a pixel apart are on each side of a
// step in the style sheet, except that 480 and 481 are just two more phones. Its steps at 350 and
// 540 pixels wide, and at 420 tall, have no such pair.
pub const windows = [
  (320, 568), (375, 660), (420, 740), (421, 740), (480, 800), (481, 800), (560, 800), (561, 800),
  (568, 320), (667, 375), (720, 500), (721, 500), (844, 390), (880, 500), (768, 1024), (1080, 700),
  (1081, 701), (1180, 600), (1181, 600), (1279, 720), (1280, 720), (1920, 1080),
  (640, 309), (640, 310), (720, 499), (721, 499), (1080, 499),
]

// The point at which a place is shown in the window that `open_square` opens, which is just the
// shape of the square.
pub fn point_of(place: Vec2) -> Vec2 { place * 5 }

// In a tall window, the whole square is on its side, and 8 pixels clear of the header and the
// toolbar. This gives the middle of it in the window, and its pixels to the centimeter.
pub fn upright_fit(tab: BrowserTab) -> (Vec2, F32) {
  (width, header) = (tab.bounding_box(css("canvas")).width, tab.bounding_box(css("main > header")))
  (top, bottom) = (header.y + header.height + 8, tab.bounding_box(css(".toolbar")).y - 8)
  (vec2(F32(width / 2), F32((top + bottom) / 2)), F32(min((bottom - top) / 176, width / 100)))
}

// The point of a tall window at which a place in the square is shown.
pub fn upright_point(tab: BrowserTab, place: Vec2) -> Vec2 {
  (middle, pixels) = upright_fit(tab)
  middle + vec2(place.y - 50, place.x - 88) * pixels
}

pub fn is_inside(box: BoundingBox, width: Int, height: Int) -> Bool {
  box.x >= 0
    and box.x + box.width <= F64(width)
    and box.y >= 0
    and box.y + box.height <= F64(height)
}

pub fn middle_of(box: BoundingBox) -> Vec2 {
  vec2(F32(box.x + box.width / 2), F32(box.y + box.height / 2))
}

// The middle of a box's left side and of its right, this many pixels inside it.
pub fn sides_of(box: BoundingBox, depth: F32) -> [Vec2; 2] {
  across = vec2(F32(box.width / 2) - depth, 0)
  [middle_of(box) - across, middle_of(box) + across]
}

pub fn left_edge(tab: BrowserTab, selector: Str) -> Vec2 {
  sides_of(tab.bounding_box(css(selector)), 3)[0]
}
