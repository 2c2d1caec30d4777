// Helpers for the tests that look at the picture.
import shading { Vec2, vec2 }
import test_tabs { BoundingBox, BrowserTab, TestColor, css, open_blank_tab, wait }
import ./rules/species { Species }
import ./sim/day
import ./sim/game
import ./sim/world { World }

// The window is just the shape of the square, at five pixels to the centimeter.
const scale: F32 = 5
const loading = 300ms

// Phones both ways up, tablets and desktops. The pairs that are a pixel apart are on each side of a
// step in the style sheet, except that 480 and 481 are just two more phones. Its steps at 350 and
// 540 pixels wide, and at 420 tall, have no such pair.
pub const windows = [
  (320, 568), (375, 660), (420, 740), (421, 740), (480, 800), (481, 800), (560, 800), (561, 800),
  (568, 320), (667, 375), (720, 500), (721, 500), (844, 390), (880, 500), (768, 1024), (1080, 700),
  (1081, 701), (1180, 600), (1181, 600), (1279, 720), (1280, 720), (1920, 1080),
  (640, 309), (640, 310), (720, 499), (721, 499), (1080, 499),
]

// The GPU is drawn in software, and is slow, so only the frames that a test looks at are drawn.
pub fn open_square(has_touch_screen: Bool = false) -> BrowserTab {
  tab = open_blank_tab()
  if has_touch_screen { tab.add_touch_screen() }
  tab.add_gpu()
  tab.resize(880, 500)
  tab.set_frame_rate(10)
  tab.visit("/")
  skip_ahead(tab, loading)
  tab
}

// While the game is paused, only the viewer changes anything.
pub fn open_paused() -> BrowserTab {
  tab = open_square()
  tab.set_gpu_drawing(false)
  tab.click("Pause")
  wait(100ms)
  tab
}

pub fn skip_ahead(tab: BrowserTab, time: Duration) {
  tab.set_gpu_drawing(false)
  wait(time - 100ms)
  tab.set_gpu_drawing(true)
  wait(100ms)
}

// Lets the world run for this long, in a quarter of the frames.
pub fn fast_forward(tab: BrowserTab, time: Duration) {
  tab.click("Fast forward")
  skip_ahead(tab, time / 4)
  tab.click("Fast forward")
}

// A small window's frames cost less.
pub fn wait_small(tab: BrowserTab, time: Duration) {
  tab.resize(320, 200)
  wait(time - 100ms)
  tab.resize(880, 500)
  wait(100ms)
}

pub fn run_to_midnight(tab: BrowserTab) {
  tab.press("f")
  wait_small(tab, 54s)
}

pub fn color_of(tab: BrowserTab, place: Vec2) -> TestColor {
  tab.color_at(css("canvas"), F64(place.x * scale), F64(place.y * scale))
}

pub fn brightness(color: TestColor) -> Int { (color.r + color.g + color.b) / 3 }

pub fn point_to(tab: BrowserTab, place: Vec2) {
  tab.point_at(css("canvas"), F64(place.x * scale), F64(place.y * scale))
}

// The world that the page shows this long after `open_square`, which says where to look. It's
// untouched, unless the viewer began by dropping some morsels in the shade.
pub fn world_after(time: Duration, morsels: Int = 0) -> World {
  var world = World(game.first_morning)
  for _ in 0..ticks_in(loading) { world.step() }
  for _ in 0..morsels { world.obey(:serve_in_shade(:morsel)) }
  for _ in 0..ticks_in(time) { world.step() }
  world
}

fn ticks_in(time: Duration) -> Int { time.ms() * day.ticks_per_second / 1000 }

pub fn tap(tab: BrowserTab, place: Vec2) {
  point_to(tab, place)
  tab.pointer_down()
  tab.pointer_up()
}

// Looks at several places on a circle, since any one of them may be jam or icing.
pub fn shows_sponge(tab: BrowserTab, center: Vec2, radius: F32) -> Bool {
  List.filled_by(6, k => center + shading.direction(F32(k)) * radius).any(place => {
    color = color_of(tab, place)
    color.r > 200 and color.r > color.b + 50
  })
}

// The colony whose color this is, if it's plainly blue, red or gold.
pub fn hue_of(color: TestColor) -> Species? {
  if color.b > color.r + 30 { return :quick }
  if color.r > color.g + 50 and color.b + 25 > color.g { return :strong }
  if color.r > color.b + 70 and color.g > color.b + 35 { :sun } else { none }
}

// Begins a new game, and pauses it before its first step.
pub fn back(tab: BrowserTab, choice: Str) {
  tab.press("n")
  tab.click(css(".choice button", text: choice))
  tab.press("p")
  wait(200ms)
}

// A match on a 375 by 660 touch screen, backing the strong ants and paused.
pub fn open_phone() -> BrowserTab {
  tab = open_square(has_touch_screen: true)
  tab.set_gpu_drawing(false)
  tab.resize(375, 660)
  back(tab, "Strong ants")
  tab
}

pub fn drag(tab: BrowserTab, from: Vec2, to: Vec2) {
  point_to(tab, from)
  tab.pointer_down()
  point_to(tab, to)
  tab.pointer_up()
}

// A step names a point by an element that can be touched, and an open dialog leaves only itself.
// This gives that element, and where a point of the window is from its corner.
fn from_front(tab: BrowserTab, point: Vec2) -> (Text, F64, F64) {
  (x, y) = (F64(point.x), F64(point.y))
  if tab.count(css("dialog")) == 0 { return (css("html"), x, y) }
  dialog = tab.bounding_box(css("dialog"))
  (css("dialog"), x - dialog.x, y - dialog.y)
}

// These take a point of the window, whatever is there.
pub fn move_mouse(tab: BrowserTab, point: Vec2) {
  (target, across, down) = from_front(tab, point)
  tab.point_at(target, across, down)
}

pub fn land(tab: BrowserTab, point: Vec2, finger: Int = 1) {
  (target, across, down) = from_front(tab, point)
  tab.finger_down(target, across, down, finger: finger)
}

pub fn slide(tab: BrowserTab, point: Vec2, finger: Int = 1) {
  (target, across, down) = from_front(tab, point)
  tab.finger_move(target, across, down, finger: finger)
}

// In a tall window, the whole square is on its side, and 8 pixels clear of the header and the
// toolbar. This gives the middle of it in the window, and its pixels to the centimeter.
pub fn upright_fit(tab: BrowserTab) -> (Vec2, F32) {
  (width, header) = (tab.bounding_box(css("canvas")).width, tab.bounding_box(css("main > header")))
  (top, bottom) = (header.y + header.height + 8, tab.bounding_box(css(".toolbar")).y - 8)
  (vec2(F32(width / 2), F32((top + bottom) / 2)), F32(min((bottom - top) / 176, width / 100)))
}

// The point of a tall window at which a place in the square is shown.
pub fn upright_point(tab: BrowserTab, place: Vec2) -> Vec2 {
  (middle, pixels) = upright_fit(tab)
  middle + vec2(place.y - 50, place.x - 88) * pixels
}

// Whether each nest's hole, which is the only black, is just where `upright_fit` puts it.
pub fn is_shown_upright(tab: BrowserTab) -> Bool {
  skip_ahead(tab, 300ms)
  tab.set_gpu_drawing(false)
  Species.all.all(species => {
    hole = upright_point(tab, species.nest())
    brightness(tab.color_at(css("canvas"), F64(hole.x), F64(hole.y))) < 40
  })
}

pub fn is_inside(box: BoundingBox, width: Int, height: Int) -> Bool {
  box.x >= 0
    and box.x + box.width <= F64(width)
    and box.y >= 0
    and box.y + box.height <= F64(height)
}

pub fn middle_of(box: BoundingBox) -> Vec2 {
  vec2(F32(box.x + box.width / 2), F32(box.y + box.height / 2))
}

// The middle of a box's left side and of its right, this many pixels inside it.
pub fn sides_of(box: BoundingBox, depth: F32) -> [Vec2; 2] {
  across = vec2(F32(box.width / 2) - depth, 0)
  [middle_of(box) - across, middle_of(box) + across]
}

pub fn text_of(tab: BrowserTab, selector: Str) -> Text { tab.texts(css(selector)).join(" | ") }

// The figure at the start of a text, such as "1,234 mg left".
pub fn figure(tab: BrowserTab, selector: Str) -> Int {
  text_of(tab, selector).cut(' ').0.replace(",", "").to_int() else panic("there's no figure")
}
