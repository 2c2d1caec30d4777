// Helpers that open the page, begin games and let time pass.
import test_tabs { BrowserTab, becomes_true, css, open_blank_tab, wait }
import ../sim/day
import ../sim/game
import ../sim/world { World }

const loading = 300ms

// The GPU is drawn in software, and is slow, so only the frames that a test looks at are drawn.
pub fn open_square(has_touch_screen: Bool = false) -> BrowserTab {
  tab = open_blank_tab()
  if has_touch_screen { tab.add_touch_screen() }
  tab.add_gpu()
  tab.resize(880, 500)
  tab.set_frame_rate(10)
  tab.visit("/")
  skip_ahead(tab, loading)
  tab
}

// While the game is paused, only the viewer changes anything.
pub fn open_paused() -> BrowserTab {
  tab = open_square()
  tab.set_gpu_drawing(false)
  tab.click("Pause")
  wait(100ms)
  tab
}

// A match that backs the strong ants, and is paused.
pub fn open_match() -> BrowserTab {
  tab = open_paused()
  begin_paused(tab, "Strong ants")
  tab
}

// A match on a 375 by 660 touch screen, backing the strong ants and paused.
pub fn open_phone() -> BrowserTab {
  tab = open_square(has_touch_screen: true)
  tab.set_gpu_drawing(false)
  tab.resize(375, 660)
  begin_paused(tab, "Strong ants")
  tab
}

// Begins a new game, and pauses it before its first step.
pub fn begin_paused(tab: BrowserTab, choice: Str) {
  tab.press("n")
  tab.click(css(".choice button", text: choice))
  tab.press("p")
  wait(200ms)
}

pub fn skip_ahead(tab: BrowserTab, time: Duration) {
  tab.set_gpu_drawing(false)
  wait(time - 100ms)
  tab.set_gpu_drawing(true)
  wait(100ms)
}

// Lets the world run for this long, in a quarter of the frames.
pub fn fast_forward(tab: BrowserTab, time: Duration) {
  tab.click("Fast forward")
  skip_ahead(tab, time / 4)
  tab.click("Fast forward")
}

// A small window's frames cost less.
pub fn wait_small(tab: BrowserTab, time: Duration) {
  window = tab.bounding_box(css("canvas"))
  tab.resize(320, 200)
  wait(time - 100ms)
  tab.resize(window.width.to_int_clamped(), window.height.to_int_clamped())
  wait(100ms)
}

// A match takes 53.5 seconds in fast forward, so its result opens in the test's own window.
pub fn run_to_midnight(tab: BrowserTab) {
  tab.press("f")
  wait_small(tab, 53s)
  wait(1s)
}

// The world that the page shows this long after `open_square`, which says where to look. It's
// untouched, unless the viewer began by dropping some morsels in the shade.
pub fn world_after(time: Duration, morsels: Int = 0) -> World {
  var world = World(game.first_morning)
  for _ in 0..ticks_in(loading) { world.step() }
  for _ in 0..morsels { world.obey(:serve_in_shade(:morsel)) }
  for _ in 0..ticks_in(time) { world.step() }
  world
}

fn ticks_in(time: Duration) -> Int { time.ms() * day.ticks_per_second / 1000 }

// The game is paused with a scout followed, a headline showing and the hint still up.
pub fn open_busy() -> BrowserTab {
  tab = open_paused()
  tab.press("f")
  expect becomes_true(20s, () => tab.count(css(".headlines li")) > 0)
  tab.press("p")
  tab.press("s")
  wait(100ms)
  tab
}
