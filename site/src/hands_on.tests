// Page tests of the wheel, the keys and the buttons, and of a square that's full.
import shading { vec2 }
import test_tabs { BrowserTab, css, open_tab, wait }
import ./helpers/games {
  begin_paused, open_paused, open_phone, open_square, skip_ahead, wait_small, world_after,
}
import ./helpers/looking { is_zoomed, shows_hole }
import ./helpers/pointing { click_place, hover_place, is_parasol_at }
import ./helpers/reading { text_of, untried }
import ./helpers/windows { point_of, upright_fit }
import ./rules/species { Species }
import ./sim/square

with test_tabs

const middle = square.size / 2

// A test turns the wheel over the middle of the canvas, and each turn zooms by 1.35 at the most.
test "the wheel zooms in, and out no farther than the whole square" {
  set_time_limit(12m)
  tab = open_paused()
  tab.scroll_by(css("canvas"), 0.0, -500.0)
  expect is_zoomed(tab, 1.35) and not shows_hole(tab, point_of(Species.quick.nest()))

  for _ in 0..3 { tab.scroll_by(css("canvas"), 0.0, 500.0) }
  expect is_zoomed(tab, 1)
}

test "the keys zoom and look around, as the wheel and a drag do" {
  set_time_limit(12m)
  tab = open_paused()
  tab.press("+")
  expect is_zoomed(tab, 1.35)

  // A step is a tenth of the window's shorter side.
  for key in ["shift+left", "shift+left", "shift+up"] { tab.press(key) }
  expect is_zoomed(tab, 1.35, shift: vec2(20, 10))
  for key in ["shift+right", "shift+down"] { tab.press(key) }
  expect is_zoomed(tab, 1.35, shift: vec2(10, 0)) and tab.is_visible(untried)

  tab.press("-")
  expect is_zoomed(tab, 1)
}

// Presses one key or the other to look this many pixels along, and returns those that are left.
fn look_along(tab: BrowserTab, pixels: F32, back: Str, forward: Str) -> F32 {
  steps = (pixels / 50).round().to_int_clamped()
  for _ in 0..steps.abs() {
    tab.press(if steps < 0 { back } else { forward })
  }

  pixels - F32(steps) * 50
}

test "a keyboard alone gets a close look at each nest, in a wide window or a tall one" {
  set_time_limit(12m)
  (width, height) = each((880, 500), (500, 880))
  tab = open_paused()
  tab.resize(width, height)
  for species in Species.all {
    tab.set_gpu_drawing(false)
    tab.press("0")
    wait(2s)
    for _ in 0..3 { tab.press("+") }
    (whole, pixels) = if width > height { (vec2(440, 250), F32(5)) } else { upright_fit(tab) }
    closer = F32(1.35).powi(3)
    away = (species.nest() - middle) * pixels * closer + vec2(whole.y - F32(height / 2), 0) * closer
    (across, down) = if width > height { (away.x, away.y) } else { (away.y, away.x) }
    x = F32(width / 2) + look_along(tab, across, "shift+left", "shift+right")
    y = F32(height / 2) + look_along(tab, down, "shift+up", "shift+down")
    skip_ahead(tab, 200ms)
    expect shows_hole(tab, vec2(x, y))
  }
}

test "the right arrow moves the parasol toward the right of an upright window" {
  set_time_limit(12m)
  tab = open_phone()
  for _ in 0..5 { tab.press("right") }
  expect is_parasol_at(tab, vec2(24, 44))
}

const full = "The square is full. Let the ants clear some of it."

test "a full square says so, and takes no more cake" {
  set_time_limit(12m)
  tab = open_paused()
  hover_place(tab, middle)  // A toast stays for as long as the pointer is over it.
  tab.press("1")
  for _ in 0..(700 - world_after(0s).commons.crumbs.pieces.size).ceil_div(12) { tab.press("d") }
  tab.press("left")
  wait(100ms)
  expect not tab.is_visible(full)

  left = tab.texts(css(".left"))
  tab.press("d")
  wait(100ms)
  expect tab.is_visible(full) and tab.texts(css(".left")) == left
  wait(3s)
  expect not tab.is_visible(full)
}

test "in Just watch, a handful that a full square refuses still changes how the game goes" {
  set_time_limit(20m)
  (clicks, scores) =
    each((70, "2,469 mg | 2,125 mg | 1,472 mg"), (71, "2,508 mg | 2,041 mg | 1,550 mg"))
  tab = open_paused()
  begin_paused(tab, "Just watch")
  tab.click("Crumbs")
  for _ in 0..clicks { click_place(tab, vec2(88, 70)) }
  wait(100ms)
  expect tab.is_visible(full)

  tab.press("f")
  wait_small(tab, 15s)  // That's a minute at normal pace.
  tab.press("p")
  wait(100ms)
  expect text_of(tab, ".score") == scores
}

test "Pause and Fast forward are never both on, and leaving either gives normal pace" {
  tab = open_tab("/")
  tab.press("p")
  for (key, pause, fast) in [
    ("f", "false", "true"), ("p", "true", "false"), ("p", "false", "false"),
  ] {
    tab.press(key)
    expect tab.attribute("Pause", "aria-pressed") == pause
    expect tab.attribute("Fast forward", "aria-pressed") == fast
  }
}

test "the keys choose a serving and a pace, follow a scout and open the guide" {
  tab = open_tab("/")
  keys = [
    ("1", "Crumbs"), ("3", "Slice"), ("2", "Morsel"), ("p", "Pause"), ("f", "Fast forward"),
    ("s", "Follow a scout"),
  ]
  for (key, button) in keys {
    expect tab.attribute(button, "aria-pressed") == "false"
    tab.press(key)
    expect tab.attribute(button, "aria-pressed") == "true"
  }

  expect tab.count(css(".guide")) == 0
  tab.press("?")
  expect tab.count(css(".guide")) == 1
}

test "another cake can be sent once the first has gone" {
  set_time_limit(12m)
  tab = open_square()
  tab.set_gpu_drawing(false)
  expect tab.is_disabled("Send another cake")
  wait(5s)
  expect tab.is_enabled("Send another cake")
  tab.press("c")
  wait(100ms)
  expect tab.is_disabled("Send another cake")
}
