// Page tests of the wheel, fingers and keys.
import shading { Vec2, vec2 }
import test_tabs { BrowserTab, css, open_tab, wait }
import ./helpers/games {
  begin_paused, fast_forward, open_paused, open_square, skip_ahead, wait_small, world_after,
}
import ./helpers/looking { hue_of, is_zoomed, shows_hole }
import ./helpers/pointing { click_place, drag_place, hover_place, land, slide, tap_point }
import ./helpers/reading { text_of }
import ./helpers/windows { left_edge, middle_of, point_of, upright_fit }
import ./rules/species { Species }
import ./sim/ant { Ant }
import ./sim/dice { Dice }
import ./sim/square

with test_tabs

const middle = square.size / 2

const untried = "Tap to drop cake. Drag the parasol to cool the stone."

// A test turns the wheel over the middle of the canvas, and each turn zooms by 1.35 at the most.
test "the wheel zooms in, and out no farther than the whole square" {
  set_time_limit(12m)
  tab = open_paused()
  tab.scroll_by(css("canvas"), 0.0, -500.0)
  expect is_zoomed(tab, 1.35) and not shows_hole(tab, point_of(Species.quick.nest()))

  for _ in 0..3 { tab.scroll_by(css("canvas"), 0.0, 500.0) }
  expect is_zoomed(tab, 1)
}

test "a pinch zooms and a drag pans, and neither drops cake or moves the parasol" {
  set_time_limit(12m)
  tab = open_paused()

  // The fingers go from 200 to 300 pixels apart, on each side of this place.
  pinched = vec2(68, 54)
  land(tab, vec2(240, 270))
  land(tab, vec2(440, 270), finger: 2)
  slide(tab, vec2(190, 270))
  slide(tab, vec2(490, 270), finger: 2)
  tab.finger_up()
  tab.finger_up(finger: 2)
  expect is_zoomed(tab, 1.5, about: pinched)

  drag_place(tab, middle, middle + vec2(20, 10))
  expect is_zoomed(tab, 1.5, about: pinched, shift: vec2(20, 10))
  expect tab.is_visible(untried)

  tab.press("0")
  wait(2s)
  expect is_zoomed(tab, 1)
}

test "a pinch and a drag work through the scoreboard" {
  set_time_limit(12m)
  tab = open_paused()
  y = middle_of(tab.bounding_box(css(".colonies"))).y
  land(tab, vec2(240, y))
  land(tab, vec2(440, y), finger: 2)
  slide(tab, vec2(215, y))
  slide(tab, vec2(465, y), finger: 2)
  for finger in 1..=2 { tab.finger_up(finger: finger) }
  pinched = vec2(68, y / 5)
  expect is_zoomed(tab, 1.25, about: pinched)

  drag_place(tab, pinched, pinched + vec2(10, -5))
  expect is_zoomed(tab, 1.25, about: pinched, shift: vec2(10, -5))
}

test "the keys zoom and look around, as the wheel and a drag do" {
  set_time_limit(12m)
  tab = open_paused()
  tab.press("+")
  expect is_zoomed(tab, 1.35)

  // A step is a tenth of the window's shorter side.
  for key in ["shift+left", "shift+left", "shift+up"] { tab.press(key) }
  expect is_zoomed(tab, 1.35, shift: vec2(20, 10))
  for key in ["shift+right", "shift+down"] { tab.press(key) }
  expect is_zoomed(tab, 1.35, shift: vec2(10, 0)) and tab.is_visible(untried)

  tab.press("-")
  expect is_zoomed(tab, 1)
}

// Presses one key or the other to look this many pixels along, and returns those that are left.
fn look_along(tab: BrowserTab, pixels: F32, back: Str, forward: Str) -> F32 {
  steps = (pixels / 50).round().to_int_clamped()
  for _ in 0..steps.abs() {
    tab.press(if steps < 0 { back } else { forward })
  }

  pixels - F32(steps) * 50
}

test "a keyboard alone gets a close look at each nest, in a wide window or a tall one" {
  set_time_limit(12m)
  (width, height) = each((880, 500), (500, 880))
  tab = open_paused()
  tab.resize(width, height)
  for species in Species.all {
    tab.set_gpu_drawing(false)
    tab.press("0")
    wait(2s)
    for _ in 0..3 { tab.press("+") }
    (whole, pixels) = if width > height { (vec2(440, 250), F32(5)) } else { upright_fit(tab) }
    closer = F32(1.35).powi(3)
    away = (species.nest() - middle) * pixels * closer + vec2(whole.y - F32(height / 2), 0) * closer
    (across, down) = if width > height { (away.x, away.y) } else { (away.y, away.x) }
    x = F32(width / 2) + look_along(tab, across, "shift+left", "shift+right")
    y = F32(height / 2) + look_along(tab, down, "shift+up", "shift+down")
    skip_ahead(tab, 200ms)
    expect shows_hole(tab, vec2(x, y))
  }
}

test "a click of the right button drops no cake, and one of the left does" {
  tab = open_tab("/")
  tab.right_click(css("canvas"))
  expect tab.is_visible(untried)
  tab.click(css("canvas"))
  expect tab.is_visible("Drag the parasol to cool the stone.")
}

const full = "The square is full. Let the ants clear some of it."

test "a full square says so, and takes no more cake" {
  set_time_limit(12m)
  tab = open_paused()
  hover_place(tab, middle)  // A toast stays for as long as the pointer is over it.
  tab.press("1")
  for _ in 0..(700 - world_after(0s).commons.crumbs.pieces.size).ceil_div(12) { tab.press("d") }
  tab.press("left")
  wait(100ms)
  expect not tab.is_visible(full)

  left = tab.texts(css(".left"))
  tab.press("d")
  wait(100ms)
  expect tab.is_visible(full) and tab.texts(css(".left")) == left
  wait(3s)
  expect not tab.is_visible(full)
}

test "in Just watch, a handful that a full square refuses still changes how the game goes" {
  set_time_limit(20m)
  (clicks, scores) =
    each((70, "2,469 mg | 2,125 mg | 1,472 mg"), (71, "2,508 mg | 2,041 mg | 1,550 mg"))
  tab = open_paused()
  begin_paused(tab, "Just watch")
  tab.click("Crumbs")
  for _ in 0..clicks { click_place(tab, vec2(88, 70)) }
  wait(100ms)
  expect tab.is_visible(full)

  tab.press("f")
  wait_small(tab, 15s)  // That's a minute at normal pace.
  tab.press("p")
  wait(100ms)
  expect text_of(tab, ".score") == scores
}

test "Pause and Fast forward are never both on, and leaving either gives normal pace" {
  tab = open_tab("/")
  tab.press("p")
  for (key, pause, fast) in [
    ("f", "false", "true"), ("p", "true", "false"), ("p", "false", "false"),
  ] {
    tab.press(key)
    expect tab.attribute("Pause", "aria-pressed") == pause
    expect tab.attribute("Fast forward", "aria-pressed") == fast
  }
}

test "the keys choose a serving and a pace, follow a scout and open the guide" {
  tab = open_tab("/")
  keys = [
    ("1", "Crumbs"), ("3", "Slice"), ("2", "Morsel"), ("p", "Pause"), ("f", "Fast forward"),
    ("s", "Follow a scout"),
  ]
  for (key, button) in keys {
    expect tab.attribute(button, "aria-pressed") == "false"
    tab.press(key)
    expect tab.attribute(button, "aria-pressed") == "true"
  }

  expect tab.count(css(".guide")) == 0
  tab.press("?")
  expect tab.count(css(".guide")) == 1
}

test "another cake can be sent once the first has gone" {
  set_time_limit(12m)
  tab = open_square()
  tab.set_gpu_drawing(false)
  expect tab.is_disabled("Send another cake")
  wait(5s)
  expect tab.is_enabled("Send another cake")
  tab.press("c")
  wait(100ms)
  expect tab.is_disabled("Send another cake")
}

// Whether the end of a strong scout's gaster is where this zoom puts it. The window is 375 by 660,
// and shows the square on its side with her in the middle.
fn shows_tail(tab: BrowserTab, scout: Ant, zoom: F32) -> Bool {
  skip_ahead(tab, 200ms)
  tab.set_gpu_drawing(false)
  tail = scout.heading * (scout.habits().length * -0.42 * 3.75 * zoom)
  hue_of(tab.color_at(css("canvas"), 187.5 + F64(tail.y), 330 + F64(tail.x))) == Species.strong
}

test "on a phone, a pinch brings the followed scout closer, and then a drag leaves her" {
  set_time_limit(12m)
  tab = open_square()
  fast_forward(tab, 8s)  // By then the cake has gone, and can't hide her.
  tab.set_gpu_drawing(false)
  tab.click("Pause")
  tab.resize(375, 660)
  tab.click("Follow a scout")
  tab.click("Strong ants")
  wait(2s)
  scout = world_after(8s).nests[1].ants.first_where(ant => ant.is_scout()) else panic("no scouts")
  (caption, left) = (tab.texts(css(".thought")), tab.texts(css(".left")))
  expect shows_tail(tab, scout, 3.5) and not shows_tail(tab, scout, 5)

  land(tab, vec2(100, 220))
  land(tab, vec2(170, 220), finger: 2)
  slide(tab, vec2(85, 220))
  slide(tab, vec2(185, 220), finger: 2)
  tab.finger_up()
  slide(tab, vec2(225, 220), finger: 2)
  tab.finger_up(finger: 2)
  expect tab.attribute("Follow a scout", "aria-pressed") == "true"
  expect shows_tail(tab, scout, 5)
  expect tab.texts(css(".thought")) == caption and tab.texts(css(".left")) == left

  land(tab, vec2(100, 220))
  slide(tab, vec2(140, 220))
  tab.finger_up()
  expect tab.attribute("Follow a scout", "aria-pressed") == "false"
  expect tab.count(css(".thought")) == 0
}

fn is_following(tab: BrowserTab) -> Bool { tab.count(css(".caption")) == 1 }

// The third finger misses the ground, as one easily does on a phone, and lands on a panel.
fn landing_point(tab: BrowserTab, finger: Int) -> Vec2 {
  if finger < 3 { return vec2(F32(finger) * 120, 150) }
  left_edge(tab, if is_following(tab) { ".caption" } else { ".toolbar" })
}

// Up to three fingers come, move and go at random, until none is left. It's never just a tap.
// Returns whether it was a pinch from the start, and not a drag.
fn touch_at_random(tab: BrowserTab, edit dice: Dice) -> Bool {
  was_following = is_following(tab)
  var down = Set<Int>(), has_pinched = false, has_dragged = false
  loop {
    finger = dice.whole(1, 3)
    if not down.has(finger) {
      land(tab, landing_point(tab, finger), finger: finger)
      down.add(finger)
      has_pinched = has_pinched or down.size > 1
    } else if finger == 3 and not has_pinched {
      continue  // The browser would take this for scrolling.
    } else if not (has_pinched or has_dragged) or dice.chance(0.35) {
      (x, y) = (F32(dice.whole(10, 365)), F32(dice.whole(200, 730)))
      slide(tab, vec2(x, y), finger: finger)
      has_dragged = has_dragged or not has_pinched
    } else if dice.chance(0.1) {
      tab.cancel_touch()
      down = Set()
    } else {
      tab.finger_up(finger: finger)
      _ = down.swap_remove(finger)
    }

    expect is_following(tab) == (was_following and not has_dragged) and tab.is_visible(untried)
    if down.is_empty() { return not has_dragged }
  }
}

test "only a drag with one finger or the mouse stops following, and no pinch drops cake" {
  set_time_limit(12m)
  tab = open_tab("/")
  tab.resize(375, 740)
  var dice = Dice(1), pinches = 0
  for _ in 0..40 {
    if not is_following(tab) and dice.chance(0.8) { tab.press("s") }
    if touch_at_random(tab, edit dice) { pinches += 1 }
    if dice.chance(0.2) {
      drag_place(tab, vec2(20, 30), vec2(40, 30))
      expect not is_following(tab)
    }
  }

  expect 20 <= pinches <= 35
}

test "a pinch whose other finger is on a panel drops no cake, and a tap after it does" {
  set_time_limit(12m)
  (first, second) = each((1, 3), (3, 1))
  tab = open_tab("/")
  tab.resize(375, 740)
  for finger in [first, second] { land(tab, landing_point(tab, finger), finger: finger) }
  slide(tab, vec2(10, 600), finger: 3)
  for finger in [first, second] { tab.finger_up(finger: finger) }
  expect tab.is_visible(untried)

  tap_point(tab, landing_point(tab, 1))
  expect tab.is_visible("Drag the parasol to cool the stone.")
}
