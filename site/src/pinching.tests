// Page tests that a pinch changes nothing but the camera, wherever its fingers land.
import shading { Vec2, vec2 }
import test_tabs { BrowserTab, css, open_tab, wait }
import ./helpers/games {
  begin_paused, fast_forward, open_paused, open_phone, open_square, run_to_midnight, skip_ahead,
  world_after,
}
import ./helpers/looking { hue_of, is_zoomed }
import ./helpers/pointing { drag_place, is_parasol_at, land, move_mouse, slide, tap_point }
import ./helpers/reading { figure, text_of, untried }
import ./helpers/windows { is_inside, left_edge, middle_of, upright_fit, upright_point }
import ./rules/species { Species }
import ./sim/ant { Ant }
import ./sim/dice { Dice }

with test_tabs

// ## The camera

test "a pinch zooms and a drag pans, and neither drops cake or moves the parasol" {
  set_time_limit(12m)
  tab = open_paused()

  // The fingers go from 200 to 300 pixels apart, on each side of this place.
  pinched = vec2(68, 54)
  land(tab, vec2(240, 270))
  land(tab, vec2(440, 270), finger: 2)
  slide(tab, vec2(190, 270))
  slide(tab, vec2(490, 270), finger: 2)
  tab.finger_up()
  tab.finger_up(finger: 2)
  expect is_zoomed(tab, 1.5, about: pinched)

  drag_place(tab, vec2(88, 50), vec2(108, 60))
  expect is_zoomed(tab, 1.5, about: pinched, shift: vec2(20, 10))
  expect tab.is_visible(untried)

  tab.press("0")
  wait(2s)
  expect is_zoomed(tab, 1)
}

test "a pinch and a drag work through the scoreboard" {
  set_time_limit(12m)
  tab = open_paused()
  y = middle_of(tab.bounding_box(css(".colonies"))).y
  land(tab, vec2(240, y))
  land(tab, vec2(440, y), finger: 2)
  slide(tab, vec2(215, y))
  slide(tab, vec2(465, y), finger: 2)
  for finger in 1..=2 { tab.finger_up(finger: finger) }
  pinched = vec2(68, y / 5)
  expect is_zoomed(tab, 1.25, about: pinched)

  drag_place(tab, pinched, pinched + vec2(10, -5))
  expect is_zoomed(tab, 1.25, about: pinched, shift: vec2(10, -5))
}

// ## Magnifying the page

// Whether the browser magnifies the page when two fingers spread from 80 to 240 pixels apart, on
// each side of a point. A test's browser undoes that as they lift, so this looks before they do.
fn is_magnified_by_pinch(tab: BrowserTab, middle: Vec2) -> Bool {
  before = tab.bounding_box(css("canvas"))
  land(tab, middle - vec2(40, 0))
  land(tab, middle + vec2(40, 0), finger: 2)
  is_magnified = [(1, vec2(-120, 0)), (2, vec2(120, 0))].any(((finger, away)) => {
    slide(tab, middle + away, finger: finger)
    tab.bounding_box(css("canvas")) != before
  })

  for finger in 1..=2 { tab.finger_up(finger: finger) }
  is_magnified
}

fn expect_all_in_reach(tab: BrowserTab) {
  wait(100ms)
  expect tab.count(css(".colony")) == 3 and tab.texts(css(".plate")) == ["3,000 mg on the plate"]
  expect tab.bounding_boxes(css("button, .colony")).all(box => is_inside(box, 375, 660))
}

test "a pinch on the caption leaves every button and card on the screen" {
  set_time_limit(12m)
  tab = open_phone()
  tab.tap("Follow a scout")
  wait(100ms)
  expect not is_magnified_by_pinch(tab, middle_of(tab.bounding_box(css(".thought"))))

  land(tab, vec2(187, 400))
  slide(tab, vec2(100, 300))
  tab.finger_up()
  expect tab.count(css(".caption")) == 0
  expect_all_in_reach(tab)
}

test "a pinch on the guide loses no button, and one finger still scrolls it to its end" {
  set_time_limit(12m)
  tab = open_phone()
  tab.tap("How it works")
  wait(500ms)
  expect not is_magnified_by_pinch(tab, vec2(187, 330))

  expect not is_inside(tab.bounding_box("Back to the square"), 375, 660)
  for _ in 0..3 {
    land(tab, vec2(187, 550))
    slide(tab, vec2(187, 100))
    tab.finger_up()
  }

  expect is_inside(tab.bounding_box("Back to the square"), 375, 660)
  tab.tap("Back to the square")
  expect_all_in_reach(tab)
}

// Pinches across the window at `count` heights, from its top to its bottom, and returns those that
// magnify the page. `prepare` comes before each.
fn magnifying_rows(tab: BrowserTab, count: Int, prepare: fn()) -> List<Int> {
  List.filled_by(count, row => 5 + row * 630 / (count - 1)).filter(y => {
    prepare()
    is_magnified_by_pinch(tab, vec2(187, F32(y)))
  })
}

fn keep_open(tab: BrowserTab, dialog: Str, key: Str) {
  if tab.count(css(dialog)) == 1 { return }
  tab.press(key)
  wait(500ms)
  expect tab.count(css(dialog)) == 1
}

test "no pinch magnifies the page, wherever it begins and whatever is showing" {
  set_time_limit(20m)
  tab = open_phone()
  for key in ["s", "3", "d", "d"] { tab.press(key) }
  var rows = List<List<Int>>()
  rows.push(magnifying_rows(tab, 15, () => {
    tab.press("d")
    wait(100ms)
    expect tab.is_visible(css(".toast")) and tab.is_visible(css(".caption"))
  }))

  for (dialog, key) in [(".guide", "?"), (".choices", "n")] {
    rows.push(magnifying_rows(tab, 5, () => keep_open(tab, dialog, key)))
    if tab.count(css(dialog)) == 1 { tab.press("escape") }
  }

  run_to_midnight(tab)
  rows.push(magnifying_rows(tab, 5, () => keep_open(tab, ".result", "r")))
  expect rows == [[], [], [], []]
}

// ## The parasol

test "a pinch on the parasol and the bar of buttons leaves the match untouched" {
  set_time_limit(20m)
  tab = open_phone()
  points = [upright_point(tab, vec2(24, 24)), left_edge(tab, ".toolbar")]
  for (order, lifts_early) in [([1, 2], false), ([2, 1], false), ([1, 2], true)] {
    for finger in order { land(tab, points[finger - 1], finger: finger) }
    if lifts_early { tab.finger_up(finger: 2) }
    slide(tab, points[0] + vec2(100, 120))
    tab.finger_up()
    if not lifts_early { tab.finger_up(finger: 2) }
    expect is_parasol_at(tab, vec2(24, 24)) and tab.has_text(css(".hint"), "Drag the parasol")
  }

  run_to_midnight(tab)
  expect text_of(tab, ".score") == "6,691 mg | 7,702 mg | 6,851 mg" and tab.is_visible("You won")
}

test "a second finger stops the parasol where it is, until both have lifted" {
  set_time_limit(12m)
  tab = open_phone()
  (start, down) = (upright_point(tab, vec2(24, 24)), vec2(0, 50))
  moved = vec2(50 / upright_fit(tab).1, 0)  // The square is on its side.
  land(tab, start)
  slide(tab, start + down)
  land(tab, left_edge(tab, ".toolbar"), finger: 2)
  slide(tab, start + down * 2)
  for finger in 1..=2 { tab.finger_up(finger: finger) }
  expect is_parasol_at(tab, vec2(24, 24) + moved)

  land(tab, start + down)
  slide(tab, start + down * 2)
  tab.finger_up()
  expect is_parasol_at(tab, vec2(24, 24) + moved * 2)
}

test "a finger on a dialog or behind it also stops the parasol" {
  set_time_limit(12m)
  tab = open_phone()
  start = upright_point(tab, vec2(24, 24))
  for other in [vec2(30, 330), vec2(4, 330)] {
    land(tab, start)
    keep_open(tab, ".choices", "n")
    land(tab, other, finger: 2)
    tab.press("escape")
    slide(tab, start + vec2(100, 120))
    for finger in 1..=2 { tab.finger_up(finger: finger) }
    expect is_parasol_at(tab, vec2(24, 24))
  }
}

test "a finger on the ground makes a pinch with the mouse, which lets go of the parasol" {
  set_time_limit(12m)
  tab = open_phone()
  start = upright_point(tab, vec2(24, 24))
  move_mouse(tab, start)
  tab.pointer_down()
  land(tab, vec2(250, 380))
  move_mouse(tab, start + 50)
  tab.pointer_up()
  tab.finger_up()
  wait(100ms)
  expect tab.has_text(css(".hint"), "Drag the parasol") and figure(tab, ".plate") == 3000
}

// What happens to the finger that's on the parasol, and to the other one.
type Step = grab | pull | let_go | other_lands | other_slides | other_lifts

const pinches: List<List<Step>> = [
  [:grab, :other_lands, :pull, :other_lifts, :pull, :let_go],
  [:other_lands, :grab, :pull, :other_lifts, :pull, :let_go],
  [:other_lands, :other_slides, :grab, :pull, :let_go, :other_lifts],
  [:grab, :pull, :other_lands, :pull, :let_go, :grab, :pull, :other_lifts, :let_go],
]

// Takes the steps, and returns where the parasol belongs: it goes with a finger only until there
// has been a second one.
fn pinch(tab: BrowserTab, steps: [Step], parasol: Vec2, other: Vec2) -> Vec2 {
  var place = parasol, held = parasol, has_other_landed = false
  for step in steps {
    match step {
      :grab => {
        held = place
        land(tab, upright_point(tab, held))
      }
      :pull => {
        held += vec2(0, 8)
        slide(tab, upright_point(tab, held))
        if not has_other_landed { place = held }
      }
      :let_go => tab.finger_up()
      :other_lands => {
        has_other_landed = true
        land(tab, other, finger: 2)
      }
      :other_slides => slide(tab, other - vec2(0, 30), finger: 2)
      :other_lifts => tab.finger_up(finger: 2)
    }
  }

  place
}

test "no pinch moves the parasol or drops cake, wherever its other finger lands and whenever" {
  set_time_limit(20m)
  tab = open_phone()
  others = [
    "canvas",
    ".title",
    ".game button",
    ".toast",
    ".caption",
    ".toolbar",
    "[aria-label=Pause]",
    "[aria-label='Take back']",
  ]
  expect others.filter(other => not are_pinches_harmless(tab, other)) == []
}

fn are_pinches_harmless(tab: BrowserTab, other: Str) -> Bool {
  // The parasol goes to the middle of a new game, with the caption up and the whole square shown.
  begin_paused(tab, "Strong ants")
  for key in ["s", "-"] { tab.press(key) }
  var parasol = vec2(88, 50)
  land(tab, upright_point(tab, vec2(24, 24)))
  slide(tab, upright_point(tab, parasol))
  tab.finger_up()
  pinches.all(steps => {
    // A tap on a nest brings up the message.
    land(tab, upright_point(tab, Species.sun.nest()))
    tab.finger_up()
    wait(500ms)
    parasol = pinch(tab, steps, parasol, left_edge(tab, other))
    for _ in 0..3 { tab.press("-") }
    is_parasol_at(tab, parasol) and figure(tab, ".plate") == 3000
  })
}

// ## A followed scout

// Whether the end of a strong scout's gaster is where this zoom puts it. The window is 375 by 660,
// and shows the square on its side with her in the middle.
fn shows_tail(tab: BrowserTab, scout: Ant, zoom: F32) -> Bool {
  skip_ahead(tab, 200ms)
  tab.set_gpu_drawing(false)
  tail = scout.heading * (scout.habits().length * -0.42 * 3.75 * zoom)
  hue_of(tab.color_at(css("canvas"), 187.5 + F64(tail.y), 330 + F64(tail.x))) == Species.strong
}

test "on a phone, a pinch brings the followed scout closer, and then a drag leaves her" {
  set_time_limit(12m)
  tab = open_square()
  fast_forward(tab, 8s)  // By then the cake has gone, and can't hide her.
  tab.set_gpu_drawing(false)
  tab.click("Pause")
  tab.resize(375, 660)
  tab.click("Follow a scout")
  tab.click("Strong ants")
  wait(2s)
  scout = world_after(8s).nests[1].ants.first_where(ant => ant.is_scout()) else panic("no scouts")
  (caption, left) = (tab.texts(css(".thought")), tab.texts(css(".left")))
  expect shows_tail(tab, scout, 3.5) and not shows_tail(tab, scout, 5)

  land(tab, vec2(100, 220))
  land(tab, vec2(170, 220), finger: 2)
  slide(tab, vec2(85, 220))
  slide(tab, vec2(185, 220), finger: 2)
  tab.finger_up()
  slide(tab, vec2(225, 220), finger: 2)
  tab.finger_up(finger: 2)
  expect tab.attribute("Follow a scout", "aria-pressed") == "true"
  expect shows_tail(tab, scout, 5)
  expect tab.texts(css(".thought")) == caption and tab.texts(css(".left")) == left

  land(tab, vec2(100, 220))
  slide(tab, vec2(140, 220))
  tab.finger_up()
  expect tab.attribute("Follow a scout", "aria-pressed") == "false"
  expect tab.count(css(".thought")) == 0
}

fn is_following(tab: BrowserTab) -> Bool { tab.count(css(".caption")) == 1 }

// The third finger misses the ground, as one easily does on a phone, and lands on a panel.
fn landing_point(tab: BrowserTab, finger: Int) -> Vec2 {
  if finger < 3 { return vec2(F32(finger) * 120, 150) }
  left_edge(tab, if is_following(tab) { ".caption" } else { ".toolbar" })
}

// Up to three fingers come, move and go at random, until none is left. It's never just a tap.
// Returns whether it was a pinch from the start, and not a drag.
fn touch_at_random(tab: BrowserTab, edit dice: Dice) -> Bool {
  was_following = is_following(tab)
  var down = Set<Int>(), has_pinched = false, has_dragged = false
  loop {
    finger = dice.whole(1, 3)
    if not down.has(finger) {
      land(tab, landing_point(tab, finger), finger: finger)
      down.add(finger)
      has_pinched = has_pinched or down.size > 1
    } else if finger == 3 and not has_pinched {
      continue  // The browser would take this for scrolling.
    } else if not (has_pinched or has_dragged) or dice.chance(0.35) {
      (x, y) = (F32(dice.whole(10, 365)), F32(dice.whole(200, 730)))
      slide(tab, vec2(x, y), finger: finger)
      has_dragged = has_dragged or not has_pinched
    } else if dice.chance(0.1) {
      tab.cancel_touch()
      down = Set()
    } else {
      tab.finger_up(finger: finger)
      _ = down.swap_remove(finger)
    }

    expect is_following(tab) == (was_following and not has_dragged) and tab.is_visible(untried)
    if down.is_empty() { return not has_dragged }
  }
}

test "only a drag with one finger or the mouse stops following, and no pinch drops cake" {
  set_time_limit(12m)
  tab = open_tab("/")
  tab.resize(375, 740)
  var dice = Dice(1), pinch_count = 0
  for _ in 0..40 {
    if not is_following(tab) and dice.chance(0.8) { tab.press("s") }
    if touch_at_random(tab, edit dice) { pinch_count += 1 }
    if dice.chance(0.2) {
      drag_place(tab, vec2(20, 30), vec2(40, 30))
      expect not is_following(tab)
    }
  }

  expect 20 <= pinch_count <= 35
}

test "a pinch whose other finger is on a panel drops no cake, and a tap after it does" {
  set_time_limit(12m)
  (first, second) = each((1, 3), (3, 1))
  tab = open_tab("/")
  tab.resize(375, 740)
  for finger in [first, second] { land(tab, landing_point(tab, finger), finger: finger) }
  slide(tab, vec2(10, 600), finger: 3)
  for finger in [first, second] { tab.finger_up(finger: finger) }
  expect tab.is_visible(untried)

  tap_point(tab, landing_point(tab, 1))
  expect tab.is_visible("Drag the parasol to cool the stone.")
}
