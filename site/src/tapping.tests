// Page tests that cake falls only for a tap or a click that's meant for the square.
import shading { Vec2, vec2 }
import test_tabs { BoundingBox, BrowserTab, becomes_true, css, open_tab, wait }
import ./helpers/games {
  begin_paused, open_paused, open_phone, open_square, run_to_midnight, skip_ahead,
}
import ./helpers/looking { shows_sponge }
import ./helpers/pointing { click_place, click_point, is_parasol_at, land, slide, tap_point }
import ./helpers/reading { figure, text_of, untried }
import ./helpers/windows { middle_of, sides_of, upright_point, windows }

with test_tabs

// Whether cake has fallen or been refused since this was last asked. It takes back any that fell.
fn has_dropped(tab: BrowserTab) -> Bool {
  wait(100ms)
  if tab.is_disabled("Take back") { return tab.count(css(".toast")) > 0 }
  tab.press("z")
  wait(100ms)
  true
}

// ## The ground

test "a tap drops the chosen size of cake where it lands" {
  set_time_limit(12m)
  tab = open_square()
  click_place(tab, vec2(20, 90))
  tab.click("Slice")
  click_place(tab, vec2(160, 30))
  skip_ahead(tab, 700ms)
  expect shows_sponge(tab, vec2(20, 90), 1)
  expect not shows_sponge(tab, vec2(20, 90), 3.3)
  expect shows_sponge(tab, vec2(160, 30), 3.3)
}

test "a click of the right button drops no cake, and one of the left does" {
  tab = open_tab("/")
  tab.right_click(css("canvas"))
  expect tab.is_visible(untried)
  tab.click(css("canvas"))
  expect tab.is_visible("Drag the parasol to cool the stone.")
}

test "a tap on the parasol drops cake, and doesn't count as moving it" {
  set_time_limit(12m)
  tab = open_phone()
  land(tab, upright_point(tab, vec2(24, 24)))
  tab.finger_up()
  expect is_parasol_at(tab, vec2(24, 24)) and figure(tab, ".plate") == 3000 - 230
  expect text_of(tab, ".hint") == "Drag the parasol to cool the stone."
}

// ## Panels

test "a tap on the title, the plate or a card does nothing, and one on the hint drops cake" {
  set_time_limit(12m)
  tab = open_phone()
  tap_point(tab, upright_point(tab, vec2(88, 70)))
  left = figure(tab, ".plate")
  expect 150 <= 3000 - left <= 380
  tab.tap("Slice")
  for box in tab.bounding_boxes(css(".title, .plate, .colony")) {
    tap_point(tab, middle_of(box))
    expect figure(tab, ".plate") == left and tab.count(css(".toast")) == 0
  }

  tab.tap("Take back")
  wait(100ms)
  expect figure(tab, ".plate") == 3000
  tap_point(tab, middle_of(tab.bounding_box(css(".hint"))))
  expect 1800 <= 3000 - figure(tab, ".plate") <= 2600
}

// The hint and the news are the only panels that a tap goes through.
const solid_panels = css(".panel:not(.hint, .headlines *)")

test "in any window, a click on a panel does nothing in Just watch" {
  set_time_limit(20m)
  expect_panels_solid("Just watch")
}

test "in any window, a click on a panel does nothing in a match" {
  set_time_limit(20m)
  expect_panels_solid("Strong ants")
}

fn expect_panels_solid(choice: Str) {
  tab = open_paused()
  begin_paused(tab, choice)
  tab.press("s")
  for (width, height) in windows {
    tab.resize(width, height)
    wait(100ms)
    before = tab.screen()
    for box in tab.bounding_boxes(solid_panels) {
      for point in sides_of(box, 1.5) { click_point(tab, point) }
    }

    wait(100ms)
    expect tab.screen() == before
  }
}

test "a tap that slips onto a panel or off it drops no cake, and one just beside it does" {
  set_time_limit(12m)
  tab = open_phone()
  for box in tab.bounding_boxes(css("header .panel")).filter(box => box.x < 20) {
    (inside, outside) = (sides_of(box, 1.5)[0], sides_of(box, -1.5)[0])
    for (from, to) in [(inside, outside), (outside, inside), (outside, outside)] {
      land(tab, from)
      slide(tab, to)
      tab.finger_up()
      expect has_dropped(tab) == (from == to)
    }
  }
}

test "a tap on a disabled button drops no cake, and one on the news does" {
  set_time_limit(12m)
  tab = open_phone()
  for button in ["Take back", "Send another cake"] {
    tap_point(tab, middle_of(tab.bounding_box(button)))
    expect not has_dropped(tab)
  }

  tab.press("f")
  expect becomes_true(20s, () => tab.count(css(".headlines li")) > 0)
  tab.press("p")
  tap_point(tab, middle_of(tab.bounding_box(css(".headlines li"))))
  expect has_dropped(tab)
}

// ## Buttons that close a dialog

// Opens "New game", and returns the middle of one of its buttons.
fn find_choice(tab: BrowserTab, label: Str) -> Vec2 {
  tab.click("New game")
  wait(500ms)
  middle_of(tab.bounding_box(css("dialog button", text: label)))
}

test "a double tap on Close drops no cake" {
  set_time_limit(12m)
  tab = open_phone()
  tab.tap("Slice")
  close = find_choice(tab, "Close")
  for _ in 0..2 { tap_point(tab, close) }
  expect tab.count(css("dialog")) == 0 and text_of(tab, ".plate") == "3,000 mg on the plate"
  expect tab.count(css(".toast")) == 0
}

test "a double click on a colony drops no cake, and a click there a second later does" {
  set_time_limit(12m)
  tab = open_paused()
  choice = find_choice(tab, "Sun ants")
  click_point(tab, choice)
  wait(100ms)
  click_point(tab, choice)
  wait(1s)
  expect figure(tab, ".plate") == 3000 and tab.is_disabled("Take back")
  click_point(tab, choice)
  wait(100ms)
  expect 150 <= 3000 - figure(tab, ".plate") <= 380
}

test "just after a colony is chosen, a click elsewhere drops a morsel there" {
  set_time_limit(12m)
  tab = open_paused()
  click_point(tab, find_choice(tab, "Sun ants"))
  wait(100ms)
  click_place(tab, vec2(170, 95))
  skip_ahead(tab, 700ms)
  expect 150 <= 3000 - figure(tab, ".plate") <= 380 and shows_sponge(tab, vec2(170, 95), 1)
}

// Whether a click at each side of a box drops cake, this many pixels inside it.
fn drops_at_sides(tab: BrowserTab, box: BoundingBox, depth: F32) -> Bool {
  for point in sides_of(box, depth) { click_point(tab, point) }
  has_dropped(tab)
}

// Presses one of the open dialog's buttons, and says whether cake is then dropped by clicks on its
// place after no time, 0.4 seconds and 0.6.
fn drops_after(tab: BrowserTab, label: Str) -> List<Bool> {
  wait(500ms)
  button = css("dialog button", text: label)
  tab.focus(button)  // This scrolls to it.
  box = tab.bounding_box(button)
  tab.click(button)
  var drops = List<Bool>()
  for pause in [0ms, 300ms, 100ms] {
    wait(pause)
    drops.push(drops_at_sides(tab, box, 2))
  }

  wait(3s)  // Any message has gone by then.
  drops
}

test "the place of any button that closes a dialog drops no cake for half a second" {
  set_time_limit(20m)
  tab = open_paused()
  var seen = List<(Text, List<Bool>)>()
  for key in ["?", "n"] {
    tab.press(key)
    labels = tab.texts(css("dialog button"))
    tab.press("escape")
    for label in labels {
      tab.press(key)
      seen.push((label, drops_after(tab, label)))
    }
  }

  // Nothing falls after midnight, so only the result's buttons that begin a game are tried.
  begin_paused(tab, "Strong ants")
  for label in ["Same morning", "Next morning"] {
    run_to_midnight(tab)
    seen.push((label, drops_after(tab, label)))
  }

  expect seen.size == 8 and seen.filter(((_, drops)) => drops != [false, false, true]) == []
}

test "two buttons in a row both shield their places, and keys and other clicks work at once" {
  set_time_limit(12m)
  tab = open_paused()
  tab.press("n")
  wait(500ms)
  boxes = ["Close", "Just watch"].map(label => tab.bounding_box(label))
  tab.click("Close")
  tab.press("n")
  tab.press_in("Just watch", "enter")
  expect not boxes.any(box => drops_at_sides(tab, box, 2))
  expect drops_at_sides(tab, boxes[1], -2)
  tab.press("d")
  expect has_dropped(tab)
}
