// Page tests that nothing hides what the viewer needs to see or press.
import shading { Vec2, vec2 }
import test_tabs { BoundingBox, BrowserTab, css, open_tab, wait }
import ./helpers/games {
  begin_paused, open_busy, open_match, open_paused, open_square, run_to_midnight,
}
import ./helpers/looking { is_shown_upright, shows_nests }
import ./helpers/windows { is_inside, middle_of, windows }
import ./rules/species { Species }

with test_tabs

const toast = css(".toast")

fn open_full() -> BrowserTab {
  tab = open_paused()
  tab.press("1")
  for _ in 0..60 { tab.press("d") }
  tab
}

test "a full square says so once, however often it's asked, and leaves Pause in reach" {
  set_time_limit(12m)
  tab = open_full()
  for _ in 0..3 {
    tab.press("d")
    wait(100ms)
  }

  expect tab.bounding_boxes(toast).all(box => not box.overlaps(tab.bounding_box("Pause")))
  expect tab.count(toast) == 1
}

test "in any window, a message covers no button and no score" {
  set_time_limit(12m)
  tab = open_full()
  tab.press("s")
  for (width, height) in windows {
    tab.resize(width, height)
    for _ in 0..3 {
      tab.press("d")
      wait(100ms)
    }

    needed = tab.bounding_boxes(css("footer button, .colony, .game"))
    for box in tab.bounding_boxes(toast) {
      expect is_inside(box, width, height) and not needed.any(other => other.overlaps(box))
    }

    wait(3s)
  }
}

test "a narrow phone's cards have room for what each colony is doing" {
  set_time_limit(12m)
  tab = open_paused()
  tab.resize(320, 568)
  expect tab.texts(css(".sun .doing")) == ["Awaiting the sun"]
  expect not tab.overflows_horizontally(css(".colony"))
}

test "in any window, every panel is inside it and has room for its words" {
  set_time_limit(12m)
  tab = open_paused()
  begin_paused(tab, each("Just watch", "Strong ants"))
  tab.press("s")
  wait(100ms)
  expect windows.filter(((width, height)) => not does_all_fit(tab, width, height)) == []
}

fn does_all_fit(tab: BrowserTab, width: Int, height: Int) -> Bool {
  tab.resize(width, height)
  tab.bounding_boxes(css(".panel")).all(box => is_inside(box, width, height))
    and not tab.overflows_horizontally(css(".panel"))
}

test "in any window, with a mouse or a touch screen, the buttons are in one row and all in reach" {
  set_time_limit(12m)
  tab = open_square(has_touch_screen: each(false, true))
  tab.set_gpu_drawing(false)
  begin_paused(tab, "Strong ants")
  expect windows.filter(((width, height)) => not are_buttons_in_reach(tab, width, height)) == []
}

fn are_buttons_in_reach(tab: BrowserTab, width: Int, height: Int) -> Bool {
  tab.resize(width, height)
  (buttons, panels) = (tab.bounding_boxes(css("button")), tab.bounding_boxes(css(".panel")))
  buttons.size == 10
    and tab.bounding_box(css(".toolbar")).height < 60
    and not tab.overflows_horizontally(css(".toolbar, button"))
    and buttons.all(
      button => is_inside(button, width, height)
        and min(button.width, button.height) >= 24
        and panels.count(panel => panel.overlaps(button)) == 1
    )
}

test "in any window, the guide opens at its beginning" {
  set_time_limit(12m)
  tab = open_tab("/")
  for (width, height) in windows {
    tab.resize(width, height)
    tab.press("?")
    wait(500ms)
    expect tab.bounding_box(css(".guide h2")).y > tab.bounding_box(css(".guide")).y
    tab.press("escape")
  }
}

test "in any upright window, the whole square is shown clear of the title, the plate and the cards" {
  set_time_limit(12m)
  tab = open_match()
  for (width, height) in windows.filter(((width, height)) => height > width) {
    tab.resize(width, height)
    expect is_shown_upright(tab)
    header = tab.bounding_box(css("main > header"))
    expect tab.bounding_boxes(css(".title, .game, .colony"))
      .all(box => box.y + box.height <= header.y + header.height + 0.01)
  }
}

// On a phone that's held sideways, the whole square is 8 pixels clear of the header at its left and
// the toolbar below it. This gives the part of the window that's within `reach` cm of a place.
fn sideways_box(tab: BrowserTab, place: Vec2, reach: F64) -> BoundingBox {
  (window, header) = (tab.bounding_box(css("canvas")), tab.bounding_box(css("main > header")))
  (left, bottom) = (header.x + header.width + 8, tab.bounding_box(css(".toolbar")).y - 8)
  pixels = min((window.width - left) / 176, bottom / 100)
  BoundingBox {
    x: (left + window.width) / 2 + (F64(place.x) - 88 - reach) * pixels,
    y: bottom / 2 + (F64(place.y) - 50 - reach) * pixels,
    width: reach * 2 * pixels,
    height: reach * 2 * pixels,
  }
}

// A nest's mound reaches 6.5 cm from its hole.
fn are_nests_and_parasol_clear(tab: BrowserTab) -> Bool {
  mounds = Species.all.map(species => sideways_box(tab, species.nest(), 6.5))
  needed = mounds + [sideways_box(tab, vec2(24, 24), 2)]
  not tab.bounding_boxes(css(".panel")).any(panel => needed.any(box => box.overlaps(panel)))
}

test "when a game begins on a sideways phone, no panel covers a nest or the parasol's middle" {
  set_time_limit(12m)
  (choice, has_touch_screen) = each(("Just watch", false), ("Strong ants", true))
  tab = open_square(has_touch_screen: has_touch_screen)
  tab.set_gpu_drawing(false)
  for (width, height) in [(568, 320), (667, 375), (844, 390)] {
    tab.resize(width, height)
    tab.press("+")
    begin_paused(tab, choice)
    expect shows_nests(tab, place => middle_of(sideways_box(tab, place, 0)))
    expect are_nests_and_parasol_clear(tab)
  }
}

// A later morning may begin with news.
test "on any sideways phone, the hint and the news leave the nests and the parasol's middle clear" {
  set_time_limit(12m)
  tab = open_busy()
  tab.press("0")
  wait(2s)
  for (width, height) in windows.filter(((_, height)) => height < 500) {
    tab.resize(width, height)
    expect tab.is_visible(css(".hint")) and tab.count(css(".headlines li")) > 0
    expect are_nests_and_parasol_clear(tab)
  }
}

// A touch screen's words and buttons are larger.
test "in any window, a touch screen's dialogs have room for their buttons and figures" {
  set_time_limit(20m)
  tab = open_square(has_touch_screen: true)
  tab.set_gpu_drawing(false)
  tab.resize(320, 568)
  begin_paused(tab, "Strong ants")
  run_to_midnight(tab)
  expect tab.is_visible("You won")
  expect windows.filter(((width, height)) => not does_dialog_fit(tab, width, height)) == []
  tab.press("n")
  expect windows.filter(((width, height)) => not does_dialog_fit(tab, width, height)) == []
}

// It may scroll down, but not sideways.
fn does_dialog_fit(tab: BrowserTab, width: Int, height: Int) -> Bool {
  tab.resize(width, height)
  dialog = tab.bounding_box(css("dialog"))
  is_inside(dialog, width, height)
    and not tab.overflows_horizontally(css("dialog button"))
    and tab.bounding_boxes(css("dialog :is(button, th, td)"))
      .all(box => dialog.x + 4 < box.x and box.x + box.width < dialog.x + dialog.width - 4)
}
