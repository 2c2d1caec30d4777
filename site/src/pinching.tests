// Page tests that a pinch changes nothing but the camera, wherever its fingers land.
import test_tabs { BrowserTab, css, wait }
import ./looking { is_inside, land, open_phone, slide }

with test_tabs

// Whether the browser magnifies the page when two fingers spread from 80 to 240 pixels apart, on
// each side of a point. A test's browser undoes that as they lift, so this looks before they do.
fn is_magnified_by_pinch(tab: BrowserTab, x: F64, y: F64) -> Bool {
  before = tab.bounding_box(css("canvas"))
  land(tab, x - 40, y)
  land(tab, x + 40, y, finger: 2)
  slide(tab, x - 120, y)
  slide(tab, x + 120, y, finger: 2)
  during = tab.bounding_box(css("canvas"))
  for finger in 1..=2 { tab.finger_up(finger: finger) }
  during != before
}

fn expect_all_in_reach(tab: BrowserTab) {
  wait(100ms)
  expect tab.count(css(".colony")) == 3 and tab.texts(css(".plate")) == ["3,000 mg on the plate"]
  expect tab.bounding_boxes(css("button, .colony")).all(box => is_inside(box, 375, 660))
}

test "a pinch on the caption leaves every button and card on the screen" {
  set_time_limit(12m)
  tab = open_phone()
  tab.tap("Follow a scout")
  wait(100ms)
  line = tab.bounding_box(css(".thought"))
  expect not is_magnified_by_pinch(tab, 187, line.y + line.height / 2)

  land(tab, 187, 400)
  slide(tab, 100, 300)
  tab.finger_up()
  expect tab.count(css(".caption")) == 0
  expect_all_in_reach(tab)
}

test "a pinch on the guide loses no button, and one finger still scrolls it to its end" {
  set_time_limit(12m)
  tab = open_phone()
  tab.tap("How it works")
  wait(500ms)
  expect not is_magnified_by_pinch(tab, 187, 330)

  expect not is_inside(tab.bounding_box("Back to the square"), 375, 660)
  for _ in 0..3 {
    land(tab, 187, 550)
    slide(tab, 187, 100)
    tab.finger_up()
  }

  expect is_inside(tab.bounding_box("Back to the square"), 375, 660)
  tab.tap("Back to the square")
  expect_all_in_reach(tab)
}
