// Page tests that cake falls only for a tap or a click that's meant for the square.
import shading { Vec2, vec2 }
import test_tabs { BrowserTab, css, wait }
import ./looking { figure, land, middle_of, open_phone, upright_point }

with test_tabs

// Touches a point of the window, and lets a tenth of a second pass.
fn touch(tab: BrowserTab, point: Vec2) {
  land(tab, point)
  tab.finger_up()
  wait(100ms)
}

test "a tap on the title, the plate or a card does nothing, and one on the hint drops cake" {
  set_time_limit(12m)
  tab = open_phone()
  touch(tab, upright_point(tab, vec2(88, 70)))
  left = figure(tab, ".plate")
  expect 150 <= 3000 - left <= 380
  tab.tap("Slice")
  for box in tab.bounding_boxes(css(".title, .plate, .colony")) {
    touch(tab, middle_of(box))
    expect figure(tab, ".plate") == left and tab.count(css(".toast")) == 0
  }

  tab.tap("Take back")
  wait(100ms)
  expect figure(tab, ".plate") == 3000
  touch(tab, middle_of(tab.bounding_box(css(".hint"))))
  expect 1800 <= 3000 - figure(tab, ".plate") <= 2600
}
