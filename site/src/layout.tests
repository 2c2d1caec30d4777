// Page tests that nothing hides what the viewer needs to see or press.
import test_tabs { BrowserTab, css, wait }
import ./looking { open_paused }

with test_tabs

const toast = css("[data-kind]")

fn open_full() -> BrowserTab {
  tab = open_paused()
  tab.press("1")
  for _ in 0..60 { tab.press("d") }
  tab
}

test "a full square says so once, however often it's asked, and leaves Pause in reach" {
  set_time_limit(12m)
  tab = open_full()
  for _ in 0..3 {
    tab.press("d")
    wait(100ms)
  }

  expect tab.bounding_boxes(toast).all(box => not box.overlaps(tab.bounding_box("Pause")))
  expect tab.count(toast) == 1
}
