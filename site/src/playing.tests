// Page tests of a match, from "New game" to the result.
import shading { Vec2, vec2 }
import test_tabs { BrowserTab, css, open_tab, wait }
import ./looking { back, color_of, fast_forward, open_paused, open_square, skip_ahead, tap }
import ./rules/species { Species }
import ./sim/world { World }

with test_tabs

fn text_of(tab: BrowserTab, selector: Str) -> Text { tab.texts(css(selector)).join(" | ") }

test "the page invites the viewer to back a colony, and offers each one or just watching" {
  tab = open_tab("/")
  expect tab.is_visible("Back a colony") and tab.count(css(".choices")) == 0
  tab.click("New game")
  expect tab.texts(css(".choices button"))
    == ["Quick ants", "Strong ants", "Sun ants", "Just watch", "Close"]
  tab.click("Close")
  expect tab.count(css(".choices")) == 0
}

// The colors of the parasol's first place, of each nest's surroundings and of the ground between.
fn picture(tab: BrowserTab) -> List<(Int, Int, Int)> {
  skip_ahead(tab, 200ms)
  tab.set_gpu_drawing(false)
  places =
    [vec2(24, 24), vec2(88, 50), vec2(66, 30)] + Species.all.map(species => species.nest() + 4)
  places.map(at => color_of(tab, at)).map(color => (color.r, color.g, color.b))
}

test "closing New game changes nothing, and Just watch begins as a fresh page does" {
  set_time_limit(12m)
  tab = open_square()
  tab.press("p")
  wait(100ms)
  (fresh, fresh_picture) = (tab.screen(), picture(tab))
  tab.press("f")
  wait(4s)
  for key in ["p", "right", "right", "down", "1"] { tab.press(key) }
  for _ in 0..60 { tab.press("d") }
  tab.press("s")
  wait(3s)
  meddled = tab.screen()
  expect meddled != fresh and tab.count(css(".caption")) == 1
  tab.press("n")
  wait(500ms)
  tab.press("escape")
  wait(500ms)
  expect tab.screen() == meddled

  // This drop is still waiting for a frame when the game is replaced.
  tab.press("d")
  tab.press("n")
  tab.click("Just watch")
  wait(300ms)
  expect tab.attribute("Pause", "aria-pressed") == "false"
  tab.press("p")
  wait(100ms)
  expect tab.screen() == fresh and picture(tab) == fresh_picture
}

// The figure at the start of a text, such as "1,234 mg left".
fn figure(tab: BrowserTab, selector: Str) -> Int {
  text_of(tab, selector).cut(' ').0.replace(",", "").to_int() else panic("there's no figure")
}

test "a match shows its morning, its colony and a plate that each piece comes off" {
  set_time_limit(12m)
  tab = open_paused()
  expect tab.count(css(".plate")) == 0
  back(tab, "Strong ants")
  expect text_of(tab, ".wager") == "Morning 1 · backing Strong ants"
  expect text_of(tab, ".plate") == "3,000 mg on the plate"
  before = World(1).weight_in_square()
  expect text_of(tab, ".title p") == "06:50 · stone 26 °C · {before.with_commas()} mg left"

  tab.click("Slice")
  tap(tab, vec2(88, 70))
  wait(100ms)
  slice = figure(tab, ".left") - before
  expect 1800 <= slice <= 2600 and figure(tab, ".plate") == 3000 - slice
  tap(tab, vec2(88, 70))
  wait(100ms)
  expect figure(tab, ".plate") == 0 and figure(tab, ".left") == before + 3000

  tab.press("f")
  wait(2s)
  expect tab.is_disabled("Send another cake")
  back(tab, "Just watch")
  expect tab.count(css(".plate")) == 0 and tab.is_visible("Back a colony")
}

test "a drop that comes to nothing gets one reason, which is always the latest" {
  set_time_limit(12m)
  tab = open_paused()
  back(tab, "Strong ants")
  left = figure(tab, ".left")
  tap(tab, vec2(57, 68))
  wait(100ms)
  expect reasons(tab) == ["That would land inside a nest's ring."]
  expect figure(tab, ".plate") == 3000 and figure(tab, ".left") == left
  expect tab.has_text(css(".hint"), "Tap to drop cake.")

  tap(tab, vec2(58, 68))
  wait(100ms)
  expect 150 <= figure(tab, ".left") - left <= 380
    and not tab.has_text(css(".hint"), "Tap to drop cake.")

  tab.press("3")
  for _ in 0..2 { tap(tab, vec2(88, 70)) }
  tap(tab, vec2(38, 68))
  wait(100ms)
  expect reasons(tab) == ["Your plate is empty."]
  wait(3s)
  expect reasons(tab) == []
  tab.press("d")
  wait(100ms)
  expect reasons(tab) == ["Your plate is empty."] and figure(tab, ".left") == left + 3000

  back(tab, "Strong ants")
  expect reasons(tab) == []
}

fn reasons(tab: BrowserTab) -> List<Text> {
  tab.texts(css(".toast")).map(toast => toast.replace("×", "").trim())
}
