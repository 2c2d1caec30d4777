// Page tests of a match, from "New game" to the result.
import math
import shading { Vec2, vec2 }
import test_tabs { BrowserTab, css, open_tab, wait }
import ./helpers/games {
  begin_paused, open_match, open_paused, open_square, run_to_midnight, skip_ahead, wait_small,
}
import ./helpers/looking { brightness, color_of, hue_of, is_shown_upright, shows_sponge }
import ./helpers/pointing { click_place, drag_place, land, slide, tap_point }
import ./helpers/reading { figure, text_of }
import ./helpers/windows { is_inside }
import ./rules/species { Species }
import ./sim/world { World }

with test_tabs

test "the page invites the viewer to back a colony, and offers each one or just watching" {
  tab = open_tab("/")
  expect tab.is_visible("Back a colony") and tab.count(css(".choices")) == 0
  tab.click("New game")
  expect tab.texts(css(".choices button"))
    == ["Quick ants", "Strong ants", "Sun ants", "Just watch", "Close"]
  tab.click("Close")
  expect tab.count(css(".choices")) == 0
}

// The colors of the parasol's first place, of each nest's surroundings and of the ground between.
fn picture(tab: BrowserTab) -> List<(Int, Int, Int)> {
  skip_ahead(tab, 200ms)
  tab.set_gpu_drawing(false)
  places =
    [vec2(24, 24), vec2(88, 50), vec2(66, 30)] + Species.all.map(species => species.nest() + 4)
  places.map(at => color_of(tab, at)).map(color => (color.r, color.g, color.b))
}

test "closing New game changes nothing, and Just watch begins as a fresh page does" {
  set_time_limit(12m)
  tab = open_square()
  tab.press("p")
  wait(100ms)
  (fresh, fresh_picture) = (tab.screen(), picture(tab))
  tab.press("f")
  wait(4s)
  for key in ["p", "right", "right", "down", "1"] { tab.press(key) }
  for _ in 0..60 { tab.press("d") }
  tab.press("s")
  wait(3s)
  meddled = tab.screen()
  expect meddled != fresh and tab.count(css(".caption")) == 1
  tab.press("n")
  wait(500ms)
  tab.press("escape")
  wait(500ms)
  expect tab.screen() == meddled

  // This drop is still waiting for a frame when the game is replaced.
  tab.press("d")
  tab.press("n")
  tab.click("Just watch")
  wait(300ms)
  expect tab.attribute("Pause", "aria-pressed") == "false"
  tab.press("p")
  wait(100ms)
  expect tab.screen() == fresh and picture(tab) == fresh_picture
}

test "a match shows its morning, its colony and a plate that each piece comes off" {
  set_time_limit(12m)
  tab = open_paused()
  expect tab.count(css(".plate")) == 0
  begin_paused(tab, "Strong ants")
  expect text_of(tab, ".wager") == "Morning 1 · backing Strong ants"
  expect text_of(tab, ".plate") == "3,000 mg on the plate"
  before = World(1).weight_in_square()
  expect text_of(tab, ".title p") == "06:50 · stone 26 °C · {before.with_commas()} mg left"

  tab.click("Slice")
  click_place(tab, vec2(88, 70))
  wait(100ms)
  slice = figure(tab, ".left") - before
  expect 1800 <= slice <= 2600 and figure(tab, ".plate") == 3000 - slice
  click_place(tab, vec2(88, 70))
  wait(100ms)
  expect figure(tab, ".plate") == 0 and figure(tab, ".left") == before + 3000

  tab.press("f")
  wait(2s)
  expect tab.is_disabled("Send another cake")
  begin_paused(tab, "Just watch")
  expect tab.count(css(".plate")) == 0 and tab.is_visible("Back a colony")
}

test "a drop that comes to nothing gets one reason, which is always the latest" {
  set_time_limit(12m)
  tab = open_match()
  left = figure(tab, ".left")
  click_place(tab, vec2(57, 68))
  wait(100ms)
  expect reasons(tab) == ["That would land inside a nest's ring."]
  expect figure(tab, ".plate") == 3000 and figure(tab, ".left") == left
  expect tab.has_text(css(".hint"), "Tap to drop cake.")

  click_place(tab, vec2(58, 68))
  wait(100ms)
  expect 150 <= figure(tab, ".left") - left <= 380
    and not tab.has_text(css(".hint"), "Tap to drop cake.")

  tab.press("3")
  for _ in 0..2 { click_place(tab, vec2(88, 70)) }
  click_place(tab, vec2(38, 68))
  wait(100ms)
  expect reasons(tab) == ["Your plate is empty."]
  wait(3s)
  expect reasons(tab) == []
  tab.press("d")
  wait(100ms)
  expect reasons(tab) == ["Your plate is empty."] and figure(tab, ".left") == left + 3000

  begin_paused(tab, "Strong ants")
  expect reasons(tab) == []
}

fn reasons(tab: BrowserTab) -> List<Text> {
  tab.texts(css(".toast")).map(toast => toast.replace("×", "").trim())
}

// Whether a colony's color shows at most of the places that are this far from its nest. They're ten
// degrees apart, on the side that the cake isn't crossing.
fn is_circled(tab: BrowserTab, species: Species, radius: F32) -> Bool {
  first = if species == :sun { 23 } else { 5 }
  ways = List.filled_by(8, k => shading.direction((F32(first + k) + 0.5) * F32(math.tau) / 36))
  ways.count(way => hue_of(color_of(tab, species.nest() + way * radius)) == species) >= 6
}

test "in a match each nest has a ring of 20 cm, and otherwise it has none" {
  set_time_limit(12m)
  tab = open_square()
  expect not Species.all.any(species => is_circled(tab, species, 20))
  tab.set_gpu_drawing(false)
  begin_paused(tab, "Sun ants")
  skip_ahead(tab, 200ms)
  for species in Species.all {
    expect [F32(19), 20, 21].map(radius => is_circled(tab, species, radius)) == [false, true, false]
  }
}

test "a game that's chosen while the GPU is lost shows none of the last one, and begins later" {
  set_time_limit(12m)
  tab = open_paused()
  begin_paused(tab, "Sun ants")
  tab.lose_gpu(missing_for: 1s)
  wait(200ms)
  expect tab.count(css(".plate")) == 1
  begin_paused(tab, "Quick ants")
  expect tab.count(css(".plate, .colony, .weather")) == 0
  wait(3s)
  expect text_of(tab, ".wager") == "Morning 1 · backing Quick ants"
}

// ## Midnight

fn rows(tab: BrowserTab) -> List<Text> { tab.texts(css(".result tbody tr")) }

fn has_result(tab: BrowserTab) -> Bool { tab.count(css(".result")) == 1 }

const left_alone: List<Text> = [
  "Quick ants 6,691 6,691 0",
  "Strong ants 7,702 7,702 0",
  "Sun ants 6,851 6,851 0",
]

test "a match that's left alone ends at 00:00, and nothing that the viewer does then changes it" {
  set_time_limit(20m)
  tab = open_paused()
  begin_paused(tab, "Quick ants")
  tab.press("f")
  wait_small(tab, 53s)
  tab.press("f")
  wait(1900ms)
  expect not has_result(tab)
  wait(100ms)
  expect text_of(tab, ".result h2") == "You lost" and rows(tab) == left_alone
  expect text_of(tab, ".summary") == "Morning 1 · backing Quick ants. You used 0 mg of cake."

  tab.click("See the square")
  expect text_of(tab, ".title p") == "00:00 · stone 17 °C · 7,883 mg left"
  expect text_of(tab, ".score") == "6,691 mg | 7,702 mg | 6,851 mg"
  (figures, at_midnight) = (text_of(tab, "main > header"), picture(tab))
  click_place(tab, vec2(88, 50))
  for key in ["d", "c", "right", "right", "down", "f"] { tab.press(key) }
  drag_place(tab, vec2(24, 24), vec2(66, 30))
  wait_small(tab, 15s)
  expect text_of(tab, "main > header") == figures and picture(tab) == at_midnight

  // Closing "New game" goes back to the result that it was opened from.
  tab.click("Result")
  tab.press("n")
  expect not has_result(tab) and tab.count(css(".choices")) == 1
  tab.press("escape")
  expect rows(tab) == left_alone
}

test "drops in a ring, the key for a cake, following and the pace change no score" {
  set_time_limit(20m)
  tab = open_match()
  tab.resize(880, 600)  // This shows 10 cm above the square.
  wait(100ms)
  click_place(tab, vec2(57, 78))
  tab.press("3")
  click_place(tab, vec2(92, 1))
  wait(100ms)
  expect reasons(tab) == ["That would land inside a nest's ring."] and figure(tab, ".plate") == 3000

  tab.press("p")
  wait(6s)
  for key in ["c", "s", "p"] {
    tab.press(key)
    wait(500ms)
  }

  // The result waits for the guide to close.
  tab.press("f")
  tab.press("?")
  wait_small(tab, 54s)
  expect not has_result(tab)
  tab.press("escape")
  expect text_of(tab, ".result h2") == "You won" and rows(tab) == left_alone
}

// A column of the result's table, from 1 to 3.
fn column(tab: BrowserTab, number: Int) -> List<Text> {
  tab.texts(css(".result tbody tr > :nth-child({number + 1})"))
}

test "the result tells the difference that was made, and leads to the same morning or the next" {
  set_time_limit(20m)
  tab = open_paused()
  begin_paused(tab, "Sun ants")
  tab.press("3")
  for _ in 0..2 { click_place(tab, vec2(88, 70)) }
  run_to_midnight(tab)
  expect text_of(tab, ".summary") == "Morning 1 · backing Sun ants. You used 3,000 mg of cake."
  expect column(tab, 1).map(score => "{score} mg") == tab.texts(css(".score"))
  expect column(tab, 2) == ["6,691", "7,702", "6,851"]
  figures = List.filled_by(
    3,
    k => column(tab, k + 1).filter_map(text => text.replace(",", "").replace("−", "-").to_int()),
  )
  for k in 0..3 {
    expect figures[2][k] == figures[0][k] - figures[1][k] and figures[2][k] != 0
  }

  tab.click("Same morning")
  wait(200ms)
  expect text_of(tab, ".stake > *") == "3,000 mg on the plate | Morning 1 · backing Sun ants"
  run_to_midnight(tab)
  expect rows(tab) == left_alone

  tab.click("Next morning")
  wait(200ms)
  expect text_of(tab, ".wager") == "Morning 2 · backing Sun ants" and not has_result(tab)
  run_to_midnight(tab)
  expect column(tab, 1) != ["6,691", "7,702", "6,851"] and column(tab, 3) == ["0", "0", "0"]

  tab.click(css(".result button", text: "New game"))
  tab.click("Quick ants")
  wait(200ms)
  expect text_of(tab, ".wager") == "Morning 1 · backing Quick ants" and not has_result(tab)
}

// The README's example.
test "a slice at (88, 70) helps the strong ants to 10,057 mg" {
  set_time_limit(20m)
  tab = open_match()
  tab.click("Slice")
  click_place(tab, vec2(88, 70))
  wait(100ms)
  expect figure(tab, ".plate") == 921
  run_to_midnight(tab)
  expect tab.is_visible("You won") and tab.has_text(css(".summary"), "You used 2,079 mg")
  expect column(tab, 1) == ["5,031", "10,057", "4,363"]
  expect column(tab, 3) == ["−1,660", "+2,355", "−2,488"]
}

test "a finger that's on the parasol at midnight doesn't spoil the next game's first tap" {
  set_time_limit(20m)
  tab = open_paused()
  begin_paused(tab, "Quick ants")
  land(tab, vec2(120, 130))
  slide(tab, vec2(140, 150))
  run_to_midnight(tab)
  tab.finger_up()
  tab.click("Same morning")
  wait(200ms)
  tap_point(tab, vec2(440, 350))
  expect figure(tab, ".plate") < 3000
}

// Presses Tab until a button has the focus, which has to bring all of it into the window.
fn tab_to(tab: BrowserTab, button: Str) {
  target = css("dialog button", text: button)
  for _ in 0..8 {
    if not tab.is_focused(target) { tab.press("tab") }
  }

  expect tab.is_focused(target) and is_in_small_window(tab, target)
}

fn is_in_small_window(tab: BrowserTab, target: Str) -> Bool {
  tab.bounding_boxes(target).all(box => is_inside(box, 320, 568))
}

test "in the smallest window, keys alone play a match and go on to the next morning" {
  set_time_limit(20m)
  tab = open_paused()
  tab.resize(320, 568)
  tab.press("n")
  for button in ["Close", "Just watch", "Sun ants"] { tab_to(tab, button) }
  tab.press("enter")
  expect is_shown_upright(tab) and text_of(tab, ".wager") == "Morning 1 · backing Sun ants"
  expect is_in_small_window(tab, css(".panel, button"))
    and not tab.overflows_horizontally(css(".panel"))

  tab.press("d")
  run_to_midnight(tab)
  used = 3000 - figure(tab, ".plate")
  expect used >= 150 and tab.has_text(css(".summary"), "You used {used} mg of cake.")
  expect is_in_small_window(tab, css(".result :is(h2, p, th, td, button)"))
  expect not tab.overflows_horizontally(css(".result, .result div"))

  tab_to(tab, "See the square")
  tab.press("enter")
  expect not has_result(tab)
  for key in ["+", "r"] { tab.press(key) }
  for button in ["Same morning", "New game", "Next morning"] { tab_to(tab, button) }
  tab.press("enter")
  expect is_shown_upright(tab)
  expect text_of(tab, ".stake > *") == "3,000 mg on the plate | Morning 2 · backing Sun ants"
}

test "with no WebGPU, the same keys show no plate, morning or result" {
  set_time_limit(2m)
  tab = open_tab("/")
  tab.set_frame_rate(4)
  for key in ["n", "tab", "tab", "tab", "enter", "d", "f"] { tab.press(key) }
  wait(4m)
  tab.press("r")
  expect tab.count(css("dialog")) == 0
  expect ["plate", "Morning", "Result"].all(word => not tab.screen().contains(word))
}

// ## Taking back

// The key chooses the serving.
fn drop(tab: BrowserTab, key: Str, place: Vec2) {
  tab.press(key)
  click_place(tab, place)
  wait(100ms)
}

fn press_z(tab: BrowserTab) {
  tab.press("z")
  wait(100ms)
}

// The milligrams on the plate, and in the square.
fn weights(tab: BrowserTab) -> (Int, Int) { (figure(tab, ".plate"), figure(tab, ".left")) }

fn expect_nothing_to_take_back(tab: BrowserTab) {
  before = tab.screen()
  expect tab.is_disabled("Take back")
  press_z(tab)
  expect tab.screen() == before and tab.is_disabled("Take back")
}

test "the button takes back a slice, and is then disabled until the next drop" {
  set_time_limit(12m)
  tab = open_match()
  before = figure(tab, ".left")
  expect_nothing_to_take_back(tab)
  drop(tab, "3", vec2(88, 70))
  expect figure(tab, ".plate") <= 1200
  tab.click("Take back")
  wait(100ms)
  expect weights(tab) == (3000, before) and not tab.has_text(css(".hint"), "Tap to drop cake.")
  expect_nothing_to_take_back(tab)

  // The keys still work after the button that had the focus is disabled, even within one frame.
  for key in ["d", "z", "z"] { tab.press(key) }
  wait(100ms)
  expect weights(tab) == (3000, before)
  tab.press("d")
  wait(100ms)
  expect figure(tab, ".plate") <= 1200 and tab.is_enabled("Take back")
}

test "Z takes back a handful and leaves the morsel before it, which the result counts as used" {
  set_time_limit(20m)
  tab = open_match()
  drop(tab, "2", vec2(88, 70))
  with_morsel = weights(tab)
  morsel = 3000 - with_morsel.0
  drop(tab, "1", vec2(88, 70))
  expect 150 <= morsel <= 380 and figure(tab, ".plate") < 3000 - morsel
  press_z(tab)
  expect weights(tab) == with_morsel
  expect_nothing_to_take_back(tab)
  run_to_midnight(tab)
  expect tab.has_text(css(".summary"), "You used {morsel} mg of cake.")
}

test "five seconds later, Z takes a slice out of the picture, and the clock runs on" {
  set_time_limit(12m)
  tab = open_match()
  tab.press("p")
  drop(tab, "3", vec2(170, 95))
  skip_ahead(tab, 5s)
  landed = vec2(168, 92)  // It's kept inside the edge.
  expect shows_sponge(tab, landed, 1) and text_of(tab, ".weather").starts_with("07:10")
  tab.press("z")
  skip_ahead(tab, 300ms)
  expect not shows_sponge(tab, landed, 1) and figure(tab, ".plate") == 3000
  expect text_of(tab, ".weather").starts_with("07:10")
  skip_ahead(tab, 2s)
  expect text_of(tab, ".weather").starts_with("07:20")
}

test "Z refills an empty plate with the second slice, which can be dropped and taken back again" {
  set_time_limit(12m)
  tab = open_match()
  drop(tab, "3", vec2(88, 70))
  with_first = weights(tab)
  for _ in 0..2 { drop(tab, "3", vec2(88, 70)) }
  expect figure(tab, ".plate") == 0 and reasons(tab) == ["Your plate is empty."]
  press_z(tab)
  expect weights(tab) == with_first and reasons(tab) == []

  drop(tab, "2", vec2(88, 70))
  expect 150 <= with_first.0 - figure(tab, ".plate") <= 380
  press_z(tab)
  expect weights(tab) == with_first
}

test "Z passes over a try of which nothing fell, and leaves the parasol where it was put" {
  set_time_limit(12m)
  tab = open_match()
  before = figure(tab, ".left")
  drop(tab, "1", vec2(58, 68))
  drop(tab, "2", vec2(57, 68))
  expect figure(tab, ".plate") < 3000 and reasons(tab) == ["That would land inside a nest's ring."]
  drag_place(tab, vec2(24, 24), vec2(150, 40))
  press_z(tab)
  expect weights(tab) == (3000, before)
  skip_ahead(tab, 200ms)
  expect brightness(color_of(tab, vec2(150, 40) + 0.7)) > 190
}

test "in Just watch, Z makes room for one more on a full square" {
  set_time_limit(12m)
  tab = open_paused()
  begin_paused(tab, "Just watch")
  room = 699 - World(1).commons.crumbs.pieces.size
  for (key, times) in [("1", room / 12), ("2", room % 12)] {
    tab.press(key)
    for _ in 0..times { tab.press("d") }
  }

  wait(100ms)
  with_699 = figure(tab, ".left")
  for _ in 0..2 {
    drop(tab, "2", vec2(88, 70))
    expect 150 <= figure(tab, ".left") - with_699 <= 380 and reasons(tab) == []
    drop(tab, "2", vec2(88, 70))
    expect reasons(tab) == ["The square is full. Let the ants clear some of it."]
    press_z(tab)
    expect figure(tab, ".left") == with_699 and reasons(tab) == []
  }
}

test "a new game has nothing to take back, and ends as an untouched one does" {
  set_time_limit(20m)
  tab = open_match()
  drop(tab, "3", vec2(88, 70))
  expect tab.is_enabled("Take back")
  begin_paused(tab, "Strong ants")
  expect_nothing_to_take_back(tab)
  run_to_midnight(tab)
  expect rows(tab) == left_alone
}

test "Z works in fast forward, but not after midnight" {
  set_time_limit(20m)
  tab = open_match()
  tab.press("f")
  wait_small(tab, 53s)
  drop(tab, "3", vec2(88, 70))
  press_z(tab)
  expect figure(tab, ".plate") == 3000
  drop(tab, "3", vec2(88, 70))
  expect tab.is_enabled("Take back")
  wait(1s)
  tab.click("See the square")
  expect figure(tab, ".plate") <= 1200
  expect_nothing_to_take_back(tab)
}

test "a slice that's taken back at once costs nothing, and still changes the scores" {
  set_time_limit(20m)
  tab = open_match()
  drop(tab, "3", vec2(88, 70))
  press_z(tab)
  run_to_midnight(tab)
  expect tab.is_visible("You won") and tab.has_text(css(".summary"), "You used 0 mg")
  expect column(tab, 1) == ["5,434", "8,664", "4,921"]
  expect column(tab, 3) == ["−1,257", "+962", "−1,930"]
}
