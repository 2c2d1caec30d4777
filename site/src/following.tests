// Page tests of following a scout. What a pinch does meanwhile is with the other pinches, in
// pinching.tests.
import shading { Vec2, direction, vec2 }
import test_tabs { BoundingBox, BrowserTab, becomes_true, css, wait }
import ./helpers/games { fast_forward, open_busy, open_phone, open_square, skip_ahead, world_after }
import ./helpers/looking { brightness, color_of, hue_of }
import ./helpers/pointing { land, slide }
import ./helpers/reading { figure }
import ./helpers/windows { upright_point, windows }
import ./rules/species { Species }
import ./sim/game
import ./sim/square
import ./sim/world { World }
import ./ui/thoughts

with test_tabs

test "the camera follows a scout, and the page says what she's doing" {
  set_time_limit(12m)
  tab = open_square()
  fast_forward(tab, 8s)  // By then the cake has gone, and can't hide her.
  tab.set_gpu_drawing(false)
  tab.click("Pause")
  tab.click("Follow a scout")
  tab.click("Strong ants")
  skip_ahead(tab, 2s)
  world = world_after(8s)
  scout = world.nests[1].ants.first_where(ant => ant.is_scout()) else panic("no scouts")

  // She's in the middle of the window, three and a half times her usual size.
  gaster = square.size / 2 - scout.heading * (scout.habits().length * 0.3 * 3.5)
  expect hue_of(color_of(tab, gaster)) == Species.strong
  expect tab.texts(css(".thought")) == [thoughts.describe(scout, world.commons.crumbs)]
  expect tab.texts(css(".odds")) == [thoughts.odds(scout)]

  tab.press("0")
  skip_ahead(tab, 2s)
  expect tab.count(css(".thought")) == 0
  expect brightness(color_of(tab, Species.quick.nest())) < 20
}

test "whenever the caption says that she's outmatched, the odds under it say so too" {
  set_time_limit(12m)
  tab = open_square()
  tab.set_gpu_drawing(false)
  tab.click("Follow a scout")
  var retreats = 0
  for _ in 0..600 {
    wait(100ms)
    if tab.texts(css(".thought")) != ["She's outmatched, and retreats."] { continue }
    figures =
      tab.texts(css(".odds"))[0].split_text(" ").filter_map(word => word.replace(",", "").to_int())
    expect figures is [side, rivals] and rivals > side
    retreats += 1
  }

  expect retreats >= 5
}

test "a drag of the parasol keeps the followed scout, and one of the ground lets her go" {
  set_time_limit(12m)
  tab = open_phone()
  for key in ["s", "-"] { tab.press(key) }
  start = upright_point(tab, vec2(24, 24))
  land(tab, start)
  slide(tab, start + 50)
  tab.finger_up()
  wait(100ms)
  expect tab.is_visible(css(".caption"))

  land(tab, vec2(250, 380))
  slide(tab, vec2(200, 380))
  tab.finger_up()
  wait(100ms)
  expect tab.count(css(".caption")) == 0 and figure(tab, ".plate") == 3000
  expect tab.texts(css(".hint")) == ["Tap to drop cake."]
}

// ## Clear of the panels

// She's in the middle of the window, at a zoom of 3.5, and the largest ant is 3.4 cm long.
fn is_ant_clear(tab: BrowserTab, width: Int, height: Int) -> Bool {
  tab.resize(width, height)
  length = 3.4 * 3.5 * min(F64(max(width, height)) / 176, F64(min(width, height)) / 100)
  (x, y) = ((F64(width) - length) / 2, (F64(height) - length) / 2)
  ant = BoundingBox { x, y, width: length, height: length }
  tab.is_visible(css(".thought"))
    and not tab.bounding_boxes(css(".panel")).any(box => box.overlaps(ant))
}

test "in any window, no panel covers the scout that's being followed" {
  set_time_limit(12m)
  tab = open_busy()
  expect windows.filter(((width, height)) => not is_ant_clear(tab, width, height)) == []
}

// A touch screen's words and buttons are larger, and a caption this long takes two lines on a
// phone.
test "in any window, no panel covers her on a touch screen, even under a long caption" {
  set_time_limit(12m)
  tab = open_phone()
  for key in ["s", "f"] { tab.press(key) }
  expect becomes_true(50s, () => tab.texts(css(".thought"))[0].size >= 48)
  tab.press("p")
  expect windows.filter(((width, height)) => not is_ant_clear(tab, width, height)) == []
}

// ## While she runs

// The caption of the quick scout who's followed, at the end of each second of fast forward at 60
// frames a second. It's none where she took another's place during that second.
fn captions_by_second(seconds: Int) -> List<Text?> {
  var world = World(game.first_morning), number: Int? = none, seen = List<Text?>()
  for _ in 0..seconds {
    var has_changed = false
    for _ in 0..60 {
      for _ in 0..4 { world.step() }
      ants = world.nests[0].ants
      if number is some(known) and ants[known].is_out() { continue }
      (number, has_changed) = (ants.find_where(ant => ant.is_scout()) else number, true)
    }

    ant = world.nests[0].ants[number else 0]
    seen.push(if has_changed { none } else { thoughts.describe(ant, world.commons.crumbs) })
  }

  seen
}

// Whether the pale halo that's 5 cm around her is about the window's middle, and no panel is over
// her. Ants and marks may hide some of it.
fn is_seen(tab: BrowserTab, width: Int, height: Int) -> Bool {
  pixels = 3.5 * min(F32(max(width, height)) / 176, F32(min(width, height)) / 100)
  middle = vec2(F32(width), F32(height)) / 2
  ways = List.filled_by(8, k => direction(F32(k) * 0.785) * pixels)
  has_halo = ways.count(
    way => brightest(tab, middle, way, [4.7, 5, 5.3]) > brightest(tab, middle, way, [4.2, 5.8]) + 5
  ) >= 5
  body = BoundingBox { x: F64(middle.x) - 12, y: F64(middle.y) - 12, width: 24, height: 24 }
  has_halo and not tab.bounding_boxes(css(".panel")).any(panel => panel.overlaps(body))
}

fn brightest(tab: BrowserTab, from: Vec2, way: Vec2, distances: [F32]) -> Int {
  points = distances.map(distance => from + way * distance)
  points.map(at => brightness(tab.color_at(css("canvas"), F64(at.x), F64(at.y)))).max() else 0
}

test "through 50 seconds of fast forward on a sideways phone, the scout is seen each second" {
  set_time_limit(80m)
  expect_scout_seen(568, 320)
}

test "through 50 seconds of fast forward on an upright phone, the scout is seen each second" {
  set_time_limit(80m)
  expect_scout_seen(320, 568)
}

fn expect_scout_seen(width: Int, height: Int) {
  tab = open_square(has_touch_screen: true)
  tab.set_gpu_drawing(false)
  tab.resize(width, height)
  tab.set_frame_rate(60)
  tab.press("n")
  tab.click("Just watch")
  for key in ["s", "f"] { tab.press(key) }
  wait(17ms)  // A game's first frame only starts its clock.
  var lost = List<Int>(), looks = 0
  for second, caption in captions_by_second(50) {
    wait(980ms)
    tab.set_gpu_drawing(caption is not none)
    wait(20ms)
    tab.set_gpu_drawing(false)
    thought = caption else continue
    expect tab.texts(css(".thought")) == [thought]
    if not is_seen(tab, width, height) { lost.push(second) }
    looks += 1
  }

  expect looks >= 25 and lost == []
}
