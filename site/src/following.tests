// Page tests that the scout who's followed can be seen while she runs.
import shading { Vec2, direction, vec2 }
import test_tabs { BoundingBox, BrowserTab, css, wait }
import ./helpers/games { open_phone, open_square }
import ./helpers/looking { brightness }
import ./helpers/pointing { land, slide }
import ./helpers/reading { figure }
import ./helpers/windows { upright_point }
import ./sim/game
import ./sim/world { World }
import ./ui/thoughts

with test_tabs

// The caption of the quick scout who's followed, at the end of each second of fast forward at 60
// frames a second. It's none where she took another's place during that second.
fn captions_by_second(seconds: Int) -> List<Text?> {
  var world = World(game.first_morning), number: Int? = none, seen = List<Text?>()
  for _ in 0..seconds {
    var has_changed = false
    for _ in 0..60 {
      for _ in 0..4 { world.step() }
      ants = world.nests[0].ants
      if number is some(known) and ants[known].is_out() { continue }
      (number, has_changed) = (ants.find_where(ant => ant.is_scout()) else number, true)
    }

    ant = world.nests[0].ants[number else 0]
    seen.push(if has_changed { none } else { thoughts.describe(ant, world.commons.crumbs) })
  }

  seen
}

// Whether the pale halo that's 5 cm around her is about the window's middle, and no panel is over
// her. Ants and marks may hide some of it.
fn is_seen(tab: BrowserTab, width: Int, height: Int) -> Bool {
  pixels = 3.5 * min(F32(max(width, height)) / 176, F32(min(width, height)) / 100)
  middle = vec2(F32(width), F32(height)) / 2
  ways = List.filled_by(8, k => direction(F32(k) * 0.785) * pixels)
  has_halo = ways.count(
    way => brightest(tab, middle, way, [4.7, 5, 5.3]) > brightest(tab, middle, way, [4.2, 5.8]) + 5
  ) >= 5
  body = BoundingBox { x: F64(middle.x) - 12, y: F64(middle.y) - 12, width: 24, height: 24 }
  has_halo and not tab.bounding_boxes(css(".panel")).any(panel => panel.overlaps(body))
}

fn brightest(tab: BrowserTab, from: Vec2, way: Vec2, distances: [F32]) -> Int {
  points = distances.map(distance => from + way * distance)
  points.map(at => brightness(tab.color_at(css("canvas"), F64(at.x), F64(at.y)))).max() else 0
}

test "through 50 seconds of fast forward on a sideways phone, the scout is seen each second" {
  set_time_limit(20m)
  expect_scout_seen(568, 320)
}

test "through 50 seconds of fast forward on an upright phone, the scout is seen each second" {
  set_time_limit(20m)
  expect_scout_seen(320, 568)
}

fn expect_scout_seen(width: Int, height: Int) {
  tab = open_square(has_touch_screen: true)
  tab.set_gpu_drawing(false)
  tab.resize(width, height)
  tab.set_frame_rate(60)
  tab.press("n")
  tab.click("Just watch")
  for key in ["s", "f"] { tab.press(key) }
  wait(17ms)  // A game's first frame only starts its clock.
  var lost = List<Int>(), looks = 0
  for second, caption in captions_by_second(50) {
    wait(980ms)
    tab.set_gpu_drawing(caption is not none)
    wait(20ms)
    tab.set_gpu_drawing(false)
    thought = caption else continue
    expect tab.texts(css(".thought")) == [thought]
    if not is_seen(tab, width, height) { lost.push(second) }
    looks += 1
  }

  expect looks >= 25 and lost == []
}

test "a drag of the parasol keeps the followed scout, and one of the ground lets her go" {
  set_time_limit(12m)
  tab = open_phone()
  for key in ["s", "-"] { tab.press(key) }
  start = upright_point(tab, vec2(24, 24))
  land(tab, start)
  slide(tab, start + 50)
  tab.finger_up()
  wait(100ms)
  expect tab.is_visible(css(".caption"))

  land(tab, vec2(250, 380))
  slide(tab, vec2(200, 380))
  tab.finger_up()
  wait(100ms)
  expect tab.count(css(".caption")) == 0 and figure(tab, ".plate") == 3000
  expect tab.texts(css(".hint")) == ["Tap to drop cake."]
}
