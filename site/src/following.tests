// Page tests that the scout who's followed can be seen while she runs.
import shading { vec2 }
import test_tabs { BoundingBox, BrowserTab, css, wait }
import ./looking { hue_of, open_square }
import ./rules/species { Species }
import ./sim/ant { Ant }
import ./sim/game
import ./sim/world { World }
import ./ui/thoughts

with test_tabs

// The quick scout who's followed at the end of each second of fast forward, at 60 frames a second,
// with her caption. It's none where she took another's place during that second.
fn scouts_by_second(seconds: Int) -> List<(Ant, Text)?> {
  var world = World(game.first_morning), number: Int? = none, seen = List<(Ant, Text)?>()
  for _ in 0..seconds {
    var has_changed = false
    for _ in 0..60 {
      for _ in 0..4 { world.step() }
      ants = world.nests[0].ants
      if number is some(known) and ants[known].is_out() { continue }
      (number, has_changed) = (ants.find_where(ant => ant.is_scout()) else number, true)
    }

    ant = world.nests[0].ants[number else 0]
    seen.push(if has_changed { none } else { (ant, thoughts.describe(ant, world.commons.crumbs)) })
  }

  seen
}

// Whether her gaster is drawn just behind the window's middle, and no panel is over her.
fn is_seen(tab: BrowserTab, scout: Ant, width: Int, height: Int) -> Bool {
  pixels = 3.5 * min(F32(max(width, height)) / 176, F32(min(width, height)) / 100)
  back = scout.heading * (scout.habits().length * -0.3 * pixels)
  middle = vec2(F32(width), F32(height)) / 2
  gaster = middle + (if width > height { back } else { vec2(back.y, back.x) })
  body = BoundingBox { x: F64(middle.x) - 12, y: F64(middle.y) - 12, width: 24, height: 24 }
  hue_of(tab.color_at(css("canvas"), F64(gaster.x), F64(gaster.y))) == Species.quick
    and not tab.bounding_boxes(css(".panel")).any(panel => panel.overlaps(body))
}

test "through 50 seconds of fast forward on the smallest phone, the scout is seen each second" {
  set_time_limit(20m)
  (width, height) = each((568, 320), (320, 568))
  tab = open_square(has_touch_screen: true)
  tab.set_gpu_drawing(false)
  tab.resize(width, height)
  tab.set_frame_rate(60)
  tab.press("n")
  tab.click("Just watch")
  for key in ["s", "f"] { tab.press(key) }
  wait(17ms)  // A game's first frame only starts its clock.
  var lost = List<Int>(), looks = 0
  for second, followed in scouts_by_second(50) {
    wait(980ms)
    tab.set_gpu_drawing(followed is not none)
    wait(20ms)
    tab.set_gpu_drawing(false)
    (scout, thought) = followed else continue
    expect tab.texts(css(".thought")) == [thought]
    if not is_seen(tab, scout, width, height) { lost.push(second) }
    looks += 1
  }

  expect looks >= 25 and lost == []
}
