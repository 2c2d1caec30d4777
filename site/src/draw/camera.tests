import ../helpers/windows { windows }
import ../sim/dice { Dice }

fn camera_for(width: F32, height: F32) -> Camera {
  var camera = Camera()
  camera.resize(vec2(width, height))
  camera
}

fn is_near(a: Vec2, b: Vec2) -> Bool { (a - b).length() < 0.01 }

test "the whole square is in the middle of the window" {
  expect is_near(camera_for(880, 600).place_under(vec2(0, 50)), vec2(0, 0))
  expect is_near(camera_for(1000, 500).place_under(vec2(940, 500)), square.size)
}

test "a tall window shows the square on its side" {
  expect is_near(camera_for(500, 880).place_under(vec2(100, 800)), vec2(160, 20))
}

test "what's under the pointer stays there through a zoom and a drag" {
  var camera = camera_for(880, 500)
  camera.drag(vec2(600, 200), Vec2.zero(), 3)
  expect is_near(camera.place_under(vec2(600, 200)), vec2(120, 40))
  expect is_near(camera.place_under(vec2(615, 200)), vec2(121, 40))

  camera.drag(vec2(500, 260), vec2(-100, 60), 1)
  expect is_near(camera.place_under(vec2(500, 260)), vec2(120, 40))
}

test "zooming right out shows the whole square again" {
  var camera = camera_for(880, 500)
  camera.drag(vec2(0, 0), vec2(5000, 5000), 100)
  expect camera.zoom == 6 and camera.place_under(vec2(440, 250)).x > 0
  camera.drag(vec2(700, 100), Vec2.zero(), 0.001)
  expect is_near(camera.place_under(vec2(880, 500)), square.size)
}

// The panels leave 352 pixels, which is two for each centimeter.
fn fits_between_panels(camera: Camera) -> Bool {
  is_near(camera.place_under(vec2(60, 160)), vec2(0, 0))
    and is_near(camera.place_under(vec2(260, 512)), square.size)
}

test "a tall window shows the whole square between its panels, however it gets there" {
  var camera = camera_for(880, 500)
  camera.resize(vec2(320, 568), above: 200, below: 90)
  camera.resize(vec2(320, 568), above: 160, below: 56)
  expect fits_between_panels(camera)

  camera.drag(vec2(100, 100), vec2(900, -900), 4)
  expect not fits_between_panels(camera)
  var gliding = copy camera
  for _ in 0..40 { gliding.glide(vec2(170, 5), whole_square, 0.5) }
  camera.drag(vec2(300, 20), Vec2.zero(), 0.001)
  expect fits_between_panels(camera) and fits_between_panels(gliding)
}

test "panels change nothing in a wide window, or in a close look" {
  (window, zoom) = each((vec2(880, 500), F32(1)), (vec2(320, 568), F32(3.5)))
  var bare = camera_for(window.x, window.y), paneled = Camera()
  paneled.resize(window, above: 160, below: 56)
  bare.glide(vec2(20, 80), zoom, 1)
  paneled.glide(vec2(20, 80), zoom, 1)
  for point in [Vec2.zero(), window] {
    expect is_near(paneled.place_under(point), bare.place_under(point))
  }
}

// The panels leave 352 by 240 pixels, and the square takes two of them for each centimeter.
test "a wide window shows the whole square beside panels at its left, and above its buttons" {
  var camera = camera_for(320, 568)
  camera.resize(vec2(568, 320), below: 80, left: 216)
  for _ in 0..2 {
    expect is_near(camera.place_under(vec2(216, 20)), vec2(0, 0))
    expect is_near(camera.place_under(vec2(568, 220)), square.size)
    camera.drag(vec2(100, 100), vec2(900, -900), 4)
    camera.drag(vec2(300, 20), Vec2.zero(), 0.001)
  }
}

// How far a scout gets from the window's middle, in centimeters, leaving out the first second after
// each change of scout. Each one starts anywhere, and runs from edge to edge or stops at one.
fn farthest_from_middle(window: Vec2, frames_per_second: Int, speed: F32, edit dice: Dice) -> F32 {
  var camera = Camera(), farthest: F32 = 0
  seconds = 1 / F32(frames_per_second)
  is_sideways = window.y < 500
  for _ in 0..4 {
    var scout = anywhere(edit dice), goal = anywhere(edit dice)
    for frame in 1..=6 * frames_per_second {
      if dice.chance(seconds) { goal = anywhere(edit dice) }
      stride = (goal - scout).normalize_or_zero() * min((goal - scout).length(), speed * seconds)
      scout += stride
      if is_sideways {
        camera.resize(window, below: 72, left: 254)
      } else {
        camera.resize(window, above: 188, below: 72)
      }

      camera.follow(scout, stride, following_zoom, glide_share(seconds))
      if frame < frames_per_second { continue }
      farthest = max(farthest, (camera.place_under(window / 2) - scout).length())
    }
  }

  farthest
}

// Most of these are as near to an edge or a corner as an ant can get.
fn anywhere(edit dice: Dice) -> Vec2 {
  square.keep_inside(vec2(F32(dice.whole(-90, 266)), F32(dice.whole(-50, 150))), 1)
}

// following.tests keeps every panel 1.7 cm from the middle. The speeds are a pause, and more than
// any ant's at normal pace and in fast forward.
test "in any window and at any pace, a followed scout stays within 1.7 cm of the middle" {
  (speed, frames_per_second) = (each(F32(0), 30, 120), each(10, 30, 60, 144))
  var dice = Dice(1)
  for (width, height) in windows {
    window = vec2(F32(width), F32(height))
    expect farthest_from_middle(window, frames_per_second, speed, edit dice) < 1.7
  }
}

test "the picture stays put when a scout in a corner is let go, and can still show the whole square" {
  var camera = Camera()
  camera.resize(vec2(320, 568), above: 160, below: 56)
  camera.follow(vec2(175, 1), Vec2.zero(), following_zoom, 1)
  camera.drag(vec2(100, 100), Vec2.zero(), 1)
  expect is_near(camera.place_under(vec2(160, 284)), vec2(175, 1))
  camera.drag(vec2(100, 100), Vec2.zero(), 0.001)
  expect fits_between_panels(camera)
}
