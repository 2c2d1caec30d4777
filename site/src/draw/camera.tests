fn camera_for(width: F32, height: F32) -> Camera {
  var camera = Camera()
  camera.resize(vec2(width, height))
  camera
}

fn is_near(a: Vec2, b: Vec2) -> Bool { (a - b).length() < 0.01 }

test "the whole square is in the middle of the window" {
  expect is_near(camera_for(880, 600).place_under(vec2(0, 50)), vec2(0, 0))
  expect is_near(camera_for(1000, 500).place_under(vec2(940, 500)), square.size)
}

test "a tall window shows the square on its side" {
  expect is_near(camera_for(500, 880).place_under(vec2(100, 800)), vec2(160, 20))
}

test "what's under the pointer stays there through a zoom and a drag" {
  var camera = camera_for(880, 500)
  camera.drag(vec2(600, 200), Vec2.zero(), 3)
  expect is_near(camera.place_under(vec2(600, 200)), vec2(120, 40))
  expect is_near(camera.place_under(vec2(615, 200)), vec2(121, 40))

  camera.drag(vec2(500, 260), vec2(-100, 60), 1)
  expect is_near(camera.place_under(vec2(500, 260)), vec2(120, 40))
}

test "zooming right out shows the whole square again" {
  var camera = camera_for(880, 500)
  camera.drag(vec2(0, 0), vec2(5000, 5000), 100)
  expect camera.zoom == 6 and camera.place_under(vec2(440, 250)).x > 0
  camera.drag(vec2(700, 100), Vec2.zero(), 0.001)
  expect is_near(camera.place_under(vec2(880, 500)), square.size)
}
