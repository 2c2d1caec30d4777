fn camera_for(width: F32, height: F32) -> Camera {
  var camera = Camera()
  camera.resize(vec2(width, height))
  camera
}

fn is_near(a: Vec2, b: Vec2) -> Bool { (a - b).length() < 0.01 }

test "the whole square is in the middle of the window" {
  expect is_near(camera_for(880, 600).place_under(vec2(0, 50)), vec2(0, 0))
  expect is_near(camera_for(1000, 500).place_under(vec2(940, 500)), square.size)
}

test "a tall window shows the square on its side" {
  expect is_near(camera_for(500, 880).place_under(vec2(100, 800)), vec2(160, 20))
}
