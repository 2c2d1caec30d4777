const noon = Day { hour: 13 }

fn hottest_near(ground: Ground, place: Vec2) -> F32 {
  List.filled_by(100, k => ground.at(place + vec2(F32(k % 10), F32(k / 10)) - 5).heat).max() else 0
}

test "at noon the cobbles are hot and the cracks are cool" {
  ground = Ground(noon)
  for index, patch in ground.patches {
    depth = square.paving_at(center_of(index)).depth
    if depth > 2 and not is_on_mound(center_of(index)) { expect patch.heat > 60 }
    if depth < 0 { expect patch.heat < 33 }
  }
}

test "stone cools slowly in the shade, and nowhere else" {
  var ground = Ground(noon)
  ground.weather(noon, vec2(40, 70), 0.1)
  expect hottest_near(ground, vec2(40, 70)) > 55

  for _ in 0..100 { ground.weather(noon, vec2(40, 70), 0.1) }
  expect hottest_near(ground, vec2(40, 70)) < 30
  expect hottest_near(ground, vec2(70, 40)) > 60
}

test "a road changes hands when rivals use it, and fades when nobody does" {
  var ground = Ground(noon)
  road = vec2(50.5, 20.5)
  ground.stain(road, :quick, 0.5)
  expect ground.at(road).holder() == Species.quick and ground.patches_held_by(:quick) == 1

  ground.stain(road, :strong, 0.2)
  expect ground.at(road).holder() == Species.quick
  ground.stain(road, :strong, 0.2)
  expect ground.at(road).holder() == Species.strong and ground.patches_held_by(:quick) == 0

  for _ in 0..120 { ground.weather(noon, road, 1) }
  expect ground.at(road).holder() is none
}

test "the sand around each nest stays cool at noon" {
  expect Ground(noon).at(each(Species.quick, :strong, :sun).nest() + vec2(3, 0)).heat < 30
}
