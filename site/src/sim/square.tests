test "about a fifth of the square is cracks" {
  var cracks = 0
  for k in 0..width * height {
    if paving_at(vec2(F32(k % width), F32(k / width))).depth < 0 { cracks += 1 }
  }

  expect 15 <= cracks * 100 / (width * height) <= 27
}

test "the paving has no seams" {
  for k in 0..width * height {
    at = vec2(F32(k % width), F32(k / width))
    expect (paving_at(at).exposure() - paving_at(at + vec2(0.05, 0.05)).exposure()).abs() < 0.15
  }
}
