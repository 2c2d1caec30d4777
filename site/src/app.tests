import shading { Vec2, vec2 }
import test_tabs { css, open_tab, wait }
import ./looking { brightness, color_of, open_square, skip_ahead }
import ./sim/square

with test_tabs

test "a browser with no GPU is told so" {
  tab = open_tab("/")
  wait(50ms)
  expect tab.is_visible("This page needs a browser that has WebGPU.")
}

test "the cracks are drawn where the ants believe them to be" {
  tab = open_square()
  places = List.filled_by(120, k => vec2(F32(k) + 20, 90))
  crack = places.min_by(at => square.paving_at(at).depth) else panic("no places")
  cobble = places.max_by(at => square.paving_at(at).depth) else panic("no places")
  expect brightness(color_of(tab, cobble)) > brightness(color_of(tab, crack)) + 15
}
