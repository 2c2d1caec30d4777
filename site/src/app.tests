import shading { Vec2, vec2 }
import test_tabs { css, open_tab, wait }
import ./looking {
  brightness, color_of, open_square, point_to, shows_sponge, tap, skip_ahead, world_after,
}
import ./sim/square

with test_tabs

test "a browser with no GPU is told so" {
  tab = open_tab("/")
  wait(50ms)
  expect tab.is_visible("This page needs a browser that has WebGPU.")
}

test "the cracks are drawn where the ants believe them to be" {
  set_time_limit(3m)
  tab = open_square()
  places = List.filled_by(120, k => vec2(F32(k) + 20, 90))
  crack = places.min_by(at => square.paving_at(at).depth) else panic("no places")
  cobble = places.max_by(at => square.paving_at(at).depth) else panic("no places")
  expect brightness(color_of(tab, cobble)) > brightness(color_of(tab, crack)) + 15
}

test "the cake is seen crossing, and its slices lie where they fell" {
  set_time_limit(3m)
  tab = open_square()
  world = world_after(0s)
  rose = color_of(tab, world.cake.at())
  slice = world.crumbs.pieces.values().max_by(piece => piece.weight) else panic("nothing fell")
  expect rose.r > 180 and rose.r > rose.b + 20
  expect shows_sponge(tab, slice.at, 1)
}

test "a tap drops the chosen size of cake where it lands" {
  set_time_limit(3m)
  tab = open_square()
  tap(tab, vec2(20, 90))
  tab.click("Slice")
  tap(tab, vec2(160, 15))
  skip_ahead(tab, 700ms)
  expect shows_sponge(tab, vec2(20, 90), 1)
  expect not shows_sponge(tab, vec2(20, 90), 3.3)
  expect shows_sponge(tab, vec2(160, 15), 3.3)
}

test "dragging the parasol moves it and its shade" {
  set_time_limit(3m)
  tab = open_square()
  (from, to) = (world_after(0s).parasol.at, vec2(140, 15))
  shade = to + vec2(17, 8)
  (canopy_before, sunlit) = (color_of(tab, from + 1.5), color_of(tab, shade))
  point_to(tab, from + 3)
  tab.pointer_down()
  point_to(tab, to + 3)
  tab.pointer_up()
  wait(100ms)
  expect brightness(color_of(tab, from + 1.5)) < brightness(canopy_before) - 20
  expect brightness(color_of(tab, to + 1.5)) > 190
  expect brightness(color_of(tab, shade)) < brightness(sunlit) - 30
}
