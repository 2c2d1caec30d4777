// Helpers for the tests that look at the picture.
import shading { Vec2, vec2 }
import test_tabs { BrowserTab, TestColor, css, open_blank_tab, wait }

// The window is just the shape of the square, at five pixels to the centimeter.
const scale: F32 = 5

pub fn open_square() -> BrowserTab {
  tab = open_blank_tab()
  tab.add_gpu()
  tab.resize(880, 500)
  tab.set_frame_rate(10)
  tab.visit("/")
  wait(300ms)
  tab
}

// Lets time pass, and draws only the last frames.
pub fn skip_ahead(tab: BrowserTab, time: Duration) {
  tab.set_gpu_drawing(false)
  wait(time - 200ms)
  tab.set_gpu_drawing(true)
  wait(200ms)
}

pub fn color_of(tab: BrowserTab, place: Vec2) -> TestColor {
  tab.color_at(css("canvas"), F64(place.x * scale), F64(place.y * scale))
}

pub fn brightness(color: TestColor) -> Int { (color.r + color.g + color.b) / 3 }

pub fn point_to(tab: BrowserTab, place: Vec2) {
  tab.point_at(css("canvas"), F64(place.x * scale), F64(place.y * scale))
}
