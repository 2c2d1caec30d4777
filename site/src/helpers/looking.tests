// Helpers that look at the picture.
import shading { Vec2 }
import test_tabs { BrowserTab, TestColor, css }
import ../rules/species { Species }
import ./games { skip_ahead }
import ./windows { point_of, upright_point }

pub fn color_at(tab: BrowserTab, point: Vec2) -> TestColor {
  tab.color_at(css("canvas"), F64(point.x), F64(point.y))
}

pub fn color_of(tab: BrowserTab, place: Vec2) -> TestColor { color_at(tab, point_of(place)) }

pub fn brightness(color: TestColor) -> Int { (color.r + color.g + color.b) / 3 }

// Looks at several places on a circle, since any one of them may be jam or icing.
pub fn shows_sponge(tab: BrowserTab, center: Vec2, radius: F32) -> Bool {
  List.filled_by(6, k => center + shading.direction(F32(k)) * radius).any(place => {
    color = color_of(tab, place)
    color.r > 200 and color.r > color.b + 50
  })
}

// The colony whose color this is, if it's plainly blue, red or gold.
pub fn hue_of(color: TestColor) -> Species? {
  if color.b > color.r + 30 { return :quick }
  if color.r > color.g + 50 and color.b + 25 > color.g { return :strong }
  if color.r > color.b + 70 and color.g > color.b + 35 { :sun } else { none }
}

// Whether each nest's hole, which is the only black, is just where `upright_fit` puts it.
pub fn is_shown_upright(tab: BrowserTab) -> Bool {
  skip_ahead(tab, 300ms)
  tab.set_gpu_drawing(false)
  Species.all.all(species => {
    hole = upright_point(tab, species.nest())
    brightness(tab.color_at(css("canvas"), F64(hole.x), F64(hole.y))) < 40
  })
}
