// Helpers that look at the picture.
import shading { Vec2 }
import test_tabs { BrowserTab, TestColor, css }
import ../rules/species { Species }
import ../sim/square
import ./games { skip_ahead }
import ./windows { point_of, upright_point }

pub fn color_at(tab: BrowserTab, point: Vec2) -> TestColor {
  tab.color_at(css("canvas"), F64(point.x), F64(point.y))
}

pub fn color_of(tab: BrowserTab, place: Vec2) -> TestColor { color_at(tab, point_of(place)) }

pub fn brightness(color: TestColor) -> Int { (color.r + color.g + color.b) / 3 }

// Looks at several places on a circle, since any one of them may be jam or icing.
pub fn shows_sponge(tab: BrowserTab, center: Vec2, radius: F32) -> Bool {
  List.filled_by(6, k => center + shading.direction(F32(k)) * radius).any(place => {
    color = color_of(tab, place)
    color.r > 200 and color.r > color.b + 50
  })
}

// The colony whose color this is, if it's plainly blue, red or gold.
pub fn hue_of(color: TestColor) -> Species? {
  if color.b > color.r + 30 { return :quick }
  if color.r > color.g + 50 and color.b + 25 > color.g { return :strong }
  if color.r > color.b + 70 and color.g > color.b + 35 { :sun } else { none }
}

// A nest's hole is the only black in the picture.
pub fn shows_hole(tab: BrowserTab, point: Vec2) -> Bool { brightness(color_at(tab, point)) < 30 }

// Draws the picture, and says whether each of these colonies' nests is at the point that `fit`
// gives for its place.
pub fn shows_nests(tab: BrowserTab, fit: fn(Vec2) -> Vec2, of: [Species] = Species.all) -> Bool {
  skip_ahead(tab, 300ms)
  tab.set_gpu_drawing(false)
  of.all(species => shows_hole(tab, fit(species.nest())))
}

pub fn is_shown_upright(tab: BrowserTab) -> Bool {
  shows_nests(tab, place => upright_point(tab, place))
}

// Whether two nests are where they'd be after a zoom about a place, and then a shift.
pub fn is_zoomed(
  tab: BrowserTab,
  zoom: F32,
  about: Vec2 = square.size / 2,
  shift: Vec2 = Vec2.zero(),
) -> Bool {
  shows_nests(tab, place => point_of(about + (place - about) * zoom + shift), of: [:quick, :sun])
}
