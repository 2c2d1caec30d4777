// What an ant can feel underfoot, for each square centimeter.
import shading { Vec2, Vec3, fract, mix, vec2, vec3 }
import ../rules/species { Species }
import ./day { Day }
import ./parasol
import ./square { height, width }

// Stone takes a few seconds to warm up or cool down.
const warming_per_second: F32 = 0.45

const fading_per_second: F32 = 0.03

// A fainter stain than this doesn't hold the ground.
const faintest_hold: F32 = 0.06

// `exposure` is as in Paving, and `heat` is in °C. `stains` has an amount from 0 to 1 for each
// species.
pub data Patch { exposure: F32, heat: F32, stains: Vec3 = Vec3.zero() }
pub Patch is vector

pub fn Patch.stain(self, species: Species) -> F32 { @stains.component(Int(species)) }

// The colony whose stain is the deepest here.
pub fn Patch.holder(self) -> Species? {
  if @stains.max_abs_component() < faintest_hold { return none }
  Species.all[@stains.dominant_axis()]
}

// The patches come in rows from the top.
pub type Ground { pub readonly patches: List<Patch> } where patches.size == width * height

pub fn Ground.new(today: Day) -> Ground {
  patches = List.filled_by(width * height, index => {
    at = center_of(index)
    exposure = if is_on_mound(at) { 0 } else { square.paving_at(at).exposure() }
    Patch { exposure, heat: today.temperature(exposure) }
  })

  Ground { patches }
}

// The sand around a nest stays as cool as a crack.
fn is_on_mound(at: Vec2) -> Bool {
  Species.all.any(species => (at - species.nest()).length() < 5.5)
}

fn center_of(index: Int) -> Vec2 { vec2(F32(index % width) + 0.5, F32(index / width) + 0.5) }

// The first of the four patches around a place, and how far the place is toward the others.
fn corner_of(at: Vec2) -> (Int, Vec2) {
  column = (at.x - 0.5).to_int_clamped(0, width - 2)
  row = (at.y - 0.5).to_int_clamped(0, height - 2)
  (row * width + column, (at - 0.5).map(fract))
}

// A blend of the four nearest patches.
pub fn Ground.at(self, place: Vec2) -> Patch {
  (first, toward) = corner_of(place)
  above = @patches[first] * (1 - toward.x) + @patches[first + 1] * toward.x
  below = @patches[first + width] * (1 - toward.x) + @patches[first + width + 1] * toward.x
  above * (1 - toward.y) + below * toward.y
}

// An ant's stain wears away her rivals', so a road can change hands.
pub fn Ground.stain(edit self, place: Vec2, species: Species, amount: F32) {
  own = match species {
    :quick => vec3(1, 0, 0)
    :strong => vec3(0, 1, 0)
    :sun => vec3(0, 0, 1)
  }

  (first, toward) = corner_of(place)
  for corner in 0..4 {
    (column, row) = (corner % 2, corner / 2)
    share = mix(1 - toward.x, toward.x, F32(column)) * mix(1 - toward.y, toward.y, F32(row))
    edit patch = @patches[first + row * width + column]
    patch.stains = patch.stains.mix(own, amount * share)
  }
}

pub fn Ground.patches_held_by(self, species: Species) -> Int {
  @patches.count(patch => patch.holder() == species)
}

pub fn Ground.weather(edit self, today: Day, shade: Vec2, seconds: F32) {
  (cool, hot) = (today.temperature(0), today.temperature(1))
  for index, edit patch in @patches {
    patch.stains = patch.stains * (1 - fading_per_second * seconds)
    sunshine = parasol.sunshine((center_of(index) - shade).length())
    patch.heat =
      mix(patch.heat, mix(cool, hot, patch.exposure * sunshine), warming_per_second * seconds)
  }
}
