// What an ant can feel underfoot, for each square centimeter.
import shading { Vec2, fract, mix, vec2 }
import ./day { Day }
import ./parasol
import ./square { height, width }

// Stone takes a few seconds to warm up or cool down.
const warming_per_second: F32 = 0.45

// `exposure` is as in Paving, and `heat` is in °C.
pub data Patch { exposure: F32, heat: F32 }
pub Patch is vector

// The patches come in rows from the top.
pub type Ground { pub readonly patches: List<Patch> } where patches.size == width * height

pub fn Ground.new(today: Day) -> Ground {
  patches = List.filled_by(width * height, index => {
    exposure = square.paving_at(center_of(index)).exposure()
    Patch { exposure, heat: today.temperature(exposure) }
  })

  Ground { patches }
}

fn center_of(index: Int) -> Vec2 { vec2(F32(index % width) + 0.5, F32(index / width) + 0.5) }

// The first of the four patches around a place, and how far the place is toward the others.
fn corner_of(at: Vec2) -> (Int, Vec2) {
  column = (at.x - 0.5).to_int_clamped(0, width - 2)
  row = (at.y - 0.5).to_int_clamped(0, height - 2)
  (row * width + column, (at - 0.5).map(fract))
}

// A blend of the four nearest patches.
pub fn Ground.at(self, place: Vec2) -> Patch {
  (first, toward) = corner_of(place)
  above = @patches[first] * (1 - toward.x) + @patches[first + 1] * toward.x
  below = @patches[first + width] * (1 - toward.x) + @patches[first + width + 1] * toward.x
  above * (1 - toward.y) + below * toward.y
}

pub fn Ground.weather(edit self, today: Day, shade: Vec2, seconds: F32) {
  (cool, hot) = (today.temperature(0), today.temperature(1))
  for index, edit patch in @patches {
    sunshine = parasol.sunshine((center_of(index) - shade).length())
    patch.heat =
      mix(patch.heat, mix(cool, hot, patch.exposure * sunshine), warming_per_second * seconds)
  }
}
