// Each colony's colors.
import shading { Rgb, rgb }
import ../rules/species { Species }

pub table body(species: Species) -> Rgb {
  :quick  => rgb(0.004, 0.035, 0.22)
  :strong => rgb(0.17, 0.005, 0.01)
  :sun    => rgb(0.5, 0.17, 0.004)
}

pub table stain(species: Species) -> Rgb {
  :quick  => rgb(0.05, 0.5, 0.9)
  :strong => rgb(0.95, 0.14, 0.24)
  :sun    => rgb(1, 0.62, 0.04)
}
