// Each colony's colors.
import shading { Rgb, rgb }
import ../rules/species { Species }

pub table body(species: Species) -> Rgb {
  :quick  => rgb(0.005, 0.06, 0.3)
  :strong => rgb(0.24, 0.008, 0.015)
  :sun    => rgb(0.75, 0.33, 0.01)
}

pub table stain(species: Species) -> Rgb {
  :quick  => rgb(0.03, 0.42, 0.8)
  :strong => rgb(0.85, 0.09, 0.2)
  :sun    => rgb(1, 0.62, 0.04)
}
