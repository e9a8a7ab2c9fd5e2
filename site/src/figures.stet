// Writing readings, and what's worked out from them.
import locale
import ../../share/set_details { Figure }

// The fewest decimal places that show each of these exactly, so that a set's readings line up.
pub fn places_for(values: [Figure]) -> Int {
  for places in 0..6 {
    step = 10.pow(6 - places)
    if values.all(value => value.units % step == 0) { return places }
  }

  6
}

expect places_for([]) == 0 and places_for([12, -300]) == 0
expect places_for([12, 0.25, -1.5]) == 2 and places_for([0.000001]) == 6

pub fn written(value: Figure, places: Int) -> Text { locale.number(value, decimals: places) }

// As in "61.50 deg".
pub fn with_unit(value: Figure, places: Int, unit: Str) -> Text {
  number = written(value, places)
  if unit.is_blank() { number } else { "{number} {unit}" }
}
