// A chart's scale, which runs between round numbers.

// Its ticks are `first`, and then `steps` more at intervals of `step`.
pub data Axis { first: F64, step: F64, steps: Int, decimals: Int }

// Readings have six decimal places, so there's no use in a finer step than a millionth.
const finest_power = -6
const most_steps = 6.0

// Returns an axis that covers these values, with steps of 1, 2 or 5 times a power of ten.
pub fn covering(lowest: F64, highest: F64) -> Axis {
  margin = if lowest == highest { max(lowest.abs() / 10.0, 0.5) } else { 0.0 }
  (from, to) = (lowest - margin, highest + margin)
  var power = finest_power
  loop {
    for factor in [1.0, 2.0, 5.0] {
      step = factor * 10.0.pow(F64(power))
      (start, end) = ((from / step).floor(), (to / step).ceil())
      if end - start <= most_steps {
        steps = (end - start).to_int_clamped(1, 6)
        return Axis { first: start * step, step, steps, decimals: max(0, -power) }
      }
    }

    power += 1
  }
}

pub fn Axis.ticks(self) -> List<F64> { List.filled_by(@steps + 1, i => @first + F64(i) * @step) }

// How far along the axis a value is, from 0 to 100.
pub fn Axis.percent(self, value: F64) -> F64 { (value - @first) / (F64(@steps) * @step) * 100.0 }

expect covering(-4.0, 69.5).ticks() == [-20.0, 0.0, 20.0, 40.0, 60.0, 80.0]

expect covering(7.0, 7.0).ticks().map(tick => tick.to_fixed(1))
  == ["6.0", "6.5", "7.0", "7.5", "8.0"]

expect covering(0.0021, 0.0024).decimals == 4

test "any two readings are on their axis" (a: i32, b: i32, places: u8) {
  scale = 10.0.pow(F64(places % 7))
  (lowest, highest) = (F64(min(a, b)) / scale, F64(max(a, b)) / scale)
  axis = covering(lowest, highest)
  expect -0.01 <= axis.percent(lowest) <= axis.percent(highest) <= 100.01
}
