// What's worked out from one variant's readings. It's all in whole numbers and rounded once, since
// floats would turn a mean of 8.175 into 8.17.
import ../../share/set_details { Measured }
import ../../src/results { Group }

// This has room for one more decimal place than a reading can have.
pub type Statistic = Decimal(7)

pub fn values_of(group: Group) -> List<Measured> { group.parts.map(part => part.reading.value) }

// A tie goes away from zero.
pub fn mean(values: [Measured], places: Int = Statistic.places) -> Statistic {
  require not values.is_empty()

  step = step_for(places)
  steps = values.sum(units_of).div_round(i128(values.size) * step, :half_up) else never
  Statistic.units(Int(steps * step))
}

// No two readings are further apart than this.
const widest_gap: Statistic = 2_000_000_000

// The sample standard deviation, which takes at least two readings. A tie goes up.
pub fn deviation(values: [Measured], places: Int) -> Statistic? {
  if values.size < 2 { return none }

  (count, total, step) = (i128(values.size), values.sum(units_of), step_for(places))
  spread = count * values.sum(value => units_of(value) * units_of(value)) - total * total

  // The variance is spread / (count * (count - 1)). In place of its root, this counts the halfway
  // points between steps whose squares it reaches.
  steps = (widest_gap.units / step).partition_point(passed => {
    twice_halfway = i128(2 * passed + 1) * step
    twice_halfway * twice_halfway * count * (count - 1) <= 4 * spread
  })

  Statistic.units(steps * step)
}

// A reading, and the last decimal place that's kept, in a Statistic's units.
fn units_of(value: Measured) -> i128 { i128(value.units) * 10 }
fn step_for(places: Int) -> Int { 10.pow(Statistic.places - places) }

expect mean([1, 9, 5]) == 5 and deviation([1, 9, 5], 1) == 4
expect mean([-2.5]) == -2.5 and deviation([-2.5], 2) is none

// Large readings that are close together don't lose their spread to rounding.
expect deviation([999_999_997, 999_999_998, 999_999_999], 1) == 1

test "the widest spread doesn't overflow" {
  extremes = List.filled_by(20, i => Measured(if i < 10 { -1_000_000_000 } else { 1_000_000_000 }))
  expect deviation(extremes, 7) == 1_025_978_352.0851541
}

test "a deviation of exactly 0.025 is rounded up" {
  expect deviation(List.filled_by(16, i => Measured(if i == 0 { 8.2 } else { 8.1 })), 2) == 0.03
}
