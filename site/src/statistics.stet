// What's worked out from one variant's readings.
import ../../src/results { Group }

// `deviation` is the sample standard deviation, which takes at least two readings.
pub data Statistics { mean: F64, deviation: F64?, lowest: F64, highest: F64 }

pub fn values_of(group: Group) -> List<F64> { group.parts.map(part => F64(part.reading.value)) }

pub fn of(values: [F64]) -> Statistics {
  require not values.is_empty()

  count = F64(values.size)
  mean = values.sum() / count
  squares = values.sum(value => (value - mean) * (value - mean))
  Statistics {
    mean,
    deviation: if values.size > 1 { (squares / (count - 1.0)).sqrt() } else { none },
    lowest: values.min() else never,
    highest: values.max() else never,
  }
}

expect of([1.0, 9.0, 5.0]) == Statistics { mean: 5.0, deviation: 4.0, lowest: 1.0, highest: 9.0 }
expect of([-2.5]) == Statistics { mean: -2.5, deviation: none, lowest: -2.5, highest: -2.5 }

// Large readings that are close together don't lose their spread to rounding.
expect of([999_999_997.0, 999_999_998.0, 999_999_999.0]).deviation == 1.0
