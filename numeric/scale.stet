// Converts one measurement to standard units, in which the examples have a mean of 0 and a variance
// of 1. All the statistics are done in those, so the user's choice of units can't affect them.
// The unit is only changed where a class is far wider or narrower than all the examples together.

import math

// Values are first divided by 2 to the `exponent`, so that their squares can't overflow or vanish.
pub type Scale { exponent: Int, mean: F64, deviation: F64 }

// Returns none if the values, which have to be finite, are all the same.
pub fn Scale.of(values: [F64]) -> Scale? {
  lowest = try values.min()
  highest = try values.max()
  if lowest == highest { return none }

  (_, exponent) = max(lowest.abs(), highest.abs()).frexp()
  reduced = values.map(value => value.ldexp(-exponent))
  mean = math.exact_sum(reduced) / F64(values.size)
  squares = math.sum_of(reduced, value => (value - mean) * (value - mean))
  Scale { exponent, mean, deviation: (squares / F64(values.size)).sqrt() }
}

pub fn Scale.standardize(self, value: F64) -> F64 { (value.ldexp(-@exponent) - @mean) / @deviation }

// Makes the standard unit `factor` times as long.
pub fn Scale.multiply_unit(edit self, factor: F64) { @deviation *= factor }

// Converts a position back to the user's units.
pub fn Scale.restore(self, position: F64) -> F64 {
  (position * @deviation + @mean).ldexp(@exponent)
}

// Converts a length, such as a standard deviation, back to the user's units.
pub fn Scale.restore_length(self, length: F64) -> F64 { (length * @deviation).ldexp(@exponent) }

// Returns how far rounding may have moved any of these values, which are in standard units. It
// allows for nine roundings at the size of the largest, and for a trillionth of the spread, since
// the values may have been larger in some earlier units.
pub fn Scale.rounding(self, positions: [F64]) -> F64 {
  var largest = 0.0
  for position in positions {
    if not position.is_nan() {
      largest = max(largest, (position + @mean / @deviation).abs())
    }
  }

  1e-15 * largest + 1e-12
}
