// Finds the measurements that aren't just a constant plus multiples of earlier ones.
//
// This works on the examples themselves. A covariance has only half of their digits, so it can't
// tell an exact total from one that was rounded separately.

import math
import ./distinct
import ./matrix

// One measurement of every example in standard units, and how far rounding may have moved a value.
pub data Column { values: List<F64>, rounding: F64 }

// Keeps just some of the examples, and centers them again.
pub fn Column.in_rows(self, rows: [Int]) -> Column {
  values = rows.map(row => @values[row])
  mean = math.exact_sum(values) / F64(values.size)
  Column { values: values.map(value => value - mean), rounding: @rounding }
}

// Values that have lost nearly all their digits could excuse any misfit, so this is the most that's
// put down to rounding, in standard units.
const max_rounding = 1e-3

// Returns the positions of the columns that earlier kept ones don't determine, in rising order.
pub fn independent(take columns: List<Column>) -> List<Int> {
  count = columns.size

  // With so few examples, any column could be fitted exactly.
  if distinct_rows(columns, enough: count + 1).size <= count {
    return List.filled_by(count, at => at)
  }

  undetermined(columns)
}

// Says whether the earlier columns determine the last, however few the examples are.
pub fn ends_in_a_repeat(take columns: List<Column>) -> Bool {
  last = columns.size - 1
  not undetermined(columns).has(last)
}

fn undetermined(take columns: List<Column>) -> List<Int> {
  var kept = List<Int>(), earlier = List<Remainder>()
  for at, column in take columns {
    remainder = Remainder.of(column, earlier)
    if remainder.is_only_rounding() { continue }
    kept.push(at)
    earlier.push(remainder)
  }

  kept
}

// Returns the row of each distinct example, or of the first `enough` of them.
pub fn distinct_rows(columns: [Column], enough: Int = Int.max_value()) -> List<Int> {
  first = columns.first() else return []
  distinct
    .first_rows(first.values.size, columns.size, (row, at) => columns[at].values[row], enough)
    .values()
}

// What's left of a column when the kept ones have predicted all they can. It's a weighted sum of
// columns, so `roundings` has how much rounding each of those brings to it, with its weight's sign.
type Remainder { values: List<F64>, squared_length: F64, roundings: List<F64> }

// This is the modified Gram-Schmidt method.
fn Remainder.of(take column: Column, earlier: [Remainder]) -> Remainder {
  var values = column.values, roundings = List.filled(earlier.size, 0.0)
  for other in earlier {
    weight = matrix.pairwise_dot(values, other.values) / other.squared_length
    matrix.subtract(edit values, weight, other.values)
    matrix.subtract(edit roundings[..other.roundings.size], weight, other.roundings)
  }

  roundings.push(column.rounding)
  Remainder { squared_length: matrix.pairwise_dot(values, values), values, roundings }
}

fn Remainder.is_only_rounding(self) -> Bool {
  allowed = min(math.sum_of(@roundings, rounding => rounding.abs()), max_rounding)
  @values.all(value => value.abs() <= allowed)
}
