// Finds the distinct examples. A gap is a value like any other, but an example that's all gaps
// shows nothing, and is never one of them.

import ./sample { is_blank }

// Equal examples have the same key.
pub type Bits = List<u64>

// Returns the first row with each key, in order. It stops early once it has `enough` of them.
// `value` is given a row and a variable.
pub fn first_rows(
  row_count: Size,
  dimensions: Size,
  value: fn(Int, Int) -> F64,
  enough: Int = Int.max_value(),
) -> Map<Bits, Int> {
  var firsts = Map<Bits, Int>()
  var point = List.filled(dimensions, 0.0), key: Bits = List.filled(dimensions, u64(0))
  for row in 0..row_count {
    for at in 0..dimensions {
      point[at] = value(row, at)
      key[at] = bits_of(point[at])
    }

    if is_blank(point) { continue }
    _ = firsts.get_or_insert(key, row)
    if firsts.size == enough { break }
  }

  firsts
}

// Most studies have no equal examples, and hashes show that in a fraction of the time.
pub fn surely_differ(row_count: Size, dimensions: Size, value: fn(Int, Int) -> F64) -> Bool {
  hashes = List.filled_by(row_count, row => {
    var hash = u64(0)
    for at in 0..dimensions {
      hash = (hash ^ (hash >> 32) ^ bits_of(value(row, at))) *% 0x9e37_79b9_7f4a_7c15
    }

    hash
  })

  Set.of(hashes).size == row_count
}

// Equal values have the same bits, and so do all gaps. Adding 0 turns -0 into 0.
fn bits_of(value: F64) -> u64 {
  if value.is_nan() { F64.nan().bits() } else { (value + 0.0).bits() }
}
