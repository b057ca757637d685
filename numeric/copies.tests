const gap = F64.nan()

// The first example is given twice, and the other class has the given rows and five fine ones.
fn is_copy(first: [F64; 2], classmates: [[F64; 2]], strangers: [[F64; 2]]) -> Bool {
  fine = List.filled_by(5, at => [F64(10 + at), F64(20 + at)])
  rows = List.filled(2, first) + classmates + strangers + fine
  numbers = List.filled_by(rows.size, at => at)
  size = 2 + classmates.size
  rosters: List<List<Int>> = [copy numbers[..size], copy numbers[size..]]
  not without_copies(rosters, 2, (row, at) => rows[row][at])[0].has(1)
}

expect is_copy([1.0, 2.0], [[3.0, 4.0]], [])
expect is_copy([1.0, gap], [[3.0, 4.0]], [])
expect is_copy([1.0, 2.0], [[3.0, 4.0]], [[1.0, 9.0]])

test "equal examples are real if the class has two that nearly agree, or only one" {
  expect not is_copy([1.0, 2.0], [[3.0, 4.0], [3.0, each(5.0, gap)]], [])
  expect not is_copy([1.0, 2.0], [], [])
}

test "equal examples are real if the class shares one with another, unless that's blank" {
  expect not is_copy([1.0, 2.0], [[3.0, 0.0]], [[3.0, -0.0]])
  expect is_copy([1.0, 2.0], [[3.0, 4.0], [gap, gap]], [[gap, gap]])
}

test "equal examples are real unless some variable has five values" {
  (count, counted) = each((4, 8), (5, 5))
  roster = List.filled_by(2 * count, at => at)
  expect without_copies([roster], 3, (row, _) => F64(row % count))[0].size == counted
}

type Level = Int where 0 <= it <= 2

test "the halving finds two keys that nearly agree whenever comparing every pair does" (
  rows: List<[Level; 5]>,
) {
  keys = Set.of(rows.first_items(8).map(row => List.filled_by(5, at => u64(row[at])))).keys()
  expect nearly_agree(keys)
    == keys.any(a => keys.any(b => [0, 1, 2, 3, 4].count(at => a[at] != b[at]) == 1))
}
