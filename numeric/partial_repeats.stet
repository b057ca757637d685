// Finds exact repeats among measurements that have gaps. A repeat only shows in the examples that
// have it and all its parts, and there may be no example that has every measurement.

import ./completion
import ./matrix { Cholesky, Symmetric }
import ./repeats { Column }
import ./sample { Group, Sample }

// It takes this many more examples than a repeat has parts to show it. One more could always be
// fitted exactly, and a few more often can be, if the values are coarse.
const spare_examples = 5

// Does the job of `repeats.independent`, where NaN is a gap.
pub fn independent(take columns: List<Column>) -> List<Int> {
  if not columns.any(has_gap) { return repeats.independent(columns) }

  points = repeats.distinct_rows(columns).map(row => columns.map(column => column.values[row]))
  all = List.filled_by(columns.size, at => at)
  if points.size <= columns.size { return all }

  for at, edit column in columns { column.values = points.map(point => point[at]) }

  // Among the columns with no gaps, a repeat takes no more examples to show than usual.
  whole = all.filter(at => not has_gap(columns[at]))
  rows = rows_with(columns, whole)
  unrepeated = repeats.independent(whole.map(at => columns[at].in_rows(rows))).map(at => whole[at])

  // If enough examples are complete, a column can be tested against all the others at once.
  spread: Symmetric? = if rows_with(columns, all).size >= columns.size + spare_examples {
    none
  } else {
    completion.completed(Sample.new([Group.new(points)]), [1.0]).pooled
  }

  var kept = List<Int>()
  for at in all {
    if whole.has(at) and not unrepeated.has(at) { continue }
    suspects = if spread is some(known) { by_promise(known, at, kept) } else { copy kept }
    if not is_repeat(columns, at, testable(columns, at, suspects)) { kept.push(at) }
  }

  kept
}

fn has_gap(column: Column) -> Bool { column.values.any(value => value.is_nan()) }

fn rows_with(columns: [Column], needed: [Int]) -> List<Int> {
  var rows = List.filled_by(columns[0].values.size, row => row)
  for at in needed { rows.retain(row => not columns[at].values[row].is_nan()) }
  rows
}

// Sorts the kept columns by how much they weigh in predicting another, so that its parts come
// first.
fn by_promise(spread: Symmetric, target: Int, kept: [Int]) -> List<Int> {
  factor = Cholesky.of_part(spread, kept)
  var covariances = spread.entries(target, kept)
  factor.whiten(edit covariances)
  weights = factor.unwhiten_direction(covariances)
  List
    .filled_by(kept.size, at => at)
    .sorted_by(at => -weights[at].abs() * spread.deviation(kept[at]))
    .map(at => kept[at])
}

// Takes each suspect in turn, unless that would leave too few examples to show a repeat of them
// all.
fn testable(columns: [Column], target: Int, suspects: [Int]) -> List<Int> {
  var chosen = List<Int>(), rows = rows_with(columns, [target])
  for at in suspects {
    left = rows.filter(row => not columns[at].values[row].is_nan())
    if left.size < chosen.size + 1 + spare_examples { continue }
    chosen.push(at)
    rows = left
  }

  chosen
}

// Says whether some of the suspects determine a column, wherever it and they were all taken.
fn is_repeat(columns: [Column], target: Int, suspects: [Int]) -> Bool {
  if suspects.is_empty() or not is_exact(columns, target, suspects) { return false }

  count = List
    .filled_by(suspects.size, at => at)
    .partition_point(at => not is_exact(columns, target, suspects[..at]))

  // A suspect that isn't a part mustn't hide the examples that lack it, as the repeat may be off
  // there.
  var parts = copy suspects[..count]
  rows = rows_with(columns, parts + [target])
  for at in reverse 0..count {
    others = parts[..at] + parts[at + 1..]
    if is_exact_in(rows, columns, target, others) { parts = others }
  }

  is_exact(columns, target, parts)
}

fn is_exact(columns: [Column], target: Int, parts: [Int]) -> Bool {
  is_exact_in(rows_with(columns, parts + [target]), columns, target, parts)
}

fn is_exact_in(rows: [Int], columns: [Column], target: Int, parts: [Int]) -> Bool {
  // A few rows are usually enough to rule it out.
  [rows.first_items(parts.size + spare_examples), rows].all(some_rows => {
    repeats.ends_in_a_repeat((parts + [target]).map(at => columns[at].in_rows(some_rows)))
  })
}
