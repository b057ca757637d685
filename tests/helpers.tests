// What the tests share. Every helper labels its classes with text.

import discriminant { Blend, Example, Model, Options }
import random

pub const keeping_all = Options<Text> { selection: :keep_all }
pub const with_gaps_allowed = Options<Text> { allow_gaps: true }

// The cases with gaps that were worked out by hand leave the fit nothing to choose.
pub fn worked_gap_options(blend: Blend) -> Options<Text> {
  Options { allow_gaps: true, blends: [blend], selection: :keep_all, limit: :coverage(0.95) }
}

pub fn are_near(actual: [F64], expected: [F64], tolerance: F64) -> Bool {
  actual.size == expected.size
    and every at, value in actual { value.is_near(expected[at], tolerance) }
}

// Examples with one measurement each.
pub fn on_a_line(label: Str, values: [F64]) -> List<Example<Text>> {
  values.map(value => Example<Text> { label, measurements: [value] })
}

// Examples from a normal class whose measurements are independent.
pub fn cloud(
  edit rng: random.Rng,
  label: Str,
  count: Size,
  center: [F64],
  deviations: [F64],
) -> List<Example<Text>> {
  List.filled_by(count, _ => Example<Text> {
    label,
    measurements: List.filled_by(center.size, at => center[at] + deviations[at] * rng.normal()),
  })
}

// A measurement that wasn't taken.
pub const gap = F64.nan()

pub fn two_small_classes() -> List<Example<Text>> {
  a = [(1.0, 2.0), (2.0, 1.0), (3.0, 4.0), (4.0, 2.0), (2.0, 5.0), (3.0, 3.0)]
  b = [(6.0, 7.0), (9.0, 5.0), (7.0, 10.0), (10.0, 9.0), (5.0, 6.0), (8.0, 4.0)]
  a.map(((x, y)) => Example<Text> { label: "a", measurements: [x, y] })
    + b.map(((x, y)) => Example<Text> { label: "b", measurements: [x, y] })
}

pub fn examples_of(label: Str, rows: [List<F64>]) -> List<Example<Text>> {
  rows.map(row => Example<Text> { label, measurements: row })
}

// Leaves out each value with the same chance.
pub fn with_gaps(
  edit rng: random.Rng,
  take examples: List<Example<Text>>,
  chance: F64,
) -> List<Example<Text>> {
  for edit example in examples {
    for edit value in example.measurements {
      if rng.chance(chance) { value = gap }
    }
  }

  examples
}

// Class 0 is "a", class 1 is "b", and so on.
pub fn label_of(class: Int) -> Text { "{Char(u8('a' + class))}" }

// Draws classes of these sizes. `draw` is given the class's number.
pub fn drawn(
  edit rng: random.Rng,
  sizes: [Int],
  draw: fn(edit random.Rng, Int) -> List<F64>,
) -> List<Example<Text>> {
  var examples = List<Example<Text>>()
  for class, size in sizes {
    for _ in 0..size {
      examples.push(Example { label: label_of(class), measurements: draw(edit rng, class) })
    }
  }

  examples
}

pub fn noise(edit rng: random.Rng, count: Size) -> List<F64> {
  List.filled_by(count, _ => rng.normal())
}

// What tells a class from the one before it.
pub type Signal = center | difference | spread | correlation

pub fn Signal.draw(self, edit rng: random.Rng, class: Int) -> List<F64> {
  (step, first) = (F64(class), rng.normal())
  match self {
    :center => [first + 3.0 * step]
    :difference => [10.0 * first, 10.0 * first + rng.normal() + 4.0 * step]
    :spread => noise(edit rng, 3).map(value => (1.0 + 2.0 * step) * value)
    :correlation => [first, (2.0 * step - 1.0) * first + 0.3 * rng.normal()]
  }
}

pub fn right_share(model: Model<Text>, specimens: [Example<Text>]) -> F64 {
  right = specimens.count(each => model.classify(each.measurements).decision == :label(each.label))
  F64(right) / F64(specimens.size)
}

// The mean of what each of this many studies gives. They're the same studies in every run.
pub fn mean_over(count: Size, study: fn(edit random.Rng) -> F64) -> F64 {
  means_over(count, (edit rng) => [study(edit rng)])[0]
}

// The same, for studies that each give several numbers.
pub fn means_over(count: Size, study: fn(edit random.Rng) -> List<F64>) -> List<F64> {
  var rng = random.new(1), totals = study(edit rng)
  for _ in 1..count {
    for at, value in study(edit rng) { totals[at] += value }
  }

  totals.map(total => total / F64(count))
}

// The first measurement runs up from 1 in a, and from 101 in b. `others` is given that value.
pub fn far_apart(size: Size, others: fn(Int) -> List<F64>) -> List<Example<Text>> {
  var examples = List<Example<Text>>()
  for (label, start) in [("a", 1), ("b", 101)] {
    for first in start..start + size {
      examples.push(Example { label, measurements: List.filled(1, F64(first)) + others(first) })
    }
  }

  examples
}
