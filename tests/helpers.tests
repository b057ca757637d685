import discriminant { Example, Model }
import random

pub fn are_near(actual: [F64], expected: [F64], tolerance: F64) -> Bool {
  actual.size == expected.size
    and every at, value in actual { value.is_near(expected[at], tolerance) }
}

// Examples with one measurement each.
pub fn on_a_line(label: Str, values: [F64]) -> List<Example<Text>> {
  values.map(value => Example<Text> { label, measurements: [value] })
}

// Examples from a normal class whose measurements are independent.
pub fn cloud(
  edit rng: random.Rng,
  label: Str,
  count: Size,
  center: [F64],
  deviations: [F64],
) -> List<Example<Text>> {
  List.filled_by(count, _ => Example<Text> {
    label,
    measurements: List.filled_by(center.size, at => center[at] + deviations[at] * rng.normal()),
  })
}

// A measurement that wasn't taken.
pub const gap = F64.nan()

pub fn two_small_classes() -> List<Example<Text>> {
  a = [(1.0, 2.0), (2.0, 1.0), (3.0, 4.0), (4.0, 2.0), (2.0, 5.0), (3.0, 3.0)]
  b = [(6.0, 7.0), (9.0, 5.0), (7.0, 10.0), (10.0, 9.0), (5.0, 6.0), (8.0, 4.0)]
  a.map(((x, y)) => Example<Text> { label: "a", measurements: [x, y] })
    + b.map(((x, y)) => Example<Text> { label: "b", measurements: [x, y] })
}

pub fn examples_of(label: Str, rows: [List<F64>]) -> List<Example<Text>> {
  rows.map(row => Example<Text> { label, measurements: row })
}

// Leaves out each value with the same chance.
pub fn with_gaps<Label: Key + Copy + Owned>(
  edit rng: random.Rng,
  take examples: List<Example<Label>>,
  chance: F64,
) -> List<Example<Label>> {
  for edit example in examples {
    for edit value in example.measurements {
      if rng.chance(chance) { value = gap }
    }
  }

  examples
}

// Draws classes of these sizes, which are labeled from 0.
pub fn drawn(
  edit rng: random.Rng,
  sizes: [Int],
  draw: fn(edit random.Rng, Int) -> List<F64>,
) -> List<Example<Int>> {
  var examples = List<Example<Int>>()
  for label, size in sizes {
    for _ in 0..size {
      examples.push(Example { label, measurements: draw(edit rng, label) })
    }
  }

  examples
}

pub fn noise(edit rng: random.Rng, count: Size) -> List<F64> {
  List.filled_by(count, _ => rng.normal())
}

// What tells a class from the one before it.
pub type Signal = center | difference | spread | correlation

pub fn Signal.draw(self, edit rng: random.Rng, label: Int) -> List<F64> {
  (class, first) = (F64(label), rng.normal())
  match self {
    :center => [first + 3.0 * class]
    :difference => [10.0 * first, 10.0 * first + rng.normal() + 4.0 * class]
    :spread => noise(edit rng, 3).map(value => (1.0 + 2.0 * class) * value)
    :correlation => [first, (2.0 * class - 1.0) * first + 0.3 * rng.normal()]
  }
}

pub fn right_share(model: Model<Int>, specimens: [Example<Int>]) -> F64 {
  right = specimens.count(each => model.classify(each.measurements).decision == :label(each.label))
  F64(right) / F64(specimens.size)
}

// The mean of what each of this many studies gives. They're the same studies in every run.
pub fn mean_over(count: Size, study: fn(edit random.Rng) -> F64) -> F64 {
  var rng = random.new(1), total = 0.0
  for _ in 0..count { total += study(edit rng) }
  total / F64(count)
}

// The first measurement runs up from 1 in a, and from 101 in b. `others` is given that value.
pub fn far_apart(size: Size, others: fn(Int) -> List<F64>) -> List<Example<Text>> {
  var examples = List<Example<Text>>()
  for (label, start) in [("a", 1), ("b", 101)] {
    for first in start..start + size {
      examples.push(Example { label, measurements: List.filled(1, F64(first)) + others(first) })
    }
  }

  examples
}
