import discriminant { Example }
import random

pub fn are_near(actual: [F64], expected: [F64], tolerance: F64) -> Bool {
  actual.size == expected.size
    and every at, value in actual { value.is_near(expected[at], tolerance) }
}

// Examples with one measurement each.
pub fn on_a_line(label: Str, values: [F64]) -> List<Example<Text>> {
  values.map(value => Example<Text> { label, measurements: [value] })
}

// Examples from a normal class whose measurements are independent.
pub fn cloud(
  edit rng: random.Rng,
  label: Str,
  count: Size,
  center: [F64],
  deviations: [F64],
) -> List<Example<Text>> {
  List.filled_by(count, _ => Example<Text> {
    label,
    measurements: List.filled_by(center.size, at => center[at] + deviations[at] * rng.normal()),
  })
}

// A measurement that wasn't taken.
pub const gap = F64.nan()

pub fn two_small_classes() -> List<Example<Text>> {
  a = [(1.0, 2.0), (2.0, 1.0), (3.0, 4.0), (4.0, 2.0), (2.0, 5.0), (3.0, 3.0)]
  b = [(6.0, 7.0), (9.0, 5.0), (7.0, 10.0), (10.0, 9.0), (5.0, 6.0), (8.0, 4.0)]
  a.map(((x, y)) => Example<Text> { label: "a", measurements: [x, y] })
    + b.map(((x, y)) => Example<Text> { label: "b", measurements: [x, y] })
}

pub fn examples_of(label: Str, rows: [List<F64>]) -> List<Example<Text>> {
  rows.map(row => Example<Text> { label, measurements: row })
}

// Leaves out each value with the same chance.
pub fn with_gaps<Label: Key + Copy + Owned>(
  edit rng: random.Rng,
  take examples: List<Example<Label>>,
  chance: F64,
) -> List<Example<Label>> {
  for edit example in examples {
    for edit value in example.measurements {
      if rng.chance(chance) { value = gap }
    }
  }

  examples
}
