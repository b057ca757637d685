import discriminant { Example }
import random

pub fn are_near(actual: [F64], expected: [F64], tolerance: F64) -> Bool {
  actual.size == expected.size
    and every at, value in actual { value.is_near(expected[at], tolerance) }
}

// Examples with one measurement each.
pub fn on_a_line(label: Str, values: [F64]) -> List<Example<Text>> {
  values.map(value => Example<Text> { label, measurements: [value] })
}

// Examples from a normal class whose measurements are independent.
pub fn cloud(
  edit rng: random.Rng,
  label: Str,
  count: Size,
  center: [F64],
  deviations: [F64],
) -> List<Example<Text>> {
  List.filled_by(count, _ => Example<Text> {
    label,
    measurements: List.filled_by(center.size, at => center[at] + deviations[at] * rng.normal()),
  })
}
