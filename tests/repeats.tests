// Every fit drops a measurement that earlier ones determine exactly.

import discriminant { Example, Options, fit, quadratic }

fn with_total(label: Str, pairs: [(F64, F64)], unit: F64) -> List<Example<Text>> {
  pairs.map(((x, y)) => Example<Text> { label, measurements: [x * unit, y * unit, (x + y) * unit] })
}

fn class_a(unit: F64) -> List<Example<Text>> {
  with_total("a", [(1.0, 2.0), (2.0, 1.0), (3.0, 4.0), (4.0, 2.0), (2.0, 5.0), (3.0, 3.0)], unit)
}

fn class_b(unit: F64) -> List<Example<Text>> {
  with_total("b", [(6.0, 7.0), (9.0, 5.0), (7.0, 10.0), (10.0, 9.0), (5.0, 6.0), (8.0, 4.0)], unit)
}

test "a total that's a little off doesn't decide the label" {
  (unit, total) = (each(1.0, 2.54), each(5.01, F64.nan()))
  options = Options<Text> { selection: :keep_all, blends: [quadratic], limit: :unlimited }
  model = fit(class_a(unit) + class_b(unit), options)
  verdict = model.classify([2.0 * unit, 3.0 * unit, total * unit])
  expect verdict.decision == :label("a") and verdict.probability("a").is_near(0.998144, 5e-7)
  expect model.kept() == [0, 1]
}

test "a lone class drops a total too" {
  model = fit(class_a(1.0))
  expect model.classify([2.0, 3.0, 5.01]).decision == :label("a")
  expect model.kept() == [0, 1]
}
