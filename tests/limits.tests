// A coverage is the share of a class's new specimens that lie within its limit.

import discriminant { Example, Options, fit, linear, quadratic }
import ./helpers { on_a_line }

fn equal_classes() -> List<Example<Text>> {
  on_a_line("a", [8.0, 10.0, 12.0]) + on_a_line("b", [18.0, 20.0, 22.0])
}

fn unequal_classes() -> List<Example<Text>> {
  on_a_line("a", [8.0, 10.0, 12.0]) + on_a_line("b", [96.0, 98.0, 100.0, 102.0, 104.0])
}

test "a limit allows for the center and spread being estimates" {
  model = fit(equal_classes(), Options<Text> { blends: [linear], limit: :coverage(0.95) })
  expect model.classify([26.0]).decision == :label("b")
  expect model.classify([27.0]).decision == :unfamiliar
}

test "a smaller class has a wider limit" {
  model = fit(unequal_classes(), Options<Text> { blends: [quadratic], limit: :coverage(0.95) })
  (near_a, near_b) = (model.classify([19.0]), model.classify([110.0]))
  expect near_a.assessments[0].distance.is_near(4.5, 1e-3) and near_a.decision == :label("a")
  expect near_b.assessments[1].distance.is_near(3.162, 1e-3) and near_b.decision == :unfamiliar
}
