// A measurement with only a few values doesn't look useful by chance.

import discriminant { Options, cross_validate, fit }
import ./helpers { far_apart, gap }

test "three stray readings don't overrule a measurement that separates the classes" {
  examples =
    far_apart(20, first => [if first <= 2 { 5.0 } else if first == 101 { 6.0 } else { gap }])
  options = Options<Text> { allow_gaps: true }
  model = fit(examples, options)
  expect model.kept().has(0)
  expect model.classify([110.0, 5.0]).decision == :label("b")
  expect model.classify([10.0, 6.0]).decision == :label("a")
  expect cross_validate(examples, options).accuracy() == 1.0
}
