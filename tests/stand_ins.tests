// A measurement that's needed where another wasn't taken is kept.

import discriminant { Options, cross_validate, fit }
import ./helpers { far_apart, gap }

test "a perfect trait that's missing half the time doesn't push out what sorts the rest" {
  examples = far_apart(20, first => [if first % 2 == 0 { gap } else { F64(first / 100) }])
  options = Options<Text> { allow_gaps: true }
  model = fit(examples, options)
  expect model.kept().has(0)
  expect model.classify([110.0, gap]).decision == :label("b")
  expect model.classify([10.0, gap]).decision == :label("a")
  expect cross_validate(examples, options).accuracy() == 1.0
}
