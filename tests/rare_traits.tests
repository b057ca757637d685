// Rare traits don't push out a measurement that separates the classes.

import discriminant { cross_validate, fit }
import ./helpers { far_apart }

test "traits that were each seen once don't replace the measurement" {
  examples = far_apart(10, first => {
    own = if first > 100 { first - 94 } else { first - 4 }
    List.filled_by(17, at => if at == own { 1.0 } else { 0.0 })
  })

  model = fit(examples)
  expect model.kept().has(0)
  for (first, label) in [(105.0, "b"), (5.0, "a")] {
    expect model.classify(List.filled(1, first) + [0.0; 17]).decision == :label(label)
  }

  expect cross_validate(examples).accuracy() == 1.0
}
