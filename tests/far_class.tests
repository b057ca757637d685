// A class that's far from the others doesn't make them be confused.

import discriminant { Example, Options, Selection, cross_validate, fit }

// Each class has its center plus -1, 0 or 1 in each measurement.
fn three_near_one_far(far: F64) -> List<Example<Text>> {
  var examples = List<Example<Text>>()
  for (label, x, y) in [("a", 0.0, 0.0), ("b", 10.0, 0.0), ("c", 0.0, 10.0), ("d", far, far)] {
    for at in 0..9 {
      examples.push(Example { label, measurements: [x + F64(at / 3 - 1), y + F64(at % 3 - 1)] })
    }
  }

  examples
}

test "the measurement that tells two near classes apart is kept beside a far one" {
  examples = three_near_one_far(1e7)
  options = Options<Text> { selection: each(Selection.all) }
  model = fit(examples, options)
  expect model.kept() == [0, 1]
  expect model.classify([0.0, 10.0]).decision == :label("c")
  expect cross_validate(examples, options).accuracy() == 1.0
}
