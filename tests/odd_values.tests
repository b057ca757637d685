// One odd value in a useless measurement doesn't cost what the others tell.

import discriminant { Example, Options, Selection, cross_validate, fit }

test "one stray 1 among zeros leaves two parallel lines told apart" {
  set_time_limit(120s)
  var examples = List<Example<Text>>()
  for (label, rises) in [("a", [-1, 1]), ("b", [3, 5])] {
    for x in 1..=50 {
      for rise in rises {
        examples.push(Example { label, measurements: [F64(x), F64(x + rise), 0.0] })
      }
    }
  }

  examples[0].measurements[2] = 1.0
  options = Options<Text> { selection: each(Selection.all) }
  model = fit(examples, options)
  expect model.classify([25.0, 25.0, 0.0]).decision == :label("a")
  expect model.classify([25.0, 29.0, 0.0]).decision == :label("b")
  expect cross_validate(examples, options).accuracy() == 1.0
}
