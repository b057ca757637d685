import discriminant { Example, FitError, Options, SpecimenError, fit, quadratic }
import random
import ../demo/iris
import ./helpers { are_near, on_a_line }

test "a class's center and spread are reported in the examples' units" {
  model = fit(on_a_line("low", [8.0, 10.0, 12.0]) + on_a_line("high", [18.0, 20.0, 22.0]))
  expect model.classes.map(class => class.label) == ["low", "high"]

  high = model.classes[1]
  expect high.example_count == 3 and high.prior == 0.5
  expect are_near(high.center, [20.0], 1e-9) and are_near(high.standard_deviations, [2.0], 1e-9)
}

test "probabilities and distances match a calculation by hand" {
  model = fit(on_a_line("low", [8.0, 10.0, 12.0]) + on_a_line("high", [18.0, 20.0, 22.0]))
  verdict = model.classify([14.0])
  expect are_near(verdict.assessments.map(each => each.distance), [2.0, 3.0], 1e-9)
  expect verdict.probability("high").is_near(1.0 / (1.0 + (2.5).exp()), 1e-9)
  expect verdict.probability("other") == 0.0
}

data Batch { kiln: Int, glaze: Text }

test "a label can be a record" {
  (first, second) = (Batch { kiln: 1, glaze: "ash" }, Batch { kiln: 1, glaze: "tin" })
  model = fit([
    Example { label: first, measurements: [1.0] },
    Example { label: first, measurements: [2.0] },
    Example { label: second, measurements: [9.0] },
  ])
  expect model.classify([8.5]).probability(second) > 0.99
}

test "examples that can't be used are refused" {
  good = on_a_line("a", [1.0, 2.0])
  expect fit(good[..0]) fails :too_few_examples
  expect fit(good[..1] + on_a_line("b", [5.0])) fails :too_few_examples
  expect fit(good + [Example<Text> { label: "b", measurements: [] }]) fails :wrong_count(2)
  expect fit(good + [Example<Text> { label: "b", measurements: [1.0, 2.0] }]) fails :wrong_count(2)
  expect fit(good + on_a_line("b", [each(F64.nan(), F64.infinity())])) fails :not_finite(2, 0)
}

test "specimens that can't be used are refused" {
  model = fit(iris.examples())
  expect model.classify([5.0, 3.0]) fails :wrong_count(4, 2)
  expect model.classify([5.0; 5]) fails :wrong_count(4, 5)
  expect model.classify([5.0, 3.0, F64.nan(), 1.0]) fails :not_finite(2)
}

test "a refusal says which number is at fault" {
  expect "{FitError.not_finite(7, 2)}" == "measurement 2 of example 7 isn't finite"
  expect "{SpecimenError.wrong_count(4, 2)}" == "the specimen needs 4 measurements, and has 2"
}

test "a measurement that never varies is dropped" {
  var examples = iris.examples()
  for edit example in examples { example.measurements.insert(1, 0.1) }
  expect fit(examples).kept() == [0, 2, 3, 4]
}

test "a flat class has a millionth of the overall spread, or more beside a far wider class" {
  // Class 0 is ten times as wide as all the examples in the first measurement, but not the second.
  var examples = List<Example<Int>>()
  for offset in [-1.0, 0.0, 1.0, -1.0, 1.0] {
    examples.push(Example { label: 0, measurements: [offset, offset] })
  }

  for _ in 0..395 {
    examples.push(Example { label: 1, measurements: [0.0, 10.0] })
  }

  model = fit(examples, Options<Int> { blends: [quadratic], selection: :keep_all })
  overall = ((4.0 + 100.0 * 5.0 * 395.0 / 400.0) / 400.0).sqrt()
  expect are_near(model.classes[0].standard_deviations, [1.0, 1.0], 1e-9)
  expect are_near(model.classes[1].standard_deviations, [0.25e-6, overall * 1e-6], 1e-12)
  expect are_near(model.classes[1].center, [0.0, 10.0], 1e-9)
}

test "a class of whales doesn't blur the mice" {
  // These are weights in grams.
  model = fit(
    on_a_line("shrew", [7.0, 8.0, 8.0, 9.0])
      + on_a_line("mouse", [18.0, 20.0, 20.0, 22.0])
      + on_a_line("whale", [0.9e8, 1.0e8, 1.0e8, 1.1e8]),
    Options<Text> { limit: :distance(3.29) },
  )

  expect model.classes[0].standard_deviations[0].is_near(0.8165, 1e-3)
  expect model.classify([8.0]).probability("shrew") > 0.99
  expect model.classify([80.0]).decision == :unfamiliar
}

test "a quadratic fit gives each class its own spread, whatever the others' sizes" (seed: u32) {
  var rng = random.new(seed), examples = List<Example<Text>>(), deviations = List<F64>()
  for class in 0..4 {
    (center, deviation) = ((10.0).pow(9.0 * rng.float()), (10.0).pow(9.0 * rng.float()))
    examples += on_a_line("{class}", [center - deviation, center, center + deviation])
    deviations.push(deviation)
  }

  model = fit(examples, Options<Text> { blends: [quadratic], selection: :keep_all })
  for at, class in model.classes {
    expect (class.standard_deviations[0] / deviations[at]).is_near(1.0, 1e-4)
  }
}
