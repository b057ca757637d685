// With gaps allowed, incomplete examples count in the centers and spreads.

import discriminant {
  Blend, Example, Options, Selection, cross_validate, default_blends, fit, linear, quadratic,
}
import math
import random
import ./helpers {
  are_near, cloud, examples_of, gap, two_small_classes, with_gaps, worked_gap_options,
}

test "an example's gap is refused without the option, and an infinity or a wrong length either way" {
  examples = two_small_classes()
  expect fit(examples + examples_of("a", [[1.0, gap]])) fails :not_finite(12, 1)

  options = worked_gap_options(linear)
  expect fit(examples + examples_of("a", [[gap, F64.infinity()]]), options) fails :not_finite(12, 1)
  expect fit(examples + examples_of("a", [[gap]]), options) fails :wrong_count(12)
}

test "incomplete examples count toward the priors and the centers, and are in the table" {
  examples = examples_of("a", [[1.0, 5.0, gap], [2.0, 7.0, gap], [3.0, 6.0, gap]])
    + examples_of("b", [[7.0, 9.0, 1.0], [8.0, 8.0, 3.0], [9.0, gap, 2.0], [gap, gap, gap]])
  options = Options<Text> { allow_gaps: true, blends: [linear], selection: :keep_all }
  model = fit(examples, options)
  expect model.kept() == [0, 1]
  expect are_near(model.classes.map(class => class.prior), [3.0 / 7.0, 4.0 / 7.0], 1e-12)
  expect are_near(model.classes.map(class => class.center[0]), [2.0, 8.0], 1e-12)
  expect model.classes.map(class => class.example_count) == [3, 4]
  expect model.classes.map(class => class.taken_counts) == [[3, 3], [3, 2]]

  judgments = cross_validate(examples, options).judgments
  expect judgments.size == 7 and judgments[6].decision == :label("a")
}

test "a measurement is dropped if a class never has it, none has it twice, or it never varies" {
  examples = examples_of("a", [
    [1.0, gap, 4.0, 2.0, 1.0],
    [2.0, gap, gap, gap, 3.0],
    [3.0, gap, gap, 2.0, gap],
  ])
    + examples_of("b", [
      [7.0, 1.0, gap, 2.0, gap],
      [8.0, 2.0, 9.0, gap, gap],
      [9.0, 4.0, gap, 2.0, 5.0],
    ])
  expect fit(examples, worked_gap_options(each(linear, quadratic))).kept() == [0, 4]
  expect fit(examples + examples_of("c", [[gap; 5]]), worked_gap_options(linear)).kept().is_empty()
}

test "centers and spreads allow for its being the small specimens that break" {
  var rng = random.new(1), examples = List<Example<Text>>()
  for (label, center) in [("a", 0.0), ("b", 3.0)] {
    for _ in 0..5_000 {
      first = rng.normal()
      second = if first < 0.0 { gap } else { 0.8 * first + 0.6 * rng.normal() }
      examples.push(Example { label, measurements: [center + first, center + second] })
    }
  }

  for at, class in fit(examples, worked_gap_options(each(linear, quadratic))).classes {
    expect are_near(class.center, [3.0 * F64(at); 2], 0.1)
    expect are_near(class.standard_deviations, [1.0, 1.0], 0.1)
    expect class.correlations[0][1].is_near(0.8, 0.1)
  }
}

test "a fit works when no example is complete" {
  var rng = random.new(1)
  var examples =
    cloud(edit rng, "a", 900, [0.0; 3], [1.0; 3]) + cloud(edit rng, "b", 900, [4.0; 3], [1.0; 3])
  for at, edit example in examples {
    common = rng.normal()
    for edit value in example.measurements { value += common }
    example.measurements[at % 3] = gap
  }

  for at, class in fit(examples, worked_gap_options(each(linear, quadratic))).classes {
    expect are_near(class.center, [4.0 * F64(at); 3], 0.2) and class.taken_counts == [600; 3]
    expect are_near(class.standard_deviations, [(2.0).sqrt(); 3], 0.15)
    expect are_near(class.correlations[0], [1.0, 0.5, 0.5], 0.15)
  }
}

test "in a quadratic fit, each class's gaps have that class's own spread" {
  var rng = random.new(1)
  examples = cloud(edit rng, "mouse", 300, [20.0; 2], [2.0; 2])
    + cloud(edit rng, "whale", 300, [1e8; 2], [1e7; 2])
  [mouse, whale] = fit(with_gaps(edit rng, examples, 0.4), worked_gap_options(quadratic)).classes
    else panic("there are two")
  expect are_near(mouse.standard_deviations, [2.0; 2], 0.3)
  expect are_near(whale.standard_deviations, [1e7; 2], 1.5e6)
}

test "a class that has a measurement only once borrows its spread" {
  var examples = two_small_classes()
  for edit example in examples[1..6] { example.measurements[1] = gap }
  [a, b] = fit(examples, worked_gap_options(quadratic)).classes else panic("there are two")
  expect a.taken_counts == [6, 1] and a.shared_fraction > 0.0 and b.shared_fraction == 0.0
  expect a.standard_deviations[1] > 0.8 * b.standard_deviations[1]
}

test "an example with no kept measurement changes only the priors" (
  seed: u32,
  selection: Selection,
) {
  var rng = random.new(seed)
  whole =
    cloud(edit rng, "a", 12, [0.0; 3], [1.0; 3]) + cloud(edit rng, "b", 12, [3.0; 3], [2.0; 3])
  examples = with_gaps(edit rng, whole, F64(seed % 2) / 4.0)
  options = Options<Text> { allow_gaps: true, selection }
  after = fit(examples + examples_of("b", [[gap; 3]; 12]), options)

  // The priors have a part in the tables that are compared, and so in which selection wins.
  used = if selection is :better_of_both { after.selection } else { selection }
  before = fit(examples, Options { ..options, selection: used })
  expect after.kept() == before.kept() and after.blend == before.blend
  expect after.classes[1].prior.is_near(2.0 / 3.0, 1e-12)
  if before.kept().is_empty() { return }

  for at, class in after.classes {
    expect class.center == before.classes[at].center
    expect class.standard_deviations == before.classes[at].standard_deviations
    expect class.correlations == before.classes[at].correlations
    expect class.distance_limit == before.classes[at].distance_limit
  }
}

test "a verdict is what the model's own centers and spreads give, with the gaps struck out" (
  seed: u32,
) {
  var rng = random.new(seed)
  var whole =
    cloud(edit rng, "a", 20, [0.0; 3], [1.0; 3]) + cloud(edit rng, "b", 15, [2.0; 3], [2.0; 3])
  for edit example in whole { example.measurements[2] += example.measurements[0] }
  model =
    fit(with_gaps(edit rng, whole, 0.3), Options<Text> { allow_gaps: true, selection: :keep_all })
  (first, last) = (rng.normal(), rng.normal())
  verdict = model.classify([first, gap, last])

  var weights = List<F64>()
  for at, class in model.classes {
    (deviations, correlation) = (class.standard_deviations, class.correlations[0][2])
    (x, y) = ((first - class.center[0]) / deviations[0], (last - class.center[2]) / deviations[2])
    left = 1.0 - correlation * correlation
    square = (x * x - 2.0 * correlation * x * y + y * y) / left
    expect verdict.assessments[at].distance.is_near(square.sqrt(), 1e-8)
    weights.push(
      class.prior * (-square / 2.0).exp() / (deviations[0] * deviations[2] * left.sqrt())
    )
  }

  expect verdict.probability("a").is_near(weights[0] / math.sum(weights), 1e-8)
}

test "each example is judged as a fit of the others would judge a specimen with its gaps" {
  set_time_limit(120s)
  var rng = random.new(each(0..4))
  whole = cloud(edit rng, "a", 9, [0.0; 3], [1.0; 3])
    + cloud(edit rng, "b", 7, [2.5, 2.0, 0.0], [2.0, 1.0, 1.0])
    + cloud(edit rng, "c", 3, [0.0, 4.0, 0.0], [1.0; 3])
  examples = with_gaps(edit rng, whole, 0.35)
  options = Options<Text> {
    allow_gaps: true,
    selection: each(Selection.all),
    limit: :coverage(0.8),
  }

  confusion = cross_validate(examples, options)
  expect confusion.counts.map(row => row.sum()) == [9, 7, 3]
  for at, example in examples {
    model = fit(examples[..at] + examples[at + 1..], options)
    expect confusion.judgments[at].decision == model.classify(example.measurements).decision
  }
}
