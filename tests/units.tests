// The units that a user measures in don't change an answer.

import discriminant { Cost, Example, Options, Selection, cross_validate, fit }
import random
import ./helpers { are_near, cloud, on_a_line, with_gaps }

// With a `direction` of -1, the second measurement's scale also runs backward.
fn in_other_units(measurements: [F64], direction: F64) -> List<F64> {
  [
    measurements[0] * 1e-200,
    measurements[1] * 1.8 * direction + 32.0,
    (measurements[2] + 1e3) * 1e200,
  ]
}

fn all_in_other_units(examples: [Example<Text>], direction: F64) -> List<Example<Text>> {
  examples.map(example => Example {
    ..example,
    measurements: in_other_units(example.measurements, direction),
  })
}

fn three_classes(edit rng: random.Rng) -> List<Example<Text>> {
  cloud(edit rng, "a", 8 + rng.below(8), [0.0; 3], [1.0; 3])
    + cloud(edit rng, "b", 1 + rng.below(12), [2.0, 1.0, 0.0], [1.0, 1.0, 4.0])
    + cloud(edit rng, "c", 1 + rng.below(4), [0.0, 3.0, 1.0], [1.0; 3])
}

test "a change of units changes no verdict" (seed: u32) {
  var rng = random.new(seed)
  examples = three_classes(edit rng)
  (model, converted) = (fit(examples), fit(all_in_other_units(examples, -1.0)))
  expect converted.kept() == model.kept() and converted.blend == model.blend
  for at, class in model.classes {
    expect class.distance_limit == converted.classes[at].distance_limit
  }

  specimen = List.filled_by(3, _ => 2.0 * rng.normal())
  (before, after) = (model.classify(specimen), converted.classify(in_other_units(specimen, -1.0)))
  expect before.decision == after.decision
  for at, assessment in before.assessments {
    expect assessment.probability.is_near(after.assessments[at].probability, 1e-8)
    expect assessment.distance.is_near(after.assessments[at].distance, 1e-7)
  }
}

test "a change of units changes no verdict or position, where there are gaps" (
  seed: u32,
  selection: Selection,
) {
  var rng = random.new(seed)
  examples = with_gaps(edit rng, three_classes(edit rng), 0.25)
  options = Options<Text> { allow_gaps: true, selection }
  (model, converted) = (fit(examples, options), fit(all_in_other_units(examples, 1.0), options))
  mirrored = fit(all_in_other_units(examples, -1.0), options)
  expect [converted, mirrored].all(
    other => other.kept() == model.kept() and other.blend == model.blend
  )

  specimen = examples[0].measurements.map(value => value + rng.normal())
  (before, after) = (model.classify(specimen), mirrored.classify(in_other_units(specimen, -1.0)))
  expect before.decision == after.decision
  for at, assessment in before.assessments {
    expect assessment.probability.is_near(after.assessments[at].probability, 1e-7)
    expect assessment.distance.is_near(after.assessments[at].distance, 1e-6)
  }

  position = converted.projection().place(in_other_units(specimen, 1.0))
  expect are_near(model.projection().place(specimen), position, 1e-6)
}

test "a change of units changes no axis or position" (seed: u32) {
  var rng = random.new(seed)
  examples = three_classes(edit rng)
  before = fit(examples).projection()
  after = fit(all_in_other_units(examples, 1.0)).projection()
  expect are_near(before.axes.map(axis => axis.share), after.axes.map(axis => axis.share), 1e-8)
  for at, axis in before.axes { expect are_near(axis.weights, after.axes[at].weights, 1e-7) }

  specimen = List.filled_by(3, _ => 2.0 * rng.normal())
  expect are_near(before.place(specimen), after.place(in_other_units(specimen, 1.0)), 1e-7)
}

test "a change of units changes no judgment" {
  var rng = random.new(each(0..5))
  examples = three_classes(edit rng)
  converted = all_in_other_units(examples, -1.0)
  expect cross_validate(converted).judgments == cross_validate(examples).judgments
}

test "an axis with two equal and opposite weights points the same way in any units" {
  unit = each(1.0, 0.1, 2.54, 0.3048, 1.8, 7.0)
  var examples = List<Example<Int>>()
  for label, shift in [0.0, 5.0] {
    for (x, y) in [(1.0, 0.0), (-1.0, 0.0), (0.0, 1.0), (0.0, -1.0)] {
      examples.push(Example { label, measurements: [(x + shift) * unit, y - shift] })
    }
  }

  axis = fit(examples, Options<Int> { selection: :keep_all }).projection().axes[0]
  expect are_near(axis.weights, [0.70711, -0.70711], 1e-5)
}

test "a specimen halfway between two classes gets the earlier one in any units" {
  unit = each(1.0, 0.1, 2.54, 0.3048, 1.8, 7.0)
  examples = on_a_line("low", [1.0, 2.0].map(value => value * unit))
    + on_a_line("high", [4.0, 5.0].map(value => value * unit))
  expect fit(examples).classify([3.0 * unit]).decision == :label("low")
}

// A few examples with small whole numbers, which often tie or lie in a plane.
fn whole_number_study(edit rng: random.Rng, measurement_count: Size) -> List<Example<Int>> {
  List.filled_by(rng.between(4, 12), _ => {
    label = rng.below(3)
    values = List.filled_by(measurement_count, _ => F64(rng.below(3) + label * rng.below(3)))
    Example { label, measurements: values }
  })
}

fn in_metric(measurements: [F64]) -> List<F64> {
  List.filled_by(measurements.size, at => {
    (measurements[at] - [0.0, 32.0, 0.0][at]) * [2.54, 5.0 / 9.0, 0.1][at]
  })
}

fn all_in_metric(examples: [Example<Int>]) -> List<Example<Int>> {
  examples.map(example => Example { ..example, measurements: in_metric(example.measurements) })
}

test "a change of units changes no decision about whole numbers" {
  var rng = random.new(1)
  for _ in 0..1_000 {
    examples = whole_number_study(edit rng, 1)
    options = Options<Int> { priors: if rng.chance(0.5) { :equal } else { :as_in_examples } }
    (model, converted) = (fit(examples, options), fit(all_in_metric(examples), options))
    for half in 0..12 {
      specimen = [F64(half) / 2.0]
      expect model.classify(specimen).decision == converted.classify(in_metric(specimen)).decision
    }
  }
}

test "examples that lie in a plane keep the same measurements in any units" {
  examples: List<Example<Int>> = [
    Example { label: 2, measurements: [4.0, 5.0, 2.0] },
    Example { label: 1, measurements: [3.0, 2.0, 1.0] },
    Example { label: 1, measurements: [3.0, 2.0, 1.0] },
    Example { label: 1, measurements: [2.0, 1.0, 0.0] },
  ]

  expect fit(all_in_metric(examples)).kept() == fit(examples).kept()
}

test "a change of units changes no choice that's made for whole numbers" {
  set_time_limit(120s)
  var rng = random.new(1)
  for _ in 0..4_000 {
    examples = whole_number_study(edit rng, 3)
    (model, converted) = (fit(examples), fit(all_in_metric(examples)))
    expect model.kept() == converted.kept() and model.blend == converted.blend
  }
}

test "a tie in a fold's expected costs doesn't let the units pick the selection" {
  // In the search's table, the last two are halfway between classes 2 and 1, where the cost just
  // makes up for the priors. Rounding made its total 7 in these units, and 5 in metric ones.
  labels = [2, 1, 2, 1, 1, 0, 0, 0, 0, 1, 1]
  columns = [
    [3, 0, 1, 1, 0, 1, 2, 2, 1, 1, 2],
    [4, 1, 4, 2, 2, 0, 0, 1, 2, 3, 3],
    [5, 3, 4, 2, 3, 2, 0, 2, 2, 4, 2],
  ]

  examples = List.filled_by(labels.size, at => {
    Example { label: labels[at], measurements: columns.map(column => F64(column[at])) }
  })

  options = Options<Int> {
    selection: :better_of_both,
    costs: [Cost { actual: 2, decided: 1, amount: 2.0 }],
  }

  (model, converted) = (fit(examples, options), fit(all_in_metric(examples), options))
  expect model.total_costs == converted.total_costs and model.kept() == converted.kept()

  // Both go to the earlier class, which is the wrong one.
  expect model.total_costs?.stepwise == 7.0
}

test "an example that's right at the limit doesn't let the units change the totals" {
  // Without the last example, a's center is 2 and the pooled standard deviation is 1.
  examples = on_a_line("b", [7.0, 8.0, 9.0]) + on_a_line("a", [1.0, 2.0, 3.0, 0.0])
  (unit, origin) = (each(0.1, 2.54, 0.3048, 1.8), each(273.15, 1e5))
  converted = examples.map(example => {
    Example { ..example, measurements: [example.measurements[0] * unit + origin] }
  })

  options = Options<Text> { selection: :better_of_both, limit: :distance(2.0) }
  expect fit(converted, options).total_costs == fit(examples, options).total_costs
}
