// With gaps allowed, a specimen is judged on the kept measurements that it has.

import discriminant { Blend, Cost, Example, Options, Selection, Verdict, fit, linear, quadratic }
import math
import random
import ../demo/iris { Species }
import ./helpers { are_near, cloud, gap, two_small_classes, worked_gap_options }

fn distances(verdict: Verdict<Text>) -> List<F64> { verdict.assessments.map(each => each.distance) }

fn limits<Label: Key + Copy + Owned>(verdict: Verdict<Label>) -> List<F64> {
  verdict.assessments.map(each => each.distance_limit)
}

test "a specimen is judged on the measurement that it has" {
  verdict = fit(two_small_classes(), worked_gap_options(linear)).classify([4.5, gap])
  expect verdict.decision == :label("a") and verdict.probability("a").is_near(0.74781, 5e-6)
  expect are_near(distances(verdict), [1.319, 1.978], 5e-4) and verdict.used == [0]

  curved = fit(two_small_classes(), worked_gap_options(quadratic)).classify([4.5, gap])
  expect curved.decision == :label("a") and curved.probability("a").is_near(0.51156, 5e-6)
}

test "costs work as they do for a whole specimen" {
  options = Options {
    ..worked_gap_options(linear),
    costs: [Cost { actual: "b", decided: "a", amount: 10.0 }],
  }

  verdict = fit(two_small_classes(), options).classify([4.5, gap])
  expect verdict.decision == :label("b")
  expect are_near(verdict.assessments.map(each => each.expected_cost), [2.522, 0.748], 5e-4)
}

test "a gap is refused without the option, and an infinity or a wrong length either way" {
  strict = Options { ..worked_gap_options(linear), allow_gaps: false }
  expect fit(two_small_classes(), strict).classify([4.5, gap]) fails :not_finite(1)

  model = fit(two_small_classes(), each(strict, worked_gap_options(linear)))
  expect model.classify([4.5, each(F64.infinity(), -F64.infinity())]) fails :not_finite(1)
  expect model.classify([gap]) fails :wrong_count(2, 1)
}

test "a coverage's limits are those for the number of measurements that a specimen has" {
  model = fit(two_small_classes(), worked_gap_options(linear))
  expect are_near(limits(model.classify([11.0, 7.0])), [3.322; 2], 5e-4)

  (near, far) = (model.classify([11.0, gap]), model.classify([12.0, gap]))
  expect are_near(limits(near), [2.407; 2], 5e-4)
  expect limits(model.classify([gap, 7.0])) == limits(near)
  expect distances(near)[1].is_near(2.308, 5e-4) and near.decision == :label("b")
  expect distances(far)[1].is_near(2.967, 5e-4) and far.decision == :unfamiliar
}

test "a distance that's given is still every class's limit" {
  model = fit(two_small_classes(), Options { ..worked_gap_options(linear), limit: :distance(3.0) })
  verdict = model.classify([12.0, gap])
  expect verdict.decision == :label("b") and limits(verdict) == [3.0, 3.0]
}

test "with no kept measurement, the priors and costs decide" {
  options = Options { ..worked_gap_options(linear), limit: each(:coverage(0.95), :distance(0.0)) }
  verdict = fit(two_small_classes(), options).classify([gap, gap])
  expect verdict.decision == :label("a") and verdict.used.is_empty()
  expect verdict.probability("a").is_near(0.5, 1e-15) and distances(verdict) == [0.0, 0.0]
  expect fit(two_small_classes()[1..], options).classify([gap, gap]).decision == :label("b")
}

test "a dropped measurement never stands in for a missing one" {
  var examples = two_small_classes()
  for edit example in examples {
    example.measurements.insert(1, 2.0 * example.measurements[0])
  }

  model = fit(examples, worked_gap_options(linear))
  expect model.classify([gap, 20.0, 3.0]) == model.classify([gap, gap, 3.0])
  expect model.classify([gap, 20.0, 3.0]).used == [2]
}

test "broken irises are sorted" {
  options = Options<Species> { allow_gaps: true, blends: [linear], selection: :keep_all }
  model = fit(iris.examples(), options)
  (three, two) = (model.classify([6.3, 2.8, 5.1, gap]), model.classify([6.3, 2.8, gap, gap]))
  expect three.decision == :label(:virginica) and two.decision == :label(:virginica)
  expect three.probability(:virginica).is_near(0.87729, 5e-6)
  expect two.probability(:virginica).is_near(0.52953, 5e-6)
  expect are_near(limits(three), [4.211; 3], 5e-4)
}

test "a broken iris is plotted where its expected measurements would be" {
  options = Options<Species> { allow_gaps: true, blends: [linear], selection: :keep_all }
  projection = fit(iris.examples(), options).projection()
  position = projection.place([6.3, 2.8, gap, gap])
  expect are_near(position, [4.01, -0.30], 5e-3)
  expect are_near(position, projection.place([6.3, 2.8, 4.959, 1.680]), 3e-3)
  expect are_near(projection.place([gap; 4]), [0.0, 0.0], 1e-12)
  expect projection.place([6.3, 2.8, gap, F64.infinity()]) fails :not_finite(3)

  strict = fit(iris.examples(), Options { ..options, allow_gaps: false }).projection()
  expect strict.place([6.3, 2.8, gap, gap]) fails :not_finite(2)
}

test "on a plot, each class predicts a gap by its own spread, as far as it's probable" {
  options = Options {
    ..worked_gap_options(quadratic),
    priors: :weights(Map.of_pairs([("a", 1.0), ("b", 3.0)])),
  }

  (model, second) = (fit(two_small_classes(), options), each(-3.0, 4.5, 20.0))
  verdict = model.classify([gap, second])
  first = math.sum_of(model.classes, class => {
    slope = class.correlations[0][1] * class.standard_deviations[0] / class.standard_deviations[1]
    verdict.probability(class.label) * (class.center[0] + slope * (second - class.center[1]))
  })

  projection = model.projection()
  expect are_near(projection.place([gap, second]), projection.place([first, second]), 1e-9)
}

test "a verdict is that of a model that never had the missing measurements" (
  seed: u32,
  is_taken: [Bool; 4],
) {
  var rng = random.new(seed)
  var examples = cloud(edit rng, "a", 9, [0.0; 4], [1.0; 4])
    + cloud(edit rng, "b", 14, [1.0, 2.0, 0.0, 1.0], [2.0, 1.0, 3.0, 1.0])
  for edit example in examples { example.measurements[2] += example.measurements[0] }

  blend = Blend { sharing: :borrow(F64(rng.below(9))), shrinkage: F64(rng.below(3)) / 4.0 }
  used = List.filled_by(4, at => at).filter(at => is_taken[at])
  specimen = List.filled_by(4, at => if is_taken[at] { 3.0 * rng.normal() } else { gap })
  narrow =
    examples.map(each => Example { ..each, measurements: used.map(at => each.measurements[at]) })
  expected = fit(narrow, worked_gap_options(blend)).classify(used.map(at => specimen[at]))
  expect fit(examples, worked_gap_options(blend)).classify(specimen) == Verdict { ..expected, used }
}

test "where nothing is missing, the option changes no answer" (seed: u32, selection: Selection) {
  var rng = random.new(seed)
  examples = cloud(edit rng, "a", 6, [0.0; 3], [1.0; 3])
    + cloud(edit rng, "b", 1 + rng.below(6), [3.0, 2.0, 0.0], [2.0, 1.0, 3.0])
  (off, on) = (Options<Text> { selection }, Options<Text> { selection, allow_gaps: true })
  (before, after) = (fit(examples, off), fit(examples, on))
  specimen = List.filled_by(3, _ => 3.0 * rng.normal())
  expect after.classify(specimen) == before.classify(specimen)
  expect after.projection().place(specimen) == before.projection().place(specimen)
  expect discriminant.cross_validate(examples, on).judgments
    == discriminant.cross_validate(examples, off).judgments
}
