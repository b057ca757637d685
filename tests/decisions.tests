import discriminant { Cost, Example, Options, Selection, cross_validate, fit, linear, quadratic }
import math
import random
import ./helpers { are_near, cloud, on_a_line }

// The centers are 10 and 20, and both standard deviations are 2.
fn mushrooms() -> List<Example<Text>> {
  on_a_line("edible", [8.0, 10.0, 12.0]) + on_a_line("deadly", [18.0, 20.0, 22.0])
}

test "a costly mistake outweighs a likelier label" {
  expect fit(mushrooms()).classify([14.0]).decision == :label("edible")

  poisoning = Cost<Text> { actual: "deadly", decided: "edible", amount: 100.0 }
  model = fit(mushrooms(), Options { costs: [poisoning] })
  verdict = model.classify([14.0])
  deadly = 1.0 / (1.0 + (2.5).exp())
  expected_costs = verdict.assessments.map(each => each.expected_cost)
  expect are_near(expected_costs, [100.0 * deadly, 1.0 - deadly], 1e-8)
  expect verdict.decision == :label("deadly")
  expect model.classify([10.0]).decision == :label("edible")
}

test "a tie goes to the label that the examples showed first" {
  costs: List<Cost<Text>> = [
    Cost { actual: "edible", decided: "deadly", amount: 0.0 },
    Cost { actual: "deadly", decided: "edible", amount: 0.0 },
  ]
  expect fit(mushrooms(), Options { costs }).classify([20.0]).decision == :label("edible")
}

type Amount = Int where 0 <= it <= 5

const amounts = [0.0, 5e-324, 1e-9, 1.0, 1e200, F64.max_value()]

test "however extreme the costs and priors, a label that's always dearer is never given" (
  cheaper: [Amount; 3],
  other: [Amount; 3],
  weights: [Amount; 3],
  specimen: F64,
) {
  selection = each(Selection.stepwise, Selection.better_of_both)
  labels: List<Text> = ["bitter", "edible", "deadly"]
  var costs = List<Cost<Text>>()
  for at, actual in labels {
    amount = min(amounts[cheaper[at]], 1e300)
    costs.push(Cost { actual, decided: "bitter", amount: 2.0 * amount + 1e-9 })
    costs.push(Cost { actual, decided: "edible", amount: amounts[other[at]] })
    costs.push(Cost { actual, decided: "deadly", amount })
  }

  model = fit(on_a_line("bitter", [14.0, 15.0, 16.0]) + mushrooms(), Options {
    costs,
    priors: :weights(Map.of([0, 1, 2], at => (labels[at], max(amounts[weights[at]], 5e-324)))),
    limit: :unlimited,
    selection,
  })

  expect model.classify([15.0]).decision != :label("bitter")
  if not specimen.is_finite() {
    expect model.classify([specimen]) fails :not_finite(0)
    return
  }

  verdict = model.classify([specimen])
  expect verdict.decision != :label("bitter")
  expect math.sum_of(verdict.assessments, each => each.probability).is_near(1.0, 1e-12)
}

test "halfway between two classes, the probabilities are the priors" {
  examples = on_a_line("edible", [8.0, 10.0, 12.0]) + on_a_line("deadly", [20.0])
  expect fit(examples).classify([15.0]).probability("deadly").is_near(0.25, 1e-9)

  equal = fit(examples, Options<Text> { priors: :equal })
  expect equal.classify([15.0]).probability("deadly").is_near(0.5, 1e-9)

  unit = each(1.0, 1.9e307)
  weighted = fit(examples, Options<Text> {
    priors: :weights(Map.of_pairs([("deadly", 9.0 * unit), ("edible", unit)])),
  })

  expect weighted.classify([15.0]).probability("deadly").is_near(0.9, 1e-9)
}

test "costs and priors that don't match the labels are refused" {
  good = Cost<Text> { actual: "deadly", decided: "edible", amount: 9.0 }
  misspelled = each(Cost { ..good, actual: "dedly" }, Cost { ..good, decided: "edibel" })
  expect fit(mushrooms(), Options { costs: [good, misspelled] }) fails :unknown_label(1)
  expect fit(mushrooms(), Options { costs: [good, good] }) fails :repeated_cost(1)
  expect cross_validate(mushrooms(), Options { costs: [misspelled] }) fails :unknown_label(0)

  labels: List<Text> = each(["edible"], ["edible", "deadly", "bitter"])
  options = Options<Text> { priors: :weights(Map.of(labels, label => (label, 1.0))) }
  expect fit(mushrooms(), options) fails :mismatched_priors
  expect cross_validate(mushrooms(), options) fails :mismatched_priors
}

test "a specimen is unfamiliar only when it's beyond the limit from every class" {
  model = fit(mushrooms(), Options<Text> { limit: :distance(2.0) })
  expect model.classify([each(5.9, 14.1, 15.9, 24.1)]).decision == :unfamiliar
  expect model.classify([each(6.1, 13.9)]).decision == :label("edible")
  expect model.classify([each(16.1, 23.9)]).decision == :label("deadly")
}

test "a specimen exactly at the limit is familiar" {
  distance = fit(mushrooms()).classify([5.0]).assessments[0].distance
  at_limit = fit(mushrooms(), Options<Text> { limit: :distance(distance) })
  expect at_limit.classify([5.0]).decision == :label("edible")

  just_short = fit(mushrooms(), Options<Text> { limit: :distance(distance.nextafter(0.0)) })
  expect just_short.classify([5.0]).decision == :unfamiliar
}

test "a specimen exactly at its class's own limit is familiar" {
  // With nothing to measure, every distance and every limit is 0.
  model = fit(on_a_line("a", [1.0; 3]) + on_a_line("b", [1.0; 2]))
  expect model.classes.all(class => class.distance_limit == 0.0)
  expect model.classify([9.0]).decision == :label("a")
}

test "the cheapest label may be that of a class that's beyond the limit" {
  poisoning = Cost<Text> { actual: "deadly", decided: "edible", amount: 1e9 }
  model = fit(mushrooms(), Options { costs: [poisoning], limit: :distance(2.0) })
  expect model.classify([10.0]).decision == :label("deadly")
}

test "the default limit holds 99.9% of a normal class" {
  // Student's t for 4 degrees of freedom is 8.610, and the center adds a third to the variance.
  expect fit(mushrooms()).classes.all(class => class.distance_limit.is_near(9.942, 1e-3))

  unlimited = fit(mushrooms(), Options<Text> { limit: :unlimited })
  expect unlimited.classify([1e6]).decision == :label("deadly")
  expect unlimited.classify([1e150]).decision is :label(_)
}

// Only the first three of six measurements tell the classes apart.
fn three_of_six(edit rng: random.Rng, count: Size) -> List<Example<Text>> {
  cloud(edit rng, "a", count, [0.0; 6], [1.0; 6])
    + cloud(edit rng, "b", count, [20.0, 20.0, 20.0, 0.0, 0.0, 0.0], [1.0; 6])
}

test "a coverage limit holds that much of a class, however many measurements are kept" {
  // So many examples bring the squared limits near the chi-square quantiles, 6.251 and 10.645.
  (selection, kept, square) = each((Selection.stepwise, 3, 6.267), (Selection.keep_all, 6, 10.677))
  var rng = random.new(1)
  model = fit(three_of_six(edit rng, 2_000), Options<Text> { limit: :coverage(0.9), selection })
  expect model.kept().size == kept and model.classes[0].distance_limit.powi(2).is_near(square, 1e-3)

  specimens = three_of_six(edit rng, 2_000)
  unfamiliar = specimens.count(each => model.classify(each.measurements).decision is :unfamiliar)
  expect 340 <= unfamiliar <= 460
}

test "a specimen whose distances are huge or overflow is unfamiliar, and still has probabilities" {
  verdict = fit(mushrooms()).classify([each(1e10, 1e100, 1e200, -1.7e308)])
  expect verdict.decision == :unfamiliar
  expect (verdict.probability("edible") + verdict.probability("deadly")).is_near(1.0, 1e-12)
}

test "the priors stand in for the probabilities only if every distance overflows" {
  examples = on_a_line("flat", [0.0; 9]) + on_a_line("wide", [-1.0, 0.0, 1.0])
  model = fit(examples, Options<Text> { blends: [quadratic] })
  verdict = model.classify([1e150])
  expect verdict.assessments.map(each => each.distance.is_finite()) == [false, true]
  expect verdict.probability("wide") == 1.0
  expect model.classify([1e200]).probability("wide").is_near(0.25, 1e-12)
}

test "a tie among many classes goes to the first" {
  var examples = List<Example<Text>>()
  for class in 0..each(2..40) { examples += on_a_line("{class}", [0.0, 1.0]) }
  expect fit(examples).classify([0.5]).decision == :label("0")
}

test "without a limit, a very distant specimen gets the label of the nearer class" {
  expect fit(mushrooms(), Options<Text> { limit: :unlimited }).classify([1e18]).decision
    == :label("deadly")
}

test "however far out a specimen is, a linear fit goes by its side of the boundary" (seed: u32) {
  var rng = random.new(seed)
  model = fit(
    cloud(edit rng, "a", 20, [0.0, 0.0], [1.0, 2.0])
      + cloud(edit rng, "b", 20, [2.0, 2.0], [1.0, 2.0]),
    Options<Text> { blends: [linear], selection: :keep_all, limit: :unlimited },
  )

  // The boundary is at right angles to the axis's weights, once they're in the examples' units.
  (weights, deviations) = (model.projection().axes[0].weights, model.classes[0].standard_deviations)
  (x, y) = (weights[0] / deviations[0], weights[1] / deviations[1])
  (start_x, start_y) = (1.0 + rng.normal(), 1.0 + rng.normal())
  nearby = model.classify([start_x, start_y]).probability("b")
  for power in 0..=11 {
    along = (10.0).powi(power)
    moved = model.classify([start_x + along * y, start_y - along * x])
    expect moved.probability("b").is_near(nearby, 1e-3)
  }

  side = model.classify([1e3 * x, 1e3 * y]).decision
  for power in 4..=150 {
    across = (10.0).powi(power)
    expect model.classify([across * x, across * y]).decision == side
    expect model.classify([-across * x, -across * y]).decision != side
  }
}
