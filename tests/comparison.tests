// `better_of_both` uses the search or keeps all, whichever's confusions cost less.

import discriminant { Cost, Example, Options, Selection, TotalCosts, cross_validate, fit }
import ./helpers { examples_of, gap, on_a_line }

const comparing = Options<Text> { selection: :better_of_both }
const dear_miss: List<Cost<Text>> = [Cost { actual: "b", decided: "a", amount: 10.0 }]

fn totals(stepwise: F64, keep_all: F64) -> TotalCosts { TotalCosts { stepwise, keep_all } }

fn three_weak_measurements() -> List<Example<Text>> {
  a = [[4, 6, 5], [5, 3, 6], [4, 4, 6], [2, 3, 2], [5, 4, 1], [4, 5, 2]]
  b = [[8, 5, 5], [5, 4, 3], [4, 7, 6], [8, 7, 3], [8, 5, 6], [5, 5, 6]]
  examples_of("a", a.map(row => row.map(value => F64(value))))
    + examples_of("b", b.map(row => row.map(value => F64(value))))
}

test "all the measurements are kept where that costs less" {
  model = fit(three_weak_measurements(), comparing)
  expect model.total_costs == totals(8.0, 2.0)
  expect model.selection == :keep_all and model.kept() == [0, 1, 2]

  verdict = model.classify([5.0, 7.0, 6.0])
  expect verdict.decision == :label("b") and verdict.probability("b").is_near(0.91784, 5e-6)
}

test "the priors take part in the tables, but don't weight the totals" {
  model = fit(three_weak_measurements(), Options { ..comparing, priors: :equal })
  expect model.total_costs == totals(6.0, 2.0)
}

test "a model shows the selection that was named, which is the search by default, and no totals" {
  model = fit(three_weak_measurements())
  expect model.selection == :stepwise and model.total_costs is none
  expect model.classify([5.0, 7.0, 6.0]).decision == :label("a")

  of_all = fit(three_weak_measurements(), Options<Text> { selection: :keep_all })
  expect of_all.selection == :keep_all and of_all.total_costs is none
}

test "the costs that were given decide which is better" {
  model = fit(three_weak_measurements(), Options { ..comparing, costs: dear_miss })
  expect model.total_costs == totals(6.0, 15.0)
  expect model.selection == :stepwise and model.kept() == [0]

  verdict = model.classify([5.0, 7.0, 6.0])
  expect verdict.decision == :label("b") and verdict.probability("b").is_near(0.45843, 5e-6)
}

test "an unfamiliar example costs as much as its dearest label" {
  (examples, options) = (three_weak_measurements(), Options { ..comparing, limit: :distance(2.0) })
  of_all = cross_validate(examples, Options { ..options, selection: :keep_all }, :folds(10))
  expect of_all.counts == [[3, 1, 2], [1, 3, 2]]
  expect fit(examples, options).total_costs == totals(8.0, 6.0)
  expect fit(examples, Options { ..options, costs: dear_miss }).total_costs == totals(6.0, 36.0)
}

test "examples with gaps are compared too" {
  var examples = three_weak_measurements()
  for (at, position) in [(0, 1), (6, 0), (9, 2)] { examples[at].measurements[position] = gap }
  model = fit(examples, Options { ..comparing, allow_gaps: true })
  expect model.total_costs == totals(6.0, 1.0) and model.kept() == [0, 1, 2]
}

test "a tie goes to the search" {
  examples = examples_of("a", [
    [1.0, 5.0],
    [2.0, 3.0],
    [3.0, 6.0],
    [2.0, 4.0],
    [1.0, 2.0],
    [3.0, 4.0],
  ])
    + examples_of("b", [
      [11.0, 4.0],
      [12.0, 6.0],
      [13.0, 3.0],
      [12.0, 2.0],
      [11.0, 5.0],
      [13.0, 4.0],
    ])
  model = fit(examples, comparing)
  expect model.total_costs == totals(0.0, 0.0)
  expect model.selection == :stepwise and model.kept() == [0]
}

test "examples that are too few for a table get the search, and no totals" {
  examples = examples_of("a", [[1.0, 5.0], [2.0, 3.0]]) + examples_of("b", [[9.0, 4.0]])
  model = fit(examples, comparing)
  expect model.total_costs is none
  expect model.selection == :stepwise and model.kept() == [0]
}

test "a lone class has no wrong label, so even its unfamiliar examples cost nothing" {
  examples = on_a_line("only", [1.0, 2.0, 3.0, 2.0, 900.0])
  expect cross_validate(examples).count("only", :unfamiliar) == 1

  model = fit(examples, comparing)
  expect model.total_costs == totals(0.0, 0.0)
  expect model.selection == :stepwise and model.kept() == [0]
}

fn every_mistake_costs(amount: F64) -> List<Cost<Text>> {
  [Cost { actual: "a", decided: "b", amount }, Cost { actual: "b", decided: "a", amount }]
}

test "the lower total wins even if one or both overflow" {
  (examples, most) = (three_weak_measurements(), F64.max_value())
  evenly = fit(examples, Options { ..comparing, costs: every_mistake_costs(most) })
  expect evenly.total_costs == totals(F64.infinity(), F64.infinity())
  expect evenly.selection == :keep_all

  // These are the totals of 6 and 36 above, in units of a tenth of the most that a cost can be.
  var costs = every_mistake_costs(most)
  costs[0].amount = most / 10.0
  unevenly = fit(examples, Options { ..comparing, costs, limit: :distance(2.0) })
  expect unevenly.total_costs?.keep_all == F64.infinity() and unevenly.selection == :stepwise

  // They tie if the right label costs as much as a wrong one.
  costs = every_mistake_costs(most)
  for label in ["a", "b"] {
    costs.push(Cost { actual: label, decided: label, amount: most })
  }

  expect fit(examples, Options { ..comparing, costs }).selection == :stepwise
}
