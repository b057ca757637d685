// Picks the better of the search and keeping all, by what their confusions would cost.

part of discriminant

// What all the judgments cost in each selection's confusion table.
pub data TotalCosts { stepwise: F64, keep_all: F64 }

const compared_holdout: Holdout = :folds(10)

// The model shows the selection that was named, or else the one that its totals call for.
spec fn Model.has_selection_of(self, asked: Selection) -> Bool {
  if asked is not :better_of_both { return @selection == asked and @total_costs is none }

  totals = @total_costs else return @selection is :stepwise
  if totals.stepwise.is_finite() or totals.keep_all.is_finite() {
    @selection == if totals.keep_all < totals.stepwise { :keep_all } else { :stepwise }
  } else {
    @selection is not :better_of_both
  }
}

// Apart from its totals, a model is the very one that naming its selection gives.
pub proof fn naming_the_shown_selection_gives_the_same_model(
  examples: [Example<Int>],
  options: Options<Int>,
) {
  claim if fit(examples, options) returns model
      and fit(examples, Options { ..options, selection: model.selection }) returns named {
    identical(Model { ..model, total_costs: none }, named)
  }
}

// Returns the selection to use, and the totals unless the examples are too few for a table.
fn compare_selections<Label: Key + Copy + Owned>(
  examples: [Example<Label>],
  options: Options<Label>,
) -> (Selection, TotalCosts?) {
  of_search =
    Bill.of(examples, Options { ..options, selection: :stepwise }) else return (:stepwise, none)
  of_all = Bill.of(examples, Options { ..options, selection: :keep_all })
    else panic("the folds are the same")

  selection: Selection = if of_all.is_lower_than(of_search) { :keep_all } else { :stepwise }
  (selection, TotalCosts { stepwise: of_search.total, keep_all: of_all.total })
}

// What each judgment in a confusion table costs, and their total, which is rounded just once.
type Bill { costs: List<F64>, total: F64 }

fn Bill.is_lower_than(self, other: Bill) -> Bool {
  if @total.is_finite() or other.total.is_finite() { return @total < other.total }

  // Both totals overflowed, but their difference still has the right sign.
  math.exact_sum(@costs + other.costs.map(cost => -cost)) < 0.0
}

// Returns none if the examples are too few for a table.
fn Bill.of<Label: Key + Copy + Owned>(
  examples: [Example<Label>],
  options: Options<Label>,
) -> Bill? {
  judgments = try judge_all(
    examples,
    compared_holdout,
    others => estimate_as_named(others, options),
    (model, specimen) => model.steady_decision(specimen),
  )
  labels = rosters_by_label(examples).keys()
  prices = options.cost_table(labels)
  costs = judgments.map(judgment => judgment.cost(labels, prices))
  Bill { total: math.exact_sum(costs), costs }
}

// The costs are by decided label, and then by actual label.
fn Judgment.cost(self, labels: [Label], costs: [List<F64>]) -> F64 {
  actual = labels.find(@actual) else panic("every example's label is listed")
  match @decision {
    :label(label) => costs[labels.find(label) else panic("a fit makes up no label")][actual]
    :unfamiliar => costs.map(row => row[actual]).max() else panic("there's a label")
  }
}

// Returns the verdict's decision, unless the units could turn it by rounding. Such a tie goes as an
// exact one does, or a change of units could change which selection wins, and so what's dropped.
fn Model.steady_decision(self, measurements: [F64]) -> Decision<Label> {
  Verdict { decision, assessments, .. } = @verdict(measurements)

  // A total should be that of the table that a user would make with `cross_validate`, wherever the
  // units can't change that table. They can't turn a near tie that only the priors and costs made.
  if decision is :label(_) and @rests_on_priors(assessments) { return decision }
  decide(assessments, :near)
}

// Says whether the classes that aren't ruled out are equally dense at a specimen. Their
// probabilities then come from the priors alone, and are rounded the same way in any units.
fn Model.rests_on_priors(self, assessments: [Assessment<Label>]) -> Bool {
  var densities = List<F64>()
  for at, each in assessments {
    if ties.is_negligible(each.probability) { continue }
    densities.push(each.probability / @classes[at].prior)
  }

  least = densities.min() else panic("the probabilities add up to 1")
  not densities.any(each => ties.is_clearly_above(each, least))
}
