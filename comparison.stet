// Picks the better of the search and keeping all, by what their confusions would cost.

part of discriminant

// What all the judgments cost in each selection's confusion table.
pub data TotalCosts { stepwise: F64, keep_all: F64 }

const compared_holdout: Holdout = :folds(10)

// The model shows the selection that was named, or else the one that its totals call for.
spec fn Model.has_selection_of(self, asked: Selection) -> Bool {
  if asked is not :better_of_both { return @selection == asked and @total_costs is none }

  totals = @total_costs else return @selection is :stepwise
  if totals.stepwise.is_finite() or totals.keep_all.is_finite() {
    @selection == if totals.keep_all < totals.stepwise { :keep_all } else { :stepwise }
  } else {
    @selection is not :better_of_both
  }
}

// Apart from its totals, a model is the very one that naming its selection gives.
pub proof fn naming_the_shown_selection_gives_the_same_model(
  examples: [Example<Int>],
  options: Options<Int>,
) {
  claim if fit(examples, options) returns model
      and fit(examples, Options { ..options, selection: model.selection }) returns named {
    identical(Model { ..model, total_costs: none }, named)
  }
}

// Returns the selection to use, and the totals unless the examples are too few for a table.
fn compare_selections<Label: Key + Copy + Owned>(
  examples: [Example<Label>],
  options: Options<Label>,
) -> (Selection, TotalCosts?) {
  of_search = judgment_costs(examples, Options { ..options, selection: :stepwise })
    else return (:stepwise, none)
  of_all = judgment_costs(examples, Options { ..options, selection: :keep_all })
    else panic("the folds are the same")
  totals = TotalCosts { stepwise: math.exact_sum(of_search), keep_all: math.exact_sum(of_all) }

  // If both totals overflow, their difference still has the right sign.
  is_all_cheaper = if totals.stepwise.is_finite() or totals.keep_all.is_finite() {
    totals.keep_all < totals.stepwise
  } else {
    math.exact_sum(of_all + of_search.map(cost => -cost)) < 0.0
  }

  (if is_all_cheaper { :keep_all } else { :stepwise }, totals)
}

// Returns what each example's judgment costs, or none if the examples are too few for a table.
fn judgment_costs<Label: Key + Copy + Owned>(
  examples: [Example<Label>],
  options: Options<Label>,
) -> List<F64>? {
  judgments = try judge_all(
    examples,
    compared_holdout,
    others => estimate_as_named(others, options),
    (model, specimen) => model.steady_decision(specimen),
  )
  labels = members_by_label(examples).keys()
  costs = options.cost_table(labels)
  judgments.map(judgment => judgment.cost(labels, costs))
}

// The costs are by decided label, and then by actual label.
fn Judgment.cost(self, labels: [Label], costs: [List<F64>]) -> F64 {
  actual = labels.find(@actual) else panic("every example's label is listed")
  match @decision {
    :label(label) => costs[labels.find(label) else panic("a fit makes up no label")][actual]
    :unfamiliar => costs.map(row => row[actual]).max() else panic("there's a label")
  }
}

// Numbers that differ by less than this share of their size are put down to rounding.
const tie_margin = 1e-9

fn is_clearly_above(value: F64, other: F64) -> Bool { value * (1.0 - tie_margin) > other }

// Returns the verdict's decision, unless the units could turn it by rounding. Such a tie goes as an
// exact one does, or a change of units could change which selection wins, and so what's dropped.
fn Model.steady_decision(self, measurements: [F64]) -> Decision<Label> {
  Verdict { decision, assessments, .. } = @verdict(measurements)
  if assessments.all(each => is_clearly_above(each.distance, each.distance_limit)) {
    return :unfamiliar
  }

  if decision is :label(_) and @rests_on_priors(assessments) { return decision }

  least = assessments.map(each => each.expected_cost).min() else panic("a model has a class")
  cheapest = assessments.first_where(each => not is_clearly_above(each.expected_cost, least))
    else panic("one class is the cheapest")
  :label(cheapest.label)
}

// Says whether the classes that aren't ruled out are equally dense at a specimen. Their
// probabilities then come from the priors alone, and are rounded the same way in any units.
fn Model.rests_on_priors(self, assessments: [Assessment<Label>]) -> Bool {
  var densities = List<F64>()
  for at, each in assessments {
    if each.probability > tie_margin { densities.push(each.probability / @classes[at].prior) }
  }

  least = densities.min() else panic("the probabilities add up to 1")
  not densities.any(each => is_clearly_above(each, least))
}
