// Picks the better of the search and keeping all, by what their confusions would cost.

part of discriminant

// What all the judgments cost in each selection's confusion table.
pub data TotalCosts { stepwise: F64, keep_all: F64 }

const compared_holdout: Holdout = :folds(10)

// Returns the selection to use, and the totals unless the examples are too few for a table.
fn compare_selections<Label: Key + Copy + Owned>(
  examples: [Example<Label>],
  options: Options<Label>,
) -> (Selection, TotalCosts?) {
  of_search = judgment_costs(examples, Options { ..options, selection: :stepwise })
    else return (:stepwise, none)
  of_all = judgment_costs(examples, Options { ..options, selection: :keep_all })
    else panic("the folds are the same")
  totals = TotalCosts { stepwise: math.exact_sum(of_search), keep_all: math.exact_sum(of_all) }

  // If both totals overflow, their difference still has the right sign.
  is_all_cheaper = if totals.stepwise.is_finite() or totals.keep_all.is_finite() {
    totals.keep_all < totals.stepwise
  } else {
    math.exact_sum(of_all + of_search.map(cost => -cost)) < 0.0
  }

  (if is_all_cheaper { :keep_all } else { :stepwise }, totals)
}

// Returns what each example's judgment costs, or none if the examples are too few for a table.
fn judgment_costs<Label: Key + Copy + Owned>(
  examples: [Example<Label>],
  options: Options<Label>,
) -> List<F64>? {
  judgments =
    try judge_all(examples, compared_holdout, others => estimate_as_named(others, options))
  labels = members_by_label(examples).keys()
  costs = options.cost_table(labels)
  judgments.map(judgment => judgment.cost(labels, costs))
}

// The costs are by decided label, and then by actual label.
fn Judgment.cost(self, labels: [Label], costs: [List<F64>]) -> F64 {
  actual = labels.find(@actual) else panic("every example's label is listed")
  match @decision {
    :label(label) => costs[labels.find(label) else panic("a fit makes up no label")][actual]
    :unfamiliar => costs.map(row => row[actual]).max() else panic("there's a label")
  }
}
