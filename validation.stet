// Judges each example by a fit that excluded it.

part of discriminant

// `one_at_a_time` makes a fit for each example, so its time grows with the square of their number.
// `folds` deals each class's examples into that many groups, and leaves out one group at a time.
pub type Holdout = one_at_a_time | folds(FoldCount)

pub type FoldCount = Int where it >= 2

// Returns the confusions to expect from `fit` with the same options. Each example is judged by a
// whole new fit, which chooses its own measurements and blend. An example that's alone in its class
// can't get its own label, since that fit has never seen the class.
pub fn cross_validate<Label: Key + Copy + Owned>(
  examples: [Example<Label>],
  options: Options<Label> = Options {},
  holdout: Holdout = :one_at_a_time,
) -> Confusion<Label> fails FitError {
  claim (succeeds or fails :too_few_to_leave_out) == can_be_fitted(examples, options)
  claim if succeeds { result.counts.sum(row => row.sum()) == examples.size }
  claim if succeeds {
    result.judgments.size == examples.size
      and every at, example in examples { result.judgments[at].actual == example.label }
  }

  // The decision is that of a model estimated from the other folds alone.
  claim if succeeds {
    every at, example in examples {
      folds = assign_folds(examples, holdout)
      model = estimate(outside(examples, folds, folds[at]), options)
      result.judgments[at].decision == model.verdict(example.measurements).decision
    }
  }

  // By default, that's all the examples but the one that's judged.
  claim if succeeds and holdout is :one_at_a_time {
    every at, example in examples {
      model = estimate(examples.without(at), options)
      result.judgments[at].decision == model.verdict(example.measurements).decision
    }
  }

  check_input(examples, options)
  judgments = judge_all(
    examples,
    holdout,
    others => estimate(others, options),
    (model, specimen) => model.verdict(specimen).decision,
  ) else fail :too_few_to_leave_out

  spec folds = assign_folds(examples, holdout)
  prove every at in 0..examples.size {
    if holdout is :one_at_a_time {
      identical(outside(examples, folds, folds[at]), examples.without(at))
    }
  } by {
    only_one_is_left_out(examples, at, examples.size)
  }

  Confusion.new(judgments)
}

// When each example is a fold of its own, the examples outside a fold are all the others.
proof fn only_one_is_left_out<Item: Exact>(examples: [Item], at: Int, count: Int) {
  require 0 <= at < examples.size and 0 <= count <= examples.size

  spec folds = range_list(0, examples.size)

  claim identical(
    range_list(0, count).filter(each => folds[each] != at).map(each => examples[each]),
    if count <= at { examples[..count] } else { examples[..count].without(at) },
  )

  if count > 0 { only_one_is_left_out(examples, at, count - 1) }
}

// Returns a judgment for each example, or none if some fold can't be spared.
fn judge_all<Label: Key + Copy + Owned>(
  examples: [Example<Label>],
  holdout: Holdout,
  model_of: pure fn([Example<Label>]) -> Model<Label>,
  decision_of: pure fn(Model<Label>, [F64]) -> Decision<Label>,
) -> List<Judgment<Label>>? {
  folds = assign_folds(examples, holdout)
  fold_count = 1 + (folds.max() else panic("there are examples"))
  decisions =
    parallel.filled_by(fold_count, fold => judge_fold(examples, folds, fold, model_of, decision_of))
  var judgments = List<Judgment<Label>>()
  for at, example in examples {
    invariant judgments.size == at
    invariant every done, judgment in judgments {
      judgment.actual == examples[done].label
        and 0 <= folds[done] < fold_count
        and decisions[folds[done]] is some(judged)
        and judged.get(done) == judgment.decision
    }

    of_fold = try decisions[folds[at]]
    decision = of_fold.get(at) else panic("a fold judges all of its examples")
    judgments.push(Judgment { actual: example.label, decision })
  }

  judgments
}

// Returns the number of each example's fold.
fn assign_folds<Label: Key + Copy + Owned>(
  examples: [Example<Label>],
  holdout: Holdout,
) -> List<Int> {
  claim result.size == examples.size
  claim if holdout is :one_at_a_time { result == range_list(0, examples.size) }

  :folds(count) = holdout else return List.filled_by(examples.size, at => at)

  // Dealing class by class spreads each class evenly, whatever order the examples came in.
  var folds = List.filled(examples.size, 0), dealt = 0
  for _, roster in rosters_by_label(examples) {
    for at in roster {
      folds[at] = dealt % count
      dealt += 1
    }
  }

  folds
}

// Returns the decision for each example in a fold, by its position among all the examples.
// Returns none if the other folds have too few examples for a fit.
fn judge_fold<Label: Key + Copy + Owned>(
  examples: [Example<Label>],
  folds: [Int],
  fold: Int,
  model_of: pure fn([Example<Label>]) -> Model<Label>,
  decision_of: pure fn(Model<Label>, [F64]) -> Decision<Label>,
) -> Map<Int, Decision<Label>>? {
  claim if result is some(judged) {
    every at, decision in judged {
      0 <= at < examples.size
        and decision
          == decision_of(model_of(outside(examples, folds, fold)), examples[at].measurements)
    }
  }

  others = outside(examples, folds, fold)
  if not shows_a_spread(others) { return none }

  model = model_of(others)
  var decisions = Map<Int, Decision<Label>>()
  for at, example in examples {
    if folds[at] == fold { decisions[at] = decision_of(model, example.measurements) }
  }

  decisions
}

// Returns the examples that aren't in a fold.
fn outside<Label: Key + Copy + Owned>(
  examples: [Example<Label>],
  folds: [Int],
  fold: Int,
) -> List<Example<Label>> {
  require folds.size == examples.size

  claim identical(
    result,
    range_list(0, examples.size).filter(at => folds[at] != fold).map(at => examples[at]),
  )

  var others = List<Example<Label>>()
  for at, example in examples {
    if folds[at] != fold { others.push(example) }
  }

  others
}
