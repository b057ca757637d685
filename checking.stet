// Checks the examples and options that a fit is given.

part of discriminant

// Examples, measurements and costs are numbered from 0.
pub type FitError =
  | too_few_examples
  | too_few_to_leave_out
  | wrong_count(example: Int)
  | not_finite(example: Int, measurement: Int)
  | unknown_label(cost: Int)
  | repeated_cost(cost: Int)
  | mismatched_priors

pub FitError is Shown {
  fn text(self) -> Text {
    match self {
      :too_few_examples => "no class has the two examples that it takes to estimate a spread"
      :too_few_to_leave_out => "leaving examples out would leave no class with two of them"
      :wrong_count(example) =>
        "example {example} and example 0 differ in their number of measurements"
      :not_finite(example, measurement) =>
        "measurement {measurement} of example {example} isn't finite"
      :unknown_label(cost) => "cost {cost} names a label that no example has"
      :repeated_cost(cost) => "cost {cost} is for the same labels as an earlier one"
      :mismatched_priors =>
        "the priors need a weight for each of the examples' labels, and no others"
    }
  }
}

spec fn can_be_fitted<Label: Key + Copy + Owned>(
  examples: [Example<Label>],
  options: Options<Label>,
) -> Bool {
  has_classmates(examples) and options.match_labels_of(examples) and every example in examples {
    example.measurements.size == examples[0].measurements.size
      and every value in example.measurements {
        value.is_finite() or options.allow_gaps and value.is_nan()
      }
  }
}

spec fn has_classmates<Label: Key + Copy + Owned>(examples: [Example<Label>]) -> Bool {
  not examples.all_distinct(example => example.label)
}

fn check_input<Label: Key + Copy + Owned>(examples: [Example<Label>], options: Options<Label>)
    fails FitError {
  claim succeeds == can_be_fitted(examples, options)
  claim never fails :too_few_to_leave_out

  if not shows_a_spread(examples) { fail :too_few_examples }
  for at, example in examples {
    if example.measurements.size != examples[0].measurements.size { fail :wrong_count(at) }
    if example.measurements.find_where(value => is_refused(value, options.allow_gaps))
        is some(measurement) {
      fail :not_finite(at, measurement)
    }
  }

  options.check_labels(examples)
}

// Says whether any class has two examples.
fn shows_a_spread<Label: Key + Copy + Owned>(examples: [Example<Label>]) -> Bool {
  claim result == has_classmates(examples)

  Set.of(examples.map(example => example.label)).size < examples.size
}
