// Tries `better_of_both` on drawn studies, against making both tables by hand.

import discriminant {
  Cost, Example, Limit, Options, Priors, Selection, TotalCosts, cross_validate, fit, linear,
  quadratic,
}
import random
import ./helpers { cloud, mean_over, on_a_line, right_share, with_gaps }

type Study { examples: List<Example<Text>>, options: Options<Text> }

// Up to three classes of up to `most` examples each, in any order, with every option drawn. The
// costs are whole quarters, so that they add up exactly.
fn Study.new(seed: Int, most: Size) -> Study {
  var rng = random.new(seed)
  var examples = cloud(edit rng, "a", rng.between(2, most), [0.0; 3], [1.0; 3])
    + cloud(edit rng, "b", rng.between(0, most), [1.0, 1.0, 1.0], [2.0, 1.0, 1.0])
    + cloud(edit rng, "c", rng.between(0, 2), [0.0, 3.0, 0.0], [1.0; 3])
  rng.shuffle(edit examples)

  labels = labels_of(examples)
  var costs = List<Cost<Text>>()
  for actual in labels {
    for decided in labels {
      if rng.chance(0.4) {
        costs.push(Cost { actual, decided, amount: F64(rng.below(20)) / 4.0 })
      }
    }
  }

  weights = Map.of(labels, label => (label, discriminant.Positive(0.5 + rng.float())))
  priors: List<Priors<Text>> = [:as_in_examples, :equal, :weights(weights)]
  limits: List<Limit> = [:coverage(0.8), :distance(2.0), :unlimited]
  var options = Options<Text> {
    costs,
    priors: priors[rng.below(3)],
    limit: limits[rng.below(3)],
    selection: :better_of_both,
    allow_gaps: rng.chance(0.3),
  }

  if rng.chance(0.7) {
    options.blends = [if rng.chance(0.5) { linear } else { quadratic }]
  }

  if options.allow_gaps { examples = with_gaps(edit rng, examples, 0.2) }
  Study { examples, options }
}

fn labels_of(examples: [Example<Text>]) -> List<Text> {
  Set.of(examples.map(example => example.label)).keys()
}

fn Study.cost(self, actual: Str, decided: Str) -> F64 {
  for cost in @options.costs {
    if cost.actual == actual and cost.decided == decided { return cost.amount }
  }

  if actual == decided { 0.0 } else { 1.0 }
}

// Prices each cell of the table that a user would make.
fn Study.total_by_hand(self, selection: Selection) -> F64? {
  confusion = cross_validate(
    @examples,
    Options { ..@options, selection },
    :folds(10),
  ) catch :too_few_to_leave_out {
    return none
  }

  var total = 0.0
  for actual in confusion.rows {
    var dearest = 0.0
    for decided in confusion.rows {
      total += F64(confusion.count(actual, :label(decided))) * @cost(actual, decided)
      dearest = max(dearest, @cost(actual, decided))
    }

    total += F64(confusion.count(actual, :unfamiliar)) * dearest
  }

  total
}

test "the totals and the choice are those of making both tables by hand" (seed: u32) {
  study = Study.new(seed, 2 + Int(seed % 12))
  model = fit(study.examples, study.options)
  match (study.total_by_hand(:stepwise), study.total_by_hand(:keep_all)) {
    (some(stepwise), some(keep_all)) => {
      expect model.total_costs == TotalCosts { stepwise, keep_all }
      expect model.selection == if keep_all < stepwise { :keep_all } else { :stepwise }
    }
    else => expect model.total_costs is none and model.selection == :stepwise
  }
}

test "a tie that only the priors and costs make is settled as in the tables made by hand" {
  // The search keeps nothing, and without one a, the cost just makes up for the priors.
  (size, ratio, is_reversed) = (each(2, 3), each(2..6), each(false, true))
  var examples = on_a_line("a", List.filled_by(size * ratio + 1, at => F64(at % 2)))
    + on_a_line("b", List.filled_by(size, at => F64(at % 2)))
  if is_reversed { examples.reverse() }

  options = Options<Text> {
    selection: :better_of_both,
    costs: [Cost { actual: "b", decided: "a", amount: F64(ratio) }],
  }

  by_hand = Study { examples, options }.total_by_hand(:stepwise)
  expect fit(examples, options).total_costs?.stepwise == by_hand
}

test "a class that's ruled out doesn't change how a tie of the priors and costs is settled" {
  study = Study {
    examples: on_a_line("a", [0.0; 3]) + on_a_line("b", [0.0]) + on_a_line("c", [9.0]),
    options: Options {
      selection: :better_of_both,
      costs: [Cost { actual: "b", decided: "a", amount: 2.0 }],
    },
  }

  expect study.total_by_hand(:stepwise) == 6.0 and study.total_by_hand(:keep_all) == 6.0
  expect fit(study.examples, study.options).total_costs
    == TotalCosts { stepwise: 6.0, keep_all: 6.0 }
}

test "the model answers as one that names the selection that it shows" (seed: u32) {
  study = Study.new(seed, 8)
  model = fit(study.examples, study.options)
  named = fit(study.examples, Options { ..study.options, selection: model.selection })
  expect model.kept() == named.kept() and named.total_costs is none
  for example in study.examples {
    specimen = example.measurements.map(value => value + 0.5)
    expect model.classify(specimen) == named.classify(specimen)
    expect model.projection().place(specimen) == named.projection().place(specimen)
  }
}

// Leaves out an example, and any cost or prior for a class that it was alone in.
fn Study.without(self, at: Int) -> Study {
  var rest = self
  _ = rest.examples.remove(at)
  labels = labels_of(rest.examples)
  rest.options.costs.retain(cost => labels.has(cost.actual) and labels.has(cost.decided))
  if edit rest.options.priors is :weights(weights) {
    weights.retain((label, _) => labels.has(label))
  }

  rest
}

test "an example has no part in the comparison that picks the fit that judges it" {
  set_time_limit(120s)
  var turned = 0
  for seed in 0..12 {
    study = Study.new(seed, 7)
    if study.examples.size == labels_of(study.examples).size + 1 {
      expect cross_validate(study.examples, study.options) fails :too_few_to_leave_out
      continue
    }

    confusion = cross_validate(study.examples, study.options)
    for at, example in study.examples {
      rest = study.without(at)
      model = fit(rest.examples, rest.options)
      expect confusion.judgments[at].decision == model.classify(example.measurements).decision
    }

    settled = Options { ..study.options, selection: fit(study.examples, study.options).selection }
    if confusion.judgments != cross_validate(study.examples, settled).judgments { turned += 1 }
  }

  // Comparing just once, with all the examples, would have given other tables.
  expect turned > 0
}

fn two_classes(edit rng: random.Rng, size: Size, center: [F64; 40]) -> List<Example<Text>> {
  cloud(edit rng, "a", size, [0.0; 40], [1.0; 40]) + cloud(edit rng, "b", size, center, [1.0; 40])
}

test "new specimens are sorted well, whether many measurements are weak or one is strong" {
  set_time_limit(120s)
  (first, others, least_accuracy) = each((0.4, 0.4, 0.83), (2.5, 0.0, 0.87))
  var center = [others; 40]
  center[0] = first
  share = mean_over(40, (edit rng) => {
    model = fit(two_classes(edit rng, 30, center), Options<Text> { selection: :better_of_both })
    right_share(model, two_classes(edit rng, 250, center))
  })

  expect share >= least_accuracy
}
