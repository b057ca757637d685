import discriminant { Cost, Decision, Example, Options, cross_validate, fit, linear, quadratic }
import random
import ../demo/iris { Species }
import ./helpers { cloud, on_a_line }

test "leaving out one iris at a time gives the published tables" {
  options = Options<Species> { blends: [linear], selection: :keep_all, limit: :unlimited }
  confusion = cross_validate(iris.examples(), options)
  expect confusion.accuracy() == 0.98
  expect confusion.count(:versicolor, :label(:virginica)) == 2
  expect confusion.format(species => species.name).lines() == [
    "            setosa  versicolor  virginica  unfamiliar",
    "setosa          50           0          0           0",
    "versicolor       0          48          2           0",
    "virginica        0           1         49           0",
  ]

  curved = cross_validate(iris.examples(), Options { ..options, blends: [quadratic] })
  expect curved.counts == [[50, 0, 0, 0], [0, 47, 3, 0], [0, 1, 49, 0]]
}

test "the default table has 147 of Fisher's irises right" {
  expect cross_validate(iris.examples()).accuracy() == 147.0 / 150.0
}

test "each example is judged as a fit of all the others would judge it" {
  var rng = random.new(each(0..8))
  var examples = cloud(edit rng, "a", 9, [0.0; 3], [1.0; 3])
    + cloud(edit rng, "b", 7, [1.5, 1.0, 0.0], [2.0, 1.0, 1.0])
    + cloud(edit rng, "c", 2, [0.0, 3.0, 0.0], [1.0; 3])
  examples.push(examples[0])
  rng.shuffle(edit examples)

  options = Options<Text> {
    costs: [Cost { actual: "b", decided: "a", amount: 3.0 }],
    limit: :coverage(0.95),
  }

  confusion = cross_validate(examples, options)
  for at, example in examples {
    model = fit(examples[..at] + examples[at + 1..], options)
    expect confusion.judgments[at].decision == model.classify(example.measurements).decision
  }
}

test "with folds, each example is judged as a fit of the other folds would judge it" {
  var rng = random.new(each(0..4))
  count = each(2, 3, 5)

  // These are in order of class, so dealing them class by class is dealing them in turn.
  examples = cloud(edit rng, "a", 13, [0.0; 3], [1.0; 3])
    + cloud(edit rng, "b", 9, [1.5, 1.0, 0.0], [2.0, 1.0, 1.0])
    + cloud(edit rng, "c", 4, [0.0, 2.0, 0.0], [1.0; 3])
  options = Options<Text> { priors: :equal, limit: :coverage(0.9) }
  confusion = cross_validate(examples, options, :folds(count))
  for at, example in examples {
    var others = List<Example<Text>>()
    for position, other in examples {
      if position % count != at % count { others.push(other) }
    }

    verdict = fit(others, options).classify(example.measurements)
    expect confusion.judgments[at].decision == verdict.decision
  }
}

test "pure noise is sorted no better than by chance" {
  var right = 0.0
  for seed in 0..10 {
    var rng = random.new(seed)
    examples =
      cloud(edit rng, "a", 8, [0.0; 30], [1.0; 30]) + cloud(edit rng, "b", 8, [0.0; 30], [1.0; 30])
    right += cross_validate(examples, Options<Text> { priors: :equal }).accuracy()
  }

  expect right / 10.0 < 0.55
}

test "two equal classes that nothing separates score 0, unless priors are given" {
  values = List.filled_by(10, at => F64(at + 1))
  examples = on_a_line("a", values) + on_a_line("b", values)
  expect cross_validate(examples).accuracy() == 0.0
  expect cross_validate(examples, Options<Text> { priors: :equal }).accuracy() == 0.5
}

test "an example has no part in the limit that judges it" {
  // Without it, a's limit is 3.206 deviations of 2. With one more example, that would be 2.874.
  examples = on_a_line("a", [8.0, 10.0, 12.0]) + on_a_line("b", [18.0, 20.0, 22.0])
  (value, decision) = each((3.6, Decision<Text>.label("a")), (3.5, Decision<Text>.unfamiliar))
  options = Options<Text> { blends: [linear], limit: :coverage(0.95) }
  confusion = cross_validate(examples + on_a_line("a", [value]), options)
  expect confusion.judgments[6].decision == decision
}

test "an example that's alone in its class is counted, even if the options name the class" {
  examples = on_a_line("common", [1.0, 2.0, 2.0, 3.0]) + on_a_line("rare", [50.0])
  confusion = cross_validate(examples, Options<Text> {
    costs: [Cost { actual: "rare", decided: "common", amount: 5.0 }],
    priors: :weights(Map.of_pairs([("common", 3.0), ("rare", 1.0)])),
  })

  expect confusion.counts == [[4, 0, 0], [0, 0, 1]]
  expect confusion.count("rare", :unfamiliar) == 1 and confusion.count("other", :unfamiliar) == 0
}

test "accuracy counts neither a wrong label nor an unfamiliar example as right" {
  examples = on_a_line("low", [1.0, 2.0, 2.0, 3.0, 1.0, 3.0, 9.0])
    + on_a_line("high", [8.0, 9.0, 9.0, 10.0, 8.0, 10.0])
    + on_a_line("odd", [-40.0])
  confusion = cross_validate(examples, Options<Text> { blends: [linear] })
  expect confusion.rows == ["low", "high", "odd"]
  expect confusion.columns == [:label("low"), :label("high"), :label("odd"), :unfamiliar]
  expect confusion.counts == [[6, 1, 0, 0], [0, 6, 0, 0], [0, 0, 0, 1]]
  expect confusion.accuracy() == 12.0 / 14.0
  expect confusion.count("low", :label("other")) == 0
}

test "folds divide each class, even when the classes alternate" {
  examples =
    List.filled_by(20, at => Example<Int> { label: at % 2, measurements: [F64(at % 2 * 100 + at)] })

  confusion = cross_validate(examples, holdout: :folds(each(2, 3, 20, Int.max_value())))
  expect confusion.counts == [[10, 0, 0], [0, 10, 0]]
}

test "examples are refused if they can't be fitted, or none can be spared" {
  three = on_a_line("a", [1.0, 2.0]) + on_a_line("b", [9.0])
  expect cross_validate(three) fails :too_few_to_leave_out
  expect cross_validate(three[..0]) fails :too_few_examples
  expect cross_validate(three + on_a_line("b", [F64.nan()])) fails :not_finite(3, 0)
  expect cross_validate(three + on_a_line("b", [10.0])).accuracy() == 1.0
}
