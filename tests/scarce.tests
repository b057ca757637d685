// A measurement with only a few values doesn't look useful by chance.

import discriminant { Example, Options, cross_validate, fit }
import random
import ./helpers {
  Signal, drawn, examples_of, far_apart, gap, mean_over, noise, right_share, with_gaps_allowed,
}

test "three stray readings don't overrule a measurement that separates the classes" {
  examples =
    far_apart(20, first => [if first <= 2 { 5.0 } else if first == 101 { 6.0 } else { gap }])
  model = fit(examples, with_gaps_allowed)
  expect model.kept().has(0)
  expect model.classify([110.0, 5.0]).decision == :label("b")
  expect model.classify([10.0, 6.0]).decision == :label("a")
  expect cross_validate(examples, with_gaps_allowed).accuracy() == 1.0
}

// Two classes that differ in the first measurement, beside five of noise in whole numbers.
fn beside_whole_noise(edit rng: random.Rng, width: F64) -> List<Example<Text>> {
  drawn(edit rng, [50, 50], (edit r, class) => {
    Signal.center.draw(edit r, class)
      + noise(edit r, 5).map(value => (10.0 + width * value).round())
  })
}

// Leaves each class just this many values of each measurement but the first.
fn thinned(
  edit rng: random.Rng,
  take examples: List<Example<Text>>,
  counts: [Int],
) -> List<Example<Text>> {
  for position in 1..examples[0].measurements.size {
    for class, count in counts {
      members = List.filled_by(50, at => 50 * class + at)
      for at in rng.sample(members, 50 - count) { examples[at].measurements[position] = gap }
    }
  }

  examples
}

fn keeps_noise(examples: [Example<Text>]) -> F64 {
  if fit(examples, with_gaps_allowed).kept().any(position => position > 0) { 1.0 } else { 0.0 }
}

test "however few and coarse its values, noise is kept no more than with no gaps, and costs little" {
  set_time_limit(120s)
  (counts, width) = (each([1, 2], [2, 2], [1, 4], [3, 3], [3, 5], [6, 6]), each(2.0, 0.7))
  extra_noise = mean_over(60, (edit rng) => {
    whole = beside_whole_noise(edit rng, width)
    keeps_noise(thinned(edit rng, whole, counts)) - keeps_noise(whole)
  })

  share = mean_over(60, (edit rng) => {
    examples = thinned(edit rng, beside_whole_noise(edit rng, width), counts)
    right_share(fit(examples, with_gaps_allowed), beside_whole_noise(edit rng, width))
  })

  expect share >= 0.9
  expect extra_noise <= 0.0
}

test "the search takes a useful measurement on five values beyond each class's first" {
  var rng = random.new(each(0..10))
  whole =
    drawn(edit rng, [50, 50], (edit r, class) => { [r.normal(), 20.0 * F64(class) + r.normal()] })

  expect fit(thinned(edit rng, whole, [3, 4]), with_gaps_allowed).kept().has(1)

  too_few = thinned(edit rng, whole, [3, 3])
  expect not fit(too_few, with_gaps_allowed).kept().has(1)
  expect fit(too_few, Options { ..with_gaps_allowed, selection: :keep_all }).kept().has(1)
}

test "a tiny study keeps a useful measurement that has a gap" {
  examples = examples_of("a", [[1.0, 5.0], [2.0, 3.0], [gap, 4.0]])
    + examples_of("b", [[21.0, 4.0], [22.0, 5.0], [23.0, 3.0]])
  expect fit(examples, with_gaps_allowed).kept() == [0]
}

test "in a tiny study, exactly half as many values will do" {
  // Beyond each class's first, the first measurement has two values, and the second has four.
  var examples = examples_of("a", [[1.0, 5.0], [2.0, 3.0], [gap, 4.0]])
    + examples_of("b", [[21.0, 4.0], [22.0, 5.0], [gap, 3.0]])
  model = fit(examples, with_gaps_allowed)
  expect model.kept() == [0] and model.classify([21.0, 4.0]).decision == :label("b")

  examples[4].measurements[0] = gap
  expect fit(examples, with_gaps_allowed).kept().is_empty()
  expect fit(examples, Options { ..with_gaps_allowed, selection: :keep_all }).kept() == [0, 1]
}

test "copies don't make a measurement less scarce" {
  once = far_apart(20, first => {
    [F64(7 * first % 20), if first <= 2 { 5.0 } else if first == 101 { 6.0 } else { gap }]
  })

  model = fit(once + once + once, with_gaps_allowed)
  expect model.kept() == [0] and model.classify([110.0, 10.0, 5.0]).decision == :label("b")

  // A model that keeps just one measurement counts every copy.
  expect model.classes.map(class => class.taken_counts) == [[60], [60]]
}
