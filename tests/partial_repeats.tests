// A total or a copy is dropped if it's exact wherever it and its parts were all taken.

import discriminant { Example, Options, fit, linear }
import random
import ./helpers {
  cloud, examples_of, gap, keeping_all, two_small_classes, with_gaps, with_gaps_allowed,
}

const options = Options { ..keeping_all, allow_gaps: true, blends: [linear] }

fn with_total(take examples: List<Example<Text>>, parts: [Int]) -> List<Example<Text>> {
  for edit example in examples {
    var total = 0.0
    for at in parts { total += example.measurements[at] }
    example.measurements.push(total)
  }

  examples
}

test "a total with gaps is dropped, and doesn't stand in for a part" {
  var examples = with_total(two_small_classes(), [0, 1])
  examples[0].measurements[1] = gap
  examples[6].measurements[2] = gap
  model = fit(examples, Options { ..options, limit: :coverage(0.95) })
  expect model.kept() == [0, 1] and model.classes[0].taken_counts == [6, 5]
  expect model.classify([4.5, gap, 20.0]) == model.classify([4.5, gap, gap])
}

test "it takes five more examples than a total has parts to show it" {
  (count, kept) = each((6, 3), (7, 2))
  var examples = with_total(two_small_classes(), [0, 1])
  for edit example in examples[..12 - count][1..] { example.measurements[2] = gap }
  examples[11].measurements[0] = gap
  expect fit(examples, options).kept().size == kept
  expect fit(examples + examples, options).kept().size == kept
}

test "gaps in other measurements don't raise the number that it takes" {
  rows: List<List<F64>> = [
    [0.0, 2.0, 7.0, 2.0],
    [2.0, 1.0, gap, 3.0],
    [3.0, 4.0, 1.0, 7.0],
    [4.0, 2.0, gap, 6.0],
    [1.0, 1.0, 5.0, 2.0],
    [gap, gap, gap, gap],
  ]

  expect fit(examples_of("a", rows), options).kept() == [0, 1, 2]
}

test "a total stays if it's off in an example that lacks only some other measurement" {
  var rng = random.new(each(0..5))
  var examples = with_total(cloud(edit rng, "a", 40, [0.0; 3], [1.0; 3]), [1, 2])
  examples[7].measurements[0] = gap
  expect fit(examples, options).kept() == [0, 1, 2]
  examples[7].measurements[3] += 1e-6
  expect fit(examples, options).kept() == [0, 1, 2, 3]
}

test "a measurement that's only constant where another was taken repeats nothing" {
  rows: List<List<F64>> =
    List.filled_by(30, at => if at < 20 { [F64(at), 0.0] } else { [gap, F64(at)] })
  expect fit(examples_of("a", rows), options).kept() == [0, 1]
}

test "totals and copies are found when no example is complete, in any units" {
  var rng = random.new(each(0..20))
  var examples =
    cloud(edit rng, "a", 60, [0.0; 16], [1.0; 16]) + cloud(edit rng, "b", 60, [2.0; 16], [1.0; 16])
  for edit example in examples {
    common = 1.5 * rng.normal()
    for edit value in example.measurements { value += common }
  }

  examples = with_total(with_total(with_total(examples, [2, 9]), [5]), [0, 7, 15])
  units = List.filled_by(19, _ => (10.0).pow(20.0 * rng.float() - 10.0))
  for at, edit example in examples {
    for position, edit value in example.measurements { value = (value + 32.0) * units[position] }
    example.measurements[at % 16] = gap
  }

  expect fit(with_gaps(edit rng, examples, 0.2), options).kept() == List.filled_by(16, at => at)
}

test "the stepwise search never keeps a total and all its parts, though they have gaps" (
  seed: u32,
) {
  var rng = random.new(seed)
  examples = cloud(edit rng, "a", 40, [0.0; 2], [1.0; 2])
    + cloud(edit rng, "b", 40, [3.0, 0.0], [1.0; 2])
    + cloud(edit rng, "c", 40, [0.0, 3.0], [1.0; 2])
  expect fit(with_gaps(edit rng, with_total(examples, [0, 1]), 0.3), with_gaps_allowed).kept().size
    == 2
}
