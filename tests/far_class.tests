// A class that's far from the others doesn't make them be confused.

import discriminant { Example, Options, Selection, cross_validate, fit, linear }
import math
import random
import ./helpers { cloud, with_gaps }

// Each class has its center plus -1, 0 or 1 in each measurement.
fn three_near_one_far(far: F64) -> List<Example<Text>> {
  var examples = List<Example<Text>>()
  for (label, x, y) in [("a", 0.0, 0.0), ("b", 10.0, 0.0), ("c", 0.0, 10.0), ("d", far, far)] {
    for at in 0..9 {
      examples.push(Example { label, measurements: [x + F64(at / 3 - 1), y + F64(at % 3 - 1)] })
    }
  }

  examples
}

test "the measurement that tells two near classes apart is kept beside a far one" {
  examples = three_near_one_far(each(1e7, 1e10))
  options = Options<Text> { selection: each(Selection.all) }
  model = fit(examples, options)
  expect model.kept() == [0, 1]
  expect model.classify([0.0, 10.0]).decision == :label("c")
  expect cross_validate(examples, options).accuracy() == 1.0
}

test "a measurement that's constant within each class is kept beside a far one" {
  var examples = three_near_one_far(1e7)
  for at, edit example in examples { example.measurements[1] -= F64(at % 3 - 1) }
  expect fit(examples).kept() == [0, 1]
  expect cross_validate(examples).accuracy() == 1.0
}

test "a measurement that's constant within each class isn't swapped for a total and its parts" {
  var rng = random.new(each(0..10))
  far = each(1e2, 1e4, 1e8)
  var examples = cloud(edit rng, "a", 12, [0.0; 4], [0.0, 1.0, 1.0, 1.0])
    + cloud(edit rng, "b", 12, [far; 4], [0.0, 1.0, 1.0, 1.0])
  for edit example in examples { example.measurements.push(math.sum(example.measurements)) }
  expect fit(examples, Options<Text> { blends: [linear] }).kept() == [0]
}

test "a class that's too far for floating point isn't refused" {
  examples = three_near_one_far(each(1e12, 1e18, 1e300))
  expect cross_validate(examples).count("d", :label("d")) == 9
}

// Each class after the first differs from it in just one measurement. All the measurements share
// some noise, which may be far wider than that difference.
fn near_classes(edit rng: random.Rng, count: Size, shared_noise: F64) -> List<Example<Text>> {
  var examples = List<Example<Text>>()
  for class in 0..=count {
    center = List.filled_by(count + 1, at => if at + 1 == class { 20.0 } else { 0.0 })
    examples += cloud(edit rng, "{class}", 20, center, List.filled(count + 1, 1.0))
  }

  for edit example in examples {
    noise = shared_noise * rng.normal()
    for edit value in example.measurements { value += noise }
  }

  examples
}

// Adds one or two classes, on opposite sides, that are far off in some or all of the measurements.
fn with_far_classes(edit rng: random.Rng) -> List<Example<Text>> {
  (count, shared_noise) = (rng.between(1, 4), if rng.chance(0.5) { 0.0 } else { 20.0 })
  var examples = near_classes(edit rng, count, shared_noise)
  for class in 0..rng.between(1, 2) {
    far = [1.0, -1.0][class] * (10.0).pow(3.0 + 7.0 * rng.float())
    var center =
      List.filled_by(count + 1, _ => if rng.chance(0.2) { 0.0 } else { far * rng.float() })
    center[rng.below(count + 1)] = far
    examples += examples[..20].map(example => Example<Text> {
      label: "far {class}",
      measurements: List.filled_by(count + 1, at => center[at] + example.measurements[at]),
    })
  }

  examples
}

test "near classes are told apart wherever others lie, up to ten billion spreads away" (seed: u32) {
  var rng = random.new(seed)
  examples = with_far_classes(edit rng)
  model = fit(examples, Options<Text> { selection: Selection.all[rng.below(2)], limit: :unlimited })
  for example in examples {
    expect model.classify(example.measurements).decision == :label(example.label)
  }
}

test "near classes are told apart beside far ones, when the examples have gaps" (seed: u32) {
  var rng = random.new(seed)
  examples = with_far_classes(edit rng)
  options = Options<Text> {
    allow_gaps: true,
    selection: Selection.all[rng.below(2)],
    limit: :unlimited,
  }

  model = fit(with_gaps(edit rng, examples, 0.15), options)
  for example in examples {
    expect model.classify(example.measurements).decision == :label(example.label)
  }
}

test "beside a far class, a total is still dropped, and units don't change what's kept" (
  seed: u32,
) {
  var rng = random.new(seed), examples = with_far_classes(edit rng)
  count = examples[0].measurements.size
  for edit example in examples { example.measurements.push(math.sum(example.measurements)) }
  converted = examples.map(example => Example {
    ..example,
    measurements: example.measurements.map(value => value * 1.8 + 32.0),
  })

  kept = fit(examples).kept()
  expect kept.size <= count and kept == fit(converted).kept()

  options = Options<Text> { selection: :keep_all }
  expect fit(examples, options).kept() == List.filled_by(count, at => at)
  expect fit(converted, options).kept() == List.filled_by(count, at => at)
}
