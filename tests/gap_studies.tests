// How well fits do on average, over many drawn studies with gaps.

import discriminant { Example, Model, Options, Selection, cross_validate, fit }
import random
import ./helpers {
  cloud, drawn, gap, mean_over, means_over, right_share, with_gaps, with_gaps_allowed,
}

// Three classes of 8 measurements, whose correlations are all 0.7.
fn correlated_classes(edit rng: random.Rng, size: Size) -> List<Example<Text>> {
  centers = [[0, 0, 0, 0, 0, 0, 0, 0], [1, 0, 1, 0, 1, 0, 1, 0], [1, 1, 0, 0, 1, 1, 0, 0]]
  drawn(edit rng, [size; 3], (edit r, class) => {
    common = (0.7).sqrt() * r.normal()
    centers[class].map(center => F64(center) + common + (0.3).sqrt() * r.normal())
  })
}

fn unfamiliar_share(model: Model<Text>, specimens: [Example<Text>]) -> F64 {
  count = specimens.count(each => model.classify(each.measurements).decision is :unfamiliar)
  F64(count) / F64(specimens.size)
}

test "with a fifth of the values missing, fits sort well and limits hold what was asked" {
  set_time_limit(120s)
  (selection, least_accuracy) = each((Selection.stepwise, 0.77), (Selection.keep_all, 0.80))
  options = Options<Text> { allow_gaps: true, selection }
  means = means_over(100, (edit rng) => {
    examples = with_gaps(edit rng, correlated_classes(edit rng, 30), 0.2)
    (model, tighter) =
      (fit(examples, options), fit(examples, Options { ..options, limit: :coverage(0.9) }))
    whole = correlated_classes(edit rng, 60)
    broken = with_gaps(edit rng, whole, 0.2)
    [
      right_share(model, whole),
      unfamiliar_share(model, whole),
      unfamiliar_share(model, broken),
      unfamiliar_share(tighter, whole),
      unfamiliar_share(tighter, broken),
    ]
  })

  (accuracy, by_default, at_ninety) = (means[0], means[1..3], means[3..])
  expect accuracy >= least_accuracy
  expect by_default.all(share => share < 0.005) and at_ninety.all(share => 0.04 < share < 0.14)
}

test "gaps don't make equal spreads look different, or hide different ones" {
  (width, is_shared) = each((1.0, true), (3.0, false))
  shared = mean_over(40, (edit rng) => {
    examples = cloud(edit rng, "a", 60, [0.0; 3], [1.0; 3])
      + with_gaps(edit rng, cloud(edit rng, "b", 60, [2.0; 3], [width; 3]), 0.6)
    model = fit(examples, Options<Text> { allow_gaps: true, selection: :keep_all })
    model.classes[1].shared_fraction
  })

  expect if is_shared { shared > 0.8 } else { shared < 0.2 }
}

test "having gaps is no evidence for a class" {
  set_time_limit(120s)
  (selection, study_count) = each((Selection.stepwise, 60), (Selection.keep_all, 20))
  options = Options<Text> { allow_gaps: true, priors: :equal, selection }
  accuracy = mean_over(study_count, (edit rng) => {
    var examples =
      cloud(edit rng, "a", 30, [0.0; 4], [1.0; 4]) + cloud(edit rng, "b", 30, [0.0; 4], [1.0; 4])
    for edit example in examples[30..] {
      for edit value in example.measurements[1..] {
        if rng.chance(0.6) { value = gap }
      }
    }

    cross_validate(examples, options).accuracy()
  })

  expect 0.45 < accuracy < 0.55
}

// The classes are 2 standard deviations apart in the first measurement, and the rest are noise.
fn one_useful(edit rng: random.Rng, size: Size, measurement_count: Size) -> List<Example<Text>> {
  deviations = List.filled(measurement_count, 1.0)
  var center = List.filled(measurement_count, 0.0)
  var examples = cloud(edit rng, "a", size, center, deviations)
  center[0] = 2.0
  examples + cloud(edit rng, "b", size, center, deviations)
}

test "gaps don't make noise look useful" {
  set_time_limit(120s)
  (in_a, in_b) = each((0.7, 0.7), (0.9, 0.9), (0.0, 0.9))
  noisy = mean_over(300, (edit rng) => {
    var examples = one_useful(edit rng, 50, 2)
    for edit example in examples {
      if rng.chance(if example.label == "a" { in_a } else { in_b }) {
        example.measurements[1] = gap
      }
    }

    kept = fit(examples, with_gaps_allowed).kept()
    expect kept.has(0)
    if kept.has(1) { 1.0 } else { 0.0 }
  })

  expect noisy < 0.15
}

test "noise isn't kept because one class lacks it in its small specimens" {
  set_time_limit(120s)

  // The larger count has more measurements than examples.
  measurement_count = each(3, 130)
  noisy = mean_over(40, (edit rng) => {
    var examples = one_useful(edit rng, 60, measurement_count)
    for edit example in examples {
      size = example.measurements[0] - if example.label == "a" { 0.0 } else { 2.0 }
      example.measurements[1] = 0.9 * example.measurements[0] + 0.4 * example.measurements[1]
      if example.label == "a" and size < 0.0 { example.measurements[1] = gap }
    }

    if fit(examples, with_gaps_allowed).kept().has(1) { 1.0 } else { 0.0 }
  })

  expect noisy <= 6.0 / 40.0
}

test "useful measurements are found through gaps, in centers and in spreads" {
  var rng = random.new(each(0..10))
  examples = cloud(edit rng, "a", 80, [0.0; 6], [1.0; 6])
    + cloud(edit rng, "b", 80, [0.0, 2.0, 0.0, 0.0, 0.0, 0.0], [1.0, 1.0, 1.0, 1.0, 4.0, 1.0])
  kept = fit(with_gaps(edit rng, examples, 0.3), with_gaps_allowed).kept()
  expect kept.has(1) and kept.has(4) and kept.size <= 3
}
