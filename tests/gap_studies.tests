// How well fits do on average, over many drawn studies with gaps.

import discriminant { Example, Model, Options, Selection, cross_validate, fit }
import random
import ./helpers { cloud, gap, with_gaps }

// Three classes of 8 measurements, whose correlations are all 0.7.
fn correlated_classes(edit rng: random.Rng, size: Size) -> List<Example<Int>> {
  centers = [[0, 0, 0, 0, 0, 0, 0, 0], [1, 0, 1, 0, 1, 0, 1, 0], [1, 1, 0, 0, 1, 1, 0, 0]]
  List.filled_by(3 * size, at => {
    common = (0.7).sqrt() * rng.normal()
    Example {
      label: at / size,
      measurements: centers[at / size].map(
        center => F64(center) + common + (0.3).sqrt() * rng.normal()
      ),
    }
  })
}

fn right_share(model: Model<Int>, specimens: [Example<Int>]) -> F64 {
  right = specimens.count(each => model.classify(each.measurements).decision == :label(each.label))
  F64(right) / F64(specimens.size)
}

fn unfamiliar_share(model: Model<Int>, specimens: [Example<Int>]) -> F64 {
  count = specimens.count(each => model.classify(each.measurements).decision is :unfamiliar)
  F64(count) / F64(specimens.size)
}

test "with a fifth of the values missing, fits sort well and limits hold what was asked" {
  set_time_limit(120s)
  (selection, least_accuracy) = (Selection.keep_all, 0.80)
  options = Options<Int> { allow_gaps: true, selection }
  var rng = random.new(1), accuracy = 0.0, by_default = [0.0; 2], at_ninety = [0.0; 2]
  for _ in 0..100 {
    examples = with_gaps(edit rng, correlated_classes(edit rng, 30), 0.2)
    (model, tighter) =
      (fit(examples, options), fit(examples, Options { ..options, limit: :coverage(0.9) }))
    whole = correlated_classes(edit rng, 60)
    accuracy += right_share(model, whole) / 100.0
    for at, specimens in [whole, with_gaps(edit rng, whole, 0.2)] {
      by_default[at] += unfamiliar_share(model, specimens) / 100.0
      at_ninety[at] += unfamiliar_share(tighter, specimens) / 100.0
    }
  }

  expect accuracy >= least_accuracy
  expect by_default.all(share => share < 0.005) and at_ninety.all(share => 0.04 < share < 0.14)
}

test "gaps don't make equal spreads look different, or hide different ones" {
  (width, is_shared) = each((1.0, true), (3.0, false))
  var rng = random.new(1), shared = 0.0
  for _ in 0..40 {
    examples = cloud(edit rng, "a", 60, [0.0; 3], [1.0; 3])
      + with_gaps(edit rng, cloud(edit rng, "b", 60, [2.0; 3], [width; 3]), 0.6)
    model = fit(examples, Options<Text> { allow_gaps: true, selection: :keep_all })
    shared += model.classes[1].shared_fraction / 40.0
  }

  expect if is_shared { shared > 0.8 } else { shared < 0.2 }
}
