// The rules have to hold for tiny, flat, repeated and extreme examples too.

import discriminant { Example, Options, Selection, Verdict, cross_validate, fit, linear, quadratic }
import math
import random
import ./helpers { cloud, gap }

type Kind = ash | elm | oak

// With so few values, examples often coincide, and measurements are often constant or collinear.
type Level = Int where 0 <= it <= 2

type Method = automatic | all_linear | all_quadratic

fn options_for(method: Method, selection: Selection) -> Options<Kind> {
  match method {
    :automatic => Options { selection }
    :all_linear => Options { selection, blends: [linear] }
    :all_quadratic => Options { selection, blends: [quadratic] }
  }
}

fn is_sound(verdict: Verdict<Kind>) -> Bool {
  math.sum_of(verdict.assessments, each => each.probability).is_near(1.0, 1e-12)
    and every each in verdict.assessments {
      0.0 <= each.probability <= 1.0
        and each.distance >= 0.0
        and each.expected_cost.is_near(1.0 - each.probability, 1e-12)
    }
}

fn spare_examples(examples: [Example<Kind>]) -> Int {
  examples.size - Set.of(examples.map(example => example.label)).size
}

fn expect_sound_answers(examples: [Example<Kind>], options: Options<Kind>, specimen: [F64]) {
  if spare_examples(examples) == 0 {
    expect fit(examples, options) fails :too_few_examples
    return
  }

  model = fit(examples, options)
  expect is_sound(model.classify(specimen))
  expect model.classes.all(class => (class.distance_limit > 0.0) == (model.kept().size > 0))

  projection = model.projection(9)
  expect projection.axes.size <= min(model.classes.size - 1, model.kept().size)
  for example in examples {
    expect is_sound(model.classify(example.measurements))
    expect projection.place(example.measurements).size == projection.axes.size
  }

  if spare_examples(examples) == 1 {
    expect cross_validate(examples, options) fails :too_few_to_leave_out
    return
  }

  // Each comparison takes twenty fits. Half of eight examples still has two of one kind.
  is_slow = options.selection is :better_of_both and examples.size >= 8
  confusion = cross_validate(examples, options, if is_slow { :folds(2) } else { :one_at_a_time })
  for at, label in confusion.rows {
    expect confusion.counts[at].sum() == examples.count(example => example.label == label)
  }

  diagonal = confusion.rows.sum(label => confusion.count(label, :label(label)))
  expect confusion.accuracy() == F64(diagonal) / F64(examples.size)
}

test "examples on a coarse grid get sound answers" (
  rows: List<(Kind, [Level; 4])>,
  specimen: [Level; 4],
  method: Method,
  selection: Selection,
) {
  examples =
    rows.map(((label, levels)) => Example { label, measurements: levels.map(level => F64(level)) })
  expect_sound_answers(examples, options_for(method, selection), specimen.map(level => F64(level)))
}

type Finite = F64 where it.is_finite()

test "any finite measurements get sound answers" (
  rows: List<(Kind, [Finite; 3])>,
  specimen: [Finite; 3],
  method: Method,
  selection: Selection,
) {
  examples =
    rows.map(((label, values)) => Example { label, measurements: values.map(value => F64(value)) })
  expect_sound_answers(examples, options_for(method, selection), specimen.map(value => F64(value)))
}

test "examples on a coarse grid with gaps get sound answers" (
  rows: List<(Kind, [Level?; 4])>,
  specimen: [Level?; 4],
  method: Method,
  selection: Selection,
) {
  set_time_limit(120s)
  examples = rows.map(((label, levels)) => Example {
    label,
    measurements: levels.map(level => if level is some(value) { F64(value) } else { gap }),
  })

  options = Options { ..options_for(method, selection), allow_gaps: true }
  expect_sound_answers(examples, options, specimen.map(level => if level is some(value) {
    F64(value)
  } else {
    gap
  }))
}

test "any finite measurements with gaps get sound answers" (
  rows: List<(Kind, [Finite?; 3])>,
  specimen: [Finite?; 3],
  method: Method,
  selection: Selection,
) {
  set_time_limit(120s)
  examples = rows.map(((label, values)) => Example {
    label,
    measurements: values.map(value => F64(value else gap)),
  })

  options = Options { ..options_for(method, selection), allow_gaps: true }
  expect_sound_answers(examples, options, specimen.map(value => F64(value else gap)))
}

test "many collinear measurements get sound answers" {
  var rng = random.new(1)
  examples = List.filled_by(9, at => {
    (level, slope) = (F64(at % 3) + rng.normal(), rng.normal())
    Example {
      label: Kind.all[at % 3],
      measurements: List.filled_by(60, step => level + slope * F64(step) / 1e3),
    }
  })

  options = options_for(each(Method.all_linear, Method.all_quadratic), each(Selection.all))
  expect_sound_answers(examples, options, [1.0; 60])
}

// Thirty measurements that are all mixes of the same two quantities. If they're rounded, to about
// nine digits, none is an exact repeat, and so all are kept.
fn mixed(quantities: [F64; 2], is_rounded: Bool) -> List<F64> {
  List.filled_by(30, at => {
    mix = F64(at).cos() * quantities[0] + F64(at).sin() * quantities[1]
    if is_rounded { F64.from_bits(mix.bits() & ~0x3f_ffff) } else { mix }
  })
}

test "repeated measurements don't change the answers for a rare class that's far wider" {
  set_time_limit(120s)
  var rng = random.new(1)
  is_rounded = each(false, true)
  plain = cloud(edit rng, "common", 100_000, [0.0; 2], [1.0; 2])
    + cloud(edit rng, "rare", 32, [0.0; 2], [1e3; 2])
  repeated = plain.map(example => Example {
    ..example,
    measurements: mixed([example.measurements[0], example.measurements[1]], is_rounded),
  })

  options = Options<Text> { blends: [quadratic], selection: :keep_all }
  (of_plain, of_repeated) = (fit(plain, options), fit(repeated, options))
  expect of_repeated.kept().size == if is_rounded { 30 } else { 2 }
  for specimen in [[500.0, -800.0], [5.0, 4.6], [1.0, 0.0]] {
    expected = of_plain.classify(specimen).assessments
    for at, actual in of_repeated.classify(mixed(specimen, is_rounded)).assessments {
      expect (actual.distance / expected[at].distance).is_near(1.0, 1e-4)
      expect actual.probability.is_near(expected[at].probability, 0.01)
    }
  }
}

test "repeated measurements don't change the distances when no one floor suits both classes" {
  var rng = random.new(1)
  (width, is_rounded) = (each(1e5, 1e7, 1e9), each(false, true))
  plain = cloud(edit rng, "narrow", 40, [0.0; 2], [1.0; 2])
    + cloud(edit rng, "wide", 40, [0.0; 2], [width; 2])
  repeated = plain.map(example => Example {
    ..example,
    measurements: mixed([example.measurements[0], example.measurements[1]], is_rounded),
  })

  options = Options<Text> { blends: [quadratic], selection: :keep_all }
  (of_plain, of_repeated) = (fit(plain, options), fit(repeated, options))
  expect of_repeated.kept().size == if is_rounded { 30 } else { 2 }
  for at, example in plain {
    (expected, actual) =
      (of_plain.classify(example.measurements), of_repeated.classify(repeated[at].measurements))
    expect actual.decision == :label(example.label)
    for class, assessment in actual.assessments {
      expect (assessment.distance / expected.assessments[class].distance).is_near(1.0, 1e-3)
    }
  }
}

// A column for each of `count` colors, with 1 in the specimen's own.
fn color_columns(color: Int, count: Size) -> List<F64> {
  List.filled_by(count, at => if at == color { 1.0 } else { 0.0 })
}

test "classes with the same colors are equally likely, however many examples there are" {
  set_time_limit(120s)

  // Each class has every color equally often, but in its own order.
  examples = List.filled_by(300_000, at => {
    (label, turn) = (at % 2, at / 2)
    color = if label == 0 { turn % 3 } else { turn / 50_000 }
    Example { label, measurements: color_columns(color, 3) }
  })

  model = fit(examples, Options<Int> { blends: [quadratic], selection: :keep_all })
  expect model.classify(color_columns(0, 3)).probability(0).is_near(0.5, 1e-3)
}
