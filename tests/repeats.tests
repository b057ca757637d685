// Every fit drops a measurement that earlier ones determine exactly.

import discriminant { Example, Options, Verdict, fit, quadratic }
import math
import random
import ./helpers { cloud, keeping_all }

fn with_total(label: Str, pairs: [(F64, F64)], unit: F64) -> List<Example<Text>> {
  pairs.map(((x, y)) => Example<Text> { label, measurements: [x * unit, y * unit, (x + y) * unit] })
}

fn class_a(unit: F64) -> List<Example<Text>> {
  with_total("a", [(1.0, 2.0), (2.0, 1.0), (3.0, 4.0), (4.0, 2.0), (2.0, 5.0), (3.0, 3.0)], unit)
}

fn class_b(unit: F64) -> List<Example<Text>> {
  with_total("b", [(6.0, 7.0), (9.0, 5.0), (7.0, 10.0), (10.0, 9.0), (5.0, 6.0), (8.0, 4.0)], unit)
}

test "a total that's a little off doesn't decide the label" {
  (unit, total) = (each(1.0, 2.54), each(5.01, F64.nan()))
  options = Options<Text> { selection: :keep_all, blends: [quadratic], limit: :unlimited }
  model = fit(class_a(unit) + class_b(unit), options)
  verdict = model.classify([2.0 * unit, 3.0 * unit, total * unit])
  expect verdict.decision == :label("a") and verdict.probability("a").is_near(0.998144, 5e-7)
  expect model.kept() == [0, 1]
}

test "a lone class drops a total too" {
  model = fit(class_a(1.0))
  expect model.classify([2.0, 3.0, 5.01]).decision == :label("a")
  expect model.kept() == [0, 1]
}

fn kept_of(rows: [List<F64>]) -> List<Int> {
  fit(rows.map(row => Example<Text> { label: "a", measurements: row })).kept()
}

test "a repeat is only dropped if the distinct examples outnumber the measurements that vary" {
  three: List<List<F64>> = [[0.0, 2.0, 7.0, 2.0], [2.0, 1.0, 7.0, 3.0], [3.0, 4.0, 7.0, 7.0]]
  expect kept_of(three) == [0, 1, 3]
  expect kept_of(three + three + [[-0.0, 2.0, 7.0, 2.0]]) == [0, 1, 3]
  expect kept_of(three + three + [[4.0, 2.0, 7.0, 6.0]]) == [0, 1]
}

test "a total stays if it's off in just one of many examples" {
  var rows: List<List<F64>> = List.filled_by(100_000, at => {
    (x, y) = (F64(at % 7) / 10.0, F64(at % 3) / 10.0)
    [x, y, x + y]
  })

  expect kept_of(rows) == [0, 1]
  rows[77][2] += 1e-10
  expect kept_of(rows) == [0, 1, 2]
}

test "a total that was rounded separately stays" {
  var rng = random.new(1)
  places = each(0, 2, 6, 9)
  expect kept_of(List.filled_by(20, _ => {
    (x, y) = (10.0 * rng.float(), 10.0 * rng.float())
    [x.round_to(places), y.round_to(places), (x + y).round_to(places)]
  })) == [0, 1, 2]
}

test "a repeat of a repeat is dropped too" {
  var rng = random.new(each(0..20))
  expect kept_of(List.filled_by(9, _ => {
    (x, y) = (rng.normal(), rng.normal())
    kelvin = x + y + 273.15
    [x, y, x + y, kelvin, (kelvin - 273.15) * 1.8]
  })) == [0, 1]
}

test "a small difference of large measurements is a repeat of them" {
  // These are a start, an end and a duration in seconds.
  var rng = random.new(1)
  expect kept_of(List.filled_by(50, _ => {
    (start, duration) = (1.8e9 + 3e7 * rng.float(), rng.float())
    [start, start + duration, duration]
  })) == [0, 1]
}

test "a measurement that varies only in its last digits repeats nothing, and excuses no other" {
  var rng = random.new(1)
  expect kept_of(List.filled_by(50, _ => {
    value = rng.normal()
    [1e16 + 2.0 * value, value]
  })) == [0, 1]
}

// `independent` has the positions of the measurements that no earlier ones determine.
type Study { examples: List<Example<Text>>, independent: List<Int> }

// One to three classes. Each measurement is new, or a mix of independent ones, maybe rounded.
fn Study.new(edit rng: random.Rng) -> Study {
  (count, gap) = (rng.between(2, 8), (10.0).pow(3.0 * rng.float()))
  var examples = List<Example<Text>>(), independent: List<Int> = [0]
  for class in 0..rng.between(1, 3) {
    center = List.filled_by(count, _ => gap * rng.normal())
    examples += cloud(edit rng, "{class}", rng.between(12, 30), center, List.filled(count, 1.0))
  }

  for position in 1..count {
    (is_mix, is_rounded) = (rng.chance(0.6), rng.chance(0.3))
    var weights = List.filled(position, 0.0)
    for at in independent {
      weights[at] = if rng.chance(0.5) { 0.0 } else { rng.normal() }
    }

    weights[independent[rng.below(independent.size)]] = 1.0 + rng.float()
    if not is_mix or is_rounded { independent.push(position) }
    if not is_mix { continue }

    places = rng.between(1, 3)
    for edit example in examples {
      mix = math.dot(weights, example.measurements[..position])

      // Without the error, rounding a mix of rounded values could leave an exact copy of one.
      rounded = (mix + rng.normal() / (10.0).powi(places)).round_to(places)
      example.measurements[position] = if is_rounded { rounded } else { mix }
    }
  }

  Study { examples, independent }
}

fn Study.independent_part(self, measurements: [F64]) -> List<F64> {
  @independent.map(position => measurements[position])
}

test "a fit answers as if exact repeats had never been taken, and keeps all the rest" (seed: u32) {
  var rng = random.new(seed)
  study = Study.new(edit rng)
  model = fit(study.examples, keeping_all)
  plain = fit(
    study.examples.map(example => Example {
      ..example,
      measurements: study.independent_part(example.measurements),
    }),
    keeping_all,
  )

  specimen = study.examples[0].measurements.map(value => value + 0.01 * rng.normal())
  expected = plain.classify(study.independent_part(specimen))
  expect model.classify(specimen) == Verdict { ..expected, used: study.independent }
  expect model.kept() == study.independent
  for at, class in model.classes {
    expect class.distance_limit == plain.classes[at].distance_limit
  }
}

test "the units don't change which repeats are dropped" (seed: u32) {
  var rng = random.new(seed), study = Study.new(edit rng)
  for position in 0..study.examples[0].measurements.size {
    (zero, unit) = ((10.0).pow(7.0 * rng.float()), (10.0).pow(400.0 * rng.float() - 200.0))
    for edit example in study.examples {
      example.measurements[position] = (example.measurements[position] - zero) * unit
    }
  }

  expect fit(study.examples, keeping_all).kept() == study.independent
}

test "the stepwise search never keeps a total and all its parts" {
  var rng = random.new(1)
  for _ in 0..1_000 {
    // The last part is constant within each class, and may be tiny beside the others.
    count = rng.between(2, 3)
    gaps = List.filled_by(count, _ => (10.0).pow(4.0 * rng.float()))
    deviations = List.filled_by(count, at => if at == count - 1 { 0.0 } else { 1.0 })
    var examples = List<Example<Text>>()
    for class in 0..4 {
      center = gaps.map(gap => gap * rng.normal())
      examples += cloud(edit rng, "{class}", 8, center, deviations)
    }

    for edit example in examples {
      example.measurements.insert(1, math.sum(example.measurements))
    }

    expect fit(examples).kept().size <= count
  }
}
