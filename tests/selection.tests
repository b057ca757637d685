import discriminant { Blend, Cost, Example, Options, Verdict, fit, linear }
import math
import random
import ./helpers { cloud, on_a_line }

// Only measurements 1 and 4 tell the classes apart.
fn two_of_eight(seed: Int) -> List<Example<Text>> {
  var rng = random.new(seed)
  cloud(edit rng, "a", 30, [0.0; 8], [1.0; 8])
    + cloud(edit rng, "b", 30, [0.0, 3.0, 0.0, 0.0, 0.0, 0.0, 0.0, 0.0], [1.0; 8])
    + cloud(edit rng, "c", 30, [0.0, 0.0, 0.0, 0.0, 3.0, 0.0, 0.0, 0.0], [1.0; 8])
}

test "useful measurements are kept, and at least 95% of useless ones are dropped" {
  var useless = 0
  for seed in 0..50 {
    kept = fit(two_of_eight(seed)).kept()
    expect kept.has(1) and kept.has(4)
    useless += kept.size - 2
  }

  expect useless <= 50 * 6 / 20
}

test "costs and priors have no part in choosing the measurements or the blend" (seed: u32) {
  examples = two_of_eight(seed)
  plain = fit(examples)
  skewed = fit(examples, Options<Text> {
    costs: [Cost { actual: "b", decided: "a", amount: 1e3 }],
    priors: :weights(Map.of_pairs([("a", 1.0), ("b", 1e-6), ("c", 5.0)])),
  })

  expect skewed.kept() == plain.kept() and skewed.blend == plain.blend
}

test "selection can be turned off" {
  expect fit(two_of_eight(0), Options<Text> { selection: :keep_all }).kept().size == 8
}

test "a dropped measurement needn't be taken" {
  model = fit(two_of_eight(0))
  var partial = [F64.nan(); 8]
  for position in model.kept() { partial[position] = 0.5 }
  expect model.classify(partial) == model.classify([0.5; 8])
  expect model.projection().place(partial) == model.projection().place([0.5; 8])
}

test "a model answers as if the dropped measurements had never been taken" (seed: u32) {
  var examples = two_of_eight(seed)
  for edit example in examples { example.measurements.insert(0, 7.0) }
  model = fit(examples)
  kept = model.kept()
  expect kept.is_sorted() and not kept.has(0)

  narrow = fit(
    examples.map(example => Example {
      ..example,
      measurements: kept.map(position => example.measurements[position]),
    }),
    Options<Text> { selection: :keep_all },
  )

  expect model.blend == narrow.blend
  for at, class in model.classes {
    expect class.distance_limit == narrow.classes[at].distance_limit
    expect class.center == narrow.classes[at].center
    expect class.standard_deviations == narrow.classes[at].standard_deviations
  }

  var rng = random.new(seed), specimen = [F64.nan(); 9]
  for position in kept { specimen[position] = 3.0 * rng.normal() }
  taken = kept.map(position => specimen[position])
  expect model.classify(specimen) == Verdict { ..narrow.classify(taken), used: kept }
  expect model.projection().place(specimen) == narrow.projection().place(taken)
}

test "a measurement that repeats an earlier one in other units is dropped" {
  var examples = two_of_eight(each(0..10))
  for edit example in examples {
    example.measurements.push(example.measurements[1] * 1.8 + 32.0)
  }

  kept = fit(examples).kept()
  expect kept.has(1) and not kept.has(8)
}

test "a near repeat is kept if its difference tells the classes apart, and isn't mere rounding" {
  (difference, kept) = each((1e-3, 2), (3e-6, 1))
  var rng = random.new(1)
  var examples = cloud(edit rng, "a", 40, [0.0], [1.0]) + cloud(edit rng, "b", 40, [2.0], [1.0])
  for edit example in examples {
    shift = if example.label == "a" { 0.0 } else { difference }
    example.measurements.push(example.measurements[0] + shift)
  }

  expect fit(examples).kept().size == kept
}

test "a measurement that differs only in spread is kept, unless the fit has to be linear" {
  examples = on_a_line("tight", List.filled_by(21, at => F64(at - 10) / 10.0))
    + on_a_line("wide", List.filled_by(21, at => F64(at - 10)))
  model = fit(examples)
  expect model.classify([0.2]).decision == :label("tight")
  expect model.classify([-6.0]).decision == :label("wide")

  // With nothing kept, only the priors are left.
  blend = each(linear, Blend { sharing: :borrow(0.0), shrinkage: 1.0 })
  blind = fit(examples, Options<Text> { blends: [blend] })
  expect blind.kept().is_empty()
  expect blind.classify([1e9]).probability("wide").is_near(0.5, 1e-12)
  expect blind.classify([1e9]).decision == :label("tight")
}

test "two measurements that only help together are both kept" {
  var rng = random.new(each(0..5))
  var examples = cloud(edit rng, "rising", 40, [0.0; 6], [1.0; 6])
    + cloud(edit rng, "falling", 40, [0.0; 6], [1.0; 6])
  for edit example in examples {
    slope = if example.label == "rising" { 1.0 } else { -1.0 }
    example.measurements[5] = slope * example.measurements[2] + example.measurements[5] / 3.0
  }

  kept = fit(examples).kept()
  expect kept.has(2) and kept.has(5)
}

test "a measurement that's constant within each class separates them" {
  model = fit(on_a_line("insect", [6.0; 3]) + on_a_line("spider", [8.0; 4]))
  expect model.classify([6.0]).decision == :label("insect")
  expect model.classify([8.0]).decision == :label("spider")
  expect model.classify([10.0]).decision == :unfamiliar
}

test "one useful measurement is found among more measurements than examples" {
  var rng = random.new(each(0..5)), center = [0.0; 100]
  center[37] = 5.0
  examples =
    cloud(edit rng, "a", 10, [0.0; 100], [1.0; 100]) + cloud(edit rng, "b", 10, center, [1.0; 100])
  kept = fit(examples).kept()
  expect kept.has(37) and kept.size <= 3
}

test "a lone class keeps its measurements, and can tell a stranger" {
  model = fit(on_a_line("only", [1.0, 2.0, 3.0]))
  expect model.classify([2.5]).decision == :label("only")

  // Three examples say so little of a spread that the limit is 36.5 standard deviations.
  expect model.classify([38.0]).decision == :label("only")
  expect model.classify([39.0]).decision == :unfamiliar
}

test "the measurement that separates many classes is kept when most have a single example" {
  var examples = on_a_line("0", [1.0]) + on_a_line("1", [9.0])
  for class in 0..20 { examples += on_a_line("{class}", [10.0 * F64(class)]) }
  model = fit(examples)
  expect model.kept() == [0]
  expect model.classify([120.5]).decision == :label("12")
}

// The variance between the classes' centers over that within them, which chance puts near 1.
fn variance_ratio(classes: [List<F64>]) -> F64 {
  values = classes.flat_map(class => class)
  within = math.sum_of(classes, class => squares_about_mean(class))
  between = squares_about_mean(values) - within
  (between / F64(classes.size - 1)) / (within / F64(values.size - classes.size))
}

fn squares_about_mean(values: [F64]) -> F64 {
  mean = math.sum(values) / F64(values.size)
  math.sum_of(values, value => (value - mean).powi(2))
}

test "for any number and size of classes, a clear difference is kept and a chance one isn't" (
  seed: u32,
) {
  var rng = random.new(seed)
  (singles, gap) = (rng.float(), 4.0 * rng.float())
  classes = List.filled_by(rng.between(2, 60), class => {
    size = if class > 0 and rng.chance(singles) { 1 } else { rng.between(2, 6) }
    center = gap * rng.normal()
    List.filled_by(size, _ => center + rng.normal())
  })

  var examples = List<Example<Text>>()
  for class, values in classes { examples += on_a_line("{class}", values) }
  kept = fit(examples, Options<Text> { blends: [linear] }).kept()
  if variance_ratio(classes) > 4.0 { expect kept == [0] }
  if variance_ratio(classes) < 1.5 { expect kept.is_empty() }
}

test "a useless measurement isn't kept for one odd value" {
  var rng = random.new(1)
  var examples = cloud(edit rng, "a", 40, [0.0], [1.0]) + cloud(edit rng, "b", 40, [3.0], [1.0])
  for at, edit example in examples { example.measurements.push(F64(at % 40)) }
  examples[7].measurements[1] = 150.0
  expect fit(examples).kept() == [0]
}

type Shape = skewed | long_tailed | yes_or_no | rarely_yes

fn Shape.draw(self, edit rng: random.Rng) -> F64 {
  match self {
    :skewed => -(1.0 - rng.float()).ln()
    :long_tailed => rng.normal().exp()
    :yes_or_no => if rng.chance(0.1) { 1.0 } else { 0.0 }
    :rarely_yes => if rng.chance(0.02) { 1.0 } else { 0.0 }
  }
}

test "noise of any shape is dropped nine times in ten, and a real difference in spread is kept" {
  shape = each(Shape.all)
  var useless = 0, useful = 0
  for seed in 0..40 {
    var rng = random.new(seed)
    var examples = cloud(edit rng, "a", 400, [0.0], [1.0]) + cloud(edit rng, "b", 400, [3.0], [1.0])
    for edit example in examples {
      width = if example.label == "a" { 1.0 } else { 4.0 }
      example.measurements.push(width * (shape.draw(edit rng) - shape.draw(edit rng)))
      for _ in 0..5 { example.measurements.push(shape.draw(edit rng)) }
    }

    kept = fit(examples).kept()
    useful += kept.count(position => position < 2)
    useless += kept.count(position => position >= 2)
  }

  expect useless <= 40 * 5 / 10
  expect useful == 40 * 2
}

test "one measurement that differs in spread doesn't push out those that differ in center" {
  var rng = random.new(1), center = [0.6; 21], deviations = [1.0; 21]
  (center[20], deviations[20]) = (0.0, 3.0)
  examples =
    cloud(edit rng, "a", 500, [0.0; 21], [1.0; 21]) + cloud(edit rng, "b", 500, center, deviations)
  expect fit(examples).kept().size == 21
}

test "letting the spreads differ never loses a measurement that a linear fit keeps" (seed: u32) {
  var rng = random.new(seed), examples = List<Example<Text>>()
  (count, gap) = (rng.between(1, 12), rng.float())
  for class in 0..rng.between(2, 4) {
    center = List.filled_by(count, _ => gap * rng.normal())
    deviations = List.filled_by(count, _ => if rng.chance(0.2) { 4.0 } else { 1.0 })
    examples += cloud(edit rng, "{class}", rng.between(2, 60), center, deviations)
  }

  kept = fit(examples).kept()
  for position in fit(examples, Options<Text> { blends: [linear] }).kept() {
    expect kept.has(position)
  }
}
