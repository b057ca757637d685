// A coverage is the share of a class's new specimens that lie within its limit.

import discriminant { Blend, Example, Options, default_blends, fit, linear, quadratic }
import math
import random
import ../demo/iris { Species }
import ./helpers { are_near, gap, on_a_line }

fn equal_classes() -> List<Example<Text>> {
  on_a_line("a", [8.0, 10.0, 12.0]) + on_a_line("b", [18.0, 20.0, 22.0])
}

fn unequal_classes() -> List<Example<Text>> {
  on_a_line("a", [8.0, 10.0, 12.0]) + on_a_line("b", [96.0, 98.0, 100.0, 102.0, 104.0])
}

test "a limit allows for the center and spread being estimates" {
  model = fit(equal_classes(), Options<Text> { blends: [linear], limit: :coverage(0.95) })
  expect model.classify([26.0]).decision == :label("b")
  expect model.classify([27.0]).decision == :unfamiliar
}

test "a smaller class has a wider limit" {
  model = fit(unequal_classes(), Options<Text> { blends: [quadratic], limit: :coverage(0.95) })
  (near_a, near_b) = (model.classify([19.0]), model.classify([110.0]))
  expect near_a.assessments[0].distance.is_near(4.5, 1e-3) and near_a.decision == :label("a")
  expect near_b.assessments[1].distance.is_near(3.162, 1e-3) and near_b.decision == :unfamiliar
}

fn limits<Label: Key + Copy + Owned>(
  examples: [Example<Label>],
  options: Options<Label>,
) -> List<F64> {
  fit(examples, options).classes.map(class => class.distance_limit)
}

test "linear and quadratic fits show the textbook prediction limits" {
  flat = Options<Text> { blends: [linear], limit: :coverage(0.95) }
  curved = Options { ..flat, blends: [quadratic] }
  expect are_near(limits(equal_classes(), flat), [3.206, 3.206], 5e-4)
  expect are_near(limits(unequal_classes(), flat), [2.825, 2.680], 5e-4)
  expect are_near(limits(unequal_classes(), curved), [4.968, 3.041], 5e-4)

  (blend, limit) = each((linear, 4.513), (quadratic, 4.907))
  options = Options<Species> { blends: [blend], selection: :keep_all }
  expect are_near(limits(iris.examples(), options), [limit; 3], 5e-4)
}

test "a verdict shows each class's limit" {
  model = fit(unequal_classes(), Options<Text> { blends: [quadratic], limit: :coverage(0.95) })
  shown = model.classify([19.0]).assessments.map(each => each.distance_limit)
  expect shown == model.classes.map(class => class.distance_limit)
}

test "a distance that's given is every class's limit" {
  options = Options<Text> { blends: [linear], limit: :distance(2.5) }
  expect limits(each(equal_classes(), unequal_classes()), options) == [2.5, 2.5]

  model = fit(equal_classes(), options)
  expect model.classify([24.0]).decision == :label("b")
  expect model.classify([26.0]).decision == :unfamiliar
}

test "other blends follow the rule in README.md" {
  // Each measurement is 0 in all but one example, so none repeats the others.
  examples = List.filled_by(26, at => Example<Int> {
    label: if at < 9 { 0 } else { 1 },
    measurements: [if at == 0 { 1.0 } else { 0.0 }, if at == 9 { 1.0 } else { 0.0 }],
  })

  // The first class borrows half of its spread, so v is 16. F(2, d) has a closed form.
  (shrinkage, m, d) = each((0.0, 15.0, 15.0), (0.125, 15.5, 12.4), (1.0, 16.0, 6.0))
  blend = Blend { sharing: :borrow(8.0), shrinkage }
  square = (1.0 + 1.0 / 9.0) * 16.0 / m * d * ((0.001).pow(-2.0 / d) - 1.0)
  options = Options<Int> { blends: [blend], selection: :keep_all }
  expect limits(examples, options)[0].is_near(square.sqrt(), 1e-9)
}

test "with gaps, an example counts for the share of the kept measurements that it has" {
  var examples = List.filled_by(20, at => Example<Int> {
    label: at / 10,
    measurements: [F64(at % 7), F64(at % 3)],
  })

  for edit example in examples[..5] { example.measurements[1] = gap }
  examples.push(Example { label: 1, measurements: [gap, gap] })

  // The classes are worth 7.5 and 10 examples, so v is 15.5. F(2, d) has a closed form.
  options = Options<Int> { allow_gaps: true, blends: [linear], selection: :keep_all }
  expected =
    [7.5, 10.0].map(n => ((1.0 + 1.0 / n) * 15.5 * ((0.001).pow(-2.0 / 14.5) - 1.0)).sqrt())
  expect are_near(limits(examples, options), expected, 1e-9)
}

test "every class has a limit, even with more measurements than examples" {
  examples: List<Example<Text>> = [
    Example { label: "a", measurements: [1.0, 2.0, 3.0, 4.0, 5.0, 6.0] },
    Example { label: "a", measurements: [2.0, 1.0, 5.0, 3.0, 8.0, 7.0] },
    Example { label: "b", measurements: [7.0, 9.0, 4.0, 8.0, 1.0, 2.0] },
    Example { label: "b", measurements: [9.0, 6.0, 8.0, 7.0, 3.0, 0.0] },
  ]

  blends: List<Blend> = each(default_blends, [linear], [quadratic])
  model = fit(examples[..each(3, 4)], Options<Text> { blends, selection: :keep_all })
  expect model.kept().size == 6
  expect model.classes.all(class => 0.0 < class.distance_limit < 1e4)
}

test "a class of one example doesn't make every stranger familiar" {
  common = on_a_line("common", List.filled_by(41, at => F64(at - 20) / 12.0))
  model = fit(common + on_a_line("rare", [20.0]))
  expect model.classify([24.0]).decision == :label("rare")
  expect model.classify([27.0]).decision == :unfamiliar
}

// A normal class, whose measurements are mixes of the same independent quantities.
type Population { center: List<F64>, mixes: List<List<F64>>, width: F64 }

fn Population.draw(self, edit rng: random.Rng) -> List<F64> {
  quantities = @center.map(_ => @width * rng.normal())
  List.filled_by(@center.size, at => @center[at] + math.dot(@mixes[at], quantities))
}

// Unequal spreads differ in size, and in their correlations too if they're `unrelated`.
type Spreads = equal | wider | unrelated

type Design { sizes: List<Int>, measurement_count: Size, spreads: Spreads }

fn Design.draw_mixes(self, edit rng: random.Rng) -> List<List<F64>> {
  List.filled_by(@measurement_count, _ => List.filled_by(@measurement_count, _ => rng.normal()))
}

fn Design.draw_populations(self, edit rng: random.Rng) -> List<Population> {
  shared = @draw_mixes(edit rng)
  List.filled_by(@sizes.size, class => Population {
    center: List.filled_by(@measurement_count, _ => 300.0 * rng.normal()),
    mixes: if @spreads is :unrelated { @draw_mixes(edit rng) } else { shared },
    width: if @spreads is :equal { 1.0 } else { F64(1 + class) },
  })
}

// Returns the share of each class's new specimens that's unfamiliar, on average over many studies.
fn Design.unfamiliar_shares(self, options: Options<Int>, study_count: Size) -> List<F64> {
  var rng = random.new(1), counts = List.filled(@sizes.size, 0)
  for _ in 0..study_count {
    populations = @draw_populations(edit rng)
    var examples = List<Example<Int>>()
    for label, population in populations {
      for _ in 0..@sizes[label] {
        examples.push(Example { label, measurements: population.draw(edit rng) })
      }
    }

    model = fit(examples, options)
    for label, population in populations {
      for _ in 0..25 {
        if model.classify(population.draw(edit rng)).decision is :unfamiliar { counts[label] += 1 }
      }
    }
  }

  counts.map(count => F64(count) / F64(25 * study_count))
}

test "a linear or quadratic fit covers what was asked of each class, whatever its size" {
  set_time_limit(120s)
  (blend, spreads, sizes, measurement_count) = each(
    (linear, Spreads.equal, [1, 2, 3], 1),
    (linear, Spreads.equal, [1, 4, 12], 6),
    (quadratic, Spreads.unrelated, [4, 6, 30], 2),
    (quadratic, Spreads.unrelated, [8, 12, 20], 5),
  )

  coverage = each(0.5, 0.9)
  options = Options<Int> { blends: [blend], selection: :keep_all, limit: :coverage(coverage) }
  for share in (Design { sizes, measurement_count, spreads }).unfamiliar_shares(options, 2_000) {
    expect share.is_near(1.0 - coverage, 0.02)
  }
}

test "the default fit covers about what was asked, in small studies too" {
  set_time_limit(120s)
  (size, measurement_count, study_count) = each((5, 4, 600), (10, 10, 200), (50, 10, 50))
  design = Design { sizes: [size, size, size], measurement_count, spreads: each(Spreads.all) }
  expect math.sum(design.unfamiliar_shares(Options {}, study_count)) / 3.0 < 0.005

  options = Options<Int> { limit: :coverage(0.9) }
  expect 0.04 < math.sum(design.unfamiliar_shares(options, study_count)) / 3.0 < 0.14
}
