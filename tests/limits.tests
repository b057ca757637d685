// A coverage is the share of a class's new specimens that lie within its limit.

import discriminant { Example, Options, fit, linear, quadratic }
import math
import random
import ./helpers { on_a_line }

fn equal_classes() -> List<Example<Text>> {
  on_a_line("a", [8.0, 10.0, 12.0]) + on_a_line("b", [18.0, 20.0, 22.0])
}

fn unequal_classes() -> List<Example<Text>> {
  on_a_line("a", [8.0, 10.0, 12.0]) + on_a_line("b", [96.0, 98.0, 100.0, 102.0, 104.0])
}

test "a limit allows for the center and spread being estimates" {
  model = fit(equal_classes(), Options<Text> { blends: [linear], limit: :coverage(0.95) })
  expect model.classify([26.0]).decision == :label("b")
  expect model.classify([27.0]).decision == :unfamiliar
}

test "a smaller class has a wider limit" {
  model = fit(unequal_classes(), Options<Text> { blends: [quadratic], limit: :coverage(0.95) })
  (near_a, near_b) = (model.classify([19.0]), model.classify([110.0]))
  expect near_a.assessments[0].distance.is_near(4.5, 1e-3) and near_a.decision == :label("a")
  expect near_b.assessments[1].distance.is_near(3.162, 1e-3) and near_b.decision == :unfamiliar
}

// A normal class, whose measurements are mixes of the same independent quantities.
type Population { center: List<F64>, mixes: List<List<F64>>, width: F64 }

fn Population.draw(self, edit rng: random.Rng) -> List<F64> {
  quantities = @center.map(_ => @width * rng.normal())
  List.filled_by(@center.size, at => @center[at] + math.dot(@mixes[at], quantities))
}

// Unequal spreads differ in size, and in their correlations too if they're `unrelated`.
type Spreads = equal | wider | unrelated

type Design { sizes: List<Int>, measurement_count: Size, spreads: Spreads }

fn Design.draw_mixes(self, edit rng: random.Rng) -> List<List<F64>> {
  List.filled_by(@measurement_count, _ => List.filled_by(@measurement_count, _ => rng.normal()))
}

fn Design.draw_populations(self, edit rng: random.Rng) -> List<Population> {
  shared = @draw_mixes(edit rng)
  List.filled_by(@sizes.size, class => Population {
    center: List.filled_by(@measurement_count, _ => 300.0 * rng.normal()),
    mixes: if @spreads is :unrelated { @draw_mixes(edit rng) } else { shared },
    width: if @spreads is :equal { 1.0 } else { F64(1 + class) },
  })
}

// Returns the share of each class's new specimens that's unfamiliar, on average over many studies.
fn Design.unfamiliar_shares(self, options: Options<Int>, study_count: Size) -> List<F64> {
  var rng = random.new(1), counts = List.filled(@sizes.size, 0)
  for _ in 0..study_count {
    populations = @draw_populations(edit rng)
    var examples = List<Example<Int>>()
    for label, population in populations {
      for _ in 0..@sizes[label] {
        examples.push(Example { label, measurements: population.draw(edit rng) })
      }
    }

    model = fit(examples, options)
    for label, population in populations {
      for _ in 0..25 {
        if model.classify(population.draw(edit rng)).decision is :unfamiliar { counts[label] += 1 }
      }
    }
  }

  counts.map(count => F64(count) / F64(25 * study_count))
}

test "a linear or quadratic fit covers what was asked of each class, whatever its size" {
  set_time_limit(120s)
  (blend, spreads, sizes, measurement_count) = each(
    (linear, Spreads.equal, [1, 2, 3], 1),
    (linear, Spreads.equal, [1, 4, 12], 6),
    (quadratic, Spreads.unrelated, [4, 6, 30], 2),
    (quadratic, Spreads.unrelated, [8, 12, 20], 5),
  )

  coverage = each(0.5, 0.9)
  options = Options<Int> { blends: [blend], selection: :keep_all, limit: :coverage(coverage) }
  for share in (Design { sizes, measurement_count, spreads }).unfamiliar_shares(options, 2_000) {
    expect share.is_near(1.0 - coverage, 0.02)
  }
}

test "the default fit covers about what was asked, in small studies too" {
  set_time_limit(120s)
  (size, measurement_count, study_count) = each((5, 4, 600), (10, 10, 200), (50, 10, 50))
  design = Design { sizes: [size, size, size], measurement_count, spreads: each(Spreads.all) }
  expect math.sum(design.unfamiliar_shares(Options {}, study_count)) / 3.0 < 0.005

  options = Options<Int> { limit: :coverage(0.9) }
  expect 0.04 < math.sum(design.unfamiliar_shares(options, study_count)) / 3.0 < 0.14
}
