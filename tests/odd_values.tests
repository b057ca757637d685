// One odd value in a useless measurement doesn't cost what the others tell.

import discriminant { Blend, Example, Model, Options, Selection, cross_validate, fit }
import random
import ./helpers {
  Signal, drawn, examples_of, gap, keeping_all, mean_over, noise, right_share, with_gaps_allowed,
}

// Only the difference of the first two measurements tells the classes apart, and the third is 0.
fn two_lines() -> List<Example<Text>> {
  var examples = List<Example<Text>>()
  for (label, rises) in [("a", [-1, 1]), ("b", [3, 5])] {
    for x in 1..=50 {
      for rise in rises {
        examples.push(Example { label, measurements: [F64(x), F64(x + rise), 0.0] })
      }
    }
  }

  examples
}

fn expect_lines_told_apart(examples: [Example<Text>], options: Options<Text>) {
  model = fit(examples, options)
  expect model.classify([25.0, 25.0, 0.0]).decision == :label("a")
  expect model.classify([25.0, 29.0, 0.0]).decision == :label("b")

  confusion = cross_validate(examples, options)
  expect confusion.count("a", :label("a")) == 100 and confusion.count("b", :label("b")) == 100
}

test "one stray 1 among zeros leaves two parallel lines told apart" {
  set_time_limit(120s)
  var examples = two_lines()
  examples[0].measurements[2] = 1.0
  expect_lines_told_apart(examples, Options { selection: each(Selection.all) })
}

test "an odd value is noticed beside a gap" {
  set_time_limit(120s)
  var examples = two_lines()
  examples[0].measurements[2] = 1.0
  examples[199].measurements[2] = gap
  expect_lines_told_apart(examples, with_gaps_allowed)
}

test "an odd value is noticed in a class of two" {
  set_time_limit(120s)
  pair = examples_of("c", [[25.0, 60.0, 0.0], [26.0, 61.0, 1.0]])
  expect_lines_told_apart(two_lines() + pair, Options {})
}

test "the likeliest blend stays unless another saves more than one mistake" {
  // The 90 is odd, but the blend that sorts best saves only 0.04 of a mistake.
  examples = examples_of("a", [[2.0, 90.0], [6.0, 3.0], [5.0, 5.0]])
    + examples_of("b", [[7.0, 4.0], [6.0, 10.0], [10.0, 12.0]])
  expect fit(examples, keeping_all).blend == Blend { sharing: :pooled, shrinkage: 1.0 }
}

fn beside_noise(edit rng: random.Rng, class: Int) -> List<F64> {
  Signal.difference.draw(edit rng, class) + [10.0 + rng.normal()]
}

test "a 10 that's mistyped as 100 leaves at least 93% right" {
  set_time_limit(120s)
  options = Options<Text> { selection: each(Selection.all) }
  share = mean_over(20, (edit rng) => {
    var examples = drawn(edit rng, [100, 100], beside_noise)
    examples[rng.below(200)].measurements[2] = 100.0
    right_share(fit(examples, options), drawn(edit rng, [100, 100], beside_noise))
  })

  expect share >= 0.93
}

// The useless measurements come first. One with a width of 0 is constant.
fn after_useless(edit rng: random.Rng, class: Int, widths: [F64], signal: Signal) -> List<F64> {
  widths.map(width => width * rng.normal()) + signal.draw(edit rng, class)
}

test "whatever tells the classes apart, slips of any size in useless measurements cost little" {
  set_time_limit(120s)
  signal = each(Signal.all)
  options = Options<Text> { selection: each(Selection.stepwise, Selection.keep_all) }
  cost = mean_over(40, (edit rng) => {
    sizes = [rng.between(20, 80), rng.between(20, 80)]
    widths = List.filled_by(rng.between(1, 3), _ => F64(rng.below(2)))
    examples =
      drawn(edit rng, sizes, (edit r, class) => after_useless(edit r, class, widths, signal))
    specimens =
      drawn(edit rng, sizes, (edit r, class) => after_useless(edit r, class, widths, signal))

    var mistyped = copy examples
    for position in 0..rng.between(1, widths.size) {
      slip = (10.0).pow(1.0 + 5.0 * rng.float()) * rng.normal().sign()
      mistyped[rng.below(examples.size)].measurements[position] = slip
    }

    right_share(fit(examples, options), specimens) - right_share(fit(mistyped, options), specimens)
  })

  // A slip still widens its class, so classes that need their own spreads lose a few points.
  expect cost < if signal is :center | :difference { 0.02 } else { 0.08 }
}
