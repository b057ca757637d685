// A measurement that's needed where another wasn't taken is kept.

import discriminant { Example, Options, cross_validate, fit }
import random
import ./helpers {
  Signal, drawn, examples_of, far_apart, gap, mean_over, noise, right_share, with_gaps_allowed,
}

test "a perfect trait that's missing half the time doesn't push out what sorts the rest" {
  examples = far_apart(20, first => [if first % 2 == 0 { gap } else { F64(first / 100) }])
  model = fit(examples, with_gaps_allowed)
  expect model.kept().has(0)
  expect model.classify([110.0, gap]).decision == :label("b")
  expect model.classify([10.0, gap]).decision == :label("a")
  expect cross_validate(examples, with_gaps_allowed).accuracy() == 1.0
}

// A precise measurement is either 0 or 1 by class, or has centers 30 standard deviations apart.
fn precise(edit rng: random.Rng, class: Int, is_flat: Bool) -> F64 {
  if is_flat { F64(class) } else { 30.0 * F64(class) + rng.normal() }
}

fn half_precise(edit rng: random.Rng, class: Int, is_flat: Bool) -> List<F64> {
  second = if rng.chance(0.5) { gap } else { precise(edit rng, class, is_flat) }
  Signal.center.draw(edit rng, class) + [second]
}

test "with a precise measurement that's missing half the time, at least 94% are right" {
  is_flat = each(true, false)
  share = mean_over(30, (edit rng) => {
    examples = drawn(edit rng, [50, 50], (edit r, class) => half_precise(edit r, class, is_flat))
    specimens = drawn(edit rng, [99, 99], (edit r, class) => half_precise(edit r, class, is_flat))
    right_share(fit(examples, with_gaps_allowed), specimens)
  })

  expect share >= 0.94
}

// Some precise measurements that each go missing by chance, alone or all together, and then a
// signal and noise.
type Design { signal: Signal, flat: List<Bool>, missing: F64, is_block: Bool }

fn Design.draw(self, edit rng: random.Rng, class: Int) -> List<F64> {
  lacks_all = rng.chance(@missing)
  var values = List<F64>()
  for is_flat in @flat {
    is_missing = if @is_block { lacks_all } else { rng.chance(@missing.pow(1.0 / F64(@flat.size))) }
    values.push(if is_missing { gap } else { precise(edit rng, class, is_flat) })
  }

  values + @signal.draw(edit rng, class) + noise(edit rng, 2)
}

test "specimens that lack the best measurements are sorted as if those had never been taken" {
  set_time_limit(120s)
  (signal, missing) = (each(Signal.all), each(0.05, 0.4))
  cost = mean_over(8, (edit rng) => {
    flat = List.filled_by(rng.between(1, 3), _ => rng.chance(0.5))
    design = Design { signal, flat, missing, is_block: rng.chance(0.5) }
    examples = drawn(edit rng, [60, 60], (edit r, class) => design.draw(edit r, class))
    lacking = Design { ..design, missing: 1.0 }
    specimens = drawn(edit rng, [99, 99], (edit r, class) => lacking.draw(edit r, class))

    var without = copy examples
    for edit example in without {
      for edit value in example.measurements[..flat.size] { value = gap }
    }

    right_share(fit(without, with_gaps_allowed), specimens)
      - right_share(fit(examples, with_gaps_allowed), specimens)
  })

  expect cost < 0.04
}

test "a measurement that adds nothing is still dropped, if it's missing wherever the better one is" {
  examples = far_apart(20, first => [if first % 2 == 0 { gap } else { F64(first / 100) }])
    .map(example => {
      [first, second] = example.measurements else panic("there are two")
      Example { ..example, measurements: [if second.is_nan() { gap } else { first }, second] }
    })

  expect fit(examples, with_gaps_allowed).kept() == [1]
}

test "a stand-in has to add to the complete measurements that were already found" {
  a = examples_of("a", [
    [3.0, 2.0, 3.0],
    [1.0, 5.0, 2.0],
    [2.0, gap, gap],
    [3.0, 1.0, 2.0],
    [2.0, 3.0, gap],
    [4.0, 3.0, 3.0],
  ])

  b = examples_of("b", [
    [13.0, gap, 22.0],
    [12.0, 43.0, gap],
    [13.0, 44.0, 25.0],
    [11.0, 45.0, 21.0],
    [14.0, 41.0, gap],
    [13.0, 41.0, 21.0],
  ])

  expect fit(a + b, with_gaps_allowed).kept() == [0, 1]
}
