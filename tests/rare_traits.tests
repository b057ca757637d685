// Rare traits don't push out a measurement that separates the classes.

import discriminant { cross_validate, fit }
import random
import ./helpers { drawn, examples_of, far_apart, mean_over, right_share }

test "traits that were each seen once don't replace the measurement" {
  examples = far_apart(10, first => {
    own = if first > 100 { first - 94 } else { first - 4 }
    List.filled_by(17, at => if at == own { 1.0 } else { 0.0 })
  })

  model = fit(examples)
  expect model.kept().has(0)
  for (first, label) in [(105.0, "b"), (5.0, "a")] {
    expect model.classify(List.filled(1, first) + [0.0; 17]).decision == :label(label)
  }

  expect cross_validate(examples).accuracy() == 1.0
}

fn traits(edit rng: random.Rng, count: Size, chance: F64) -> List<F64> {
  List.filled_by(count, _ => if rng.chance(chance) { 1.0 } else { 0.0 })
}

test "beside a hundred rare traits, the measurement is kept in 99% of studies" {
  set_time_limit(120s)
  share = mean_over(100, (edit rng) => {
    examples = drawn(edit rng, [30, 30], (edit r, class) => {
      List.filled(1, 6.0 * F64(class) + r.normal()) + traits(edit r, 100, 0.03)
    })

    if fit(examples).kept().has(0) { 1.0 } else { 0.0 }
  })

  expect share >= 0.99
}

test "no number of rare traits loses what clearly separates classes of any size" (seed: u32) {
  var rng = random.new(seed)
  (count, chance) = (rng.between(1, 60), 0.1 * rng.float())
  is_pair = rng.chance(0.5)
  examples = drawn(edit rng, [rng.between(15, 30), rng.between(3, 15)], (edit r, class) => {
    // A pair only separates the classes by its difference.
    common = if is_pair { 100.0 * r.normal() } else { 0.0 }
    useful = List.filled(1, common + 20.0 * F64(class) + r.normal())
    (if is_pair { useful + [common] } else { useful }) + traits(edit r, count, chance)
  })

  kept = fit(examples).kept()
  expect kept.has(0) and (kept.has(1) or not is_pair)
}

// One of ten colors, as a trait for each. Each class has five of them.
fn color(edit rng: random.Rng, class: Int) -> List<F64> {
  own = 5 * class + rng.below(5)
  List.filled_by(10, at => if at == own { 1.0 } else { 0.0 })
}

test "rare traits that only separate the classes together are still found" {
  share = mean_over(20, (edit rng) => {
    right_share(fit(drawn(edit rng, [20, 20], color)), drawn(edit rng, [50, 50], color))
  })

  expect share > 0.97
}

// The trait moves the measurement far more than the class does.
fn confounded(edit rng: random.Rng, class: Int) -> List<F64> {
  has_trait = traits(edit rng, 1, 0.2)[0]
  [4.0 * F64(class) + 40.0 * has_trait + rng.normal(), has_trait]
}

test "a trait and a measurement that only help together are still both kept" {
  var rng = random.new(each(0..5))
  count = each(0, 20)
  examples = drawn(
    edit rng,
    [30, 30],
    (edit r, class) => confounded(edit r, class) + traits(edit r, count, 0.1),
  )
  kept = fit(examples).kept()
  expect kept.has(0) and kept.has(1)
}

test "traits that are kept by chance don't cost the measurement its say" {
  // Here the examples far outnumber the traits, and each b has one of its own.
  size = each(3, 6, 10)
  var examples =
    far_apart(30, first => List.filled_by(size, at => if first == 101 + at { 1.0 } else { 0.0 }))
  examples.truncate(30 + size)
  expect fit(examples).classify(List.filled(1, 102.0) + List.filled(size, 0.0)).decision
    == :label("b")
  expect cross_validate(examples).accuracy() == 1.0
}

test "a trait that's the same in exactly two thirds of the examples isn't rare" {
  var examples = examples_of("a", [[9.0, 0.0, 0.0], [7.0, 0.0, 0.0], [3.0, 0.0, 0.0]])
    + examples_of("b", [[7.0, 1.0, 0.0], [8.0, 0.0, 1.0], [10.0, 0.0, 1.0]])
  expect fit(examples).kept() == [1, 2]

  // With the last example's 1 in a trait of its own, all three traits are rare.
  for edit example in examples { example.measurements.push(0.0) }
  examples[5].measurements = [10.0, 0.0, 0.0, 1.0]
  expect fit(examples).kept().is_empty()
}
