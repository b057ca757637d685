// Giving examples several times doesn't send new specimens to the wrong class.

import discriminant { Example, Options, Selection, cross_validate, fit }
import math
import random
import ./helpers {
  Signal, are_near, drawn, examples_of, gap, mean_over, noise, on_a_line, right_share,
}

fn repeated<Item: Copy>(items: [Item], times: Size) -> List<Item> {
  List.filled_by(times * items.size, at => items[at % items.size])
}

fn grid_and_three(times: Size) -> List<Example<Text>> {
  grid = List.filled_by(27, at => [9, 3, 1].map(step => F64(at / step % 3 * 2 - 2)))
  three = examples_of("b", [[5.0, 0.0, 1.0], [7.0, 2.0, -1.0], [6.0, -2.0, 1.0]])
  examples_of("a", grid) + repeated(three, times)
}

test "three examples that are given many times still have a spread" {
  model = fit(grid_and_three(each(9, 2)), Options<Text> { selection: each(Selection.all) })
  expect model.classify([6.0, 0.0, 0.0]).decision == :label("b")
  expect model.classify([0.0, 0.0, 0.0]).decision == :label("a")
}

test "every copy counts toward the priors, and is in the table" {
  (examples, options) = (grid_and_three(9), Options<Text> { selection: each(Selection.all) })
  classes = fit(examples, options).classes
  expect classes.all(class => class.prior.is_near(0.5, 1e-12) and class.example_count == 27)
  expect cross_validate(examples, options).judgments.size == 54
}

test "equal examples of a yes-or-no measurement are real" {
  examples = on_a_line("a", List.filled_by(50, at => if at < 47 { 0.0 } else { 1.0 }))
    + on_a_line("b", List.filled_by(50, at => if at < 7 { 0.0 } else { 1.0 }))
  model = fit(examples)
  expect model.kept() == [0]
  expect are_near(model.classes.map(class => class.center[0]), [0.06, 0.86], 1e-12)
  expect model.classify([0.0]).decision == :label("a")
  expect model.classify([1.0]).decision == :label("b")
  expect cross_validate(examples).accuracy() == 0.9
}

fn one_of_twenty(edit rng: random.Rng, class: Int) -> List<F64> {
  Signal.center.draw(edit rng, class) + noise(edit rng, 19)
}

test "a rare class that's balanced by copies is still recognized, and so is the other" {
  set_time_limit(120s)
  is_at_random = each(false, true)
  (sizes, least) = each(([100, 0], 0.88), ([0, 100], 0.70))
  share = mean_over(30, (edit rng) => {
    var examples = drawn(edit rng, [100, 10], one_of_twenty)
    for at in 0..90 {
      examples.push(examples[100 + if is_at_random { rng.below(10) } else { at % 10 }])
    }

    right_share(fit(examples), drawn(edit rng, sizes, one_of_twenty))
  })

  expect share >= least
}

test "a small study that's given twice still gets 80% right" {
  set_time_limit(120s)
  options = Options<Text> { selection: each(Selection.all) }
  share = mean_over(15, (edit rng) => {
    examples = repeated(drawn(edit rng, [15, 15], one_of_twenty), 2)
    right_share(fit(examples, options), drawn(edit rng, [50, 50], one_of_twenty))
  })

  expect share >= 0.8
}

// Two to four classes, which differ in every other measurement.
fn any_study(
  edit rng: random.Rng,
  most_examples: Int,
  most_measurements: Int,
) -> List<Example<Text>> {
  sizes = List.filled_by(rng.between(2, 4), _ => rng.between(3, most_examples))
  count = rng.between(2, most_measurements)
  drawn(edit rng, sizes, (edit r, class) => {
    List.filled_by(count, at => r.normal() + F64(2 * class * (at % 2)))
  })
}

fn with_copies(edit rng: random.Rng, take examples: List<Example<Text>>) -> List<Example<Text>> {
  for _ in 0..rng.between(1, 60) { examples.push(examples[rng.below(examples.size)]) }
  examples
}

test "copies of finely measured examples change nothing but the priors" (seed: u32) {
  var rng = random.new(seed)
  examples = any_study(edit rng, 12, 12)
  options = Options<Text> { selection: Selection.all[rng.below(2)] }
  all = with_copies(edit rng, examples)
  (once, copied) = (fit(examples, options), fit(all, options))
  expect copied.kept() == once.kept()
  for class in copied.classes {
    count = all.count(example => example.label == class.label)
    expect class.example_count == count and class.prior.is_near(F64(count) / F64(all.size), 1e-12)
  }

  // A lone measurement can't show that they're copies.
  if once.kept().size < 2 { return }

  expect copied.blend == once.blend
  for at, class in copied.classes {
    expect are_near(class.center, once.classes[at].center, 1e-9)
    expect are_near(class.standard_deviations, once.classes[at].standard_deviations, 1e-9)
    expect class.distance_limit == once.classes[at].distance_limit
  }
}

test "whole numbers that often agree all count toward the centers" (seed: u32) {
  var rng = random.new(seed)
  (count, step) = (rng.between(1, 3), F64(rng.below(9)))
  examples = drawn(edit rng, [60, 40], (edit r, class) => {
    noise(edit r, count).map(value => (value + step * F64(class)).round())
  })

  for class in fit(examples, Options<Text> { selection: :keep_all }).classes {
    own = examples.filter(example => example.label == class.label)
    for at, center in class.center {
      mean = math.sum_of(own, example => example.measurements[at]) / F64(own.size)
      expect center.is_near(mean, 1e-9)
    }
  }
}

test "a dropped measurement has no say in which examples are copies" (seed: u32) {
  var rng = random.new(seed), examples = any_study(edit rng, 12, 4)
  for edit example in examples {
    for edit value in example.measurements { value = (2.0 * value).round() }
  }

  examples = with_copies(edit rng, examples)
  model = fit(examples)
  narrowed = examples.map(example => Example {
    ..example,
    measurements: model.kept().map(position => example.measurements[position]),
  })

  narrow = fit(narrowed, Options<Text> { selection: :keep_all })
  expect narrow.blend == model.blend
  for at, class in model.classes {
    expect class.center == narrow.classes[at].center
    expect class.standard_deviations == narrow.classes[at].standard_deviations
    expect class.distance_limit == narrow.classes[at].distance_limit
  }
}

test "a class shows how many of its examples were counted" {
  model = fit(grid_and_three(9), Options<Text> { selection: :keep_all })
  expect model.classes.map(class => class.taken_counts) == [[27; 3], [3; 3]]
}

test "a copy doesn't count as having a measurement twice" {
  examples = examples_of("a", [[1.0, 1.0, 7.0], [2.0, 3.0, gap], [3.0, 2.0, gap]])
    + examples_of("b", [[7.0, 5.0, 9.0], [8.0, 7.0, gap], [9.0, 4.0, gap]])
  options = Options<Text> { allow_gaps: true, selection: :keep_all }
  expect fit(repeated(examples, 2), options).kept() == [0, 1]
}

test "equal examples all count if a kept measurement has no spread without them" {
  // Only the last measurement, which b never has, tells the first two apart.
  examples = examples_of("a", [[1.0, 7.0, 1.0], [1.0, 7.0, 2.0], [2.0, gap, 3.0]])
    + examples_of("b", [[7.0, 9.0, gap], [8.0, gap, gap], [9.0, gap, gap]])
  model = fit(examples, Options<Text> { allow_gaps: true, selection: :keep_all })
  expect model.classes.map(class => class.taken_counts) == [[3, 2], [3, 1]]
}
