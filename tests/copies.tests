// Giving examples several times doesn't send new specimens to the wrong class.

import discriminant { Example, Options, Selection, cross_validate, fit }
import ./helpers { are_near, examples_of, on_a_line }

fn repeated<Item: Copy>(items: [Item], times: Size) -> List<Item> {
  List.filled_by(times * items.size, at => items[at % items.size])
}

fn grid_and_three(times: Size) -> List<Example<Text>> {
  grid = List.filled_by(27, at => [9, 3, 1].map(step => F64(at / step % 3 * 2 - 2)))
  three = examples_of("b", [[5.0, 0.0, 1.0], [7.0, 2.0, -1.0], [6.0, -2.0, 1.0]])
  examples_of("a", grid) + repeated(three, times)
}

test "three examples that are given many times still have a spread" {
  model = fit(grid_and_three(each(9, 2)), Options<Text> { selection: each(Selection.all) })
  expect model.classify([6.0, 0.0, 0.0]).decision == :label("b")
  expect model.classify([0.0, 0.0, 0.0]).decision == :label("a")
}

test "every copy counts toward the priors, and is in the table" {
  (examples, options) = (grid_and_three(9), Options<Text> { selection: each(Selection.all) })
  classes = fit(examples, options).classes
  expect classes.all(class => class.prior.is_near(0.5, 1e-12) and class.example_count == 27)
  expect cross_validate(examples, options).judgments.size == 54
}

test "equal examples of a yes-or-no measurement are real" {
  examples = on_a_line("a", List.filled_by(50, at => if at < 47 { 0.0 } else { 1.0 }))
    + on_a_line("b", List.filled_by(50, at => if at < 7 { 0.0 } else { 1.0 }))
  model = fit(examples)
  expect model.kept() == [0]
  expect are_near(model.classes.map(class => class.center[0]), [0.06, 0.86], 1e-12)
  expect model.classify([0.0]).decision == :label("a")
  expect model.classify([1.0]).decision == :label("b")
  expect cross_validate(examples).accuracy() == 0.9
}
