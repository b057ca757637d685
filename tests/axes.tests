import discriminant { Example, Options, fit, linear }
import ../demo/iris { Species }
import ./helpers { are_near, on_a_line }

test "the axes of Fisher's irises are the published ones" {
  model = fit(iris.examples(), Options<Species> { blends: [linear] })
  projection = model.projection(9)
  [first, second] = projection.axes else panic("three classes have two axes")
  expect are_near([first.share, second.share], [0.9912, 0.0088], 1e-4)
  expect are_near(first.weights, [-0.427, -0.521, 0.947, 0.575], 1e-3)
  expect are_near(second.weights, [0.012, 0.735, -0.401, 0.581], 1e-3)

  // The published eigenvalue is a ratio of sums of squares, and not of variances.
  expect (first.separation.powi(2) * 150.0 / 147.0).is_near(32.192, 1e-3)
  expect are_near(projection.place([5.1, 3.5, 1.4, 0.2]), [-8.0618, 0.3004], 1e-4)
  expect model.projection(1).axes.map(axis => axis.share) == [first.share]
}

test "centers that lie on a line have one axis" {
  var examples = List<Example<Int>>()
  for label in 0..4 {
    for (x, y) in [(1.0, 0.0), (-1.0, 0.0), (0.0, 1.0), (0.0, -1.0)] {
      examples.push(Example { label, measurements: [x + F64(label) * 3.0, y + F64(label) * 7.0] })
    }
  }

  expect fit(examples, Options<Int> { selection: :keep_all }).projection().axes.size == 1
}

test "faint axes are found beside a strong one, and two are returned by default" {
  var examples = List<Example<Int>>()
  for label, center in [[0.0, 0.0, 0.0], [1e3, 0.0, 0.0], [0.0, 1.0, 0.0], [0.0, 0.0, 1e-2]] {
    for at in 0..3 {
      for offset in [-1.0, 1.0] {
        var measurements = copy center[..]
        measurements[at] += offset
        examples.push(Example { label, measurements })
      }
    }
  }

  model = fit(examples, Options<Int> { selection: :keep_all })
  expect [0, 1, 3, 9].map(count => model.projection(count).axes.size) == [0, 1, 3, 3]
  expect model.projection().axes.size == 2
}

test "rounding errors beside a very strong axis don't make another" {
  examples: List<Example<Int>> = [
    Example { label: 0, measurements: [1.0, 0.0, 0.0] },
    Example { label: 1, measurements: [0.0, 0.0, 0.0] },
    Example { label: 1, measurements: [1e-9, -1e-13, 0.8890083841188234] },
  ]

  model = fit(examples, Options<Int> { blends: [linear], selection: :keep_all })
  expect model.projection().axes.size == 1
}

test "classes with the same center have no axes" {
  examples = on_a_line("tight", [-0.1, 0.0, 0.1]) + on_a_line("wide", [-7.0, 0.0, 7.0])
  projection = fit(examples, Options<Text> { selection: :keep_all }).projection()
  expect projection.axes.is_empty() and projection.place([1.0]).is_empty()
}

test "a specimen that can't be placed is refused" {
  projection = fit(iris.examples(), Options<Species> { selection: :keep_all }).projection()
  expect projection.place([1.0]) fails :wrong_count(4, 1)
  expect projection.place([F64.nan(); 4]) fails :not_finite(0)
  expect projection.place([1.7e308; 4]) fails :too_far_to_place
}
