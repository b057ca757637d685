test "groups have centers and scatters, which are pooled by their degrees of freedom" {
  three = Group.new([[0.0, 1.0], [1.0, 1.0], [2.0, 4.0]])
  expect three.center == [1.0, 2.0]
  expect [three.scatter.at(0, 0), three.scatter.at(0, 1), three.scatter.at(1, 1)] == [2.0, 3.0, 6.0]

  sample = Sample.new([three, Group.new([[9.0, 9.0]])])
  expect sample.size == 4 and sample.freedom() == 2 and sample.dimensions() == 2
  expect sample.pooled.at(1, 0) == 1.5 and sample.pooled.at(0, 0) == 1.0
  expect math.dot(sample.between[0], sample.between[0]).is_near(24.0, 1e-14)
}

fn unit_factor_for(deviations: [F64]) -> F64 {
  groups = deviations.map(deviation => Group.new([[-deviation], [0.0], [deviation]]))
  Sample.new(groups + [Group.new([[9.0]])]).unit_factor(0)
}

test "a unit changes only for a very wide or very narrow group, and the narrow one wins" {
  expect unit_factor_for([0.0, 1e-11, 2e-4, 4.0]) == 1.0
  expect unit_factor_for([1.0, 40.0]) == 10.0
  expect unit_factor_for([1e-7, 40.0]).is_near(1e-3, 1e-15)
}

test "the finest detail is the pooled deviation, or else the least gap between flat groups" {
  flat = [5.0, 0.0, 5.0, 3.0].map(value => Group.new([[value], [value]]))
  expect Sample.new(flat).finest_detail(0) == 2.0
  expect Sample.new(flat + [Group.new([[-3.0], [0.0], [3.0]])]).finest_detail(0) == (3.0).sqrt()
}

test "kurtosis leaves out flat groups, and ignores how wide the others are" {
  groups = [[-1.0, 0.0, 0.0, 1.0], [-9.0, 9.0, -9.0, 9.0], [0.1; 4]]
  sample = Sample.new(groups.map(values => Group.new(values.map(value => List.filled(1, value)))))
  expect sample.kurtosis(0) == 1.5
}

test "a scatter's rounding errors stay far below the floor, however many points there are" {
  (count, levels) = (each(10, 1_000, 300_000), each(2, 3, 7))
  values = List.filled_by(count, at => F64(at % levels) / 3.0)
  group = Group.new(values.map(value => List.filled(1, value)))
  offsets = values.map(value => value - group.center[0])
  error = group.scatter.at(0, 0) / math.exact_dot(offsets, offsets) - 1.0
  expect error.abs() < matrix.variance_floor / 1e3
}

test "a group with gaps starts from the values that were taken, and sorts its points by them" {
  gap = F64.nan()
  group = Group.new([[0.0, 1.0, gap], [1.0, gap, 5.0], [2.0, 3.0, gap]])
  expect group.has_gaps() and group.counts == [3, 2, 1] and group.center == [1.0, 2.0, 5.0]
  expect [0, 1, 2].map(at => group.scatter.at(at, at) / F64(group.freedom())) == [1.0, 2.0, 0.0]
  expect group.patterns.value == [
    Pattern { taken: [0, 1], points: [[0.0, 1.0], [2.0, 3.0]] },
    Pattern { taken: [0, 2], points: [[1.0, 5.0]] },
  ]
}

test "gaps don't lengthen a variable's tails" {
  values = [-1.0, 0.0, F64.nan(), F64.nan(), 0.0, 1.0]
  expect Sample.new([Group.new(values.map(value => List.filled(1, value)))]).kurtosis(0) == 2.0
}

// Two groups of -1s and 1s, and one more value in the first.
fn with_one_more(size: Size, value: F64) -> Sample {
  points = List.filled_by(size, at => List.filled(1, F64(at % 2 * 2 - 1)))
  Sample.new([Group.new(points + [List.filled(1, value)]), Group.new(points)])
}

test "an odd value is both far from the others, and a large part of their scatter" {
  expect with_one_more(4, 6.5).has_odd_value() and not with_one_more(4, 6.4).has_odd_value()
  expect with_one_more(100, 10.1).has_odd_value() and not with_one_more(100, 10.0).has_odd_value()
}

test "a value isn't odd for being in a wide group" {
  narrow = Group.new(List.filled_by(200, at => List.filled(1, F64(at % 2))))
  wide = Group.new([[-100.0], [0.0], [100.0]])
  expect not Sample.new([narrow, wide]).has_odd_value()
}
