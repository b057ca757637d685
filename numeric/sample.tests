test "groups have centers and scatters, which are pooled by their degrees of freedom" {
  three = Group.new([[0.0, 1.0], [1.0, 1.0], [2.0, 4.0]])
  expect three.center == [1.0, 2.0]
  expect [three.scatter.at(0, 0), three.scatter.at(0, 1), three.scatter.at(1, 1)] == [2.0, 3.0, 6.0]

  sample = Sample.new([three, Group.new([[9.0, 9.0]])])
  expect sample.size == 4 and sample.freedom() == 2 and sample.dimensions() == 2
  expect sample.pooled.at(1, 0) == 1.5 and sample.total.at(0, 0) == 25.0
  expect sample.widest_deviation(0) == 1.0 and sample.widest_deviation(1) == (3.0).sqrt()
}

test "kurtosis leaves out flat groups, and ignores how wide the others are" {
  groups = [[-1.0, 0.0, 0.0, 1.0], [-9.0, 9.0, -9.0, 9.0], [0.1; 4]]
  sample = Sample.new(groups.map(values => Group.new(values.map(value => List.filled(1, value)))))
  expect sample.kurtosis(0) == 1.5
}

test "a scatter's rounding errors stay far below the floor, however many points there are" {
  (count, levels) = (each(10, 1_000, 300_000), each(2, 3, 7))
  values = List.filled_by(count, at => F64(at % levels) / 3.0)
  group = Group.new(values.map(value => List.filled(1, value)))
  offsets = values.map(value => value - group.center[0])
  error = group.scatter.at(0, 0) / math.exact_dot(offsets, offsets) - 1.0
  expect error.abs() < matrix.variance_floor / 1e3
}
