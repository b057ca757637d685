import random

const gap = F64.nan()

// Every two variables have the same correlation.
fn correlated(edit rng: random.Rng, count: Size, size: Size, correlation: F64) -> List<List<F64>> {
  List.filled_by(count, _ => {
    common = correlation.sqrt() * rng.normal()
    List.filled_by(size, _ => common + (1.0 - correlation).sqrt() * rng.normal())
  })
}

fn with_gaps(edit rng: random.Rng, points: [List<F64>], chance: F64) -> List<List<F64>> {
  points.map(point => point.map(value => if rng.chance(chance) { gap } else { value }))
}

fn alone(points: [List<F64>]) -> Sample {
  completed(Sample.new([Group.new(points)]), [each(0.0, 1.0)])
}

test "a gap that nothing predicts leaves the mean and variance of the values that were taken" {
  sample = alone([[1.0, 1.0], [1.0, 3.0], [-1.0, 1.0], [-1.0, 3.0], [0.0, gap], [0.0, gap]])
  expect sample.groups[0].center == [0.0, 2.0]
  expect sample.pooled.at(0, 0) == 0.8 and sample.pooled.at(1, 1).is_near(4.0 / 3.0, 1e-12)
}

// Anderson (1957) gives the likeliest estimates, where only the second variable has gaps.
test "with many examples, the estimates are the textbook ones" {
  var rng = random.new(each(0..3)), points = correlated(edit rng, 10_000, 2, 0.8)
  taken = Group.new(points.filter(point => point[0] > 0.0))
  all = Group.new(points)
  slope = taken.scatter.at(0, 1) / taken.scatter.at(0, 0)
  left = (taken.scatter.at(1, 1) - slope * taken.scatter.at(0, 1)) / F64(taken.freedom())
  variance = all.scatter.at(0, 0) / F64(all.freedom())

  for edit point in points {
    if point[0] <= 0.0 { point[1] = gap }
  }

  sample = alone(points)
  center = taken.center[1] + slope * (all.center[0] - taken.center[0])
  expect sample.groups[0].center[1].is_near(center, 2e-3)
  expect sample.pooled.at(0, 1).is_near(slope * variance, 2e-3)
  expect sample.pooled.at(1, 1).is_near(left + slope * slope * variance, 2e-3)
}

test "the estimates settle even where few values were taken, and only the largest" {
  var rng = random.new(1), points = correlated(edit rng, 20_000, 2, 0.95)
  (least, chance) = each((2.0, 1.0), (-9.0, 0.002))
  for edit point in points {
    if point[0] < least or not rng.chance(chance) { point[1] = gap }
  }

  sample = alone(points)
  expect sample.groups[0].center[1].is_near(0.0, 0.2)
  expect sample.pooled.correlation(0, 1).is_near(0.95, 0.03)
}

test "gaps don't make a small group look tighter" {
  var rng = random.new(1), variance = 0.0
  correlation = each(0.0, 0.7)
  share = each(0.0, 1.0)
  for _ in 0..400 {
    points = correlated(edit rng, 12, 5, correlation)
    sample = Sample.new([Group.new(points[..2] + with_gaps(edit rng, points[2..], 0.4))])
    variance += completed(sample, [share]).pooled.at(0, 0) / 400.0
  }

  expect 0.93 < variance < 1.15
}

test "a close relation stays close" {
  var rng = random.new(1)
  points = correlated(edit rng, 200, 4, 1.0 - 1e-6)
  sample = alone(with_gaps(edit rng, points, 0.3))
  expect 0.7e-6 < 1.0 - sample.pooled.correlation(0, 1) < 1.4e-6
}

test "variables that were never taken together are related only through the rest" {
  var rng = random.new(1), points = correlated(edit rng, 2_000, 3, 0.7)
  for at, edit point in points { point[1 + at % 2] = gap }
  spread = alone(points).pooled
  expect spread.correlation(0, 1).is_near(0.7, 0.05) and spread.correlation(0, 2).is_near(0.7, 0.05)
  expect spread.correlation(1, 2).is_near(spread.correlation(0, 1) * spread.correlation(0, 2), 2e-3)
}

test "centers are as unsure as the values that bear on them" {
  // A quarter of the second variable's values are taken, and the first explains 64% of its
  // variance.
  var rng = random.new(1)
  sample = Sample.new(List.filled_by(2, _ => {
    var points = correlated(edit rng, 8_000, 2, 0.8)
    for edit point in points[2_000..] { point[1] = gap }
    Group.new(points)
  }))

  compared = for_comparing(sample)
  expect compared.center_spread().at(0, 0) == compared.pooled.at(0, 0)
  expect compared.center_spread().at(1, 1).is_near(0.64 + 4.0 * 0.36, 0.1)
  expect for_screening(sample).center_spread().at(1, 1).is_near(4.0, 0.2)
}
