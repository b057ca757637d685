import random

// The scatters are (2, 0, 2), (8, 8, 8) and nothing, so the pooled covariance is (2.5, 2, 2.5).
fn uneven_groups() -> Sample {
  Sample.new([
    Group.new([[-1.0, 0.0], [1.0, 0.0], [0.0, -1.0], [0.0, 1.0]]),
    Group.new([[3.0, 3.0], [7.0, 7.0]]),
    Group.new([[9.0, 0.0]]),
  ])
}

fn entries(blend: Blend, group: Int) -> [F64; 3] {
  sample = uneven_groups()
  spread = covariance(blend, sample.groups[group], sample)
  [spread.at(0, 0), spread.at(0, 1), spread.at(1, 1)]
}

expect entries(Blend { sharing: :pooled }, each(0..3)) == [2.5, 2.0, 2.5]
expect entries(Blend { sharing: :pooled, shrinkage: 0.75 }, 0) == [2.5, 0.5, 2.5]
expect entries(Blend { sharing: :borrow(0.0) }, 0) == [2.0 / 3.0, 0.0, 2.0 / 3.0]
expect entries(Blend { sharing: :borrow(1.0) }, 0) == [1.125, 0.5, 1.125]

test "a small class borrows even when it's asked not to" {
  expect entries(Blend { sharing: :borrow(0.0) }, 1) == [3.875, 3.5, 3.875]
  expect entries(Blend { sharing: :borrow(0.0) }, 2) == [2.5, 2.0, 2.5]
}

// Really removes each point, and blends the covariances of what's left.
fn score_by_refitting(borrowed: F64?, shrinkage: F64, sample: Sample) -> F64 {
  var score = 0.0
  for class, group in sample.groups {
    if group.size == 1 { continue }
    points = group.patterns.value[0].points
    for at, point in points {
      var groups = copy sample.groups
      groups[class] = Group.new(points[..at] + points[at + 1..])
      rest = Sample.new(groups)
      own = rest.groups[class]
      least = if group.size <= point.size + 1 { F64(point.size + 1) } else { 0.0 }
      factor = Cholesky.of(Symmetric.filled_by(point.size, (a, b) => {
        var entry = rest.pooled.at(a, b)
        if borrowed is some(asked) {
          count = max(asked, least)
          entry = (own.scatter.at(a, b) + count * entry) / (F64(own.size - 1) + count)
        }

        (1.0 - shrinkage) * entry + if a == b { shrinkage * sample.pooled.at(a, a) } else { 0.0 }
      }))

      score -= (factor.log_determinant() + factor.squared_distance(point, own.center)) / 2.0
    }
  }

  score
}

test "the shortcut scores a blend as refitting without each point does" (seed: u32) {
  var rng = random.new(seed)
  sample = Sample.new([1, 2, 4, 7, 9].map(size => {
    Group.new(List.filled_by(size, _ => List.filled_by(3, _ => rng.normal())))
  }))

  shrinkage = F64(rng.below(3)) / 2.0
  pooled = left_out_score(Blend { sharing: :pooled, shrinkage }, sample)
  expect pooled.is_near(score_by_refitting(none, shrinkage, sample), 1e-8)

  borrowed = F64(rng.below(6))
  separate = left_out_score(Blend { sharing: :borrow(borrowed), shrinkage }, sample)
  expect (separate / score_by_refitting(borrowed, shrinkage, sample)).is_near(1.0, 1e-8)
}

test "the chosen blend is the one that refitting scores highest" (seed: u32) {
  var rng = random.new(seed)
  sample = Sample.new([2, 5, 9].map(size => {
    width = 0.5 + 2.0 * rng.float()
    Group.new(List.filled_by(size, _ => List.filled_by(2, _ => width * rng.normal())))
  }))

  amounts = [(16.0, 0.5), (16.0, 0.0), (1.0, 0.5), (1.0, 0.0), (0.0, 1.0)]
  blends = amounts.map(((count, shrinkage)) => Blend { sharing: :borrow(count), shrinkage })
  scores = amounts.map(((count, shrinkage)) => score_by_refitting(count, shrinkage, sample))
  first_best = scores.find_where(score => scores.all(other => other <= score + 0.01))
  expect blends.find(by_likelihood(blends, Samples.for_each(blends, sample))) == first_best
  if not sample.has_odd_value() { expect blends.find(choose(blends, sample)) == first_best }
}

test "a blend isn't chosen if one example gives a class all of its spread" {
  // At the larger sizes, rounding hides the floor, and the rest of the class has no spread at all.
  size = each(1.0, 1e3, 3e3, 1e5, 7e5)
  sample = Sample.new([
    Group.new([0.0, 0.0, 0.0, 0.0, size].map(value => List.filled(1, value))),
    Group.new([-size, 0.0, size, 0.0].map(value => List.filled(1, value))),
  ])

  expect choose([Blend { sharing: :borrow(0.0) }, Blend { sharing: :pooled }], sample).sharing
    == :pooled
}

test "a difference that's within rounding leaves the earlier blend chosen" {
  pair = [
    Blend { sharing: :pooled, shrinkage: 0.5 },
    Blend { sharing: :pooled, shrinkage: 0.5 + 1e-12 },
  ]
  expect choose(pair, uneven_groups()) == pair[0]
  expect choose(pair.reversed(), uneven_groups()) == pair[1]
}

test "a pooled blend only replaces a likelier one that sorts clearly worse" {
  // The flat group takes the other's zeros. A pooled blend gives them back, by the second variable.
  (zeros, sharing) = each((4, Sharing.borrow(0.0)), (5, Sharing.pooled))
  sample = Sample.new([
    Group.new(List.filled_by(20, at => [0.0, F64(at % 3)])),
    Group.new(List.filled_by(20, at => [if at < zeros { 0.0 } else { F64(at) }, F64(3 + at % 3)])),
  ])

  expect choose([Blend { sharing: :pooled }, Blend { sharing: :borrow(0.0) }], sample).sharing
    == sharing
}

// Really removes each point, and asks the classes that are left about it. No class is small enough
// to be made to borrow, unless it's a single example.
fn mistakes_by_refitting(blend: Blend, sample: Sample) -> F64 {
  var mistakes = 0.0
  for own, group in sample.groups {
    if group.size == 1 { continue }
    points = group.patterns.value[0].points
    for at, point in points {
      var groups = copy sample.groups
      groups[own] = Group.new(points[..at] + points[at + 1..])
      rest = Sample.new(groups)
      weights = List.filled_by(rest.groups.size, class => {
        unshrunk = covariance(Blend { sharing: blend.sharing }, rest.groups[class], rest)
        spread = Symmetric.filled_by(point.size, (a, b) => {
          (1.0 - blend.shrinkage) * unshrunk.at(a, b)
            + if a == b { blend.shrinkage * sample.pooled.at(a, a) } else { 0.0 }
        })

        log_prior = F64(sample.groups[class].size).ln()
        Density.new(rest.groups[class].center, spread, log_prior).log_score(point).exp()
      })

      mistakes += (1.0 - weights[own] / math.sum(weights)).powi(2)
    }
  }

  mistakes
}

test "the shortcut counts a blend's mistakes as refitting without each point does" (seed: u32) {
  var rng = random.new(seed)
  sample = Sample.new([1, 6, 7, 9].map(size => {
    center = rng.normal()
    Group.new(List.filled_by(size, _ => List.filled_by(3, _ => center + rng.normal())))
  }))

  sharing: Sharing = if rng.chance(0.3) { :pooled } else { :borrow(F64(rng.below(6))) }
  blend = Blend { sharing, shrinkage: F64(rng.below(3)) / 2.0 }
  expect left_out_mistakes(blend, sample).is_near(mistakes_by_refitting(blend, sample), 1e-7)
}
