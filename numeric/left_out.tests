import random
import ./blending { Sharing, covariance }
import ./density { Density }

// Really removes each point, and blends the covariances of what's left.
pub fn score_by_refitting(borrowed: F64?, shrinkage: F64, sample: Sample) -> F64 {
  var score = 0.0
  for class, group in sample.groups {
    if group.size == 1 { continue }
    points = group.patterns.value[0].points
    for at, point in points {
      var groups = copy sample.groups
      groups[class] = Group.new(points[..at] + points[at + 1..])
      rest = Sample.new(groups)
      own = rest.groups[class]
      least = if group.size <= point.size + 1 { F64(point.size + 1) } else { 0.0 }
      factor = Cholesky.of(Symmetric.filled_by(point.size, (a, b) => {
        var entry = rest.pooled.at(a, b)
        if borrowed is some(asked) {
          count = max(asked, least)
          entry = (own.scatter.at(a, b) + count * entry) / (F64(own.size - 1) + count)
        }

        (1.0 - shrinkage) * entry + if a == b { shrinkage * sample.pooled.at(a, a) } else { 0.0 }
      }))

      score -= (factor.log_determinant() + factor.squared_distance(point, own.center)) / 2.0
    }
  }

  score
}

test "the shortcut scores a blend as refitting without each point does" (seed: u32) {
  var rng = random.new(seed)
  sample = Sample.new([1, 2, 4, 7, 9].map(size => {
    Group.new(List.filled_by(size, _ => List.filled_by(3, _ => rng.normal())))
  }))

  shrinkage = F64(rng.below(3)) / 2.0
  pooled = log_likelihood(Blend { sharing: :pooled, shrinkage }, sample)
  expect pooled.is_near(score_by_refitting(none, shrinkage, sample), 1e-8)

  borrowed = F64(rng.below(6))
  separate = log_likelihood(Blend { sharing: :borrow(borrowed), shrinkage }, sample)
  expect (separate / score_by_refitting(borrowed, shrinkage, sample)).is_near(1.0, 1e-8)
}

// Really removes each point, and asks the classes that are left about it. No class is small enough
// to be made to borrow, unless it's a single example.
fn mistakes_by_refitting(blend: Blend, sample: Sample) -> F64 {
  var total = 0.0
  for own, group in sample.groups {
    if group.size == 1 { continue }
    points = group.patterns.value[0].points
    for at, point in points {
      var groups = copy sample.groups
      groups[own] = Group.new(points[..at] + points[at + 1..])
      rest = Sample.new(groups)
      weights = List.filled_by(rest.groups.size, class => {
        unshrunk = covariance(Blend { sharing: blend.sharing }, rest.groups[class], rest)
        spread = Symmetric.filled_by(point.size, (a, b) => {
          (1.0 - blend.shrinkage) * unshrunk.at(a, b)
            + if a == b { blend.shrinkage * sample.pooled.at(a, a) } else { 0.0 }
        })

        log_prior = F64(sample.groups[class].size).ln()
        Density.new(rest.groups[class].center, spread, log_prior).log_score(point).exp()
      })

      total += (1.0 - weights[own] / math.sum(weights)).powi(2)
    }
  }

  total
}

test "the shortcut counts a blend's mistakes as refitting without each point does" (seed: u32) {
  var rng = random.new(seed)
  sample = Sample.new([1, 6, 7, 9].map(size => {
    center = rng.normal()
    Group.new(List.filled_by(size, _ => List.filled_by(3, _ => center + rng.normal())))
  }))

  sharing: Sharing = if rng.chance(0.3) { :pooled } else { :borrow(F64(rng.below(6))) }
  blend = Blend { sharing, shrinkage: F64(rng.below(3)) / 2.0 }
  expect mistakes(blend, sample).is_near(mistakes_by_refitting(blend, sample), 1e-7)
}
