// Scores a blend on examples that are left out one at a time, without fitting anything again.
//
// The classes' centers and covariances are as they'd be without the example. Only the variances
// that shrinkage moves toward stay as they are. An example with no classmates to predict it isn't
// scored.

import math
import ./blending { Blend, Weights }
import ./density
import ./matrix { Cholesky, Symmetric }
import ./sample { Group, Sample }

// What leaving out an example does to one class's covariance. It takes away a multiple of the outer
// product of the example's offset from its own center. So one factor serves every example, by the
// matrix determinant lemma and the Sherman-Morrison formula.
type Removal {
  weights: Weights,
  // The covariance before that product is taken away.
  whole: Symmetric,
  // The multiple.
  loss: F64,
  // The example's own center moves away from it, which stretches its offset by this much.
  stretch: F64,
}

// The example is from the group `own`, and the covariance is that of the group `class`.
fn Removal.new(blend: Blend, sample: Sample, own: Int, class: Int) -> Removal {
  (source, group) = (sample.groups[own], sample.groups[class])
  left_out = if class == own { 1 } else { 0 }
  weights = blend.weights(group, sample, left_out, elsewhere: 1 - left_out)
  stretch = F64(source.size) / F64(source.freedom())
  Removal {
    weights,
    whole: weights.covariance(group, sample),
    loss: stretch * (weights.all + F64(left_out) * weights.own),
    stretch,
  }
}

// Returns what the determinant is multiplied by, given the offset's squared length in `whole`. It's
// 0, but for rounding, if the class has no spread in that direction without the example.
fn Removal.determinant_ratio(self, square: F64) -> F64 { 1.0 - @loss * square }

// Adds up the log density of each example in its own class, apart from constants.
pub fn log_likelihood(blend: Blend, sample: Sample) -> F64 {
  var score = 0.0
  for own, group in sample.groups {
    if group.freedom() > 0 { score += log_likelihood_of_group(blend, sample, own) }
  }

  score
}

fn log_likelihood_of_group(blend: Blend, sample: Sample, own: Int) -> F64 {
  group = sample.groups[own]
  removal = Removal.new(blend, sample, own, class: own)
  influence = influence_of_example(blend, removal.weights, group, sample)
  var deviance = 0.0
  for pattern in group.patterns.value {
    factor = Cholesky.of_part(removal.whole, pattern.taken)
    center = pattern.taken.map(at => group.center[at])
    deviance += F64(pattern.points.size) * factor.log_determinant()
    for point in pattern.points {
      square = factor.squared_distance(point, center)
      determinant_ratio = removal.determinant_ratio(square)

      // This only keeps the logarithm defined. A tiny ratio needs no cutoff here, as it makes the
      // deviance huge however it's rounded.
      if determinant_ratio <= 0.0 { return -F64.infinity() }
      ratio = if influence == 1.0 { determinant_ratio } else { determinant_ratio.pow(influence) }
      deviance += ratio.ln() + removal.stretch * removal.stretch * square / ratio
    }
  }

  -deviance / 2.0
}

// Returns how many times as far an example moves a covariance as it would with no gaps, since it
// also helps to fill the other examples' gaps. Without this, gaps would flatter the freest blend.
fn influence_of_example(blend: Blend, weights: Weights, group: Group, sample: Sample) -> F64 {
  if not sample.has_gaps() or blend.shrinkage == 1.0 { return 1.0 }

  shared = blend.pooled_share(group)

  // An entry of a covariance takes two variables, hence the squares.
  in_group = 1.0 / ((1.0 - shared) * (group.worth() / F64(group.size)).powi(2) + shared)
  in_all = (F64(sample.size) / sample.worth()).powi(2)
  in_group * (weights.own + weights.all * in_all) / (weights.own + weights.all)
}

// Adds up the squared probability that each example is of some other class, as in Brier's score,
// with the classes' sizes as priors.
//
// Unlike the likelihood, this doesn't allow for `influence_of_example`, which is only worked out
// for the example's own class. So with gaps it's the rougher score, and can flatter a freer blend.
pub fn mistakes(blend: Blend, sample: Sample) -> F64 {
  var total = 0.0
  for own, group in sample.groups {
    if group.freedom() == 0 { continue }

    // By example, and then by class.
    var scores = List.filled(group.size, List.filled(sample.groups.size, 0.0))
    for class in 0..sample.groups.size {
      for at, score in log_scores(blend, sample, own, class) { scores[at][class] = score }
    }

    for logs in take scores {
      is_lost = logs.has(-F64.infinity())
      total += if is_lost { 1.0 } else { density.normalize_logs(logs)[own].expm1().powi(2) }
    }
  }

  total
}

// Below this ratio, rounding decides what's left of a spread. The likelihood can ignore that, but
// here it could turn a whole mistake into none, and so let the units pick the blend.
const least_determinant_ratio = 1e-6

// Returns the logarithm of a class's prior times its density at each example of the group `own`,
// when that example is left out. It's minus infinity where that takes all of some spread away.
fn log_scores(blend: Blend, sample: Sample, own: Int, class: Int) -> List<F64> {
  (source, group) = (sample.groups[own], sample.groups[class])
  removal = Removal.new(blend, sample, own, class)
  reach = if class == own { removal.stretch } else { 1.0 }

  var scores = List<F64>()
  scores.reserve(source.size)
  for pattern in source.patterns.value {
    factor = Cholesky.of_part(removal.whole, pattern.taken)
    log_peak = F64(group.size).ln() - factor.log_determinant() / 2.0
    center = pattern.taken.map(at => source.center[at])
    var shift = pattern.taken.map(at => source.center[at] - group.center[at])
    factor.whiten(edit shift)
    var away = List.filled(shift.size, 0.0)
    for point in pattern.points {
      var offset = matrix.difference(point, center)
      factor.whiten(edit offset)
      for at, edit value in away { value = reach * offset[at] + shift[at] }
      ratio = removal.determinant_ratio(math.dot(offset, offset))
      square = math.dot(away, away) + removal.loss * math.dot(away, offset).powi(2) / ratio
      scores.push(
        if ratio < least_determinant_ratio {
          -F64.infinity()
        } else {
          log_peak - (ratio.ln() + square) / 2.0
        }
      )
    }
  }

  scores
}
