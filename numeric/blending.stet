// A class's spread is a blend of its own covariance, the pooled one, and the pooled variances
// alone. The blend is chosen by the likelihood of examples that are left out one at a time, as in
// Hoffbeck and Landgrebe (1996).

import math
import parallel
import ./completion
import ./density { Density }
import ./matrix { Cholesky, Symmetric }
import ./sample { Group, Sample }
import ./ties

pub type Fraction = F64 where 0.0 <= it <= 1.0
pub type ExampleCount = F64 where 0.0 <= it <= F64.max_value()

// With `pooled`, every class has the same spread, which is linear discriminant analysis. With
// `borrow`, each class adds that many examples' worth of the pooled spread to its own, so a small
// class leans on it more than a large one. Borrowing 0 is quadratic discriminant analysis.
pub type Sharing = pooled | borrow(ExampleCount)

// `shrinkage` is how far each spread then moves toward the pooled variances, with no correlations.
pub data Blend { sharing: Sharing, shrinkage: Fraction = 0.0 }

// Returns the fraction of a class's spread that's the pooled one. Gaps raise it, since they're
// partly filled from the pooled spread too.
pub fn shared_fraction(blend: Blend, group: Group) -> F64 {
  blend.sharing_for(group).fraction(group.worth() - 1.0)
}

// A class borrows whatever was asked, unless it's too small to span the measurements with one
// example left out. Nothing can vouch for its own spread then, so it borrows enough to span them.
// With gaps, it's as small as the number of its examples that have its scarcest measurement.
fn Blend.sharing_for(self, group: Group) -> Sharing {
  spanning = group.center.size + 1
  scarcest = group.counts.min() else group.size
  match @sharing {
    :borrow(count) if scarcest <= spanning => :borrow(max(count, F64(spanning)))
    else => @sharing
  }
}

fn Sharing.fraction(self, own_freedom: F64) -> F64 {
  match self {
    :pooled => 1.0
    :borrow(_) if own_freedom == 0.0 => 1.0
    :borrow(count) => count / (count + own_freedom)
  }
}

// Returns the centers and scatters that allow for a sample's gaps, if its groups share like this.
// Shrinkage comes afterward, as it would hide what an example's other variables say about its gaps.
pub fn completed(sharing: Sharing, sample: Sample) -> Sample {
  blend = Blend { sharing }
  shares = sample.groups.map(group => blend.sharing_for(group).fraction(F64(group.freedom())))
  completion.completed(sample, shares)
}

pub fn covariance(blend: Blend, group: Group, sample: Sample) -> Symmetric {
  blend.weights(group, sample, left_out: 0).covariance(group, sample)
}

// What multiplies a group's scatter, the sum of all the groups' scatters, and the pooled variances.
type Weights { own: F64, all: F64, variances: F64 }

// Returns the weights for scatters that lack `left_out` of the group's examples, and `elsewhere` of
// the other groups'.
fn Blend.weights(self, group: Group, sample: Sample, left_out: Int, elsewhere: Int = 0) -> Weights {
  own_freedom = group.freedom() - left_out
  shared = @sharing_for(group).fraction(F64(own_freedom))
  unshrunk = 1.0 - @shrinkage
  Weights {
    own: if own_freedom == 0 { 0.0 } else { unshrunk * (1.0 - shared) / F64(own_freedom) },
    all: unshrunk * shared / F64(sample.freedom() - left_out - elsewhere),
    variances: @shrinkage,
  }
}

fn Weights.covariance(self, group: Group, sample: Sample) -> Symmetric {
  of_pooled = @all * F64(sample.freedom())
  Symmetric.filled_by(sample.dimensions(), (a, b) => {
    weight = if a == b { of_pooled + @variances } else { of_pooled }
    @own * group.scatter.at(a, b) + weight * sample.pooled.at(a, b)
  })
}

// A blend has to save more mistakes than this to replace the one that the likelihood chose.
const least_saving = 1.0

// One odd value can outweigh all the others in a likelihood, which then picks whatever blend makes
// that value least surprising. So where there is one, the choice is checked by how the candidates
// sort left-out examples, since none of those can count for more than one mistake.
pub fn choose(candidates: [Blend], sample: Sample) -> Blend {
  require not candidates.is_empty()

  // With one degree of freedom, leaving an example out would leave no spread to test.
  if candidates.size == 1 or sample.freedom() == 1 { return candidates[0] }

  samples = Samples.for_each(candidates, sample)
  usual = by_likelihood(candidates, samples)
  if not sample.has_odd_value() { return usual }

  to_beat = least_saving - left_out_mistakes(usual, samples.of(usual))
  if not ties.beats(0.0, to_beat, sample.size) { return usual }

  scores = parallel.map(candidates, blend => -left_out_mistakes(blend, samples.of(blend)))
  best = ties.first_best(scores, sample.size)
  if ties.beats(scores[best], to_beat, sample.size) { candidates[best] } else { usual }
}

// Returns the candidate that best predicts left-out examples, unless the best of the pooled ones
// sorts the examples clearly better. Likelihood rewards a class for being flat in a measurement, as
// with a count that's nearly always 0, though the class then takes any specimen with that value.
fn by_likelihood(candidates: [Blend], samples: Samples) -> Blend {
  best = likeliest(candidates, samples)
  pooled = candidates.filter(blend => blend.sharing is :pooled)
  if best.sharing is :pooled or pooled.is_empty() { return best }

  rival = likeliest(pooled, samples)
  if sorts_clearly_better(rival, best, samples) { rival } else { best }
}

// The sample that each candidate would be applied to. With gaps, that depends on its sharing.
type Samples { given: read Sample, sharings: List<Sharing>, completed: List<Sample> }

fn Samples.for_each(candidates: [Blend], sample: Sample) -> Samples {
  if not sample.has_gaps() {
    return Samples { given: sample, sharings: [], completed: [] }
  }

  var sharings = List<Sharing>()
  for blend in candidates { sharings.push_unique(blend.sharing) }
  Samples {
    given: sample,
    completed: parallel.map(sharings, sharing => completed(sharing, sample)),
    sharings,
  }
}

fn Samples.of(self, blend: Blend) -> read Sample {
  if @sharings.find(blend.sharing) is some(at) { @completed[at] } else { @given }
}

// A tie goes to the earlier candidate.
fn likeliest(candidates: [Blend], samples: Samples) -> Blend {
  require not candidates.is_empty()

  if candidates.size == 1 { return candidates[0] }

  scores = candidates.map(blend => left_out_score(blend, samples.of(blend)))
  candidates[ties.first_best(scores, samples.given.size)]
}

// This is McNemar's test, at two standard errors. No example is left out for it, which flatters the
// blend that shares less.
fn sorts_clearly_better(blend: Blend, other: Blend, samples: Samples) -> Bool {
  (right, other_right) =
    (sorted_rightly(blend, samples.of(blend)), sorted_rightly(other, samples.of(other)))
  var wins = 0, losses = 0
  for at, is_right in right {
    if is_right and not other_right[at] { wins += 1 }
    if other_right[at] and not is_right { losses += 1 }
  }

  F64(wins - losses) > 2.0 * F64(wins + losses).sqrt()
}

// Says of each example whether its own class is its likeliest, with the classes' sizes as priors.
fn sorted_rightly(blend: Blend, sample: Sample) -> List<Bool> {
  whole = sample.groups.map(group => {
    Density.new(group.center, covariance(blend, group, sample), F64(group.size).ln())
  })

  var answers = List<Bool>()
  for class, group in sample.groups {
    for pattern in group.patterns.value {
      answers += if pattern.taken.size == sample.dimensions() {
        sorted_into(class, whole, pattern.points)
      } else {
        sorted_into(class, whole.map(each => each.restricted_to(pattern.taken)), pattern.points)
      }
    }
  }

  answers
}

fn sorted_into(class: Int, classes: [Density], points: [List<F64>]) -> List<Bool> {
  points.map(point => ties.first_best(classes.map(each => each.log_score(point)), 1) == class)
}

// Adds up the log density of each example in its class, when the class's center and covariances are
// estimated without it. Only the variances that shrinkage moves toward stay as they are. Constants
// are left out, and so is an example that has no classmates to predict it.
fn left_out_score(blend: Blend, sample: Sample) -> F64 {
  var score = 0.0
  for group in sample.groups {
    if group.freedom() > 0 { score += left_out_score_of_group(blend, group, sample) }
  }

  score
}

// Removing a point takes a multiple of its offset's outer product from the covariance. So one
// factor serves every point, by the matrix determinant lemma and the Sherman-Morrison formula.
fn left_out_score_of_group(blend: Blend, group: Group, sample: Sample) -> F64 {
  weights = blend.weights(group, sample, left_out: 1)
  whole = weights.covariance(group, sample)

  // The center moves away from a point that's removed, which stretches its offset by this much.
  stretch = F64(group.size) / F64(group.freedom())
  influence = blend.influence(weights, group, sample)
  var deviance = 0.0
  for pattern in group.patterns.value {
    factor = Cholesky.of_part(whole, pattern.taken)
    center = pattern.taken.map(at => group.center[at])
    deviance += F64(pattern.points.size) * factor.log_determinant()
    for point in pattern.points {
      square = factor.squared_distance(point, center)
      determinant_ratio = 1.0 - (weights.own + weights.all) * stretch * square

      // Without this point, the class would have no spread at all in the point's direction.
      if determinant_ratio <= 0.0 { return -F64.infinity() }
      ratio = if influence == 1.0 { determinant_ratio } else { determinant_ratio.pow(influence) }
      deviance += ratio.ln() + stretch * stretch * square / ratio
    }
  }

  -deviance / 2.0
}

// Returns how many times as far an example moves a covariance as it would with no gaps, since it
// also helps to fill the other examples' gaps. Without this, gaps would flatter the freest blend.
fn Blend.influence(self, weights: Weights, group: Group, sample: Sample) -> F64 {
  if not sample.has_gaps() or @shrinkage == 1.0 { return 1.0 }

  shared = @sharing_for(group).fraction(F64(group.freedom()))

  // An entry of a covariance takes two variables, hence the squares.
  in_group = 1.0 / ((1.0 - shared) * (group.worth() / F64(group.size)).powi(2) + shared)
  in_all = (F64(sample.size) / sample.worth()).powi(2)
  in_group * (weights.own + weights.all * in_all) / (weights.own + weights.all)
}

// Adds up the squared probability that each example is of some other class, as in Brier's score.
// Examples are left out as in `left_out_score`, and the classes' sizes are the priors.
fn left_out_mistakes(blend: Blend, sample: Sample) -> F64 {
  var mistakes = 0.0
  for own, group in sample.groups {
    if group.freedom() == 0 { continue }

    // By example, and then by class.
    var scores = List.filled(group.size, List.filled(sample.groups.size, 0.0))
    for class in 0..sample.groups.size {
      for at, score in left_out_log_scores(blend, sample, own, class) { scores[at][class] = score }
    }

    for logs in take scores {
      is_lost = logs.has(-F64.infinity())
      mistakes += if is_lost { 1.0 } else { density.normalize_logs(logs)[own].expm1().powi(2) }
    }
  }

  mistakes
}

// If leaving out an example shrinks a determinant by this much, rounding decides what's left.
const least_determinant_ratio = 1e-6

// Returns the logarithm of a class's prior times its density at each example of the group `own`,
// when that example is left out. It's minus infinity where that takes all of some spread away.
fn left_out_log_scores(blend: Blend, sample: Sample, own: Int, class: Int) -> List<F64> {
  (source, group) = (sample.groups[own], sample.groups[class])
  left_out = if class == own { 1 } else { 0 }
  weights = blend.weights(group, sample, left_out, elsewhere: 1 - left_out)
  whole = weights.covariance(group, sample)

  // The covariance loses this multiple of the outer product of the example's offset. Its own
  // class's center also moves away from it.
  stretch = F64(source.size) / F64(source.freedom())
  loss = stretch * (weights.all + F64(left_out) * weights.own)
  reach = if class == own { stretch } else { 1.0 }

  var scores = List<F64>()
  for pattern in source.patterns.value {
    factor = Cholesky.of_part(whole, pattern.taken)
    log_peak = F64(group.size).ln() - factor.log_determinant() / 2.0
    center = pattern.taken.map(at => source.center[at])
    var shift = pattern.taken.map(at => source.center[at] - group.center[at])
    factor.whiten(edit shift)
    for point in pattern.points {
      var offset = matrix.difference(point, center)
      factor.whiten(edit offset)
      away = List.filled_by(offset.size, at => reach * offset[at] + shift[at])
      ratio = 1.0 - loss * math.dot(offset, offset)
      square = math.dot(away, away) + loss * math.dot(away, offset).powi(2) / ratio
      scores.push(
        if ratio < least_determinant_ratio {
          -F64.infinity()
        } else {
          log_peak - (ratio.ln() + square) / 2.0
        }
      )
    }
  }

  scores
}
