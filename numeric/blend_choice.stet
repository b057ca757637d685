// Chooses a blend in up to three steps, each of which can overrule the one before.
//
// 1. The likeliest blend is the one that best predicts examples that are left out one at a time, as
//    in Hoffbeck and Landgrebe (1996).
// 2. The likeliest of the pooled blends replaces it, if that sorts the examples clearly better.
// 3. Where a value is odd, the blend that best sorts left-out examples replaces that, if it saves
//    more than one mistake.

import parallel
import ./blending { Blend, Sharing, completed, covariance }
import ./density { Density }
import ./left_out
import ./sample { Sample }
import ./ties

// A blend has to save more mistakes than this to replace the one that the likelihood chose.
const least_saving = 1.0

// One odd value can outweigh all the others in a likelihood, which then picks whatever blend makes
// that value least surprising. So where there is one, the choice is checked by how the candidates
// sort left-out examples, since none of those can count for more than one mistake.
pub fn choose(candidates: [Blend], sample: Sample) -> Blend {
  require not candidates.is_empty()

  // With one degree of freedom, leaving an example out would leave no spread to test.
  if candidates.size == 1 or sample.freedom() == 1 { return candidates[0] }

  samples = Samples.for_each(candidates, sample)
  usual = by_likelihood(candidates, samples)
  if not sample.has_odd_value() { return usual }

  to_beat = least_saving - left_out.mistakes(usual, samples.of(usual))
  if not ties.beats(0.0, to_beat, sample.size) { return usual }

  scores = parallel.map(candidates, blend => -left_out.mistakes(blend, samples.of(blend)))
  best = ties.first_best(scores, sample.size)
  if ties.beats(scores[best], to_beat, sample.size) { candidates[best] } else { usual }
}

// Returns the candidate that best predicts left-out examples, unless the best of the pooled ones
// sorts the examples clearly better. Likelihood rewards a class for being flat in a measurement, as
// with a count that's nearly always 0, though the class then takes any specimen with that value.
fn by_likelihood(candidates: [Blend], samples: Samples) -> Blend {
  best = likeliest(candidates, samples)
  pooled = candidates.filter(blend => blend.sharing is :pooled)
  if best.sharing is :pooled or pooled.is_empty() { return best }

  rival = likeliest(pooled, samples)
  if sorts_clearly_better(rival, best, samples) { rival } else { best }
}

// The sample that each candidate would be applied to. With gaps, that depends on its sharing.
type Samples { given: read Sample, sharings: List<Sharing>, completed: List<Sample> }

fn Samples.for_each(candidates: [Blend], sample: Sample) -> Samples {
  if not sample.has_gaps() {
    return Samples { given: sample, sharings: [], completed: [] }
  }

  var sharings = List<Sharing>()
  for blend in candidates { sharings.push_unique(blend.sharing) }
  Samples {
    given: sample,
    completed: parallel.map(sharings, sharing => completed(sharing, sample)),
    sharings,
  }
}

fn Samples.of(self, blend: Blend) -> read Sample {
  if @sharings.find(blend.sharing) is some(at) { @completed[at] } else { @given }
}

// A tie goes to the earlier candidate.
fn likeliest(candidates: [Blend], samples: Samples) -> Blend {
  require not candidates.is_empty()

  if candidates.size == 1 { return candidates[0] }

  scores = candidates.map(blend => left_out.log_likelihood(blend, samples.of(blend)))
  candidates[ties.first_best(scores, samples.given.size)]
}

// This is McNemar's test, at two standard errors. No example is left out for it, which flatters the
// blend that shares less.
fn sorts_clearly_better(blend: Blend, other: Blend, samples: Samples) -> Bool {
  (right, other_right) =
    (sorted_rightly(blend, samples.of(blend)), sorted_rightly(other, samples.of(other)))
  var wins = 0, losses = 0
  for at, is_right in right {
    if is_right and not other_right[at] { wins += 1 }
    if other_right[at] and not is_right { losses += 1 }
  }

  F64(wins - losses) > 2.0 * F64(wins + losses).sqrt()
}

// Says of each example whether its own class is its likeliest, with the classes' sizes as priors.
fn sorted_rightly(blend: Blend, sample: Sample) -> List<Bool> {
  whole = sample.groups.map(group => {
    Density.new(group.center, covariance(blend, group, sample), F64(group.size).ln())
  })

  var answers = List<Bool>()
  for class, group in sample.groups {
    for pattern in group.patterns.value {
      answers += if pattern.taken.size == sample.dimensions() {
        sorted_into(class, whole, pattern.points)
      } else {
        sorted_into(class, whole.map(each => each.restricted_to(pattern.taken)), pattern.points)
      }
    }
  }

  answers
}

fn sorted_into(class: Int, classes: [Density], points: [List<F64>]) -> List<Bool> {
  points.map(point => ties.first_best(classes.map(each => each.log_score(point)), 1) == class)
}
