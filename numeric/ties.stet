// Compares numbers so that rounding doesn't settle a tie. Otherwise a change of units could change
// which of two equally good choices is made.

// The share of a number that's put down to rounding. For a score, which is a logarithm, it's that
// much for each example.
const margin = 1e-9

// Returns a number that isn't negative, less all that rounding could have added to it.
pub fn less_rounding(value: F64) -> F64 { value * (1.0 - margin) }

pub fn is_clearly_above(value: F64, other: F64) -> Bool { less_rounding(value) > other }

// Says whether a share of some whole is within rounding of none.
pub fn is_negligible(share: F64) -> Bool { share <= margin }

// Whether numbers only tie if they're equal, or also if they're within rounding of each other.
pub type Precision = exact | near

pub fn Precision.is_above(self, value: F64, other: F64) -> Bool {
  match self {
    :exact => value > other
    :near => is_clearly_above(value, other)
  }
}

// Where examples lie in a plane, a score rests on the variance floor, and has only about four exact
// decimals. This covers that, and is still far too small to count as evidence for a choice.
const least_evidence = 0.01

pub fn beats(score: F64, other: F64, example_count: Int) -> Bool {
  score > other + least_evidence + margin * F64(example_count)
}

// Returns the position of the first score that no other beats.
pub fn first_best(scores: [F64], example_count: Int) -> Int {
  require not scores.is_empty()

  best = scores.max() else panic("there's a score")
  scores.find_where(score => not beats(best, score, example_count)) else panic("one is the best")
}

// Takes the scores of one example, and returns them less the best. Those that tie come out equal.
pub fn level(scores: [F64]) -> List<F64> {
  require not scores.is_empty()

  var leveled = scores.map(score => {
    scores.first_where(other => score - margin <= other <= score + margin)
      else panic("a score ties with itself")
  })

  best = leveled.max() else panic("there's a score")
  for edit score in leveled { score -= best }
  leveled
}
