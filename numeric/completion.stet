// Estimates centers and scatters from examples with gaps, by the EM algorithm of Dempster, Laird
// and Rubin (1977). Each gap is filled with what the example's other variables predict, and the
// scatter is widened by what they can't. That gives new centers and spreads to predict from, until
// they settle.

import math
import parallel
import ./matrix { Cholesky, Symmetric }
import ./regression { Regression }
import ./sample { Group, Sample }

// The estimates have settled when a round moves none by this many standard deviations.
const tolerance = 1e-5

// Only what the examples hardly bear on is still moving by then.
const max_rounds = 1_000

// `shares` has the fraction of each group's spread that's the pooled one.
pub fn completed(sample: Sample, shares: [F64]) -> Sample { settle(sample, shares).sample }

// Completes a sample of several groups with one spread, and says how unsure gaps leave the centers.
pub fn for_comparing(sample: Sample) -> Sample {
  round = settle(sample, List.filled(sample.groups.size, 1.0))
  extras = List.filled_by(sample.groups.size, at => {
    extra_spread(round.guesses[at].spread, round.unseen[at], sample.groups[at].size)
  })

  var result = copy round.sample
  result.widen_center_spread(extras)
  result
}

// With U as the unseen scatter of an average example, a center's covariance is that of whole
// examples whose spread is wider by U + U (spread - U)^-1 U. That's the inverse of its Fisher
// information.
fn extra_spread(spread: Symmetric, unseen: Symmetric, count: Size) -> Symmetric {
  size = spread.size()
  factor =
    Cholesky.of(Symmetric.filled_by(size, (a, b) => spread.at(a, b) - unseen.at(a, b) / F64(count)))
  whitened = List.filled_by(size, a => {
    var row = List.filled_by(size, b => unseen.at(a, b) / F64(count))
    factor.whiten(edit row)
    row
  })

  Symmetric.filled_by(
    size,
    (a, b) => unseen.at(a, b) / F64(count) + math.dot(whitened[a], whitened[b]),
  )
}

// Does the job of `for_comparing` as if no variable said anything about another's gaps. That's for
// more variables than the examples can relate, where it's also far quicker.
pub fn for_screening(sample: Sample) -> Sample {
  (size, variances) = (sample.dimensions(), pooled_variances(sample))
  var result = Sample.new(sample.groups.map(group => {
    var scatter = copy group.scatter
    for at, count in group.counts {
      scatter.set(
        at,
        at,
        F64(count - 1) * own_variance(group, at) + F64(group.size - count) * variances[at],
      )
    }

    group.estimated_as(group.center, scatter)
  }))

  result.widen_center_spread(sample.groups.map(group => Symmetric.filled_by(size, (a, b) => {
    if a == b {
      variances[a] * (F64(group.size) / F64(group.counts[a]) - 1.0)
    } else {
      0.0
    }
  })))

  result
}

// What one group's gaps are predicted from.
type Guess {
  center: List<F64>,
  spread: Symmetric,
  // For each variable, the variance that all the others leave unexplained.
  leftovers: List<F64>,
}

fn Guess.new(take center: List<F64>, take spread: Symmetric) -> Guess {
  factor = Cholesky.of(spread)
  Guess {
    leftovers: List.filled_by(center.size, at => 1.0 / factor.inverse_diagonal(at)),
    center,
    spread,
  }
}

// `unseen` has the part of each group's scatter that stands for what its gaps may have been.
type Round { guesses: List<Guess>, sample: Sample, unseen: List<Symmetric> }

fn settle(sample: Sample, shares: [F64]) -> Round {
  variances = pooled_variances(sample)
  var guesses =
    List.filled_by(shares.size, at => first_guess(sample.groups[at], shares[at], variances))
  in_any = never_together(sample.groups)
  strangers = List.filled_by(shares.size, at => {
    if shares[at] == 0.0 { never_together(sample.groups[at..at + 1]) } else { in_any }
  })

  var rounds = 0
  loop {
    round = Round.of(sample, guesses)
    next = List.filled_by(shares.size, at => {
      guesses[at].improved(round.sample.groups[at], round.sample, shares[at], strangers[at])
    })

    rounds += 1
    if rounds == max_rounds or every at, guess in guesses { guess.is_near(next[at]) } {
      return round
    }

    guesses = next
  }
}

// Returns each variable's variance within the groups, among the values that were taken.
fn pooled_variances(sample: Sample) -> List<F64> {
  List.filled_by(sample.dimensions(), at => {
    math.sum_of(sample.groups, group => F64(group.counts[at] - 1) * own_variance(group, at))
      / F64(sample.freedom_in(at))
  })
}

fn own_variance(group: Group, variable: Int) -> F64 {
  if group.counts[variable] == 1 { return 0.0 }
  group.scatter.at(variable, variable) / F64(group.freedom())
}

fn first_guess(group: Group, share: F64, pooled_variances: [F64]) -> Guess {
  Guess.new(group.center, Symmetric.filled_by(group.center.size, (a, b) => {
    if a != b { return 0.0 }

    // The fewer values a group has, the more the examples' worth that it borrows counts for.
    (borrowed, own) = (share * F64(group.freedom()), (1.0 - share) * F64(group.counts[a] - 1))
    weight = if own == 0.0 { 1.0 } else { borrowed / (borrowed + own) }
    (1.0 - weight) * own_variance(group, a) + weight * pooled_variances[a]
  }))
}

// Returns, for each variable, those that no example has together with it.
fn never_together(groups: [Group]) -> List<List<Int>> {
  size = groups[0].center.size
  var strangers = List.filled(size, List.filled_by(size, at => at))
  for group in groups {
    for pattern in group.patterns.value {
      for variable in pattern.taken { strangers[variable].retain(at => not pattern.taken.has(at)) }
    }
  }

  strangers
}

fn Round.of(sample: Sample, guesses: [Guess]) -> Round {
  fillings = parallel.filled_by(guesses.size, at => guesses[at].fill(sample.groups[at]))
  Round {
    sample: Sample.new(fillings.map(((group, _)) => group)),
    guesses: copy guesses,
    unseen: fillings.map(((_, unseen)) => unseen),
  }
}

// Returns the group with the center and scatter that its points are expected to have once they're
// whole, and the unseen part of that scatter.
fn Guess.fill(self, group: Group) -> (Group, Symmetric) {
  size = @center.size
  var points = List<List<F64>>(), unseen = Symmetric.filled_by(size, (_, _) => 0.0)
  for pattern in group.patterns.value {
    regression = Regression.on(pattern.taken, @spread)
    for point in pattern.points { points.push(regression.fill(point, @center)) }
    regression.add_unexplained(edit unseen, F64(pattern.points.size), @spread)
  }

  filled = Group.new(points)
  scatter = Symmetric.filled_by(size, (a, b) => filled.scatter.at(a, b) + unseen.at(a, b))
  (group.estimated_as(filled.center, scatter), unseen)
}

// A regression on many variables fits a few examples by chance, and would leave their gaps too
// little variance. So correlations are weakened by adding to each variance what the others leave
// unexplained, once for each variable, and dividing by the degrees of freedom. This is the prior of
// Huang and Wand (2013). Unlike a plain ridge, it leaves a close relation close.
fn Guess.improved(self, group: Group, sample: Sample, share: F64, strangers: [List<Int>]) -> Guess {
  size = sample.dimensions()
  own = if share == 1.0 { 0.0 } else { (1.0 - share) / F64(group.freedom()) }
  freedom = if share == 1.0 { F64(sample.freedom()) } else { min(1.0 / own, F64(sample.freedom())) }
  blended = Symmetric.filled_by(
    size,
    (a, b) => own * group.scatter.at(a, b) + share * sample.pooled.at(a, b),
  )
  weights = List.filled_by(size, at => {
    variance = blended.deviation(at).powi(2)
    (variance / (variance + @leftovers[at] * F64(size - 1) / freedom)).sqrt()
  })

  var spread = Symmetric.filled_by(size, (a, b) => {
    if a == b { blended.at(a, a) } else { weights[a] * weights[b] * blended.at(a, b) }
  })

  for variable, others in strangers {
    if not others.is_empty() { unlink(edit spread, variable, others) }
  }

  Guess.new(group.center, spread)
}

// Makes a variable related to its strangers only through the rest.
fn unlink(edit spread: Symmetric, variable: Int, strangers: [Int]) {
  rest =
    List.filled_by(spread.size(), at => at).filter(at => at != variable and not strangers.has(at))
  regression = Regression.on(rest, spread)
  for stranger in strangers {
    spread.set(variable, stranger, regression.explained(variable, stranger))
  }
}

fn Guess.is_near(self, other: Guess) -> Bool {
  deviations = List.filled_by(@center.size, at => @spread.deviation(at))
  every a, deviation in deviations {
    @center[a].is_near(other.center[a], tolerance * deviation)
      and (@leftovers[a] / other.leftovers[a]).is_near(1.0, 100.0 * tolerance)
      and every b in 0..=a {
        @spread.at(a, b).is_near(other.spread.at(a, b), tolerance * deviation * deviations[b])
      }
  }
}
