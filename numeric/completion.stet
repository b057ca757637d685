// Estimates centers and scatters from examples with gaps, by the EM algorithm of Dempster, Laird
// and Rubin (1977). Each gap is filled with what the example's other variables predict, and the
// scatter is widened by what they can't. That gives new centers and spreads to predict from, until
// they settle.

import math
import parallel
import ./matrix { Cholesky, Symmetric }
import ./regression { Regression }
import ./sample { Group, Sample }

// The estimates have settled when a round moves none by this many standard deviations.
const tolerance = 1e-5

// Only what the examples hardly bear on is still moving by then.
const max_rounds = 1_000

// A leap multiplies rounding errors by the square of its length. So leaps are only for what hasn't
// settled in this many rounds, and for spreads that are well clear of the variance floor.
const plain_rounds = 50
const least_leftover = 1e4 * matrix.variance_floor

// The longest leap is 2 to this power.
const max_leap_power = 12

// `shares` has the fraction of each group's spread that's the pooled one.
pub fn completed(sample: Sample, shares: [F64]) -> Sample { settle(sample, shares).sample }

// Completes a sample of several groups with one spread, and says how unsure gaps leave the centers.
pub fn for_comparing(sample: Sample) -> Sample {
  round = settle(sample, List.filled(sample.groups.size, 1.0))
  extras = List.filled_by(sample.groups.size, at => {
    extra_spread(round.guesses[at].spread, round.unseen[at], sample.groups[at].size)
  })

  var result = copy round.sample
  result.widen_center_spread(extras)
  result
}

// With U as the unseen scatter of an average example, a center's covariance is that of whole
// examples whose spread is wider by U + U (spread - U)^-1 U. That's the inverse of its Fisher
// information.
fn extra_spread(spread: Symmetric, unseen: Symmetric, count: Size) -> Symmetric {
  size = spread.size()
  factor =
    Cholesky.of(Symmetric.filled_by(size, (a, b) => spread.at(a, b) - unseen.at(a, b) / F64(count)))
  whitened = List.filled_by(size, a => {
    var row = List.filled_by(size, b => unseen.at(a, b) / F64(count))
    factor.whiten(edit row)
    row
  })

  Symmetric.filled_by(
    size,
    (a, b) => unseen.at(a, b) / F64(count) + math.dot(whitened[a], whitened[b]),
  )
}

// Does the job of `for_comparing` as if no variable said anything about another's gaps. That's for
// more variables than the examples can relate, where it's also far quicker.
pub fn for_screening(sample: Sample) -> Sample {
  (size, variances) = (sample.dimensions(), pooled_variances(sample))
  var result = Sample.new(sample.groups.map(group => {
    var scatter = copy group.scatter
    for at, count in group.counts {
      scatter.set(
        at,
        at,
        F64(count - 1) * own_variance(group, at) + F64(group.size - count) * variances[at],
      )
    }

    group.estimated_as(group.center, scatter)
  }))

  result.widen_center_spread(sample.groups.map(group => Symmetric.filled_by(size, (a, b) => {
    if a == b {
      variances[a] * (F64(group.size) / F64(group.counts[a]) - 1.0)
    } else {
      0.0
    }
  })))

  result
}

// What one group's gaps are predicted from.
type Guess {
  center: List<F64>,
  spread: Symmetric,
  // For each variable, the variance that all the others leave unexplained.
  leftovers: List<F64>,
}

fn Guess.new(take center: List<F64>, take spread: Symmetric) -> Guess {
  factor = Cholesky.of(spread)
  Guess {
    leftovers: List.filled_by(center.size, at => 1.0 / factor.inverse_diagonal(at)),
    center,
    spread,
  }
}

// `unseen` has the part of each group's scatter that stands for what its gaps may have been.
type Round { guesses: List<Guess>, sample: Sample, unseen: List<Symmetric> }

fn settle(sample: Sample, shares: [F64]) -> Round {
  variances = pooled_variances(sample)
  var guesses =
    List.filled_by(shares.size, at => first_guess(sample.groups[at], shares[at], variances))
  in_any = never_together(sample.groups)
  strangers = List.filled_by(shares.size, at => {
    if shares[at] == 0.0 { never_together(sample.groups[at..at + 1]) } else { in_any }
  })

  var trail = List<List<Guess>>(), rounds = 0
  loop {
    round = Round.of(sample, guesses)
    next = List.filled_by(shares.size, at => {
      guesses[at].improved(round.sample.groups[at], round.sample, shares[at], strangers[at])
    })

    rounds += 1
    if rounds == max_rounds or every at, guess in guesses { guess.is_near(next[at]) } {
      return round
    }

    if rounds >= plain_rounds { trail.push(next) }
    guesses = if trail.size == 3 { leap(trail[0], trail[1], trail[2]) } else { next }
    if trail.size == 3 { trail.clear() }
  }
}

// Where a variable is mostly gaps, each round goes only a little of the way. This follows the curve
// through three rounds' guesses, by the SQUAREM method of Varadhan and Roland (2008).
fn leap(first: [Guess], second: [Guess], third: [Guess]) -> List<Guess> {
  var step = 0.0, bend = 0.0
  for at, last in third {
    (a, b, c) = (first[at].in_units_of(last), second[at].in_units_of(last), last.in_units_of(last))
    for entry in 0..a.size {
      step += (b[entry] - a[entry]).powi(2)
      bend += (c[entry] - 2.0 * b[entry] + a[entry]).powi(2)
    }
  }

  // Only a few lengths are tried, so that rounding errors don't steer the path. They aren't whole,
  // as the best length for a few examples often is.
  for power in reverse 1..=max_leap_power {
    length = (0.987).ldexp(power)
    if length * length * bend > step { continue }
    leaped = List.filled_by(third.size, at => Guess.along(first[at], second[at], third[at], length))
    if every at, guess in leaped { guess.is_safe_after(third[at]) } { return leaped }
  }

  copy third
}

fn Guess.in_units_of(self, other: Guess) -> List<F64> {
  deviations = List.filled_by(@center.size, at => other.spread.deviation(at))
  var entries = List<F64>()
  for a, deviation in deviations {
    entries.push((@center[a] - other.center[a]) / deviation)
    for b in 0..=a { entries.push(@spread.at(a, b) / (deviation * deviations[b])) }
  }

  entries
}

fn Guess.along(first: Guess, second: Guess, third: Guess, length: F64) -> Guess {
  size = first.center.size
  Guess.new(
    List.filled_by(
      size,
      at => on_curve(first.center[at], second.center[at], third.center[at], length),
    ),
    Symmetric.filled_by(
      size,
      (a, b) => on_curve(
        first.spread.at(a, b),
        second.spread.at(a, b),
        third.spread.at(a, b),
        length,
      ),
    ),
  )
}

fn on_curve(first: F64, second: F64, third: F64, length: F64) -> F64 {
  first + length * (2.0 * (second - first) + length * ((third - second) - (second - first)))
}

// A leap could overshoot to a matrix that's no covariance. Its factor would then be flat.
fn Guess.is_safe_after(self, last: Guess) -> Bool {
  every at, leftover in @leftovers {
    0.5 < leftover / last.leftovers[at] < 2.0
      and leftover > least_leftover * max(@spread.at(at, at), 1.0)
  }
}

// Returns each variable's variance within the groups, among the values that were taken.
fn pooled_variances(sample: Sample) -> List<F64> {
  List.filled_by(sample.dimensions(), at => {
    math.sum_of(sample.groups, group => F64(group.counts[at] - 1) * own_variance(group, at))
      / F64(sample.freedom_in(at))
  })
}

fn own_variance(group: Group, variable: Int) -> F64 {
  if group.counts[variable] == 1 { return 0.0 }
  group.scatter.at(variable, variable) / F64(group.freedom())
}

fn first_guess(group: Group, share: F64, pooled_variances: [F64]) -> Guess {
  Guess.new(group.center, Symmetric.filled_by(group.center.size, (a, b) => {
    if a != b { return 0.0 }

    // The fewer values a group has, the more the examples' worth that it borrows counts for.
    (borrowed, own) = (share * F64(group.freedom()), (1.0 - share) * F64(group.counts[a] - 1))
    weight = if own == 0.0 { 1.0 } else { borrowed / (borrowed + own) }
    (1.0 - weight) * own_variance(group, a) + weight * pooled_variances[a]
  }))
}

// Returns, for each variable, those that no example has together with it.
fn never_together(groups: [Group]) -> List<List<Int>> {
  size = groups[0].center.size
  var strangers = List.filled(size, List.filled_by(size, at => at))
  for group in groups {
    for pattern in group.patterns.value {
      for variable in pattern.taken { strangers[variable].retain(at => not pattern.taken.has(at)) }
    }
  }

  strangers
}

fn Round.of(sample: Sample, guesses: [Guess]) -> Round {
  fillings = parallel.filled_by(guesses.size, at => guesses[at].fill(sample.groups[at]))
  Round {
    sample: Sample.new(fillings.map(((group, _)) => group)),
    guesses: copy guesses,
    unseen: fillings.map(((_, unseen)) => unseen),
  }
}

// Returns the group with the center and scatter that its points are expected to have once they're
// whole, and the unseen part of that scatter.
fn Guess.fill(self, group: Group) -> (Group, Symmetric) {
  size = @center.size
  var points = List<List<F64>>(), unseen = Symmetric.filled_by(size, (_, _) => 0.0)
  for pattern in group.patterns.value {
    regression = Regression.on(pattern.taken, @spread)
    for point in pattern.points { points.push(regression.fill(point, @center)) }
    regression.add_unexplained(edit unseen, F64(pattern.points.size), @spread)
  }

  filled = Group.new(points)
  scatter = Symmetric.filled_by(size, (a, b) => filled.scatter.at(a, b) + unseen.at(a, b))
  (group.estimated_as(filled.center, scatter), unseen)
}

// A regression on many variables fits a few examples by chance, and would leave their gaps too
// little variance. So correlations are weakened by adding to each variance what the others leave
// unexplained, once for each variable, and dividing by the degrees of freedom. This is the prior of
// Huang and Wand (2013). Unlike a plain ridge, it leaves a close relation close.
fn Guess.improved(self, group: Group, sample: Sample, share: F64, strangers: [List<Int>]) -> Guess {
  size = sample.dimensions()
  own = if share == 1.0 { 0.0 } else { (1.0 - share) / F64(group.freedom()) }
  freedom = if share == 1.0 { F64(sample.freedom()) } else { min(1.0 / own, F64(sample.freedom())) }
  blended = Symmetric.filled_by(
    size,
    (a, b) => own * group.scatter.at(a, b) + share * sample.pooled.at(a, b),
  )
  weights = List.filled_by(size, at => {
    variance = blended.deviation(at).powi(2)
    (variance / (variance + @leftovers[at] * F64(size - 1) / freedom)).sqrt()
  })

  var spread = Symmetric.filled_by(size, (a, b) => {
    if a == b { blended.at(a, a) } else { weights[a] * weights[b] * blended.at(a, b) }
  })

  for variable, others in strangers {
    if not others.is_empty() { unlink(edit spread, variable, others) }
  }

  Guess.new(group.center, spread)
}

// Makes a variable related to its strangers only through the rest.
fn unlink(edit spread: Symmetric, variable: Int, strangers: [Int]) {
  rest =
    List.filled_by(spread.size(), at => at).filter(at => at != variable and not strangers.has(at))
  regression = Regression.on(rest, spread)
  for stranger in strangers {
    spread.set(variable, stranger, regression.explained(variable, stranger))
  }
}

fn Guess.is_near(self, other: Guess) -> Bool {
  (own, others) = (@in_units_of(self), other.in_units_of(self))

  // A close relation hardly shows in the entries, and its leftovers have fewer exact digits.
  (every at, entry in own { entry.is_near(others[at], tolerance) })
    and every at, leftover in @leftovers {
      (leftover / other.leftovers[at]).is_near(1.0, 100.0 * tolerance)
    }
}
