// The F distribution, which the ratio of two independent estimates of one variance follows.

// Returns the value that `probability` of the distribution lies below. `above` and `below` are the
// degrees of freedom of the two estimates, and needn't be whole.
pub fn quantile(probability: F64, above: F64, below: F64) -> F64 {
  require 0.0 < probability < 1.0 and above > 0.0 and below > 0.0

  // This works from the smaller tail, whose digits would be lost if it were taken from 1.
  log_odds = if probability < 0.5 {
    Beta.new(above / 2.0, below / 2.0).quantile(probability)
  } else {
    -Beta.new(below / 2.0, above / 2.0).quantile(1.0 - probability)
  }

  log_odds.exp() * below / above
}

// The distribution of ln(x / (1 - x)), where x follows a beta distribution. That's the logarithm of
// an F ratio, apart from a constant.
type Beta { a: F64, b: F64, log_area: F64 }

fn Beta.new(a: F64, b: F64) -> Beta {
  Beta { a, b, log_area: a.ln_gamma() + b.ln_gamma() - (a + b).ln_gamma() }
}

// This is Newton's method on the logarithm of the lower tail. That's concave, so every step after
// the first climbs toward the answer without passing it.
fn Beta.quantile(self, probability: F64) -> F64 {
  mode = (@a / @b).ln()
  var log_odds = mode + @step(mode, probability)
  loop {
    step = @step(log_odds, probability)
    log_odds += step
    if step < 1e-10 { return log_odds }
  }
}

fn Beta.step(self, log_odds: F64, probability: F64) -> F64 {
  (log_x, log_rest) = (log_probability(log_odds), log_probability(-log_odds))
  log_density = @a * log_x + @b * log_rest - @log_area
  log_tail = if log_x.exp() < (@a + 1.0) / (@a + @b + 2.0) {
    log_density + tail_over_density(@a, @b, log_x.exp()).ln()
  } else {
    (-log_density.exp() * tail_over_density(@b, @a, log_rest.exp())).log1p()
  }

  (probability.ln() - log_tail) * (log_tail - log_density).exp()
}

// Returns ln(x), in a form that can't overflow.
fn log_probability(log_odds: F64) -> F64 { min(log_odds, 0.0) - (-log_odds.abs()).exp().log1p() }

// Evaluates the continued fraction of the incomplete beta function (DLMF 8.17.22) by Lentz's
// method. It converges quickly for an x below (a + 1) / (a + b + 2).
fn tail_over_density(a: F64, b: F64, x: F64) -> F64 {
  var value = 1.0, upper = 1.0, lower = 0.0, depth = 1
  loop {
    (m, is_odd) = (F64(depth / 2), depth % 2 == 1)
    factor = if is_odd { -(a + m) * (a + b + m) } else { m * (b - m) }
    term = factor * x / ((a + F64(depth - 1)) * (a + F64(depth)))
    upper = 1.0 + term / upper
    lower = 1.0 / (1.0 + term * lower)
    value *= upper * lower

    // An even term can be tiny long before the odd ones are.
    if is_odd and (upper * lower).is_near(1.0, 1e-14) { return 1.0 / (a * value) }
    depth += 1
  }
}
