// A normal class in standard units, and the probabilities that several of them give a point.

import math
import ./matrix { Cholesky, Symmetric }
import ./regression { Regression }
import ./ties

pub type Density {
  pub readonly center: List<F64>,
  pub readonly covariance: Symmetric,
  spread: Cholesky,
  log_prior: F64,
  // The logarithm of the density at the center, apart from a constant.
  log_peak: F64,
}

pub fn Density.new(take center: List<F64>, take covariance: Symmetric, log_prior: F64) -> Density {
  spread = Cholesky.of(covariance)
  Density { center, covariance, log_prior, log_peak: -spread.log_determinant() / 2.0, spread }
}

pub fn Density.prior(self) -> F64 { @log_prior.exp() }

// Strikes every other variable out of the center and the spread.
pub fn Density.restricted_to(self, taken: [Int]) -> Density {
  Density.new(taken.map(at => @center[at]), @covariance.restricted_to(taken), @log_prior)
}

pub fn Density.squared_distance(self, point: [F64]) -> F64 {
  @spread.squared_distance(point, @center)
}

// Returns the logarithm of the prior times the density at a point, apart from a constant.
pub fn Density.log_score(self, point: [F64]) -> F64 {
  @log_prior + @log_peak - @squared_distance(point) / 2.0
}

// Applies Bayes' rule to the squared distances from the classes.
pub fn probabilities(classes: [Density], point: [F64], squares: [F64]) -> List<F64> {
  claim result.size == classes.size

  // Distances that all overflow can't be compared, so they leave the priors as they were.
  if squares.all(square => not square.is_finite()) { return classes.map(class => class.prior()) }

  var logs = excesses_over_nearest(classes, point, squares)
  for at, class in classes { logs[at] = class.log_peak - logs[at] / 2.0 }

  // Otherwise rounding, and so the units, would pick the label of a specimen between two classes.
  logs = ties.level(logs)
  for at, class in classes { logs[at] += class.log_prior }
  normalize_logs(logs).map(log => log.exp())
}

// Returns the whole point that has these taken values. Each gap gets what every class predicts for
// it, averaged by the classes' probabilities.
pub fn expected_point(classes: [Density], taken: [Int], values: [F64]) -> List<F64> {
  narrowed = classes.map(class => class.restricted_to(taken))
  weights = probabilities(narrowed, values, narrowed.map(class => class.squared_distance(values)))
  var point = List.filled(classes[0].center.size, 0.0)
  for at, class in classes {
    // A class that's ruled out has no say, even if its prediction would overflow.
    if weights[at] == 0.0 { continue }
    predicted = Regression.on(copy taken, class.covariance).fill(values, class.center)
    for variable, value in predicted { point[variable] += weights[at] * value }
  }

  for at, variable in taken { point[variable] = values[at] }
  point
}

// Below this, the rounding errors in a squared distance are too small to show in a probability.
const far_square = 1e4

// Returns how much each squared distance exceeds the least. Far from classes that have the same
// spread, the squares differ only in digits that rounding has lost, so they can't be subtracted.
fn excesses_over_nearest(classes: [Density], point: [F64], squares: [F64]) -> List<F64> {
  nearest_at = squares.find_min_by(square => square) else panic("a model has a class")
  nearest = classes[nearest_at]
  least = squares[nearest_at]
  List.filled_by(classes.size, at => {
    class = classes[at]
    if least > far_square and class.spread == nearest.spread {
      class.spread.squared_distance_excess(point, class.center, nearest.center)
    } else {
      squares[at] - least
    }
  })
}

// Turns the logarithms of weights into those of probabilities. One of them has to be finite.
pub fn normalize_logs(take logs: List<F64>) -> List<F64> {
  highest = logs.max() else panic("a model has a class")
  log_total = math.sum_of(logs, log => (log - highest).exp()).ln()
  for edit log in logs { log = (log - highest) - log_total }
  logs
}
