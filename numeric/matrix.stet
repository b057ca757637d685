// Symmetric matrices, and the Cholesky factors that give their determinants and distances.

import math

// Only the lower triangle is stored, so row i has i + 1 entries.
pub type Symmetric { rows: List<List<F64>> }

// Calls `entry` with each row, and each column up to that row.
pub fn Symmetric.filled_by(size: Size, entry: fn(Int, Int) -> F64) -> Symmetric {
  Symmetric {
    rows: List.filled_by(size, row => List.filled_by(row + 1, column => entry(row, column))),
  }
}

pub fn Symmetric.size(self) -> Size { @rows.size }

pub fn Symmetric.at(self, row: Int, column: Int) -> F64 {
  @rows[max(row, column)][min(row, column)]
}

pub fn Symmetric.set(edit self, row: Int, column: Int, value: F64) {
  @rows[max(row, column)][min(row, column)] = value
}

// Returns the entries of a row that are in the given columns.
pub fn Symmetric.entries(self, row: Int, columns: [Int]) -> List<F64> {
  columns.map(column => @at(row, column))
}

// Keeps just the given rows and columns.
pub fn Symmetric.restricted_to(self, kept: [Int]) -> Symmetric {
  Symmetric.filled_by(kept.size, (row, column) => @at(kept[row], kept[column]))
}

// The variance that's added in every direction when a covariance is factored, so that a class that
// doesn't vary in some direction still has distances. Measurements are scaled so that this is well
// above rounding errors, and well below the spread of any class that does vary.
pub const variance_floor = 1e-12

// The widest spread whose rounding errors stay well below the floor. Errors that pass the floor
// grow with each collinear variable, until the factor overflows.
pub const max_deviation = 4.0

// The narrowest spread that the floor widens by no more than 0.005%.
pub const min_deviation = 1e-4

// A spread that's too wide for the usual floor gets a higher one.
fn floor_under(variance: F64) -> F64 {
  variance_floor * max(1.0, variance / (max_deviation * max_deviation))
}

// Returns a variable's standard deviation in a covariance, with the floor added.
pub fn Symmetric.deviation(self, variable: Int) -> F64 {
  variance = @at(variable, variable)
  (variance + floor_under(variance)).sqrt()
}

pub fn Symmetric.correlation(self, a: Int, b: Int) -> F64 {
  if a == b { 1.0 } else { @at(a, b) / (@deviation(a) * @deviation(b)) }
}

// The lower triangular L for which L times its transpose is a covariance, with the floor added.
pub type Cholesky { rows: List<List<F64>> }

pub fn Cholesky.empty() -> Cholesky { Cholesky { rows: [] } }

pub fn Cholesky.of(covariance: Symmetric) -> Cholesky {
  var factor = Cholesky.empty()
  for at, row in covariance.rows { factor.add_variable(row[..at], row[at]) }
  factor
}

// Factors just the given rows and columns, which are in rising order.
pub fn Cholesky.of_part(covariance: Symmetric, kept: [Int]) -> Cholesky {
  if kept.size == covariance.size() { return Cholesky.of(covariance) }
  Cholesky.of(covariance.restricted_to(kept))
}

// Adds a variable, given its covariance with each of those before it.
pub fn Cholesky.add_variable(edit self, covariances: [F64], variance: F64) {
  var row = List<F64>()
  row.reserve(covariances.size + 1)
  row.extend(covariances)
  @whiten(edit row)
  row.push(variance_left(variance, row).sqrt())
  @rows.push(row)
}

// Returns the part of another variable's variance that the factor's variables can't predict.
pub fn Cholesky.unexplained_variance(self, take covariances: List<F64>, variance: F64) -> F64 {
  @whiten(edit covariances)
  variance_left(variance, covariances)
}

fn variance_left(variance: F64, whitened_covariances: [F64]) -> F64 {
  // The difference is only ever negative through rounding.
  max(variance - math.dot(whitened_covariances, whitened_covariances), 0.0) + floor_under(variance)
}

// Returns an entry on the diagonal of the covariance's inverse.
pub fn Cholesky.inverse_diagonal(self, variable: Int) -> F64 {
  // This is a column of the inverse of L, without the zeros above the diagonal.
  var column: List<F64> = [1.0 / @rows[variable][variable]]
  for at in variable + 1..@rows.size {
    column.push(-math.dot(@rows[at][variable..at], column) / @rows[at][at])
  }

  math.dot(column, column)
}

// Multiplies by the inverse of L, which gives coordinates whose spread is 1 in every direction.
pub fn Cholesky.whiten(self, edit vector: [F64]) {
  require vector.size == @rows.size

  for at, row in @rows {
    vector[at] = (vector[at] - math.dot(row[..at], vector[..at])) / row[at]
  }
}

// Returns the weights that measure a vector as `direction` measures its whitened form.
pub fn Cholesky.unwhiten_direction(self, take direction: List<F64>) -> List<F64> {
  for at, row in reverse @rows {
    direction[at] /= row[at]
    for earlier in 0..at { direction[earlier] -= row[earlier] * direction[at] }
  }

  direction
}

// Returns the squared Mahalanobis distance between two points, or infinity if that overflows.
pub fn Cholesky.squared_distance(self, point: [F64], center: [F64]) -> F64 {
  claim if point.is_empty() { result == 0.0 }

  var offset = difference(point, center)
  @whiten(edit offset)
  squared = math.dot(offset, offset)

  // An overflow partway through leaves infinity minus infinity.
  if squared.is_nan() { F64.infinity() } else { squared }
}

// Returns a point's squared distance from `center` less that from `other`, without squaring either.
pub fn Cholesky.squared_distance_excess(self, point: [F64], center: [F64], other: [F64]) -> F64 {
  var gap = difference(other, center), offset = difference(point, other)
  @whiten(edit gap)
  @whiten(edit offset)
  math.dot(gap, gap) + 2.0 * math.dot(gap, offset)
}

pub fn Cholesky.log_determinant(self) -> F64 {
  2.0 * math.sum_of(@rows, row => row[row.size - 1].ln())
}

// The factor of a covariance plus the outer products of some vectors. Adding those up would round
// the covariance away if they were far longer, so they're reflected into its factor instead, by
// Householder's method.
pub type SumFactor {
  base: Cholesky,
  pub readonly sum: Cholesky,
  // What was left of each variable's entries in the vectors, which sets that variable's reflection.
  leftovers: List<List<F64>>,
}

pub fn SumFactor.empty() -> SumFactor {
  SumFactor { base: Cholesky.empty(), sum: Cholesky.empty(), leftovers: [] }
}

// Adds a variable, given its part of the covariance and its entry in each vector.
pub fn SumFactor.add_variable(
  edit self,
  covariances: [F64],
  variance: F64,
  take entries: List<F64>,
) {
  @base.add_variable(covariances, variance)
  last = covariances.size
  var row = copy @base.rows[last]
  @reflect(edit row[..last], edit entries)
  row[last] = (row[last] * row[last] + math.dot(entries, entries)).sqrt()
  @sum.rows.push(row)
  @leftovers.push(entries)
}

// Returns the part of another variable's variance in the sum that the earlier ones can't predict.
pub fn SumFactor.unexplained_variance(
  self,
  take covariances: List<F64>,
  variance: F64,
  take entries: List<F64>,
) -> F64 {
  @base.whiten(edit covariances)
  in_base = variance_left(variance, covariances)
  @reflect(edit covariances, edit entries)
  in_base + math.dot(entries, entries)
}

// Turns a row of the covariance's factor into one of the sum's, and leaves the unpredicted part of
// the variable's entries.
fn SumFactor.reflect(self, edit row: [F64], edit entries: [F64]) {
  for at, leftover in @leftovers {
    (before, after) = (@base.rows[at][at], @sum.rows[at][at])
    reflected = (before * row[at] + math.dot(leftover, entries)) / after
    subtract(edit entries, (row[at] + reflected) / (before + after), leftover)
    row[at] = reflected
  }
}

pub fn difference(a: [F64], b: [F64]) -> List<F64> {
  require a.size == b.size

  List.filled_by(a.size, at => a[at] - b[at])
}

// Takes `weight` times `other` from a vector.
pub fn subtract(edit vector: [F64], weight: F64, other: [F64]) {
  require vector.size == other.size

  for at, value in other { vector[at] -= weight * value }
}

// In a running sum, the rounding errors of repeated values add up until they pass the variance
// floor. Adding halves keeps them small.
pub fn pairwise_dot(a: [F64], b: [F64]) -> F64 {
  require a.size == b.size

  claim terminates

  if a.size <= 256 { return math.dot(a, b) }

  half = a.size / 2

  // allow(deep-input): each call halves the size.
  pairwise_dot(a[..half], b[..half]) + pairwise_dot(a[half..], b[half..])
}
