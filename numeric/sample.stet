// The examples in standard units, grouped by class, with each group's center and scatter.

import math
import ./matrix { Symmetric, pairwise_dot }
import ./ties

// The examples of one class that have the same variables. Its points hold just those.
pub data Pattern { taken: List<Int>, points: List<List<F64>> }

// The examples of one class. Its scatter is the sum of the products of offsets from its center.
pub type Group {
  pub readonly size: Size,
  pub readonly patterns: Frozen<List<Pattern>>,
  // How many of the examples have each variable.
  pub readonly counts: List<Int>,
  pub readonly center: List<F64>,
  pub readonly scatter: Symmetric,
}

// NaN is a gap, and some point has to have each variable. With gaps, the center and scatter are
// only a first guess, in which each variable has the mean and variance of the values that were
// taken.
pub fn Group.new(take points: List<List<F64>>) -> Group {
  require not points.is_empty()

  size = points.size
  var counts = List<Int>(), center = List<F64>(), offsets = List<List<F64>>()
  for variable in 0..points[0].size {
    var values = points.map(point => point[variable])
    count = values.count(value => not value.is_nan())
    mean = math.exact_sum(if count == size { values } else { without_gaps(values) }) / F64(count)
    for edit value in values {
      value = if value.is_nan() { 0.0 } else { value - mean }
    }

    counts.push(count)
    center.push(mean)
    offsets.push(values)
  }

  scatter = Symmetric.filled_by(center.size, (a, b) => {
    sum = pairwise_dot(offsets[a], offsets[b])
    if a == b and 1 < counts[a] < size { sum * F64(size - 1) / F64(counts[a] - 1) } else { sum }
  })

  patterns: List<Pattern> = if counts.all(count => count == size) {
    [Pattern { taken: List.filled_by(center.size, at => at), points }]
  } else {
    patterns_of(points)
  }

  Group { size, patterns: Frozen.of(patterns), counts, center, scatter }
}

// Returns the same examples, with better estimates.
pub fn Group.estimated_as(self, take center: List<F64>, take scatter: Symmetric) -> Group {
  Group { size: @size, patterns: @patterns, counts: @counts, center, scatter }
}

pub fn without_gaps(values: [F64]) -> List<F64> { values.filter(value => not value.is_nan()) }

// Says whether a point is all gaps. It then tells nothing of its class's center or spread.
pub fn is_blank(point: [F64]) -> Bool {
  not point.is_empty() and point.all(value => value.is_nan())
}

fn patterns_of(points: [List<F64>]) -> List<Pattern> {
  var by_taken = Map<List<Int>, List<List<F64>>>()
  for point in points {
    taken = List.filled_by(point.size, at => at).filter(at => not point[at].is_nan())
    by_taken.get_or_insert(taken, []).push(without_gaps(point))
  }

  by_taken.map((taken, alike) => Pattern { taken, points: alike })
}

// Returns how many whole examples a group is worth. Each counts for its share of the variables.
pub fn worth_of(counts: [Int], size: Size) -> F64 {
  if counts.is_empty() { return F64(size) }
  math.sum(counts.map(count => F64(count))) / F64(counts.size)
}

pub fn Group.worth(self) -> F64 { worth_of(@counts, @size) }

// The degrees of freedom in its scatter, since one example goes to finding the center.
pub fn Group.freedom(self) -> Int { @size - 1 }

pub fn Group.has_gaps(self) -> Bool { @counts.any(count => count < @size) }

// Returns the values that were taken of a variable.
fn Group.values_of(self, variable: Int) -> List<F64> {
  var values = List<F64>()
  values.reserve(@counts[variable])
  for pattern in @patterns.value {
    at = pattern.taken.find(variable) else continue
    for point in pattern.points { values.push(point[at]) }
  }

  values
}

// Returns the squares of those values' offsets from the center.
fn Group.squares_of(self, variable: Int) -> List<F64> {
  var squares = @values_of(variable)
  for edit value in squares { value = (value - @center[variable]).powi(2) }
  squares
}

pub type Sample {
  pub readonly groups: List<Group>,
  pub readonly size: Int,
  // The covariance within the groups, if they all have the same one.
  pub readonly pooled: Symmetric,
  // For each variable, how far each group's center is from the mean. They're weighted so that their
  // products add up to the scatter between the centers, with the same divisor as `pooled`.
  pub readonly between: List<List<F64>>,
  widened: Symmetric? = none,
}

pub fn Sample.new(take groups: List<Group>) -> Sample {
  require groups.any(group => group.freedom() > 0)

  size = groups.sum(group => group.size)
  dimensions = groups[0].center.size
  freedom = F64(size - groups.size)
  pooled = Symmetric.filled_by(dimensions, (a, b) => {
    math.sum_of(groups, group => group.scatter.at(a, b)) / freedom
  })

  between = List.filled_by(dimensions, at => {
    mean = math.sum_of(groups, group => F64(group.size) * group.center[at]) / F64(size)
    groups.map(group => (F64(group.size) / freedom).sqrt() * (group.center[at] - mean))
  })

  Sample { groups, size, pooled, between }
}

// The covariance that accounts for how far chance moves the centers. That's the pooled one, unless
// gaps make the centers less sure than the groups' sizes suggest.
pub fn Sample.center_spread(self) -> read Symmetric {
  if @widened is some(spread) { spread } else { @pooled }
}

// `extras` has what gaps add to the covariance of each group's center, times the group's size.
pub fn Sample.widen_center_spread(edit self, extras: [Symmetric]) {
  // These are the groups' parts in the scatter that chance puts between the centers.
  weights = @groups.map(group => (1.0 - F64(group.size) / F64(@size)) / F64(@groups.size - 1))
  @widened = Symmetric.filled_by(@dimensions(), (a, b) => {
    @pooled.at(a, b)
      + math.sum_of_pairs(weights, extras, (weight, extra) => weight * extra.at(a, b))
  })
}

pub fn Sample.dimensions(self) -> Size { @pooled.size() }

pub fn Sample.has_gaps(self) -> Bool { @groups.any(group => group.has_gaps()) }

pub fn Sample.worth(self) -> F64 { math.sum(@groups.map(group => group.worth())) }

// The degrees of freedom in the pooled covariance.
pub fn Sample.freedom(self) -> Int { @size - @groups.size }

// The degrees of freedom in one variable's pooled variance, counting only the values that were
// taken.
pub fn Sample.freedom_in(self, variable: Int) -> Int {
  @groups.sum(group => group.counts[variable] - 1)
}

// A group whose spread is a smaller part of that of all the examples is taken to be flat. A floor
// that stayed below it would come too near the rounding errors in its center.
const least_deviation = 1e-10

// Returns what to multiply a variable's unit by, so that the variance floor suits every group. A
// rare group can be far wider than all the examples together, and any group can be far narrower. If
// no unit suits both, the narrow one wins, since the wide one can be given a floor of its own.
pub fn Sample.unit_factor(self, variable: Int) -> F64 {
  var for_widest = 1.0, for_narrowest = F64.infinity()
  for group in @groups {
    if group.freedom() == 0 { continue }
    deviation = (group.scatter.at(variable, variable) / F64(group.freedom())).sqrt()
    for_widest = max(for_widest, deviation / matrix.max_deviation)
    if deviation >= least_deviation {
      for_narrowest = min(for_narrowest, deviation / matrix.min_deviation)
    }
  }

  min(for_widest, for_narrowest)
}

// Says whether a variable is constant within each group.
pub fn Sample.is_flat(self, variable: Int) -> Bool {
  @pooled.at(variable, variable).sqrt() < least_deviation
}

// Returns the size of the differences in a variable that tell near groups apart. That's its pooled
// deviation, or if it's flat, the least gap between two centers.
pub fn Sample.finest_detail(self, variable: Int) -> F64 {
  if not @is_flat(variable) { return @pooled.at(variable, variable).sqrt() }

  centers = @groups.map(group => group.center[variable]).sorted()
  gaps = List.filled_by(centers.size - 1, at => centers[at + 1] - centers[at])
  gaps.filter(gap => gap >= least_deviation).min() else panic("a variable varies")
}

// Returns a variable's kurtosis within the groups that it varies in, each measured by its own
// spread. That's about 3 for normal groups, and more for skewed or long-tailed ones.
pub fn Sample.kurtosis(self, variable: Int) -> F64 {
  var fourth_powers = 0.0, count = 0
  for group in @groups {
    squares = group.squares_of(variable)
    variance = math.sum(squares) / F64(squares.size)
    if variance <= matrix.variance_floor { continue }

    count += squares.size
    fourth_powers += math.dot(squares, squares) / variance.powi(2)
  }

  if count == 0 { 0.0 } else { fourth_powers / F64(count) }
}

// An odd value makes up more than this share of its variable's scatter within the groups.
const odd_share = 1.0 / 3.0

// It's also more than this many standard deviations from the rest of its group.
const odd_deviations = 5.0

pub fn Sample.has_odd_value(self) -> Bool {
  any variable in 0..@dimensions() { @has_odd_value_in(variable) }
}

// The deviations are measured both by the pooled spread and by the group's own, if the rest of the
// group has one.
fn Sample.has_odd_value_in(self, variable: Int) -> Bool {
  squares = @groups.map(group => group.squares_of(variable))
  pooled_scatter = math.sum_of(squares, own => math.sum(own))
  squares.any(own => {
    if own.size == 1 { return false }

    part = farthest_part(own)
    part > odd_share * pooled_scatter
      and stands_out(part, pooled_scatter, @freedom_in(variable))
      and (own.size == 2 or stands_out(part, math.sum(own), own.size - 1))
  })
}

// Returns what a group's scatter would lose with its farthest value. It errs low, so that rounding,
// and so the units, can't settle a tie.
fn farthest_part(squares: [F64]) -> F64 {
  largest = squares.max() else panic("a group has each variable")
  ties.less_rounding(largest * F64(squares.size) / F64(squares.size - 1)) - matrix.variance_floor
}

// Compares one value's part of a scatter with the variance that's left without it.
fn stands_out(part: F64, scatter: F64, freedom: Int) -> Bool {
  part * F64(freedom - 1) > odd_deviations.powi(2) * (scatter - part)
}

// Says whether over two thirds of a variable's values are the same.
pub fn Sample.is_rare_trait(self, variable: Int) -> Bool {
  values = @groups.flat_map(group => group.values_of(variable))

  // This is Boyer and Moore's vote, which a majority is sure to win.
  var leader = values[0], lead = 0
  for value in values {
    if lead == 0 { leader = value }
    lead += if value == leader { 1 } else { -1 }
  }

  3 * values.count(value => value == leader) > 2 * values.size
}
