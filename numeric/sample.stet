// The examples in standard units, grouped by class, with each group's center and scatter.

import math
import ./matrix { Symmetric, pairwise_dot }

// The examples of one class. Its scatter is the sum of the products of offsets from its center.
pub type Group {
  pub readonly points: List<List<F64>>,
  pub readonly center: List<F64>,
  pub readonly scatter: Symmetric,
}

pub fn Group.new(take points: List<List<F64>>) -> Group {
  require not points.is_empty()

  var center = List<F64>(), offsets = List<List<F64>>()
  for variable in 0..points[0].size {
    values = points.map(point => point[variable])
    mean = math.exact_sum(values) / F64(values.size)
    center.push(mean)
    offsets.push(values.map(value => value - mean))
  }

  scatter = Symmetric.filled_by(center.size, (a, b) => pairwise_dot(offsets[a], offsets[b]))
  Group { points, center, scatter }
}

// The degrees of freedom in its scatter, since one example goes to finding the center.
pub fn Group.freedom(self) -> Int { @points.size - 1 }

pub type Sample {
  pub readonly groups: List<Group>,
  pub readonly size: Int,
  // The covariance within the groups, if they all have the same one.
  pub readonly pooled: Symmetric,
  // For each variable, how far each group's center is from the mean. They're weighted so that their
  // products add up to the scatter between the centers, with the same divisor as `pooled`.
  pub readonly between: List<List<F64>>,
}

pub fn Sample.new(take groups: List<Group>) -> Sample {
  require groups.any(group => group.freedom() > 0)

  size = groups.sum(group => group.points.size)
  dimensions = groups[0].center.size
  freedom = F64(size - groups.size)
  pooled = Symmetric.filled_by(dimensions, (a, b) => {
    math.sum_of(groups, group => group.scatter.at(a, b)) / freedom
  })

  between = List.filled_by(dimensions, at => {
    mean = math.sum_of(groups, group => F64(group.points.size) * group.center[at]) / F64(size)
    groups.map(group => (F64(group.points.size) / freedom).sqrt() * (group.center[at] - mean))
  })

  Sample { groups, size, pooled, between }
}

pub fn Sample.dimensions(self) -> Size { @pooled.size() }

// The degrees of freedom in the pooled covariance.
pub fn Sample.freedom(self) -> Int { @size - @groups.size }

// A group whose spread is a smaller part of that of all the examples is taken to be flat. A floor
// that stayed below it would come too near the rounding errors in its center.
const least_deviation = 1e-10

// Returns what to multiply a variable's unit by, so that the variance floor suits every group. A
// rare group can be far wider than all the examples together, and any group can be far narrower. If
// no unit suits both, the narrow one wins, since the wide one can be given a floor of its own.
pub fn Sample.unit_factor(self, variable: Int) -> F64 {
  var for_widest = 1.0, for_narrowest = F64.infinity()
  for group in @groups {
    if group.freedom() == 0 { continue }
    deviation = (group.scatter.at(variable, variable) / F64(group.freedom())).sqrt()
    for_widest = max(for_widest, deviation / matrix.max_deviation)
    if deviation >= least_deviation {
      for_narrowest = min(for_narrowest, deviation / matrix.min_deviation)
    }
  }

  min(for_widest, for_narrowest)
}

// Says whether a variable is constant within each group.
pub fn Sample.is_flat(self, variable: Int) -> Bool {
  @pooled.at(variable, variable).sqrt() < least_deviation
}

// Returns the size of the differences in a variable that tell near groups apart. That's its pooled
// deviation, or if it's flat, the least gap between two centers.
pub fn Sample.finest_detail(self, variable: Int) -> F64 {
  if not @is_flat(variable) { return @pooled.at(variable, variable).sqrt() }

  centers = @groups.map(group => group.center[variable]).sorted()
  gaps = List.filled_by(centers.size - 1, at => centers[at + 1] - centers[at])
  gaps.filter(gap => gap >= least_deviation).min() else panic("a variable varies")
}

// Returns a variable's kurtosis within the groups that it varies in, each measured by its own
// spread. That's about 3 for normal groups, and more for skewed or long-tailed ones.
pub fn Sample.kurtosis(self, variable: Int) -> F64 {
  var fourth_powers = 0.0, count = 0
  for group in @groups {
    variance = group.scatter.at(variable, variable) / F64(group.points.size)
    if variance <= matrix.variance_floor { continue }

    center = group.center[variable]
    count += group.points.size
    fourth_powers += math.sum_of(group.points, point => (point[variable] - center).powi(4))
      / variance.powi(2)
  }

  if count == 0 { 0.0 } else { fourth_powers / F64(count) }
}
