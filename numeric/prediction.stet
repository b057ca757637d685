// How far from a class's estimated center its new specimens lie, in units of its estimated spread.

import ./f_ratio

// What one class's center and spread were estimated from.
pub data Basis {
  dimensions: Int,
  // With gaps, this is the number of whole examples that the class's are worth.
  example_count: F64,
  // The degrees of freedom in the pooled spread.
  pooled_freedom: F64,
  shared_fraction: F64,
  shrinkage: F64,
}

// With fewer degrees of freedom than this, a limit soon grows too wide to catch any stranger, so
// shrinkage doesn't take them any lower.
const least_discounted_freedom = 6.0

// Returns the distance that holds `coverage` of a normal class's new specimens. For an unshrunk
// spread that's all the class's own or all pooled, this is Hotelling's exact prediction limit. The
// terms for shrinkage were fitted to simulated studies, and README.md says how close they come.
pub fn limit(coverage: F64, basis: Basis) -> F64 {
  if basis.dimensions == 0 { return 0.0 }

  (dimensions, count) = (F64(basis.dimensions), basis.example_count)
  (shared, shrinkage) = (basis.shared_fraction, basis.shrinkage)
  freedom = (1.0 - shared) * (count - 1.0) + shared * basis.pooled_freedom

  // Correlations use up degrees of freedom, which inflates distances. Even a little shrinkage gives
  // many back, and it can't leave a squared distance inflated by more than its reciprocal.
  used = (1.0 - shrinkage.cbrt()) * (dimensions - 1.0)
  left = max(max(freedom - used, shrinkage * freedom), 1.0)

  // But a shrunk spread has the wrong shape, so more specimens lie far out.
  discounted = max(left / (1.0 + 2.0 * shrinkage), min(left, least_discounted_freedom))
  ratio = f_ratio.quantile(coverage, dimensions, discounted)
  ((1.0 + 1.0 / count) * dimensions * freedom / left * ratio).sqrt()
}
