// The axes that best separate the classes' centers, which are known as canonical variates.

part of discriminant

// Positions on an axis are in units of the pooled spread, after shrinkage.
pub type Axis {
  // The standard deviation of the classes' centers along the axis, weighted by their priors.
  pub readonly separation: F64,
  // The axis's fraction of the squared separation along all the axes that there are.
  pub readonly share: F64,
  // How far along the axis one pooled standard deviation of each measurement moves a specimen. They
  // follow `Model.kept`, and the axis points so that the largest of them is positive.
  pub readonly weights: List<F64>,
}

pub type Projection {
  // The axis that separates best comes first.
  pub readonly axes: List<Axis>,
  measurement_count: Size,
  variables: List<Variable>,
  densities: Frozen<List<Density>>,
  allows_gaps: Bool,
  origin: List<F64>,
  deviations: List<F64>,
}

// Rounding errors can look like a faint axis, and they grow with the separation on the real ones.
fn is_rounding_error(separation: F64, total_squared: F64) -> Bool {
  separation < 1e-8 * max(1.0, total_squared.sqrt())
}

// Returns up to `axis_count` axes. There are only as many as the classes' centers span, which is at
// most the number of kept measurements, and at most one less than the number of classes.
pub fn Model.projection(self, axis_count: Size = 2) -> Projection {
  // It takes the same measurements as the model.
  claim result.measurement_count == @measurement_count and identical(result.variables, @variables)
  claim result.allows_gaps == @allows_gaps

  origin = List.filled_by(@variables.size, at => {
    math.sum_of(@densities.value, class => class.prior() * class.center[at])
  })

  spread = Cholesky.of(@pooled)
  vectors = directions.principal(@densities.map(class => {
    var offset = matrix.difference(class.center, origin)
    spread.whiten(edit offset)
    offset.map(value => value * class.prior().sqrt())
  }))

  total = math.sum_of(vectors, vector => math.dot(vector, vector))
  deviations = List.filled_by(@variables.size, at => @pooled.deviation(at))
  var axes = List<Axis>()
  for vector in vectors.first_items(axis_count) {
    separation = math.dot(vector, vector).sqrt()
    if is_rounding_error(separation, total) { break }

    direction = spread.unwhiten_direction(vector.map(value => value / separation))
    weights = List.filled_by(direction.size, at => direction[at] * deviations[at])
    axes.push(Axis {
      separation,
      share: separation * separation / total,
      weights: with_largest_positive(weights),
    })
  }

  Projection {
    axes,
    measurement_count: @measurement_count,
    variables: @variables,
    densities: @densities,
    allows_gaps: @allows_gaps,
    origin,
    deviations,
  }
}

// A tie goes to the earlier weight. If rounding settled it, a change of units could mirror a plot.
fn with_largest_positive(weights: [F64]) -> List<F64> {
  largest = weights.map(weight => weight.abs()).max() else panic("an axis has a measurement")
  leading = weights.first_where(weight => weight.abs() >= ties.less_rounding(largest))
    else panic("one weight is the largest")
  weights.map(weight => weight * leading.sign())
}

// Returns a specimen's position on each axis. It takes the same measurements as `Model.classify`.
// One that's missing takes its expected value, given the specimen's other kept measurements.
pub fn Projection.place(self, measurements: [F64]) -> List<F64> fails SpecimenError {
  claim (succeeds or fails :too_far_to_place) == is_usable(
    measurements,
    @measurement_count,
    @variables.map(variable => variable.position),
    @allows_gaps,
  )

  // A usable specimen is only refused if its position overflows.
  claim if succeeds or fails :too_far_to_place {
    position = @position_of(values_of(measurements, @variables))
    if every value in position { value.is_finite() } {
      succeeds and identical(result, position)
    } else {
      fails
    }
  }

  check_specimen(measurements, @measurement_count, @variables, @allows_gaps)
  position = @position_of(values_of(measurements, @variables))
  if not position.all(value => value.is_finite()) { fail :too_far_to_place }
  position
}

// Takes just the kept measurements.
fn Projection.position_of(self, take values: List<F64>) -> List<F64> {
  if has_gap(values) {
    taken = taken_among(values)
    point = standardize(values, @variables)
    values = density.expected_point(@densities.value, taken, taken.map(at => point[at]))
    for at, edit value in values { value = @offset(at, value) }
  } else {
    for at, edit value in values { value = @offset(at, @variables[at].scale.standardize(value)) }
  }

  @axes.map(axis => math.dot(axis.weights, values))
}

fn Projection.offset(self, at: Int, standard: F64) -> F64 {
  (standard - @origin[at]) / @deviations[at]
}

// Specimens that differ only in dropped measurements get the same position.
pub proof fn dropped_measurements_move_no_point(
  model: Model<Int>,
  axis_count: Size,
  a: [F64],
  b: [F64],
) {
  require a.size == b.size
  require every position in model.kept() { identical(a.get(position), b.get(position)) }

  claim if model.projection(axis_count) returns projection
      and projection.place(a) returns point
      and projection.place(b) returns other {
    identical(point, other)
  }
}
