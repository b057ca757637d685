// A fitted model, and how it weighs a specimen against each class.

part of discriminant

pub type Model<Label: Key + Copy + Owned> {
  // How many measurements a specimen has, including those that were dropped.
  pub readonly measurement_count: Size,
  // The classes, in the order in which the examples first showed them.
  pub readonly classes: List<Class<Label>>,
  pub readonly blend: Blend,
  // The selection that was used, which is `stepwise` or `keep_all`.
  pub readonly selection: Selection,
  // This is none unless `better_of_both` compared the two.
  pub readonly total_costs: TotalCosts?,
  variables: List<Variable>,
  // Each class's center and spread, in standard units.
  densities: Frozen<List<Density>>,
  limit: Limit,
  allows_gaps: Bool,
  // By decided class, and then by actual class.
  costs: List<List<F64>>,
  // The spread that every class would have in a linear model with the same shrinkage.
  pooled: Symmetric,
}
  claim @costs.size == @classes.size and every row in @costs { row.size == @classes.size }
  claim @densities.size == @classes.size and not @classes.is_empty()

// The model prices each pair of its classes as the options do.
spec fn Model.has_costs_of(self, options: Options<Label>) -> Bool {
  @costs.size == @classes.size and every row, decided in @classes {
    @costs[row].size == @classes.size and every column, actual in @classes {
      identical(@costs[row][column], options.given_cost(actual.label, decided.label))
    }
  }
}

// The limit that was asked for, for a specimen with this many of the kept measurements.
spec fn Model.asked_limit(self, limit: Limit, class: Class<Label>, dimensions: Int) -> F64 {
  match limit {
    :coverage(fraction) =>
      prediction.limit(fraction, shown_basis(class, @classes, @blend, dimensions))
    :distance(distance) => distance
    :unlimited => F64.max_value()
  }
}

// A coverage goes by a class's own size and share of the pooled spread, as the model shows them.
spec fn shown_basis<Label: Key + Copy + Owned>(
  class: Class<Label>,
  classes: [Class<Label>],
  blend: Blend,
  dimensions: Int,
) -> prediction.Basis {
  prediction.Basis {
    dimensions,
    example_count: class.worth(),
    pooled_freedom: math.exact_sum(worths_of(classes)) - F64(classes.size),
    shared_fraction: class.shared_fraction,
    shrinkage: blend.shrinkage,
  }
}

spec fn worths_of<Label: Key + Copy + Owned>(classes: [Class<Label>]) -> [F64] {
  classes.map(class => class.worth())
}

// How many of a class's examples have a kept measurement, on average over those.
spec fn Class.worth(self) -> F64 {
  if @taken_counts.is_empty() { return F64(@example_count) }
  math.sum(@taken_counts.map(count => F64(count))) / F64(@taken_counts.size)
}

// Each class has the limit that was asked for, and what it takes to work out those for fewer
// measurements.
spec fn Model.has_limits_of(self, limit: Limit) -> Bool {
  identical(@limit, limit) and every class in @classes {
    identical(F64(class.distance_limit), @asked_limit(limit, class, @kept().size))
      and identical(class.basis, shown_basis(class, @classes, @blend, @kept().size))
  }
}

spec fn Model.has_classes_of(self, examples: [Example<Label>]) -> Bool {
  (every example in examples { @classes.any(class => class.label == example.label) })
    and every class in @classes { examples.any(example => example.label == class.label) }
}

fn has_gap(values: [F64]) -> Bool { values.any(value => value.is_nan()) }

// Returns the places of the values that aren't gaps.
fn taken_among(values: [F64]) -> List<Int> {
  claim every at in result { 0 <= at < values.size and not values[at].is_nan() }
  claim every at, value in values { value.is_nan() or result.has(at) }

  var taken = List<Int>()
  for at, value in values {
    if not value.is_nan() { taken.push(at) }
  }

  taken
}

// Returns the positions of the measurements that weren't dropped, in rising order.
pub fn Model.kept(self) -> List<Int> { @variables.map(variable => variable.position) }

// What was estimated for one class. Its lists follow `Model.kept`, and are in the examples' units.
pub type Class<Label: Key + Copy + Owned> {
  pub readonly label: Label,
  pub readonly example_count: Size,
  // How many of those examples had each measurement, apart from any that were taken for copies.
  pub readonly taken_counts: List<Int>,
  pub readonly prior: F64,
  pub readonly center: List<F64>,
  pub readonly standard_deviations: List<F64>,
  pub readonly correlations: List<List<F64>>,
  // How much of its spread is the pooled one, from 0 to 1, before shrinkage.
  pub readonly shared_fraction: F64,
  // A whole specimen is unfamiliar if its distance from each class is beyond that class's limit.
  pub readonly distance_limit: NonNegative,
  basis: prediction.Basis,
}

fn Class.new(
  take label: Label,
  example_count: Size,
  take taken_counts: List<Int>,
  shape: Density,
  basis: prediction.Basis,
  limit: Limit,
  variables: [Variable],
) -> Class<Label> {
  claim result.label == old label

  size = variables.size
  Class {
    label,
    example_count,
    taken_counts,
    prior: shape.prior(),
    center: List.filled_by(size, at => variables[at].scale.restore(shape.center[at])),
    standard_deviations: List.filled_by(size, at => {
      variables[at].scale.restore_length(shape.covariance.deviation(at))
    }),
    correlations: List.filled_by(
      size,
      a => List.filled_by(size, b => shape.covariance.correlation(a, b)),
    ),
    shared_fraction: basis.shared_fraction,
    distance_limit: limit.as_distance(basis),
    basis,
  }
}

// Returns the limit for a specimen that has `count` of the kept measurements.
fn Class.limit_for(self, count: Size, limit: Limit) -> F64 {
  if count == @basis.dimensions { return @distance_limit }
  limit.as_distance(prediction.Basis { ..@basis, dimensions: count })
}

// Only `Projection.place` fails with `too_far_to_place`.
pub type SpecimenError =
  | wrong_count(expected: Int, found: Int)
  | not_finite(measurement: Int)
  | too_far_to_place

pub SpecimenError is Shown {
  fn text(self) -> Text {
    match self {
      :wrong_count(expected, found) => "the specimen needs {expected} measurements, and has {found}"
      :not_finite(measurement) => "measurement {measurement} of the specimen isn't finite"
      :too_far_to_place => "the specimen's position on an axis overflows"
    }
  }
}

// A specimen needs a place for every measurement, and each that was kept is finite or an allowed
// gap.
spec fn is_usable(
  measurements: [F64],
  measurement_count: Int,
  kept: [Int],
  allows_gaps: Bool,
) -> Bool {
  measurements.size == measurement_count and every position in kept {
    measurements.get(position) is some(value)
      and (value.is_finite() or allows_gaps and value.is_nan())
  }
}

fn is_refused(value: F64, allows_gaps: Bool) -> Bool {
  not value.is_finite() and not (allows_gaps and value.is_nan())
}

fn check_specimen(measurements: [F64], expected: Size, variables: [Variable], allows_gaps: Bool)
    fails SpecimenError {
  if measurements.size != expected { fail :wrong_count(expected, measurements.size) }
  for variable in variables {
    if is_refused(measurements[variable.position], allows_gaps) {
      fail :not_finite(variable.position)
    }
  }
}

// How a specimen compares with one class. None of its numbers is NaN, which would lose every
// comparison and so let a label be chosen for no reason.
pub data Assessment<Label: Key + Copy + Owned> {
  label: Label,
  // The probability of this class, supposing that the specimen is from one of the known classes.
  probability: F64,
  // The Mahalanobis distance from the class's center, which is in units of the class's spread.
  distance: F64,
  // A specimen is unfamiliar if its distance is beyond this limit in every assessment.
  distance_limit: NonNegative,
  // What it would cost, on average, to give the specimen this label.
  expected_cost: F64,
} where 0.0 <= probability <= 1.0 and distance >= 0.0 and expected_cost >= 0.0

pub type Decision<Label: Key + Copy + Owned> = label(Label) | unfamiliar

// There's an assessment for each of the model's classes, in the same order.
pub data Verdict<Label: Key + Copy + Owned> {
  decision: Decision<Label>,
  assessments: List<Assessment<Label>>,
  // The positions of the measurements that the verdict rests on, in rising order.
  used: List<Int>,
}

// Returns 0 for a label that the model has no examples of.
pub fn Verdict.probability(self, label: Label) -> F64 {
  @assessments.first_where(assessment => assessment.label == label)?.probability else 0.0
}

// Takes all the measurements that the examples had. One that was dropped may be anything, even NaN.
// If the fit allowed gaps, a kept one may be NaN too, and the specimen is judged on the others.
pub fn Model.classify(self, measurements: [F64]) -> Verdict<Label> fails SpecimenError {
  // Every class is assessed.
  claim if succeeds {
    result.assessments.size == @classes.size
      and every at, class in @classes { result.assessments[at].label == class.label }
  }

  claim if succeeds {
    (result.decision is :unfamiliar)
      == every each in result.assessments { each.distance > each.distance_limit }
  }

  // It uses every kept measurement that was taken, and no other.
  claim if succeeds {
    (every position in result.used {
      @kept().has(position) and not measurements[position].is_nan()
    })
      and every position in @kept() { measurements[position].is_nan() or result.used.has(position) }
  }

  claim if succeeds {
    every at, class in @classes {
      identical(
        F64(result.assessments[at].distance_limit),
        class.limit_for(result.used.size, @limit),
      )
    }
  }

  // A specimen isn't called a stranger for having no measurements.
  claim if succeeds and result.used.is_empty() {
    result.decision is :label(_) and every each in result.assessments { each.distance == 0.0 }
  }

  claim if succeeds and result.decision is :label(label) { is_cheapest(label, result.assessments) }

  // Each label's costs are weighted by the probabilities that the verdict shows.
  claim if succeeds { has_expected_costs(result.assessments, @costs) }

  // No usable specimen is turned away, and no missing value is passed off as a measurement.
  claim succeeds == is_usable(measurements, @measurement_count, @kept(), @allows_gaps)

  // Nobody is given a label that the model has no class for.
  claim if succeeds and result.decision is :label(label) {
    @classes.any(class => class.label == label)
  }

  // `cross_validate` is proved to use this same verdict.
  claim if succeeds { identical(result, @verdict(measurements)) }

  check_specimen(measurements, @measurement_count, @variables, @allows_gaps)
  @verdict(measurements)
}

// The expected costs are those of the costs that were given to `fit`.
pub proof fn expected_costs_are_the_given_ones(
  examples: [Example<Int>],
  options: Options<Int>,
  specimen: [F64],
) {
  claim if fit(examples, options) returns model and model.classify(specimen) returns verdict {
    probabilities = verdict.assessments.map(each => each.probability)
    every decided in verdict.assessments {
      costs = verdict.assessments.map(actual => options.given_cost(actual.label, decided.label))
      identical(decided.expected_cost, math.exact_dot(costs, probabilities))
    }
  }
}

// The limits that a verdict shows are those that were asked for, for the measurements that it used.
pub proof fn shown_limits_are_the_asked_ones(
  examples: [Example<Int>],
  options: Options<Int>,
  specimen: [F64],
) {
  claim if fit(examples, options) returns model and model.classify(specimen) returns verdict {
    every at, class in model.classes {
      identical(
        F64(verdict.assessments[at].distance_limit),
        model.asked_limit(options.limit, class, verdict.used.size),
      )
    }
  }
}

// Specimens that differ only in dropped measurements get the same verdict.
pub proof fn dropped_measurements_are_ignored(model: Model<Int>, a: [F64], b: [F64]) {
  require a.size == b.size
  require every position in model.kept() { identical(a.get(position), b.get(position)) }

  claim if model.classify(a) succeeds and model.classify(b) succeeds {
    identical(model.classify(a), model.classify(b))
  }
}

fn Model.verdict(self, measurements: [F64]) -> Verdict<Label> {
  @verdict_on(values_of(measurements, @variables))
}

// Takes just the kept measurements.
fn Model.verdict_on(self, take values: List<F64>) -> Verdict<Label> {
  if not has_gap(values) {
    assessments = @assess(standardize(values, @variables), @densities.value)
    return Verdict { decision: decide(assessments, :exact), assessments, used: @kept() }
  }

  taken = taken_among(values)
  point = standardize(values, @variables)
  assessments =
    @assess(taken.map(at => point[at]), @densities.map(each => each.restricted_to(taken)))
  Verdict {
    decision: decide(assessments, :exact),
    assessments,
    used: taken.map(at => @variables[at].position),
  }
}

spec fn has_expected_costs<Label: Key + Copy + Owned>(
  assessments: [Assessment<Label>],
  costs: [List<F64>],
) -> Bool {
  probabilities = assessments.map(each => each.probability)
  costs.size == assessments.size and every at, each in assessments {
    costs[at].size == assessments.size
      and identical(each.expected_cost, math.exact_dot(costs[at], probabilities))
  }
}

// The point and the densities have just the measurements that were taken.
fn Model.assess(self, point: [F64], densities: [Density]) -> List<Assessment<Label>> {
  claim result.size == @classes.size
    and every at, class in @classes { result[at].label == class.label }
  claim has_expected_costs(result, @costs)
  claim if point.is_empty() {
    every each in result { each.distance == 0.0 }
  }

  claim every at, class in @classes {
    identical(F64(result[at].distance_limit), class.limit_for(point.size, @limit))
  }

  squares = densities.map(each => each.squared_distance(point))
  probabilities = density.probabilities(densities, point, squares)
  var assessments = List<Assessment<Label>>()
  for at, class in @classes {
    // Each assessment so far is its own class's, and is made of the numbers above.
    invariant every done, each in assessments {
      each.label == @classes[done].label
        and identical(F64(each.distance_limit), @classes[done].limit_for(point.size, @limit))
        and identical(each.probability, probabilities[done])
        and identical(each.distance, squares[done].sqrt())
        and identical(each.expected_cost, mean_cost(@costs[done], probabilities))
    }

    assessments.push(Assessment {
      label: class.label,
      probability: probabilities[at],
      distance: squares[at].sqrt(),
      distance_limit: class.limit_for(point.size, @limit),
      expected_cost: mean_cost(@costs[at], probabilities),
    })
  }

  assessments
}

// The sum is exact, so that the order of its terms can't settle a tie.
fn mean_cost(costs: [F64], probabilities: [F64]) -> F64 { math.exact_dot(costs, probabilities) }

// No class has a lower expected cost than the label's, and every earlier one has a higher.
spec fn is_cheapest<Label: Key + Copy + Owned>(
  label: Label,
  assessments: [Assessment<Label>],
) -> Bool {
  any at, chosen in assessments {
    chosen.label == label
      and (every other in assessments { chosen.expected_cost <= other.expected_cost })
      and every earlier in 0..at { chosen.expected_cost < assessments[earlier].expected_cost }
  }
}

// A tie in cost goes to the class that comes first, and a tie with a limit is familiar.
fn decide<Label: Key + Copy + Owned>(
  assessments: [Assessment<Label>],
  precision: ties.Precision,
) -> Decision<Label> {
  claim if precision is :exact and result is :label(label) { is_cheapest(label, assessments) }

  if assessments.all(each => precision.is_above(each.distance, each.distance_limit)) {
    return :unfamiliar
  }

  least = assessments.min_by(each => each.expected_cost) else panic("some class is in range")
  cheapest = assessments.first_where(each => {
    not precision.is_above(each.expected_cost, least.expected_cost)
  }) else panic("the least cost ties with itself")

  :label(cheapest.label)
}
