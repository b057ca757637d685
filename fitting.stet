// Estimates a model from the examples.

part of discriminant

// Chooses the measurements and the blend, and estimates each class's center and spread.
pub fn fit<Label: Key + Copy + Owned>(
  examples: [Example<Label>],
  options: Options<Label> = Options {},
) -> Model<Label> fails FitError {
  claim succeeds == can_be_fitted(examples, options)

  // `cross_validate` is proved to use this same estimate.
  claim if succeeds { identical(result, estimate(examples, options)) }

  claim if succeeds { result.has_limits_of(options.limit) }

  claim if succeeds { result.allows_gaps == options.allow_gaps }

  claim if succeeds { result.has_costs_of(options) }

  // No label is left out of the comparison of costs and distances, and none is made up.
  claim if succeeds { result.has_classes_of(examples) }

  claim if succeeds { result.has_selection_of(options.selection) }

  check_input(examples, options)
  estimate(examples, options)
}

// The options may name labels that the examples lack, as they do when a whole class is left out.
fn estimate<Label: Key + Copy + Owned>(
  examples: [Example<Label>],
  options: Options<Label>,
) -> Model<Label> {
  claim result.has_classes_of(examples)
  claim result.has_limits_of(options.limit)
  claim if options.prices_each_pair_once() { result.has_costs_of(options) }

  if options.selection is not :better_of_both { return estimate_as_named(examples, options) }

  (selection, total_costs) = compare_selections(examples, options)
  Model { ..estimate_as_named(examples, Options { ..options, selection }), total_costs }
}

// Estimates a model with the search, or by keeping all.
fn estimate_as_named<Label: Key + Copy + Owned>(
  examples: [Example<Label>],
  options: Options<Label>,
) -> Model<Label> {
  require options.selection is not :better_of_both

  claim result.has_classes_of(examples)
  claim result.has_limits_of(options.limit)
  claim if options.prices_each_pair_once() { result.has_costs_of(options) }

  members = members_by_label(examples)
  everyone = members.values()
  chosen = choose_measurements(examples, everyone, options)
  counted = counted_for(examples, everyone, chosen)

  // The variance floor mustn't be swamped by a wide class's rounding errors, or swamp a narrow
  // class's spread. Changing a measurement's unit avoids both, and leaves the classes with the same
  // floor wherever that's possible, so that collinear measurements favor none of them.
  var (variables, sample) = rescaled(examples, counted, chosen, plain => {
    List.filled_by(plain.dimensions(), at => plain.unit_factor(at))
  })

  blend = blend_choice.choose(options.blends, sample)
  if sample.has_gaps() { sample = blending.completed(blend.sharing, sample) }

  labels = members.keys()
  log_priors = options.priors.logs(members)
  densities = List.filled_by(labels.size, at => {
    group = sample.groups[at]
    Density.new(group.center, blending.covariance(blend, group, sample), log_priors[at])
  })

  Model {
    measurement_count: examples[0].measurements.size,
    classes: classes_of(
      labels,
      members.map((_, positions) => positions.size),
      densities,
      sample,
      blend,
      options.limit,
      variables,
    ),
    blend,
    selection: options.selection,
    total_costs: none,
    variables,
    densities: Frozen.of(densities),
    limit: options.limit,
    allows_gaps: options.allow_gaps,
    costs: options.cost_table(labels),
    pooled: blending.covariance(Blend { ..blend, sharing: :pooled }, sample.groups[0], sample),
  }
}

fn classes_of<Label: Key + Copy + Owned>(
  labels: [Label],
  sizes: [Size],
  densities: [Density],
  sample: Sample,
  blend: Blend,
  limit: Limit,
  variables: [Variable],
) -> List<Class<Label>> {
  claim result.size == labels.size and every at, class in result { class.label == labels[at] }
  claim every class in result {
    identical(class.basis, shown_basis(class, result, blend, variables.size))
      and identical(F64(class.distance_limit), limit.as_distance(class.basis))
  }

  worths = List.filled_by(labels.size, at => worth_of(sample.groups[at].counts, sizes[at]))
  pooled_freedom = math.exact_sum(worths) - F64(labels.size)
  classes = List.filled_by(labels.size, at => {
    group = sample.groups[at]
    basis = prediction.Basis {
      dimensions: variables.size,
      example_count: worths[at],
      pooled_freedom,
      shared_fraction: blending.shared_fraction(blend, group),
      shrinkage: blend.shrinkage,
    }

    Class.new(labels[at], sizes[at], group.counts, densities[at], basis, limit, variables)
  })

  classes
}

// Returns the positions of each label's examples, with the labels in order of first appearance.
fn members_by_label<Label: Key + Copy + Owned>(
  examples: [Example<Label>],
) -> Map<Label, List<Int>> {
  claim every example in examples { result.has(example.label) }
  claim every label, _ in result { examples.any(example => example.label == label) }

  var members = Map<Label, List<Int>>()
  for at, example in examples { members.get_or_insert(example.label, []).push(at) }
  members
}

// Returns each class's examples without its copies. They're found afresh in the kept measurements,
// since a dropped one mustn't change an answer.
fn counted_for<Label: Key + Copy + Owned>(
  examples: [Example<Label>],
  everyone: [List<Int>],
  kept: [Variable],
) -> List<List<Int>> {
  classes = copies.without_copies(everyone, kept.size, (at, variable) => {
    examples[at].measurements[kept[variable].position]
  })

  // With gaps, a measurement's only two values in a class may be in examples that now seem equal.
  has_spreads = kept.all(variable => {
    taken_counts(examples, classes, variable.position).any(count => count > 1)
  })

  if has_spreads { classes } else { copy everyone }
}

fn choose_measurements<Label: Key + Copy + Owned>(
  examples: [Example<Label>],
  everyone: [List<Int>],
  options: Options<Label>,
) -> List<Variable> {
  count = examples[0].measurements.size
  classes =
    copies.without_copies(everyone, count, (at, position) => examples[at].measurements[position])
  varying = varying_measurements(examples, classes)

  // A lone class has nothing to be told apart from, and needs its measurements to spot strangers.
  if options.selection is :keep_all or classes.size == 1 {
    return without_repeats(examples, varying)
  }

  spreads_may_differ =
    options.blends.any(blend => blend.sharing is :borrow(_) and blend.shrinkage < 1.0)
  offered = without_scarce(examples, classes, varying)
  (_, sample) = rescaled(examples, classes, offered, stepwise.unit_factors)
  var selected = stepwise.select(sample, spreads_may_differ).map(at => offered[at])
  if stepwise.only_screens(sample) {
    (_, shortlist) = rescaled(examples, classes, selected, stepwise.unit_factors)
    selected = stepwise.select(shortlist, spreads_may_differ).map(at => selected[at])
  }

  // The search can miss a repeat that's tiny beside the measurements that determine it.
  without_repeats(examples, selected).sorted_by(variable => variable.position)
}

// Returns the measurements that vary, and give every class a center and some class a spread.
fn varying_measurements<Label: Key + Copy + Owned>(
  examples: [Example<Label>],
  classes: [List<Int>],
) -> List<Variable> {
  var variables = List<Variable>()
  for position in 0..examples[0].measurements.size {
    var values = examples.map(example => example.measurements[position])
    if has_gap(values) {
      counts = taken_counts(examples, classes, position)
      if counts.has(0) or counts.all(count => count == 1) { continue }
      values = without_gaps(values)
    }

    if Scale.of(values) is some(scale) { variables.push(Variable { position, scale }) }
  }

  variables
}

// Returns how many examples of each class have a measurement.
fn taken_counts<Label: Key + Copy + Owned>(
  examples: [Example<Label>],
  classes: [List<Int>],
  position: Int,
) -> List<Int> {
  classes.map(members => members.count(at => not examples[at].measurements[position].is_nan()))
}

// This many values, beyond each class's first, are enough for the search to judge a measurement.
const enough_spare_values = 5

// A few coarse values often agree by chance, and having no spread counts as overwhelming evidence.
// But in a tiny study, no measurement has many values, so half as many as the fullest has will do.
fn without_scarce<Label: Key + Copy + Owned>(
  examples: [Example<Label>],
  classes: [List<Int>],
  variables: [Variable],
) -> List<Variable> {
  spares =
    variables.map(each => taken_counts(examples, classes, each.position).sum() - classes.size)
  most = spares.max() else return []
  List
    .filled_by(variables.size, at => at)
    .filter(at => spares[at] >= enough_spare_values or 2 * spares[at] >= most)
    .map(at => variables[at])
}

// Every class is flat in the direction of an exact repeat, so rounding would decide the distances
// of a specimen whose repeat is a little off.
fn without_repeats<Label: Key + Copy + Owned>(
  examples: [Example<Label>],
  variables: [Variable],
) -> List<Variable> {
  columns = variables.map(variable => {
    scale = variable.scale
    values = examples.map(example => scale.standardize(example.measurements[variable.position]))
    repeats.Column { rounding: scale.rounding(values), values }
  })

  partial_repeats.independent(columns).map(at => variables[at])
}

// Multiplies each variable's unit by a factor, and returns the sample in those units.
fn rescaled<Label: Key + Copy + Owned>(
  examples: [Example<Label>],
  classes: [List<Int>],
  take variables: List<Variable>,
  unit_factors: fn(Sample) -> List<F64>,
) -> (List<Variable>, Sample) {
  sample = sample_of(examples, classes, variables)
  factors = unit_factors(sample)
  if factors.all(factor => factor == 1.0) { return (variables, sample) }

  for at, factor in factors { variables[at].scale.multiply_unit(factor) }
  in_new_units = sample_of(examples, classes, variables)
  (variables, in_new_units)
}

fn sample_of<Label: Key + Copy + Owned>(
  examples: [Example<Label>],
  classes: [List<Int>],
  variables: [Variable],
) -> Sample {
  Sample.new(classes.map(positions => {
    var points =
      positions.map(at => standardize(values_of(examples[at].measurements, variables), variables))
    points.retain(point => not is_blank(point))
    Group.new(points)
  }))
}
