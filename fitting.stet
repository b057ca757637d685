// Estimates a model from the examples.

part of discriminant

// Chooses the measurements and the blend, and estimates each class's center and spread.
pub fn fit<Label: Key + Copy + Owned>(
  examples: [Example<Label>],
  options: Options<Label> = Options {},
) -> Model<Label> fails FitError {
  claim succeeds == can_be_fitted(examples, options)

  // `cross_validate` is proved to use this same estimate.
  claim if succeeds { identical(result, estimate(examples, options)) }

  claim if succeeds { result.has_limits_of(options.limit) }

  claim if succeeds { result.allows_gaps == options.allow_gaps }

  claim if succeeds { result.has_costs_of(options) }

  // No label is left out of the comparison of costs and distances, and none is made up.
  claim if succeeds { result.has_classes_of(examples) }

  claim if succeeds { result.has_selection_of(options.selection) }

  check_input(examples, options)
  estimate(examples, options)
}

// The options may name labels that the examples lack, as they do when a whole class is left out.
fn estimate<Label: Key + Copy + Owned>(
  examples: [Example<Label>],
  options: Options<Label>,
) -> Model<Label> {
  claim result.has_classes_of(examples)
  claim result.has_limits_of(options.limit)
  claim if options.prices_each_pair_once() { result.has_costs_of(options) }

  if options.selection is not :better_of_both { return estimate_as_named(examples, options) }

  (selection, total_costs) = compare_selections(examples, options)
  Model { ..estimate_as_named(examples, Options { ..options, selection }), total_costs }
}

// Estimates a model with the search, or by keeping all.
fn estimate_as_named<Label: Key + Copy + Owned>(
  examples: [Example<Label>],
  options: Options<Label>,
) -> Model<Label> {
  require options.selection is not :better_of_both

  claim result.has_classes_of(examples)
  claim result.has_limits_of(options.limit)
  claim if options.prices_each_pair_once() { result.has_costs_of(options) }

  rosters = rosters_by_label(examples)
  rows = examples.map(example => example.measurements[..])
  given = Dataset { rows, rosters: rosters.values() }
  var (variables, sample) = given.sample_for_model(choose_measurements(given, options))

  blend = blend_choice.choose(options.blends, sample)
  if sample.has_gaps() { sample = blending.completed(blend.sharing, sample) }

  labels = rosters.keys()
  log_priors = options.priors.logs(rosters)
  densities = List.filled_by(labels.size, at => {
    group = sample.groups[at]
    Density.new(group.center, blending.covariance(blend, group, sample), log_priors[at])
  })

  Model {
    measurement_count: examples[0].measurements.size,
    classes: classes_of(
      labels,
      rosters.map((_, roster) => roster.size),
      densities,
      sample,
      blend,
      options.limit,
      variables,
    ),
    blend,
    selection: options.selection,
    total_costs: none,
    variables,
    densities: Frozen.of(densities),
    limit: options.limit,
    allows_gaps: options.allow_gaps,
    costs: options.cost_table(labels),
    pooled: blending.covariance(Blend { ..blend, sharing: :pooled }, sample.groups[0], sample),
  }
}

fn classes_of<Label: Key + Copy + Owned>(
  labels: [Label],
  sizes: [Size],
  densities: [Density],
  sample: Sample,
  blend: Blend,
  limit: Limit,
  variables: [Variable],
) -> List<Class<Label>> {
  claim result.size == labels.size and every at, class in result { class.label == labels[at] }
  claim every class in result {
    identical(class.basis, shown_basis(class, result, blend, variables.size))
      and identical(F64(class.distance_limit), limit.as_distance(class.basis))
  }

  worths = List.filled_by(labels.size, at => worth_of(sample.groups[at].counts, sizes[at]))
  pooled_freedom = math.exact_sum(worths) - F64(labels.size)
  classes = List.filled_by(labels.size, at => {
    group = sample.groups[at]
    basis = prediction.Basis {
      dimensions: variables.size,
      example_count: worths[at],
      pooled_freedom,
      shared_fraction: blending.shared_fraction(blend, group),
      shrinkage: blend.shrinkage,
    }

    Class.new(labels[at], sizes[at], group.counts, densities[at], basis, limit, variables)
  })

  classes
}

// Returns each label's roster, which has the numbers of its examples. The labels are in order of
// first appearance.
fn rosters_by_label<Label: Key + Copy + Owned>(
  examples: [Example<Label>],
) -> Map<Label, List<Int>> {
  claim every example in examples { result.has(example.label) }
  claim every label, _ in result { examples.any(example => example.label == label) }

  var rosters = Map<Label, List<Int>>()
  for at, example in examples { rosters.get_or_insert(example.label, []).push(at) }
  rosters
}
