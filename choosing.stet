// Chooses the measurements that a model keeps.

part of discriminant

fn choose_measurements<Label: Key + Copy + Owned>(
  given: Dataset,
  options: Options<Label>,
) -> List<Variable> {
  positions = List.filled_by(given.rows[0].size, at => at)
  dataset = given.without_copies(positions)
  usable = positions.filter_map(position => usable_variable(dataset, position))

  // A lone class has nothing to be told apart from, and needs its measurements to spot strangers.
  if options.selection is :keep_all or dataset.rosters.size == 1 {
    return without_repeats(dataset, usable)
  }

  spreads_may_differ =
    options.blends.any(blend => blend.sharing is :borrow(_) and blend.shrinkage < 1.0)
  selected = stepwise.select(dataset, usable, spreads_may_differ)

  // The search can miss a repeat that's tiny beside the measurements that determine it.
  without_repeats(dataset, selected).sorted_by(variable => variable.position)
}

// Returns none unless a measurement varies, and gives every class a center and some class a spread.
fn usable_variable(dataset: Dataset, position: Int) -> Variable? {
  var values = dataset.rows.map(row => row[position])
  if has_gap(values) {
    if dataset.taken_counts(position).has(0) or not dataset.some_class_has_twice(position) {
      return none
    }

    values = without_gaps(values)
  }

  Variable { position, scale: try Scale.of(values) }
}

// Every class is flat in the direction of an exact repeat, so rounding would decide the distances
// of a specimen whose repeat is a little off.
fn without_repeats(dataset: Dataset, variables: [Variable]) -> List<Variable> {
  columns = variables.map(variable => {
    scale = variable.scale
    values = dataset.rows.map(row => scale.standardize(row[variable.position]))
    repeats.Column { rounding: scale.rounding(values), values }
  })

  partial_repeats.independent(columns).map(at => variables[at])
}
