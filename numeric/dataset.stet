// The examples in the user's units, without their labels. It makes the samples that the statistics
// work on.

import ./copies
import ./sample { Group, Sample, is_blank }
import ./variables { Variable, standardize, values_of }

pub data Dataset {
  // Every example's measurements, by its number.
  rows: [[F64]],
  // For each class, the numbers of its examples that count.
  rosters: List<List<Int>>,
}

// Stops counting the examples that these measurements show to be copies.
pub fn Dataset.without_copies(self, positions: [Int]) -> Dataset {
  from self

  rosters = copies.without_copies(@rosters, positions.size, (row, at) => @rows[row][positions[at]])
  Dataset { rows: @rows, rosters }
}

// Returns how many examples of each class have a measurement.
pub fn Dataset.taken_counts(self, position: Int) -> List<Int> {
  @rosters.map(roster => @taken_count(roster, position))
}

fn Dataset.taken_count(self, roster: [Int], position: Int) -> Int {
  roster.count(row => not @rows[row][position].is_nan())
}

// A measurement has no spread to estimate unless some class has it twice.
pub fn Dataset.some_class_has_twice(self, position: Int) -> Bool {
  @rosters.any(roster => @taken_count(roster, position) > 1)
}

// Returns the sample that a model is estimated from, and the kept variables in its units.
pub fn Dataset.sample_for_model(self, take kept: List<Variable>) -> (List<Variable>, Sample) {
  // Copies are found afresh in the kept measurements, since a dropped one mustn't change an answer.
  positions = kept.map(variable => Int(variable.position))
  var counted = @without_copies(positions)

  // With gaps, a measurement's only two values in a class may be in examples that now seem equal.
  if not positions.all(position => counted.some_class_has_twice(position)) { counted = self }

  // The variance floor mustn't be swamped by a wide class's rounding errors, or swamp a narrow
  // class's spread. Changing a measurement's unit avoids both, and leaves the classes with the same
  // floor wherever that's possible, so that collinear measurements favor none of them.
  counted.rescaled(kept, plain => List.filled_by(plain.dimensions(), at => plain.unit_factor(at)))
}

// Multiplies each variable's unit by a factor, and returns the sample in those units.
pub fn Dataset.rescaled(
  self,
  take variables: List<Variable>,
  unit_factors: fn(Sample) -> List<F64>,
) -> (List<Variable>, Sample) {
  sample = @sample_of(variables)
  factors = unit_factors(sample)
  if factors.all(factor => factor == 1.0) { return (variables, sample) }

  for at, factor in factors { variables[at].scale.multiply_unit(factor) }
  in_new_units = @sample_of(variables)
  (variables, in_new_units)
}

fn Dataset.sample_of(self, variables: [Variable]) -> Sample {
  Sample.new(@rosters.map(roster => {
    var points = roster.map(row => standardize(values_of(@rows[row], variables), variables))
    points.retain(point => not is_blank(point))
    Group.new(points)
  }))
}
