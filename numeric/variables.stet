// A variable is a measurement that's in use, in standard units.

import ./scale { Scale }

// `position` is its place among a specimen's measurements.
pub data Variable { position: Size, scale: Scale }

pub fn values_of(measurements: [F64], variables: [Variable]) -> List<F64> {
  variables.map(variable => measurements[variable.position])
}

// Takes a value for each variable. A gap stays NaN.
pub fn standardize(take values: List<F64>, variables: [Variable]) -> List<F64> {
  claim result.size == old values.size

  for at, variable in variables { values[at] = variable.scale.standardize(values[at]) }
  values
}
