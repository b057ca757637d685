// Times fits and confusion tables of several sizes.

import discriminant { Example, Holdout, Options, Selection }
import random

const options = Options<Int> { allow_gaps: true }

// Five classes, which differ in every third measurement. `missing` is the chance of a gap.
fn generate(count: Size, measurement_count: Size, missing: F64) -> List<Example<Int>> {
  var rng = random.new(1)
  centers = List.filled_by(5, _ => {
    List.filled_by(measurement_count, at => if at % 3 == 0 { rng.normal() } else { 0.0 })
  })

  var examples = List.filled_by(count, at => Example<Int> {
    label: at % 5,
    measurements: centers[at % 5].map(center => center + rng.normal()),
  })

  for edit example in examples {
    for edit value in example.measurements {
      if rng.chance(missing) { value = F64.nan() }
    }
  }

  examples
}

fn time_fit(count: Size, measurement_count: Size, missing: F64) {
  examples = generate(count, measurement_count, missing)
  start = Clock.monotonic()
  kept = discriminant.fit(examples, options).kept().size
  Console.print("fit of {count} x {measurement_count}: kept {kept} in {Clock.monotonic() - start}")
}

fn time_table(count: Size, measurement_count: Size, holdout: Holdout, missing: F64) {
  examples = generate(count, measurement_count, missing)
  start = Clock.monotonic()
  accuracy = discriminant.cross_validate(examples, options, holdout).accuracy()
  elapsed = Clock.monotonic() - start
  Console.print("{holdout} of {count} x {measurement_count}: accuracy {accuracy} in {elapsed}")
}

fn time_selections(count: Size, measurement_count: Size, missing: F64) {
  examples = generate(count, measurement_count, missing)
  for selection in Selection.all {
    start = Clock.monotonic()
    kept = discriminant.fit(examples, Options<Int> { allow_gaps: true, selection }).kept().size
    elapsed = Clock.monotonic() - start
    Console.print("{selection} of {count} x {measurement_count}: kept {kept} in {elapsed}")
  }
}

fn main() {
  for missing in [0.0, 0.2] {
    Console.print("With a share of {missing} missing")
    time_fit(1_000_000, 10, missing)
    time_fit(10_000, 100, missing)
    time_fit(2_000, 300, missing)
    time_fit(100, 2_000, missing)
    time_table(100, 10, :one_at_a_time, missing)
    time_table(1_000, 10, :one_at_a_time, missing)
    if missing == 0.0 { time_table(5_000, 10, :one_at_a_time, missing) }
    time_table(100_000, 20, :folds(10), missing)
    time_selections(60, 40, missing)
    time_selections(100_000, 10, missing)
    if missing == 0.0 { time_selections(10_000, 100, missing) }
  }
}
