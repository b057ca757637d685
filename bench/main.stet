// Times fits and confusion tables of several sizes.

import discriminant { Example, Holdout }
import random

// Five classes, which differ in every third measurement.
fn generate(count: Size, measurement_count: Size) -> List<Example<Int>> {
  var rng = random.new(1)
  centers = List.filled_by(5, _ => {
    List.filled_by(measurement_count, at => if at % 3 == 0 { rng.normal() } else { 0.0 })
  })

  List.filled_by(count, at => Example {
    label: at % 5,
    measurements: centers[at % 5].map(center => center + rng.normal()),
  })
}

fn time_fit(count: Size, measurement_count: Size) {
  examples = generate(count, measurement_count)
  start = Clock.monotonic()
  kept = discriminant.fit(examples).kept().size
  Console.print("fit of {count} x {measurement_count}: kept {kept} in {Clock.monotonic() - start}")
}

fn time_table(count: Size, measurement_count: Size, holdout: Holdout) {
  examples = generate(count, measurement_count)
  start = Clock.monotonic()
  accuracy = discriminant.cross_validate(examples, holdout: holdout).accuracy()
  elapsed = Clock.monotonic() - start
  Console.print("{holdout} of {count} x {measurement_count}: accuracy {accuracy} in {elapsed}")
}

fn main() {
  time_fit(1_000_000, 10)
  time_fit(10_000, 100)
  time_fit(2_000, 300)
  time_fit(100, 2_000)
  time_table(1_000, 10, :one_at_a_time)
  time_table(5_000, 10, :one_at_a_time)
  time_table(100_000, 20, :folds(10))
}
