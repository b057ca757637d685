// Compares verdicts with the textbook formulas, worked out in the examples' own units.

import discriminant { Blend, Cost, Example, Options, fit }
import math
import random
import ./helpers { are_near, cloud }

type Matrix = List<List<F64>>

fn matrix_of(entry: fn(Int, Int) -> F64) -> Matrix {
  List.filled_by(3, a => List.filled_by(3, b => entry(a, b)))
}

fn determinant(m: Matrix) -> F64 {
  math.sum_of([(0, 1, 2), (1, 2, 0), (2, 0, 1)], ((a, b, c)) => {
    m[0][a] * (m[1][b] * m[2][c] - m[1][c] * m[2][b])
  })
}

// Solves by Cramer's rule.
fn squared_distance(covariance: Matrix, offset: [F64]) -> F64 {
  math.sum_of([0, 1, 2], at => {
    replaced = matrix_of((a, b) => if b == at { offset[a] } else { covariance[a][b] })
    offset[at] * determinant(replaced) / determinant(covariance)
  })
}

fn offset_from(label: Str, point: [F64], examples: [Example<Text>]) -> List<F64> {
  members = examples.filter(example => example.label == label)
  List.filled_by(3, at => {
    point[at] - math.sum_of(members, member => member.measurements[at]) / F64(members.size)
  })
}

fn covariance_of(label: Str, asked: F64, shrinkage: F64, examples: [Example<Text>]) -> Matrix {
  offsets = examples.map(example => offset_from(example.label, example.measurements, examples))
  size = examples.count(example => example.label == label)
  borrowed = if size < 5 { max(asked, 4.0) } else { asked }
  matrix_of((a, b) => {
    var own = 0.0, pooled = 0.0
    for at, offset in offsets {
      if examples[at].label == label { own += offset[a] * offset[b] }
      pooled += offset[a] * offset[b] / F64(examples.size - 3)
    }

    shared = (own + borrowed * pooled) / (F64(size - 1) + borrowed)
    (1.0 - shrinkage) * shared + if a == b { shrinkage * pooled } else { 0.0 }
  })
}

test "distances, probabilities and expected costs match the textbook formulas" (seed: u32) {
  var rng = random.new(seed)
  labels: List<Text> = ["a", "b", "c"]
  sizes = [12, 1 + rng.below(8), 1 + rng.below(8)]
  examples = cloud(edit rng, "a", sizes[0], [0.0, 500.0, 1.0], [1.0, 40.0, 0.1])
    + cloud(edit rng, "b", sizes[1], [1.0, 520.0, 1.0], [2.0, 30.0, 0.1])
    + cloud(edit rng, "c", sizes[2], [0.0, 480.0, 1.1], [1.0, 60.0, 0.2])
  amounts = matrix_of((_, _) => rng.float() * 9.0)
  var costs = List<Cost<Text>>()
  for a, actual in labels {
    for b, decided in labels { costs.push(Cost { actual, decided, amount: amounts[a][b] }) }
  }

  (borrowed, shrinkage) = (F64(rng.below(7)), F64(rng.below(4)) / 4.0)
  blend = Blend { sharing: :borrow(borrowed), shrinkage }
  model = fit(examples, Options { costs, blends: [blend], selection: :keep_all })
  specimen = [rng.normal(), 500.0 + 40.0 * rng.normal(), 1.0 + 0.1 * rng.normal()]
  assessments = model.classify(specimen).assessments

  var weights = List<F64>()
  for at, label in labels {
    covariance = with_floor(covariance_of(label, borrowed, shrinkage, examples), examples)
    square = squared_distance(covariance, offset_from(label, specimen, examples))
    expect (assessments[at].distance / square.sqrt()).is_near(1.0, 1e-8)
    weights.push(F64(sizes[at]) * (-square / 2.0).exp() / determinant(covariance).sqrt())
  }

  probabilities = weights.map(weight => weight / math.sum(weights))
  expected_costs = List.filled_by(3, b => math.dot(probabilities, amounts.map(row => row[b])))
  expect are_near(assessments.map(each => each.probability), probabilities, 1e-8)
  expect are_near(assessments.map(each => each.expected_cost), expected_costs, 1e-7)
}

// Adds a trillionth of each measurement's overall variance.
fn with_floor(take covariance: Matrix, examples: [Example<Text>]) -> Matrix {
  for at in 0..3 {
    values = examples.map(example => example.measurements[at])
    mean = math.sum(values) / F64(values.size)
    variance = math.sum_of(values, value => (value - mean).powi(2)) / F64(values.size)
    covariance[at][at] += 1e-12 * variance
  }

  covariance
}
