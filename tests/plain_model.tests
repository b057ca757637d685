// Compares classes, verdicts and axes with textbook formulas, worked out in the examples' units.

import discriminant { Blend, Cost, Example, Options, Priors, fit }
import math
import random
import ./helpers { are_near, cloud }

type Matrix = List<List<F64>>

fn matrix_of(entry: fn(Int, Int) -> F64) -> Matrix {
  List.filled_by(3, a => List.filled_by(3, b => entry(a, b)))
}

fn determinant(m: Matrix) -> F64 {
  math.sum_of([(0, 1, 2), (1, 2, 0), (2, 0, 1)], ((a, b, c)) => {
    m[0][a] * (m[1][b] * m[2][c] - m[1][c] * m[2][b])
  })
}

// Solves by Cramer's rule.
fn squared_distance(covariance: Matrix, offset: [F64]) -> F64 {
  math.sum_of([0, 1, 2], at => {
    replaced = matrix_of((a, b) => if b == at { offset[a] } else { covariance[a][b] })
    offset[at] * determinant(replaced) / determinant(covariance)
  })
}

fn times(matrix: Matrix, vector: [F64]) -> List<F64> { matrix.map(row => math.dot(row, vector)) }

fn minus(a: [F64], b: [F64]) -> List<F64> { List.filled_by(3, at => a[at] - b[at]) }

fn center_of(label: Str, examples: [Example<Text>]) -> List<F64> {
  members = examples.filter(example => example.label == label)
  List.filled_by(3, at => {
    math.sum_of(members, member => member.measurements[at]) / F64(members.size)
  })
}

fn scatter_of(label: Str, examples: [Example<Text>]) -> Matrix {
  center = center_of(label, examples)
  offsets = examples
    .filter(example => example.label == label)
    .map(member => minus(member.measurements, center))
  matrix_of((a, b) => math.sum_of(offsets, offset => offset[a] * offset[b]))
}

fn pooled_of(examples: [Example<Text>]) -> Matrix {
  scatters = labels.map(label => scatter_of(label, examples))
  matrix_of((a, b) => math.sum_of(scatters, scatter => scatter[a][b]) / F64(examples.size - 3))
}

fn shrunk(covariance: Matrix, shrinkage: F64, examples: [Example<Text>]) -> Matrix {
  pooled = pooled_of(examples)
  blended = matrix_of((a, b) => {
    (1.0 - shrinkage) * covariance[a][b] + if a == b { shrinkage * pooled[a][a] } else { 0.0 }
  })

  with_floor(blended, examples)
}

const labels: List<Text> = ["a", "b", "c"]

// Examples and options that were drawn at random, with the numbers that the options stand for.
type Study {
  examples: List<Example<Text>>,
  sizes: [Int; 3],
  options: Options<Text>,
  priors: List<F64>,
  // By actual class, and then by decided class.
  amounts: Matrix,
  borrowed: F64,
  shrinkage: F64,
  specimen: [F64; 3],
}

fn Study.new(seed: u32) -> Study {
  var rng = random.new(seed)
  sizes = [12, 1 + rng.below(8), 1 + rng.below(8)]
  examples = cloud(edit rng, "a", sizes[0], [0.0, 500.0, 1.0], [1.0, 40.0, 0.1])
    + cloud(edit rng, "b", sizes[1], [1.0, 520.0, 1.0], [2.0, 30.0, 0.1])
    + cloud(edit rng, "c", sizes[2], [0.0, 480.0, 1.1], [1.0, 60.0, 0.2])

  var amounts = matrix_of((a, b) => if a == b { 0.0 } else { 1.0 }), costs = List<Cost<Text>>()
  for a, actual in labels {
    for b, decided in labels {
      if rng.below(4) == 0 { continue }
      amounts[a][b] = rng.float() * 9.0
      costs.push(Cost { actual, decided, amount: amounts[a][b] })
    }
  }

  rng.shuffle(edit costs)
  (priors, weights) = draw_priors(edit rng, sizes)
  (borrowed, shrinkage) = (F64(rng.below(7)), F64(rng.below(4)) / 4.0)
  blend = Blend { sharing: :borrow(borrowed), shrinkage }
  Study {
    examples,
    sizes,
    options: Options { costs, priors, blends: [blend], selection: :keep_all },
    priors: weights.map(weight => weight / math.sum(weights)),
    amounts,
    borrowed,
    shrinkage,
    specimen: [rng.normal(), 500.0 + 40.0 * rng.normal(), 1.0 + 0.1 * rng.normal()],
  }
}

fn draw_priors(edit rng: random.Rng, sizes: [Int]) -> (Priors<Text>, List<F64>) {
  weights = List.filled_by(3, _ => 0.1 + rng.float())
  match rng.below(3) {
    0 => (:as_in_examples, sizes.map(size => F64(size)))
    1 => (:equal, List.filled(3, 1.0))
    else => (:weights(Map.of([2, 0, 1], at => (labels[at], weights[at]))), weights)
  }
}

fn Study.borrowed_by(self, class: Int) -> F64 {
  if @sizes[class] < 5 { max(@borrowed, 4.0) } else { @borrowed }
}

fn Study.covariance(self, class: Int) -> Matrix {
  (own, pooled) = (scatter_of(labels[class], @examples), pooled_of(@examples))
  borrowed = @borrowed_by(class)
  shared = matrix_of((a, b) => {
    (own[a][b] + borrowed * pooled[a][b]) / (F64(@sizes[class] - 1) + borrowed)
  })

  shrunk(shared, @shrinkage, @examples)
}

test "each class's prior, center and spread match the textbook formulas" (seed: u32) {
  study = Study.new(seed)
  for at, class in fit(study.examples, study.options).classes {
    expect class.label == labels[at] and class.example_count == study.sizes[at]
    expect class.prior.is_near(study.priors[at], 1e-12)
    expect are_near(class.center, center_of(class.label, study.examples), 1e-10)

    (borrowed, covariance) = (study.borrowed_by(at), study.covariance(at))
    expect class.shared_fraction.is_near(borrowed / (borrowed + F64(study.sizes[at] - 1)), 1e-12)

    deviations = List.filled_by(3, a => covariance[a][a].sqrt())
    expect are_near(class.standard_deviations, deviations, 1e-9)
    for a, row in matrix_of((a, b) => covariance[a][b] / (deviations[a] * deviations[b])) {
      expect are_near(class.correlations[a], row, 1e-9)
    }
  }
}

test "distances, probabilities and expected costs match the textbook formulas" (seed: u32) {
  study = Study.new(seed)
  assessments = fit(study.examples, study.options).classify(study.specimen).assessments

  var weights = List<F64>()
  for at, label in labels {
    covariance = study.covariance(at)
    square = squared_distance(covariance, minus(study.specimen, center_of(label, study.examples)))
    expect (assessments[at].distance / square.sqrt()).is_near(1.0, 1e-8)
    weights.push(study.priors[at] * (-square / 2.0).exp() / determinant(covariance).sqrt())
  }

  probabilities = weights.map(weight => weight / math.sum(weights))
  expected_costs = List.filled_by(3, b => math.dot(probabilities, study.amounts.map(row => row[b])))
  expect are_near(assessments.map(each => each.probability), probabilities, 1e-8)
  expect are_near(assessments.map(each => each.expected_cost), expected_costs, 1e-7)
}

// An axis is a direction w for which between * w = separation^2 * within * w, and w' within w = 1.
test "the axes solve the textbook equation, for any priors, sharing and shrinkage" (seed: u32) {
  study = Study.new(seed)
  centers = labels.map(label => center_of(label, study.examples))
  origin = List.filled_by(3, at => math.dot(study.priors, centers.map(center => center[at])))
  offsets = centers.map(center => minus(center, origin))
  between =
    matrix_of((a, b) => math.dot(study.priors, offsets.map(offset => offset[a] * offset[b])))
  within = shrunk(pooled_of(study.examples), study.shrinkage, study.examples)
  total = math.dot(study.priors, offsets.map(offset => squared_distance(within, offset)))

  projection = fit(study.examples, study.options).projection()
  [first, second] = projection.axes else panic("three classes have two axes")
  expect first.separation > second.separation and (first.share + second.share).is_near(1.0, 1e-9)

  position = projection.place(study.specimen)
  for at, axis in projection.axes {
    direction = List.filled_by(3, a => axis.weights[a] / within[a][a].sqrt())
    (spread, square) = (times(within, direction), axis.separation.powi(2))
    expect math.dot(direction, spread).is_near(1.0, 1e-9)
    expect are_near(times(between, direction), spread.map(value => value * square), 1e-7)
    expect axis.share.is_near(square / total, 1e-9)
    expect axis.weights.max() == axis.weights.map(weight => weight.abs()).max()
    expect position[at].is_near(math.dot(direction, minus(study.specimen, origin)), 1e-9)
  }
}

// Adds a trillionth of each measurement's overall variance.
fn with_floor(take covariance: Matrix, examples: [Example<Text>]) -> Matrix {
  for at in 0..3 {
    values = examples.map(example => example.measurements[at])
    mean = math.sum(values) / F64(values.size)
    variance = math.sum_of(values, value => (value - mean).powi(2)) / F64(values.size)
    covariance[at][at] += 1e-12 * variance
  }

  covariance
}
