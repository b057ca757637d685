import random

test "quantiles match the printed tables" {
  expect quantile(0.95, 1.0, 1.0).is_near(161.448, 0.001)
  expect quantile(0.95, 1.0, 4.0).is_near(7.709, 0.001)
  expect quantile(0.95, 5.0, 10.0).is_near(3.326, 0.001)
  expect quantile(0.99, 10.0, 20.0).is_near(3.368, 0.001)
  expect quantile(0.999, 4.0, 10.0).is_near(11.283, 0.001)
  expect quantile(0.05, 10.0, 5.0).is_near(1.0 / 3.326, 0.001)
}

test "with a variance that's known, quantiles match the tables of chi-square" {
  expect quantile(0.95, 1.0, 1e8).is_near(3.841, 0.001)
  expect (2.0 * quantile(0.95, 2.0, 1e8)).is_near(5.991, 0.001)
  expect (5.0 * quantile(0.99, 5.0, 1e8)).is_near(15.086, 0.001)
  expect (4.0 * quantile(0.999, 4.0, 1e8)).is_near(18.467, 0.001)
  expect (10.0 * quantile(0.05, 10.0, 1e8)).is_near(3.940, 0.001)
  expect (100.0 * quantile(0.999, 100.0, 1e8)).is_near(149.449, 0.001)

  // With many degrees of freedom, the median is two thirds below the mean.
  expect (3001.0 * quantile(0.5, 3001.0, 1e8)).is_near(3000.333, 0.001)
}

test "with two degrees of freedom above, quantiles match the closed form" {
  (probability, below) = (each(1e-20, 0.3, 0.5, 0.999, 1.0 - 1e-16), each(1.0, 2.5, 40.0, 1e6))
  exact = below / 2.0 * (-2.0 / below * (-probability).log1p()).expm1()
  expect (quantile(probability, 2.0, below) / exact).is_near(1.0, 1e-8)
}

// Integrates the density by Simpson's rule, over an angle so that it has no pole and ends.
fn probability_below(value: F64, above: F64, below: F64) -> F64 {
  step = (value * above / below).sqrt().atan() / 4000.0
  var sum = 0.0
  for at in 0..=4000 {
    angle = step * F64(at)
    weight = if at == 0 or at == 4000 { 1.0 } else { F64(2 + 2 * (at % 2)) }
    sum += weight * angle.sin().pow(above - 1.0) * angle.cos().pow(below - 1.0)
  }

  area = (above / 2.0).gamma() * (below / 2.0).gamma() / ((above + below) / 2.0).gamma()
  2.0 * sum * step / 3.0 / area
}

test "the density below a quantile adds up to its probability, however small" {
  probability = each(1e-100, 1e-17, 1e-8, 0.01, 0.49, 0.5, 0.999)
  (above, below) = (each(1.0, 2.0, 3.0, 10.0, 75.0), each(1.0, 2.0, 6.4, 200.0))
  found = probability_below(quantile(probability, above, below), above, below)
  expect (found / probability).is_near(1.0, 1e-6)
}

test "quantiles are finite, and rise with the probability, for any degrees of freedom" (seed: u32) {
  var rng = random.new(seed)
  (above, below) = ((10.0).pow(4.0 * rng.float()).round(), (10.0).pow(9.0 * rng.float()))
  probabilities = [5e-324, 1e-100, 1e-9, 0.1, 0.49, 0.5, 0.9, 0.999, 1.0 - 1e-16]
  values = probabilities.map(probability => quantile(probability, above, below))
  expect values.all(value => 0.0 <= value < 1e33) and values.is_sorted()
}

expect 0.0 < quantile(5e-324, 2.0, 1.0) < 1e-300
