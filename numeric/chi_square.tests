test "quantiles match the printed tables" {
  expect quantile(0.95, 1).is_near(3.841, 0.001)
  expect quantile(0.95, 2).is_near(5.991, 0.001)
  expect quantile(0.99, 5).is_near(15.086, 0.001)
  expect quantile(0.999, 4).is_near(18.467, 0.001)
  expect quantile(0.05, 10).is_near(3.940, 0.001)
  expect quantile(0.999, 100).is_near(149.449, 0.001)
}

// With many degrees of freedom, the median is two thirds below the mean.
expect quantile(0.5, 3001).is_near(3000.333, 0.001)
expect quantile(0.999, 0) == 0.0

// With two degrees of freedom, a small quantile is twice its probability.
expect (quantile(1e-20, 2) / 2e-20).is_near(1.0, 1e-9)

// Integrates the density by Simpson's rule, over the root of the value so that it has no pole.
fn probability_below(value: F64, freedom: Size) -> F64 {
  (step, half) = (value.sqrt() / 4000.0, F64(freedom) / 2.0)
  var sum = 0.0
  for at in 0..=4000 {
    root = step * F64(at)
    weight = if at == 0 or at == 4000 { 1.0 } else { F64(2 + 2 * (at % 2)) }
    sum += weight * root.powi(freedom - 1) * (-root * root / 2.0).exp()
  }

  sum * step / 3.0 / ((2.0).pow(half - 1.0) * half.gamma())
}

test "the density below a quantile adds up to its probability, however small" {
  (probability, freedom) =
    (each(1e-100, 1e-17, 1e-8, 0.01, 0.49, 0.5, 0.999), each(1, 2, 3, 10, 75))
  expect (probability_below(quantile(probability, freedom), freedom) / probability).is_near(
    1.0,
    1e-6,
  )
}

expect 0.0 < quantile(5e-324, each(1, 2)) < 1e-300
