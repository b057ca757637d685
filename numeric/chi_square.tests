test "quantiles match the printed tables" {
  expect quantile(0.95, 1).is_near(3.841, 0.001)
  expect quantile(0.95, 2).is_near(5.991, 0.001)
  expect quantile(0.99, 5).is_near(15.086, 0.001)
  expect quantile(0.999, 4).is_near(18.467, 0.001)
  expect quantile(0.05, 10).is_near(3.940, 0.001)
  expect quantile(0.999, 100).is_near(149.449, 0.001)
}

// With many degrees of freedom, the median is two thirds below the mean.
expect quantile(0.5, 3001).is_near(3000.333, 0.001)
expect quantile(0.999, 0) == 0.0

// With two degrees of freedom, a small quantile is twice its probability.
expect (quantile(1e-20, 2) / 2e-20).is_near(1.0, 1e-9)
