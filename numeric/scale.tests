expect Scale.of([]) is none
expect Scale.of([0.1, 0.1, 0.1]) is none

test "standard units are the same for tiny, ordinary and huge values" {
  unit = each(5e-324, 1e-200, 1.0, 1e200, 1.9e307)
  values = [2.0, 4.0, 4.0, 4.0, 5.0, 5.0, 7.0, 9.0].map(value => value * unit)
  scale = Scale.of(values) else panic("the values vary")
  expect scale.standardize(9.0 * unit).is_near(2.0, 1e-12)
  expect (scale.restore(-1.5) / unit).is_near(2.0, 1e-12)
  expect (scale.restore_length(1.0) / unit).is_near(2.0, 1e-12)
}
