// The scatters are (2, 0, 2), (8, 8, 8) and nothing, so the pooled covariance is (2.5, 2, 2.5).
pub fn uneven_groups() -> Sample {
  Sample.new([
    Group.new([[-1.0, 0.0], [1.0, 0.0], [0.0, -1.0], [0.0, 1.0]]),
    Group.new([[3.0, 3.0], [7.0, 7.0]]),
    Group.new([[9.0, 0.0]]),
  ])
}

fn entries(blend: Blend, group: Int) -> [F64; 3] {
  sample = uneven_groups()
  spread = covariance(blend, sample.groups[group], sample)
  [spread.at(0, 0), spread.at(0, 1), spread.at(1, 1)]
}

expect entries(Blend { sharing: :pooled }, each(0..3)) == [2.5, 2.0, 2.5]
expect entries(Blend { sharing: :pooled, shrinkage: 0.75 }, 0) == [2.5, 0.5, 2.5]
expect entries(Blend { sharing: :borrow(0.0) }, 0) == [2.0 / 3.0, 0.0, 2.0 / 3.0]
expect entries(Blend { sharing: :borrow(1.0) }, 0) == [1.125, 0.5, 1.125]

test "a small class borrows even when it's asked not to" {
  expect entries(Blend { sharing: :borrow(0.0) }, 1) == [3.875, 3.5, 3.875]
  expect entries(Blend { sharing: :borrow(0.0) }, 2) == [2.5, 2.0, 2.5]
}
