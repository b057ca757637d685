// Its determinant is 36.
fn sample() -> Symmetric {
  entries = [[4.0, 12.0, -16.0], [12.0, 37.0, -43.0], [-16.0, -43.0, 98.0]]
  Symmetric.filled_by(3, (row, column) => entries[row][column])
}

test "a factor gives the determinant and distances" {
  factor = Cholesky.of(sample())
  expect factor.log_determinant().exp().is_near(36.0, 1e-8)

  // A column of the matrix is as far from zero as its diagonal entry says.
  expect factor.squared_distance([13.0, 38.0, -42.0], [1.0, 1.0, 1.0]).is_near(37.0, 1e-8)
}

test "a restricted matrix has the chosen rows and columns" {
  corners = sample().restricted_to([0, 2])
  expect corners.size() == 2
  expect [corners.at(0, 0), corners.at(0, 1), corners.at(1, 1)] == [4.0, -16.0, 98.0]
}

test "a singular covariance makes points off its line very distant" {
  factor = Cholesky.of(Symmetric.filled_by(2, (_, _) => 1.0))
  expect factor.squared_distance([2.0, 2.0], [0.0, 0.0]).is_near(4.0, 1e-8)
  expect 1e11 < factor.squared_distance([2.0, 3.0], [0.0, 0.0]) < 1e13
}

test "a distance that overflows is infinite" {
  far = [F64.infinity(); 3]
  expect Cholesky.of(sample()).squared_distance(far, [0.0; 3]) == F64.infinity()
}
