// Its determinant is 36.
fn sample() -> Symmetric {
  entries = [[4.0, 12.0, -16.0], [12.0, 37.0, -43.0], [-16.0, -43.0, 98.0]]
  Symmetric.filled_by(3, (row, column) => entries[row][column])
}

test "a factor gives the determinant and distances" {
  factor = Cholesky.of(sample())
  expect factor.log_determinant().exp().is_near(36.0, 1e-8)

  // A column of the matrix is as far from zero as its diagonal entry says.
  expect factor.squared_distance([13.0, 38.0, -42.0], [1.0, 1.0, 1.0]).is_near(37.0, 1e-8)
}

test "a restricted matrix has the chosen rows and columns" {
  corners = sample().restricted_to([0, 2])
  expect corners.size() == 2
  expect [corners.at(0, 0), corners.at(0, 1), corners.at(1, 1)] == [4.0, -16.0, 98.0]
}

test "a singular covariance makes points off its line very distant" {
  factor = Cholesky.of(Symmetric.filled_by(2, (_, _) => 1.0))
  expect factor.squared_distance([2.0, 2.0], [0.0, 0.0]).is_near(4.0, 1e-8)
  expect 1e11 < factor.squared_distance([2.0, 3.0], [0.0, 0.0]) < 1e13
}

test "a distance that overflows is infinite" {
  far = [F64.infinity(); 3]
  expect Cholesky.of(sample()).squared_distance(far, [0.0; 3]) == F64.infinity()
}

// `entries` has each variable's entry in every vector.
fn sum_factor(covariance: Symmetric, entries: [List<F64>], size: Size) -> SumFactor {
  var factor = SumFactor.empty()
  for at, row in covariance.rows[..size] { factor.add_variable(row[..at], row[at], entries[at]) }
  factor
}

test "the factor of a sum is that of the added-up matrix" (vectors: List<[i8; 3]>) {
  entries = List.filled_by(3, at => vectors.map(vector => F64(vector[at]) / 16.0))
  plain = Cholesky.of(Symmetric.filled_by(3, (a, b) => {
    sample().at(a, b) + math.dot(entries[a], entries[b])
  }))

  for at, row in sum_factor(sample(), entries, 3).sum.rows {
    for column, entry in row { expect entry.is_near(plain.rows[at][column], 1e-6) }
  }

  left = sum_factor(sample(), entries, 2).unexplained_variance([-16.0, -43.0], 98.0, entries[2])
  expect left.sqrt().is_near(plain.rows[2][2], 1e-6)
}

test "a very long vector doesn't round away the covariance that it's added to" {
  unit = Symmetric.filled_by(2, (a, b) => if a == b { 1.0 } else { 0.0 })
  length = each(1e5, 1e8, 1e12)

  // The second variable less the first has a variance of 2, and 9 more from the short vector.
  factor = sum_factor(unit, [[length, 0.0]], 1)
  expect factor.unexplained_variance([0.0], 1.0, [length, 3.0]).is_near(11.0, 1e-6)
}
