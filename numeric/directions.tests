fn outer_sum(vectors: [List<F64>], a: Int, b: Int) -> F64 {
  math.sum_of(vectors, vector => vector[a] * vector[b])
}

test "principal vectors are ordered, at right angles, and keep the spread" (rows: List<[i8; 3]>) {
  vectors = rows.map(row => row.map(value => F64(value) / 128.0))
  found = principal(vectors)
  for at, vector in found {
    for earlier in found[..at] {
      expect math.dot(vector, earlier).abs() < 1e-10
      expect math.dot(earlier, earlier) >= math.dot(vector, vector)
    }
  }

  for a in 0..3 {
    for b in 0..3 {
      expect outer_sum(found, a, b).is_near(outer_sum(vectors, a, b), 1e-10)
    }
  }
}
