// Finds the directions in which a set of vectors spreads most.

import math

// Jacobi's method converges quadratically, and takes about ten sweeps. This only bounds the loop.
const max_sweeps = 100

// Returns vectors that are at right angles to each other, longest first, whose outer products have
// the same sum as those of the given ones. So they're that sum's eigenvectors, and their squared
// lengths are its eigenvalues. This is the one-sided Jacobi method.
pub fn principal(take vectors: List<List<F64>>) -> List<List<F64>> {
  // Spare vectors shrink to rounding errors, which would never settle at right angles.
  total = math.sum_of(vectors, vector => math.dot(vector, vector))
  negligible = max(1e-28 * total, F64.smallest_normal())
  for _ in 0..max_sweeps {
    var is_settled = true
    for second in 0..vectors.size {
      for first in 0..second {
        vectors.edit_two(first, second, (edit a, edit b) => {
          if rotate_apart(edit a, edit b, negligible) { is_settled = false }
        })
      }
    }

    if is_settled {
      return vectors.sorted_by(vector => -math.dot(vector, vector))
    }
  }

  panic("Jacobi's method converges")
}

// Rotates two vectors until they're at right angles. Returns false if that wasn't needed.
fn rotate_apart(edit a: [F64], edit b: [F64], negligible: F64) -> Bool {
  require a.size == b.size

  (a_squared, b_squared, overlap) = (math.dot(a, a), math.dot(b, b), math.dot(a, b))
  if min(a_squared, b_squared) <= negligible { return false }
  if overlap.abs() <= 1e-13 * a_squared.sqrt() * b_squared.sqrt() { return false }

  angle = (2.0 * overlap / (b_squared - a_squared)).atan() / 2.0
  (sine, cosine) = (angle.sin(), angle.cos())
  for at in 0..a.size {
    (a[at], b[at]) = (cosine * a[at] - sine * b[at], sine * a[at] + cosine * b[at])
  }

  true
}
