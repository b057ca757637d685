// What a normal class's covariance says about a point's missing variables, given the others.

import math
import ./matrix { Cholesky, Symmetric }

pub type Regression {
  taken: List<Int>,
  missing: List<Int>,
  // The factor of the taken variables' covariance.
  factor: Cholesky,
  // Each missing variable's covariances with the taken ones, whitened by that factor.
  links: List<List<F64>>,
}

pub fn Regression.on(take taken: List<Int>, covariance: Symmetric) -> Regression {
  factor = Cholesky.of_part(covariance, taken)
  missing = List.filled_by(covariance.size(), at => at).filter(at => not taken.has(at))
  links = missing.map(variable => {
    var link = covariance.entries(variable, taken)
    factor.whiten(edit link)
    link
  })

  Regression { taken, missing, factor, links }
}

// Returns the whole point that has these taken values, and the expected value in each gap.
pub fn Regression.fill(self, values: [F64], take center: List<F64>) -> List<F64> {
  var offset = List.filled_by(values.size, at => values[at] - center[@taken[at]])
  @factor.whiten(edit offset)
  for at, variable in @taken { center[variable] = values[at] }
  for at, variable in @missing { center[variable] += math.dot(@links[at], offset) }
  center
}

// Returns the part of two missing variables' covariance that the taken ones explain.
pub fn Regression.explained(self, a: Int, b: Int) -> F64 {
  (first, second) = (@missing.find(a), @missing.find(b))
  math.dot(@links[first else panic("it's missing")], @links[second else panic("it's missing")])
}

// Adds `count` times the covariance that's left among the missing variables to a sum.
pub fn Regression.add_unexplained(self, edit sum: Symmetric, count: F64, covariance: Symmetric) {
  for row, a in @missing {
    for column, b in @missing[..row + 1] {
      left = covariance.at(a, b) - math.dot(@links[row], @links[column])
      sum.set(a, b, sum.at(a, b) + count * left)
    }
  }
}
