// A class's spread is a blend of its own covariance, the pooled one, and the pooled variances
// alone.

import ./matrix { Symmetric }
import ./sample { Group, Sample }

pub type Fraction = F64 where 0.0 <= it <= 1.0
pub type ExampleCount = F64 where 0.0 <= it <= F64.max_value()

// With `pooled`, every class has the same spread, which is linear discriminant analysis. With
// `borrow`, each class adds that many examples' worth of the pooled spread to its own, so a small
// class leans on it more than a large one. Borrowing 0 is quadratic discriminant analysis.
pub type Sharing = pooled | borrow(ExampleCount)

// `shrinkage` is how far each spread then moves toward the pooled variances, with no correlations.
pub data Blend { sharing: Sharing, shrinkage: Fraction = 0.0 }

// Returns the fraction of a class's spread that's the pooled one.
pub fn shared_fraction(blend: Blend, group: Group) -> F64 {
  blend.sharing_for(group).fraction(group.freedom())
}

// A class borrows whatever was asked, unless it's too small to span the measurements with one
// example left out. Nothing can vouch for its own spread then, so it borrows enough to span them.
fn Blend.sharing_for(self, group: Group) -> Sharing {
  spanning = group.center.size + 1
  match @sharing {
    :borrow(count) if group.points.size <= spanning => :borrow(max(count, F64(spanning)))
    else => @sharing
  }
}

fn Sharing.fraction(self, own_freedom: Int) -> F64 {
  match self {
    :pooled => 1.0
    :borrow(_) if own_freedom == 0 => 1.0
    :borrow(count) => count / (count + F64(own_freedom))
  }
}

pub fn covariance(blend: Blend, group: Group, sample: Sample) -> Symmetric {
  blend.weights(group, sample, left_out: 0).covariance(group, sample)
}

// What multiplies a group's scatter, the sum of all the groups' scatters, and the pooled variances.
type Weights { own: F64, all: F64, variances: F64 }

// Returns the weights for scatters that lack `left_out` of the group's examples.
fn Blend.weights(self, group: Group, sample: Sample, left_out: Int) -> Weights {
  own_freedom = group.freedom() - left_out
  shared = @sharing_for(group).fraction(own_freedom)
  unshrunk = 1.0 - @shrinkage
  Weights {
    own: if own_freedom == 0 { 0.0 } else { unshrunk * (1.0 - shared) / F64(own_freedom) },
    all: unshrunk * shared / F64(sample.freedom() - left_out),
    variances: @shrinkage,
  }
}

fn Weights.covariance(self, group: Group, sample: Sample) -> Symmetric {
  of_pooled = @all * F64(sample.freedom())
  Symmetric.filled_by(sample.dimensions(), (a, b) => {
    weight = if a == b { of_pooled + @variances } else { of_pooled }
    @own * group.scatter.at(a, b) + weight * sample.pooled.at(a, b)
  })
}
