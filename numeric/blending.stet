// A class's spread is a blend of its own covariance, the pooled one, and the pooled variances
// alone. This says what spread a blend gives, and blend_choice.stet picks one.

import ./completion
import ./matrix { Symmetric }
import ./sample { Group, Sample }

pub type Fraction = F64 where 0.0 <= it <= 1.0
pub type ExampleCount = F64 where 0.0 <= it <= F64.max_value()

// With `pooled`, every class has the same spread, which is linear discriminant analysis. With
// `borrow`, each class adds that many examples' worth of the pooled spread to its own, so a small
// class leans on it more than a large one. Borrowing 0 is quadratic discriminant analysis.
pub type Sharing = pooled | borrow(ExampleCount)

// `shrinkage` is how far each spread then moves toward the pooled variances, with no correlations.
pub data Blend { sharing: Sharing, shrinkage: Fraction = 0.0 }

// Returns the fraction of a class's spread that's the pooled one. Gaps raise it, since they're
// partly filled from the pooled spread too.
pub fn shared_fraction(blend: Blend, group: Group) -> F64 {
  blend.sharing_for(group).fraction(group.worth() - 1.0)
}

// A class borrows whatever was asked, unless it's too small to span the measurements with one
// example left out. Nothing can vouch for its own spread then, so it borrows enough to span them.
// With gaps, it's as small as the number of its examples that have its scarcest measurement.
fn Blend.sharing_for(self, group: Group) -> Sharing {
  spanning = group.center.size + 1
  scarcest = group.counts.min() else group.size
  match @sharing {
    :borrow(count) if scarcest <= spanning => :borrow(max(count, F64(spanning)))
    else => @sharing
  }
}

fn Sharing.fraction(self, own_freedom: F64) -> F64 {
  match self {
    :pooled => 1.0
    :borrow(_) if own_freedom == 0.0 => 1.0
    :borrow(count) => count / (count + own_freedom)
  }
}

// Returns the centers and scatters that allow for a sample's gaps, if its groups share like this.
// Shrinkage comes afterward, as it would hide what an example's other variables say about its gaps.
pub fn completed(sharing: Sharing, sample: Sample) -> Sample {
  completion.completed(sample, sample.groups.map(group => Blend { sharing }.pooled_share(group)))
}

// Returns the fraction of a group's spread that's the pooled one, once its gaps are filled.
internal fn Blend.pooled_share(self, group: Group) -> F64 {
  @sharing_for(group).fraction(F64(group.freedom()))
}

pub fn covariance(blend: Blend, group: Group, sample: Sample) -> Symmetric {
  blend.weights(group, sample, left_out: 0).covariance(group, sample)
}

// What multiplies a group's scatter, the sum of all the groups' scatters, and the pooled variances.
internal data Weights { own: F64, all: F64, variances: F64 }

// Returns the weights for scatters that lack `left_out` of the group's examples, and `elsewhere` of
// the other groups'.
internal fn Blend.weights(
  self,
  group: Group,
  sample: Sample,
  left_out: Int,
  elsewhere: Int = 0,
) -> Weights {
  own_freedom = group.freedom() - left_out
  shared = @sharing_for(group).fraction(F64(own_freedom))
  unshrunk = 1.0 - @shrinkage
  Weights {
    own: if own_freedom == 0 { 0.0 } else { unshrunk * (1.0 - shared) / F64(own_freedom) },
    all: unshrunk * shared / F64(sample.freedom() - left_out - elsewhere),
    variances: @shrinkage,
  }
}

internal fn Weights.covariance(self, group: Group, sample: Sample) -> Symmetric {
  of_pooled = @all * F64(sample.freedom())
  Symmetric.filled_by(sample.dimensions(), (a, b) => {
    weight = if a == b { of_pooled + @variances } else { of_pooled }
    @own * group.scatter.at(a, b) + weight * sample.pooled.at(a, b)
  })
}
