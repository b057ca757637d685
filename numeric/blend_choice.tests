import random
import ./blending { uneven_groups }
import ./left_out { score_by_refitting }
import ./sample { Group }

test "the chosen blend is the one that refitting scores highest" (seed: u32) {
  var rng = random.new(seed)
  sample = Sample.new([2, 5, 9].map(size => {
    width = 0.5 + 2.0 * rng.float()
    Group.new(List.filled_by(size, _ => List.filled_by(2, _ => width * rng.normal())))
  }))

  amounts = [(16.0, 0.5), (16.0, 0.0), (1.0, 0.5), (1.0, 0.0), (0.0, 1.0)]
  blends = amounts.map(((count, shrinkage)) => Blend { sharing: :borrow(count), shrinkage })
  scores = amounts.map(((count, shrinkage)) => score_by_refitting(count, shrinkage, sample))
  first_best = scores.find_where(score => scores.all(other => other <= score + 0.01))
  expect blends.find(by_likelihood(blends, Samples.for_each(blends, sample))) == first_best
  if not sample.has_odd_value() { expect blends.find(choose(blends, sample)) == first_best }
}

test "a blend isn't chosen if one example gives a class all of its spread" {
  // At the larger sizes, rounding hides the floor, and the rest of the class has no spread at all.
  size = each(1.0, 1e3, 3e3, 1e5, 7e5)
  sample = Sample.new([
    Group.new([0.0, 0.0, 0.0, 0.0, size].map(value => List.filled(1, value))),
    Group.new([-size, 0.0, size, 0.0].map(value => List.filled(1, value))),
  ])

  expect choose([Blend { sharing: :borrow(0.0) }, Blend { sharing: :pooled }], sample).sharing
    == :pooled
}

test "a difference that's within rounding leaves the earlier blend chosen" {
  pair = [
    Blend { sharing: :pooled, shrinkage: 0.5 },
    Blend { sharing: :pooled, shrinkage: 0.5 + 1e-12 },
  ]
  expect choose(pair, uneven_groups()) == pair[0]
  expect choose(pair.reversed(), uneven_groups()) == pair[1]
}

test "a pooled blend only replaces a likelier one that sorts clearly worse" {
  // The flat group takes the other's zeros. A pooled blend gives them back, by the second variable.
  (zeros, sharing) = each((4, Sharing.borrow(0.0)), (5, Sharing.pooled))
  sample = Sample.new([
    Group.new(List.filled_by(20, at => [0.0, F64(at % 3)])),
    Group.new(List.filled_by(20, at => [if at < zeros { 0.0 } else { F64(at) }, F64(3 + at % 3)])),
  ])

  expect choose([Blend { sharing: :pooled }, Blend { sharing: :borrow(0.0) }], sample).sharing
    == sharing
}
