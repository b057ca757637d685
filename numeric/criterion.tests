import random
import ./sample { Group }

// Four classes, whose centers and spreads differ more in the later measurements.
pub fn graded_sample(seed: u32) -> Sample {
  var rng = random.new(seed)
  Sample.new([1, 3, 8, 12].map(size => {
    step = rng.normal()
    Group.new(List.filled_by(size, _ => {
      List.filled_by(5, at => rng.normal() + F64(at) * step * (1.0 + rng.normal()) / 2.0)
    }))
  }))
}

test "the evidence from centers is the log of Wilks' lambda" {
  // The sums of squares are 4 within the groups, and 104 in all.
  sample = Sample.new([Group.new([[0.0], [2.0]]), Group.new([[10.0], [12.0]])])
  expect Criterion.of_centers(sample).evaluate([0]).evidence.is_near(4.0 * (26.0).ln(), 1e-9)
}

test "the evidence from spreads is Box's M, with four examples borrowed" {
  // The sums of squares are 2, 32 and 0 within the groups, and 472 / 3 in all.
  sample =
    Sample.new([Group.new([[0.0], [2.0]]), Group.new([[7.0], [11.0], [15.0]]), Group.new([[5.0]])])
  pooled = 34.0 / 3.0
  (first, second) = ((2.0 + 4.0 * pooled) / 5.0, (32.0 + 4.0 * pooled) / 6.0)
  box = 11.0 * pooled.ln() - 5.0 * first.ln() - 6.0 * second.ln()
  wilks = 6.0 * (472.0 / 3.0 / 34.0).ln()
  expect Criterion.of_centers_and_spreads(sample).evaluate([0]).evidence.is_near(wilks + box, 1e-9)
}

test "a measurement's price counts its parameters, luck and the freedom that's left" {
  // There are 24 examples of 5 measurements in 4 classes, of which 3 have a spread.
  sample = graded_sample(1)
  luck = (5.0).ln()
  of_centers = 24.0 * (26.0 / 20.0 * 25.0 / 19.0).ln() + 48.0 * (luck / 20.0 + luck / 19.0)
  expect Criterion.of_centers(sample).price(2).is_near(of_centers, 1e-9)

  with_spreads = of_centers + 48.0 * (2.0 / 20.0 + 4.0 / 19.0)
  expect Criterion.of_centers_and_spreads(sample).price(2).is_near(with_spreads, 1e-9)
  expect Criterion.of_centers(sample).price(21) == F64.infinity()
}

test "long tails raise a measurement's price" {
  // The kurtosis is 7 in the first measurement, and 1 in the second.
  group = Group.new(List.filled_by(14, at => {
    [if at < 2 { F64(2 * at - 1) } else { 0.0 }, F64(at % 2)]
  }))

  sample = Sample.new([group, group])
  surcharges = Criterion.of_centers_and_spreads(sample).surcharges
  expect surcharges[0].is_near(4.0 * (1.0 + (2.0).ln()), 1e-9) and surcharges[1] == 0.0
}
