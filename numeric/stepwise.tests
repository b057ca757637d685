import ./criterion { graded_sample }
import ./sample { Group }

test "a climb ends where no step helps, and the shortcut scores each step exactly" (
  seed: u32,
  with_spreads: Bool,
  from_all: Bool,
) {
  sample = graded_sample(seed)
  criterion = if with_spreads {
    Criterion.of_centers_and_spreads(sample)
  } else {
    Criterion.of_centers(sample)
  }

  start: List<Int> = if from_all { [0, 1, 2, 3, 4] } else { [] }
  search = Search.new(criterion, [])
  peak = search.climb(start)
  for variable, predicted in search.scores_after_a_step(peak) {
    actual = search.score(criterion.evaluate(toggled(peak.kept, variable)))
    expect predicted.is_near(actual, 1e-8)

    // The best step may tie with an earlier one, which ties with staying.
    expect actual <= search.score(peak) + 2.0 * 0.01 + 1e-7
  }
}

test "a required measurement stays, even if it's useless and no other step is allowed" {
  group = Group.new([[0.0, 0.0], [1.0, 1.0], [2.0, 2.0]])
  sample = Sample.new([group, group])
  criterion = Criterion.of_centers_and_spreads(sample)
  expect Search.new(criterion, []).with_rare_traits_last().is_empty()

  required: List<Int> = [each(0, 1)]
  expect Search.new(criterion, required).with_rare_traits_last() == required
}
