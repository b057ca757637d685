// Chooses measurements by adding or dropping one at a time, for as long as that raises the score in
// criterion.stet. The search has these layers, each of which runs the next:
//
// 1. `select` passes over scarce measurements, and searches again where gaps only let it screen.
// 2. `by_centers_then_spreads` finds what tells the centers apart, and then adds for the spreads.
// 3. `with_stand_ins` searches again for the examples that lack what was found.
// 4. `with_rare_traits_last` lets rare traits only add to what's kept without them.
// 5. `from_both_ends` climbs from the fewest measurements and from the most, and takes the better.
// 6. `climb` takes one step at a time.

import ./completion
import ./criterion { Criterion, Subset, with_all_but_repeats }
import ./dataset { Dataset }
import ./sample { Sample }
import ./ties
import ./variables { Variable }

// Returns the measurements to keep, starting with those that tell the centers apart.
pub fn select(dataset: Dataset, variables: [Variable], spreads_may_differ: Bool) -> List<Variable> {
  offered = without_scarce(dataset, variables)
  (_, sample) = dataset.rescaled(offered, unit_factors)
  is_screening = only_screens(sample)
  selected = by_centers_then_spreads(sample, spreads_may_differ).map(at => offered[at])
  if not is_screening { return selected }

  (_, shortlist) = dataset.rescaled(selected, unit_factors)
  by_centers_then_spreads(shortlist, spreads_may_differ).map(at => selected[at])
}

// This many values, beyond each class's first, are enough for the search to judge a measurement.
const enough_spare_values = 5

// A few coarse values often agree by chance, and having no spread counts as overwhelming evidence.
// But in a tiny study, no measurement has many values, so half as many as the fullest has will do.
fn without_scarce(dataset: Dataset, variables: [Variable]) -> List<Variable> {
  spares = variables.map(each => dataset.taken_counts(each.position).sum() - dataset.rosters.size)
  most = spares.max() else return []
  List
    .filled_by(variables.size, at => at)
    .filter(at => spares[at] >= enough_spare_values or 2 * spares[at] >= most)
    .map(at => variables[at])
}

// The finest detail that's safely above the variance floor, and what the criterion calls a repeat.
const least_detail = 1e-2

// Returns what to multiply each variable's unit by before a search. A far class can make the unit
// so long that the differences between the other classes would be taken for rounding.
fn unit_factors(sample: Sample) -> List<F64> {
  factors =
    List.filled_by(sample.dimensions(), at => { min(sample.finest_detail(at) / least_detail, 1.0) })

  // The evidence from a flat variable rests on its floor. If others had a lower one, a total and
  // its other parts would seem to tell more than the flat part itself.
  least = factors.min() else 1.0
  List.filled_by(factors.size, at => if sample.is_flat(at) { least } else { factors[at] })
}

// Says whether the examples are too few to tell what so many measurements say about each other's
// gaps. What's selected then needs a second search, by itself.
fn only_screens(sample: Sample) -> Bool {
  sample.has_gaps() and sample.dimensions() > sample.freedom()
}

fn with_gaps_filled(take sample: Sample) -> Sample {
  if not sample.has_gaps() { return sample }
  if only_screens(sample) {
    completion.for_screening(sample)
  } else {
    completion.for_comparing(sample)
  }
}

fn by_centers_then_spreads(take given: Sample, spreads_may_differ: Bool) -> List<Int> {
  if given.dimensions() == 0 { return [] }

  sample = with_gaps_filled(given)
  by_centers = Search.new(Criterion.of_centers(sample), required: []).with_stand_ins()
  if not spreads_may_differ { return by_centers }

  // This criterion charges each measurement for its correlations too, so left to itself it would
  // drop some that tell the centers apart.
  with_spreads = Criterion.of_centers_and_spreads(sample)
  by_centers + Search.new(with_spreads, required: by_centers).with_stand_ins()
}

// What one search may do. A layer that wants something else makes a new one.
type Search {
  criterion: read Criterion,
  // The measurements that are never dropped.
  required: List<Int>,
  // The others that may be kept.
  offered: List<Int>,
  // How much the evidence counts for, which is less in a search for just some of the examples.
  share: F64 = 1.0,
}

fn Search.new(criterion: Criterion, take required: List<Int>) -> Search {
  all = List.filled_by(criterion.sample.dimensions(), at => at)
  Search { criterion, offered: all.filter(variable => not required.has(variable)), required }
}

// Returns the measurements to keep beside the required ones. The evidence is that for a whole
// specimen, so one that has gaps can seem to make others needless. Any that are found with gaps are
// therefore set aside, and the search is run again for the examples that lack them.
fn Search.with_stand_ins(self) -> List<Int> {
  // The uncovered examples have none of the measurements that were set aside so far.
  var search = self, additions = List<Int>(), uncovered = holdings_of(@criterion.sample)
  loop {
    found = search.with_rare_traits_last().filter(variable => not search.required.has(variable))
    additions += found
    aside = found.filter(variable => count_without(variable, uncovered) > 0)
    if aside.is_empty() { return additions }

    search = search.for_stand_ins(found, aside, uncovered)

    // What stands in may have gaps too. That only matters to examples with nothing to fall back on.
    uncovered.retain(each => not each.has_any(aside))
  }
}

// However few examples lack a measurement, one that clearly sorts them should stay.
const least_share = 0.2

// Returns the search for what can stand in for the measurements that were set aside. That has to
// add to the others that were found, and be in some example that needs it.
fn Search.for_stand_ins(take self, found: [Int], aside: [Int], uncovered: [Holding]) -> Search {
  from self

  in_need = uncovered.filter(each => not each.has_all(aside))
  most_lacking = aside.map(variable => count_without(variable, in_need)).max()
    else panic("something was set aside")
  Search {
    criterion: @criterion,
    required: @required + found.filter(variable => not aside.has(variable)),
    offered: @offered.filter(at => not found.has(at) and in_need.any(each => each.taken.has(at))),
    share: max(F64(most_lacking) / F64(@criterion.sample.size), least_share),
  }
}

// How many of a class's examples have just these measurements.
type Holding { taken: [Int], count: Int }

fn holdings_of(sample: Sample) -> List<Holding> {
  var holdings = List<Holding>()
  for group in sample.groups {
    for each in group.patterns.value {
      holdings.push(Holding { taken: each.taken, count: each.points.size })
    }
  }

  holdings
}

fn Holding.has_any(self, variables: [Int]) -> Bool { variables.any(at => @taken.has(at)) }

fn Holding.has_all(self, variables: [Int]) -> Bool { variables.all(at => @taken.has(at)) }

fn count_without(variable: Int, holdings: [Holding]) -> Int {
  holdings.sum(each => if each.taken.has(variable) { 0 } else { each.count })
}

// Enough rare traits can add up to a class's very label by chance. Having no spread, they'd then
// seem to leave nothing for other measurements to tell. So they only add to what's kept without
// them, and aren't all tried together unless the examples far outnumber the measurements.
fn Search.with_rare_traits_last(self) -> List<Int> {
  sample = @criterion.sample
  common = @offered.filter(variable => not sample.is_rare_trait(variable))
  trait_count = @offered.size - common.size
  if sample.groups.all(group => group.size > 2 * trait_count) {
    return @from_both_ends(sample.freedom())
  }

  required = Search { ..self, offered: common }.from_both_ends(sample.freedom())
  offered = @offered.filter(variable => not required.has(variable))
  Search { ..self, required, offered }.from_both_ends(sample.freedom() / 2)
}

// Starting from all the measurements finds those that only help together. That's only tried if they
// number no more than `most_together`.
fn Search.from_both_ends(self, most_together: Int) -> List<Int> {
  var peaks: List<Subset> = [@climb(@required)]
  everything = with_all_but_repeats(@criterion.sample, @required, @offered)
  if everything.size <= most_together { peaks.push(@climb(everything)) }

  peaks[ties.first_best(peaks.map(peak => @score(peak)), @criterion.sample.size)].kept
}

// Takes the best step until it doesn't help. The score always rises, so no subset comes up twice.
fn Search.climb(self, start: [Int]) -> Subset {
  example_count = @criterion.sample.size
  var current = @criterion.evaluate(start), score = @score(current)
  loop {
    scores = @scores_after_a_step(current)
    variable = ties.first_best(scores, example_count)
    if scores[variable] == -F64.infinity() { return current }

    next = @criterion.evaluate(toggled(current.kept, variable))
    next_score = @score(next)
    if not ties.beats(next_score, score, example_count) { return current }
    (current, score) = (next, next_score)
  }
}

fn Search.score(self, subset: Subset) -> F64 {
  @criterion.score(subset.kept, @share * subset.evidence)
}

// Returns the score after adding or dropping each measurement. A step that isn't allowed scores
// minus infinity.
fn Search.scores_after_a_step(self, from: Subset) -> List<F64> {
  List.filled_by(@criterion.sample.dimensions(), variable => {
    if not @offered.has(variable) { return -F64.infinity() }

    evidence = @criterion.evidence_after_step(from, variable) else return -F64.infinity()
    @criterion.score(toggled(from.kept, variable), @share * evidence)
  })
}

fn toggled(kept: [Int], variable: Int) -> List<Int> {
  if kept.has(variable) {
    kept.filter(each => each != variable)
  } else {
    (kept + [variable]).sorted()
  }
}
