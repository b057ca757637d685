// Chooses measurements by adding or dropping one at a time, for as long as that raises a score.
//
// The score is the evidence that the classes differ in the kept measurements, less a price for
// keeping them. The usual evidence, Wilks' lambda, only sees differences between centers, so a
// second search adds Box's M, which sees differences between spreads.

import math
import ./completion
import ./matrix { Cholesky, SumFactor, Symmetric }
import ./sample { Sample }
import ./ties

// A measurement with less of its variance left unexplained than this just repeats the kept ones.
// It's never added, since the evidence for it would be made of rounding errors.
const least_new_variance = 1e-10

// Box's M gives each class this many examples' worth of the pooled spread. Without them, a small
// class would be flat in some direction, which would count as overwhelming evidence.
const borrowed_examples = 4.0

// The finest detail that's safely above `least_new_variance` and the variance floor.
const least_detail = 1e-2

// Returns what to multiply each variable's unit by before a search. A far class can make the unit
// so long that the differences between the other classes would be taken for rounding.
pub fn unit_factors(sample: Sample) -> List<F64> {
  factors =
    List.filled_by(sample.dimensions(), at => { min(sample.finest_detail(at) / least_detail, 1.0) })

  // The evidence from a flat variable rests on its floor. If others had a lower one, a total and
  // its other parts would seem to tell more than the flat part itself.
  least = factors.min() else 1.0
  List.filled_by(factors.size, at => if sample.is_flat(at) { least } else { factors[at] })
}

// Returns the measurements to keep, starting with those that tell the centers apart.
pub fn select(sample: Sample, spreads_may_differ: Bool) -> List<Int> {
  if sample.dimensions() == 0 { return [] }
  if not sample.has_gaps() { return best_of(sample, spreads_may_differ) }

  completed = if only_screens(sample) {
    completion.for_screening(sample)
  } else {
    completion.for_comparing(sample)
  }

  best_of(completed, spreads_may_differ)
}

// Says whether the examples are too few to tell what so many measurements say about each other's
// gaps. What's selected then needs a second search, by itself.
pub fn only_screens(sample: Sample) -> Bool {
  sample.has_gaps() and sample.dimensions() > sample.freedom()
}

fn best_of(sample: Sample, spreads_may_differ: Bool) -> List<Int> {
  by_centers = Criterion.of_centers(sample).additions()
  if not spreads_may_differ { return by_centers }

  // This search charges each measurement for its correlations too, so left to itself it would drop
  // some that tell the centers apart.
  by_centers + Criterion.of_centers_and_spreads(sample, required: by_centers).additions()
}

// Returns `kept` with every offered measurement that isn't a repeat, in rising order.
fn with_all_but_repeats(sample: Sample, kept: [Int], offered: [Int]) -> List<Int> {
  var total = Total.of(sample, kept)
  for variable in offered {
    if kept.has(variable) { continue }
    if total.determinant_ratio(sample, variable) >= least_new_variance {
      total.add(sample, variable)
    }
  }

  total.variables.sorted()
}

// The covariance of some variables within and between the groups together.
type Total { variables: List<Int>, factor: SumFactor }

fn Total.of(sample: Sample, variables: [Int]) -> Total {
  var total = Total { variables: [], factor: SumFactor.empty() }
  for variable in variables { total.add(sample, variable) }
  total
}

fn Total.add(edit self, sample: Sample, variable: Int) {
  within = sample.center_spread()
  (covariances, variance) = (within.entries(variable, @variables), within.at(variable, variable))
  @factor.add_variable(covariances, variance, sample.between[variable])
  @variables.push(variable)
}

// Returns what its determinant is multiplied by when a variable is added or dropped.
fn Total.determinant_ratio(self, sample: Sample, variable: Int) -> F64 {
  if @variables.find(variable) is some(at) { return @factor.sum.inverse_diagonal(at) }

  within = sample.center_spread()
  (covariances, variance) = (within.entries(variable, @variables), within.at(variable, variable))
  @factor.unexplained_variance(covariances, variance, sample.between[variable])
}

// Returns what the determinant of the kept part of a covariance, whose factor is given, is
// multiplied by when a variable is added or dropped.
fn determinant_ratio(covariance: Symmetric, factor: Cholesky, kept: [Int], variable: Int) -> F64 {
  if kept.find(variable) is some(at) { return factor.inverse_diagonal(at) }
  factor.unexplained_variance(covariance.entries(variable, kept), covariance.at(variable, variable))
}

// Both kinds of evidence are weighted sums of the log determinants of covariances. The total one
// isn't a term, since it has a factor of its own kind. Its weight is the number of examples.
type Term { weight: F64, covariance: Symmetric }

// `spread_count` is how many different spreads the classes are supposed to have.
type Criterion {
  sample: read Sample,
  terms: List<Term>,
  spread_count: Int,
  // What each measurement costs beyond the usual price.
  surcharges: List<F64>,
  // The measurements that are never dropped.
  required: List<Int>,
  // The others that may be kept.
  offered: List<Int>,
  // How much the evidence counts for, which is less in a search for just some of the examples.
  share: F64 = 1.0,
}

type Selection { kept: List<Int>, score: F64, evidence: F64, total: Total, factors: List<Cholesky> }

fn Criterion.of_centers(sample: Sample) -> Criterion {
  terms: List<Term> = [Term { weight: -F64(sample.size), covariance: sample.center_spread() }]
  surcharges = List.filled_by(sample.dimensions(), at => gap_surcharge(sample, at))
  offered = List.filled_by(sample.dimensions(), at => at)
  Criterion { sample, terms, spread_count: 1, surcharges, required: [], offered }
}

// A variance that rests on fewer values is more often small by chance. So a measurement with gaps
// has to reach the F ratio that would pay its price in a study of just those values.
fn gap_surcharge(sample: Sample, variable: Int) -> F64 {
  if sample.freedom_in(variable) == sample.freedom() { return 0.0 }

  (own, all) = (F64(sample.freedom_in(variable)), F64(sample.freedom()))
  needed = own / all * price_of_next(sample, own, 0.0).expm1()
  F64(sample.size) * (needed.log1p() - price_of_next(sample, all, 0.0))
}

fn Criterion.of_centers_and_spreads(sample: Sample, take required: List<Int>) -> Criterion {
  of_centers = Criterion.of_centers(sample)
  var terms = of_centers.terms

  // With no gaps, the pooled covariance is already a term.
  if sample.has_gaps() { terms.push(Term { weight: 0.0, covariance: sample.pooled }) }
  pooled_term = terms.size - 1
  for group in sample.groups {
    if group.freedom() == 0 { continue }
    weight = F64(group.freedom()) + borrowed_examples
    covariance = Symmetric.filled_by(sample.dimensions(), (a, b) => {
      (group.scatter.at(a, b) + borrowed_examples * sample.pooled.at(a, b)) / weight
    })

    terms[pooled_term].weight += weight
    terms.push(Term { weight: -weight, covariance })
  }

  spread_count = sample.groups.count(group => group.freedom() > 0)
  surcharges = List.filled_by(
    sample.dimensions(),
    at => of_centers.surcharges[at] + tail_surcharge(sample, at, spread_count),
  )
  offered = of_centers.offered.filter(variable => not required.has(variable))
  Criterion { sample, terms, spread_count, surcharges, required, offered }
}

// Box's M supposes that classes are normal. Longer tails multiply the evidence that chance gives
// for a difference in variance by (kurtosis - 1) / 2, so they multiply its price too.
fn tail_surcharge(sample: Sample, variable: Int, spread_count: Int) -> F64 {
  excess = max(sample.kurtosis(variable) - 3.0, 0.0) / 2.0
  excess * 2.0 * (F64(spread_count - 1) + luck(sample))
}

// However few examples lack a measurement, one that clearly sorts them should stay.
const least_share = 0.2

// Returns the measurements to keep beside the required ones. The evidence is that for a whole
// specimen, so one that has gaps can seem to make others needless. Any that are found with gaps are
// therefore set aside, and the search is run again for the examples that lack them.
fn Criterion.additions(take self) -> List<Int> {
  var additions = List<Int>(), wanting = List<Holding>()
  for group in @sample.groups {
    for each in group.patterns.value {
      wanting.push(Holding { taken: each.taken, count: each.points.size })
    }
  }

  loop {
    found = @search().filter(variable => not @required.has(variable))
    additions += found
    aside = found.filter(variable => count_without(variable, wanting) > 0)
    most_lacking =
      aside.map(variable => count_without(variable, wanting)).max() else return additions

    wanting.retain(each => aside.any(variable => not each.taken.has(variable)))
    @share = max(F64(most_lacking) / F64(@sample.size), least_share)
    @required += found.filter(variable => not aside.has(variable))
    @offered.retain(at => not found.has(at) and wanting.any(each => each.taken.has(at)))

    // What stands in may have gaps too. That only matters to examples with nothing to fall back on.
    wanting.retain(each => aside.all(variable => not each.taken.has(variable)))
  }
}

// How many of a class's examples have just these measurements.
type Holding { taken: List<Int>, count: Int }

fn count_without(variable: Int, holdings: [Holding]) -> Int {
  holdings.sum(each => if each.taken.has(variable) { 0 } else { each.count })
}

// Enough rare traits can add up to a class's very label by chance. Having no spread, they'd then
// seem to leave nothing for other measurements to tell. So they only add to what's kept without
// them, and aren't all tried together unless the examples far outnumber the measurements.
fn Criterion.search(self) -> List<Int> {
  common = @offered.filter(variable => not @sample.is_rare_trait(variable))
  trait_count = @offered.size - common.size
  if @sample.groups.all(group => group.size > 2 * trait_count) {
    return @best_peak(@sample.freedom())
  }

  required = Criterion { ..self, offered: common }.best_peak(@sample.freedom())
  offered = @offered.filter(variable => not required.has(variable))
  Criterion { ..self, required, offered }.best_peak(@sample.freedom() / 2)
}

fn Criterion.best_peak(self, most_together: Int) -> List<Int> {
  var peaks: List<Selection> = [@climb(@required)]

  // Starting from all the measurements finds those that only help together.
  everything = with_all_but_repeats(@sample, @required, @offered)
  if everything.size <= most_together { peaks.push(@climb(everything)) }

  peaks[ties.first_best(peaks.map(peak => peak.score), @sample.size)].kept
}

// Takes the best step until it doesn't help. The score always rises, so no selection comes up
// twice.
fn Criterion.climb(self, start: [Int]) -> Selection {
  var current = @evaluate(start)
  loop {
    scores = @scores_after_a_step(current)
    variable = ties.first_best(scores, @sample.size)
    if scores[variable] == -F64.infinity() { return current }

    next = @evaluate(toggled(current.kept, variable))
    if not ties.beats(next.score, current.score, @sample.size) { return current }
    current = next
  }
}

fn toggled(kept: [Int], variable: Int) -> List<Int> {
  if kept.has(variable) {
    kept.filter(each => each != variable)
  } else {
    (kept + [variable]).sorted()
  }
}

fn Criterion.evaluate(self, kept: [Int]) -> Selection {
  factors = @terms.map(term => Cholesky.of(term.covariance.restricted_to(kept)))
  total = Total.of(@sample, kept)
  evidence = F64(@sample.size) * total.factor.sum.log_determinant()
    + math.sum_of_pairs(@terms, factors, (term, factor) => term.weight * factor.log_determinant())

  score = @share * evidence - @price(kept.size) - @surcharge(kept)
  Selection { kept, score, evidence, total, factors }
}

// Returns the score after adding or dropping each measurement, without factoring anything again.
// A step that isn't allowed scores minus infinity.
fn Criterion.scores_after_a_step(self, from: Selection) -> List<F64> {
  List.filled_by(@sample.dimensions(), variable => {
    if not @offered.has(variable) { return -F64.infinity() }

    of_total = from.total.determinant_ratio(@sample, variable)
    if not from.kept.has(variable) and of_total < least_new_variance { return -F64.infinity() }

    change = F64(@sample.size) * of_total.ln()
      + math.sum_of_pairs(@terms, from.factors, (term, factor) => {
        term.weight * determinant_ratio(term.covariance, factor, from.kept, variable).ln()
      })

    kept = toggled(from.kept, variable)
    @share * (from.evidence + change) - @price(kept.size) - @surcharge(kept)
  })
}

// Each measurement costs 2 for every parameter that it adds, as in Akaike's criterion, and twice
// the log of the number on offer, which is about what the luckiest of that many useless ones gains.
// It costs more as the degrees of freedom run out, since chance then explains more.
fn Criterion.price(self, count: Int) -> F64 {
  if count > @sample.freedom() { return F64.infinity() }

  var total = 0.0
  for earlier in 0..count {
    spread_parameters = F64((@spread_count - 1) * (earlier + 1))
    total += price_of_next(@sample, F64(@sample.freedom() - earlier), spread_parameters)
  }

  total * F64(@sample.size)
}

// Returns one more measurement's price for each example, with this much freedom left.
fn price_of_next(sample: Sample, freedom: F64, spread_parameters: F64) -> F64 {
  rate = 2.0 / freedom

  // The evidence from centers is a logarithm, so their price has to be one too. Otherwise no
  // measurement could pay for many small classes. This is the evidence at an F ratio of 2.
  (rate * F64(sample.groups.size - 1)).log1p() + rate * (spread_parameters + luck(sample))
}

fn Criterion.surcharge(self, kept: [Int]) -> F64 { math.sum_of(kept, at => @surcharges[at]) }

fn luck(sample: Sample) -> F64 { F64(sample.dimensions()).ln() }
