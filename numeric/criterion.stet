// Scores a set of measurements, by the evidence that the classes differ in them, less a price for
// keeping them.
//
// The usual evidence, Wilks' lambda, only sees differences between centers. A second criterion adds
// Box's M, which sees differences between spreads.

import math
import ./matrix { Cholesky, SumFactor, Symmetric }
import ./sample { Sample }

// A measurement with less of its variance left unexplained than this just repeats the kept ones.
// It's never added, since the evidence for it would be made of rounding errors.
const least_new_variance = 1e-10

// Box's M gives each class this many examples' worth of the pooled spread. Without them, a small
// class would be flat in some direction, which would count as overwhelming evidence.
const borrowed_examples = 4.0

// `spread_count` is how many different spreads the classes are supposed to have.
pub type Criterion {
  pub readonly sample: read Sample,
  terms: List<Term>,
  spread_count: Int,
  // What each measurement costs beyond the usual price.
  surcharges: List<F64>,
}

// Both kinds of evidence are weighted sums of the log determinants of covariances. The total one
// isn't a term, since it has a factor of its own kind. Its weight is the number of examples.
type Term { weight: F64, covariance: Symmetric }

pub fn Criterion.of_centers(sample: Sample) -> Criterion {
  terms: List<Term> = [Term { weight: -F64(sample.size), covariance: sample.center_spread() }]
  surcharges = List.filled_by(sample.dimensions(), at => gap_surcharge(sample, at))
  Criterion { sample, terms, spread_count: 1, surcharges }
}

// A variance that rests on fewer values is more often small by chance. So a measurement with gaps
// has to reach the F ratio that would pay its price in a study of just those values.
fn gap_surcharge(sample: Sample, variable: Int) -> F64 {
  if sample.freedom_in(variable) == sample.freedom() { return 0.0 }

  (own, all) = (F64(sample.freedom_in(variable)), F64(sample.freedom()))
  needed = own / all * price_of_next(sample, own, 0.0).expm1()
  F64(sample.size) * (needed.log1p() - price_of_next(sample, all, 0.0))
}

pub fn Criterion.of_centers_and_spreads(sample: Sample) -> Criterion {
  of_centers = Criterion.of_centers(sample)
  var terms = of_centers.terms

  // With no gaps, the pooled covariance is already a term.
  if sample.has_gaps() { terms.push(Term { weight: 0.0, covariance: sample.pooled }) }
  pooled_term = terms.size - 1
  for group in sample.groups {
    if group.freedom() == 0 { continue }
    weight = F64(group.freedom()) + borrowed_examples
    covariance = Symmetric.filled_by(sample.dimensions(), (a, b) => {
      (group.scatter.at(a, b) + borrowed_examples * sample.pooled.at(a, b)) / weight
    })

    terms[pooled_term].weight += weight
    terms.push(Term { weight: -weight, covariance })
  }

  spread_count = sample.groups.count(group => group.freedom() > 0)
  surcharges = List.filled_by(
    sample.dimensions(),
    at => of_centers.surcharges[at] + tail_surcharge(sample, at, spread_count),
  )
  Criterion { sample, terms, spread_count, surcharges }
}

// Box's M supposes that classes are normal. Longer tails multiply the evidence that chance gives
// for a difference in variance by (kurtosis - 1) / 2, so they multiply its price too.
fn tail_surcharge(sample: Sample, variable: Int, spread_count: Int) -> F64 {
  excess = max(sample.kurtosis(variable) - 3.0, 0.0) / 2.0
  excess * 2.0 * (F64(spread_count - 1) + luck(sample))
}

// A set of measurements, its evidence, and the factors that give the evidence for those near it.
pub type Subset {
  pub readonly kept: List<Int>,
  pub readonly evidence: F64,
  total: Total,
  factors: List<Cholesky>,
}

pub fn Criterion.evaluate(self, kept: [Int]) -> Subset {
  factors = @terms.map(term => Cholesky.of(term.covariance.restricted_to(kept)))
  total = Total.of(@sample, kept)
  evidence = F64(@sample.size) * total.factor.sum.log_determinant()
    + math.sum_of_pairs(@terms, factors, (term, factor) => term.weight * factor.log_determinant())

  Subset { kept, evidence, total, factors }
}

// Returns the evidence once a measurement is added or dropped, without factoring anything again.
// Returns none if that would add a repeat.
pub fn Criterion.evidence_after_step(self, from: Subset, variable: Int) -> F64? {
  of_total = from.total.determinant_ratio(@sample, variable)
  if not from.kept.has(variable) and of_total < least_new_variance { return none }

  change = F64(@sample.size) * of_total.ln()
    + math.sum_of_pairs(@terms, from.factors, (term, factor) => {
      term.weight * determinant_ratio(term.covariance, factor, from.kept, variable).ln()
    })

  from.evidence + change
}

pub fn Criterion.score(self, kept: [Int], evidence: F64) -> F64 {
  evidence - @price(kept.size) - math.sum_of(kept, at => @surcharges[at])
}

// Each measurement costs 2 for every parameter that it adds, as in Akaike's criterion, and twice
// the log of the number on offer, which is about what the luckiest of that many useless ones gains.
// It costs more as the degrees of freedom run out, since chance then explains more.
fn Criterion.price(self, count: Int) -> F64 {
  if count > @sample.freedom() { return F64.infinity() }

  var total = 0.0
  for earlier in 0..count {
    spread_parameters = F64((@spread_count - 1) * (earlier + 1))
    total += price_of_next(@sample, F64(@sample.freedom() - earlier), spread_parameters)
  }

  total * F64(@sample.size)
}

// Returns one more measurement's price for each example, with this much freedom left.
fn price_of_next(sample: Sample, freedom: F64, spread_parameters: F64) -> F64 {
  rate = 2.0 / freedom

  // The evidence from centers is a logarithm, so their price has to be one too. Otherwise no
  // measurement could pay for many small classes. This is the evidence at an F ratio of 2.
  (rate * F64(sample.groups.size - 1)).log1p() + rate * (spread_parameters + luck(sample))
}

fn luck(sample: Sample) -> F64 { F64(sample.dimensions()).ln() }

// Returns `kept` with every offered measurement that isn't a repeat, in rising order.
pub fn with_all_but_repeats(sample: Sample, kept: [Int], offered: [Int]) -> List<Int> {
  var total = Total.of(sample, kept)
  for variable in offered {
    if kept.has(variable) { continue }
    if total.determinant_ratio(sample, variable) >= least_new_variance {
      total.add(sample, variable)
    }
  }

  total.variables.sorted()
}

// The covariance of some variables within and between the groups together.
type Total { variables: List<Int>, factor: SumFactor }

fn Total.of(sample: Sample, variables: [Int]) -> Total {
  var total = Total { variables: [], factor: SumFactor.empty() }
  for variable in variables { total.add(sample, variable) }
  total
}

fn Total.add(edit self, sample: Sample, variable: Int) {
  within = sample.center_spread()
  (covariances, variance) = (within.entries(variable, @variables), within.at(variable, variable))
  @factor.add_variable(covariances, variance, sample.between[variable])
  @variables.push(variable)
}

// Returns what its determinant is multiplied by when a variable is added or dropped.
fn Total.determinant_ratio(self, sample: Sample, variable: Int) -> F64 {
  if @variables.find(variable) is some(at) { return @factor.sum.inverse_diagonal(at) }

  within = sample.center_spread()
  (covariances, variance) = (within.entries(variable, @variables), within.at(variable, variable))
  @factor.unexplained_variance(covariances, variance, sample.between[variable])
}

// Returns what the determinant of the kept part of a covariance, whose factor is given, is
// multiplied by when a variable is added or dropped.
fn determinant_ratio(covariance: Symmetric, factor: Cholesky, kept: [Int], variable: Int) -> F64 {
  if kept.find(variable) is some(at) { return factor.inverse_diagonal(at) }
  factor.unexplained_variance(covariance.entries(variable, kept), covariance.at(variable, variable))
}
