// What a user can choose about a fit.

part of discriminant

pub data Options<Label: Key + Copy + Owned> {
  // A decision that isn't listed costs 1 if it's wrong, and 0 if it's right.
  costs: List<Cost<Label>> = [],
  priors: Priors<Label> = :as_in_examples,
  limit: Limit = :coverage(0.999),
  // The blends that leaving out one example at a time chooses among. A tie goes to the earlier one.
  blends: List<Blend> where not it.is_empty() = default_blends,
  selection: Selection = :stepwise,
  // Whether NaN means that a measurement wasn't taken, in examples and specimens alike.
  allow_gaps: Bool = false,
}

// Even `keep_all` drops a measurement that's the same in every example, or that earlier ones
// determine exactly, such as a total or a copy in other units. `better_of_both` uses whichever of
// the other two costs less in a confusion table of ten folds, which takes twenty more fits.
pub type Selection = stepwise | keep_all | better_of_both

pub const linear: Blend = Blend { sharing: :pooled }
pub const quadratic: Blend = Blend { sharing: :borrow(0.0) }

// These run from linear to quadratic, and from no correlations to full ones, simplest first.
pub const default_blends: List<Blend> = blend_grid()

fn blend_grid() -> List<Blend> {
  var sharings: List<Sharing> = [:pooled]
  for count in [1024.0, 256.0, 64.0, 16.0, 4.0, 1.0, 0.0] { sharings.push(:borrow(count)) }

  shrinkages = [1.0, 0.5, 0.2, 0.05, 0.01, 0.0]
  sharings.flat_map(sharing => shrinkages.map(shrinkage => Blend { sharing, shrinkage }))
}

pub type NonNegative = F64 where 0.0 <= it <= F64.max_value()
pub type Positive = F64 where 0.0 < it <= F64.max_value()

// The cost of giving the label `decided` to a specimen whose class is `actual`.
pub data Cost<Label: Key + Copy + Owned> { actual: Label, decided: Label, amount: NonNegative }

// How common each class is among the specimens. Weights needn't add up to 1.
pub type Priors<Label: Key + Copy + Owned> = as_in_examples | equal | weights(Map<Label, Positive>)

// How far from a class a specimen may lie and still be familiar. `distance` is a Mahalanobis
// distance for every class. `coverage` gives each class the distance that holds that fraction of
// its new specimens, if it's normal. With `unlimited`, only a specimen whose squared distances
// overflow is unfamiliar.
pub type Limit = coverage(Coverage) | distance(NonNegative) | unlimited

pub type Coverage = F64 where 0.0 < it < 1.0

fn Limit.as_distance(self, basis: prediction.Basis) -> F64 {
  match self {
    :coverage(fraction) => prediction.limit(fraction, basis)
    :distance(distance) => distance
    :unlimited => F64.max_value()
  }
}

// The costs name only the examples' labels, and any weights name exactly those.
spec fn Options.match_labels_of(self, examples: [Example<Label>]) -> Bool {
  labels = examples.map(example => example.label)
  @prices_each_pair_once()
    and (every cost in @costs { labels.has(cost.actual) and labels.has(cost.decided) })
    and if @priors is :weights(weights) {
      (every label in labels { weights.has(label) })
        and every label, _ in weights { labels.has(label) }
    } else {
      true
    }
}

// A label that no example has is probably misspelled, and ignoring it would change the decisions.
fn Options.check_labels(self, examples: [Example<Label>]) fails FitError {
  claim succeeds == @match_labels_of(examples)

  labels = Set.of(examples.map(example => example.label))
  var priced = Set<(Label, Label)>()
  for at, cost in @costs {
    invariant every pair in priced {
      any earlier in 0..at {
        @costs[earlier].actual == pair.0 and @costs[earlier].decided == pair.1
      }
    }

    invariant every earlier in @costs[..at] { priced.has((earlier.actual, earlier.decided)) }

    if not labels.has(cost.actual) or not labels.has(cost.decided) { fail :unknown_label(at) }
    if priced.has((cost.actual, cost.decided)) { fail :repeated_cost(at) }
    priced.add((cost.actual, cost.decided))
  }

  if @priors is :weights(weights) and Set.of(weights.keys()) != labels { fail :mismatched_priors }
}

// What the user said that a decision costs, or else the usual 1 for a mistake and 0 otherwise.
spec fn Options.given_cost(self, actual: Label, decided: Label) -> F64 {
  match @costs.find_where(cost => cost.actual == actual and cost.decided == decided) {
    some(at) => @costs[at].amount
    none => if actual == decided { 0.0 } else { 1.0 }
  }
}

spec fn Options.prices_each_pair_once(self) -> Bool {
  every b in 0..@costs.size {
    every a in 0..b {
      @costs[a].actual != @costs[b].actual or @costs[a].decided != @costs[b].decided
    }
  }
}

// Returns the costs by decided class, and then by actual class.
fn Options.cost_table(self, labels: [Label]) -> List<List<F64>> {
  claim result.size == labels.size and every row in result { row.size == labels.size }
  claim if @prices_each_pair_once() {
    every row, decided in labels {
      every column, actual in labels {
        identical(result[row][column], @given_cost(actual, decided))
      }
    }
  }

  listed = Map.of(@costs, cost => ((cost.actual, cost.decided), cost.amount))
  labels.map(decided => labels.map(actual => {
    usual = if actual == decided { 0.0 } else { 1.0 }
    F64(listed.get((actual, decided)) else usual)
  }))
}

// Returns the logarithm of each class's prior probability.
fn Priors.logs(self, rosters: Map<Label, List<Int>>) -> List<F64> {
  density.normalize_logs(rosters.map((label, roster) => @weight(label, roster.size).ln()))
}

fn Priors.weight(self, label: Label, example_count: Size) -> F64 {
  match self {
    :as_in_examples => F64(example_count)
    :equal => 1.0
    :weights(weights) => weights.get(label) else panic("every label was checked to have a weight")
  }
}
