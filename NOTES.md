# Notes

## Open questions
- **Should a dropped measurement be able to make a specimen unfamiliar?** Here it can't, so users
  may stop measuring it. But a new kind that differs only in a dropped measurement goes unnoticed,
  and a model that keeps no measurement finds nothing unfamiliar.
- **What is the distance limit?** SPEC.md gives no unit or value. Here it's a Mahalanobis distance,
  and by default the one that holds 99.9% of a normal class.
- **How much of the fit has to exclude an example?** Here all of it does, including the choice of
  measurements and of sharing. That costs one whole fit for each example.
- **Should rounding be allowed to settle an exact tie?** Rules 3 and 7 pull apart for a specimen that
  lies exactly between two classes, as it can with whole-number measurements. Here rule 3 wins: the
  expected costs are compared to the last bit, so a change of units can tip the label. It can also
  tip a specimen that's exactly at the limit, and swap or turn two axes that separate equally well.

## Rules that must always hold
1. Each of my examples appears exactly once in the confusion table.
2. No example has any part in the fit that judges it.
3. A specimen that gets a label gets the one with the lowest expected cost.
4. A specimen is unfamiliar exactly when it lies beyond the distance limit from every class.
5. Class probabilities are between 0 and 1 and add up to 1, however small or flat a class is.
6. A measurement that was dropped never changes an answer.
7. The units that I measure in don't change an answer.

## Other rules
- Classes are listed in the order in which the examples first show them. A tie in expected cost goes
  to the earlier class.
- A specimen exactly at the distance limit is familiar.
- A familiar specimen gets the cheapest label, even if that class is one that it's far from.
- An unfamiliar specimen still has probabilities. If all its distances overflow, they're the priors.
- A distance above about 1e154 overflows, and is then beyond any limit. From about 1e15 times the
  gap between two centers, rounding hides which is nearer, so a specimen that's only familiar because
  the limit is that large can get the wrong label.
- A coverage limit takes the estimated spreads as exact, so with few examples more specimens are
  unfamiliar than it suggests. The confusion table shows how many.
- Costs and priors have no part in choosing the measurements or the blend.
- With p measurements kept, a class of up to p + 1 examples borrows at least p + 1 examples' worth of
  the pooled spread, even in a quadratic fit.
- While a blend is chosen, the variances that shrinkage moves toward include the left-out example.
  That example is never the one that a confusion table is judging.
- Every class's standard deviation is at least a millionth of that of all the examples together, and
  at least a quarter of a millionth of the widest class's.
- A measurement that's the same in every example is always dropped. Of two that repeat each other,
  the stepwise search keeps the earlier one.
- If no measurement helps, none is kept, and the priors and costs decide.
- Examples of a single class can be fitted. That model keeps every measurement that varies.
- A confusion table is refused if leaving out a fold would leave no class with two examples.
- Axes only show differences between centers, so classes that differ only in spread have none.
- If an axis's largest weights tie, the earlier one is positive. Reversing a measurement's scale may
  mirror an axis.
