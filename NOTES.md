# Notes

## Rules that must always hold
1. Each of my examples, however incomplete, and each copy of one, counts toward the priors and
   appears exactly once in the confusion table.
2. No example has any part in the fit that judges it, and that includes the limits and the choice
   between the search and keeping all. It's judged as a specimen with the same gaps would be.
3. A specimen that gets a label gets the one with the lowest expected cost.
4. A specimen is unfamiliar exactly when it lies beyond every limit that its verdict shows. One
   exactly at a limit is familiar.
5. Class probabilities are between 0 and 1 and add up to 1, however small or flat a class is.
6. A measurement that was dropped never changes an answer, and the units that I measure in don't
   change what's dropped.
7. The units that I measure in don't change an answer, except that rounding may settle these ties:
   two axes that separate equally well, a specimen that's at a limit to the last bit, and labels
   whose expected costs tie by coincidence. Rule 3 stays exact. This rule and rule 6's part
   on units have rare exceptions where floating point gives out, which README.md lists.
8. A specimen's verdict rests only on the kept measurements that it has. It's what the model's own
   centers and spreads give with the missing ones struck out.
9. Where nothing is missing, allowing gaps changes no answer, and takes no longer.
10. Having a gap is never evidence for a class. A gap doesn't make a class look tighter, or noise
    look useful, and gaps alone never get a fit or a table refused.
11. A model keeps the same measurements, and gives the same verdicts and plots, as the one that I'd
    get by naming the selection that it shows.
12. When I keep all and name one blend, complete examples that are all different are used just as
    I gave them, however odd a value is.
13. Units never pick the selection, so `better_of_both` treats near ties as exact. In its tables, an
    example within a billionth of a limit is familiar, and expected costs that agree to a billionth
    go to the earlier class, unless the priors and costs alone made that tie. Only there can a total
    differ from that of a table that I make myself.

## Other rules
- Classes are listed in the order in which the examples first show them. A tie in expected cost goes
  to the earlier class.
- A blend that I name is used as given, even where its spread is flat.
- For a specimen with no kept measurement, every distance is 0, and so is a coverage's limit. It
  isn't unfamiliar. That's every specimen, in a model that keeps none.
- An example with no kept measurement counts toward the priors, but changes no center or spread.
  It's in the tables that `better_of_both` compares, though, so it can change which one wins.
- By rule 6, only kept measurements predict an example's gaps. If the gaps depend on a dropped one,
  `keep_all` gives truer centers.
- A dropped measurement can't make a specimen unfamiliar, so a new kind that differs only in one
  goes unnoticed.
- A familiar specimen gets the cheapest label, even if that class is one that it's far from.
- An unfamiliar specimen still has probabilities. If all its distances overflow, they're the priors.
- Classes whose densities at a specimen agree to a billionth count as equally dense there, so the
  priors and costs decide between them.
- A distance above about 1e154 overflows, and is then beyond any limit.
- Costs and priors have no part in the search, or in choosing the blend for the kept measurements.
- `better_of_both` uses the search or `keep_all`, whichever has the lower total cost in a confusion
  table of ten folds with my other options. An unfamiliar example costs what its dearest label
  would, and the priors don't weight the totals. A tie goes to the search, and so do examples for
  which that table would be refused. Fewer than ten examples are left out one at a time.
- The dearest label is one of those that the fit's examples have, and may be the right one. So in a
  single class, an unfamiliar example usually costs nothing.
- A total cost is rounded once, and the two are compared as shown, so three costs of 0.1 come to a
  hair more than one of 0.3. If both overflow and show as infinite, the lower still wins.
- Blends or sets of measurements whose scores are within about 0.01 tie, and the earlier is chosen.
- With p measurements kept, a class of up to p + 1 examples borrows at least p + 1 examples' worth
  of the pooled spread, even in a quadratic fit. So does a class that has some kept measurement in
  no more examples than that. Gaps raise a class's `shared_fraction`, unless it's 0.
- While a blend is chosen, the variances that shrinkage moves toward include the left-out example.
  That example is never the one that a confusion table is judging.
- Where there's an odd value, a left-out example counts as the squared probability of a wrong class,
  with the classes' sizes as priors. It's a whole mistake if a class would be flat without it.
- Even a flat class has a standard deviation. That's a millionth of that of all the examples
  together, or a quarter of a millionth of the widest class's if that's more. But this floor stays
  within a hundredth of the narrowest class that varies.
- A measurement is always dropped if some class never has it, no class has it twice but for copies,
  or it's the same wherever it was taken. Of two that repeat each other, the stepwise search keeps
  the earlier one.
- An exact repeat is a constant plus multiples of earlier kept measurements, so a product or a ratio
  isn't one. It may be off by a trillionth of each measurement's spread, plus 1e-15 of its largest
  value, but never by more than a thousandth of its own spread. So one that was worked out from far
  larger numbers, which aren't among those kept, can count as rounded separately.
- A total that's kept, though it's right to over six digits, still leaves each class flat in its
  direction. In a quadratic fit, rounding can then decide the probabilities of a specimen whose
  total is further off.
- In looking for repeats, examples with the same measurements count as one distinct example,
  whatever their labels. Two that differ only in their gaps are distinct.
- In looking for copies, a gap is a value like any other, but an example that's all gaps is no sign
  of anything. If counting copies once would leave a kept measurement that no class has twice, they
  all count.
- The default fit keeps every measurement that a linear one would. The exception is an exact repeat
  with gaps, which may only show as one once more kept measurements make more examples distinct.
- The search drops a measurement that helps only a little, even if many such would help together. It
  can keep a yes-or-no measurement whose few yeses happen to fall in one class.
- Measurements that only help together are only looked for if all those on offer, repeats aside,
  number no more than the examples less the classes. Where rare traits are searched afterward, they
  don't count toward that, and their own search allows half as many.
- With gaps, the search needs more evidence of a difference in spread than the values alone would. A
  measurement that one class seldom has can be dropped, though it tells two other classes apart.
- A measurement that adds nothing to another is kept if it clearly helps where that other has gaps.
  Its evidence counts for the share of the examples that lack the other, but for at least a fifth,
  so one gap is enough. An exact repeat is still dropped, even if it would have stood in.
- Where the measurements outnumber the examples less the classes, the search first ignores what they
  say about each other's gaps. It's then run again, without that shortcut, on those that it kept.
- If no measurement helps, none is kept, and the priors and costs decide.
- Examples of a single class can be fitted. That model keeps what `keep_all` would.
- A confusion table is refused if leaving out a fold would leave no class with two examples.
- Axes only show differences between centers, so classes that differ only in spread have none.
- If an axis's largest weights tie, the earlier one is positive. Reversing a measurement's scale may
  mirror an axis.
