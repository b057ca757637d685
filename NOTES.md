# Notes

## Rules that must always hold
1. Each of my examples, however incomplete, and each copy of one, counts toward the priors and
   appears exactly once in the confusion table.
2. No example has any part in the fit that judges it, and that includes the limits and the choice
   between the search and keeping all. It's judged as a specimen with the same gaps would be.
3. A specimen that gets a label gets the one with the lowest expected cost, exactly, even if it's
   far from that class.
4. A specimen is unfamiliar exactly when it lies beyond every limit that its verdict shows. One
   exactly at a limit is familiar.
5. Class probabilities are between 0 and 1 and add up to 1, however small or flat a class is.
6. A measurement that was dropped never changes an answer. A specimen's verdict rests only on the
   kept measurements that it has, and is what the model's own centers and spreads give with the
   missing ones struck out.
7. The units that I measure in don't change an answer, what's dropped or which selection wins,
   except on rare occasions where floating point gives out, which README.md lists. Rounding may only
   settle these ties: two axes that separate equally well, a specimen that's at a limit to the last
   bit, and labels whose expected costs tie by coincidence. `better_of_both` treats the last two as
   exact ties, to a billionth, unless the priors and costs alone made the tie. Only there can a
   total differ from that of a table that I make myself.
8. Having a gap is never evidence for a class. A gap doesn't make a class look tighter, or noise
   look useful, and gaps alone never get a fit or a table refused. Where nothing is missing,
   allowing gaps changes no answer, and takes no longer.
9. A model keeps the same measurements, and gives the same verdicts and plots, as the one that I'd
   get by naming the selection that it shows.
10. When I keep all and name one blend, complete examples that are all different are used just as
    I gave them, however odd a value is.

## Other rules
- **Ties.** Blends or sets of measurements whose scores are within about 0.01 tie, and the earlier
  is chosen. Classes whose densities at a specimen agree to a billionth are equally dense there. If
  an axis's largest weights tie, the earlier is positive, so reversing a scale may mirror an axis.
- **Far specimens.** An unfamiliar specimen still has probabilities. A distance above about 1e154
  overflows, and is beyond any limit. If they all do, the probabilities are the priors.
- **No kept measurement.** A coverage's limit for such a specimen is 0. Such an example changes no
  center or spread, but it's in the tables that `better_of_both` compares, and can change the
  winner.
- **Totals.** A total cost is rounded once, and the two are compared as shown, so three costs of 0.1
  come to a hair more than one of 0.3. If both overflow, the lower still wins. An unfamiliar
  example's dearest label is any of the fit's, even the right one, so in a single class it usually
  costs nothing. Fewer than ten examples are left out one at a time.
- **The search.** Costs and priors have no part in it, or in choosing the blend. Long tails and gaps
  each make it need more evidence of a difference in spread. The default fit keeps every measurement
  that a linear one would, except an exact repeat with gaps that only shows once more are kept.
- **Rare traits** have over two thirds of their values the same. Unless every class has over twice
  as many examples as there are such traits, the search first runs without them, and they can only
  add to what it keeps.
- **Measurements that only help together** are looked for if those on offer, repeats aside, number
  no more than the examples less the classes. Rare traits that are searched afterward don't count
  toward that, and their own search allows half as many.
- **Stand-ins.** The search sets aside what it found with gaps, and runs again for the examples that
  lack those, while some example lacks all that were set aside. A stand-in has to add to the rest of
  what was found. Its evidence counts for the share of the examples that lack the other, but for at
  least a fifth, so one gap is enough.
- **What gaps hide.** Measurements that were never taken together are related only through the
  others, and with no others they're uncorrelated. Where the measurements outnumber the examples
  less the classes, the search first ignores what they say about each other's gaps, and is then run
  again on those that it kept.
- **An exact repeat** is a constant plus multiples of earlier kept measurements, so a product or a
  ratio isn't one.
  - It may be off by a trillionth of each measurement's spread, plus 1e-15 of its largest value, but
    never by more than a thousandth of its own spread. So one that was worked out from far larger
    numbers, which aren't kept, can count as rounded separately.
  - It's only found if the distinct examples, whatever their labels, outnumber the measurements that
    vary. With gaps in it or its parts, it takes five more distinct examples than it has parts, each
    with it and all of them. Where hardly any example is complete, a tiny part can be missed, and
    the total then stays.
  - A total that stays, though it's right to over six digits, leaves each class flat in its
    direction. In a quadratic fit, rounding can then decide the probabilities of a specimen whose
    total is further off.
- **Equal examples.** In telling examples apart, a gap is a value like any other, but an example
  that's all gaps shows nothing. Copies don't make a measurement less scarce, or count as having it
  twice. But if counting copies once would leave a kept measurement that no class has twice, they
  all count.
- **Borrowing.** A blend that I name is used even where its spread is flat. But with p measurements
  kept, a class that has any of them in no more than p + 1 examples borrows at least p + 1 examples'
  worth of the pooled spread. Gaps raise a class's `shared_fraction`, unless it's 0.
- **Choosing a blend.** The variances that shrinkage moves toward include the left-out example,
  which is never the one that a confusion table is judging.
- **An odd value** makes up over a third of its measurement's variance within the classes, and is
  over five standard deviations from its classmates. The blend that best sorts left-out examples is
  then used, if it saves more than one mistake. Each counts as the squared probability of a wrong
  class, with the classes' sizes as priors, or as a whole mistake if a class would be flat without
  it.
- **A flat class** has a standard deviation of a millionth of that of all the examples together, or
  a quarter of a millionth of the widest class's if that's more. But this floor stays within a
  hundredth of the narrowest class that varies.
