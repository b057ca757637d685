# Reviews

Bugs 1, 2, 4, 5 and 6 below are fixed. The owner decided that bug 3 and the questions need no change
in behavior, and README.md warns of them.

## 2027-01-09, of f8e5ed7: four bugs

I called the library from a program of my own, and tried:
- About 22,000 drawn studies with ties, whole numbers, flat and sparse measurements, totals, copies,
  classes of one and gaps. None panicked. Other units, or another order of the examples, didn't
  change what was kept or the blend, and `better_of_both`'s totals matched its two tables.
- The ticket's cases 1 to 3, no examples, no measurements, extreme coverages, odd labels, more folds
  than examples and 3,000 classes. Those were fine.
- Studies with a known answer, changing one value, one gap or one option at a time. These found the
  bugs, which are worst first. The options are the defaults unless I say otherwise.

### 1. One odd value in a useless measurement ruins the fit
- **Input:** for each x from 1 to 50, a has (x, x − 1, 0) and (x, x + 1, 0), and b has (x, x + 3, 0)
  and (x, x + 5, 0). Then change just a's first example, from (1, 0, 0) to (1, 0, 1).
- **Right answer:** (25, 25, 0), in the middle of a, is a, and the table has all 200 right. That's
  what the default gives before the change, and what `[linear]` gives after it, even keeping all.
  README.md says that the best linear blend is used if it sorts clearly better, and that with sparse
  counts the default doesn't sort far worse than a linear fit.
- **What it did:** it calls that specimen b, and gives a a probability of 0.379, down from 0.9996.
  The table calls 99 of the 100 a's b. `better_of_both` does the same.
- **In drawn studies** of two classes of 100 that differ in how two correlated measurements relate,
  mistyping one value of a third, which is noise around 10, as 100 takes the share of new specimens
  that are right from 96% to 54%. With all three selections it's 54%, and with `[linear]` it's 96%.

### 2. A measurement with gaps pushes out the one that sorts the specimens that lack it
- **Input,** with `allow_gaps`: a's first measurement runs from 1 to 20, and b's from 101 to 120.
  The second is a yes-or-no trait, 0 for a and 1 for b, and is NaN wherever the first is even.
- **Right answer:** (110, NaN) is b, and the table has all 40 right, as with `:keep_all`. SPEC.md
  drops measurements that add nothing. The first separates the classes by 17 standard deviations,
  and it's all that half of the examples have.
- **What it did:** it keeps only the second measurement. (110, NaN) is a, with probability 0.5, and
  the table has 20 of 40 right.
- **In drawn studies** of two classes of 50, with one measurement 3 standard deviations apart and a
  trait like that one, missing half the time, the default gets 75% right and `:keep_all` 96.5%. A
  precise assay, 30 standard deviations apart, in place of the trait gives 83% and 97%.

### 3. One class that's far away and wide makes the near ones be confused
- **Input:** for (w, t) in (−1, −1), (−1, 1), (0, 0), (1, −1) and (1, 1), mouse has (20 + 2w, 8 +
  t), rat has (300 + 30w, 8 + t), and elephant has (4,000,000 + 400,000w, 100 + t). So each weight
  varies by a tenth.
- **Right answer:** (300, 8), the rats' center, is a rat, as with `:keep_all`. README.md says that
  near classes are told apart while no class is over ten billion of their standard deviations away,
  and the elephants are two million away. None of its three exceptions applies.
- **What it did:** it drops the weight, and calls (300, 8) a mouse, with probability 0.5. The table
  has none of the ten mice and rats right. With all nine (w, t) from −1, 0 and 1, the model keeps
  the weight, but the table has 6 of 18 right, where `:keep_all`'s has all 18.

### 4. Gaps make noise look useful, if it has only a few values
- **Input,** with `allow_gaps`: draw two normal classes of 50, 3 standard deviations apart in a
  first measurement. Add five of noise, with mean 10 and standard deviation 2, rounded to whole
  numbers. Take each of those in just one a and two b's, picked at random.
- **Right answer:** noise is kept no more often than with no gaps, by rule 10 in NOTES.md. That's in
  13% of 500 studies, and 93% of whole new specimens are then right.
- **What it did:** it keeps noise in 48% of them, nearly always in place of the first measurement.
  55% of the specimens are right, and 34% are unfamiliar. With two values in each class, it's 87%
  right.
- **A small case:** in bug 2's examples, make the second measurement NaN except for two 5s in a and
  one 6 in b. Only it is kept, (110, 5) is a with probability 1, and the table has 3 of 40 right.

### For the owner to decide
These follow README.md or NOTES.md, or aren't ruled out there, but could hurt a user.
- **Should one incomplete example be able to drop a measurement for every class?** Two classes of 50
  are 4 standard deviations apart in one measurement. Add one example of a third class that lacks
  it, and only 50% of their specimens are right, even with `:keep_all`.
- **Should a copy be dropped if it's the more complete one?** If inches come first and are missing
  nine times in ten, `:keep_all` drops the centimeters, which every example has. It gets 55% right,
  where the search gets 98%.
- **Should a limit allow for several scarce measurements?** README.md gives 3% unfamiliar for one.
  With `:keep_all`, two classes of 200 and five measurements of three values each, it's 54%.
- **Should a total that's constant but for rounding count as constant?** `:keep_all` keeps the
  computed sum of three percentages, which is 100 but for its last bits. Every specimen whose sum is
  100.01 is then unfamiliar.
- **Should the search keep what only one pair of many classes needs?** With 200 classes of 5, it
  usually drops the one measurement that tells two of them apart, by 6 standard deviations. Those
  two are 65% right, and 99.6% with `:keep_all`.
- **Is the search too slow on hundreds of measurements?** With ten classes and 784 measurements, it
  takes 0.7 s for 750 examples, and 117 s for 1,000. `:keep_all` takes 6 s for either.
- **Should README.md warn that duplicates flatter the table?** Two classes of 15 with 20
  measurements of pure noise, each example given twice, scored 100% with `:keep_all` and equal
  priors.

## 2027-01-09, of 13974e3: two more bugs

The code is as it was for the review above, so its four bugs stand. I called the library from a
program of my own, and tried what that review didn't:
- Gaps in blocks, pairs of measurements that are seldom or never taken together, up to 80% missing,
  and correlations up to 0.999. Small classes of whole numbers, and spectra that are nearly or
  exactly collinear. I found no bug there, and nothing panicked.
- 9,000 drawn studies, many with gaps and more measurements than examples. The default always kept
  what a linear fit keeps. In the 6,000 that had a copy, it never kept the later one.
- Times for axes of 1,000 classes, and for gaps with 200 classes, with 95% missing, with spectra and
  with totals. None took over 7 s.
- New specimens, after a fit of repeated examples or of many rare traits. These found the bugs,
  which are worst first. The options are the defaults unless I say otherwise.

### 5. Repeating a class's examples makes its new specimens go to another class
- **Input:** a has the 27 points whose three measurements are each −2, 0 or 2. b has (5, 0, 1),
  (7, 2, −1) and (6, −2, 1), each given nine times, as people do to balance a rare class.
- **Right answer:** (6, 0, 0) is b. It's a third of a unit from b's center, and no a has a first
  measurement above 2. With b's examples given once, it's b with probability 0.99, and `[linear]`
  calls it b either way. The copies say nothing new about b's spread, and SPEC.md promises shrinkage
  for small classes.
- **What it did:** it calls that specimen a, with probability 1, and puts it 127,000 standard
  deviations from b. It isn't unfamiliar, and the table has all 54 right, so nothing warns of it.
  All three selections do this, and with `:keep_all` it's enough to give b's examples twice.
- **In drawn studies** of 100 a's and 10 b's, 3 standard deviations apart in one of 20 normal
  measurements, 76% of new b's are right. With each b given ten times, none is, all 19 measurements
  of noise are kept, and the table says 99.9%. `[linear]` gets 84% of the b's.
- **The same examples twice:** with 15 in each class of those studies, giving the whole list twice
  takes new specimens from 93% right to 43%, with 48% unfamiliar. With `better_of_both` 82% are
  unfamiliar, and with `:keep_all` all are. README.md warns of that only where v < p, and here v is
  at least 29. The review above saw that duplicates flatter the table, but they ruin the model too.

### 6. Rare traits that are noise push out a measurement that separates the classes
- **Input:** a's first measurement runs from 1 to 10, and b's from 101 to 110. There are also 17
  yes-or-no traits. The first three a's have none, and each other example has one of its own.
- **Right answer:** 105 with no trait is b, and the table has all 20 right, as with `:keep_all` or
  without the traits. The first measurement separates the classes by 33 standard deviations, and no
  trait was seen twice. README.md says that useful measurements are kept and most noise is dropped,
  for sparse measurements too. NOTES.md lets the search keep such a trait, but not lose the rest.
- **What it did:** it drops the first measurement, and keeps the ten traits that the b's had. That
  specimen is a, with probability 0.73, or 1 with `[linear]`. The table calls every b an a.
- **In drawn studies** of two classes of 30, 6 standard deviations apart in one measurement, add 100
  traits that any example has with a chance of 3%. In 12 of 200 studies it drops the useful
  measurement, keeps about 38 traits, and gets 49% right. With no traits it's 99.8%, and with 100
  measurements of normal noise the useful one is always kept. `better_of_both` keeps it too.

### For the owner to decide
These follow README.md or NOTES.md, or aren't ruled out there, but could hurt a user.
- **Should one more noise measurement lose a pair that only helps together?** In two classes of 30,
  two measurements vary together with a standard deviation of 10, and their difference separates the
  classes by 4 of its own. Beside 56 measurements of noise, 96% of new specimens are right. Beside
  57, the pair is dropped, and it's 50%. `better_of_both` gets 78% and 50%.
- **Should the search keep a measurement that the gaps depend on?** README.md allows for short bones
  losing their width, but the search may drop the length, and NOTES.md says that this biases the
  centers. Take two classes of 50 whose widths are 2 standard deviations apart, a length that's the
  width plus noise of 0.5, and no width for the shorter half. The length is dropped in 22 of 100
  studies, which get 58% of the long-boned class right. `:keep_all` averages 84%.
- **Should the blend be checked against a quadratic one, as it is against a linear one?** Two
  classes of 50 differ only in that a correlation is 0.95 or −0.95, beside 20 measurements of noise.
  `:keep_all` picks a blend with no correlations and gets 50%, where `[quadratic]` gets 83%.
- **Should README.md warn that `better_of_both` can give up on a rare class?** The ticket says that
  the priors don't weight the totals. With equal priors, 200 a's, 10 b's and 40 measurements that
  are each 0.4 apart, it picks a search that keeps nothing in 8 of 100 studies. No b is then found,
  where `:keep_all` finds 64% on average.
