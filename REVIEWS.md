# Reviews

## 2027-01-09, of f8e5ed7: four bugs

I called the library from a program of my own, and tried:
- About 22,000 drawn studies with ties, whole numbers, flat and sparse measurements, totals, copies,
  classes of one and gaps. None panicked. Other units, or another order of the examples, didn't
  change what was kept or the blend, and `better_of_both`'s totals matched its two tables.
- The ticket's cases 1 to 3, no examples, no measurements, extreme coverages, odd labels, more folds
  than examples and 3,000 classes. Those were fine.
- Studies with a known answer, changing one value, one gap or one option at a time. These found the
  bugs, which are worst first. The options are the defaults unless I say otherwise.

### 1. One odd value in a useless measurement ruins the fit
- **Input:** for each x from 1 to 50, a has (x, x − 1, 0) and (x, x + 1, 0), and b has (x, x + 3, 0)
  and (x, x + 5, 0). Then change just a's first example, from (1, 0, 0) to (1, 0, 1).
- **Right answer:** (25, 25, 0), in the middle of a, is a, and the table has all 200 right. That's
  what the default gives before the change, and what `[linear]` gives after it, even keeping all.
  README.md says that the best linear blend is used if it sorts clearly better, and that with sparse
  counts the default doesn't sort far worse than a linear fit.
- **What it did:** it calls that specimen b, and gives a a probability of 0.379, down from 0.9996.
  The table calls 99 of the 100 a's b. `better_of_both` does the same.
- **In drawn studies** of two classes of 100 that differ in how two correlated measurements relate,
  mistyping one value of a third, which is noise around 10, as 100 takes the share of new specimens
  that are right from 96% to 54%. With all three selections it's 54%, and with `[linear]` it's 96%.

### 2. A measurement with gaps pushes out the one that sorts the specimens that lack it
- **Input,** with `allow_gaps`: a's first measurement runs from 1 to 20, and b's from 101 to 120.
  The second is a yes-or-no trait, 0 for a and 1 for b, and is NaN wherever the first is even.
- **Right answer:** (110, NaN) is b, and the table has all 40 right, as with `:keep_all`. SPEC.md
  drops measurements that add nothing. The first separates the classes by 17 standard deviations,
  and it's all that half of the examples have.
- **What it did:** it keeps only the second measurement. (110, NaN) is a, with probability 0.5, and
  the table has 20 of 40 right.
- **In drawn studies** of two classes of 50, with one measurement 3 standard deviations apart and a
  trait like that one, missing half the time, the default gets 75% right and `:keep_all` 96.5%. A
  precise assay, 30 standard deviations apart, in place of the trait gives 83% and 97%.

### 3. One class that's far away and wide makes the near ones be confused
- **Input:** for (w, t) in (−1, −1), (−1, 1), (0, 0), (1, −1) and (1, 1), mouse has (20 + 2w, 8 +
  t), rat has (300 + 30w, 8 + t), and elephant has (4,000,000 + 400,000w, 100 + t). So each weight
  varies by a tenth.
- **Right answer:** (300, 8), the rats' center, is a rat, as with `:keep_all`. README.md says that
  near classes are told apart while no class is over ten billion of their standard deviations away,
  and the elephants are two million away. None of its three exceptions applies.
- **What it did:** it drops the weight, and calls (300, 8) a mouse, with probability 0.5. The table
  has none of the ten mice and rats right. With all nine (w, t) from −1, 0 and 1, the model keeps
  the weight, but the table has 6 of 18 right, where `:keep_all`'s has all 18.

### 4. Gaps make noise look useful, if it has only a few values
- **Input,** with `allow_gaps`: draw two normal classes of 50, 3 standard deviations apart in a
  first measurement. Add five of noise, with mean 10 and standard deviation 2, rounded to whole
  numbers. Take each of those in just one a and two b's, picked at random.
- **Right answer:** noise is kept no more often than with no gaps, by rule 10 in NOTES.md. That's in
  13% of 500 studies, and 93% of whole new specimens are then right.
- **What it did:** it keeps noise in 48% of them, nearly always in place of the first measurement.
  55% of the specimens are right, and 34% are unfamiliar. With two values in each class, it's 87%
  right.
- **A small case:** in bug 2's examples, make the second measurement NaN except for two 5s in a and
  one 6 in b. Only it is kept, (110, 5) is a with probability 1, and the table has 3 of 40 right.

### For the owner to decide
These follow README.md or NOTES.md, or aren't ruled out there, but could hurt a user.
- **Should one incomplete example be able to drop a measurement for every class?** Two classes of 50
  are 4 standard deviations apart in one measurement. Add one example of a third class that lacks
  it, and only 50% of their specimens are right, even with `:keep_all`.
- **Should a copy be dropped if it's the more complete one?** If inches come first and are missing
  nine times in ten, `:keep_all` drops the centimeters, which every example has. It gets 55% right,
  where the search gets 98%.
- **Should a limit allow for several scarce measurements?** README.md gives 3% unfamiliar for one.
  With `:keep_all`, two classes of 200 and five measurements of three values each, it's 54%.
- **Should a total that's constant but for rounding count as constant?** `:keep_all` keeps the
  computed sum of three percentages, which is 100 but for its last bits. Every specimen whose sum is
  100.01 is then unfamiliar.
- **Should the search keep what only one pair of many classes needs?** With 200 classes of 5, it
  usually drops the one measurement that tells two of them apart, by 6 standard deviations. Those
  two are 65% right, and 99.6% with `:keep_all`.
- **Is the search too slow on hundreds of measurements?** With ten classes and 784 measurements, it
  takes 0.7 s for 750 examples, and 117 s for 1,000. `:keep_all` takes 6 s for either.
- **Should README.md warn that duplicates flatter the table?** Two classes of 15 with 20
  measurements of pure noise, each example given twice, scored 100% with `:keep_all` and equal
  priors.
