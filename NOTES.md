# Notes

## Open questions
- **Should a dropped measurement be able to make a specimen unfamiliar?** Here it can't, so users
  may stop measuring it. But a new kind that differs only in a dropped measurement goes unnoticed,
  and a model that keeps no measurement finds nothing unfamiliar.
- **What is the distance limit?** SPEC.md gives no unit or value. Here it's a Mahalanobis distance,
  and by default the one that holds 99.9% of a normal class.
- **How much of the fit has to exclude an example?** Here all of it does, including the choice of
  measurements and of sharing. That costs one whole fit for each example.

## Rules that must always hold
1. Each of my examples appears exactly once in the confusion table.
2. No example has any part in the fit that judges it.
3. A specimen that gets a label gets the one with the lowest expected cost.
4. A specimen is unfamiliar exactly when it lies beyond the distance limit from every class.
5. Class probabilities are between 0 and 1 and add up to 1, however small or flat a class is.
6. A measurement that was dropped never changes an answer.
7. The units that I measure in don't change an answer.
