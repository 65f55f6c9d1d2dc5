# Notes

## Open questions
- **Is a slope improper?** Dividing two beliefs with the same precision and different means leaves no precision, but still a pull to one side. SPEC.md only calls negative precision improper, so a slope isn't flagged. Its variables, and all that are linked to them, are undetermined. Evidence that's too faint to count doesn't give it a peak.
- **Does a division fail when it leaves negative precision?** Here it doesn't, since message passing multiplies such beliefs back in. The belief says that it's improper, and refuses to give means or covariances.
- **Should relations that are nearly parallel count as parallel?** They do, so that a fit with columns for Celsius and Fahrenheit still gives its other coefficients. But real evidence that's too faint to count looks the same, if its link is under 1e-13 of what cancelled there. It's then ignored, where rules 3 and 7 would have the answer withheld. Of 124,000 random series that were built to be near these limits, 7 gave a wrong number that way, all after a division. In tests/soundness.tests, `run_series(2_024_897, 4)` is out by 0.07% and `run_series(2_010_236, 4)` is far out. Withholding those would also leave the fit with no answers.
- **Should forgetting be refused when it makes negative precision too faint to count?** It passes on rounding error, which can hide negative precision that was near the limit. The result is then undetermined, and no longer flagged. One of those series did that: `run_series(3_020_780, 4)`.

## Rules that must always hold
1. A product or a quotient has exactly the variables of its two factors. Fixing or forgetting variables removes those, and no others.
2. The order in which I pool my evidence changes my answers only through rounding.
3. I never get a number for a variable that my evidence doesn't pin down, and I still get one for those that it does, unless that evidence is too faint to count (README.md, Rounding).
4. A division that leaves negative precision, beyond what's too faint to count, is flagged, and gives me no means or covariances. Nothing is improper unless I divided.
5. Dividing by evidence that I multiplied in takes me back to where I was.
6. Forgetting a variable doesn't change what I believe about the others.
7. Every number that I read is finite and right to within rounding, whatever my units, or else the call fails.

## Other rules
- A name that the belief doesn't have is a failure, and is never just undetermined.
- Terms with the same name add up, and the call fails with `:lost_to_rounding` if they cancel to less than 1e-27 of the largest without reaching zero. A variable whose coefficient is zero is still one of the belief's.
- `flat`, `forget` and `marginal` accept a name twice. `observe` does if the two values are equal, and `joint` doesn't.
- A variance has to be positive and finite. A covariance matrix has to be positive definite, and symmetric to within 1e-6 in its correlations. `joint` takes one with a variance below 1e-290 for singular.
- Forgetting never makes an improper belief proper, apart from the open question above. It fails if the negative precision involves the forgotten variables so that there's no integral, or if it's linked to one whose evidence is too faint to count, and otherwise the result is still improper.
- Forgetting fails with `:sloped` if it would cut the tie between a slope and a variable that's kept, whether it drops the slope or what's between them. Any other slope can be forgotten.
- Relations that are parallel apart from the rounding of their coefficients count as parallel. But where a variable is only pinned down if two such sums cancel, their decimals have to cancel exactly.
- A precision below 1e-290 is too faint to count, and one that overflows a float fails with `:out_of_range`.
- `precision` fails with `:lost_to_rounding` if the entry is too faint to count. A link that's only weak next to its two variables' own precisions is still given.
- Once a step has swamped a mean, a track can go on refusing it for longer than the error lasts.
- A track fails with `:lost_to_rounding` if its steps keep magnifying the rounding error in a direction that's never measured. A prior on that direction avoids it.
