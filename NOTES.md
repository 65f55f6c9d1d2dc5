# Notes

## Open questions
- **Is a slope improper?** Dividing two beliefs with the same precision and different means leaves no precision, but still a pull to one side. SPEC.md only calls negative precision improper, so a slope isn't flagged. Its variables, and all that are linked to them, are undetermined. Evidence that's too faint to count doesn't give it a peak.
- **Does a division fail when it leaves negative precision?** Here it doesn't, since message passing multiplies such beliefs back in. The belief says that it's improper, and refuses to give means or covariances.
- **Should a link to faint evidence ever be ignored?** Two kinds are, and withholding the answer instead is the only way to keep rules 3 and 7 without exception.
  - One that the rounding of the caller's own numbers explains. So a fit with columns for Celsius and Fahrenheit still gives its other coefficients, and a league with team weights of 1/3 still gives its gaps. The answer is then the one for parallel relations, which can be far from the one for the decimals as they're written.
  - One that's itself too faint to count, and is left where something far larger cancelled. So a track can start from a variance of 1e40. But a real relation can look the same, and then **a wrong number is given**. With `level` at 13 and a variance of 70, add `level + 1e-14 drift` with a variance of 0.001, and `level + 1e14 drift - total` with one of 0.7. The variance of `level` is still 70, but it reads as 0.001. Dividing a belief by its own marginal can do the same, if its evidence is about 1e30 apart in strength.
- **Should a track treat faint evidence as none at all?** If its steps shrink a direction that's never measured, as when ratings decay toward zero, they magnify the rounding error there. With no prior and weights that cancel exactly, that's repaired. With a prior that's too vague to count, or weights such as 1/3, the track loses its answers in the end, after about 200 steps at a decay of 0.9. Dropping that evidence would keep the track going, but the true precision grows too, so later answers could be wrong.
- **Should the test for zero resist input that's built to pass it?** It doesn't. A variance of 0.510566733812134 divided by one of 1.197e9 leaves no precision at all, where it should change almost nothing. A prime that's chosen at random would stop that, but every call would then need a source of randomness.

## Rules that must always hold
1. A product or a quotient has exactly the variables of its two factors. Fixing or forgetting variables removes those, and no others.
2. The order in which I pool my evidence changes my answers only through rounding.
3. I never get a number for a variable that my evidence doesn't pin down, and I still get one for those that it does, unless that evidence is too faint to count (README.md, Rounding).
4. A division that leaves negative precision, beyond what's too faint to count, is flagged, and gives me no means or covariances. Nothing is improper unless I divided.
5. Dividing by evidence that I multiplied in takes me back to where I was.
6. Forgetting a variable doesn't change what I believe about the others.
7. Every number that I read is finite and right to within rounding, whatever my units, or else the call fails.
8. Forgetting never makes an improper belief proper. The result is still flagged, or the call fails.

## Other rules
- A name that the belief doesn't have is a failure, and is never just undetermined.
- Terms with the same name add up, and the call fails with `:lost_to_rounding` if they cancel to less than 1e-27 of the largest without reaching zero. A variable whose coefficient is zero is still one of the belief's.
- `flat`, `forget` and `marginal` accept a name twice. `observe` does if the two values are equal, and `joint` doesn't.
- A variance has to be positive and finite. A covariance matrix has to be positive definite, and symmetric to within 1e-6 in its correlations. `joint` takes one with a variance below 1e-290 for singular. So it does one whose correlations are within about 1e-25 of singular.
- Forgetting fails with `:improper` if the negative precision involves the forgotten variables so that there's no integral, if it's linked to one whose evidence is too faint to count, or if it would be left too faint to count itself. After a division, it also fails whenever `is_improper` does.
- Forgetting fails with `:sloped` if it would cut the tie between a slope and a variable that's kept, whether it drops the slope or, in a proper belief, what's between them. Any other slope can be forgotten.
- Relations that are parallel apart from the rounding of their coefficients count as parallel. But where a variable is only pinned down if two such sums cancel, their decimals have to cancel exactly.
- A precision below 1e-290 is too faint to count, and one that overflows a float fails with `:out_of_range`.
- `precision` fails with `:lost_to_rounding` if the entry is too faint to count. A link that's only weak next to its two variables' own precisions is still given.
- Once a step has swamped a mean, a track can go on refusing it for longer than the error lasts.
- A track's answers become undetermined, or it fails with `:lost_to_rounding`, if its steps keep magnifying the rounding error in a direction that's never measured. A prior on that direction avoids it, if it's strong enough to count.
