# Notes

## Rules that must always hold
1. A result has exactly the variables that its call implies. A product or a quotient has those of its two factors, a power has the belief's, and a step has the belief's and the updated names. Fixing or forgetting variables removes those, and no others.
2. The same calls always give the same answers, and the order in which I pool my evidence changes them only through rounding.
3. I never get a number for a variable that my evidence doesn't pin down, and I still get one for those that it does, unless that evidence is too faint to count, or rounding hides it.
4. Every number that I read is finite and right to within rounding, or else it's withheld. That holds whatever my units, however long the run, and even if it may rest on evidence or a link that's too faint to count. README.md warns of the two limits. Relations that count as parallel get the answer for parallel ones, so a curve that's fitted to raw Unix times is taken for a line. And a league with weights of 1/3 and no level can ignore a faint link beside a gap.
5. A division that leaves negative precision, beyond what's too faint to count, is flagged, and gives me no means or covariances. Nothing is improper unless I divided.
6. Neither forgetting nor a step makes an improper belief proper. If the belief or a step's noise is improper, the result is flagged, or the call fails.
7. Dividing by evidence that I multiplied in takes me back to where I was, however often I do it.
8. Forgetting a variable doesn't change what I believe about the others, now or after more evidence.
9. After a step, every weighted sum has the mean and variance that the matching sum of old values, noise and constants had before it, and is undetermined if that was. Only evidence that's too faint to count may withhold it, or a slope: a step that links a determined sum to a slope succeeds, and that sum is undetermined until the slope gets a peak.
10. Fading a belief keeps its means where they were, and divides its variances and covariances by the power, unless that leaves its evidence too faint to count.

## Other rules
These add to README.md, and to the limits that it refers to in LIMITS.md.
- A league with weights of 1/3 keeps its answers under a prior that's too vague to count, though that means ignoring the link in rule 4.
- Terms with the same name add up, and the call fails with `:lost_to_rounding` if they cancel to less than 1e-27 of the largest without reaching zero. A variable whose coefficient is zero is still one of the belief's.
- `flat`, `forget` and `marginal` accept a name twice. `observe` does if the two values are equal, and `joint` doesn't.
- A variance has to be positive and finite. A covariance matrix has to be positive definite, and symmetric to within 1e-6 in its correlations. `joint` takes it for singular if it has a variance below 1e-290, or if its correlations are within about 1e-25 of singular.
- A precision below 1e-290 is too faint to count. A large power brings it back only as far as its digits have survived, which is down to about 1e-315. A power that's below that itself leaves all of the evidence too faint to count.
- A precision that overflows a float fails with `:out_of_range`. A power fails that way if any evidence would overflow, even some that was divided out.
- `precision` fails with `:lost_to_rounding` if the entry is too faint to count. A link that's only weak next to its two variables' own precisions is still given.
- Evidence that's too faint to count doesn't give a slope a peak.
- Forgetting fails with `:improper` if the negative precision involves the forgotten variables so that there's no integral, if it's linked to one whose evidence is too faint to count, or if it would be left too faint to count itself. After a division, it also fails whenever `is_improper` does.
- Forgetting fails with `:sloped` if it would cut the tie between a slope and a variable that's kept, whether it drops the slope or, in a proper belief, what's between them. Any other slope can be forgotten. In a step, an update ties its variable to each one in its sum.
- Whether a step fails with `:constant_sum` depends on its updates, and a variable that's flat doesn't excuse it.
- A step fails with `:unknown_variable` if a sum has a name that's in neither the belief nor the noise. That includes a name that the step adds, which has no old value.
- A power multiplies a slope's pull too. After a power of 0, a belief is neither improper nor sloped, and counts as never having been divided.
- Rounding error fades with the evidence, so an answer that was withheld comes back as new evidence outweighs it.
