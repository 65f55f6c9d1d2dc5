# Notes

## Open questions
- **Should a league with weights of 1/3 lose its answers under a prior that's too vague to count?** Today it keeps them. The price is the exception to rule 9: a link that's below about 1e-24 of a gap in the same relation looks just like such a prior, so it's ignored. Withholding both would close that.

## Rules that must always hold
1. A product or a quotient has exactly the variables of its two factors. Fixing or forgetting variables removes those, and no others.
2. The order in which I pool my evidence changes my answers only through rounding.
3. I never get a number for a variable that my evidence doesn't pin down, and I still get one for those that it does, unless that evidence is too faint to count, or rounding hides it (README.md, Rounding).
4. A division that leaves negative precision, beyond what's too faint to count, is flagged, and gives me no means or covariances. Nothing is improper unless I divided.
5. Dividing by evidence that I multiplied in takes me back to where I was, however often I do it.
6. Forgetting a variable doesn't change what I believe about the others, now or after more evidence.
7. Every number that I read is finite and right to within rounding, whatever my units and however long the run, or else it's withheld. For relations that count as parallel, that's the answer for parallel ones, so a curve that's fitted to raw Unix times is taken for a line. Count times from a nearby origin.
8. Forgetting never makes an improper belief proper. The result is still flagged, or the call fails.
9. I'm never given a wrong number because some evidence was too faint to count. An answer that may rest on a link that's too faint to count is right or withheld. The open question has the one known exception, and README.md, under Rounding, says how to avoid it.
10. The same calls always give the same answers.
11. After a step, every weighted sum has the mean and variance that the matching sum of old values, noise and constants had before it, and is undetermined if that was. Only evidence that's too faint to count may withhold it, or a slope: a step that links a determined sum to a slope succeeds, and that sum is undetermined until the slope gets a peak.
12. A step's result has exactly the belief's variables and the updated names.
13. A step never makes an improper belief proper. If the belief or the noise is improper, the result is flagged, or the call fails.
14. A power of a belief has exactly that belief's variables.
15. Fading a belief keeps its means where they were, and divides its variances and covariances by the power, unless that leaves its evidence too faint to count.

## Other rules
- A slope, which is what's left by dividing two beliefs with the same precision and different means, isn't improper. Its variables, and all that are linked to them, are undetermined. Evidence that's too faint to count doesn't give it a peak.
- A division that leaves negative precision succeeds, and is flagged.
- A prior that's too vague to count keeps its answers where it can be told from a faint link. Where it can't, both are withheld, apart from the case in the open question.
- A track doesn't drop faint evidence in order to keep going.
- The test for zero needn't resist input that's built to fool it.
- A name that the belief doesn't have is a failure, and is never just undetermined.
- Terms with the same name add up, and the call fails with `:lost_to_rounding` if they cancel to less than 1e-27 of the largest without reaching zero. A variable whose coefficient is zero is still one of the belief's.
- `flat`, `forget` and `marginal` accept a name twice. `observe` does if the two values are equal, and `joint` doesn't.
- A variance has to be positive and finite. A covariance matrix has to be positive definite, and symmetric to within 1e-6 in its correlations. `joint` takes it for singular if it has a variance below 1e-290, or if its correlations are within about 1e-25 of singular.
- Forgetting fails with `:improper` if the negative precision involves the forgotten variables so that there's no integral, if it's linked to one whose evidence is too faint to count, or if it would be left too faint to count itself. After a division, it also fails whenever `is_improper` does.
- Forgetting fails with `:sloped` if it would cut the tie between a slope and a variable that's kept, whether it drops the slope or, in a proper belief, what's between them. Any other slope can be forgotten.
- Relations that are parallel apart from the caller's own rounding count as parallel, and the right answer is the one for parallel relations. So Celsius and Fahrenheit fits, and weights of 1/3, keep their answers, and a league keeps them with a drift as small as 1e-18, whether that's given as relations or as a step. But where a variable is only pinned down if two such sums cancel, their decimals have to cancel exactly, and a league that mixes team sizes can rarely lose other gaps too. Whole weights avoid both.
- A precision below 1e-290 is too faint to count, and one that overflows a float fails with `:out_of_range`.
- `precision` fails with `:lost_to_rounding` if the entry is too faint to count. A link that's only weak next to its two variables' own precisions is still given.
- Once a step has swamped a mean, a track can go on refusing it for longer than the error lasts.
- Forgetting a faint variable whose link can't be shown to be harmless withholds the variable at its other end. Far stronger evidence brings back that one's variance, but may never bring back its mean.
- A track's answers become undetermined, or it fails with `:lost_to_rounding`, if its steps keep magnifying the rounding error in a direction that's never measured. A prior on that direction avoids it, if it's strong enough to count.
- A step fails with `:constant_sum` if its updates would make a weighted sum of the result's variables a constant, exactly or apart from the caller's own rounding. That depends on the updates, and a variable that's flat doesn't excuse it.
- A step fails with `:repeated_variable` if a name is updated twice, or if the noise shares a name with the belief or with an update. A name that the step adds has no old value, so it's unknown in that step's sums.
- A step fails with `:sloped` where forgetting the old values and the noise would. An update ties its variable to each one in its sum.
- Tiny noise, or a tiny coefficient, withholds nothing from a step by itself, as long as the result's own evidence is strong enough to count. README.md gives the limits, under Steps.
- A step is no slower than the relations and forgetting that it replaces, and a long track keeps its answers at least as long. README.md gives the exceptions, under Steps and Speed. The worst is a long chain of flat variables, which a modest prior avoids.
- A power multiplies every precision, and a slope's pull too. A power of 0 says nothing about the same variables, even if the belief was improper or sloped, and it counts as never having been divided.
- A negative power fails with `:negative_power` on a belief that says something and has had no division, and works on any other. `Belief.flat([]).divide(a.power(2.0))` gives what `a.power(-2.0)` would.
- Fading doesn't drop evidence that has faded to nothing, so in the end that withholds the answers that are linked to it. README.md, under Powers, says when, and how to avoid it.
- A power is no slower than multiplying the belief by itself. README.md gives the exception, under Speed.
- Rounding error fades with the evidence, so an answer that was withheld comes back as new evidence outweighs it.
- A large power brings back a precision that's below 1e-290 only as far as its digits have survived, which is down to about 1e-315. A power that's below that itself leaves all of the evidence too faint to count.
- A power fails with `:out_of_range` if any evidence would overflow, even some that was divided out.
