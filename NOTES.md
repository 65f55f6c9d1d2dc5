# Notes

## Open questions
- **Is a slope improper?** Dividing two beliefs with the same precision and different means leaves no precision, but still a pull to one side. SPEC.md only calls negative precision improper, so a slope isn't flagged. Its variables, and all that are linked to them, are undetermined. Evidence that's too faint to count doesn't give it a peak.
- **Does a division fail when it leaves negative precision?** Here it doesn't, since message passing multiplies such beliefs back in. The belief says that it's improper, and refuses to give means or covariances.

## Rules that must always hold
1. A product or a quotient has exactly the variables of its two factors. Fixing or forgetting variables removes those, and no others.
2. The order in which I pool my evidence changes my answers only through rounding.
3. I never get a number for a variable that my evidence doesn't pin down, and I still get one for those that it does, unless that evidence is too faint to count (README.md, Rounding).
4. A division that leaves negative precision, beyond what's too faint to count, is flagged, and gives me no means or covariances. Nothing is improper unless I divided.
5. Dividing by evidence that I multiplied in takes me back to where I was.
6. Forgetting a variable doesn't change what I believe about the others.
7. Every number that I read is finite and right to within rounding, whatever my units, or else the call fails.

## Other rules
- A name that the belief doesn't have is a failure, and is never just undetermined.
- Terms with the same name add up, and the call fails with `:lost_to_rounding` if they cancel to less than 1e-27 of the largest without reaching zero. A variable whose coefficient is zero is still one of the belief's.
- `flat`, `forget` and `marginal` accept a name twice. `observe` does if the two values are equal, and `joint` doesn't.
- A variance has to be positive and finite. A covariance matrix has to be positive definite, and symmetric to within 1e-6 in its correlations.
- Forgetting never makes an improper belief proper. It fails if the negative precision involves the forgotten variables so that there's no integral, or if it's linked to one whose evidence is too faint to count, and otherwise the result is still improper.
- A slope can be forgotten, unless it's linked to a variable that's kept. Then the call fails with `:sloped`.
- Relations that are parallel apart from the rounding of their coefficients count as parallel. But where a variable is only pinned down if two such sums cancel, their decimals have to cancel exactly.
- A precision below 1e-290 is too faint to count, and one that overflows a float fails with `:out_of_range`.
- A track fails with `:lost_to_rounding` if its steps keep magnifying the rounding error in a direction that's never measured. A prior on that direction avoids it.
