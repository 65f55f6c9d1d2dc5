# Notes

## Open questions
- **Is a slope improper?** Dividing two beliefs with the same precision and different means leaves no precision, but still a pull to one side. SPEC.md only calls negative precision improper, so a slope isn't flagged. Its variables, and all that are linked to them, are undetermined.
- **Does a division fail when it leaves negative precision?** Here it doesn't, since message passing multiplies such beliefs back in. The belief says that it's improper, and refuses to give means or covariances.

## Rules that must always hold
1. A product or a quotient has exactly the variables of its two factors. Fixing or forgetting variables removes those, and no others.
2. The order in which I pool my evidence changes my answers only through rounding.
3. I never get a number for a variable that my evidence doesn't pin down, and I still get one for those that it does.
4. A division that leaves negative precision is flagged, and gives me no means or covariances. Nothing is improper unless I divided.
5. Dividing by evidence that I multiplied in takes me back to where I was.
6. Forgetting a variable doesn't change what I believe about the others.
7. Every number that I read is finite and right to within rounding, whatever my units, or else the call fails.
