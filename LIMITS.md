# Limits
[README.md](README.md) warns of the five limits that an ordinary user is likely to meet. This page has their details, and all of the others. An answer that's *withheld* is undetermined, or else its call fails with `:lost_to_rounding`.

## Rounding
- Each number is read as the decimal that it prints as, and the arithmetic has about 32 digits. Each calculation is also done exactly, modulo a 62-bit prime, to tell a true zero from a small number. So evidence that you divide out leaves no precision behind.
- Each number also carries a measure of how far rounding has really moved it. An answer is withheld once that reaches its fifth digit, however long the run.
- Divide by the belief that you multiplied in. One that's rebuilt from rounded means and variances is slightly different, and may leave the result improper.
- A huge value can swamp a mean, as strong evidence swamps weak evidence, even after it's divided out. Reading that mean then fails with `:lost_to_rounding`, though its variance is still given. A mean that's given is good to about five digits of itself or of its standard deviation, or at worst to seven digits of the largest value that it's still linked to.
- The test for zero isn't certain: any other number has about one chance in 4.6e18 of passing it, and input could be built to pass it on purpose. A variance of 0.510566733812134 divided by one of 1.197e9 leaves no precision at all. Nothing is chosen at random, so the same calls always give the same answers.

## Faint evidence and vague priors
- Evidence that's over 1e25 times weaker than the strongest on the same variable is too faint to count, and near that limit answers have about five digits. The strongest includes evidence that was divided out, and what came through a link from a variable that was forgotten. Whatever may rest on it is withheld. So use `flat` in place of a huge variance, and `observe` in place of a tiny one.
- A prior that's too vague to count leaves links that are too faint to count, and so can a real relation to an unknown variable. Answers that don't rest on the prior are still given while the two can be told apart. Past these limits they're withheld, and `flat` gives them back:
  - The prior can be up to about 1e50 times weaker than the strongest evidence on its variable. That falls if the answer's own evidence is weaker than the strongest too, and on a long track. With readings that have a variance of 1 and steps that have one of q, a prior's variance can be about 1e48 q² for 100 steps.
  - It's about 1e29 once stronger evidence in the same direction has been divided out.
  - Connected variables can have up to eight directions that only such priors pin down.
- Forgetting a faint variable whose link can't be shown to be harmless withholds the variable at its other end. Far stronger evidence brings back that one's variance, but may never bring back its mean. A track doesn't drop faint evidence in order to keep going.

## Parallel relations and weights of 1/3
- Relations count as parallel if they're within about 1e-13 of it, and that's explained by the rounding of coefficients that have 13 digits or more, such as 1/3. The answer is the one for parallel relations, which can be far from the one for the decimals as they're written. So a fit with columns for both Celsius and Fahrenheit keeps its other answers, but a curve that's fitted to raw Unix times is taken for a line.
- They still count as parallel beside a relation that's up to about 1e18 times sharper, such as the drift of a league's ratings, or 1e10 times if its own coefficients were rounded. Past that, answers are withheld. A league of 30 or more can lose a few from 1e16, in rounds when few games link its players.
- Beside such a relation, this package's own rounding widens the 1e-13 to about 1e-11.
- A league that mixes team sizes by weights such as 1/3 leaves about one gap in seven undetermined that true thirds would give, since three of them don't add up to 1. Rarely, it withholds even the gaps that were played, or loses one once players are dropped. Whole weights avoid all of that: multiply a game's weights and its value by 3, and its variance by 9.
- If such a league has no level, a real link to one of its players withholds what rests on it. But one that's about 1e-12 or less of a gap in the same relation, as in `z + a - b + 1e-14 c`, may be ignored, **so `z` can be wrong.** That rises if the games' variances range widely around the relation's: to about 1e-10 if they're up to 1,000 times larger and smaller, and links of 2e-9 have been ignored beyond that. Whole weights avoid it, and so does a prior that's strong enough to count.
- Such a league keeps its answers under a prior that's too vague to count, within the limits on such priors above.
- A variable that's only pinned down if two sums with rounded weights cancel is undetermined, unless their decimals cancel exactly.

## Covariance matrices
- `joint` keeps every digit for two variables that are only correlated with each other, however nearly singular they are. A matrix can hold many such pairs. Inverting a group of three or more loses digits. If its correlations are within about 1e-13 of singular, its variables are undetermined, and only their sharp combinations can be read. Give such a group as relations to the noise that they share.
- `joint` only takes a process noise of rank one if rounding has left it positive definite, and more often than not it fails with `:bad_covariance`. Give a step one variable of noise that its updates share, as `push` is in README.md.

## Fading and merging
You can fade for as many rounds as you like. But evidence that's never renewed becomes too faint to count, and in the end that withholds the answers that are linked to it:
- A league's prior fades too. At 0.9, its ratings are undetermined after about 500 rounds, when the gaps can also go for a few rounds. After about 1,000 the gaps are withheld as well, until you add a prior again.
- A player who has stopped playing reaches a precision of 1e-290 after about 6,000 rounds at 0.9. Soon after, the others' gaps are withheld until that player is measured again. So `forget` such a player before then.
- It's not just leagues. If a line is fitted to an input that stops varying, then at 0.9 even the sum that's still measured is withheld after about 1,000 rounds.
- To avoid all three, keep a prior on every variable at full strength, by `league.power(p).multiply(prior.power(1.0 - p))`.

To take out a game that has faded, fade the game by the same calls, and divide by that. As a float, 0.9³ is 0.7290000000000001, so dividing by that one power takes out too much, and can leave a league with no prior improper.

You can pool a belief with copies of itself, and divide out what they shared, as often as you like. But that can cost a prior that's too vague to count its answers within 100 rounds, so use `flat`. And damping a league with weights of 1/3 toward itself can cost it a few gaps after about 1,000 rounds, which whole weights avoid.

## Steps
Noise can be as tiny as a precision can hold, and so can a coefficient. The limits are these:
- The belief, the noise and the result each have to be strong enough to count. Noise that's 1e25 times wider than the evidence that it's added to can make that too faint. So can keeping a copy of a variable that only gains tiny noise, since the result then ties the two sharply.
- The step's own cancellations can use up eight of those 25 digits, and updates with over 32 terms can use twelve.
- Updates that come within about 1e-8 of making a constant may have their answers withheld. So, rarely, may a step with several tiny coefficients on variables that aren't determined.
- Coefficients multiply along a chain of flat variables. Take a rod whose cells each pass 0.1 to their neighbors, and which is only read at its ends. From about 20 cells, one of its first steps fails with `:lost_to_rounding`, and from 12 if they pass 0.01. Give each cell a modest prior, or use relations and `forget`.
- A lag with no noise ties its variables ever more sharply. If `b` becomes `0.9 a + 0.1 b`, they're undetermined from the 14th round. Noise with a variance of 1e-12 avoids that.
- A constant counts as a value. One that's over about 1e25 standard deviations can swamp the means that are linked to it, and less does if rounding error has built up. A track can go on refusing a swamped mean for longer than the error lasts.

## Long tracks
- If a track's steps shrink a direction that's never measured, as when ratings decay toward zero, they magnify the rounding error there. Its answers may then be withheld in the end. With no prior, that can take about 85 steps at a decay of 0.5, or 25 at 0.1. With a prior that's too vague to count, or weights such as 1/3, it takes about 200 at 0.9, or fewer if the prior is close to the limits above. A prior that's strong enough to count avoids that.
- Such a track loses its answers whether it moves by relations or by steps. It lasts longer by steps if its noise is small. Otherwise it lasts about as long, and chance can put it a fifth either way.

## Speed
A belief is a dense matrix. Pooling a small piece of evidence takes microseconds, as long as you don't keep the old belief too. `summary` is cubic in the number of variables, and each answer from it is quadratic. On one core, 50,000 games among 1,000 players pool in 0.1 s and solve in 1.8 s, and reading every mean takes 2.3 s more. Once a division has gone into a belief, each `forget`, `marginal` or `step` costs a `summary` too.

A step is usually as fast as the relations and forgetting that it replaces, or faster. With two variables, a step and a reading take about 5 µs either way. In that league, moving one player takes 2 ms, and moving all of them 3 s, where relations take 5.5 s. bench/main.stet measures all of these. Two kinds of step can take a few times longer than relations: one whose noise is over about 1e8 times wider than the evidence, and one in which every update reads every variable, with noise that's over 1e12 times narrower. A third kind is far slower: a step along a chain of flat variables takes seconds for 500 of them, and many minutes for 2,000, where relations take 3 s. A modest prior on each avoids that.

A power is quicker than multiplying the belief by itself: 9 ms against 15 ms for that league. With one variable, both take under 0.2 µs, and a power can be about 20 ns behind if you keep the old belief too.
