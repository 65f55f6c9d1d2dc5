# gaussian
Bell-shaped beliefs over named variables, for trackers, rating systems and calibration. Multiply beliefs to pool their evidence, divide to take some back out, weigh it by a power, fix or forget variables, move them forward in time, and read off means and covariances. A belief is stored by its precision, so it needs no prior, and can say nothing at all about some directions.

Add it to a project with `stet add DIR scope/gaussian`, where DIR is this folder.

```stet
import scope/gaussian { Belief }

fn main() {
  // Ann beat Bob by 4 points, with a variance of 9. That says nothing of either rating alone.
  lead: [(Text, F64)] = [("ann", 1.0), ("bob", -1.0)]
  game = Belief.relation(lead, 4.0, 9.0)
  Console.print("{game.summary().undetermined().join(", ")}")  // ann, bob

  // Bob is known to be near 100.
  belief = game.multiply(Belief.normal("bob", 100.0, 16.0))
  summary = belief.summary()
  if summary.mean("ann") is some(mean) and summary.variance("ann") is some(variance) {
    Console.print("{mean} ± {variance.sqrt()}")  // 104 ± 5
  }

  // Taking the game out once is fine, but twice is more than was put in.
  Console.print("{belief.divide(game).is_improper()}")  // false
  Console.print("{belief.divide(game).divide(game).is_improper()}")  // true
}
```
demo/main.stet rates some teams and tracks a cart. Build it with `stet build demo/main.stet -o tmp/demo`.

## The calls
Noise is always given as a variance. `terms` is a weighted sum, as a list of names and coefficients. Keep raw Unix times out of its coefficients, or a curve is taken for a line (see Rounding). A call returns a new belief, or fails with a `Problem` (problem.stet lists them).

| Call | What it gives |
|-|-|
| `Belief.flat(names)` | A belief that says nothing about these variables |
| `Belief.normal(name, mean, variance)` | A bell curve over one variable |
| `Belief.joint(names, means, covariances)` | One over several |
| `Belief.relation(terms, value, variance)` | The evidence that a weighted sum is near `value` |
| `a.multiply(b)`, `a.with_relation(terms, value, variance)` | The pooled evidence |
| `a.divide(b)` | `a` with the evidence of `b` taken out |
| `a.power(exponent)` | `a` with its evidence counted that many times |
| `a.observe([(name, value), …])` | The belief about the rest, given those exact values |
| `a.forget(names)`, `a.marginal(names)` | The belief without those variables, or with only those |
| `a.step(updates, noise)` | The belief once each update's variable has become its weighted sum plus its constant |
| `a.variables()`, `a.has(name)`, `a.precision(x, y)` | What it holds |
| `a.is_improper()` | Whether a division has left negative precision |
| `a.summary()` | A `Summary`, or the failure `:improper` |

A `Summary` has `mean(name)`, `variance(name)`, `covariance(x, y)` and `covariances(names)`. Each is none if the evidence doesn't pin the variable down, and `undetermined()` lists those variables. `mean_of`, `variance_of` and `covariance_of` take weighted sums, so you can read the gap between two ratings even if neither is determined.

A division that leaves negative precision succeeds, and the belief is flagged as improper. It can still be multiplied, divided and observed, as message passing needs. One that leaves no precision but a pull to one side leaves a *slope*. That isn't improper, but every variable that's connected to it is undetermined.

## Powers
A power multiplies every precision, so it keeps the means and divides the variances and covariances. A power of 0 says nothing about the same variables. It works with or without a prior, and on a belief that's improper or sloped.
- **To fade** old evidence, write `league = league.power(0.9)` at each round.
- **To damp** a message by `d`, write `message = message.power(1.0 - d).multiply(fresh.power(d))`.

A power has to be finite. Only a division may make a belief improper, so a negative power fails with `:negative_power` if the belief says something and has had no division. Divide by the positive power instead.

You can fade for as many rounds as you like. But evidence that's never renewed becomes too faint to count (see Rounding), and in the end that withholds the answers that are linked to it:
- A league's prior fades too. At 0.9, its ratings are undetermined after about 500 rounds, when the gaps can also go for a few rounds. After about 1,000 the gaps are withheld as well, until you add a prior again.
- A player who has stopped playing reaches a precision of 1e-290 after about 6,000 rounds at 0.9. Soon after, the others' gaps are withheld until that player is measured again. So `forget` such a player before then.
- It's not just leagues. If a line is fitted to an input that stops varying, then at 0.9 even the sum that's still measured is withheld after about 1,000 rounds.
- To avoid all three, keep a prior on every variable at full strength, by `league.power(p).multiply(prior.power(1.0 - p))`.

To take out a game that has faded, fade the game by the same calls, and divide by that. As a float, 0.9³ is 0.7290000000000001, so dividing by that one power takes out too much, and can leave a league with no prior improper.

You can pool a belief with copies of itself, and divide out what they shared, as often as you like. But that can cost a prior that's too vague to count its answers within 100 rounds, so use `flat`. And damping a league with weights of 1/3 toward itself can cost it a few gaps after about 1,000 rounds, which whole weights avoid.

## Steps
```stet
import scope/gaussian { Belief, Update }

fn main() {
  // One push moves both the position and the speed.
  tick: List<Update> = [
    Update { name: "x", terms: [("x", 1.0), ("v", 1.0), ("push", 0.5)] },
    Update { name: "v", terms: [("v", 1.0), ("push", 1.0)] },
  ]

  noise = Belief.normal("push", 0.0, 4.0)
  var belief = Belief.flat(["x", "v"])
  for reading in [3.0, 5.0, 7.0] {
    belief = belief.step(tick, noise).multiply(Belief.normal("x", reading, 2.0))
  }

  if belief.summary().mean("v") is some(speed) { Console.print("{speed}") }  // 2
}
```
An `Update` also has a `constant`, which is 0 unless you give it. All updates read the old values, so their order doesn't matter. A variable with no update keeps its value, and updating a new name adds it. The noise is any belief that's independent of yours, and its variables aren't in the result. Use `Belief.flat([])` for no noise, and a flat variable for a jump of unknown size.

A belief can't hold an exact fact. So a step fails with `:constant_sum` if it would make some weighted sum a constant, as two copies of one variable would, even if that's only so apart from your own rounding. It fails with `:repeated_variable` if a name is updated twice, or if the noise shares a name with the belief or an update. If the belief or the noise is improper, the result is too, or the call fails. It fails with `:sloped` where forgetting would, and a sum that it links to a slope becomes undetermined.

Noise can be as tiny as a precision can hold, and so can a coefficient. The limits are these:
- The belief, the noise and the result each have to be strong enough to count (see Rounding). Noise that's 1e25 times wider than the evidence that it's added to can make that too faint. So can keeping a copy of a variable that only gains tiny noise, since the result then ties the two sharply.
- The step's own cancellations can use up eight of those 25 digits, and updates with over 32 terms can use twelve.
- Updates that come within about 1e-8 of making a constant may have their answers withheld. So, rarely, may a step with several tiny coefficients on variables that aren't determined.
- Coefficients multiply along a chain of flat variables. Take a rod whose cells each pass 0.1 to their neighbors, and which is only read at its ends. From about 20 cells, one of its first steps fails with `:lost_to_rounding`, and from 12 if they pass 0.01. Give each cell a modest prior, or use relations and `forget`.
- A lag with no noise ties its variables ever more sharply. If `b` becomes `0.9 a + 0.1 b`, they're undetermined from the 14th round. Noise with a variance of 1e-12 avoids that.
- A constant counts as a value. One that's over about 1e25 standard deviations can swamp the means that are linked to it, and less does if rounding error has built up. A track can go on refusing a swamped mean for longer than the error lasts.
- A track that magnifies its rounding error (see Rounding) loses its answers by steps too. It lasts longer than by relations if its noise is small. Otherwise it lasts about as long, and chance can put it a fifth either way.

## Rounding
**Count times from a nearby origin.** A curve that's fitted to raw Unix times is taken for a line, with no warning, since its relations count as parallel (see below). If `a + t b + t² c` is fitted to 11 readings that are 100 s apart, a peak of 250 reads as 150. Subtract the first time from each, and it's right. The same goes for any input that's far from zero next to its range.

- Each number is read as the decimal that it prints as, and the arithmetic has about 32 digits. Each calculation is also done exactly, modulo a 62-bit prime, to tell a true zero from a small number. So evidence that you divide out leaves no precision behind.
- Each number also carries a measure of how far rounding has really moved it. An answer is withheld once that reaches its fifth digit, however long the run.
- Divide by the belief that you multiplied in. One that's rebuilt from rounded means and variances is slightly different, and may leave the result improper.
- Evidence that's over 1e25 times weaker than the strongest on the same variable is too faint to count, and near that limit answers have about five digits. The strongest includes evidence that was divided out, and what came through a link from a variable that was forgotten. Whatever may rest on it is *withheld*: it's undetermined, or the call fails with `:lost_to_rounding`. So use `flat` in place of a huge variance, and `observe` in place of a tiny one.
- A prior that's too vague to count leaves links that are too faint to count, and so can a real relation to an unknown variable. Answers that don't rest on the prior are still given while the two can be told apart. Past these limits they're withheld, and `flat` gives them back:
  - The prior can be up to about 1e50 times weaker than the strongest evidence on its variable. That falls if the answer's own evidence is weaker than the strongest too, and on a long track. With readings that have a variance of 1 and steps that have one of q, a prior's variance can be about 1e48 q² for 100 steps.
  - It's about 1e29 once stronger evidence in the same direction has been divided out.
  - Connected variables can have up to eight directions that only such priors pin down.
- Relations count as parallel if they're within about 1e-13 of it, and that's explained by the rounding of coefficients that have 13 digits or more, such as 1/3. The answer is the one for parallel relations, which can be far from the one for the decimals as they're written.
  - That holds beside a relation that's up to about 1e18 times sharper, such as the drift of a league's ratings, or 1e10 times if its own coefficients were rounded. Past that, answers are withheld. A league of 30 or more can lose a few from 1e16, in rounds when few games link its players.
  - Beside such a relation, this package's own rounding widens the 1e-13 to about 1e-11.
  - A league that mixes team sizes by weights such as 1/3 leaves about one gap in seven undetermined that true thirds would give, since three of them don't add up to 1. Rarely, it withholds even the gaps that were played, or loses one once players are dropped. Whole weights avoid all of that: multiply a game's weights and its value by 3, and its variance by 9.
  - If such a league has no level, a real link to one of its players withholds what rests on it. But one that's about 1e-12 or less of a gap in the same relation, as in `z + a - b + 1e-14 c`, may be ignored, **so `z` can be wrong.** That rises if the games' variances range widely around the relation's: to about 1e-10 if they're up to 1,000 times larger and smaller, and links of 2e-9 have been ignored beyond that. Whole weights avoid it, and so does a prior that's strong enough to count.
  - Such a league keeps its answers under a prior that's too vague to count.
  - A variable that's only pinned down if two such sums cancel is undetermined, unless their decimals cancel exactly.
- Forgetting a faint variable whose link can't be shown to be harmless withholds the variable at its other end. Far stronger evidence brings back that one's variance, but may never bring back its mean. A track doesn't drop faint evidence in order to keep going.
- If a track's steps shrink a direction that's never measured, as when ratings decay toward zero, they magnify the rounding error there. Its answers may then be withheld in the end. With no prior, that can take about 85 steps at a decay of 0.5, or 25 at 0.1. With a prior that's too vague to count, or weights such as 1/3, it takes about 200 at 0.9, or fewer if the prior is close to the limits above. A prior that's strong enough to count avoids that.
- `joint` keeps every digit for two variables that are only correlated with each other, however nearly singular they are. A matrix can hold many such pairs. Inverting a group of three or more loses digits. If its correlations are within about 1e-13 of singular, its variables are undetermined, and only their sharp combinations can be read. Give such a group as relations to the noise that they share.
- `joint` only takes a process noise of rank one if rounding has left it positive definite, and more often than not it fails with `:bad_covariance`. Give a step one variable of noise that its updates share, as `push` is under Steps.
- A huge value can swamp a mean in the same way, even after it's divided out. Reading that mean then fails with `:lost_to_rounding`, though its variance is still given. A mean that's given is good to about five digits of itself or of its standard deviation, or at worst to seven digits of the largest value that it's still linked to.

## Speed
A belief is a dense matrix. Pooling a small piece of evidence takes microseconds, as long as you don't keep the old belief too. `summary` is cubic in the number of variables, and each answer from it is quadratic. On one core, 50,000 games among 1,000 players pool in 0.1 s and solve in 1.8 s, and reading every mean takes 2.3 s more. Once a division has gone into a belief, each `forget`, `marginal` or `step` costs a `summary` too.

A step is usually as fast as the relations and forgetting that it replaces, or faster. With two variables, a step and a reading take about 5 µs either way. In that league, moving one player takes 2 ms, and moving all of them 3 s, where relations take 5.5 s. bench/main.stet measures all of these. Two kinds of step can take a few times longer than relations: one whose noise is over about 1e8 times wider than the evidence, and one in which every update reads every variable, with noise that's over 1e12 times narrower. A third kind is far slower: a step along a chain of flat variables takes seconds for 500 of them, and many minutes for 2,000, where relations take 3 s. A modest prior on each avoids that.

A power is quicker than multiplying the belief by itself: 9 ms against 15 ms for that league. With one variable, both take under 0.2 µs, and a power can be about 20 ns behind if you keep the old belief too.

## What's proved
- **Variables.** Whenever the call succeeds, a product or a quotient has exactly the variables of its two factors, and `with_relation` adds just those in its terms. `observe` and `forget` remove just the variables that they're given, and `marginal` keeps just those. A step's result has exactly the belief's variables and the updated names, and a power has exactly the belief's. `flat`, `normal`, `relation` and `joint` have just the variables that they name.
- **Nothing is reported as improper unless a division went into it,** by `is_improper`, `summary` or any call that returns a belief. `is_improper` is true just when `summary` fails with `:improper`. That's checked on every call: one that finds negative precision with no division fails with `:lost_to_rounding`. Whether the precision really is negative is only tested.
- **Forgetting or a step never makes an improper belief proper.** If `forget`, `marginal` or `step` succeeds on a belief that's flagged, so is the result, and likewise if a step's noise is flagged. That's checked on every call that follows a division.
- **Every mean, variance, covariance and precision that you're given is finite.** That it's right is only tested, and Rounding marks two cases in which it isn't.
- **A name that the belief doesn't have makes the call fail,** when you read, observe or forget it, so it's never reported as undetermined.
- **`multiply` and `divide` fail with nothing but `:out_of_range`.**
- **A power that isn't finite fails with `:not_finite`.** Its only other problems are `:out_of_range` and `:negative_power`. Only a negative power of a belief that has had no division can fail with `:negative_power`. That such a power is refused when it should be is only tested.
- **No index or integer sum can panic,** whatever the input. Two of the package's own checks aren't proved, and would panic if they failed: that a positive variance isn't taken for zero, and that a step which fails with `:sloped` has a variable to name.
- **The test for zero adds, negates and multiplies exactly,** modulo its prime (see Rounding). Its division, and how it reads your numbers, are only tested.

None of these says that a valid call succeeds, or that it ends.

## What's only tested
All of the numbers, what's undetermined, which divisions are improper, and that valid calls succeed.
- **Ordinary evidence.** Random series of calls on up to ten variables, in any units, are compared with a model in exact fractions, to 12 digits. They make every kind of belief, pool in any order, divide, observe and forget, and read precisions, means and covariances. Each belief is also compared with itself before and after forgetting (tests/model.tests).
- **Evidence up to 1e80 apart in strength, with values up to 1e40.** In a fixed set of series on up to seven variables, each number that's given is right to four digits, or for a mean as Rounding says. Each has to be given too, unless it's connected to evidence that's over 1e22 times weaker than the strongest, and `summary` and `forget` may only fail to rounding if there's some such evidence. A mean may also be refused once some value is about 1e14 standard deviations from zero (tests/soundness.tests). Other series check the same with coefficients up to 1e18 apart, and with divisions by a marginal.
- **Evidence that says nothing about a variable** leaves it as it was, or withholds it, with coefficients up to 1e80 apart, evidence that's worn down by up to 1e100, and values up to 1e30. Fits with parallel columns and leagues with weights of 1/3 keep their answers (tests/leftovers.tests).
- **Steps.** Series of them on four variables, with up to three of noise, are compared with the exact model and with the sums that they carry forward, to 12 digits. In a fixed set of single steps with noise down to 1e-43 and coefficients down to 1e-30, answers have to be given too, within the limits above. In series that pile up such extremes, each number that's given is right to four digits (tests/moving.tests). Slopes are compared with relations and forgetting, and each way to fail is tried (tests/stepping.tests).
- **Powers** are mixed into both kinds of series, from 1e-30 to 1e20, and in ordinary ones each belief is compared with itself before and after. Other tests cover underflow and negative powers (tests/powers.tests), long runs of fading and their limits (tests/fading.tests), and damped message passing (tests/damping.tests).
- **Leagues with weights of 1/3 and a tiny drift** give the gaps that whole weights do, by relations and by steps (tests/leagues.tests).
- **Leagues that mix team sizes.** In 8,000 small ones, the gaps are compared with whole weights after players are dropped, and again after more evidence (tests/teams.tests).
- **Long tracks with no prior** are compared with a Kalman filter. Those that leave a direction unmeasured are right or withheld at every round, and 128 stable ones still give their answers after 300 (tests/drifting.tests).
- **Six ways to merge a belief with copies of itself** run for up to 300 rounds. Good beliefs keep their answers, and ones that have lost digits are right or withheld (tests/merging.tests).
- **Faint evidence** is right or withheld beside a precision that's close to overflow, and where links of 1e-14 to 1e-60 join it to a league with no level (tests/faint.tests).
- **Pairs of rank one** that `joint` accepts read back in any units, and a step with one as its noise is compared with the Kalman filter (tests/joint.tests).
- **Tracks with a vague prior.** One whose position is never measured is compared with the same track with no prior, and one whose ratings decay with its exact recurrence, by relations and by steps (tests/tracks.tests).
- **The limits** on faint evidence, vague priors, parallel relations, asymmetry and drift are tried from both sides. Other tests cover extreme floats, long tracks and a league of 1,000 players.

The test for zero isn't certain: any other number has about one chance in 4.6e18 of passing it, and input could be built to pass it on purpose. A variance of 0.510566733812134 divided by one of 1.197e9 leaves no precision at all. Nothing is chosen at random, so the same calls always give the same answers.
