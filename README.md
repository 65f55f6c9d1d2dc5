# gaussian
This Stet package merges noisy evidence about several related quantities, as trackers, rating systems and calibration tools have to. You tell it things such as "Ann leads Bob by about 4", and it gives you the mean and the variance of each variable, or of any weighted sum of them.

What you know is held in a *belief*, which is a joint bell curve over your variables' names. Multiplying two beliefs pools their evidence, and dividing takes some back out. A belief is stored by its *precision*, which is the inverse of its variance. So it needs no prior, and a variable that the evidence doesn't pin down is reported as *undetermined*.

## A first program
Make a project and add the package to it, where DIR is the folder that holds this file.
```sh
stet new ratings tool empty
cd ratings
stet add DIR scope/gaussian
```
Save this program there as example.stet.
```stet
import scope/gaussian { Belief }

fn main() {
  // Ann beat Bob by 4 points, with a variance of 9. That says nothing of either rating alone.
  lead: [(Text, F64)] = [("ann", 1.0), ("bob", -1.0)]
  game = Belief.relation(lead, 4.0, 9.0)
  Console.print("{game.summary().undetermined().join(", ")}")

  // Bob is known to be near 100.
  belief = game.multiply(Belief.normal("bob", 100.0, 16.0))
  summary = belief.summary()
  if summary.mean("ann") is some(mean) and summary.variance("ann") is some(variance) {
    Console.print("{mean} ± {variance.sqrt()}")
  }

  // Taking the game out once is fine, but twice is more than was put in.
  Console.print("{belief.divide(game).is_improper()}")
  Console.print("{belief.divide(game).divide(game).is_improper()}")
}
```
Then `stet run example.stet` prints these lines.
```text
ann, bob
104 ± 5
false
true
```
A longer example rates some teams and tracks a cart. Run it from this package's folder with `stet run demo/main.stet`.

## Five things to watch for
If rounding may have spoiled an answer, the package *withholds* it: the answer is undetermined, or the call fails with `:lost_to_rounding`. That happens to what rests on evidence that's *too faint to count*, which means over 1e25 times weaker than the strongest on the same variable. The first two limits below are the ones that are known to give **a wrong number with no warning.** The others only cost you answers.

1. **Raw Unix times.** A curve that's fitted to them is taken for a line. If `a + t b + t² c` is fitted to 11 readings that are 100 s apart, a peak of 250 reads as 150. The same goes for any input that's far from zero next to its range.

   To avoid that, count from a nearby origin, by subtracting the first time from each.

2. **Weights of 1/3.** As floats, three thirds don't add up to 1. So a league that mixes team sizes by such weights leaves about one gap in seven undetermined that true thirds would give. And if nothing fixes the level of its ratings, a tiny coefficient beside a gap may be ignored, from about 1e-12 of the gap's down. A reading of `z + a - b + 1e-14 c` says nothing about `z` while the player `c` is undetermined, but it's taken for one of `z + a - b`, so `z` comes out wrong. If the games' variances range widely, that can begin at about 1e-9.

   To avoid both, use whole weights: multiply a game's weights and its value by 3, and its variance by 9. A prior on each player that's strong enough to count works too.

3. **Long fading.** Evidence that fades at each round and is never renewed becomes too faint to count, and withholds the answers that are linked to it. At a power of 0.9, a league's prior does that to its ratings after about 500 rounds, and to its gaps after about 1,000.

   To avoid that, keep a prior on every variable at full strength, by `league.power(p).multiply(prior.power(1.0 - p))`. To take out a game that has faded, fade the game by the same calls, and divide by that.

4. **Process noise of rank one.** If one random push moves both a position and a speed, their noise has a singular covariance matrix. `joint` refuses that more often than not, with `:bad_covariance`, depending on how its last digit was rounded.

   To avoid that, give the step one variable of noise that its updates share, as `push` is under [Steps](#steps).

5. **Chains of flat variables.** A variable is *flat* if nothing is known of it. A step that passes values along a chain of those can fail with `:lost_to_rounding`, as it does for a rod of about 20 cells that each pass 0.1 to their neighbors. Along a chain of 2,000, a step can take many minutes.

   To avoid both, give each variable a modest prior, such as a mean of 0 with a variance of 100.

[LIMITS.md](LIMITS.md) has the details of these, every other limit, and what each call costs in time.

## The calls
Noise is always given as a variance. `terms` is a weighted sum, as a list of names and coefficients. A call returns a new belief, or fails with a `Problem`, and problem.stet lists those.

| Call | What it gives |
|-|-|
| `Belief.flat(names)` | A belief that says nothing about these variables |
| `Belief.normal(name, mean, variance)` | A bell curve over one variable |
| `Belief.joint(names, means, covariances)` | One over several |
| `Belief.relation(terms, value, variance)` | The evidence that a weighted sum is near `value` |
| `a.multiply(b)`, `a.with_relation(terms, value, variance)` | The pooled evidence |
| `a.divide(b)` | `a` with the evidence of `b` taken out |
| `a.power(exponent)` | `a` with its evidence counted that many times |
| `a.observe([(name, value), …])` | The belief about the rest, given those exact values |
| `a.forget(names)`, `a.marginal(names)` | The belief without those variables, or with only those |
| `a.step(updates, noise)` | The belief once each update's variable has become its weighted sum plus its constant |
| `a.variables()`, `a.has(name)`, `a.precision(x, y)` | What it holds |
| `a.is_improper()` | Whether a division has left negative precision |
| `a.summary()` | A `Summary`, or the failure `:improper` |

A `Summary` has `mean(name)`, `variance(name)`, `covariance(x, y)` and `covariances(names)`. Each is none if the evidence doesn't pin the variable down, and `undetermined()` lists those variables. `mean_of`, `variance_of` and `covariance_of` take weighted sums, so you can read the gap between two ratings even if neither is determined.

A division that leaves negative precision succeeds, and the belief is flagged as improper. It can still be multiplied, divided and observed, as message passing needs. One that leaves no precision but a pull to one side leaves a *slope*. That isn't improper, but every variable that's connected to it is undetermined.

## Powers
A power multiplies every precision, so it keeps the means and divides the variances and covariances. A power of 0 says nothing about the same variables. It works with or without a prior, and on a belief that's improper or sloped.
- **To fade** old evidence, write `league = league.power(0.9)` at each round.
- **To damp** a message by `d`, write `message = message.power(1.0 - d).multiply(fresh.power(d))`.

A power has to be finite. Only a division may make a belief improper, so a negative power fails with `:negative_power` if the belief says something and has had no division, and works on any other. Divide by the positive power instead.

## Steps
A step moves a belief forward in time. This program tracks a cart from three readings of its position.
```stet
import scope/gaussian { Belief, Update }

fn main() {
  // One push moves both the position and the speed.
  tick: List<Update> = [
    Update { name: "x", terms: [("x", 1.0), ("v", 1.0), ("push", 0.5)] },
    Update { name: "v", terms: [("v", 1.0), ("push", 1.0)] },
  ]

  noise = Belief.normal("push", 0.0, 4.0)
  var belief = Belief.flat(["x", "v"])
  for reading in [3.0, 5.0, 7.0] {
    belief = belief.step(tick, noise).multiply(Belief.normal("x", reading, 2.0))
  }

  if belief.summary().mean("v") is some(speed) { Console.print("{speed}") }
}
```
It prints the speed.
```text
2
```
An `Update` also has a `constant`, which is 0 unless you give it. All updates read the old values, so their order doesn't matter. A variable with no update keeps its value, and updating a new name adds it. The noise is any belief that's independent of yours, and its variables aren't in the result. Use `Belief.flat([])` for no noise, and a flat variable for a jump of unknown size.

A belief can't hold an exact fact. So a step fails with `:constant_sum` if it would make some weighted sum a constant, as two copies of one variable would, even if that's only so apart from your own rounding. It fails with `:repeated_variable` if a name is updated twice, or if the noise shares a name with the belief or an update. If the belief or the noise is improper, the result is too, or the call fails. It fails with `:sloped` where forgetting would, and a sum that it links to a slope becomes undetermined.

## What's proved
`stet prove` shows that these hold for every input. None of them says that a number is right.
- **Variables.** Whenever the call succeeds, a product or a quotient has exactly the variables of its two factors, and `with_relation` adds just those in its terms. `observe` and `forget` remove just the variables that they're given, and `marginal` keeps just those. A step's result has exactly the belief's variables and the updated names, and a power has exactly the belief's. `flat`, `normal`, `relation` and `joint` have just the variables that they name.
- **Nothing is reported as improper unless a division went into it,** by `is_improper`, `summary` or any call that returns a belief. `is_improper` is true just when `summary` fails with `:improper`. That's checked on every call: one that finds negative precision with no division fails with `:lost_to_rounding`. Whether the precision really is negative is only tested.
- **Forgetting or a step never makes an improper belief proper.** If `forget`, `marginal` or `step` succeeds on a belief that's flagged, so is the result, and likewise if a step's noise is flagged. That's checked on every call that follows a division.
- **Every mean, variance, covariance and precision that you're given is finite.** That it's right is only tested, and the first two warnings above are cases in which it isn't.
- **A name that the belief doesn't have makes the call fail,** when you read, observe or forget it, so it's never reported as undetermined.
- **`multiply` and `divide` fail with nothing but `:out_of_range`.**
- **A power that isn't finite fails with `:not_finite`.** Its only other problems are `:out_of_range` and `:negative_power`. Only a negative power of a belief that has had no division can fail with `:negative_power`. That such a power is refused when it should be is only tested.
- **No index or integer sum can panic,** whatever the input. Two of the package's own checks aren't proved, and would panic if they failed: that a positive variance isn't taken for zero, and that a step which fails with `:sloped` has a variable to name.
- **The test for zero adds, negates and multiplies exactly,** modulo its prime (see LIMITS.md). Its division, and how it reads your numbers, are only tested.

None of these says that a valid call succeeds, or that it ends.

## What's only tested
Only tests check the numbers, what's undetermined, which divisions are improper, and that valid calls succeed. `stet test --scripts` runs them.
- **Ordinary evidence.** Random series of calls on up to ten variables, in any units, are compared with a model in exact fractions, to 12 digits. They make every kind of belief, pool in any order, divide, observe and forget, and read precisions, means and covariances. Each belief is also compared with itself before and after forgetting (tests/model.tests).
- **Evidence up to 1e80 apart in strength, with values up to 1e40.** In a fixed set of series on up to seven variables, each number that's given is right to four digits, or for a mean as LIMITS.md says. Each has to be given too, unless it's connected to evidence that's over 1e22 times weaker than the strongest, and `summary` and `forget` may only fail to rounding if there's some such evidence. A mean may also be refused once some value is about 1e14 standard deviations from zero (tests/soundness.tests). Other series check the same with coefficients up to 1e18 apart, and with divisions by a marginal.
- **Evidence that says nothing about a variable** leaves it as it was, or withholds it, with coefficients up to 1e80 apart, evidence that's worn down by up to 1e100, and values up to 1e30. Fits with parallel columns and leagues with weights of 1/3 keep their answers (tests/leftovers.tests).
- **Steps.** Series of them on four variables, with up to three of noise, are compared with the exact model and with the sums that they carry forward, to 12 digits. In a fixed set of single steps with noise down to 1e-43 and coefficients down to 1e-30, answers have to be given too, within what LIMITS.md allows. In series that pile up such extremes, each number that's given is right to four digits (tests/moving.tests). Slopes are compared with relations and forgetting, and each way to fail is tried (tests/stepping.tests).
- **Powers** are mixed into both kinds of series, from 1e-30 to 1e20, and in ordinary ones each belief is compared with itself before and after. Other tests cover underflow and negative powers (tests/powers.tests), long runs of fading and their limits (tests/fading.tests), and damped message passing (tests/damping.tests).
- **Leagues with weights of 1/3 and a tiny drift** give the gaps that whole weights do, by relations and by steps (tests/leagues.tests).
- **Leagues that mix team sizes.** In 8,000 small ones, the gaps are compared with whole weights after players are dropped, and again after more evidence (tests/teams.tests).
- **Long tracks with no prior** are compared with a Kalman filter. Those that leave a direction unmeasured are right or withheld at every round, and 128 stable ones still give their answers after 300 (tests/drifting.tests).
- **Six ways to merge a belief with copies of itself** run for up to 300 rounds. Good beliefs keep their answers, and ones that have lost digits are right or withheld (tests/merging.tests).
- **Faint evidence** is right or withheld beside a precision that's close to overflow, and where links of 1e-14 to 1e-60 join it to a league with no level (tests/faint.tests). That leaves out the links beside a gap that are known to be ignored.
- **Pairs of rank one** that `joint` accepts read back in any units, and a step with one as its noise is compared with the Kalman filter (tests/joint.tests).
- **Tracks with a vague prior.** One whose position is never measured is compared with the same track with no prior, and one whose ratings decay with its exact recurrence, by relations and by steps (tests/tracks.tests).
- **The ways around the five warnings** are each tried on an example, and so is the link that's ignored (tests/workarounds.tests, and tests/stepping.tests for the shared push).
- **The limits** on faint evidence, vague priors, parallel relations, asymmetry and drift are tried from both sides. Other tests cover extreme floats, long tracks and a league of 1,000 players. Many of the other figures in LIMITS.md were only measured by hand.
