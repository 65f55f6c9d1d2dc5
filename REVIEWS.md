# Reviews
Each review describes the package as it was then. Since the last one, the first review's five bugs and its first gap have been fixed, and so has the second review's bug 1. The other findings stand, and README.md gives the limit for each.

## 2027-01-08, at f326d9a
I called the package from a program of my own, and compared it with a model in exact fractions, or in hundreds of digits for long runs.
- **Found nothing:** about 60,000 short random series of every call, in units up to 1e60 either way; fading leagues with teams, drift and retirements; sliding windows; fading into underflow; a smoother; and message passing that's damped as README.md says.
- **Found the bugs below:** about 1,600 random tracks of up to 300 steps; a sweep of two-variable tracks; 55,000 short series with extreme evidence or powers (one wrong variance, after a power of 5.3e158); and loops that pool a belief with copies of itself.

"3 (2)" means a mean of 3 and a variance of 2. A plain Kalman filter in exact fractions confirms the right answers for bugs 1 to 3, at round 300, 102 and 152. Each of the three breaks rule 7 in NOTES.md, with no warning.

### Bugs, worst first
**1. A track with no prior gives wrong means before it fails.** Start with `flat(["a", "b", "d"])`. In each round:
- Step `b` to `a + 0.5 b + u` and `d` to `0.5 d + w`. The noise is `u` near 0 (0.01) and `w` near 0 (1).
- Multiply by `a` near 7 (2), and then by `b + d` near 9 (2).

| Round | `a` should be | It's given as | `b + d` should be | It's given as |
|-|-|-|-|-|
| 94 | 5.5881 (0.0092604) | 5.6008 (0.0092814) | 9.9904 | 10.0045 |
| 100 | 5.5873 (0.0086987) | 6.4818 (0.010088) | 9.9897 | 10.993 |
| 102 | 5.5871 (0.0085263) | 12.742 (0.019422) | 9.9895 | 17.986 |

That last `a` is 77 standard deviations off. Reading only fails with `:lost_to_rounding` from round 103. `b - d` is never measured, so NOTES.md allows these answers to be withheld, but not to be wrong. The same track by relations and `forget` gives 6.2707 for `b + d` at round 107, where 9.9890 is right. With decays of 0.1 it's wrong by round 28. A prior of 0 (100) on each variable avoids it.

**2. A stable track of two variables, both determined, goes wrong and stays wrong.** Start with `flat(["b", "c"])`. In each round:
- Step `b` to `-b - 0.5 c + 0.5 u` and `c` to `0.5 b + c`. The noise is `u` near 0 (1).
- Multiply by `c` near 7 (2).

By round 100 it has settled, with `b` at -0.73234 (1.0256) and `c` at 1.4647 (0.12409), and it should stay there. It drifts from about round 240. At round 300, `b` is given as -0.52621 (0.50528) and `c` as 1.4124 (0.070364). At round 10,000, `b` is -0.51689 (0.39562), and no step has failed. A prior of 0 (100) on each variable avoids it. It's rare: 4 of the 585 steps in my sweep did this, and they differ only in their signs.

**3. An answer that was withheld comes back wrong, and all but certain, just before an overflow.** A sensor `b` lags behind a constant `a`. Start with each near 0 (100). In each round, step `b` to `0.9 a + 0.1 b` with no noise, and multiply by `b` near 7 (1).

At round 152, `a` should be 7.0019 (0.0066098), or be withheld, as it is in rounds 14 to 151 (rule 9). It's given as 4.6e-162 (2.1e-281). With `0.5 a + 0.5 b`, eight of the rounds from 499 to 510 are wrong. A power does it too: after round 40, `power(1e224)` gives `a` a variance of 2.1e-281, where 2.5e-226 is right.

**4. Pooling a belief twice and dividing it out once loses its answers within 30 rounds.** Two stations share a belief, each adds a reading, and they merge by dividing out what they shared. Start with `b = joint(["x", "y"], [1, 2], [[4, 1], [1, 2]])`, and let `r` be `x` near 3 (1). Repeat `b = b.multiply(r).multiply(b.multiply(r)).divide(b)`.

Each round just adds two readings (rule 5), and no evidence is faint (rule 3). So at round 29, `x` should be 2.9914 (0.017167). It's undetermined from then on. With ten stations that takes 11 rounds. The same start, built from `normal` and `relation`, keeps its answers. These lose theirs too:
- `b = b.multiply(b).divide(b)`, at round 29.
- Damping `m`, which starts as `x` near 0 (1), toward that joint by `m = m.multiply(b.divide(m).power(0.5))`, at round 58.

**5. Damping can bring back a swamped mean as a wrong one, even if the powers are taken first.** Take `x` near 5.3 (3), and multiply and then divide it by `x` near 3.4e38 (0.7). Its mean is then withheld, as README.md allows. Let `r` be `y` near 1 (1), and repeat `b = b.power(0.5).multiply(r).multiply(b.power(0.5))`.

The mean of `x` should be 5.3 or stay withheld (rules 2 and 7), and it does stay withheld with `b.power(0.5).multiply(b.multiply(r).power(0.5))`. From round 40, `x` is given as 0 (3). README.md only warns of pooling an unfaded belief with itself.

### Known gaps, for the owner to decide
README.md or NOTES.md allows each of these, but each could hurt a user.
- **Pooling an unfaded belief with itself gives wrong numbers,** against rule 7. Take `x` near 5.3 (3), and multiply and divide it by `x` near 0 (1.000000007e-30). After 19 rounds of `b = b.multiply(b)`, the withheld mean comes back as 5.2589.
- **Faded evidence withholds answers that fresh evidence pins down.** At 0.9, two retired players cost the others their gaps from round 6,468, and forgetting them after that doesn't help. It's not just leagues. Fit a line to readings at 10 and 30, and then fade at 0.9 while the input stays at 20.5. From round 1,094, `a + 20.5 b` is undetermined, though it's measured at every round.
- **A lag with no noise loses its answers quickly.** The track in bug 3 has ordinary numbers and priors, and is undetermined from round 14. Noise with a variance of 1e-12 avoids that.
- **Taking out a faded game can make a league improper.** Fade a league with no prior three times at 0.9, and divide by a player's only game to the power 0.9³, which as a float is 0.7290000000000001. No gap can then be read.
- **The test for zero can be fooled.** README.md's example does leave its variable undetermined. I saw no sign of that happening by chance.

## 2027-01-08, at 9714eb2
The review above tried long runs on a few variables. So I tried many variables, rounded weights and speed, against exact fractions, known answers and a Kalman filter with 400 digits.
- **Found no wrong number:** `joint` with up to 1,000 variables; splines of 400 points; seasonal and rotating tracks; 8,000 random steps on up to 30 variables; 6,500 tracks of 30 rounds on up to 22; and odd names and empty lists.
- **Found the bugs below:** 630,000 small leagues that mix team sizes; rods that pass heat from cell to cell; and timing large steps against relations.

"`c` beats `a e f` by 6" is a relation with a variance of 1, which says that the gap between the two sides' averages is 6. So `c` has a weight of 1, and the others have `-1.0 / 3.0`. No league has a prior.

### Bugs, worst first
**1. Forgetting players gives wrong gaps in a league with weights of 1/3.** Pool five games: `a` beats `d` by 9, `b` beats `d` by 9, `c` beats `a e f` by 6, `e` beats `c` by 2, and `b d f` beats `a c e` by 9.

`a - b` reads as -6.4444 (1.6667), which is right, and rule 6 says that forgetting leaves it so. After `marginal(["a", "b"])`, it's given as 0 (1.6667), with no warning. That isn't the answer for the decimals as they're written either, which is 0 (2). It happens in every order of pooling, by `forget`, and by a step that replaces the other four with noise. The same games in whole weights are right.

A changed gap was rare (3 leagues). In about one in 1,000, forgetting drops evidence, which only shows later:
- `a b d` beats `f` by 6, `a e` beats `b c d` by 4, and `a b d` beats `c e f` by 4. Multiply by `a` near 1500 (1), `c` near 1510 (1) and `d` near 1520 (1), and `c - a` is rightly 4.7727 (1.4318). Take `marginal(["a", "c", "d"])` before those three, and it's 10 (2), as if no game had been played.

It can also flag or fail where whole weights don't:
- The five games, divided by that marginal of theirs, are improper. A belief over its own marginal never has negative precision (135 leagues).
- `d e f` beats `a b c` by 6, `c d e` beats `f` by 9, `d` beats `f` by 9, and `b` beats `a` by 1. `marginal(["a", "b", "e"])` should keep `b - a` at 1 (1). It fails with `:lost_to_rounding` (54 leagues).

**2. An ordinary track of 21 variables with no prior fails at its second step.** A rod has 21 cells, all flat. In each round:
- Step each cell to 0.8 of itself, plus 0.1 of each neighbor that it has, plus its own noise near 0 (0.01).
- Multiply by a reading of each end cell, near 7 (1).

After round 2, each end should be 7 (1), since its flat neighbor leaves only the new reading. That step fails with `:lost_to_rounding`, as it does for each longer rod that I tracked. With 20 cells it succeeds, but the first cell is undetermined in rounds 2 to 90, though it has just been read. With 0.98 and 0.01, it fails from 13 cells.

Relations and `forget` give that cell in all 40 rounds that I ran, with 20 or 21 cells, and NOTES.md says that steps keep their answers at least as long. README.md excuses tiny coefficients, but 0.1 isn't one. A prior of 0 (100) on each cell avoids it.

**3. A sparse step on flat variables takes minutes, where relations take seconds.** Start with a row of flat cells. Step each one to 0.8 of itself, plus 0.2 of the one before it, if any, plus its own noise near 0 (0.01).

| Cells | One step | Relations and `forget` |
|-|-|-|
| 500 | 4.4 s | 0.13 s |
| 1,000 | 35 s | 0.41 s |
| 2,000 | 324 s | 2.3 s |

README.md and NOTES.md say that a step is no slower, and this is neither of their exceptions. With a prior of 0 (100) on each cell, the step on 2,000 takes 2.2 s.

**4. Such a league can withhold every game that was played, with nothing forgotten.** `c` beats `d` by 2, `f` beats `a b e` by 8, `c d g` beats `e` by 4, `a b g` beats `d e f` by 5, `e` beats `c` by 2, `a` beats `g` by 4, and `c` beats `a f g` by 5.

`c - d` should be 0.94697 (0.98485), as it is with whole weights, since NOTES.md says that weights of 1/3 keep their answers. The first game measures it directly, so no decimals have to cancel. It's undetermined in every order of pooling, and each other game's own sum is undetermined too. It's rare (13 of 60,000 leagues).

### Known gaps, for the owner to decide
- **A curve that's fitted to Unix times is silently taken for a line.** For `i` from 0 to 10, let `t` be 1,800,000,000 + 100 `i`, and pool `a + t b + t² c` near 10 `i` (10 - `i`), with a variance of 0.01. The middle reading's sum should be 250 (0.0020746). It's given as 150 (0.00090909), over 3,000 of its own standard deviations off. README.md allows that for relations that count as parallel, but every number here prints exactly. Withholding it would be safer.
- **Mixed team sizes often leave a gap undetermined,** since "their decimals have to cancel exactly". Let `d` beat `b` by 5, `a` beat `d` by 1, and `c` beat `a b d` by 7. Then `c - b` is undetermined, where true thirds give 10.667 (1.5556). That cost about one gap in seven in my leagues, and only NOTES.md warns of it.
- **`joint` refuses the usual process noise more often than not.** README.md says that it "can have rank one", but that depends on how its last digit was rounded. `[[dt⁴/4, dt³/2], [dt³/2, dt²]]` fails with `:bad_covariance` for 589 of the 1,000 values of `dt` from 0.001 to 1. It works at 0.05, and fails at 0.01, 0.1 and 1, so a tracker with a varying tick fails as if at random. NOTES.md does ask for a positive definite matrix.
