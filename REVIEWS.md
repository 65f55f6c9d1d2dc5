# Reviews

## 2027-01-08, at f326d9a
I called the package from a program of my own, and compared it with a model in exact fractions, or in hundreds of digits for long runs.
- **Found nothing:** about 60,000 short random series of every call, in units up to 1e60 either way; fading leagues with teams, drift and retirements; sliding windows; fading into underflow; a smoother; and message passing that's damped as README.md says.
- **Found the bugs below:** about 1,600 random tracks of up to 300 steps; a sweep of two-variable tracks; 55,000 short series with extreme evidence or powers (one wrong variance, after a power of 5.3e158); and loops that pool a belief with copies of itself.

"3 (2)" means a mean of 3 and a variance of 2. A plain Kalman filter in exact fractions confirms the right answers for bugs 1 to 3, at round 300, 102 and 152. Each of the three breaks rule 7 in NOTES.md, with no warning.

### Bugs, worst first
**1. A track with no prior gives wrong means before it fails.** Start with `flat(["a", "b", "d"])`. In each round:
- Step `b` to `a + 0.5 b + u` and `d` to `0.5 d + w`. The noise is `u` near 0 (0.01) and `w` near 0 (1).
- Multiply by `a` near 7 (2), and then by `b + d` near 9 (2).

| Round | `a` should be | It's given as | `b + d` should be | It's given as |
|-|-|-|-|-|
| 94 | 5.5881 (0.0092604) | 5.6008 (0.0092814) | 9.9904 | 10.0045 |
| 100 | 5.5873 (0.0086987) | 6.4818 (0.010088) | 9.9897 | 10.993 |
| 102 | 5.5871 (0.0085263) | 12.742 (0.019422) | 9.9895 | 17.986 |

That last `a` is 77 standard deviations off. Reading only fails with `:lost_to_rounding` from round 103. `b - d` is never measured, so NOTES.md allows these answers to be withheld, but not to be wrong. The same track by relations and `forget` gives 6.2707 for `b + d` at round 107, where 9.9890 is right. With decays of 0.1 it's wrong by round 28. A prior of 0 (100) on each variable avoids it.

**2. A stable track of two variables, both determined, goes wrong and stays wrong.** Start with `flat(["b", "c"])`. In each round:
- Step `b` to `-b - 0.5 c + 0.5 u` and `c` to `0.5 b + c`. The noise is `u` near 0 (1).
- Multiply by `c` near 7 (2).

By round 100 it has settled, with `b` at -0.73234 (1.0256) and `c` at 1.4647 (0.12409), and it should stay there. It drifts from about round 240. At round 300, `b` is given as -0.52621 (0.50528) and `c` as 1.4124 (0.070364). At round 10,000, `b` is -0.51689 (0.39562), and no step has failed. A prior of 0 (100) on each variable avoids it. It's rare: 4 of the 585 steps in my sweep did this, and they differ only in their signs.

**3. An answer that was withheld comes back wrong, and all but certain, just before an overflow.** A sensor `b` lags behind a constant `a`. Start with each near 0 (100). In each round, step `b` to `0.9 a + 0.1 b` with no noise, and multiply by `b` near 7 (1).

At round 152, `a` should be 7.0019 (0.0066098), or be withheld, as it is in rounds 14 to 151 (rule 9). It's given as 4.6e-162 (2.1e-281). With `0.5 a + 0.5 b`, eight of the rounds from 499 to 510 are wrong. A power does it too: after round 40, `power(1e224)` gives `a` a variance of 2.1e-281, where 2.5e-226 is right.

**4. Pooling a belief twice and dividing it out once loses its answers within 30 rounds.** Two stations share a belief, each adds a reading, and they merge by dividing out what they shared. Start with `b = joint(["x", "y"], [1, 2], [[4, 1], [1, 2]])`, and let `r` be `x` near 3 (1). Repeat `b = b.multiply(r).multiply(b.multiply(r)).divide(b)`.

Each round just adds two readings (rule 5), and no evidence is faint (rule 3). So at round 29, `x` should be 2.9914 (0.017167). It's undetermined from then on. With ten stations that takes 11 rounds. The same start, built from `normal` and `relation`, keeps its answers. These lose theirs too:
- `b = b.multiply(b).divide(b)`, at round 29.
- Damping `m`, which starts as `x` near 0 (1), toward that joint by `m = m.multiply(b.divide(m).power(0.5))`, at round 58.

**5. Damping can bring back a swamped mean as a wrong one, even if the powers are taken first.** Take `x` near 5.3 (3), and multiply and then divide it by `x` near 3.4e38 (0.7). Its mean is then withheld, as README.md allows. Let `r` be `y` near 1 (1), and repeat `b = b.power(0.5).multiply(r).multiply(b.power(0.5))`.

The mean of `x` should be 5.3 or stay withheld (rules 2 and 7), and it does stay withheld with `b.power(0.5).multiply(b.multiply(r).power(0.5))`. From round 40, `x` is given as 0 (3). README.md only warns of pooling an unfaded belief with itself.

### Known gaps, for the owner to decide
README.md or NOTES.md allows each of these, but each could hurt a user.
- **Pooling an unfaded belief with itself gives wrong numbers,** against rule 7. Take `x` near 5.3 (3), and multiply and divide it by `x` near 0 (1.000000007e-30). After 19 rounds of `b = b.multiply(b)`, the withheld mean comes back as 5.2589.
- **Faded evidence withholds answers that fresh evidence pins down.** At 0.9, two retired players cost the others their gaps from round 6,468, and forgetting them after that doesn't help. It's not just leagues. Fit a line to readings at 10 and 30, and then fade at 0.9 while the input stays at 20.5. From round 1,094, `a + 20.5 b` is undetermined, though it's measured at every round.
- **A lag with no noise loses its answers quickly.** The track in bug 3 has ordinary numbers and priors, and is undetermined from round 14. Noise with a variance of 1e-12 avoids that.
- **Taking out a faded game can make a league improper.** Fade a league with no prior three times at 0.9, and divide by a player's only game to the power 0.9³, which as a float is 0.7290000000000001. No gap can then be read.
- **The test for zero can be fooled.** README.md's example does leave its variable undetermined. I saw no sign of that happening by chance.
