// Long tracks that start from a prior which is too vague to count.

import gaussian { Belief }
import random
import ./helpers { gap, is_near }

test "a speed that's measured is given, though the position only has a vague prior" {
  var belief = Belief.normal("x0", 0.0, 1e40).multiply(Belief.normal("v0", 0.0, 1e40))
  for t in 1..=20 {
    (x, v, last_x, last_v) = ("x{t}", "v{t}", "x{t - 1}", "v{t - 1}")
    time = 0.1 + 0.05 * F64(t).sin()
    belief = belief.with_relation(gap(x, last_x) + [(last_v, -time)], 0.0, 1e-3 * time.powi(3))
    belief = belief.with_relation(gap(v, last_v), 0.0, 1e-3 * time).forget([last_x, last_v])
    belief = belief.multiply(Belief.normal(v, 3.0, 1.0))
    expect is_near(belief.summary().mean(v), 3.0)
  }
}

// Each variable is the rate of change of the one before it, and the first is never measured. This
// returns the mean and the variance of each of the others at each step, where they're determined.
fn reckon(seed: u64, prior: F64?) -> List<F64> {
  var rng = random.new(seed), belief = Belief.flat([]), answers = List<F64>()
  (size, period, noise) = (rng.between(2, 3), 0.1.powi(rng.below(3)), 0.1.powi(rng.below(4)))
  if prior is some(variance) {
    for i in 0..size {
      belief = belief.multiply(Belief.normal("{i}@0", 0.0, variance))
    }
  }

  for t in 1..=30 {
    time = period * (0.5 + rng.float())
    for i in 0..size {
      var terms = gap("{i}@{t}", "{i}@{t - 1}")
      if i + 1 < size { terms.push(("{i + 1}@{t - 1}", -time)) }
      belief = belief.with_relation(terms, 0.0, noise * time.powi(2 * (size - i) - 1))
    }

    now = List.filled_by(size, i => "{i}@{t}")
    belief = belief.marginal(now.map(name => name[..]))
    belief = belief.multiply(Belief.normal(now[1], 50.0 + rng.float(), 1.0))

    summary = belief.summary()
    for name in now[1..] {
      answers.extend([summary.mean(name), summary.variance(name)].filter_map(answer => answer))
    }
  }

  answers
}

test "a prior that's too vague to count gives the same answers as none" {
  seed = each(0..40)
  (flat, vague) = (reckon(u64(seed), none), reckon(u64(seed), each(1e30, 1e40, 1e100)))
  expect vague.size == flat.size and flat.size >= 60
  for i, answer in vague { expect answer.is_near(flat[i], 1e-9 * flat[i].abs()) }
}
