// Long tracks, most of which start from a prior that's too vague to count.

import gaussian { Belief, Update }
import random
import ./helpers { gains, gap, has_moments, is_about, is_near, no_noise }

test "a speed that's measured is given, though the position only has a vague prior" {
  var belief = Belief.normal("x0", 0.0, 1e40).multiply(Belief.normal("v0", 0.0, 1e40))
  for t in 1..=20 {
    (x, v, last_x, last_v) = ("x{t}", "v{t}", "x{t - 1}", "v{t - 1}")
    time = 0.1 + 0.05 * F64(t).sin()
    belief = belief.with_relation(gap(x, last_x) + [(last_v, -time)], 0.0, 1e-3 * time.powi(3))
    belief = belief.with_relation(gap(v, last_v), 0.0, 1e-3 * time).forget([last_x, last_v])
    belief = belief.multiply(Belief.normal(v, 3.0, 1.0))
    expect is_near(belief.summary().mean(v), 3.0)
  }
}

// `sharpest` is the least variance that any step had.
data Reckoning { answers: List<F64?> = [], sharpest: F64 = 1.0 }

// Each variable is the rate of change of the one before it, and the first is never measured. This
// returns the mean and the variance of each of the others at each step.
fn reckon(seed: u64, prior: F64?) -> Reckoning {
  var rng = random.new(seed), belief = Belief.flat([]), found = Reckoning {}
  (size, period, noise) = (rng.between(2, 3), 0.1.powi(rng.below(3)), 0.1.powi(rng.below(4)))
  if prior is some(variance) {
    for i in 0..size {
      belief = belief.multiply(Belief.normal("{i}@0", 0.0, variance))
    }
  }

  for t in 1..=30 {
    time = period * (0.5 + rng.float())
    for i in 0..size {
      var terms = gap("{i}@{t}", "{i}@{t - 1}")
      if i + 1 < size { terms.push(("{i + 1}@{t - 1}", -time)) }
      variance = noise * time.powi(2 * (size - i) - 1)
      belief = belief.with_relation(terms, 0.0, variance)
      found.sharpest = min(found.sharpest, variance)
    }

    now = List.filled_by(size, i => "{i}@{t}")
    belief = belief.marginal(now.map(name => name[..]))
    belief = belief.multiply(Belief.normal(now[1], 50.0 + rng.float(), 1.0))

    summary = belief.summary()
    for name in now[1..] {
      found.answers.extend([summary.mean(name), summary.variance(name)])
    }
  }

  found
}

// LIMITS.md gives the limit, for readings with a variance of 1.
test "a prior that's too vague to count gives the same answers as none, or fewer past a limit" {
  (seed, prior) = (u64(each(0..40)), each(1e30, 1e40, 1e100))
  (flat, vague) = (reckon(seed, none), reckon(seed, prior))
  expect flat.answers.count(answer => answer is not none) >= 60
  for i, expected in flat.answers {
    if vague.answers[i] is some(answer) {
      expect expected is some(x) and answer.is_near(x, 1e-9 * x.abs())
    } else {
      expect expected is none or prior > 1e48 * vague.sharpest * vague.sharpest
    }
  }
}

// The variables of step t.
fn ratings(size: Int, t: Int) -> List<Text> { List.filled_by(size, i => "{i}@{t}") }

// Each new rating is a mix of the old ones, by `weights` in rotation, plus noise with a variance of
// 0.3. Only the gaps between neighbors are measured, which says nothing about the total.
fn next_round(belief: Belief, weights: [F64], t: Int) -> Belief {
  size = weights.size
  (now, last) = (ratings(size, t), ratings(size, t - 1))

  // What's known about its rounding error has to go with a belief when it's the second factor.
  var next = Belief.flat([]).multiply(belief)
  for i, name in now {
    mix = List.filled_by(size, j => (last[(i + j) % size], -weights[j]))
    next = next.with_relation(mix + [(name, 1.0)], 0.0, 0.3)
    next = next.with_relation(gap(name, now[(i + 1) % size]), F64(t + i).sin(), 2.0)
  }

  next.forget(last.map(name => name[..]))
}

// The same round as `next_round`, by a step, so the ratings keep the names that they started with.
fn step_round(belief: Belief, weights: [F64], drift: F64, t: Int) -> Belief {
  (size, names) = (weights.size, ratings(weights.size, 0))
  var noise = no_noise(), updates = List<Update>()
  for i, name in names {
    mix = List.filled_by(size, j => (names[(i + j) % size], weights[j]))
    updates.push(Update { name, terms: mix + [("noise {i}", 1.0)] })
    noise = noise.multiply(Belief.normal("noise {i}", 0.0, drift))
  }

  var next = belief.step(updates, noise)
  for i, name in names {
    next = next.with_relation(gap(name, names[(i + 1) % size]), F64(t + i).sin(), 2.0)
  }

  next
}

fn with_priors(size: Int, prior: F64) -> Belief {
  var belief = no_noise()
  for name in ratings(size, 0) { belief = belief.multiply(Belief.normal(name, 0.0, prior)) }
  belief
}

// Each round fades the belief by `power`, and then mixes the ratings by `weights`.
data Decay { weights: List<F64>, prior: F64, is_by_steps: Bool = false, power: F64 = 1.0 }

fn any_weights(edit rng: random.Rng) -> List<F64> {
  List.filled_by(rng.between(2, 4), _ => F64(rng.between(5, 25)) / 100.0)
}

// The total shrinks by the sum of the weights at each step, so its variance has a simple
// recurrence. Returns how many steps gave that variance. None may give any other.
fn count_right_totals(decay: Decay, has_divided: Bool = true) -> Int {
  (size, shrinkage) = (decay.weights.size, decay.weights.sum())
  var belief = with_priors(size, decay.prior), expected = F64(size) * decay.prior, count = 0

  // Negative rounding error would then be taken for negative precision.
  if has_divided { belief = belief.divide(Belief.flat([])) }
  for t in 1..=100 {
    expected = shrinkage * shrinkage * expected / decay.power + 0.3 * F64(size)
    total = ratings(size, if decay.is_by_steps { 0 } else { t }).map(name => (name, 1.0))
    answer = {
      faded = belief.power(decay.power)
      belief = if decay.is_by_steps {
        step_round(faded, decay.weights, 0.3, t)
      } else {
        next_round(faded, decay.weights, t)
      }

      belief.summary().variance_of(total)
    } catch :lost_to_rounding {
      break
    }

    if answer is some(variance) {
      expect variance.is_near(expected, 1e-4 * expected)
      count += 1
    }
  }

  count
}

test "rounding error doesn't grow into evidence as ratings decay" {
  _ = count_right_totals(Decay { weights: [each(0.2, 0.3), 0.4], prior: 1e40 })
}

test "whatever the prior and the decay, a total that's given is right" {
  var rng = random.new(each(0..40))
  weights = any_weights(edit rng)
  prior = F64.from_decimal(1, rng.between(24, 45))
  _ = count_right_totals(Decay { weights, prior })
}

test "a decaying total is always given if the prior is strong enough to count" {
  var rng = random.new(each(0..20))
  weights = any_weights(edit rng)
  prior = F64.from_decimal(1, rng.between(0, 22))
  expect count_right_totals(Decay { weights, prior }) == 100
}

test "by steps, a decaying total is right, and is given at least as often as by relations" {
  var rng = random.new(each(0..40))
  weights = any_weights(edit rng)
  prior = F64.from_decimal(1, rng.between(0, 45))
  by_steps = count_right_totals(Decay { weights, prior, is_by_steps: true })
  expect by_steps >= count_right_totals(Decay { weights, prior })
}

test "fading at each step doesn't hide the error that a decaying track magnifies" {
  var rng = random.new(each(0..40))
  weights = any_weights(edit rng)
  prior = F64.from_decimal(1, rng.between(20, 45))
  fading = Decay { weights, prior, is_by_steps: true, power: 0.7 }
  _ = count_right_totals(fading, has_divided: false)
}

// Nothing shrinks here, so rounding error doesn't grow, though its shares within a step exceed one.
test "ratings that mix keep their gaps for good, as they would with no prior" {
  (weights, drift) = ([0.8, 0.1, 0.1], each(1e-8, 0.01, 10.0))
  var vague = with_priors(3, 1e30), flat = Belief.flat(ratings(3, 0))
  sum = gap("0@0", "1@0")
  for t in 1..=500 {
    (vague, flat) = (step_round(vague, weights, drift, t), step_round(flat, weights, drift, t))
    expect flat.summary().mean_of(sum) is some(mean)
      and is_about(vague.summary().mean_of(sum), mean)
  }
}

test "a tick of a nanosecond costs a track none of its answers" {
  var belief = Belief.flat(["x", "v"]), now = 0.0
  for t in 0..400 {
    tick = if t == 20 { each(1e-9, 1e-30) } else { 1.0 }
    now += tick
    moved = Update { name: "x", terms: [("x", 1.0), ("v", tick), ("push", 0.5 * tick)] }
    belief = belief.step([moved, gains("v", "push")], Belief.normal("push", 0.0, 4.0 * tick))
    belief = belief.multiply(Belief.normal("x", 7.0 + 3.0 * now, 2.0))
    if t > 0 { expect is_about(belief.summary().mean("v"), 3.0) }
  }

  expect has_moments(belief, "v", 3.0, 3.16018)
}

test "a vague prior that a step has mixed doesn't withhold the first reading" {
  updates: List<Update> = [
    Update { name: "0@0", terms: [("0@0", 0.5), ("1@0", -0.6)] },
    Update { name: "1@0", terms: [("0@0", 0.2), ("1@0", 0.3), ("2@0", 0.4)] },
  ]

  seen = with_priors(3, 1e28)
    .step(updates, no_noise())
    .multiply(Belief.normal("0@0", 5.0, 1.0))
    .with_relation(gap("1@0", "2@0"), 0.0, 1.0)
  expect has_moments(seen, "0@0", 5.0, 1.0)
}
