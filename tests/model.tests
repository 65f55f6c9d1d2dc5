// Compares the package with the model in exact fractions.

import random
import ./fraction { Fraction, dot }
import ./twin { Relation, Tenths, Twin, any_relation, names }

fn is_right(answer: F64?, exact: Fraction) -> Bool {
  answer is some(x) and x.is_near(exact.float(), 1e-12 * exact.float().abs())
}

// Reads each precision, each variable, each difference and each covariance between those.
fn expect_agreement(twin: Twin) {
  (belief, model) = (twin.belief, twin.model)
  present = model.present.keys().sorted()
  expect belief.variables() == present.map(i => names[i])
  for i in present {
    for j in present { expect is_right(twin.precision(i, j), model.precision[i][j]) }
  }

  expect belief.is_improper() == model.is_improper()
  if belief.is_improper() {
    expect belief.summary() fails :improper
    return
  }

  var sums = List<Tenths>()
  for at, i in present {
    sums.push([(i, 10)])
    for j in present[..at] { sums.push([(i, 10), (j, -10)]) }
  }

  summary = belief.summary()
  adrift = model.adrift()
  var determined = List<Tenths>(), undetermined = List<Text>()
  for sum in sums {
    covariances = model.covariances_of(twin.weights(sum), adrift) else {
      expect summary.mean_of(twin.terms(sum)) is none
      expect summary.variance_of(twin.terms(sum)) is none
      if sum is [(i, _)] { undetermined.push(names[i]) }
      continue
    }

    determined.push(sum)
    expect is_right(summary.mean_of(twin.terms(sum)), dot(covariances, model.information))
    for other in determined {
      answer = summary.covariance_of(twin.terms(sum), twin.terms(other))
      expect is_right(answer, dot(covariances, twin.weights(other)))
    }
  }

  expect summary.undetermined() == undetermined
}

test "any series of calls agrees with exact arithmetic" (seed: u64) { compare_calls(seed, 4) }

// A forgotten slope is rare, so this has enough runs to always meet one.
test "a fixed set of such series does too" { compare_calls(u64(each(0..600)), 4) }

test "and so do longer series, with up to ten variables" {
  compare_calls(u64(each(0..60)), each(7, 10))
}

fn compare_calls(seed: u64, size: Int) {
  var rng = random.new(seed), used = List<Twin>()
  var twin = Twin(List.filled_by(size, _ => rng.between(-60, 60) * rng.below(2)))
  for _ in 0..3 * size {
    chosen = twin.model.present.keys().filter(_ => rng.chance(2.0 / F64(size)))
    match rng.below(14) {
      0..=6 => {
        evidence = any_evidence(edit rng, twin)
        twin.multiply(evidence)
        used.push(evidence)
      }
      7..=8 => twin.divide(used.pop() else any_evidence(edit rng, twin))
      9 => twin.observe(chosen.map(i => (i, rng.between(-20, 20))))
      10 => {
        // Dividing by the same relation with another value leaves a slope.
        relation = any_relation(edit rng, size)
        var slope = twin.relation(relation)
        slope.divide(twin.relation(Relation { ..relation, value: relation.value + 1 }))
        twin.multiply(slope)
      }
      else => forget_or_refuse(edit twin, chosen, rng.chance(0.5))
    }

    expect_agreement(twin)
  }
}

// Returns a relation, a joint belief, or a message that's what two of those say about part of them.
fn any_evidence(edit rng: random.Rng, like: Twin) -> Twin {
  kind = rng.below(8)
  if kind == 0 { return like.any_joint(edit rng) }

  var evidence = like.relation(any_relation(edit rng, like.size()))
  if kind == 1 {
    evidence.multiply(like.any_joint(edit rng))
    forget_or_refuse(
      edit evidence,
      evidence.model.present.keys().filter(_ => rng.chance(0.5)),
      true,
    )
  }

  evidence
}

// If the model can't forget these variables, the belief has to fail for the same reason.
fn forget_or_refuse(edit twin: Twin, dropped: [Int], is_by_marginal: Bool) {
  var model = twin.model
  model.forget(dropped) catch problem {
    if problem is :improper {
      expect twin.belief_without(dropped, is_by_marginal) fails :improper
    } else {
      expect twin.belief_without(dropped, is_by_marginal) fails :sloped(_)
    }

    return
  }

  twin.belief = twin.belief_without(dropped, is_by_marginal)
  twin.model = model
}

test "the order and grouping of pooling don't matter" (seed: u64) {
  var rng = random.new(seed)
  empty = Twin(List.filled(each(4, 8), 0))
  var pieces = List.filled_by(1 + rng.below(2 * empty.size()), _ => any_evidence(edit rng, empty))
  while pieces.size > 1 {
    piece = pieces.remove(rng.below(pieces.size))
    pieces[rng.below(pieces.size)].multiply(piece)
  }

  expect_agreement(pieces[0])
}

// Here the evidence differs by far more than the arithmetic can hold, so a call may fail and a
// variable may be undetermined. But a number that's given has to be right.
fn is_sound(seed: u64) -> Bool {
  var rng = random.new(seed), twin = Twin([0, 0, 0, 0]), used = List<Twin>()
  for _ in 0..12 {
    match rng.below(8) {
      0..=4 => {
        relation = Relation { ..any_relation(edit rng, 4), exponent: 10 * (rng.below(7) - 4) }
        evidence = twin.relation(relation)
        twin.multiply(evidence)
        used.push(evidence)
      }
      5 => twin.divide(used.pop() else continue)
      else => {
        chosen = twin.model.present.keys().filter(_ => rng.chance(0.4))
        twin.belief = twin.belief_without(chosen, false) catch :lost_to_rounding { return true }
        twin.model.forget(chosen)
        used.clear()
      }
    }

    model = twin.model
    summary = twin.belief.summary() catch :lost_to_rounding { continue }
    for i in model.present {
      mean = (summary.mean(names[i]) catch :lost_to_rounding { none }) else continue
      exact = model.covariances_of(twin.weights([(i, 10)]), []) else return false
      (exact_mean, exact_variance) = (dot(exact, model.information).float(), exact[i].float())
      variance = summary.variance(names[i]) else return false

      // A mean is good to about five digits of the values that went into it, which are near 1.
      allowed = 1e-4 * (1.0 + exact_mean.abs() + exact_variance.sqrt())
      if not variance.is_near(exact_variance, 1e-4 * variance) { return false }
      if not mean.is_near(exact_mean, allowed) { return false }
    }
  }

  true
}

test "evidence of wildly different strengths never gives a wrong number" {
  expect is_sound(u64(each(0..1000)))
}

// These once gave wrong numbers.
expect is_sound(each(5218, 17_567, 33_564))
