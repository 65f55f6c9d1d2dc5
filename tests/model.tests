// Compares the package with the model in exact fractions, on evidence that's nowhere near faint.

import gaussian { Belief }
import random
import ./fraction { Fraction, dot }
import ./helpers { is_near }
import ./twin { Relation, Tenths, Twin, any_relation, names }

// Whether an answer is determined, and right to 12 digits.
pub fn is_right(answer: F64?, exact: Fraction) -> Bool {
  answer is some(x) and x.is_near(exact.float(), 1e-12 * exact.float().abs())
}

// Reads each precision, each variable, each difference and each covariance between those.
pub fn expect_agreement(twin: Twin) {
  (belief, model) = (twin.belief, twin.model)
  present = model.present.keys().sorted()
  expect belief.variables() == present.map(i => names[i])
  for i in present {
    for j in present { expect is_right(twin.precision(i, j), model.precision[i][j]) }
  }

  expect belief.is_improper() == model.is_improper()
  if belief.is_improper() {
    expect belief.summary() fails :improper
    return
  }

  var sums = List<Tenths>()
  for at, i in present {
    sums.push([(i, 10)])
    for j in present[..at] { sums.push([(i, 10), (j, -10)]) }
  }

  summary = belief.summary()
  adrift = model.adrift()
  var determined = List<Tenths>(), undetermined = List<Text>()
  for sum in sums {
    covariances = model.covariances_of(twin.weights(sum), adrift) else {
      expect summary.mean_of(twin.terms(sum)) is none
      expect summary.variance_of(twin.terms(sum)) is none
      if sum is [(i, _)] { undetermined.push(names[i]) }
      continue
    }

    determined.push(sum)
    expect is_right(summary.mean_of(twin.terms(sum)), dot(covariances, model.information))
    for other in determined {
      answer = summary.covariance_of(twin.terms(sum), twin.terms(other))
      expect is_right(answer, dot(covariances, twin.weights(other)))
    }
  }

  expect summary.undetermined() == undetermined
}

test "any series of calls agrees with exact arithmetic" (seed: u64) { compare_calls(seed, 4) }

// A forgotten slope is rare, so this has enough runs to always meet one.
test "a fixed set of series of calls agrees with exact arithmetic" {
  compare_calls(u64(each(0..600)), 4)
}

test "longer series, with up to ten variables, agree with exact arithmetic" {
  compare_calls(u64(each(0..60)), each(7, 10))
}

test "series with powers among the calls agree with exact arithmetic" {
  compare_calls(u64(each(0..300)), 4, has_powers: true)
}

fn compare_calls(seed: u64, size: Int, has_powers: Bool = false) {
  var rng = random.new(seed), used = List<Twin>()
  var twin = Twin(List.filled_by(size, _ => rng.between(-60, 60) * rng.below(2)))
  for _ in 0..3 * size {
    chosen = twin.model.present.keys().filter(_ => rng.chance(2.0 / F64(size)))
    match rng.below(14) {
      0..=6 => {
        evidence = any_evidence(edit rng, twin)
        twin.multiply(evidence)
        used.push(evidence)
      }
      7..=8 => twin.divide(used.pop() else any_evidence(edit rng, twin))
      9 => twin.observe(chosen.map(i => (i, rng.between(-20, 20))))
      10 => twin.multiply(any_slope(edit rng, twin))
      else => forget_or_refuse(edit twin, chosen, rng.chance(0.5))
    }

    if has_powers and rng.chance(0.4) { raise_all(edit rng, edit twin, edit used) }
    expect_agreement(twin)
  }
}

// The evidence that was used is raised too, so that it can still be divided out.
fn raise_all(edit rng: random.Rng, edit twin: Twin, edit used: List<Twin>) {
  tenths = [1, 5, 9, 9, 10, 20, 37, 0, -10, -3][rng.below(10)]
  for edit evidence in used { raise(edit evidence, tenths) }
  before = copy twin.belief
  raise(edit twin, tenths)
  if tenths > 0 {
    expect_same_but_wider(before, twin.belief, F64(tenths) / 10.0)
  }
}

fn raise(edit twin: Twin, tenths: Int) {
  if tenths < 0 { twin.divide(Twin(twin.units)) }
  twin.power(tenths, -1)
}

// A power keeps the means, and divides the covariances. This doesn't ask the model.
fn expect_same_but_wider(belief: Belief, raised: Belief, power: F64) {
  expect raised.variables() == belief.variables() and raised.is_improper() == belief.is_improper()
  if belief.is_improper() { return }

  (before, after) = (belief.summary(), raised.summary())
  for a in belief.variables() {
    expect is_same(before.mean(a), after.mean(a))
    for b in belief.variables() {
      expect is_same(before.covariance(a, b).map(x => x / power), after.covariance(a, b))
    }
  }
}

// Returns a relation, a joint belief, or a message that's what two of those say about part of them.
fn any_evidence(edit rng: random.Rng, like: Twin) -> Twin {
  kind = rng.below(8)
  if kind == 0 { return like.any_joint(edit rng) }

  var evidence = like.relation(any_relation(edit rng, like.size()))
  if kind == 1 {
    evidence.multiply(like.any_joint(edit rng))
    forget_or_refuse(
      edit evidence,
      evidence.model.present.keys().filter(_ => rng.chance(0.5)),
      true,
    )
  }

  evidence
}

// Dividing by the same relation with another value leaves a slope.
fn any_slope(edit rng: random.Rng, like: Twin) -> Twin {
  relation = any_relation(edit rng, like.size())
  var slope = like.relation(relation)
  slope.divide(like.relation(Relation { ..relation, value: relation.value + 1 }))
  slope
}

// If the model can't forget these variables, the belief has to fail for the same reason.
fn forget_or_refuse(edit twin: Twin, dropped: [Int], is_by_marginal: Bool) {
  var model = twin.model
  model.forget(dropped) catch problem {
    if problem is :improper {
      expect twin.belief_without(dropped, is_by_marginal) fails :improper
    } else {
      expect twin.belief_without(dropped, is_by_marginal) fails :sloped(_)
    }

    return
  }

  rest = twin.belief_without(dropped, is_by_marginal)
  expect_same_about_the_rest(twin.belief, rest)
  (twin.belief, twin.model) = (rest, model)
}

// Forgetting changes nothing about the others. This doesn't ask the model, which could share a
// mistake with the package.
fn expect_same_about_the_rest(whole: Belief, rest: Belief) {
  expect rest.is_improper() == whole.is_improper()
  if whole.is_improper() { return }

  (before, after) = (whole.summary(), rest.summary())
  for name in rest.variables() {
    expect is_same(before.mean(name), after.mean(name))
    expect is_same(before.variance(name), after.variance(name))
  }
}

fn is_same(before: F64?, after: F64?) -> Bool {
  if before is some(x) { is_near(after, x) } else { after is none }
}

test "forgetting one variable at a time changes nothing about the others, even beside a slope" {
  var rng = random.new(each(0..400)), twin = Twin(List.filled(5, 0))
  twin.multiply(any_slope(edit rng, twin))
  for _ in 0..3 { twin.multiply(twin.relation(any_relation(edit rng, 5))) }

  var order = twin.model.present.keys()
  rng.shuffle(edit order)
  for at in order { forget_or_refuse(edit twin, [at], false) }
}

test "the order and grouping of pooling don't matter" (seed: u64) {
  var rng = random.new(seed)
  empty = Twin(List.filled(each(4, 8), 0))
  var pieces = List.filled_by(1 + rng.below(2 * empty.size()), _ => any_evidence(edit rng, empty))
  while pieces.size > 1 {
    piece = pieces.remove(rng.below(pieces.size))
    pieces[rng.below(pieces.size)].multiply(piece)
  }

  expect_agreement(pieces[0])
}
