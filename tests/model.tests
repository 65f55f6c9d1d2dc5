// Compares the package with the model in exact fractions.

import gaussian { Belief }
import random
import ./exact { Model }
import ./fraction { Fraction, dot, power_of_ten, ratio }

const names: List<Text> = ["a", "b", "c", "d", "e", "f", "g", "h", "i", "j"]

// Coefficients and values are in tenths, and the variance is in thousandths, times 10^exponent.
data Relation { terms: List<(Int, Int)>, value: Int, variance: Int, exponent: Int = 0 }

fn Relation.model(self, size: Int) -> Model {
  var model = Model(size)
  weight = ratio(1000, @variance).over(power_of_ten(@exponent))
  model.add_relation(@terms.map(((i, tenths)) => (i, ratio(tenths, 10))), ratio(@value, 10), weight)
  model
}

fn terms_of(terms: [(Int, Int)]) -> List<(Text, F64)> {
  terms.map(((i, tenths)) => (names[i], F64(tenths) / 10.0))
}

fn weights_of(terms: [(Int, Int)], size: Int) -> List<Fraction> {
  List.filled_by(size, i => ratio(terms.sum(((j, tenths)) => if i == j { tenths } else { 0 }), 10))
}

fn Relation.belief(self) -> Belief {
  Belief.relation(terms_of(@terms), F64(@value) / 10.0, F64.from_decimal(@variance, @exponent - 3))
}

fn is_right(answer: F64?, exact: Fraction) -> Bool {
  answer is some(x) and x.is_near(exact.float(), 1e-12 * exact.float().abs())
}

// Reads each variable, each difference and each covariance between those.
fn expect_agreement(belief: Belief, model: Model) {
  present = model.present.keys().sorted()
  expect belief.variables() == present.map(i => names[i])
  expect belief.is_improper() == model.is_improper()
  if belief.is_improper() { return }

  var sums = List<List<(Int, Int)>>()
  for at, i in present {
    sums.push([(i, 10)])
    for j in present[..at] { sums.push([(i, 10), (j, -10)]) }
  }

  summary = belief.summary()
  adrift = model.adrift()
  var determined = List<List<(Int, Int)>>()
  for sum in sums {
    covariances = model.covariances_of(weights_of(sum, model.size()), adrift) else {
      expect summary.mean_of(terms_of(sum)) is none
      continue
    }

    determined.push(sum)
    expect is_right(summary.mean_of(terms_of(sum)), dot(covariances, model.information))
    for other in determined {
      answer = summary.covariance_of(terms_of(sum), terms_of(other))
      expect is_right(answer, dot(covariances, weights_of(other, model.size())))
    }
  }
}

// There are few choices, so that relations are often parallel and often cancel.
fn any_relation(edit rng: random.Rng, size: Int) -> Relation {
  coefficients = [10, -10, 10, -10, 1, 3, -30, 0]
  variances = [1, 300, 1000, 1000, 1000, 700_000]
  Relation {
    terms: List.filled_by(1 + rng.below(3), _ => (rng.below(size), coefficients[rng.below(8)])),
    value: rng.below(41) - 20,
    variance: variances[rng.below(6)],
  }
}

test "any series of calls agrees with exact arithmetic" (seed: u64) { compare_calls(seed, 4) }

// A forgotten slope is rare, so this has enough runs to always meet one.
test "a fixed set of such series does too" { compare_calls(u64(each(0..600)), 4) }

test "and so do longer series, with up to ten variables" {
  compare_calls(u64(each(0..20)), each(7, 10))
}

fn compare_calls(seed: u64, size: Int) {
  var rng = random.new(seed), belief = Belief.flat([]), model = Model(size), used = List<Relation>()
  for _ in 0..3 * size {
    chosen = model.present.keys().filter(_ => rng.chance(0.5))
    match rng.below(12) {
      0..=4 => {
        relation = any_relation(edit rng, size)
        belief = belief.multiply(relation.belief())
        model.pool(relation.model(size), 1)
        used.push(relation)
      }
      5..=6 => {
        relation = used.pop() else any_relation(edit rng, size)
        belief = belief.divide(relation.belief())
        model.pool(relation.model(size), -1)
      }
      7 => {
        values = chosen.map(i => (i, rng.below(41) - 20))
        belief = belief.observe(terms_of(values))
        for (i, tenths) in values { model.observe(i, ratio(tenths, 10)) }
      }
      8 => {
        // Dividing by the same relation with another value leaves a slope.
        relation = any_relation(edit rng, size)
        shifted = Relation { ..relation, value: relation.value + 1 }
        belief = belief.multiply(relation.belief().divide(shifted.belief()))
        model.pool(relation.model(size), 1)
        model.pool(shifted.model(size), -1)
      }
      else => {
        dropped = chosen.map(i => names[i])
        model.forget(chosen) catch problem {
          if problem is :improper {
            expect belief.forget(dropped) fails :improper
          } else {
            expect belief.forget(dropped) fails :sloped(_)
          }

          return
        }

        belief = belief.forget(dropped)
      }
    }

    expect_agreement(belief, model)
  }
}

test "the order and grouping of pooling don't matter" (seed: u64) {
  var rng = random.new(seed), model = Model(4)
  relations = List.filled_by(1 + rng.below(7), _ => any_relation(edit rng, 4))
  for relation in relations { model.pool(relation.model(4), 1) }

  var pieces = relations.map(relation => relation.belief())
  while pieces.size > 1 {
    piece = pieces.remove(rng.below(pieces.size))
    into = rng.below(pieces.size)
    pieces[into] = pieces[into].multiply(piece)
  }

  expect_agreement(pieces[0], model)
}

// Here the evidence differs by far more than the arithmetic can hold, so a call may fail and a
// variable may be undetermined. But a number that's given has to be right.
fn is_sound(seed: u64) -> Bool {
  var rng = random.new(seed), belief = Belief.flat([]), model = Model(4), used = List<Relation>()
  for _ in 0..12 {
    match rng.below(8) {
      0..=4 => {
        relation = Relation { ..any_relation(edit rng, 4), exponent: 10 * (rng.below(7) - 4) }
        belief = belief.multiply(relation.belief())
        model.pool(relation.model(4), 1)
        used.push(relation)
      }
      5 => {
        relation = used.pop() else continue
        belief = belief.divide(relation.belief())
        model.pool(relation.model(4), -1)
      }
      else => {
        chosen = model.present.keys().filter(_ => rng.chance(0.4))
        belief = belief.forget(chosen.map(i => names[i])) catch :lost_to_rounding { return true }
        model.forget(chosen)
        used.clear()
      }
    }

    summary = belief.summary() catch :lost_to_rounding { continue }
    for i in model.present {
      mean = (summary.mean(names[i]) catch :lost_to_rounding { none }) else continue
      exact = model.covariances_of(weights_of([(i, 10)], 4), []) else return false
      (exact_mean, exact_variance) = (dot(exact, model.information).float(), exact[i].float())
      variance = summary.variance(names[i]) else return false

      // A mean is good to about five digits of the values that went into it, which are near 1.
      allowed = 1e-4 * (1.0 + exact_mean.abs() + exact_variance.sqrt())
      if not variance.is_near(exact_variance, 1e-4 * variance) { return false }
      if not mean.is_near(exact_mean, allowed) { return false }
    }
  }

  true
}

test "evidence of wildly different strengths never gives a wrong number" {
  expect is_sound(u64(each(0..1000)))
}

// These once gave wrong numbers.
expect is_sound(each(5218, 17_567, 33_564))
