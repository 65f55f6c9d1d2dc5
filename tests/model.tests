// Compares the package with a slow model in exact fractions, which shares no code with it.

import gaussian { Belief, Problem }
import random
import ./fraction { Fraction, determinant, dot, power_of_ten, ratio, solve }

const names: List<Text> = ["a", "b", "c", "d"]
const everything: List<Int> = [0, 1, 2, 3]

// A variable that isn't present has a row and a column of zeros.
data Model {
  present: Set<Int> = Set(),
  precision: List<List<Fraction>> = List.filled(4, List.filled(4, ratio(0))),
  information: List<Fraction> = List.filled(4, ratio(0)),
}

// Coefficients and values are in tenths, and the variance is in thousandths, times 10^exponent.
data Relation { terms: List<(Int, Int)>, value: Int, variance: Int, exponent: Int = 0 }

fn Model.pool(edit self, relation: Relation, sign: Int) {
  weight = ratio(1000 * sign, relation.variance).over(power_of_ten(relation.exponent))
  for (i, a) in relation.terms {
    @present.add(i)
    @information[i] = @information[i].plus(weight.times(ratio(a * relation.value, 100)))
    for (j, b) in relation.terms {
      @precision[i][j] = @precision[i][j].plus(weight.times(ratio(a * b, 100)))
    }
  }
}

fn Model.observe(edit self, at: Int, value: Fraction) {
  for i in 0..4 {
    @information[i] = @information[i].minus(@precision[i][at].times(value))
  }

  @remove(at)
}

// Takes the Schur complement, or says why there's none.
fn Model.forget(edit self, dropped: [Int]) {
  before = copy self
  kept = everything.filter(i => not dropped.has(i))
  if before.is_negative_among(dropped) { fail Problem.improper }

  for i in kept {
    gains =
      solve(before.block(dropped), pick(before.precision[i], dropped)) else fail Problem.improper

    @information[i] = @information[i].minus(dot(gains, pick(before.information, dropped)))
    for j in kept {
      @precision[i][j] = @precision[i][j].minus(dot(gains, pick(before.precision[j], dropped)))
    }
  }

  for i in kept {
    tied = before.connected_to(i).filter(j => dropped.has(j))
    if before.is_sloped_among(tied) { fail Problem.sloped("") }
  }

  for at in dropped { @remove(at) }
}

fn Model.remove(edit self, at: Int) {
  @present.swap_remove(at)
  @information[at] = ratio(0)
  for i in 0..4 {
    (@precision[i][at], @precision[at][i]) = (ratio(0), ratio(0))
  }
}

// Sylvester's criterion: some direction is negative if some principal minor is.
fn Model.is_negative_among(self, group: [Int]) -> Bool {
  for mask in 1..1 << 4 {
    if determinant(@block(group.filter(i => ((mask >> i) & 1) == 1))).sign() < 0 { return true }
  }

  false
}

fn Model.is_sloped_among(self, group: [Int]) -> Bool {
  solve(@block(group), pick(@information, group)) is none
}

fn Model.connected_to(self, start: Int) -> List<Int> {
  var group: List<Int> = [start]
  for _ in 0..3 {
    group = everything.filter(i => i == start or group.any(j => @precision[i][j].sign() != 0))
  }

  group
}

// A weighted sum is determined if its weights are in the range of the precision matrix. This
// returns its covariance with each variable.
fn Model.covariances_of(self, weights: [Fraction]) -> List<Fraction>? {
  if everything.any(i => weights[i].sign() != 0 and @is_sloped_among(@connected_to(i))) {
    return none
  }

  solve(@precision, weights)
}

fn Model.block(self, group: [Int]) -> List<List<Fraction>> {
  group.map(i => pick(@precision[i], group))
}

fn pick(row: [Fraction], group: [Int]) -> List<Fraction> { group.map(i => row[i]) }

fn terms_of(terms: [(Int, Int)]) -> List<(Text, F64)> {
  terms.map(((i, tenths)) => (names[i], F64(tenths) / 10.0))
}

fn weights_of(terms: [(Int, Int)]) -> List<Fraction> {
  everything.map(i => ratio(terms.sum(((j, tenths)) => if i == j { tenths } else { 0 }), 10))
}

fn Relation.belief(self) -> Belief {
  Belief.relation(terms_of(@terms), F64(@value) / 10.0, F64.from_decimal(@variance, @exponent - 3))
}

fn is_right(answer: F64?, exact: Fraction) -> Bool {
  answer is some(x) and x.is_near(exact.float(), 1e-12 * exact.float().abs())
}

// Reads each variable, each difference and each covariance between those.
fn expect_agreement(belief: Belief, model: Model) {
  present = model.present.keys().sorted()
  expect belief.variables() == present.map(i => names[i])
  expect belief.is_improper() == model.is_negative_among(present)
  if belief.is_improper() { return }

  var sums = List<List<(Int, Int)>>()
  for at, i in present {
    sums.push([(i, 10)])
    for j in present[..at] { sums.push([(i, 10), (j, -10)]) }
  }

  summary = belief.summary()
  var determined = List<List<(Int, Int)>>()
  for sum in sums {
    covariances = model.covariances_of(weights_of(sum)) else {
      expect summary.mean_of(terms_of(sum)) is none
      continue
    }

    determined.push(sum)
    expect is_right(summary.mean_of(terms_of(sum)), dot(covariances, model.information))
    for other in determined {
      answer = summary.covariance_of(terms_of(sum), terms_of(other))
      expect is_right(answer, dot(covariances, weights_of(other)))
    }
  }
}

// There are few choices, so that relations are often parallel and often cancel.
fn any_relation(edit rng: random.Rng) -> Relation {
  coefficients = [10, -10, 10, -10, 1, 3, -30, 0]
  variances = [1, 300, 1000, 1000, 1000, 700_000]
  Relation {
    terms: List.filled_by(1 + rng.below(3), _ => (rng.below(4), coefficients[rng.below(8)])),
    value: rng.below(41) - 20,
    variance: variances[rng.below(6)],
  }
}

test "any series of calls agrees with exact arithmetic" (seed: u64) { compare_calls(seed) }

// A forgotten slope is rare, so this has enough runs to always meet one.
test "a fixed set of such series does too" { compare_calls(u64(each(0..600))) }

fn compare_calls(seed: u64) {
  var rng = random.new(seed), belief = Belief.flat([]), model = Model {}, used = List<Relation>()
  for _ in 0..12 {
    chosen = model.present.keys().filter(_ => rng.chance(0.5))
    match rng.below(12) {
      0..=4 => {
        relation = any_relation(edit rng)
        belief = belief.multiply(relation.belief())
        model.pool(relation, 1)
        used.push(relation)
      }
      5..=6 => {
        relation = used.pop() else any_relation(edit rng)
        belief = belief.divide(relation.belief())
        model.pool(relation, -1)
      }
      7 => {
        values = chosen.map(i => (i, rng.below(41) - 20))
        belief = belief.observe(terms_of(values))
        for (i, tenths) in values { model.observe(i, ratio(tenths, 10)) }
      }
      8 => {
        // Dividing by the same relation with another value leaves a slope.
        relation = any_relation(edit rng)
        shifted = Relation { ..relation, value: relation.value + 1 }
        belief = belief.multiply(relation.belief().divide(shifted.belief()))
        model.pool(relation, 1)
        model.pool(shifted, -1)
      }
      else => {
        dropped = chosen.map(i => names[i])
        model.forget(chosen) catch problem {
          if problem is :improper {
            expect belief.forget(dropped) fails :improper
          } else {
            expect belief.forget(dropped) fails :sloped(_)
          }

          return
        }

        belief = belief.forget(dropped)
      }
    }

    expect_agreement(belief, model)
  }
}

test "the order and grouping of pooling don't matter" (seed: u64) {
  var rng = random.new(seed), model = Model {}
  relations = List.filled_by(1 + rng.below(7), _ => any_relation(edit rng))
  for relation in relations { model.pool(relation, 1) }

  var pieces = relations.map(relation => relation.belief())
  while pieces.size > 1 {
    piece = pieces.remove(rng.below(pieces.size))
    into = rng.below(pieces.size)
    pieces[into] = pieces[into].multiply(piece)
  }

  expect_agreement(pieces[0], model)
}

// Here the evidence differs by far more than the arithmetic can hold, so a call may fail and a
// variable may be undetermined. But a number that's given has to be right.
fn is_sound(seed: u64) -> Bool {
  var rng = random.new(seed), belief = Belief.flat([]), model = Model {}, used = List<Relation>()
  for _ in 0..12 {
    match rng.below(8) {
      0..=4 => {
        relation = Relation { ..any_relation(edit rng), exponent: 10 * (rng.below(7) - 4) }
        belief = belief.multiply(relation.belief())
        model.pool(relation, 1)
        used.push(relation)
      }
      5 => {
        relation = used.pop() else continue
        belief = belief.divide(relation.belief())
        model.pool(relation, -1)
      }
      else => {
        chosen = model.present.keys().filter(_ => rng.chance(0.4))
        belief = belief.forget(chosen.map(i => names[i])) catch :lost_to_rounding { return true }
        model.forget(chosen)
        used.clear()
      }
    }

    summary = belief.summary() catch :lost_to_rounding { continue }
    for i in model.present {
      mean = (summary.mean(names[i]) catch :lost_to_rounding { none }) else continue
      exact = model.covariances_of(weights_of([(i, 10)])) else return false
      (exact_mean, exact_variance) = (dot(exact, model.information).float(), exact[i].float())
      variance = summary.variance(names[i]) else return false

      // A mean is good to about five digits of the values that went into it, which are near 1.
      allowed = 1e-4 * (1.0 + exact_mean.abs() + exact_variance.sqrt())
      if not variance.is_near(exact_variance, 1e-4 * variance) { return false }
      if not mean.is_near(exact_mean, allowed) { return false }
    }
  }

  true
}

test "evidence of wildly different strengths never gives a wrong number" {
  expect is_sound(u64(each(0..1000)))
}

// These once gave wrong numbers.
expect is_sound(each(5218, 17_567, 33_564))
