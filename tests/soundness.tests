// Compares the package with the model in exact fractions, on evidence that can differ by far more
// than the arithmetic can hold. Whatever is given has to be right. And an answer can only be
// withheld if the model finds that it's connected to evidence that's close to faint.

import gaussian { Problem }
import random
import ./fraction { Fraction, dot }
import ./twin { Relation, Tenths, Twin, any_relation, names }

// `largest` is the size of the largest value that can still affect an exact answer.
pub fn expect_sound(twin: Twin, largest: F64 = 1.0) {
  model = twin.model
  present = model.present.keys()
  clear = present.filter(i => model.is_clear(model.connected_to(i)))
  for i in present {
    for j in present {
      expect_sound_precision(twin, i, j, clear.has(i) and clear.has(j))
    }
  }

  summary = twin.belief.summary() catch problem {
    expect if problem is :improper { model.is_improper() } else { problem is :lost_to_rounding }
    expect problem is :improper or clear.size < present.size
    return
  }

  // If the negative precision is too faint to count, there are no exact answers to compare with.
  expect not model.is_clearly_improper()
  if model.is_improper() {
    expect clear.size < present.size
    return
  }

  adrift = model.adrift()
  var sums = List<Tenths>()
  for at, i in present {
    sums.push([(i, 10)])
    if at > 0 { sums.push([(i, 10), (present[at - 1], -10)]) }
  }

  for sum in sums {
    is_clear = sum.all(((i, _)) => clear.has(i))
    exact = model.covariances_of(twin.weights(sum), adrift)
    answer = summary.variance_of(twin.terms(sum)) catch :lost_to_rounding {
      expect not is_clear
      continue
    }

    variance = answer else {
      expect exact is none or not is_clear
      continue
    }

    covariances = exact else panic("{sum} has a variance, though it's undetermined")
    expect variance.is_near(dot(covariances, twin.weights(sum)).float(), 1e-4 * variance)

    mean = summary.mean_of(twin.terms(sum)) catch :lost_to_rounding {
      expect not is_clear or model.furthest * largest > 1e14
      continue
    }

    exact_mean = dot(covariances, model.information).float()
    allowed = 1e-4 * (exact_mean.abs() + variance.sqrt()) + 1e-7 * largest
    expect mean is some(x) and x.is_near(exact_mean, allowed)
  }
}

fn expect_sound_precision(twin: Twin, i: Int, j: Int, is_clear: Bool) {
  (exact, strongest) = (twin.model.precision, twin.model.strongest)
  size = max(exact[i][j].float().abs(), geometric_mean(exact[i][i], exact[j][j]))
  precision = twin.precision(i, j) catch :lost_to_rounding {
    expect not is_clear or 0.0 < size < 1e-22 * geometric_mean(strongest[i], strongest[j])
    return
  }

  expect precision.is_near(exact[i][j].float(), 1e-4 * size)
}

fn geometric_mean(a: Fraction, b: Fraction) -> F64 { (a.float() * b.float()).abs().sqrt() }

// Forgets these variables in both, or in neither. Returns whether it did.
fn forget_soundly(edit twin: Twin, dropped: [Int], is_by_marginal: Bool) -> Bool {
  is_clear = twin.model.is_clear(twin.model.present.keys()) and twin.model.is_clear(dropped)
  var model = twin.model
  refusal: Problem? = {
    model.forget(dropped)
    none
  } catch problem {
    problem
  }

  belief = twin.belief_without(dropped, is_by_marginal) catch problem {
    expect match problem {
      :improper => refusal is some(:improper) or (twin.model.is_improper() and not is_clear)
      :sloped(_) => refusal is some(:sloped(_)) or (refusal is not none and not is_clear)
      else => problem is :lost_to_rounding and not is_clear
    }

    return false
  }

  if twin.model.is_clearly_improper() {
    expect (belief.is_improper() catch :lost_to_rounding { true })
  }

  if (twin.belief.is_improper() catch :lost_to_rounding { false }) { expect belief.is_improper() }

  if refusal is not none {
    expect not is_clear
    return false
  }

  (twin.belief, twin.model) = (belief, model)
  true
}

// Evidence that was multiplied in, and the size of its value.
data Used { evidence: Twin, size: F64 }

// Every other series has some huge values.
pub fn run_series(seed: u64, size: Int, has_powers: Bool = false) {
  var rng = random.new(seed), used = List<Used>(), largest = 1.0
  var twin = Twin(List.filled_by(size, _ => rng.between(-60, 60) * rng.below(2)))

  // Most of the evidence is either the strongest, or on one side or the other of too faint.
  (weak, weaker) = (rng.between(-2, 14), rng.between(-2, 14))
  exponents = [-20, -20, -20, weak, weak, weak, weaker, weaker, rng.between(-40, 0), 40]
  for _ in 0..3 * size {
    chosen = twin.model.present.keys().filter(_ => rng.chance(1.5 / F64(size)))
    exponent = exponents[rng.below(10)]
    magnitude = if seed % 2 == 1 and rng.chance(0.2) { rng.between(1, 40) } else { 0 }
    relation = Relation { ..any_relation(edit rng, size), exponent, magnitude }
    is_joint = magnitude == 0 and rng.chance(0.1)
    evidence = if is_joint { twin.any_joint(edit rng, exponent) } else { twin.relation(relation) }
    value_size = F64.from_decimal(1, magnitude)
    match rng.below(16) {
      0..=8 => {
        twin.multiply(evidence)
        used.push(Used { evidence, size: value_size })
      }
      9..=10 => if not used.is_empty() { twin.divide(used.remove(rng.below(used.size)).evidence) }
      11 => {
        // This takes out what was never put in. It may cancel just the first variable's precision.
        if rng.chance(0.5) {
          terms = relation.terms[..1] + any_relation(edit rng, size).terms[1..]
          twin.multiply(twin.relation(Relation { ..relation, terms, value: rng.between(-20, 20) }))
        }

        twin.divide(evidence)
        largest = max(largest, value_size)
      }
      12 => {
        // Once a variable has gone, dividing by its evidence no longer takes that one's value out.
        twin.observe(chosen.map(i => (i, rng.between(-20, 20))))
        if not chosen.is_empty() { largest = largest_of(used, largest) }
      }
      else => {
        is_done = forget_soundly(edit twin, chosen, rng.chance(0.5))
        if is_done and not chosen.is_empty() { largest = largest_of(used, largest) }
      }
    }

    if has_powers and rng.chance(0.3) {
      (digits, places) = (rng.between(1, 9), [-1, -1, 0, rng.between(-30, 20)][rng.below(4)])
      twin.power(digits, places)
      for edit item in used { item.evidence.power(digits, places) }
    }

    expect_sound(twin, largest_of(used, largest))
  }

  // What's known about its rounding error has to go with a belief when it's the second factor.
  var product = Twin(twin.units)
  product.multiply(twin)
  expect_sound(product, largest_of(used, largest))
}

fn largest_of(used: [Used], other: F64) -> F64 {
  max(other, used.map(item => item.size).max() else 0.0)
}

test "evidence of wildly different strengths gives the right answers, unless it's too faint" {
  run_series(u64(each(0..600)), 4)
}

test "wildly different strengths give sound answers among seven variables" {
  run_series(u64(each(0..20)), 7)
}

test "wildly different strengths give sound answers under powers from 1e-30 to 1e20" {
  run_series(u64(each(0..400)), 4, has_powers: true)
}

// These series only pool, divide back and forget, and their strengths are 1e10 apart.
fn run_simple_series(seed: u64) {
  var rng = random.new(seed), twin = Twin([0, 0, 0, 0]), used = List<Twin>()
  for _ in 0..12 {
    match rng.below(8) {
      0..=4 => {
        relation = Relation { ..any_relation(edit rng, 4), exponent: 10 * (rng.below(7) - 4) }
        evidence = twin.relation(relation)
        twin.multiply(evidence)
        used.push(evidence)
      }
      5 => twin.divide(used.pop() else continue)
      else => {
        chosen = twin.model.present.keys().filter(_ => rng.chance(0.4))
        if not forget_soundly(edit twin, chosen, false) { return }
        used.clear()
      }
    }

    expect_sound(twin)
  }
}

test "series that only pool, divide back and forget give sound answers" {
  run_simple_series(u64(each(0..1000)))
}

// These series have coefficients up to 1e18 apart, and divide a belief by its own marginals.
fn run_lopsided_series(seed: u64) {
  var rng = random.new(seed), twin = Twin([0, 0, 0, 0])
  for _ in 0..8 {
    chosen = twin.model.present.keys().filter(_ => rng.chance(0.4))
    match rng.below(8) {
      0..=5 => {
        var relation = any_relation(edit rng, 4)
        relation.terms = relation.terms.filter(((i, _)) => relation.terms.count(t => t.0 == i) == 1)
        if rng.chance(0.4) and not relation.terms.is_empty() {
          relation.terms[0].1 *= 10.pow(rng.between(10, 17))
        }

        relation.exponent = [0, 0, 0, -20, 20, 40][rng.below(6)]
        twin.multiply(twin.relation(relation))
      }
      6 => {
        var marginal = copy twin
        if forget_soundly(edit marginal, chosen, true) { twin.divide(marginal) }
      }
      else => _ = forget_soundly(edit twin, chosen, false)
    }

    expect_sound(twin)
  }
}

test "lopsided coefficients and divisions by a marginal give sound answers" {
  run_lopsided_series(u64(each(0..1000)))
}

test "simple series that once gave wrong numbers are sound" {
  run_simple_series(each(5218, 17_567, 33_564))
}

test "series that once gave wrong numbers after a division are sound" {
  run_series(each(2_024_897, 2_010_236), 4)
}

test "a series in which forgetting once lost the improper flag keeps it" {
  run_series(3_020_780, 4)
}
