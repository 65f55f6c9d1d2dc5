// Compares random series of steps with the model in exact fractions.

import gaussian { Belief, Update }
import random
import ./exact { Assignment, Model }
import ./fraction { decimal, dot, ratio }
import ./model { expect_agreement, is_right }
import ./soundness { expect_sound }
import ./twin { Relation, Twin, any_relation, names }

// The belief's variables are numbered first, and then the noise's.
const belief_size = 4
const noise_size = 3

// A coefficient is digits * 10^exponent, and a constant is in tenths.
data Part { at: Int, digits: Int, exponent: Int }
data Change { at: Int, parts: List<Part>, constant: Int }

data Motion { changes: List<Change>, noise: Twin }

// Noise and coefficients are scaled by powers of ten that are drawn from these. A near copy is an
// update that's within 1e-11 to 0.1 of another.
data Scales { noise: List<Int> = [0], coefficients: List<Int> = [0], has_near_copies: Bool = false }

fn pick(edit rng: random.Rng, choices: [Int]) -> Int { choices[rng.below(choices.size)] }

fn any_twin(edit rng: random.Rng) -> Twin {
  Twin(List.filled_by(belief_size + noise_size, _ => rng.between(-40, 40) * rng.below(2)))
}

// The noise may be flat, correlated, or known only in some directions.
fn any_noise(edit rng: random.Rng, like: Twin, scales: Scales) -> Twin {
  var noise = Twin(like.units)
  for at in belief_size..belief_size + rng.below(noise_size + 1) {
    var relation = Relation {
      ..any_relation(edit rng, noise_size),
      exponent: pick(edit rng, scales.noise),
    }

    relation.terms = if rng.chance(0.7) {
      [(at, 10)]
    } else {
      relation.terms.map(((i, tenths)) => (belief_size + i, tenths))
    }

    noise.multiply(like.relation(relation))
  }

  noise
}

fn any_motion(edit rng: random.Rng, twin: Twin, scales: Scales) -> Motion {
  noise = any_noise(edit rng, twin, scales)
  readable = twin.model.present.keys() + noise.model.present.keys()
  var changes = List<Change>()
  for at in 0..belief_size {
    if rng.chance(0.4) { continue }
    var parts = rng.sample(readable, min(readable.size, rng.between(1, 3))).map(other => {
      digits = pick(edit rng, [10, 10, -10, 5, 30])
      Part { at: other, digits, exponent: pick(edit rng, scales.coefficients) - 1 }
    })

    if readable.has(at) and not parts.any(part => part.at == at) and rng.chance(0.6) {
      parts.push(Part { at, digits: 1, exponent: 0 })
    }

    if scales.has_near_copies
        and changes.last() is some(last)
        and not last.parts.is_empty()
        and rng.chance(0.4) {
      parts = copy last.parts
      places = rng.between(1, 10)
      (digits, exponent) = (parts[0].digits, parts[0].exponent)
      if digits.abs() < 100 {
        parts[0] = Part {
          at: parts[0].at,
          digits: digits * 10.pow(places) + 1,
          exponent: exponent - places,
        }
      }
    }

    changes.push(Change { at, parts, constant: rng.between(-20, 20) * rng.below(2) })
  }

  rng.shuffle(edit changes)
  Motion { changes, noise }
}

fn Change.update(self, units: [Int]) -> Update {
  terms = @parts.map(part => {
    (names[part.at], F64.from_decimal(part.digits, part.exponent + units[@at] - units[part.at]))
  })

  Update { name: names[@at], terms, constant: F64.from_decimal(@constant, units[@at] - 1) }
}

fn Change.assignment(self, size: Int) -> Assignment {
  var weights = List.filled(size, ratio(0))
  for part in @parts { weights[part.at] = decimal(part.digits, part.exponent) }
  Assignment { at: @at, weights, constant: ratio(@constant, 10) }
}

fn Motion.belief_after(self, twin: Twin) -> Belief {
  twin.belief.step(@changes.map(change => change.update(twin.units)), @noise.belief)
}

fn Motion.model_before(self, twin: Twin) -> Model {
  var model = twin.model
  model.pool(@noise.model, 1)
  model
}

// This is none if the step would make some sum a constant.
fn Motion.model_after(self, twin: Twin) -> Model? {
  var model = @model_before(twin)
  assignments = @changes.map(change => change.assignment(twin.size()))
  if model.step(assignments, @noise.model.present.keys()) { model } else { none }
}

// Checks each gap and each variable against the matching sum before the step. This is the rule as
// NOTES.md words it, and doesn't use the model's step.
fn expect_matching_sums(motion: Motion, twin: Twin, next: Belief) {
  (before, summary) = (motion.model_before(twin), next.summary())
  present = List.filled_by(belief_size, i => i).filter(i => next.has(names[i]))
  sources = present.map(at => {
    unchanged = Change { at, parts: [Part { at, digits: 1, exponent: 0 }], constant: 0 }
    (motion.changes.first_where(change => change.at == at) else unchanged).assignment(twin.size())
  })

  for i, a in sources {
    for b in sources[..=i] {
      sign = if a.at == b.at { 1 } else { -1 }
      terms = twin.terms([(a.at, 10), (b.at, 10 * sign)])
      weights = List.filled_by(twin.size(), k => a.weights[k].plus(b.weights[k].times(ratio(sign))))
      covariances = before.covariances_of(weights, []) else {
        expect summary.variance_of(terms) is none and summary.mean_of(terms) is none
        continue
      }

      constant = a.constant.plus(b.constant.times(ratio(sign)))
      expect is_right(summary.mean_of(terms), dot(covariances, before.information).plus(constant))
      expect is_right(summary.variance_of(terms), dot(covariances, weights))
    }
  }
}

fn compare_steps(seed: u64) {
  var rng = random.new(seed), twin = any_twin(edit rng)
  for _ in 0..4 {
    for _ in 0..rng.below(4) {
      twin.multiply(twin.relation(any_relation(edit rng, belief_size)))
    }

    motion = any_motion(edit rng, twin, Scales {})
    model = motion.model_after(twin) else {
      expect motion.belief_after(twin) fails :constant_sum(_)
      continue
    }

    next = motion.belief_after(twin)
    expect_matching_sums(motion, twin, next)
    (twin.belief, twin.model) = (next, model)
    expect_agreement(twin)
  }
}

test "a series of steps agrees with exact arithmetic" { compare_steps(u64(each(0..400))) }

test "the order of the updates changes nothing" (seed: u64) {
  var rng = random.new(seed), twin = any_twin(edit rng)
  for _ in 0..4 {
    twin.multiply(twin.relation(any_relation(edit rng, belief_size)))
  }

  var motion = any_motion(edit rng, twin, Scales {})
  first = motion.belief_after(twin) catch :constant_sum(_) { return }
  rng.shuffle(edit motion.changes)
  second = motion.belief_after(twin)
  for a in first.variables() {
    for b in first.variables() { expect first.precision(a, b) == second.precision(a, b) }
  }
}

fn tiny_scales(edit rng: random.Rng, has_wide_noise: Bool) -> Scales {
  Scales {
    noise: [0, 0, -40, -rng.between(0, 30), if has_wide_noise { rng.between(0, 30) } else { 0 }],
    coefficients: [0, 0, 0, 0, -30, -rng.between(0, 30)],
  }
}

// `expect_sound` only lets an answer be withheld if the model finds that the belief, the noise or
// the result has evidence that's close to faint.
test "tiny noise and tiny coefficients withhold nothing" {
  var rng = random.new(each(0..1000)), twin = any_twin(edit rng)
  scales = tiny_scales(edit rng, false)
  for _ in 0..rng.below(7) {
    twin.multiply(twin.relation(any_relation(edit rng, belief_size)))
  }

  var motion = any_motion(edit rng, twin, scales)
  model = motion.model_after(twin) else {
    expect motion.belief_after(twin) fails :constant_sum(_)
    return
  }

  // LIMITS.md gives this limit, on updates that only a tiny term keeps from making a constant.
  twin.belief = motion.belief_after(twin) catch :lost_to_rounding {
    for edit change in motion.changes { change.parts.retain(part => part.exponent > -25) }
    expect not model.is_clear(model.present.keys()) or motion.model_after(twin) is none
    return
  }

  twin.model = model
  expect_sound(twin)
}

// These series pile up extremes, whose rounding errors multiply. So any answer may be withheld, but
// each one that's given has to be right.
fn run_wild_steps(seed: u64, has_near_copies: Bool) {
  var rng = random.new(seed), twin = any_twin(edit rng)
  var scales = Scales { ..tiny_scales(edit rng, true), has_near_copies }
  if has_near_copies and seed % 2 == 1 { scales.coefficients = [0] }
  for _ in 0..3 {
    for _ in 0..rng.below(5) {
      exponent = pick(edit rng, [0, 0, 0, 0, 0, -10, 10, 40])
      twin.multiply(twin.relation(Relation { ..any_relation(edit rng, belief_size), exponent }))
    }

    if has_near_copies and rng.chance(0.3) {
      strong = Relation { ..any_relation(edit rng, belief_size), exponent: -rng.between(10, 30) }
      twin.multiply(twin.relation(strong))
      twin.divide(twin.relation(strong))
    }

    expect_sound(twin)
    motion = any_motion(edit rng, twin, scales)
    model = motion.model_after(twin) else {
      expect motion.belief_after(twin) fails :constant_sum(_)
      continue
    }

    twin.belief = motion.belief_after(twin) catch :lost_to_rounding { return }
    twin.model = model
    twin.model.blurred = twin.model.present
    expect_sound(twin)
  }
}

test "series of steps among wildly different strengths never give a wrong number" {
  run_wild_steps(u64(each(0..150)), each(false, true))
}

test "series of steps that once gave wrong numbers are right or withheld" {
  run_wild_steps(1357, false)
  run_wild_steps(each(370, 11_386, 20_908, 32_573, 44_689, 63_577), true)
}
