// Integrates variables out of a curve, one at a time. This is an LDL' factorization that takes the
// best-known variable first, so that the directions with no precision are left until last.

import ../arithmetic/number { Number, zero }
import ../problem { Problem }
import ./quadratic { Quadratic, Term }

// Where an exact zero comes out as more than this share of what cancelled, the other values can't
// be trusted either.
const max_drift = 1e-6

// How well a variable is known, once the variables that remain are fixed. A faint precision isn't
// zero, but it's no larger than rounding error.
pub type Strength = firm | faint | flat

// What was known of the variable `at` when it was eliminated: x[at] plus the sum of `shares` has
// this precision and variance, and a mean of information * variance. Only a firm step's variance
// has a value.
pub data Step {
  at: Size,
  strength: Strength,
  shares: List<Term>,
  precision: Number,
  variance: Number,
  information: Number,
  noise: F64,
}

// The curve rises without limit in some direction, so it has no integral.
pub data NegativePrecision {}

// Leaves in `curve` what it said about the variables that weren't chosen.
pub fn eliminate(edit curve: Quadratic, take chosen: List<Size>) -> List<Step> {
  var waiting = chosen, steps = List<Step>()
  while waiting.find_max_by(at => clarity(curve, at)) is some(best) {
    steps.push(eliminate_one(edit curve, waiting.remove(best)))
  }

  curve.check_range()
  steps
}

pub fn eliminate_all(curve: Quadratic) -> List<Step> {
  var rest = copy curve
  eliminate(edit rest, List.filled_by(curve.size(), at => Size(at)))
}

// Removes the rounding error from the directions that have no precision. Each step of a tracker can
// multiply that error, so over a long run it would grow as large as real evidence.
//
// The entries among the flat variables are just what the other steps took away from them, so this
// works them out again from those steps.
pub fn repair(edit curve: Quadratic) {
  steps = eliminate_all(curve)
  flat_steps = steps.filter(step => step.strength == :flat)
  flat = Set.of(flat_steps.map(step => step.at))
  for step in flat_steps { curve.reset_among(step.at, flat, step.information) }

  for step in steps {
    shares = step.shares.filter(share => flat.has(share.at))
    links = scaled(shares, step.precision.negated())
    curve.subtract_product(shares, links, step.information.negated())
  }

  curve.check_range()
}

// Returns the variables that have a slope: no precision, but still a pull to one side. Dividing two
// curves of the same width leaves one.
pub fn slopes(steps: [Step]) -> List<Size> {
  steps.filter_map(step => {
    if step.strength == :flat and not step.information.is_zero() { step.at } else { none }
  })
}

// How far a variable's precision stands above rounding error. This doesn't depend on its units.
fn clarity(curve: Quadratic, at: Size) -> F64 {
  curve.precision(at, at).rounded() / curve.noise(at)
}

fn eliminate_one(edit curve: Quadratic, at: Size) -> Step {
  pivot = curve.precision(at, at)
  links = curve.links(at)
  strength: Strength = if pivot.is_zero() {
    :flat
  } else if clarity(curve, at) > 1.0 {
    :firm
  } else {
    :faint
  }

  if strength != :firm and is_negative(curve, at, links) { fail NegativePrecision {} }

  // Dividing by a faint pivot would only magnify rounding error, so it changes no values. The
  // residues still follow it, so that they stay those of the exact answer.
  variance = match strength {
    :firm => pivot.inverse()
    :faint => pivot.inverse().without_value()
    :flat => zero
  }

  shares = scaled(links, variance)
  if strength == :firm { check_drift(curve, shares, links) }

  information = curve.information(at)
  curve.unlink(at)
  curve.subtract_product(shares, links, information)
  Step { at, strength, shares, precision: pivot, variance, information, noise: curve.noise(at) }
}

fn scaled(terms: [Term], factor: Number) -> List<Term> {
  terms.map(term => Term { at: term.at, weight: term.weight.times(factor) })
}

// Whether a variable that isn't firm shows some direction to have negative precision. Either its
// own is negative, or it's linked to another variable more strongly than their precisions allow.
fn is_negative(curve: Quadratic, at: Size, links: [Term]) -> Bool {
  if curve.precision(at, at).is_zero() { return not links.is_empty() }

  clarity(curve, at) < -1.0
    or links.any(link => link.weight.rounded().abs() > reach(curve, at) * reach(curve, link.at))
}

// The square root of the most precision that a variable could have, allowing for rounding.
fn reach(curve: Quadratic, at: Size) -> F64 {
  (curve.precision(at, at).rounded().abs() + curve.noise(at)).sqrt()
}

// Fails if a step is about to cancel a precision exactly, and the rounded values disagree.
fn check_drift(curve: Quadratic, shares: [Term], links: [Term]) {
  for i, link in links {
    before = curve.precision(link.at, link.at)
    after = before.minus(shares[i].weight.times(link.weight))
    allowed = max_drift * before.rounded().abs() + curve.noise(link.at)
    if after.is_zero() and after.rounded().abs() > allowed { fail Problem.lost_to_rounding }
  }
}
