// Integrates one variable out of a curve, which leaves its conditional: what's known of it, given
// the variables that remain.

import ../arithmetic/number { Number, zero }
import ../arithmetic/terms { Term, are_rising, are_within, each_times, have_same_variables }
import ../problem { Problem }
import ./quadratic { Quadratic }

// Where an exact zero comes out as more than this share of what cancelled, the other values can't
// be trusted either.
const max_drift = 1e-6

// A precision is faint if its measured error is this share of it, since it may then hide one that's
// far smaller. Any less, and the error can be left to show in the answers.
const max_pivot_error = 0.99

// How well a variable is known, once the variables that remain are fixed. A faint precision isn't
// zero, but it's no larger than rounding error.
pub type Strength = firm | faint | flat

// What was known of the variable `at` when it was eliminated: x[at] plus the sum of `shares` has
// this precision and variance, and a mean of information * variance. Only a firm conditional's
// variance has a value.
pub data Conditional {
  at: Size,
  strength: Strength,
  shares: List<Term>,
  precision: Number,
  variance: Number,
  information: Number,
  faint_limit: F64,
}

// Whether a conditional could have come from a curve with this many variables.
pub spec fn Conditional.fits(self, size: Int) -> Bool {
  @at < size and are_within(@shares, size) and are_rising(@shares)
}

pub spec fn all_fit(conditionals: [Conditional], size: Int) -> Bool {
  every conditional in conditionals { conditional.fits(size) }
}

// Whether the error in its mean may matter next to its standard deviation.
pub fn Conditional.is_swamped(self) -> Bool {
  @information.swamp_limit() > @precision.rounded().abs().sqrt()
}

// The curve rises without limit in some direction, so it has no integral.
pub data NegativePrecision {}

// How far a variable's precision stands above rounding error. This doesn't depend on its units.
pub fn clarity(curve: Quadratic, at: Size) -> F64 {
  proved require at < curve.size()

  diagonal = curve.precision(at, at)
  diagonal.rounded() / max(curve.faint_limit(at), diagonal.error() / max_pivot_error)
}

pub fn eliminate_one(edit curve: Quadratic, at: Size, links: [Term]) -> Conditional {
  proved require at < curve.size(), are_within(links, curve.size()), are_rising(links)

  claim curve.is_like(old curve)
  claim if succeeds {
    result.at == at and have_same_variables(result.shares, links)
  }

  claim if succeeds and result.strength == :faint { not result.precision.is_zero() }
  claim if fails Problem(problem) { problem is :lost_to_rounding }

  pivot = curve.precision(at, at)
  strength: Strength = if pivot.is_zero() {
    :flat
  } else if clarity(curve, at) > 1.0 {
    :firm
  } else {
    :faint
  }

  if strength != :firm and is_negative(curve, at, links) { fail NegativePrecision {} }

  // Dividing by a faint pivot would only magnify rounding error, so it changes no values.
  variance = if strength == :firm { pivot.inverse() } else { zero }
  shares = each_times(links, variance)
  curve.pass_on_bounds(at, shares)
  if strength == :firm {
    check_drift(curve, shares, links)
    curve.pass_on_roots(at, shares)
  }

  // An error in the precision moves the mean, as if it were this much error in the information.
  pull = curve.information(at)
  mean = pull.rounded() * variance.rounded()
  information = pull.with_bulk(max(pull.bulk, curve.scale(at) * mean.abs()))

  curve.unlink(at)
  curve.subtract_product(shares, links, information)

  Conditional {
    at,
    strength,
    shares,
    precision: pivot,
    variance,
    information,
    faint_limit: curve.faint_limit(at),
  }
}

// Whether a variable that isn't firm shows some direction to have negative precision. Either its
// own is negative, or it has a link that the two precisions don't allow. A linked variable can't
// wait for its own turn, since eliminating this one could change its precision.
fn is_negative(curve: Quadratic, at: Size, links: [Term]) -> Bool {
  proved require at < curve.size(), are_within(links, curve.size())

  is_below_zero(curve, at)
    or links.any(link => is_below_zero(curve, link.at) or is_too_strong(curve, at, link))
}

fn is_below_zero(curve: Quadratic, at: Size) -> Bool {
  proved require at < curve.size()

  curve.precision(at, at).rounded() < -leeway(curve, at)
}

// Whether a link is more than the precisions at its ends allow. Dividing parallel relations by
// their marginal leaves the caller's rounding in links whose precisions have cancelled.
fn is_too_strong(curve: Quadratic, at: Size, link: Term) -> Bool {
  proved require at < curve.size(), link.at < curve.size()

  if link.weight.is_only_rounding() { return false }
  least = link.weight.rounded().abs() - link.weight.error()
  if least > reach(curve, at) * reach(curve, link.at) { return true }

  [at, link.at].any(end => curve.precision(end, end).is_zero())
    and not [at, link.at].any(end => curve.floor(end).is_parallel)
}

// The most that rounding could have moved a precision, or well over what it really has.
fn leeway(curve: Quadratic, at: Size) -> F64 {
  proved require at < curve.size()

  max(curve.faint_limit(at), 10.0 * curve.precision(at, at).error())
}

// The square root of the most precision that a variable could have, allowing for rounding.
pub fn reach(curve: Quadratic, at: Size) -> F64 {
  proved require at < curve.size()

  (curve.precision(at, at).rounded().abs() + leeway(curve, at)).sqrt()
}

// Fails if an elimination is about to cancel a precision exactly, and the rounded values disagree.
fn check_drift(curve: Quadratic, shares: [Term], links: [Term]) {
  proved require shares.size == links.size, are_within(links, curve.size())

  for i, link in links {
    before = curve.precision(link.at, link.at)
    after = before.minus(shares[i].weight.times(link.weight))
    allowed = max_drift * before.rounded().abs() + curve.faint_limit(link.at)
    if after.is_zero() and after.rounded().abs() > allowed { fail Problem.lost_to_rounding }
  }
}
