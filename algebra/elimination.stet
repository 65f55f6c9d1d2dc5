// Integrates variables out of a curve, one at a time. This is an LDL' factorization that takes the
// best-known variable first, so that the directions with no precision are left until last.

import ../arithmetic/number { Number, zero }
import ../arithmetic/terms { Term, are_rising, are_within, each_times, have_same_variables }
import ../problem { Problem }
import ./faint { Direction, Faint, Pending, bound_all, set_aside }
import ./quadratic { Quadratic }
import ./ties { Ties }

// Where an exact zero comes out as more than this share of what cancelled, the other values can't
// be trusted either.
const max_drift = 1e-6

// A precision is faint if its measured error is this share of it, since it may then hide one that's
// far smaller. Any less, and the error can be left to show in the answers.
const max_pivot_error = 0.99

// How well a variable is known, once the variables that remain are fixed. A faint precision isn't
// zero, but it's no larger than rounding error.
pub type Strength = firm | faint | flat

// What was known of the variable `at` when it was eliminated: x[at] plus the sum of `shares` has
// this precision and variance, and a mean of information * variance. Only a firm conditional's
// variance has a value.
pub data Conditional {
  at: Size,
  strength: Strength,
  shares: List<Term>,
  precision: Number,
  variance: Number,
  information: Number,
  faint_limit: F64,
}

// Whether a conditional could have come from a curve with this many variables.
pub spec fn Conditional.fits(self, size: Int) -> Bool {
  @at < size and are_within(@shares, size) and are_rising(@shares)
}

pub spec fn all_fit(conditionals: [Conditional], size: Int) -> Bool {
  every conditional in conditionals { conditional.fits(size) }
}

// The curve rises without limit in some direction, so it has no integral.
pub data NegativePrecision {}

// `faint` has those of the variables that were too faint to count, by their numbers. `rest` is what
// the curve says about the variables that weren't chosen.
pub data Elimination { conditionals: List<Conditional>, faint: Map<Size, Faint>, rest: Quadratic }

pub fn eliminate(curve: Quadratic, take chosen: List<Size>) -> Elimination {
  proved require every at in chosen { at < curve.size() }

  claim if succeeds {
    result.conditionals.size == (old chosen).size and result.rest.is_like(curve)
  }

  claim if succeeds { all_fit(result.conditionals, curve.size()) }
  claim if succeeds {
    every _, faint in result.faint { faint.fits(curve.size()) }
  }

  claim if succeeds {
    every item in result.conditionals { item.strength != :faint or result.faint.has(item.at) }
  }

  claim if fails Problem(problem) { problem is :lost_to_rounding | :out_of_range }

  is_final = chosen.size == curve.size()
  var rest = copy curve, waiting = chosen
  var conditionals = List<Conditional>(), pending = List<Pending>()
  while waiting.find_max_by(at => clarity(rest, at)) is some(best) {
    invariant every made in conditionals {
      made.strength != :faint or pending.any(item => item.conditional.at == made.at)
    }

    at = waiting.remove(best)

    // The error in a zero is only worth carrying through a firm variable, to those that are kept.
    if is_final or not (clarity(rest, at) > 1.0) { rest.blank_zeros(at) }
    links = rest.links(at)
    conditional = eliminate_one(edit rest, at, links)
    if conditional.strength == :faint {
      direction = Direction(at, curve, conditionals, rest)
      item = set_aside(edit rest, conditional, links, direction)
      conditionals.push(item.conditional)
      pending.push(item)
    } else {
      conditionals.push(conditional)
    }
  }

  faint = bound_all(pending, curve, edit rest)
  rest.check_range()
  Elimination { conditionals, faint, rest }
}

pub fn eliminate_all(curve: Quadratic) -> Elimination {
  eliminate(curve, List.filled_by(curve.size(), at => Size(at)))
}

// Removes the rounding error from the directions that have no precision. Each step of a tracker can
// multiply that error, so over a long run it would grow as large as real evidence.
//
// The entries among the flat variables are just what eliminating the others took away from them, so
// this works them out again from those conditionals.
pub fn repair(edit curve: Quadratic) {
  claim curve.is_like(old curve)
  claim if fails Problem(problem) { problem is :lost_to_rounding | :out_of_range }

  conditionals = eliminate_all(curve).conditionals

  // A faint conditional has no values to work from, so all that's connected to one is left alone.
  faint = conditionals.filter(item => item.strength == :faint)
  doubtful = connected_to(curve, faint)
  rebuilt = conditionals.filter(item => item.strength == :flat and not doubtful.has(item.at))
  flat = Set.of(rebuilt.map(item => item.at))
  for item in rebuilt { curve.reset_among(item.at, flat, item.information) }

  for conditional in conditionals {
    shares = conditional.shares.filter(share => flat.has(share.at))
    links = each_times(shares, conditional.precision.negated())
    curve.subtract_product(shares, links, conditional.information.negated())
  }

  // The error in a zero would tilt a direction that isn't firm, and a track may magnify that.
  infirm = conditionals.filter(item => item.strength != :firm)
  for at in connected_to(curve, infirm) { curve.blank_zeros(at) }

  // The bounds have to keep up with the error that a track magnifies in a faint direction.
  for item in faint { curve.distrust_precision(item.at, item.precision.error()) }

  // Inherited error is a worst case, which a long track would compound until nothing seemed firm.
  // Away from faint directions and swamped means, this elimination has just shown it to be
  // harmless. An error that's small next to a large mean isn't, as it can swamp a difference later.
  spoiled = connected_to(curve, conditionals.filter(item => item.is_swamped()))
  for at in 0..curve.size() {
    if not (doubtful.has(at) or spoiled.has(at)) { curve.write_off_inheritance(at) }
  }

  curve.check_range()
}

fn connected_to(curve: Quadratic, conditionals: [Conditional]) -> Set<Size> {
  proved require all_fit(conditionals, curve.size())

  Ties(curve).connected_to(conditionals.map(conditional => conditional.at))
}

// Whether the error in its mean may matter next to its standard deviation.
fn Conditional.is_swamped(self) -> Bool {
  @information.swamp_limit() > @precision.rounded().abs().sqrt()
}

// Returns the variables that have a slope: no precision, but still a pull to one side. Dividing two
// curves of the same width leaves one.
pub fn slopes(conditionals: [Conditional]) -> List<Size> {
  conditionals.filter_map(conditional => {
    if conditional.strength == :flat and not conditional.information.is_zero() {
      conditional.at
    } else {
      none
    }
  })
}

// Returns a variable that's kept, and would lose its tie to a slope. `whole` has the ties that
// there were before the others were eliminated, which left these conditionals and `rest`.
pub fn loses_slope(
  whole: Ties,
  conditionals: [Conditional],
  rest: Quadratic,
  kept: [Size],
) -> Size? {
  proved require rest.size() == whole.size(), every at in kept { at < whole.size() }
  proved require all_fit(conditionals, whole.size())

  claim if succeeds and result is some(at) { at < whole.size() }
  claim if fails { fails :lost_to_rounding | :out_of_range }

  // The integral along a slope is infinite. That's a harmless constant, unless it's connected to a
  // variable that's kept, whose mean would then depend on the order of elimination.
  for at in whole.connected_to(slopes(conditionals)) {
    if kept.has(at) { return at }
  }

  // So would the mean of one that's only tied to a slope through variables that are eliminated.
  // Finding the slopes is slow, so it's only done if a division went in and some tie has been cut.
  if not rest.has_divided or Ties(rest).count_groups(kept) == whole.count_groups(kept) {
    return none
  }

  // An improper belief has no means either way.
  later = eliminate(rest, kept) catch NegativePrecision(_) { return none }
  sloped = slopes(later.conditionals)
  (before, after) = (whole.connected_to(sloped), Ties(rest).connected_to(sloped))
  kept.first_where(at => before.has(at) and not after.has(at))
}

// How far a variable's precision stands above rounding error. This doesn't depend on its units.
pub fn clarity(curve: Quadratic, at: Size) -> F64 {
  proved require at < curve.size()

  diagonal = curve.precision(at, at)
  diagonal.rounded() / max(curve.faint_limit(at), diagonal.error() / max_pivot_error)
}

pub fn eliminate_one(edit curve: Quadratic, at: Size, links: [Term]) -> Conditional {
  proved require at < curve.size(), are_within(links, curve.size()), are_rising(links)

  claim curve.is_like(old curve)
  claim if succeeds {
    result.at == at and have_same_variables(result.shares, links)
  }

  claim if succeeds and result.strength == :faint { not result.precision.is_zero() }
  claim if fails Problem(problem) { problem is :lost_to_rounding }

  pivot = curve.precision(at, at)
  strength: Strength = if pivot.is_zero() {
    :flat
  } else if clarity(curve, at) > 1.0 {
    :firm
  } else {
    :faint
  }

  if strength != :firm and is_negative(curve, at, links) { fail NegativePrecision {} }

  // Dividing by a faint pivot would only magnify rounding error, so it changes no values.
  variance = if strength == :firm { pivot.inverse() } else { zero }
  shares = each_times(links, variance)
  curve.pass_on_bounds(at, shares)
  if strength == :firm {
    check_drift(curve, shares, links)
    curve.pass_on_roots(at, shares)
  }

  // An error in the precision moves the mean, as if it were this much error in the information.
  pull = curve.information(at)
  mean = pull.rounded() * variance.rounded()
  information = pull.with_bulk(max(pull.bulk, curve.scale(at) * mean.abs()))

  curve.unlink(at)
  curve.subtract_product(shares, links, information)

  Conditional {
    at,
    strength,
    shares,
    precision: pivot,
    variance,
    information,
    faint_limit: curve.faint_limit(at),
  }
}

// Whether a variable that isn't firm shows some direction to have negative precision. Either its
// own is negative, or it has a link that the two precisions don't allow. A linked variable can't
// wait for its own turn, since this conditional could change its precision.
fn is_negative(curve: Quadratic, at: Size, links: [Term]) -> Bool {
  proved require at < curve.size(), are_within(links, curve.size())

  is_below_zero(curve, at)
    or links.any(link => is_below_zero(curve, link.at) or is_too_strong(curve, at, link))
}

fn is_below_zero(curve: Quadratic, at: Size) -> Bool {
  proved require at < curve.size()

  curve.precision(at, at).rounded() < -leeway(curve, at)
}

// Whether a link is more than the precisions at its ends allow. Dividing parallel relations by
// their marginal leaves the caller's rounding in links whose precisions have cancelled.
fn is_too_strong(curve: Quadratic, at: Size, link: Term) -> Bool {
  proved require at < curve.size(), link.at < curve.size()

  if link.weight.is_only_rounding() { return false }
  least = link.weight.rounded().abs() - link.weight.error()
  if least > reach(curve, at) * reach(curve, link.at) { return true }

  [at, link.at].any(end => curve.precision(end, end).is_zero())
    and not [at, link.at].any(end => curve.floor(end).is_parallel)
}

// The most that rounding could have moved a precision, or well over what it really has.
fn leeway(curve: Quadratic, at: Size) -> F64 {
  proved require at < curve.size()

  max(curve.faint_limit(at), 10.0 * curve.precision(at, at).error())
}

// The square root of the most precision that a variable could have, allowing for rounding.
pub fn reach(curve: Quadratic, at: Size) -> F64 {
  proved require at < curve.size()

  (curve.precision(at, at).rounded().abs() + leeway(curve, at)).sqrt()
}

// Fails if a conditional is about to cancel a precision exactly, and the rounded values disagree.
fn check_drift(curve: Quadratic, shares: [Term], links: [Term]) {
  proved require shares.size == links.size, are_within(links, curve.size())

  for i, link in links {
    before = curve.precision(link.at, link.at)
    after = before.minus(shares[i].weight.times(link.weight))
    allowed = max_drift * before.rounded().abs() + curve.faint_limit(link.at)
    if after.is_zero() and after.rounded().abs() > allowed { fail Problem.lost_to_rounding }
  }
}
