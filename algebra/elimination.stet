// Integrates variables out of a curve, one at a time. This is an LDL' factorization that takes the
// best-known variable first, so that the directions with no precision are left until last.

import ../arithmetic/terms { each_times }
import ../problem { Problem }
import ./conditional { Conditional, NegativePrecision, all_fit, clarity, eliminate_one }
import ./faint { Direction, Faint, Pending, bound_all, set_aside }
import ./quadratic { Quadratic }
import ./ties { Ties }

// `faint` has those of the variables that were too faint to count, by their numbers. `rest` is what
// the curve says about the variables that weren't chosen.
pub data Elimination { conditionals: List<Conditional>, faint: Map<Size, Faint>, rest: Quadratic }

pub fn eliminate(curve: Quadratic, take chosen: List<Size>) -> Elimination {
  proved require every at in chosen { at < curve.size() }

  claim if succeeds {
    result.conditionals.size == (old chosen).size and result.rest.is_like(curve)
  }

  claim if succeeds { all_fit(result.conditionals, curve.size()) }
  claim if succeeds {
    every _, faint in result.faint { faint.fits(curve.size()) }
  }

  claim if succeeds {
    every item in result.conditionals { item.strength != :faint or result.faint.has(item.at) }
  }

  claim if fails Problem(problem) { problem is :lost_to_rounding | :out_of_range }

  is_final = chosen.size == curve.size()
  var rest = copy curve, waiting = chosen
  var conditionals = List<Conditional>(), pending = List<Pending>()
  while waiting.find_max_by(at => clarity(rest, at)) is some(best) {
    invariant every made in conditionals {
      made.strength != :faint or pending.any(item => item.conditional.at == made.at)
    }

    at = waiting.remove(best)

    // The error in a zero is only worth carrying through a firm variable, to those that are kept.
    if is_final or not (clarity(rest, at) > 1.0) { rest.blank_zeros(at) }
    links = rest.links(at)
    conditional = eliminate_one(edit rest, at, links)
    if conditional.strength == :faint {
      direction = Direction(at, curve, conditionals, rest)
      item = set_aside(edit rest, conditional, links, direction)
      conditionals.push(item.conditional)
      pending.push(item)
    } else {
      conditionals.push(conditional)
    }
  }

  faint = bound_all(pending, curve, edit rest)
  rest.check_range()
  Elimination { conditionals, faint, rest }
}

pub fn eliminate_all(curve: Quadratic) -> Elimination {
  eliminate(curve, List.filled_by(curve.size(), at => Size(at)))
}

// Removes the rounding error from the directions that have no precision. Each step of a tracker can
// multiply that error, so over a long run it would grow as large as real evidence.
//
// The entries among the flat variables are just what eliminating the others took away from them, so
// this works them out again from those conditionals.
pub fn repair(edit curve: Quadratic) {
  claim curve.is_like(old curve)
  claim if fails Problem(problem) { problem is :lost_to_rounding | :out_of_range }

  conditionals = eliminate_all(curve).conditionals

  // A faint conditional has no values to work from, so all that's connected to one is left alone.
  faint = conditionals.filter(item => item.strength == :faint)
  doubtful = connected_to(curve, faint)
  rebuilt = conditionals.filter(item => item.strength == :flat and not doubtful.has(item.at))
  flat = Set.of(rebuilt.map(item => item.at))
  for item in rebuilt { curve.reset_among(item.at, flat, item.information) }

  for conditional in conditionals {
    shares = conditional.shares.filter(share => flat.has(share.at))
    links = each_times(shares, conditional.precision.negated())
    curve.subtract_product(shares, links, conditional.information.negated())
  }

  // The error in a zero would tilt a direction that isn't firm, and a track may magnify that.
  infirm = conditionals.filter(item => item.strength != :firm)
  for at in connected_to(curve, infirm) { curve.blank_zeros(at) }

  // The bounds have to keep up with the error that a track magnifies in a faint direction.
  for item in faint { curve.distrust_precision(item.at, item.precision.error()) }

  // Inherited error is a worst case, which a long track would compound until nothing seemed firm.
  // Away from faint directions and swamped means, this elimination has just shown it to be
  // harmless. An error that's small next to a large mean isn't, as it can swamp a difference later.
  spoiled = connected_to(curve, conditionals.filter(item => item.is_swamped()))
  for at in 0..curve.size() {
    if not (doubtful.has(at) or spoiled.has(at)) { curve.write_off_inheritance(at) }
  }

  curve.check_range()
}

fn connected_to(curve: Quadratic, conditionals: [Conditional]) -> Set<Size> {
  proved require all_fit(conditionals, curve.size())

  Ties(curve).connected_to(conditionals.map(conditional => conditional.at))
}

// Returns the variables that have a slope: no precision, but still a pull to one side. Dividing two
// curves of the same width leaves one.
pub fn slopes(conditionals: [Conditional]) -> List<Size> {
  conditionals.filter_map(conditional => {
    if conditional.strength == :flat and not conditional.information.is_zero() {
      conditional.at
    } else {
      none
    }
  })
}

// Returns a variable that's kept, and would lose its tie to a slope. `whole` has the ties that
// there were before the others were eliminated, which left these conditionals and `rest`.
pub fn loses_slope(
  whole: Ties,
  conditionals: [Conditional],
  rest: Quadratic,
  kept: [Size],
) -> Size? {
  proved require rest.size() == whole.size(), every at in kept { at < whole.size() }
  proved require all_fit(conditionals, whole.size())

  claim if succeeds and result is some(at) { at < whole.size() }
  claim if fails { fails :lost_to_rounding | :out_of_range }

  // The integral along a slope is infinite. That's a harmless constant, unless it's connected to a
  // variable that's kept, whose mean would then depend on the order of elimination.
  for at in whole.connected_to(slopes(conditionals)) {
    if kept.has(at) { return at }
  }

  // So would the mean of one that's only tied to a slope through variables that are eliminated.
  // Finding the slopes is slow, so it's only done if a division went in and some tie has been cut.
  if not rest.has_divided or Ties(rest).count_groups(kept) == whole.count_groups(kept) {
    return none
  }

  // An improper belief has no means either way.
  later = eliminate(rest, kept) catch NegativePrecision(_) { return none }
  sloped = slopes(later.conditionals)
  (before, after) = (whole.connected_to(sloped), Ties(rest).connected_to(sloped))
  kept.first_where(at => before.has(at) and not after.has(at))
}
