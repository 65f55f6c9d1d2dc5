// Integrates variables out of a curve, one at a time. This is an LDL' factorization that takes the
// best-known variable first, so that the directions with no precision are left until last.

import ../arithmetic/number { Number, zero }
import ../arithmetic/terms { Term, are_rising, are_within, have_same_variables }
import ../problem { Problem }
import ./quadratic { Quadratic, error_share }
import ./roots { max_directions }
import ./ties { Ties }

// Where an exact zero comes out as more than this share of what cancelled, the other values can't
// be trusted either.
const max_drift = 1e-6

// A precision is faint if its measured error is this share of it, since it may then hide one that's
// far smaller. Any less, and the error can be left to show in the answers.
const max_pivot_error = 0.99

// How well a variable is known, once the variables that remain are fixed. A faint precision isn't
// zero, but it's no larger than rounding error.
pub type Strength = firm | faint | flat

// What was known of the variable `at` when it was eliminated: x[at] plus the sum of `shares` has
// this precision and variance, and a mean of information * variance. Only a firm conditional's
// variance has a value.
pub data Conditional {
  at: Size,
  strength: Strength,
  shares: List<Term>,
  precision: Number,
  variance: Number,
  information: Number,
  faint_limit: F64,

  // Only a faint conditional has these. Its variable has a standard deviation of at most `spread`,
  // and a mean that's at most `distance` times that from zero.
  couplings: List<F64> = [],
  is_parallel: Bool = false,
  loose_links: List<LooseLink> = [],
  spread: F64 = F64.infinity(),
  distance: F64 = F64.infinity(),
}

// A link to a faint conditional that may be real, and the most that it can be.
pub data LooseLink { at: Size, size: F64 }

// Whether a conditional could have come from a curve with this many variables.
pub spec fn Conditional.fits(self, size: Int) -> Bool {
  @at < size
    and are_within(@shares, size)
    and are_rising(@shares)
    and (@strength != :faint or @couplings.size == size)
    and @loose_links.all(link => link.at < size)
}

pub spec fn all_fit(conditionals: [Conditional], size: Int) -> Bool {
  every conditional in conditionals { conditional.fits(size) }
}

// The curve rises without limit in some direction, so it has no integral.
pub data NegativePrecision {}

// Returns the conditionals, and what the curve says about the variables that weren't chosen.
pub fn eliminate(curve: Quadratic, take chosen: List<Size>) -> (List<Conditional>, Quadratic) {
  proved require every at in chosen { at < curve.size() }

  claim if succeeds {
    result.0.size == (old chosen).size and result.1.is_like(curve)
  }

  claim if succeeds { all_fit(result.0, curve.size()) }

  claim if fails Problem(problem) { problem is :lost_to_rounding | :out_of_range }

  is_final = chosen.size == curve.size()
  var rest = copy curve, waiting = chosen, conditionals = List<Conditional>()
  while waiting.find_max_by(at => clarity(rest, at)) is some(best) {
    at = waiting.remove(best)

    // The error in a zero is only worth carrying through a firm conditional, to variables that are
    // kept.
    if is_final or not (clarity(rest, at) > 1.0) { rest.blank_zeros(at) }
    links = rest.links(at)
    var conditional = eliminate_one(edit rest, at, links)
    if conditional.strength == :faint {
      conditional.couplings = couplings(curve, conditionals, at)
      conditional.is_parallel = rest.floor(at).is_parallel
      if conditional.is_parallel { conditional.raise_couplings(conditionals) }
      conditional.loose_links = loose_links(rest, conditional, links)

      // If a link is only the caller's rounding, the answer isn't the one for their decimals, whose
      // zeros would wipe out real evidence. It's as if the variable had been fixed at zero.
      if conditional.loose_links.size == links.size {
        conditional.follow_in_residues(edit rest, links)
      }

      // A variable that really leans on this one would be left far too sure of itself.
      if links.any(link => leans(rest, link, conditional)) { fail Problem.lost_to_rounding }

      distrust_linked(edit rest, conditional, links)
    }

    conditionals.push(conditional)
  }

  bound_faint_conditionals(edit conditionals, curve, rest)
  for conditional in conditionals { distrust_loose_links(edit rest, conditional) }
  rest.check_range()
  (conditionals, rest)
}

pub fn eliminate_all(curve: Quadratic) -> List<Conditional> {
  eliminate(curve, List.filled_by(curve.size(), at => Size(at))).0
}

// Removes the rounding error from the directions that have no precision. Each step of a tracker can
// multiply that error, so over a long run it would grow as large as real evidence.
//
// The entries among the flat variables are just what eliminating the others took away from them, so
// this works them out again from those conditionals.
pub fn repair(edit curve: Quadratic) {
  claim curve.is_like(old curve)
  claim if fails Problem(problem) { problem is :lost_to_rounding | :out_of_range }

  conditionals = eliminate_all(curve)

  // A faint conditional has no values to work from, so all that's connected to one is left alone.
  faint = conditionals.filter(item => item.strength == :faint)
  doubtful = connected_to(curve, faint)
  rebuilt = conditionals.filter(item => item.strength == :flat and not doubtful.has(item.at))
  flat = Set.of(rebuilt.map(item => item.at))
  for item in rebuilt { curve.reset_among(item.at, flat, item.information) }

  for conditional in conditionals {
    shares = conditional.shares.filter(share => flat.has(share.at))
    links = each_times(shares, conditional.precision.negated())
    curve.subtract_product(shares, links, conditional.information.negated())
  }

  // The error in a zero would tilt a direction that isn't firm, and a track may magnify that.
  infirm = conditionals.filter(item => item.strength != :firm)
  for at in connected_to(curve, infirm) { curve.blank_zeros(at) }

  // The bounds have to keep up with the error that a track magnifies in a faint direction.
  for item in faint { curve.distrust_precision(item.at, item.precision.error()) }

  // Inherited error is a worst case, which a long track would compound until nothing seemed firm.
  // Away from faint directions and swamped means, this elimination has just shown it to be
  // harmless. An error that's small next to a large mean isn't, as it can swamp a difference later.
  spoiled = connected_to(curve, conditionals.filter(item => item.is_swamped()))
  for at in 0..curve.size() {
    if not (doubtful.has(at) or spoiled.has(at)) { curve.write_off_inheritance(at) }
  }

  curve.check_range()
}

fn connected_to(curve: Quadratic, conditionals: [Conditional]) -> Set<Size> {
  proved require all_fit(conditionals, curve.size())

  Ties(curve).connected_to(conditionals.map(conditional => conditional.at))
}

// Whether the error in its mean may matter next to its standard deviation.
fn Conditional.is_swamped(self) -> Bool {
  @information.swamp_limit() > @precision.rounded().abs().sqrt()
}

// Returns the variables that have a slope: no precision, but still a pull to one side. Dividing two
// curves of the same width leaves one.
pub fn slopes(conditionals: [Conditional]) -> List<Size> {
  conditionals.filter_map(conditional => {
    if conditional.strength == :flat and not conditional.information.is_zero() {
      conditional.at
    } else {
      none
    }
  })
}

// Returns a variable that's kept, and would lose its tie to a slope. `whole` has the ties that
// there were before the others were eliminated, which left these conditionals and `rest`.
pub fn loses_slope(
  whole: Ties,
  conditionals: [Conditional],
  rest: Quadratic,
  kept: [Size],
) -> Size? {
  proved require rest.size() == whole.size(), every at in kept { at < whole.size() }
  proved require all_fit(conditionals, whole.size())

  claim if succeeds and result is some(at) { at < whole.size() }
  claim if fails { fails :lost_to_rounding | :out_of_range }

  // The integral along a slope is infinite. That's a harmless constant, unless it's connected to a
  // variable that's kept, whose mean would then depend on the order of elimination.
  for at in whole.connected_to(slopes(conditionals)) {
    if kept.has(at) { return at }
  }

  // So would the mean of one that's only tied to a slope through variables that are eliminated.
  // Finding the slopes is slow, so it's only done if a division went in and some tie has been cut.
  if not rest.has_divided or Ties(rest).count_groups(kept) == whole.count_groups(kept) {
    return none
  }

  // An improper belief has no means either way.
  (later, _) = eliminate(rest, kept) catch NegativePrecision(_) { return none }
  sloped = slopes(later)
  (before, after) = (whole.connected_to(sloped), Ties(rest).connected_to(sloped))
  kept.first_where(at => before.has(at) and not after.has(at))
}

// How far a variable's precision stands above rounding error. This doesn't depend on its units.
pub fn clarity(curve: Quadratic, at: Size) -> F64 {
  proved require at < curve.size()

  diagonal = curve.precision(at, at)
  diagonal.rounded() / max(curve.faint_limit(at), diagonal.error() / max_pivot_error)
}

// Returns about how far each variable would move with `at`, if nothing in these conditionals had
// cancelled.
fn couplings(curve: Quadratic, conditionals: [Conditional], at: Size) -> List<F64> {
  proved require at < curve.size(), all_fit(conditionals, curve.size())

  claim result.size == curve.size()

  var bulks = List.filled_by(curve.size(), other => curve.precision(at, other).bulk)
  for conditional in conditionals {
    passed_on =
      conditional.precision.rounded().abs() / curve.scale(conditional.at) * bulks[conditional.at]
    for share in conditional.shares {
      bulks[share.at] = max(bulks[share.at], share.weight.rounded().abs() * passed_on)
    }
  }

  List.filled_by(curve.size(), other => bulks[other] / curve.scale(other))
}

// Raises each coupling to how far its variable really moves with this one, through any links.
fn Conditional.raise_couplings(edit self, earlier: [Conditional]) {
  proved require @at < @couplings.size, all_fit(earlier, @couplings.size)

  claim @couplings.size == (old self).couplings.size

  var moves = List.filled(@couplings.size, 0.0)
  moves[@at] = 1.0
  for conditional in reverse earlier {
    moves[conditional.at] =
      -conditional.shares.sum(share => share.weight.rounded() * moves[share.at])
    @couplings[conditional.at] = max(@couplings[conditional.at], moves[conditional.at].abs())
  }
}

// Whether a firm variable has a real link to a faint one.
fn leans(curve: Quadratic, link: Term, conditional: Conditional) -> Bool {
  proved require link.at < curve.size() == conditional.couplings.size

  coupled = conditional.couplings[link.at] * curve.precision(link.at, link.at).rounded()
  limit = conditional.faint_limit.sqrt() * curve.faint_limit(link.at).sqrt()
  clarity(curve, link.at) > 1.0
    and conditional.judge(link.weight, coupled, limit, error_share * limit) is :real(_)
}

pub fn eliminate_one(edit curve: Quadratic, at: Size, links: [Term]) -> Conditional {
  proved require at < curve.size(), are_within(links, curve.size()), are_rising(links)

  claim curve.is_like(old curve)
  claim if succeeds {
    result.at == at and have_same_variables(result.shares, links) and result.loose_links.is_empty()
  }

  claim if succeeds and result.strength == :faint { not result.precision.is_zero() }
  claim if fails Problem(problem) { problem is :lost_to_rounding }

  pivot = curve.precision(at, at)
  strength: Strength = if pivot.is_zero() {
    :flat
  } else if clarity(curve, at) > 1.0 {
    :firm
  } else {
    :faint
  }

  if strength != :firm and is_negative(curve, at, links) { fail NegativePrecision {} }

  // Dividing by a faint pivot would only magnify rounding error, so it changes no values.
  variance = if strength == :firm { pivot.inverse() } else { zero }
  shares = each_times(links, variance)
  curve.pass_on_bounds(at, shares)
  if strength == :firm {
    check_drift(curve, shares, links)
    curve.pass_on_roots(at, shares)
  }

  // An error in the precision moves the mean, as if it were this much error in the information.
  pull = curve.information(at)
  mean = pull.rounded() * variance.rounded()
  information = pull.with_bulk(max(pull.bulk, curve.scale(at) * mean.abs()))

  curve.unlink(at)
  curve.subtract_product(shares, links, information)

  Conditional {
    at,
    strength,
    shares,
    precision: pivot,
    variance,
    information,
    faint_limit: curve.faint_limit(at),
  }
}

// Eliminates a faint variable in the residues alone, so that they stay those of the exact answer.
fn Conditional.follow_in_residues(edit self, edit curve: Quadratic, links: [Term]) {
  proved require @fits(curve.size()), are_within(links, curve.size()), are_rising(links)
  proved require not @precision.is_zero()

  claim curve.is_like(old curve) and @fits(curve.size())

  @shares = each_times(links, @precision.inverse().without_value())
  curve.subtract_product(@shares, links, @information)
}

// A faint conditional takes nothing away from the variables that it's linked to, so what it should
// have taken is left there as error. The rest of that has to wait until its spread is known.
fn distrust_linked(edit curve: Quadratic, conditional: Conditional, links: [Term]) {
  proved require are_within(links, curve.size())

  claim curve.is_like(old curve)

  for link in links {
    // If the conditional is pulled, it could be any amount of information.
    pull =
      conditional.lost_pull() * (curve.faint_limit(link.at).sqrt() / conditional.faint_limit.sqrt())
    curve.distrust_information(link.at, if conditional.is_pulled() { F64.infinity() } else { pull })

    // For another faint variable, it could be all the precision that it has.
    if clarity(curve, link.at).abs() <= 1.0 {
      curve.distrust_untaken(link.at, curve.precision(link.at, link.at).rounded().abs())
    }
  }
}

fn loose_links(curve: Quadratic, conditional: Conditional, links: [Term]) -> List<LooseLink> {
  proved require conditional.at < curve.size(), conditional.couplings.size == curve.size()
  proved require are_within(links, curve.size())

  claim result.all(link => link.at < curve.size())

  var loose = List<LooseLink>()
  for link in links {
    coupled = conditional.couplings[link.at] * curve.precision(link.at, link.at).rounded().abs()
    error = max(curve.link_error(conditional.at, link.at), link.weight.error())
    match conditional.judge(link.weight, max(coupled, link.weight.bulk), 0.0, error) {
      :ignored => {}
      :doubtful(size) | :real(size) => loose.push(LooseLink { at: link.at, size })
    }
  }

  loose
}

// What a link to a faint direction is, or a load on it. Each F64 is the most that it can be.
pub type Verdict =
  | ignored        // The caller's rounding left it, so the relations count as parallel.
  | doubtful(F64)  // It's what's left of a cancellation, and may hide a real one.
  | real(F64)

// Judges a link or a load. `cancelled` is the size of the terms that were added up to make it,
// `limit` is the size that's too faint to count, and `error` is how far we may have moved it.
pub fn Conditional.judge(self, link: Number, cancelled: F64, limit: F64, error: F64) -> Verdict {
  // A product of a leftover has lost its bulk. But if the direction's own roots show that it's
  // parallel, its links' sways aren't just error, and they still show that bulk.
  bulk = if @is_parallel { max(cancelled, link.sway.abs()) } else { cancelled }
  if link.is_explained(bulk, if @is_parallel { 0.0 } else { error }) { return :ignored }

  // Parallel relations have no precision at all in this direction, so no real link is harmless.
  is_unbounded = @is_parallel and link.is_real(bulk, error)

  // Sharp evidence can bury what the caller's rounding left under an error of our own.
  is_buried = @is_parallel and link.is_buried(bulk, error)
  if is_buried and not is_unbounded { return :ignored }

  most = if is_unbounded { F64.infinity() } else { link.rounded().abs() + error }
  if is_buried or link.is_leftover(bulk, limit) { :doubtful(most) } else { :real(most) }
}

// Works out the spread and the distance of each faint conditional, where they can be known. `rest`
// is what the conditionals left of `whole`.
fn bound_faint_conditionals(
  edit conditionals: List<Conditional>,
  whole: Quadratic,
  rest: Quadratic,
) {
  proved require rest.size() == whole.size(), all_fit(conditionals, whole.size())

  claim conditionals.size == (old conditionals).size and all_fit(conditionals, whole.size())

  var done = Set<Size>()
  for first in 0..conditionals.size {
    if conditionals[first].strength != :faint or done.has(conditionals[first].at) { continue }
    connected = Ties(whole).connected_to([conditionals[first].at])
    done.add_all(connected)

    group = conditionals.filter(
      conditional => conditional.strength == :faint and connected.has(conditional.at)
    )
    if group.size > max_directions { continue }

    // Unless a pull is exactly zero, it may be hidden by its error, or have no value at all.
    distance = group
      .filter(conditional => not conditional.information.is_zero())
      .sum(conditional => {
        pull = conditional.information.rounded().abs()
          + 10.0 * error_share * conditional.information.swamp_limit()
        max(pull, F64.smallest_normal()) * conditional.most_spread(group, rest)
      })

    for edit conditional in conditionals {
      if conditional.strength == :faint and connected.has(conditional.at) {
        (conditional.spread, conditional.distance) =
          (conditional.most_spread(group, rest), distance)
      }
    }
  }
}

// Returns the largest standard deviation that a faint conditional's variable can have, if it's one
// of this group of connected faint conditionals.
fn Conditional.most_spread(self, group: [Conditional], rest: Quadratic) -> F64 {
  proved require @at < rest.size(), every conditional in group { conditional.at < rest.size() }

  // Just below the limit, the precision itself still has a digit.
  precision = @precision.rounded()
  error = max(error_share * @faint_limit, @precision.error())
  if group.size == 1 and precision > 10.0 * error { return 1.0 / precision.sqrt() }

  others = group
    .filter(conditional => conditional.at != @at)
    .map(conditional => rest.floor(conditional.at))
  1.0 / rest.floor(@at).least_root(others)
}

// Counts the most that a faint conditional could have taken through each link as error at its other
// end.
fn distrust_loose_links(edit curve: Quadratic, conditional: Conditional) {
  proved require conditional.fits(curve.size())

  claim curve.is_like(old curve)

  for link in conditional.loose_links {
    // It can't have taken more precision than there is.
    own = curve.precision(link.at, link.at).rounded().abs()
    root = min(link.size * conditional.spread, (own + curve.link_error(link.at, link.at)).sqrt())
    curve.distrust_roots(link.at, root)
    curve.distrust_untaken(link.at, min(root * root, own))

    // The distance comes from the spread, so it doesn't hold for a link that nothing bounds.
    pull = if link.size.is_finite() { root * conditional.distance } else { F64.infinity() }
    curve.distrust_information(link.at, pull)
  }
}

// Whether a faint conditional may have more information than faint evidence explains. Like a slope,
// it then has a mean so far off that even the slightest link to it matters.
pub fn Conditional.is_pulled(self) -> Bool {
  limit = @faint_limit.sqrt()
  @lost_pull() > limit or @information.swamp_limit() > limit
}

// The information that's dropped with a faint conditional, unless it's only what rounding has left.
pub fn Conditional.lost_pull(self) -> F64 {
  is_leftover = @information.is_leftover(@information.bulk, @information.swamp_limit())
  if is_leftover { 0.0 } else { @information.rounded().abs() }
}

fn each_times(terms: [Term], factor: Number) -> List<Term> {
  claim have_same_variables(result, terms)

  terms.map(term => Term { at: term.at, weight: term.weight.times_with_bulk(factor) })
}

// Whether a variable that isn't firm shows some direction to have negative precision. Either its
// own is negative, or it has a link that the two precisions don't allow. A linked variable can't
// wait for its own turn, since this conditional could change its precision.
fn is_negative(curve: Quadratic, at: Size, links: [Term]) -> Bool {
  proved require at < curve.size(), are_within(links, curve.size())

  is_below_zero(curve, at)
    or links.any(link => is_below_zero(curve, link.at) or is_too_strong(curve, at, link))
}

fn is_below_zero(curve: Quadratic, at: Size) -> Bool {
  proved require at < curve.size()

  curve.precision(at, at).rounded() < -leeway(curve, at)
}

// Whether a link is more than the precisions at its ends allow. Dividing parallel relations by
// their marginal leaves the caller's rounding in links whose precisions have cancelled.
fn is_too_strong(curve: Quadratic, at: Size, link: Term) -> Bool {
  proved require at < curve.size(), link.at < curve.size()

  if link.weight.is_only_rounding() { return false }
  least = link.weight.rounded().abs() - link.weight.error()
  if least > reach(curve, at) * reach(curve, link.at) { return true }

  [at, link.at].any(end => curve.precision(end, end).is_zero())
    and not [at, link.at].any(end => curve.floor(end).is_parallel)
}

// The most that rounding could have moved a precision, or well over what it really has.
fn leeway(curve: Quadratic, at: Size) -> F64 {
  proved require at < curve.size()

  max(curve.faint_limit(at), 10.0 * curve.precision(at, at).error())
}

// The square root of the most precision that a variable could have, allowing for rounding.
pub fn reach(curve: Quadratic, at: Size) -> F64 {
  proved require at < curve.size()

  (curve.precision(at, at).rounded().abs() + leeway(curve, at)).sqrt()
}

// Fails if a conditional is about to cancel a precision exactly, and the rounded values disagree.
fn check_drift(curve: Quadratic, shares: [Term], links: [Term]) {
  proved require shares.size == links.size, are_within(links, curve.size())

  for i, link in links {
    before = curve.precision(link.at, link.at)
    after = before.minus(shares[i].weight.times(link.weight))
    allowed = max_drift * before.rounded().abs() + curve.faint_limit(link.at)
    if after.is_zero() and after.rounded().abs() > allowed { fail Problem.lost_to_rounding }
  }
}
