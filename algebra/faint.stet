// Works out what may rest on a variable whose precision is too faint to count.
//
// Dividing by that precision would only magnify rounding error, so eliminating the variable changes
// no values. What it should have changed is dealt with in three stages, each with its own type:
//
// 1. As it's eliminated, `set_aside` judges its links along its `Direction`, and gives a `Pending`.
// 2. Connected faint variables can take up each other's evidence. So only once all have gone can
//    `bound_all` say how far each may range, and give a `Faint`.
// 3. When a sum is read, `Faint.unsettles` judges its load.

import ../arithmetic/number { Number }
import ../arithmetic/terms { Term, are_rising, are_within, each_times }
import ../problem { Problem }
import ./conditional { Conditional, all_fit, clarity }
import ./quadratic { Quadratic, error_share }
import ./roots { max_directions }
import ./ties { Ties }

// What a faint conditional could add to a sum is ignored up to these shares of its standard
// deviation, which leave five digits in its variance and in its mean.
const max_added_spread = 3e-3
const max_shift = 1e-5

// The way in which the variables move when a faint one does. couplings[i] is about how far variable
// i would, if nothing had cancelled. `is_parallel` says that it only has any precision because the
// caller's numbers were rounded.
pub type Direction { couplings: List<F64>, is_parallel: Bool }

// A link that may be real, and the most that it can be.
type LooseLink { at: Size, size: F64 }

pub type Pending {
  pub readonly conditional: Conditional,
  direction: Direction,
  loose_links: List<LooseLink>,
}

// The variable has a standard deviation of at most `spread`, and a mean that's at most `distance`
// times that from zero.
type Extent { spread: F64, distance: F64 }

const unknown_extent = Extent { spread: F64.infinity(), distance: F64.infinity() }

pub type Faint { direction: Direction, extent: Extent }

// These say whether each could have come from a curve with this many variables.
pub spec fn Direction.fits(self, size: Int) -> Bool { @couplings.size == size }
pub spec fn Faint.fits(self, size: Int) -> Bool { @direction.fits(size) }

pub spec fn Pending.fits(self, size: Int) -> Bool {
  @conditional.fits(size) and @direction.fits(size) and @loose_links.all(link => link.at < size)
}

// Returns the direction of the variable `at`, once the `earlier` ones have left `rest` of `whole`.
pub fn Direction.new(
  at: Size,
  whole: Quadratic,
  earlier: [Conditional],
  rest: Quadratic,
) -> Direction {
  proved require at < whole.size() == rest.size(), all_fit(earlier, whole.size())

  claim result.fits(whole.size())

  is_parallel = rest.floor(at).is_parallel
  var couplings = couplings_of(at, whole, earlier)
  if is_parallel { raise_couplings(edit couplings, at, earlier) }
  Direction { couplings, is_parallel }
}

fn couplings_of(at: Size, whole: Quadratic, earlier: [Conditional]) -> List<F64> {
  proved require at < whole.size(), all_fit(earlier, whole.size())

  claim result.size == whole.size()

  var bulks = List.filled_by(whole.size(), other => whole.precision(at, other).bulk)
  for conditional in earlier {
    precision = conditional.precision.rounded().abs()
    passed_on = precision / whole.scale(conditional.at) * bulks[conditional.at]
    for share in conditional.shares {
      bulks[share.at] = max(bulks[share.at], share.weight.rounded().abs() * passed_on)
    }
  }

  List.filled_by(whole.size(), other => bulks[other] / whole.scale(other))
}

// Raises each coupling to how far its variable really moves with `at`, through any links.
fn raise_couplings(edit couplings: List<F64>, at: Size, earlier: [Conditional]) {
  proved require at < couplings.size, all_fit(earlier, couplings.size)

  claim couplings.size == (old couplings).size

  var moves = List.filled(couplings.size, 0.0)
  moves[at] = 1.0
  for conditional in reverse earlier {
    other = conditional.at
    moves[other] = -conditional.shares.sum(share => share.weight.rounded() * moves[share.at])
    couplings[other] = max(couplings[other], moves[other].abs())
  }
}

// What a link to a faint direction is, or a load on it. Each F64 is the most that it can be.
type Verdict =
  | ignored        // The caller's rounding left it, so the relations count as parallel.
  | doubtful(F64)  // It's what's left of a cancellation, and may hide a real one.
  | real(F64)

// Judges a link or a load. `cancelled` is the size of the terms that were added up to make it,
// `limit` is the size that's too faint to count, and `error` is how far we may have moved it.
//
// It has three callers, which act on the verdict like this:
//
//                      ignored    doubtful                   real
//   `loose_links`      dropped    counts as error            counts as error
//   `leans`            goes on    goes on                    elimination fails
//   `Faint.unsettles`  given      given if it's harmless     withheld
fn Direction.judge(self, link: Number, cancelled: F64, limit: F64, error: F64) -> Verdict {
  // A product of a leftover has lost its bulk. But if the direction's own roots show that it's
  // parallel, its links' sways aren't just error, and they still show that bulk.
  bulk = if @is_parallel { max(cancelled, link.sway.abs()) } else { cancelled }
  if link.is_explained(bulk, if @is_parallel { 0.0 } else { error }) { return :ignored }

  // Parallel relations have no precision at all in this direction, so no real link is harmless.
  is_unbounded = @is_parallel and link.is_real(bulk, error)

  // Sharp evidence can bury what the caller's rounding left under an error of our own.
  is_buried = @is_parallel and link.is_buried(bulk, error)
  if is_buried and not is_unbounded { return :ignored }

  most = if is_unbounded { F64.infinity() } else { link.rounded().abs() + error }
  if is_buried or link.is_leftover(bulk, limit) { :doubtful(most) } else { :real(most) }
}

// Returns the links of the faint variable `at` that aren't ignored.
fn Direction.loose_links(self, curve: Quadratic, at: Size, links: [Term]) -> List<LooseLink> {
  proved require at < curve.size(), @fits(curve.size())
  proved require are_within(links, curve.size())

  claim result.all(link => link.at < curve.size())

  var loose = List<LooseLink>()
  for link in links {
    cancelled = max(@coupled(curve, link.at), link.weight.bulk)
    error = max(curve.link_error(at, link.at), link.weight.error())

    // A limit only tells a doubtful link from a real one, so none is needed.
    match @judge(link.weight, cancelled, 0.0, error) {
      :ignored => {}
      :doubtful(size) | :real(size) => loose.push(LooseLink { at: link.at, size })
    }
  }

  loose
}

// Whether a firm variable has a real link to the faint variable `at`.
//
// This excuses less than the other two do. It leaves out the link's own bulk, and counting that
// would change which calls fail. It leaves out the measured error too, though no answer is known to
// depend on that.
fn Direction.leans(self, curve: Quadratic, at: Size, link: Term) -> Bool {
  proved require at < curve.size(), link.at < curve.size(), @fits(curve.size())

  if not (clarity(curve, link.at) > 1.0) { return false }
  limit = curve.faint_limit(at).sqrt() * curve.faint_limit(link.at).sqrt()
  @judge(link.weight, @coupled(curve, link.at), limit, error_share * limit) is :real(_)
}

// About the size that the link to a variable would have, if nothing had cancelled.
fn Direction.coupled(self, curve: Quadratic, other: Size) -> F64 {
  proved require other < curve.size(), @fits(curve.size())

  @couplings[other] * curve.precision(other, other).rounded().abs()
}

// Finishes the elimination of a faint variable, which had these links.
pub fn set_aside(
  edit curve: Quadratic,
  take conditional: Conditional,
  links: [Term],
  take direction: Direction,
) -> Pending {
  proved require conditional.fits(curve.size()), direction.fits(curve.size())
  proved require are_within(links, curve.size()), are_rising(links)
  proved require not conditional.precision.is_zero()

  claim curve.is_like(old curve)
  claim if succeeds { result.fits(curve.size()) } else { fails :lost_to_rounding }

  var made = conditional
  loose_links = direction.loose_links(curve, made.at, links)

  // If a link is only the caller's rounding, the answer isn't the one for their decimals, whose
  // zeros would wipe out real evidence. It's as if the variable had been fixed at zero.
  if loose_links.size == links.size { follow_in_residues(edit curve, edit made, links) }

  // A variable that really leans on this one would be left far too sure of itself, unless the
  // residues have just shown it to be flat.
  if links.any(link => direction.leans(curve, made.at, link)) { fail Problem.lost_to_rounding }

  distrust_linked(edit curve, made, links)
  Pending { conditional: made, direction, loose_links }
}

// Eliminates a faint variable in the residues alone, so that they stay those of the exact answer.
fn follow_in_residues(edit curve: Quadratic, edit conditional: Conditional, links: [Term]) {
  proved require conditional.fits(curve.size()), are_within(links, curve.size()), are_rising(links)
  proved require not conditional.precision.is_zero()

  claim curve.is_like(old curve) and conditional.fits(curve.size())

  conditional.shares = each_times(links, conditional.precision.inverse().without_value())
  curve.subtract_product(conditional.shares, links, conditional.information)
}

// A faint variable takes nothing away from those that it's linked to, so what it should have taken
// is left there as error. The rest of that has to wait until its spread is known.
fn distrust_linked(edit curve: Quadratic, conditional: Conditional, links: [Term]) {
  proved require are_within(links, curve.size())

  claim curve.is_like(old curve)

  for link in links {
    // If it's pulled, that could be any amount of information.
    share = curve.faint_limit(link.at).sqrt() / conditional.faint_limit.sqrt()
    pull = if is_pulled(conditional) { F64.infinity() } else { lost_pull(conditional) * share }
    curve.distrust_information(link.at, pull)

    // For another faint variable, it could be all the precision that it has.
    if clarity(curve, link.at).abs() <= 1.0 {
      curve.distrust_untaken(link.at, curve.precision(link.at, link.at).rounded().abs())
    }
  }
}

// Returns how far each faint variable may range, by its number, and counts what its loose links
// could have taken as error. `rest` is what the elimination left of `whole`.
pub fn bound_all(pending: [Pending], whole: Quadratic, edit rest: Quadratic) -> Map<Size, Faint> {
  proved require rest.size() == whole.size(), every item in pending { item.fits(whole.size()) }

  claim rest.is_like(old rest) and every _, faint in result { faint.fits(whole.size()) }
  claim every item in pending { result.has(item.conditional.at) }

  // The extents come from the roots, so they're all found before any of those is distrusted.
  extents = known_extents(pending, whole, rest)
  var bounded = Map<Size, Faint>()
  for item in pending {
    extent = extents.get(item.conditional.at) else unknown_extent
    distrust_loose_links(edit rest, item.loose_links, extent)
    bounded[item.conditional.at] = Faint { direction: item.direction, extent }
  }

  bounded
}

// Works out the extents a connected group at a time, unless it has too many directions.
fn known_extents(pending: [Pending], whole: Quadratic, rest: Quadratic) -> Map<Size, Extent> {
  proved require rest.size() == whole.size(), every item in pending { item.fits(whole.size()) }

  var done = Set<Size>(), extents = Map<Size, Extent>()
  conditionals = pending.map(item => item.conditional)
  for first in conditionals {
    if done.has(first.at) { continue }
    connected = Ties(whole).connected_to([first.at])
    done.add_all(connected)

    group = conditionals.filter(member => connected.has(member.at))
    if group.size > max_directions { continue }
    distance = most_distance(group, rest)
    for member in group {
      extents[member.at] = Extent { spread: most_spread(member, group, rest), distance }
    }
  }

  extents
}

// Returns the largest standard deviation that a faint variable can have, if it's one of this group
// of connected ones.
fn most_spread(member: Conditional, group: [Conditional], rest: Quadratic) -> F64 {
  proved require member.at < rest.size(), every other in group { other.at < rest.size() }

  // Just below the limit, the precision itself still has a digit.
  precision = member.precision.rounded()
  error = max(error_share * member.faint_limit, member.precision.error())
  if group.size == 1 and precision > 10.0 * error { return 1.0 / precision.sqrt() }

  others = group.filter(other => other.at != member.at).map(other => rest.floor(other.at))
  1.0 / rest.floor(member.at).least_root(others)
}

// Returns how many of their spreads the means of such a group can be from zero.
fn most_distance(group: [Conditional], rest: Quadratic) -> F64 {
  proved require every member in group { member.at < rest.size() }

  // Unless a pull is exactly zero, it may be hidden by its error, or have no value at all.
  group.filter(member => not member.information.is_zero()).sum(member => {
    information = member.information
    pull = information.rounded().abs() + 10.0 * error_share * information.swamp_limit()
    max(pull, F64.smallest_normal()) * most_spread(member, group, rest)
  })
}

// Counts the most that could have been taken through each link as error at its other end.
fn distrust_loose_links(edit curve: Quadratic, links: [LooseLink], extent: Extent) {
  proved require links.all(link => link.at < curve.size())

  claim curve.is_like(old curve)

  for link in links {
    // It can't have taken more precision than there is.
    own = curve.precision(link.at, link.at).rounded().abs()
    root = min(link.size * extent.spread, (own + curve.link_error(link.at, link.at)).sqrt())
    curve.distrust_roots(link.at, root)
    curve.distrust_untaken(link.at, min(root * root, own))

    // The distance comes from the spread, so it doesn't hold for a link that nothing bounds.
    pull = if link.size.is_finite() { root * extent.distance } else { F64.infinity() }
    curve.distrust_information(link.at, pull)
  }
}

// Whether a sum may rest on this variable, though it only puts a small `load` on its `own`
// conditional. `loads` are those on the firm ones among `all`, and give the sum its `deviation`.
pub fn Faint.unsettles(
  self,
  own: Conditional,
  load: Number,
  all: [Conditional],
  loads: [Number],
  deviation: F64,
) -> Bool {
  proved require @fits(all.size), all_fit(all, all.size), loads.size == all.size

  if is_pulled(own) { return true }

  // `limit` is the load that links which are too faint to count could give.
  var cancelled = load.bulk, limit = 0.0
  for i, earlier in all {
    size = loads[i].rounded().abs()
    link_limit = earlier.faint_limit.sqrt() * own.faint_limit.sqrt()
    cancelled = max(cancelled, size * @direction.couplings[earlier.at])
    limit = max(limit, size * (earlier.variance.rounded() * link_limit))
  }

  // Through those links, its own pull could move the mean this far.
  shift = lost_pull(own) * (limit / own.faint_limit)
  if shift > max_shift * deviation { return true }

  error = max(error_share * limit, load.error())
  most = match @direction.judge(load, cancelled, limit, error) {
    :ignored => return false
    :doubtful(size) => size

    // A step can carry a vague prior's link forward with no cancellation to show for it. So a load
    // that's too faint to count gets the same chance as a doubtful one.
    :real(size) if load.rounded().abs() <= limit => size
    :real(_) => return true
  }

  // If the spread isn't known, this is infinite or NaN.
  added = most * @extent.spread
  not (added <= max_added_spread * deviation and added * @extent.distance <= max_shift * deviation)
}

// Whether a faint variable may have more information than faint evidence explains. Like a slope, it
// then has a mean so far off that even the slightest link to it matters.
fn is_pulled(conditional: Conditional) -> Bool {
  limit = conditional.faint_limit.sqrt()
  lost_pull(conditional) > limit or conditional.information.swamp_limit() > limit
}

// The information that's dropped with a faint variable, unless it's only what rounding has left.
fn lost_pull(conditional: Conditional) -> F64 {
  pull = conditional.information
  if pull.is_leftover(pull.bulk, pull.swamp_limit()) { 0.0 } else { pull.rounded().abs() }
}
