// The bookkeeping of a curve's rounding errors. ROUNDING.md says how the ways of following them fit
// together.

part of quadratic

// Arithmetic is good to about this share of its operands.
const roundoff = 1e-32

// The real rounding error is at most about this share of what's too faint to count.
pub const error_share = 1.0 / five_digits

// Evidence that's just too faint to count can leave a link with this share of its bulk.
const faint_link = 10.0 * resolution

// The size that a variable's rounding errors are in proportion to.
pub fn Quadratic.scale(self, i: Size) -> F64 {
  proved require i < @size()

  @rows[i].bounds.scale()
}

// The most precision that rounding could have given to a variable, or taken from it. Up to this
// much is too faint to count.
pub fn Quadratic.faint_limit(self, i: Size) -> F64 {
  proved require i < @size()

  bounds = @rows[i].bounds
  ours = (if @has_divided { bounds.whole_scale() } else { bounds.scale() }) * resolution

  // What the caller's rounding leaves is usually less than that, but a division can leave more.
  diagonal = @precision(i, i)
  if diagonal.is_only_rounding() { max(ours, diagonal.rounded().abs() / error_share) } else { ours }
}

// About the most that rounding can really have moved an entry.
pub fn Quadratic.link_error(self, i: Size, j: Size) -> F64 {
  proved require i < @size(), j < @size()

  error_share * @faint_limit(i).sqrt() * @faint_limit(j).sqrt()
}

// Whether rounding error may outweigh both an entry and the precision of one of its variables.
pub fn Quadratic.is_lost(self, i: Size, j: Size) -> Bool {
  proved require i < @size(), j < @size()

  entry = @precision(i, j)
  not entry.is_zero()
    and entry.rounded().abs() < @faint_limit(i).sqrt() * @faint_limit(j).sqrt()
    and [i, j].any(at => @precision(at, at).rounded().abs() < @faint_limit(at))
}

// Whether rounding has reached an entry's fifth digit, by an amount that also matters next to the
// least that its variables' precisions can be.
pub fn Quadratic.has_drifted(self, i: Size, j: Size) -> Bool {
  proved require i < @size(), j < @size()

  diagonals = [@precision(i, i), @precision(j, j)]
  roots = diagonals.map(entry => max(entry.rounded().abs() - entry.error(), 0.0).sqrt())
  @precision(i, j).blanked_if_zero().has_drifted(roots[0] * roots[1])
}

// The share of its peak that a variable's precision still has. An exact zero has lost no digits.
pub fn Quadratic.freshness(self, at: Size) -> F64 {
  proved require at < @size()

  diagonal = @precision(at, at)
  if diagonal.is_zero() { return 1.0 }
  @rows[at].bounds.share_of_peak(diagonal.rounded().abs())
}

fn Quadratic.settled(take self) -> Quadratic {
  claim result.is_like(old self)

  var curve = self
  for at in 0..curve.size() { curve.settle(at) }
  curve
}

// Brings a variable's bounds up to date. If its precision and its links are all exactly zero, they
// have no rounding error left in them.
fn Quadratic.settle(edit self, at: Size) {
  proved require at < @size()

  claim @is_like(old self)

  diagonal = @precision(at, at).blanked_if_zero()
  @rows[at].precision[at] = diagonal
  if diagonal.is_zero() and @links(at).all(link => link.weight.is_zero()) {
    @blank_zeros(at)
    edit row = @rows[at]
    (row.bounds, row.roots) = (zero_bounds, no_roots)
  } else {
    @rows[at].bounds.cover(diagonal)
  }
}

// Drops all rounding error from a variable's exact zeros.
pub fn Quadratic.blank_zeros(edit self, at: Size) {
  proved require at < @size()

  claim @is_like(old self)

  for other in 0..@size() {
    if @precision(at, other).is_zero() { @set_precision(at, other, zero) }
  }

  @rows[at].information = @rows[at].information.blanked_if_zero()
}

fn Quadratic.legacy(self, at: Size) -> Legacy {
  proved require at < @size()

  @rows[at].bounds.legacy(@rows[at].information.bulk)
}

// Records that the rounding errors of `at` are being passed on to other variables, in these shares.
pub fn Quadratic.pass_on_bounds(edit self, at: Size, shares: [Term]) {
  proved require at < @size(), are_within(shares, @size())

  claim @is_like(old self)

  legacy = @legacy(at)
  for share in shares {
    @rows[share.at].bounds.inherit(legacy, share.weight.rounded())
  }
}

// Gives a variable this share of the errors that `substitute` returned.
pub fn Quadratic.inherit(edit self, at: Size, legacy: Legacy, share: F64) {
  proved require at < @size()

  claim @is_like(old self)

  edit row = @rows[at]
  row.bounds.inherit(legacy, share)
  bulk = max(row.information.bulk, share.abs() * legacy.bulk)
  row.information = row.information.with_bulk(bulk).blanked_if_fresh_zero()
  @settle(at)
}

// Records the error that came from inverting `source`. An error in that matrix is multiplied by
// this one on both sides, so it can be far larger than this one's own.
pub fn Quadratic.inherit_from_inverse(edit self, source: Quadratic) {
  proved require source.size() == @size()

  claim @is_like(old self)

  for at in 0..@size() {
    var error = 0.0
    for other in 0..@size() {
      weight = @precision(at, other).rounded()
      error = max(error, weight * source.precision(other, other).rounded() * roundoff * weight)
    }

    @distrust_precision(at, error)
  }
}

fn Quadratic.pass_on_bulks(edit self, links: [Term], shares: [Term]) {
  proved require are_within(links, @size()), are_within(shares, @size())

  claim @is_like(old self)

  for link in links {
    if link.weight.rounded().abs() < faint_link * link.weight.bulk { @pass_on_bulk(link, shares) }
  }
}

// A product's bulk is just its size, so the products of a link that has all but cancelled would
// pass for real links. Carrying every bulk along would be slow, and would compound on a track.
fn Quadratic.pass_on_bulk(edit self, link: Term, shares: [Term]) {
  proved require link.at < @size(), are_within(shares, @size())

  claim @is_like(old self)

  for share in shares {
    entry = @precision(link.at, share.at)
    bulk = max(entry.bulk, link.weight.bulk * share.weight.rounded().abs())

    // An exact zero has no error, and so keeps no bulk.
    @set_precision(link.at, share.at, entry.with_bulk(bulk).blanked_if_fresh_zero())
  }
}

// Pooling keeps the larger of two errors. But two faded curves may be parts of the same one, as
// when a message is damped, and then its error would seem to shrink at every round. So theirs are
// added, up to what they were before they faded.
fn Quadratic.add_errors(edit self, other: Quadratic, places: [Size]) {
  proved require places.size == other.size(), every at in places { at < @size() }

  claim @is_like(old self)

  total = max(@portion + other.portion, 1.0)
  for i, row in other.rows {
    for j, amount in row.precision {
      entry = @precision(places[i], places[j])
      bulk = added_error(entry.bulk, amount.bulk, total)
      @set_precision(places[i], places[j], entry.with_bulk(bulk))
    }

    edit target = @rows[places[i]]
    bulk = added_error(target.information.bulk, row.information.bulk, total)
    target.information = target.information.with_bulk(bulk)
    target.bounds = target.bounds.combined(row.bounds, (a, b) => added_error(a, b, total))
  }
}

fn added_error(own: F64, other: F64, total: F64) -> F64 { max(own, own / total + other / total) }

// Records that a variable's precision may be off by `error`.
pub fn Quadratic.distrust_precision(edit self, at: Size, error: F64) {
  proved require at < @size()

  claim @is_like(old self)

  @rows[at].bounds.distrust(error)
}

// Records that a faint conditional should have taken up to this much of a variable's precision.
// That isn't rounding, so the measured error has to be told.
pub fn Quadratic.distrust_untaken(edit self, at: Size, most: F64) {
  proved require at < @size()

  claim @is_like(old self)

  @distrust_precision(at, most)
  edit diagonal = @rows[at].precision[at]
  diagonal = diagonal.off_by(-most)
}

pub fn Quadratic.distrust_information(edit self, at: Size, error: F64) {
  proved require at < @size()

  claim @is_like(old self)

  @rows[at].information = @rows[at].information.with_error(error)
}

// Records the error from a term that was put in place of a variable with this precision.
fn Quadratic.distrust_weight(edit self, term: Term, precision: F64) {
  proved require term.at < @size()

  claim @is_like(old self)

  size = term.weight.rounded().abs()
  @rows[term.at].bounds.raise_peak(size * precision * size)

  // A weight that's left of a cancellation has lost digits, and so have its products. Once that's
  // about half of them, a repair can't write the error off, so it counts as if nothing had
  // cancelled.
  bulk = term.weight.bulk
  if bulk > 10.0 * size {
    partner = if bulk > 1e14 * size { bulk } else { size }
    @distrust_precision(term.at, roundoff * bulk * precision * partner)
    @distrust_roots(term.at, roundoff * bulk * precision.sqrt())
  }
}

pub fn Quadratic.has_inherited_much(self) -> Bool {
  @rows.any(row => row.bounds.has_inherited_much())
}

// A repair writes off what a flat variable has inherited, and trusts its links. So where that
// outweighs all of a variable's precision, this makes it the variable's own.
pub fn Quadratic.own_swamping_errors(edit self) {
  claim @is_like(old self)

  for at in 0..@size() {
    if @is_lost(at, at) { @rows[at].bounds.raise_peak(@scale(at)) }
  }
}

// Records that a repair has shown what a variable inherited to be harmless.
pub fn Quadratic.write_off_inheritance(edit self, at: Size) {
  proved require at < @size()

  claim @is_like(old self)

  edit row = @rows[at]
  share = row.bounds.write_off()
  row.information = row.information.with_bulk(row.information.bulk * share)
}

// Records one of the relations that the precision is made of.
pub fn Quadratic.add_to_roots(edit self, weights: [Number], variance: Number, seed: u64) {
  proved require weights.size == @size()

  claim @is_like(old self)

  var own_seed = stirred(seed, u64.wrap(variance.coins()))
  for weight in weights { own_seed = stirred(own_seed, u64.wrap(weight.coins())) }
  for at, weight in weights {
    @rows[at].roots.add_relation(weight, variance.rounded(), own_seed)
  }

  @relations += 1.0
  @net_relations += 1.0
}

// Gives other weights in the roots to the relations among the variables from `first` on, which
// share none with the rest. The same noise would otherwise have the same weights at each step of a
// track, and its roots could cancel.
pub fn Quadratic.reweigh_roots(edit self, first: Size) {
  claim @is_like(old self)

  coins = stirred(@relations.bits(), 0)
  for at in first..@size() { @rows[at].roots.flip(coins) }
}

// Eliminates a firm variable from the roots of the others. The error in a share leaves a little of
// its own root behind in each. That's usually under a tenth of the most that it could be.
pub fn Quadratic.pass_on_roots(edit self, at: Size, shares: [Term]) {
  proved require at < @size(), are_within(shares, @size())

  claim @is_like(old self)

  (roots, pivot) = (copy @rows[at].roots, @precision(at, at).rounded())
  root = max(roots.size(), pivot.sqrt())
  for share in shares {
    @rows[share.at].roots.add_multiple(share.weight.negated(), roots)
    error = max(0.1 * @link_error(at, share.at) / pivot, share.weight.error()) * root
    in_sways = max(@rows[at].bounds.share_in_sways(), @rows[share.at].bounds.share_in_sways())
    @distrust_roots(share.at, error, in_sways)
  }
}

pub fn Quadratic.distrust_roots(edit self, at: Size, error: F64, share_in_sways: F64 = 1.0) {
  proved require at < @size()

  claim @is_like(old self)

  seed = stirred(error.bits(), u64.wrap(at))
  @rows[at].roots.distrust(error, seed, share_in_sways)
}

// The least precision that a faint variable can have.
pub fn Quadratic.floor(self, at: Size) -> Floor {
  proved require at < @size()

  // A parallel direction's floor is only about what's left once the divisions have cancelled.
  floor = @floor_from(at, max(@net_relations.abs(), 1.0))
  if floor.is_parallel { floor } else { @floor_from(at, @relations) }
}

fn Quadratic.floor_from(self, at: Size, relations: F64) -> Floor {
  proved require at < @size()

  // Adding up the roots has left some error too.
  var roots = copy @rows[at].roots
  error = roundoff * @scale(at).sqrt() * relations.sqrt()
  roots.distrust(error, 0, @rows[at].bounds.share_in_sways())
  roots.floor(relations)
}
