// The exponent of a bell curve, over variables that are numbered from 0.
//
// With a precision matrix P and an information vector h, the curve is exp(h'x - x'Px / 2). So
// multiplying two curves adds their exponents, and dividing subtracts them. This file has that
// algebra, and rounding.stet keeps track of its rounding errors.

part rounding

import ../arithmetic/number { Number, add_multiple, five_digits, zero }
import ../arithmetic/terms { Term, are_rising, are_within, have_same_variables }
import ../arithmetic/wide { least_with_all_digits }
import ../problem { Problem }
import ./bounds { Bounds, Legacy, resolution, zero_bounds }
import ./roots { Floor, Roots, no_roots, stirred }

// `has_divided` says whether a division went into it, here or in any curve that it was pooled with.
// `relations` counts those that are in its roots, and `net_relations` takes off the ones that were
// divided out. `portion` is below 1 if it's only made of curves that were faded, and is then the
// sum of their powers.
pub type Quadratic {
  rows: List<Row>,
  pub readonly has_divided: Bool = false,
  relations: F64 = 0.0,
  net_relations: F64 = 0.0,
  portion: F64 = 1.0,
}
  claim every i, row in @rows { row.precision.size == i + 1 }

// The matrix is symmetric, so each row stops at the diagonal. `roots` go on measuring the precision
// once it's too faint to count.
type Row {
  precision: List<Number>,
  information: Number,
  bounds: Bounds = zero_bounds,
  roots: Roots = no_roots,
}

pub type Pooling = multiply | divide

// Whether two curves have the same variables, and either both or neither have divided.
pub spec fn Quadratic.is_like(self, other: Quadratic) -> Bool {
  @size() == other.size() and @has_divided == other.has_divided
}

pub fn Quadratic.flat(size: Size) -> Quadratic {
  claim result.size() == size

  var flat = Quadratic { rows: [], portion: 0.0 }
  flat.grow_to(size)
  flat
}

// `triangle` has the rows of the precision matrix, each as far as the diagonal.
pub fn Quadratic.of(take triangle: List<List<Number>>, information: [Number]) -> Quadratic {
  proved require information.size == triangle.size
  proved require every i, row in triangle { row.size == i + 1 }

  claim if succeeds { result.size() == information.size and not result.has_divided }
  claim if fails { fails :out_of_range }

  var rows = List<Row>()
  for i, precision in take triangle { rows.push(Row { precision, information: information[i] }) }

  curve = Quadratic { rows }.settled()
  curve.check_range()
  curve
}

// Returns the evidence that the sum of weights[i] * x[i] is `value`, give or take some noise.
// `seed` tells it from the same relation among other variables.
pub fn Quadratic.relation(
  weights: [Number],
  value: Number,
  variance: Number,
  seed: u64,
) -> Quadratic {
  require not variance.is_zero()

  claim if succeeds { result.size() == weights.size and not result.has_divided }
  claim if fails { fails :out_of_range }

  precision = variance.inverse()
  scaled = weights.map(weight => weight.times(precision))
  triangle =
    List.filled_by(weights.size, i => weights[..i + 1].map(other => scaled[i].times(other)))
  var curve = Quadratic.of(triangle, scaled.map(weight => weight.times(value)))
  curve.add_to_roots(weights, variance, seed)
  curve
}

pub fn Quadratic.size(self) -> Size { @rows.size }

pub fn Quadratic.precision(self, i: Size, j: Size) -> Number {
  proved require i < @size(), j < @size()

  @rows[max(i, j)].precision[min(i, j)]
}

inline fn Quadratic.set_precision(edit self, i: Size, j: Size, entry: Number) {
  proved require i < @size(), j < @size()

  claim @is_like(old self)

  @rows[max(i, j)].precision[min(i, j)] = entry
}

pub fn Quadratic.information(self, i: Size) -> Number {
  proved require i < @size()

  @rows[i].information
}

// Whether any variable has a precision of its own, however faint.
pub fn Quadratic.has_precision(self) -> Bool {
  for at in 0..@size() {
    if not @precision(at, at).is_zero() { return true }
  }

  false
}

// Returns the entries of a variable's row that aren't blank, in order, apart from the diagonal. A
// zero that has kept some rounding error is among them, unless `blank_zeros` has dropped that.
pub fn Quadratic.links(self, at: Size) -> List<Term> {
  proved require at < @size()

  claim are_within(result, @size()) and are_rising(result)

  var links = List<Term>()
  for other in 0..@rows.size {
    weight = @precision(at, other)
    if other != at and not weight.is_blank() { links.push(Term { at: other, weight }) }
  }

  links
}

// Sets a variable's links to zero.
pub fn Quadratic.unlink(edit self, at: Size) {
  proved require at < @size()

  claim @is_like(old self)

  @rows[at].precision[..at].fill(zero)
  for later in at + 1..@rows.size { @rows[later].precision[at] = zero }
}

// Sets a variable's information, and zeroes its entries for the variables in `group`.
pub fn Quadratic.reset_among(edit self, at: Size, group: Set<Size>, information: Number) {
  proved require at < @size(), every other in group { other < @size() }

  claim @is_like(old self)

  for other in group { @set_precision(at, other, zero) }
  @rows[at].information = information
}

// Subtracts shares[i] * links[j] from each pair's precision, and shares[i] * information from each
// variable's information. The two lists have the same variables, in rising order.
pub fn Quadratic.subtract_product(edit self, shares: [Term], links: [Term], information: Number) {
  proved require have_same_variables(shares, links), are_within(shares, @size()), are_rising(shares)

  claim @is_like(old self)

  for i, share in shares {
    edit row = @rows[share.at]
    factor = share.weight.negated()
    add_multiple(edit row.precision, factor, links[..i + 1])
    row.precision[share.at] = row.precision[share.at].blanked_if_zero()
    row.information =
      row.information.plus(information.times_with_bulk(factor)).blanked_if_fresh_zero()
  }

  @pass_on_bulks(links, shares)
}

// Adds variables about which nothing is known, until there are `size` of them.
pub fn Quadratic.grow_to(edit self, size: Size) {
  claim @size() == max((old self).size(), size)

  for i in @rows.size..size {
    @rows.push(Row { precision: List.filled(i + 1, zero), information: zero })
  }
}

// Adds or subtracts `other`, whose variable i is the variable places[i] here. It only touches
// those variables' entries, so a small piece of evidence is quick to pool into a large belief.
pub fn Quadratic.pool(edit self, other: Quadratic, places: [Size], pooling: Pooling) {
  proved require places.size == other.size(), every at in places { at < @size() }

  claim @size() == (old self).size()

  if @portion < 1.0 and other.portion < 1.0 { @add_errors(other, places) }

  for i, row in other.rows {
    for j, amount in row.precision {
      entry = @precision(places[i], places[j])
      @set_precision(places[i], places[j], pooled(entry, amount, pooling))
    }

    edit target = @rows[places[i]]
    target.information = pooled(target.information, row.information, pooling)
    target.bounds = target.bounds.combined(row.bounds, (a, b) => max(a, b))
    target.roots.add(if pooling == :divide { row.roots.reciprocal() } else { row.roots })
  }

  @relations += other.relations
  @net_relations += if pooling == :divide { -other.net_relations } else { other.net_relations }
  @portion = min(@portion + other.portion, 1.0)
  for at in places { @settle(at) }
  @has_divided = @has_divided or other.has_divided or pooling == :divide
}

// Raises the curve to a power, which multiplies its exponent. The rounding errors are multiplied
// too, so evidence counts just as clearly as it did.
pub fn Quadratic.raise(edit self, power: Number) {
  claim @is_like(old self)
  claim if fails { fails :out_of_range }

  size = power.rounded().abs()
  root = power.value.root()
  @portion = min(@portion * size, 1.0)
  if power.rounded() < 0.0 { @net_relations = -@net_relations }

  // A tiny number has lost digits to underflow, which has to show if a power makes it large again.
  // So no bulk is taken to be less than `least_with_all_digits`.
  factor = power.with_bulk(max(size, least_with_all_digits))
  for at in 0..@size() {
    edit row = @rows[at]
    for edit entry in row.precision { entry = raised(entry, factor) }
    row.information = raised(row.information, factor)
    row.bounds = row.bounds.times(size)
    row.roots.scale(root, @has_divided)
    if power.rounded() < 0.0 { row.roots = row.roots.reciprocal() }
    @settle(at)
  }
}

// Puts `other` in place of all that's known of its variables, which are at `places` here.
pub fn Quadratic.replace(edit self, other: Quadratic, places: [Size]) {
  proved require places.size == other.size(), every at in places { at < @size() }

  claim @size() == (old self).size()

  for at in places { @make_flat(at) }
  @pool(other, places, :multiply)
}

// Drops all that's known of a variable.
fn Quadratic.make_flat(edit self, at: Size) {
  proved require at < @size()

  claim @is_like(old self)

  @unlink(at)
  @rows[at] = Row { precision: List.filled(at + 1, zero), information: zero }
}

// Puts a value in place of a variable, which leaves that variable with no links.
pub fn Quadratic.fix(edit self, at: Size, value: Number) {
  proved require at < @size()

  claim @is_like(old self)

  for link in @links(at) {
    edit row = @rows[link.at]
    row.information = pooled(row.information, link.weight.times_with_bulk(value), :divide)
  }

  @unlink(at)
}

// Puts a weighted sum in place of a variable. The sum's term for `at` is a new variable, which
// takes over that number. Returns the old one's errors for the caller to pass on, unless it was
// flat.
pub fn Quadratic.substitute(edit self, at: Size, terms: [Term]) -> Legacy? {
  proved require at < @size(), are_within(terms, @size())

  claim @is_like(old self)

  for term in terms { @settle(term.at) }
  (links, diagonal) = (@links(at), @precision(at, at))
  (legacy, pull, roots) = (@legacy(at), @information(at), copy @rows[at].roots)
  is_flat = diagonal.is_zero() and links.is_empty()
  information = if is_flat { pull } else { pull.with_bulk(pull.rounded().abs()) }
  @make_flat(at)

  for i, term in terms {
    for link in links {
      amount = term.weight.times(link.weight)
      @add_to_entry(term.at, link.at, if link.at == term.at { amount.plus(amount) } else { amount })
    }

    weighted = term.weight.times(diagonal)
    for other in terms[..i + 1] {
      @add_to_entry(term.at, other.at, weighted.times(other.weight))
    }

    edit row = @rows[term.at]
    row.information =
      row.information.plus(information.times_with_bulk(term.weight)).blanked_if_fresh_zero()
    row.roots.add_multiple(term.weight, roots)
  }

  @pass_on_bulks(links, terms)
  for term in terms {
    @distrust_weight(term, diagonal.rounded().abs())
    @settle(term.at)
  }

  if is_flat { none } else { legacy }
}

fn Quadratic.add_to_entry(edit self, i: Size, j: Size, amount: Number) {
  proved require i < @size(), j < @size()

  claim @is_like(old self)

  @set_precision(i, j, @precision(i, j).plus(amount).blanked_if_fresh_zero())
}

// Adds a constant to a variable.
pub fn Quadratic.shift(edit self, at: Size, amount: Number) {
  proved require at < @size()

  claim @is_like(old self)
  claim if fails { fails :out_of_range }

  if amount.is_zero() { return }

  // The whole of each entry's error is multiplied by the amount, however small the entry is, and
  // even if it's been written off.
  root = @rows[at].bounds.whole_scale().sqrt()
  for link in @links(at) + [Term { at, weight: @precision(at, at) }] {
    edit row = @rows[link.at]
    weight = link.weight.with_bulk(root * row.bounds.whole_scale().sqrt()).blanked_if_fresh_zero()
    row.information = pooled(row.information, weight.times_with_bulk(amount), :multiply)
  }
}

// Returns just these variables' entries, numbered in the order given.
pub fn Quadratic.select(self, kept: [Size]) -> Quadratic {
  proved require every at in kept { at < @size() }

  claim result.size() == kept.size and result.has_divided == @has_divided

  var rows = List<Row>()
  for i, at in kept {
    rows.push(Row { ..@rows[at], precision: kept[..i + 1].map(other => @precision(at, other)) })
  }

  Quadratic {
    rows,
    has_divided: @has_divided,
    relations: @relations,
    net_relations: @net_relations,
    portion: @portion,
  }.settled()
}

pub fn Quadratic.check_range(self) {
  for row in @rows {
    is_in_range = row.information.is_finite() and row.precision.all(entry => entry.is_finite())
    if not is_in_range { fail Problem.out_of_range }
  }
}

fn pooled(entry: Number, amount: Number, pooling: Pooling) -> Number {
  total = match pooling {
    :multiply => entry.plus(amount)
    :divide => entry.minus(amount)
  }

  if not total.is_finite() { fail Problem.out_of_range }
  if total.is_zero() { total.blanked_if_fresh_zero() } else { total.blurred() }
}

fn raised(entry: Number, power: Number) -> Number {
  if entry.is_blank() { return zero }
  product = entry.times_power(power, least_with_all_digits)
  if not product.is_finite() { fail Problem.out_of_range }
  product
}
