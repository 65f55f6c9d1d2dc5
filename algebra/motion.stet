// Moves a curve's variables to exact weighted sums of their old values.
//
// Each sum is solved for one old value, its pivot, and the new value takes that one's place in the
// curve. The old values that are left over are then integrated out. The pivot is the term that
// varies the most, so tiny noise never has its huge precision added to a variable that's kept.

import ../arithmetic/number { Number, one }
import ../arithmetic/terms { Term, are_within, have_same_variables }
import ../problem { Problem }
import ./conditional { clarity, eliminate_one, reach }
import ./elimination { Elimination, eliminate, loses_slope }
import ./quadratic { Quadratic }
import ./ties { Ties }
import ./trails { Trails }

// A variable is worn once the moves have cancelled its precision down to this share.
const least_sturdy_share = 1e-8

// A move with more terms than this is slow to put into the others. So it takes a pivot that they
// don't read, as a relation would, unless another term varies this many times more.
const long_move = 32
const max_private_handicap = 1e6

// The result's variable `at` is this sum of the curve's variables, which are in rising order.
pub data Move { at: Size, terms: List<Term>, constant: Number }

// Whether a move is from a curve with `before` variables to one with `after`.
pub spec fn Move.fits(self, before: Int, after: Int) -> Bool {
  @at < after and are_within(@terms, before)
}

// The moves would make some weighted sum a constant, and the result's variable `at` is in it.
pub data ConstantSum { at: Size }

// The result's variable `at` would lose its tie to a slope.
pub data Sloped { at: Size }

// The curve's variables from `own` on are noise. The result has `size` variables, and each one
// that isn't moved is the curve's variable with the same number.
pub fn moved(take curve: Quadratic, own: Size, moves: [Move], size: Size) -> Quadratic {
  proved require size <= curve.size()
  proved require every move in moves { move.fits(curve.size(), size) }

  claim if succeeds {
    result.size() == size and result.has_divided == (old curve).has_divided
  }

  claim if fails ConstantSum(sum) { sum.at < size }
  claim if fails Sloped(slope) { slope.at < size }
  claim if fails Problem(problem) { problem is :lost_to_rounding | :out_of_range }

  // Only a division can leave a slope.
  before: Quadratic? = if curve.has_divided { copy curve } else { none }

  // Untangling is slow, and is seldom needed.
  var motion = Motion(curve, own, moves, size)
  spare: Quadratic? = if motion.is_tangled() { copy motion.curve } else { none }

  // A pair of noises is quick to untangle, and often needs it, as it may have rank one.
  if spare is not none {
    motion.untangle(motion.leaving.filter(at => at >= own and motion.curve.links(at).size == 1))
  }

  motion.make_all()
  if motion.has_worn
      and take spare is some(fresh)
      and Motion(fresh, own, moves, size).made_untangled() is some(second)
      and second.least_clarity() >= motion.least_clarity() {
    motion = second
  }

  if motion.is_lost { fail Problem.lost_to_rounding }
  Elimination { conditionals, rest, .. } = if motion.leaving.is_empty() {
    Elimination { conditionals: [], faint: Map(), rest: take motion.curve }
  } else {
    eliminate(motion.curve, motion.leaving.keys())
  }

  if before is some(whole)
      and loses_slope(tied(whole, moves), conditionals, rest, motion.places) is some(place) {
    fail Sloped { at: motion.places.find(place) else panic("it's one of those that are kept") }
  }

  var next = rest.select(motion.places)
  next.check_range()
  next.own_swamping_errors()
  for move in moves { next.shift(move.at, move.constant) }
  next
}

// Returns what's connected, if each move ties all of its terms together, as a relation would.
fn tied(curve: Quadratic, moves: [Move]) -> Ties {
  proved require every move in moves { are_within(move.terms, curve.size()) }

  claim result.size() == curve.size()

  var ties = Ties(curve)
  for move in moves {
    for i in 1..move.terms.size { ties.add(move.terms[i - 1].at, move.terms[i].at) }
  }

  ties
}

// `leaving` has the curve's variables that still hold an old value which isn't kept. `places` says
// where each of the result's variables is in the curve, once its move has been made. The last move
// that's pending is the next. `crowds` has about how many variables each one has been linked to.
// `is_lost` says that some pivot had no digits.
type Motion {
  curve: Quadratic,
  first_freshness: List<F64>,
  crowds: List<Size>,
  trails: Trails,
  pending: List<Move>,
  leaving: Set<Size>,
  places: List<Size>,
  has_worn: Bool = false,
  is_lost: Bool = false,
}
  claim @first_freshness.size == @trails.size == @curve.size()
  claim @crowds.size >= @curve.size() and @crowds.size >= @places.size
  claim every move in @pending { move.fits(@curve.size(), @places.size) }
  claim every at in @leaving { at < @curve.size() }
  claim every at in @places { at < @curve.size() }

spec fn Motion.is_like(self, other: Motion) -> Bool {
  @curve.is_like(other.curve) and @places.size == other.places.size
}

fn Motion.new(take curve: Quadratic, own: Size, moves: [Move], size: Size) -> Motion {
  proved require size <= curve.size()
  proved require every move in moves { move.fits(curve.size(), size) }

  claim result.curve.is_like(old curve) and result.places.size == size

  var leaving = Set.of(moves.map(move => move.at).filter(at => at < own))
  for at in own..curve.size() { leaving.add(at) }
  var motion = Motion {
    first_freshness: List.filled(curve.size(), 0.0),
    crowds: List.filled(max(curve.size(), size), 0),
    trails: Trails(curve.size()),
    curve,
    pending: moves.reversed(),
    leaving,
    places: List.filled_by(size, at => Size(at)),
  }

  motion.curve.reweigh_roots(own)
  motion
}

fn Motion.is_tangled(self) -> Bool {
  @leaving.any(a => @leaving.any(b => b < a and not @curve.precision(a, b).is_zero()))
}

// Replaces these old values with sums of them that aren't linked to each other. A direction that's
// far less well known than its variables are, or is flat, then has a variable of its own to pivot
// on.
fn Motion.untangle(edit self, take chosen: Set<Size>) {
  proved require every at in chosen { at < @curve.size() }

  claim @is_like(old self)

  var waiting = chosen
  while waiting.keys().max_by(at => clarity(@curve, at)) is some(at) and clarity(@curve, at) > 1.0 {
    waiting.swap_remove(at)
    precision = @curve.precision(at, at).with_bulk(@curve.scale(at))
    links = @curve.links(at).filter(link => waiting.has(link.at))
    if links.is_empty() or precision.is_zero() { continue }

    variance = inverse_with_bulk(precision)
    @substitute(at, plus_multiple([Term { at, weight: one }], variance.negated(), links))
    @trails.close(edit @curve, left_open: 0)
  }
}

// Makes the moves after untangling. That has its own rounding errors, and is none if they ruin it.
fn Motion.made_untangled(take self) -> Motion? {
  claim if result is some(motion) { motion.is_like(old self) }

  var motion = self
  motion.untangle(copy motion.leaving)
  motion.make_all() catch _ { return none }
  motion
}

// How far the faintest precision that's left stands above rounding error.
fn Motion.least_clarity(self) -> F64 {
  if @is_lost { return -F64.infinity() }
  left = (@places + @leaving.keys()).filter(at => not @curve.precision(at, at).is_zero())
  left.map(at => clarity(@curve, at)).min() else F64.infinity()
}

fn Motion.make_all(edit self) {
  claim @is_like(old self)
  claim if fails ConstantSum(sum) { sum.at < @places.size }
  claim if fails Problem(problem) { problem is :lost_to_rounding }

  @first_freshness = List.filled_by(@curve.size(), at => @curve.freshness(at))
  while @pending.pop() is some(move) { @make(move) }
  @eliminate_sturdy(@leaving.keys())
  @trails.close(edit @curve, left_open: 0)
  if @leaving.any(at => @is_worn(at)) or @places.any(at => @is_worn(at)) { @has_worn = true }
}

fn Motion.make(edit self, take next: Move) {
  proved require next.fits(@curve.size(), @places.size)

  claim @is_like(old self)
  claim if fails ConstantSum(sum) { sum.at < @places.size }
  claim if fails Problem(problem) { problem is :lost_to_rounding }

  // A flat variable is the pivot however small its weight is, so it's taken where that's largest.
  var move = next, pivot = @pivot_of(move)
  if @curve.precision(pivot.at, pivot.at).is_zero()
      and @pending.find_max_by(other => @dominance(pivot.at, other)) is some(best)
      and @dominance(pivot.at, @pending[best]) > @dominance(pivot.at, move) {
    swap(edit move, edit @pending[best])
    pivot = @pivot_of(move)
  }

  // The moves go on after a pivot that has no digits, since a constant sum is the better problem.
  if pivot.weight.is_swamped(0.0) { (@is_lost, @has_worn) = (true, true) }
  if @is_worn(pivot.at) { @has_worn = true }
  @substitute(pivot.at, solved(move.terms, pivot))
  @leaving.swap_remove(pivot.at)
  @places[move.at] = pivot.at

  // Each old value that has been linked in slows the rest down, so it goes once no move reads it.
  linked = move.terms.map(term => term.at).filter(at => @leaving.has(at))
  unread = linked.filter(at => @find_reader(at) is none)
  if not unread.is_empty() {
    @eliminate_sturdy(unread)
    @trails.close(edit @curve)
  }

  @choose_next(linked)
}

fn Motion.pivot_of(self, move: Move) -> Term {
  proved require are_within(move.terms, @curve.size())

  claim if succeeds { result.at < @curve.size() and not result.weight.is_zero() }
  claim if fails { fails ConstantSum { at: move.at } }

  choices = move.terms.filter(term => @leaving.has(term.at) and not is_as_good_as_zero(term.weight))
  choices.max_by(term => @rank(term, move)) else fail ConstantSum { at: move.at }
}

// A variable's weight in a move, next to the deviation of the move's other old values.
fn Motion.dominance(self, at: Size, move: Move) -> F64 {
  found = find_term(move.terms, at) else return 0.0
  others = move.terms.filter(term => term.at != at and @leaving.has(term.at))
  move.terms[found].weight.rounded().abs() / others.sum(term => deviation(@curve, term))
}

// Picks a move that reads one of these old values, so that it can go. Apart from that, taking the
// least linked variables first keeps the curve sparse for longer.
fn Motion.choose_next(edit self, linked: [Size]) {
  claim @is_like(old self)

  best = @pending.find_min_by(move => @crowds[move.at]) else return
  last = @pending.size - 1
  @pending.swap(best, last)
  for at in linked {
    if @leaving.has(at) and @find_reader(at) is some(reader) {
      @pending.swap(reader, last)
      return
    }
  }
}

fn Motion.find_reader(self, at: Size) -> Size? {
  @pending.find_last_where(move => find_term(move.terms, at) is not none)
}

// Flat terms make the best pivots, and then those that vary the most.
fn Motion.rank(self, term: Term, move: Move) -> (Bool, F64) {
  proved require term.at < @curve.size()

  is_favored = move.terms.size > long_move and @find_reader(term.at) is none
  handicap = if is_favored { max_private_handicap } else { 1.0 }
  (@curve.precision(term.at, term.at).is_zero(), handicap * deviation(@curve, term))
}

// A term's standard deviation, if the other variables were fixed. It's huge for a flat one.
fn deviation(curve: Quadratic, term: Term) -> F64 {
  proved require term.at < curve.size()

  max(term.weight.rounded().abs(), term.weight.swamp_limit()) / reach(curve, term.at)
}

// Whether the moves have cancelled most of the digits of a variable's precision.
fn Motion.is_worn(self, at: Size) -> Bool {
  proved require at < @curve.size()

  @curve.freshness(at) <= least_sturdy_share * @first_freshness[at]
}

// Integrates out as many of these old values as are well clear of rounding error.
fn Motion.eliminate_sturdy(edit self, take unread: List<Size>) {
  proved require every at in unread { at < @curve.size() }

  claim @is_like(old self)
  claim if fails Problem(problem) { problem is :lost_to_rounding }

  var waiting = unread
  while waiting.find_max_by(at => clarity(@curve, at)) is some(best) {
    at = waiting.remove(best)
    is_firm =
      clarity(@curve, at) > 1.0 and @curve.precision(at, at).rounded() > @trails.faint_limit(at)
    if @is_worn(at) or not is_firm { continue }

    shares = eliminate_one(edit @curve, at, @curve.links(at)).shares
    @trails.follow(at, shares, -1.0)
    for share in shares { @crowds[share.at] = shares.size }
    @leaving.swap_remove(at)
  }
}

// Puts a sum in place of the variable `at`, in the curve and in the moves that are pending.
fn Motion.substitute(edit self, at: Size, terms: [Term]) {
  proved require at < @curve.size(), are_within(terms, @curve.size())

  claim @is_like(old self)

  if @curve.substitute(at, terms) is some(legacy) {
    @trails.start(at, legacy)
    @trails.follow(at, terms, 1.0)
  } else {
    // An exact zero has no error left in it.
    @trails.follow(at, [], 1.0)
  }

  for edit move in @pending {
    found = find_term(move.terms, at) else continue
    weight = move.terms.remove(found).weight
    move.terms = plus_multiple(move.terms, weight, terms)
  }
}

// Whether a weight is zero, or would be but for the caller's rounding. If it cancelled in several
// stages, its sway shows that better than its bulk does.
fn is_as_good_as_zero(weight: Number) -> Bool {
  weight.is_zero()
    or (weight.sway != 0.0 and weight.is_leftover(max(weight.bulk, weight.sway.abs())))
}

// Returns the pivot's variable as a sum of the others, and of the new value that takes its place.
fn solved(terms: [Term], pivot: Term) -> List<Term> {
  require not pivot.weight.is_zero()

  claim have_same_variables(result, terms)

  factor = inverse_with_bulk(pivot.weight)
  terms.map(term => {
    weight = if term.at == pivot.at {
      factor
    } else {
      term.weight.times_with_bulk(factor).negated()
    }

    Term { at: term.at, weight }
  })
}

// The inverse has lost as many digits as the number has.
fn inverse_with_bulk(number: Number) -> Number {
  require not number.is_zero()

  inverse = number.inverse()
  inverse.with_bulk(inverse.bulk * (inverse.bulk * number.bulk))
}

fn find_term(terms: [Term], at: Size) -> Size? {
  claim if result is some(found) { found < terms.size }

  found = terms.partition_point(term => term.at < at)
  if found < terms.size and terms[found].at == at { found } else { none }
}

// Returns terms + factor * others, without the terms that cancel.
fn plus_multiple(terms: [Term], factor: Number, others: [Term]) -> List<Term> {
  claim every term in result {
    terms.any(own => own.at == term.at) or others.any(other => other.at == term.at)
  }

  var sum = List<Term>(), next = 0
  for other in others {
    var weight = other.weight.times_with_bulk(factor)
    while next < terms.size and terms[next].at <= other.at {
      if terms[next].at == other.at {
        weight = weight.plus(terms[next].weight)
      } else {
        sum.push(terms[next])
      }

      next += 1
    }

    if not weight.is_zero() { sum.push(Term { at: other.at, weight }) }
  }

  sum.extend(terms[next..])
  sum
}
