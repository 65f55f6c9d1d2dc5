// Moves a curve's variables to exact weighted sums of their old values.
//
// Each sum is solved for one old value, its pivot, and the new value takes that one's place in the
// curve. The old values that are left over are then integrated out. The pivot is the term that
// varies the most, so tiny noise never has its huge precision added to a variable that's kept.

import ../arithmetic/number { Number, zero }
import ../problem { Problem }
import ./elimination { Step, clarity, eliminate, eliminate_one, loses_slope, reach }
import ./quadratic { Quadratic, Term, are_within }
import ./trails { Trails }

// An old value can go out of turn while it has this share of the precision that it started with.
const least_sturdy_share = 1e-8

// A move with more terms than this is slow to put into the others. So it takes a pivot that they
// don't read, as a relation would, unless another term varies this many times more.
const long_move = 32
const max_private_handicap = 1e6

// The result's variable `at` is this sum of the curve's variables, which are in rising order.
pub data Move { at: Size, terms: List<Term>, constant: Number }

// The moves would make some weighted sum a constant, and the result's variable `at` is in it.
pub data ConstantSum { at: Size }

// The result's variable `at` would lose its tie to a slope.
pub data Sloped { at: Size }

// The curve's variables from `own` on are noise. The result has `size` variables, and each one
// that isn't moved is the curve's variable with the same number.
pub fn moved(take curve: Quadratic, own: Size, moves: [Move], size: Size) -> Quadratic {
  // Only a division can leave a slope.
  ties = if curve.has_divided { tied(curve, moves) } else { none }

  var motion = Motion(curve, own, moves, size)
  while motion.pending.pop() is some(move) { motion.make(move) }

  motion.eliminate_sturdy(motion.leaving.keys())
  motion.trails.close(edit motion.curve, left_open: 0)
  (steps, rest) = if motion.leaving.is_empty() {
    (List<Step>(), take motion.curve)
  } else {
    eliminate(motion.curve, motion.leaving.keys())
  }

  if ties is some(whole) and loses_slope(whole, steps, rest, motion.places) is some(place) {
    fail Sloped { at: motion.places.find(place) else panic("it's one of those that are kept") }
  }

  var next = rest.select(motion.places)
  next.check_range()
  for move in moves { next.shift(move.at, move.constant) }
  next
}

// Returns a curve that only shows what's connected, if each move links all of its terms, as a
// relation would.
fn tied(curve: Quadratic, moves: [Move]) -> Quadratic {
  var ties = copy curve
  for move in moves {
    for i in 1..move.terms.size { ties.link(move.terms[i - 1].at, move.terms[i].at) }
  }

  ties
}

// `leaving` has the curve's variables that still hold an old value which isn't kept. `places` says
// where each of the result's variables is in the curve, once its move has been made. The last move
// that's pending is the next. `crowds` has about how many variables each one has been linked to.
type Motion {
  curve: Quadratic,
  first_precisions: List<F64>,
  crowds: List<Size>,
  trails: Trails,
  pending: List<Move>,
  leaving: Set<Size>,
  places: List<Size>,
}

fn Motion.new(take curve: Quadratic, own: Size, moves: [Move], size: Size) -> Motion {
  var leaving = Set.of(moves.map(move => move.at).filter(at => at < own))
  for at in own..curve.size() { leaving.add(at) }
  Motion {
    first_precisions: List.filled_by(curve.size(), at => curve.precision(at, at).rounded()),
    crowds: List.filled(max(curve.size(), size), 0),
    trails: Trails(curve.size()),
    curve,
    pending: moves.reversed(),
    leaving,
    places: List.filled_by(size, at => Size(at)),
  }
}

fn Motion.make(edit self, move: Move) {
  choices = move.terms.filter(term => @leaving.has(term.at) and not is_rounded_zero(term.weight))
  pivot = choices.max_by(term => @rank(term, move)) else fail ConstantSum { at: move.at }
  if pivot.weight.is_swamped(0.0) { fail Problem.lost_to_rounding }

  @substitute(pivot.at, solved(move.terms, pivot))
  @leaving.swap_remove(pivot.at)
  @places[move.at] = pivot.at

  // Each old value that has been linked in slows the rest down, so it goes once no move reads it.
  linked = move.terms.map(term => term.at).filter(at => @leaving.has(at))
  unread = linked.filter(at => @find_reader(at) is none)
  if not unread.is_empty() {
    @eliminate_sturdy(unread)
    @trails.close(edit @curve)
  }

  @choose_next(linked)
}

// Picks a move that reads one of these old values, so that it can go. Apart from that, taking the
// least linked variables first keeps the curve sparse for longer.
fn Motion.choose_next(edit self, linked: [Size]) {
  best = @pending.find_min_by(move => @crowds[move.at]) else return
  last = @pending.size - 1
  @pending.swap(best, last)
  for at in linked {
    if @leaving.has(at) and @find_reader(at) is some(reader) {
      @pending.swap(reader, last)
      return
    }
  }
}

fn Motion.find_reader(self, at: Size) -> Size? {
  @pending.find_last_where(move => find_term(move.terms, at) is not none)
}

// Ranks a term by its standard deviation, if the other variables were fixed. Flat ones come first.
fn Motion.rank(self, term: Term, move: Move) -> (Bool, F64) {
  var deviation = max(term.weight.rounded().abs(), term.weight.noise()) / reach(@curve, term.at)
  if move.terms.size > long_move and @find_reader(term.at) is none {
    deviation *= max_private_handicap
  }

  (@curve.precision(term.at, term.at).is_zero(), deviation)
}

// Integrates out as many of these old values as are well clear of rounding error.
fn Motion.eliminate_sturdy(edit self, take unread: List<Size>) {
  var waiting = unread
  while waiting.find_max_by(at => clarity(@curve, at)) is some(best) {
    at = waiting.remove(best)
    least = max(least_sturdy_share * @first_precisions[at], @trails.noise(at))
    if not (@curve.precision(at, at).rounded() > least and clarity(@curve, at) > 1.0) { continue }

    shares = eliminate_one(edit @curve, at, @curve.links(at)).shares
    @trails.follow(at, shares, -1.0)
    for share in shares { @crowds[share.at] = shares.size }
    @leaving.swap_remove(at)
  }
}

// Puts a sum in place of the variable `at`, in the curve and in the moves that are pending.
fn Motion.substitute(edit self, at: Size, terms: [Term]) {
  if @curve.substitute(at, terms) is some(legacy) { @trails.start(at, legacy) }
  @trails.follow(at, terms, 1.0)
  for edit move in @pending {
    found = find_term(move.terms, at) else continue
    weight = move.terms.remove(found).weight
    move.terms = plus_multiple(move.terms, weight, terms)
  }
}

// Whether a weight would have cancelled but for the caller's rounding. If it cancelled in several
// stages, its sway shows that better than its bulk does.
fn is_rounded_zero(weight: Number) -> Bool {
  weight.is_leftover(max(weight.bulk, weight.sway.abs()))
}

// Returns the pivot's variable as a sum of the others, and of the new value that takes its place.
fn solved(terms: [Term], pivot: Term) -> List<Term> {
  inverse = pivot.weight.inverse()
  factor = inverse.with_bulk(inverse.bulk * (inverse.bulk * pivot.weight.bulk))
  terms.map(term => {
    weight = if term.at == pivot.at { factor } else { term.weight.scaled(factor).negated() }
    Term { at: term.at, weight }
  })
}

fn find_term(terms: [Term], at: Size) -> Size? {
  found = terms.partition_point(term => term.at < at)
  if found < terms.size and terms[found].at == at { found } else { none }
}

// Returns terms + factor * others, without the terms that cancel.
fn plus_multiple(terms: [Term], factor: Number, others: [Term]) -> List<Term> {
  var sum = List<Term>(), next = 0
  for other in others {
    var weight = other.weight.scaled(factor)
    while next < terms.size and terms[next].at <= other.at {
      if terms[next].at == other.at {
        weight = weight.plus(terms[next].weight)
      } else {
        sum.push(terms[next])
      }

      next += 1
    }

    if not weight.is_zero() { sum.push(Term { at: other.at, weight }) }
  }

  sum.extend(terms[next..])
  sum
}
