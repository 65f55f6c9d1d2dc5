// Moves a curve's variables to exact weighted sums of their old values.
//
// Each sum is solved for one old value, its pivot, and the new value takes that one's place in the
// curve. The old values that are left over are then integrated out. The pivot is the term that
// varies the most, so tiny noise never has its huge precision added to a variable that's kept.

import ../arithmetic/number { Number, zero }
import ../problem { Problem }
import ./elimination { eliminate, loses_slope, reach }
import ./quadratic { Quadratic, Term, are_within }

// The result's variable `at` is this sum of the curve's variables, which are in rising order.
pub data Move { at: Size, terms: List<Term>, constant: Number }

// The moves would make some weighted sum a constant, and the result's variable `at` is in it.
pub data ConstantSum { at: Size }

// The result's variable `at` would lose its tie to a slope.
pub data Sloped { at: Size }

// The curve's variables from `own` on are noise. The result has `size` variables, and each one
// that isn't moved is the curve's variable with the same number.
pub fn moved(take curve: Quadratic, own: Size, moves: [Move], size: Size) -> Quadratic {
  // Only a division can leave a slope.
  ties = if curve.has_divided { tied(curve, moves) } else { none }

  var motion = Motion(curve, own, moves, size)
  while motion.pending.pop() is some(move) { motion.make(move) }

  (steps, rest) = eliminate(motion.curve, motion.leaving.keys())
  if ties is some(whole) and loses_slope(whole, steps, rest, motion.places) is some(place) {
    fail Sloped { at: motion.places.find(place) else panic("it's one of those that are kept") }
  }

  var next = rest.select(motion.places)
  for move in moves { next.shift(move.at, move.constant) }
  next
}

// Returns a curve that only shows what's connected, if each move links all of its terms, as a
// relation would.
fn tied(curve: Quadratic, moves: [Move]) -> Quadratic {
  var ties = copy curve
  for move in moves {
    for i in 1..move.terms.size { ties.link(move.terms[i - 1].at, move.terms[i].at) }
  }

  ties
}

// `leaving` has the curve's variables that still hold an old value which isn't kept. `places` says
// where each of the result's variables is in the curve, once its move has been made.
type Motion { curve: Quadratic, pending: List<Move>, leaving: Set<Size>, places: List<Size> }

fn Motion.new(take curve: Quadratic, own: Size, moves: [Move], size: Size) -> Motion {
  var leaving = Set.of(moves.map(move => move.at).filter(at => at < own))
  for at in own..curve.size() { leaving.add(at) }
  Motion { curve, pending: moves.reversed(), leaving, places: List.filled_by(size, at => Size(at)) }
}

fn Motion.make(edit self, move: Move) {
  choices = move.terms.filter(term => @leaving.has(term.at) and not is_rounded_zero(term.weight))
  pivot = choices.max_by(term => influence(@curve, term)) else fail ConstantSum { at: move.at }
  if pivot.weight.is_swamped(0.0) { fail Problem.lost_to_rounding }

  @substitute(pivot.at, solved(move.terms, pivot))
  @leaving.swap_remove(pivot.at)
  @places[move.at] = pivot.at
}

// Puts a sum in place of the variable `at`, in the curve and in the moves that are pending.
fn Motion.substitute(edit self, at: Size, terms: [Term]) {
  @curve.substitute(at, terms)
  for edit move in @pending {
    found = find_term(move.terms, at) else continue
    weight = move.terms.remove(found).weight
    move.terms = plus_multiple(move.terms, weight, terms)
  }
}

// Whether a weight would have cancelled but for the caller's rounding. If it cancelled in several
// stages, its sway shows that better than its bulk does.
fn is_rounded_zero(weight: Number) -> Bool {
  weight.is_leftover(max(weight.bulk, weight.sway.abs()))
}

// Ranks a term by its standard deviation, if the other variables were fixed.
fn influence(curve: Quadratic, term: Term) -> (Bool, F64) {
  size = max(term.weight.rounded().abs(), term.weight.noise())
  (curve.precision(term.at, term.at).is_zero(), size / reach(curve, term.at))
}

// Returns the pivot's variable as a sum of the others, and of the new value that takes its place.
fn solved(terms: [Term], pivot: Term) -> List<Term> {
  inverse = pivot.weight.inverse()
  factor = inverse.with_bulk(inverse.bulk * (inverse.bulk * pivot.weight.bulk))
  terms.map(term => {
    weight = if term.at == pivot.at { factor } else { term.weight.scaled(factor).negated() }
    Term { at: term.at, weight }
  })
}

fn find_term(terms: [Term], at: Size) -> Size? {
  found = terms.partition_point(term => term.at < at)
  if found < terms.size and terms[found].at == at { found } else { none }
}

// Returns terms + factor * others, without the terms that cancel.
fn plus_multiple(terms: [Term], factor: Number, others: [Term]) -> List<Term> {
  var sum = List<Term>(), next = 0
  for other in others {
    var weight = other.weight.scaled(factor)
    while next < terms.size and terms[next].at <= other.at {
      if terms[next].at == other.at {
        weight = weight.plus(terms[next].weight)
      } else {
        sum.push(terms[next])
      }

      next += 1
    }

    if not weight.is_zero() { sum.push(Term { at: other.at, weight }) }
  }

  sum.extend(terms[next..])
  sum
}
