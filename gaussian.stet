// Bell-shaped beliefs over named variables. A belief is stored by its precision, so it can say
// nothing at all about some directions.

pub module

part joint, step, summary

must only panic explicitly

import ./algebra/conditional { NegativePrecision }
import ./algebra/elimination { eliminate, loses_slope, repair }
import ./algebra/factored { Estimate, Factored, inverted }
import ./algebra/motion { ConstantSum, Move, Sloped, moved }
import ./algebra/quadratic { Pooling, Quadratic }
import ./algebra/roots { stirred }
import ./algebra/ties { Ties }
import ./arithmetic/number { Number, one, zero }
import ./arithmetic/terms { Term, are_within }
import ./problem

pub type Problem = problem.Problem

// A joint bell curve. A variable's position in `names` is its number in `curve`.
pub type Belief { names: Set<Text>, curve: Quadratic, forgotten_since_repair: Size = 0 }
  claim @names.size == @curve.size()

// Whether a division went into the belief. The claims below follow this through every call, to show
// that nothing else is ever reported as improper.
pub spec fn Belief.has_divided(self) -> Bool { @curve.has_divided }

// Returns a belief that says nothing about these variables. A name that's repeated counts once.
pub fn Belief.flat(names: [Str]) -> Belief {
  claim every name: Text { result.has(name) == names.has(name) }
  claim not result.has_divided()

  var distinct = Set<Text>()
  for name in names { distinct.add(name) }
  Belief { curve: Quadratic.flat(distinct.size), names: distinct }
}

// Returns a bell curve over one variable.
pub fn Belief.normal(name: Str, mean: F64, variance: F64) -> Belief fails Problem {
  claim if succeeds {
    every other: Text { result.has(other) == (other == name) }
  }

  claim if succeeds { not result.has_divided() } else { never fails :improper }

  Belief.relation([(name, 1.0)], mean, variance)
}

// Returns the evidence that a weighted sum of variables is `value`, give or take noise of this
// variance. Each term is a name and its coefficient, and terms with the same name add up.
pub fn Belief.relation(terms: [(Text, F64)], value: F64, variance: F64) -> Belief fails Problem {
  claim if succeeds {
    every name: Text { result.has(name) == terms.any(term => term.0 == name) }
  }

  claim if succeeds { not result.has_divided() } else { never fails :improper }

  names = Set.of(terms.map(term => term.0))
  weights = weights_of(terms, names)
  curve = Quadratic.relation(weights, read_number(value), read_variance(variance), seed_of(names))
  Belief { names, curve }
}

// Returns the variables' names, in sorted order.
pub fn Belief.variables(self) -> List<Text> {
  claim every name: Text { result.has(name) == @has(name) }

  @names.keys().sorted()
}

pub fn Belief.has(self, name: Str) -> Bool { @names.has(name) }

// Returns an entry of the precision matrix, or fails if it can't be told from rounding error.
pub fn Belief.precision(self, a: Str, b: Str) -> F64 fails Problem {
  claim (fails :unknown_variable(_)) == not (@has(a) and @has(b))
  claim if succeeds { result.is_finite() }

  (i, j) = (position_of(a, @names), position_of(b, @names))
  if @curve.is_lost(i, j) or @curve.has_drifted(i, j) { fail Problem.lost_to_rounding }
  answer(@curve.precision(i, j).blanked_if_zero())
}

// Pools the evidence of two beliefs, which should be independent of each other.
pub fn Belief.multiply(take self, other: Belief) -> Belief fails Problem {
  claim if succeeds {
    every name: Text {
      result.has(name) == ((old self).has(name) or other.has(name))
    }
  }

  claim if succeeds {
    result.has_divided() == ((old self).has_divided() or other.has_divided())
  }

  claim if fails { fails :out_of_range }

  @pooled(other, :multiply)
}

// Multiplies this belief by `Belief.relation(terms, value, variance)`.
pub fn Belief.with_relation(take self, terms: [(Text, F64)], value: F64, variance: F64) -> Belief
    fails Problem {
  claim if succeeds {
    every name: Text {
      result.has(name) == ((old self).has(name) or terms.any(term => term.0 == name))
    }
  }

  claim if succeeds { result.has_divided() == (old self).has_divided() }
  claim never fails :improper

  @multiply(Belief.relation(terms, value, variance))
}

// Takes the evidence of `other` back out. If that's more than was put in, the result is improper.
// It can still be multiplied, as message passing needs, but it has no means or covariances.
pub fn Belief.divide(take self, other: Belief) -> Belief fails Problem {
  claim if succeeds {
    every name: Text {
      result.has(name) == ((old self).has(name) or other.has(name))
    }
  }

  claim if succeeds { result.has_divided() } else { fails :out_of_range }

  @pooled(other, :divide)
}

// Makes the evidence count `exponent` times, which multiplies every precision by that. Only a
// division may leave negative precision, so a negative power needs one to have gone in already.
pub fn Belief.power(take self, exponent: F64) -> Belief fails Problem {
  claim if succeeds {
    every name: Text { result.has(name) == (old self).has(name) }
  }

  claim if succeeds {
    result.has_divided() == ((old self).has_divided() and exponent != 0.0)
  }

  claim if not exponent.is_finite() { fails :not_finite }
  claim if fails { fails :not_finite | :negative_power | :out_of_range }
  claim if fails :negative_power { exponent < 0.0 and not (old self).has_divided() }

  if not exponent.is_finite() { fail Problem.not_finite }
  if exponent == 1.0 { return self }
  if exponent == 0.0 {
    return Belief { curve: Quadratic.flat(@names.size), names: take @names }
  }

  if exponent < 0.0 and not @curve.has_divided and @curve.has_precision() {
    fail Problem.negative_power
  }

  var belief = self
  belief.curve.raise(read_number(exponent).without_sway())
  belief
}

// Whether some direction has negative precision. After a division, this is as slow as `summary`.
pub fn Belief.is_improper(self) -> Bool fails Problem {
  claim if not @has_divided() { succeeds and not result }
  claim if @has_divided() { (succeeds and result) == (@summary() fails :improper) }

  if not @curve.has_divided { return false }
  _ = @summary() catch :improper { return true }
  false
}

// Fixes variables at the values that they were seen to have, and returns the belief about the rest.
pub fn Belief.observe(take self, values: [(Text, F64)]) -> Belief fails Problem {
  claim if succeeds {
    every name: Text {
      result.has(name) == ((old self).has(name) and not values.any(pair => pair.0 == name))
    }
  }

  claim if succeeds { result.has_divided() == (old self).has_divided() }
  claim never fails :improper
  claim if succeeds { values.all(pair => (old self).has(pair.0)) }

  var belief = self, fixed = Map<Size, F64>()
  for (name, value) in values {
    at = position_of(name, belief.names)
    number = read_number(value)
    if fixed.put(at, value) is some(earlier) {
      if earlier != value { fail Problem.conflicting_values(name) }
    } else {
      belief.curve.fix(at, number)
    }
  }

  belief.without(values.map(((name, _)) => name), belief.curve)
}

// Drops variables, and keeps all that they implied about the rest. An improper belief stays
// improper, or else this fails. After a division, it's as slow as `summary`.
pub fn Belief.forget(self, names: [Str]) -> Belief fails Problem {
  claim if succeeds {
    every name: Text { result.has(name) == (@has(name) and not names.has(name)) }
  }

  claim if succeeds { result.has_divided() == @has_divided() }
  claim if fails :improper { @has_divided() }
  claim (fails :unknown_variable(_)) == names.any(name => not @has(name))
  claim if succeeds and (@summary() fails :improper) { result.summary() fails :improper }

  dropped = Set.of(names.map(name => position_of(name, @names)))
  elimination = eliminate(@curve, dropped.keys()) catch NegativePrecision(_) {
    fail negative_precision(@curve.has_divided)
  }

  kept = List.filled_by(@names.size, at => Size(at)).filter(at => not dropped.has(at))
  if loses_slope(Ties(@curve), elimination.conditionals, elimination.rest, kept) is some(at) {
    fail Problem.sloped(@names.key_at(at))
  }

  // The rounding error that's passed on can hide negative precision that only just counted.
  rest = @without(names, elimination.rest).repaired_if_due(dropped.size)
  if @is_improper() and not rest.is_improper() { fail Problem.improper }
  rest
}

// Forgets every variable but these.
pub fn Belief.marginal(self, names: [Str]) -> Belief fails Problem {
  claim if succeeds {
    every name: Text { result.has(name) == names.has(name) }
  }

  claim if succeeds { result.has_divided() == @has_divided() }
  claim if fails :improper { @has_divided() }
  claim (fails :unknown_variable(_)) == names.any(name => not @has(name))
  claim if succeeds and (@summary() fails :improper) { result.summary() fails :improper }

  for name in names { _ = position_of(name, @names) }
  @forget(@names.keys().filter(name => not names.has(name)))
}

// Removes variables, given a curve in which they're no longer linked to any other.
fn Belief.without(self, names: [Str], unlinked: Quadratic) -> Belief {
  proved require unlinked.size() == @names.size

  var kept = copy @names
  kept.retain(name => not names.has(name))
  curve = unlinked.select(kept.map(name => position_of(name, @names)))
  Belief { ..self, names: kept, curve }
}

// A repair costs as much as forgetting every variable, so it usually waits until that many have
// gone, `rounds` times over.
fn Belief.repaired_if_due(take self, newly_forgotten: Size, rounds: u8 = 1) -> Belief {
  claim if fails { fails :lost_to_rounding | :out_of_range }

  var belief = self
  forgotten = belief.forgotten_since_repair + newly_forgotten
  if forgotten < Int(rounds) * belief.names.size and not belief.curve.has_inherited_much() {
    belief.forgotten_since_repair = forgotten
    return belief
  }

  // An improper belief can't be factored, so it's left as it is.
  repair(edit belief.curve) catch NegativePrecision(_) {
    if not belief.curve.has_divided { fail Problem.lost_to_rounding }
  }

  belief.forgotten_since_repair = 0
  belief
}

fn Belief.pooled(take self, other: Belief, pooling: Pooling) -> Belief {
  var belief = self
  belief.names.add_all(other.names)
  belief.curve.grow_to(belief.names.size)
  places = other.names.map(name => position_of(name, belief.names))
  belief.curve.pool(other.curve, places, pooling)
  belief.forgotten_since_repair = max(belief.forgotten_since_repair, other.forgotten_since_repair)
  belief
}

// Only a division can really leave negative precision. Without one, it's rounding error.
fn negative_precision(has_divided: Bool) -> Problem {
  if has_divided { :improper } else { :lost_to_rounding }
}

fn position_of(name: Str, names: Set<Text>) -> Size {
  names.position(name) else fail Problem.unknown_variable(name)
}

// The same numbers may be given for many variables, so it's their names that tell them apart.
fn seed_of(names: Set<Text>) -> u64 {
  var seed: u64 = 0
  for name in names {
    for byte in name.bytes { seed = stirred(seed, byte) }
  }

  seed
}

// Returns the coefficient that a weighted sum gives to each of `names`.
fn weights_of(terms: [(Text, F64)], names: Set<Text>) -> List<Number> {
  claim if succeeds { result.size == names.size }

  var weights = List.filled(names.size, zero)
  for (name, coefficient) in terms {
    at = position_of(name, names)
    weights[at] = weights[at].plus(read_number(coefficient)).blanked_if_zero()
  }

  if weights.any(weight => weight.is_swamped(0.0)) { fail Problem.lost_to_rounding }
  weights
}

fn read_number(x: F64) -> Number { Number.from_float(x) else fail Problem.not_finite }

fn read_variance(variance: F64) -> Number {
  claim if succeeds { not result.is_zero() }

  if not (variance > 0.0 and variance.is_finite()) { fail Problem.bad_variance(variance) }
  number = read_number(variance).without_sway()
  if number.is_zero() {
    panic("a float has too few digits to be a multiple of the prime")
  }

  number
}
