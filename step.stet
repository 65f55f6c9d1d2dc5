// Moving a belief forward in time.

part of gaussian

// A track can move every variable this many times between repairs. One comes sooner if the steps
// magnify rounding error.
const steps_per_repair = 8

// The variable `name` becomes exactly the weighted sum plus the constant.
pub data Update { name: Text, terms: List<(Text, F64)>, constant: F64 = 0.0 }

// Makes all of the updates at once. Their sums read the old values of this belief's variables, and
// those of `noise`, which should be independent of it. A variable with no update keeps its value,
// and an update of a new name adds it. After a division, this is as slow as `summary`.
pub fn Belief.step(take self, updates: [Update], noise: Belief) -> Belief fails Problem {
  claim if succeeds {
    every name: Text {
      result.has(name) == ((old self).has(name) or updates.any(update => update.name == name))
    }
  }

  claim if succeeds {
    result.has_divided() == ((old self).has_divided() or noise.has_divided())
  }

  claim if fails :improper { (old self).has_divided() or noise.has_divided() }
  claim if succeeds and ((old self).summary() fails :improper) { result.summary() fails :improper }
  claim if succeeds and (noise.summary() fails :improper) { result.summary() fails :improper }

  was_improper = @is_improper() or noise.is_improper()
  next = @updated(updates, noise).repaired_if_due(updates.size, steps_per_repair)
  if was_improper and not next.is_improper() { fail Problem.improper }
  next
}

fn Belief.updated(take self, updates: [Update], noise: Belief) -> Belief fails Problem {
  claim if succeeds {
    every name: Text {
      result.has(name) == ((old self).has(name) or updates.any(update => update.name == name))
    }
  }

  claim if succeeds {
    result.has_divided() == ((old self).has_divided() or noise.has_divided())
  }

  claim if fails :improper { (old self).has_divided() or noise.has_divided() }

  var names = copy @names
  names.extend(updates.map(update => update.name))
  for name in noise.names {
    if names.has(name) { fail Problem.repeated_variable(name) }
  }

  (own, forgotten_since_repair) = (@names.size, @forgotten_since_repair)
  both = @pooled(noise, :multiply)
  moves = moves_of(updates, both.names, names)
  Belief {
    curve: moved_or_refused(take both.curve, own, moves, names),
    names,
    forgotten_since_repair,
  }
}

// `names` are those of the result.
fn moved_or_refused(
  take curve: Quadratic,
  own: Size,
  moves: [Move],
  names: Set<Text>,
) -> Quadratic {
  proved require every move in moves { move.fits(curve.size(), names.size) }

  claim if succeeds {
    result.size() == names.size and result.has_divided == (old curve).has_divided
  }

  claim if fails :improper { (old curve).has_divided }

  // With more new names than noise, some update will be refused, but each needs a number till then.
  var grown = curve
  grown.grow_to(names.size)
  has_divided = grown.has_divided
  moved(grown, own, moves, names.size) catch problem {
    fail match problem {
      NegativePrecision(_) => negative_precision(has_divided)
      ConstantSum(sum) => Problem.constant_sum(names.key_at(sum.at))
      Sloped(slope) => Problem.sloped(names.key_at(slope.at))
      Problem(other) => other
    }
  }
}

// Numbers the variables that the updates read by `before`, and those that they set by `after`. The
// moves are sorted by name, so that the updates' order doesn't even change the rounding.
fn moves_of(updates: [Update], before: Set<Text>, after: Set<Text>) -> List<Move> {
  claim if succeeds {
    every move in result { move.fits(before.size, after.size) }
  }

  claim never fails :improper

  var updated = Set<Text>(), moves = List<Move>()
  for update in updates {
    if not updated.add(update.name) { fail Problem.repeated_variable(update.name) }
    at = position_of(update.name, after)
    terms = terms_of(update.terms, before)
    moves.push(Move { at, terms, constant: read_number(update.constant) })
  }

  moves.sort_by(move => after.key_at(move.at)[..])
  moves
}

// Returns the coefficients of a weighted sum that aren't zero, in the order of `names`.
fn terms_of(sum: [(Text, F64)], names: Set<Text>) -> List<Term> {
  claim if succeeds { are_within(result, names.size) } else { never fails :improper }

  named = Set.of(sum.map(term => term.0))
  weights = weights_of(sum, named)
  var terms = List.filled_by(named.size, i => {
    Term { at: position_of(named.key_at(i), names), weight: weights[i] }
  })

  terms.retain(term => not term.weight.is_zero())
  terms.sort_by(term => term.at)
  terms
}
