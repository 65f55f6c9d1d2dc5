// Moving a belief forward in time.

part of gaussian

// A track can move every variable this many times between repairs. One comes sooner if the steps
// magnify rounding error.
const steps_per_repair = 8

// The variable `name` becomes exactly the weighted sum plus the constant.
pub data Update { name: Text, terms: List<(Text, F64)>, constant: F64 = 0.0 }

// Makes all of the updates at once. Their sums read the old values of this belief's variables, and
// those of `noise`, which should be independent of it. A variable with no update keeps its value,
// and an update of a new name adds it. After a division, this is as slow as `summary`.
pub fn Belief.step(take self, updates: [Update], noise: Belief) -> Belief fails Problem {
  claim if succeeds {
    every name: Text {
      result.has(name) == ((old self).has(name) or updates.any(update => update.name == name))
    }
  }

  claim if succeeds {
    result.has_divided() == ((old self).has_divided() or noise.has_divided())
  }

  claim if fails :improper { (old self).has_divided() or noise.has_divided() }
  claim if succeeds
      and (((old self).summary() fails :improper) or (noise.summary() fails :improper)) {
    result.summary() fails :improper
  }

  var names = copy @names
  for update in updates { names.add(update.name) }
  moves = moves_of(updates, @names, noise.names, names)
  was_improper = @is_improper() or noise.is_improper()

  (size, forgotten) = (@names.size, @forgotten_since_repair)
  both = @pooled(noise, :multiply)
  has_divided = both.curve.has_divided
  curve = moved(take both.curve, size, moves, names.size) catch problem {
    fail match problem {
      NegativePrecision(_) => negative_precision(has_divided)
      ConstantSum(sum) => Problem.constant_sum(names.key_at(sum.at))
      Sloped(slope) => Problem.sloped(names.key_at(slope.at))
      Problem(other) => other
    }
  }

  next = Belief { names, curve, forgotten_since_repair: forgotten }.repaired_if_due(
    updates.size, steps_per_repair,
  )
  if was_improper and not next.is_improper() { fail Problem.improper }
  next
}

// Numbers the updates' variables. The noise's come after the belief's own, and `after` has the
// result's. They're sorted by name, so that their order doesn't even change the rounding.
fn moves_of(updates: [Update], own: Set<Text>, noise: Set<Text>, after: Set<Text>) -> List<Move> {
  var before = copy own, updated = Set<Text>(), moves = List<Move>()
  for name in noise {
    if after.has(name) { fail Problem.repeated_variable(name) }
    before.add(name)
  }

  for update in updates {
    if not updated.add(update.name) { fail Problem.repeated_variable(update.name) }
    at = position_of(update.name, after)
    terms = terms_of(update.terms, before)
    moves.push(Move { at, terms, constant: read_number(update.constant) })
  }

  moves.sort_by(move => after.key_at(move.at)[..])
  moves
}

// Returns the coefficients of a weighted sum that aren't zero, in the order of `names`.
fn terms_of(sum: [(Text, F64)], names: Set<Text>) -> List<Term> {
  named = Set.of(sum.map(term => term.0))
  weights = weights_of(sum, named)
  var terms = List.filled_by(named.size, i => {
    Term { at: position_of(named.key_at(i), names), weight: weights[i] }
  })

  terms.retain(term => not term.weight.is_zero())
  terms.sort_by(term => term.at)
  terms
}
