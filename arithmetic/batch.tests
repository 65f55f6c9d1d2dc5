import random

fn any_number(edit rng: random.Rng) -> Number {
  choices = [0.0, 1.0, -1.0, 0.1, 1.0 / 3.0, -7e20]
  Number.from_float(choices[rng.below(choices.size)]) else panic("it's finite")
}

test "terms that are added in batches give what they would one at a time" (seed: u64) {
  var rng = random.new(seed)
  var entries = List.filled_by(15, _ => any_number(edit rng)), terms = List<Term>()
  for at in 0..entries.size {
    if rng.chance(0.7) { terms.push(Term { at, weight: any_number(edit rng) }) }
  }

  factor = any_number(edit rng)
  var expected = copy entries
  for term in terms {
    expected[term.at] = expected[term.at].plus(factor.times(term.weight)).blanked_if_fresh_zero()
  }

  add_multiple(edit entries, factor, terms)
  expect entries == expected
}
