// Adds a multiple of a weighted sum to a row of numbers, a batch of terms at a time.
//
// A batch has the floats of several numbers side by side, so that vector instructions can work on
// them at once. There's no such instruction for residues, so those are worked out one at a time.

part of number

const lanes = 4

type Lane = Int where 0 <= it < lanes

type Floats = [F64; lanes]

type Batch { highs: Floats, lows: Floats, errors: Floats, bulks: Floats, sways: Floats }

const zeros: Floats = [0.0; lanes]

const empty_batch = Batch { highs: zeros, lows: zeros, errors: zeros, bulks: zeros, sways: zeros }

// Adds factor * weight to each term's entry. Solving or reading a large belief spends nearly all of
// its time here.
pub simd fn add_multiple(edit entries: [Number], factor: Number, terms: [Term]) {
  proved require are_within(terms, entries.size), are_rising(terms)

  var done: Size = 0
  while done + lanes <= terms.size {
    batch = terms[done..done + lanes]
    var sums = empty_batch, weights = empty_batch, has_zero = false
    for i in 0..lanes {
      sums.put(i, entries[batch[i].at])
      weights.put(i, batch[i].weight)
    }

    sums.add_multiple(factor, weights)
    for i in 0..lanes {
      edit entry = entries[batch[i].at]
      entry = sums.sum(i, entry, factor, batch[i].weight)
      has_zero = has_zero | entry.is_zero()
    }

    if has_zero {
      for term in batch { entries[term.at] = entries[term.at].blanked_if_fresh_zero() }
    }

    done += lanes
  }

  for term in terms[done..] {
    entries[term.at] = entries[term.at].plus(factor.times(term.weight)).blanked_if_fresh_zero()
  }
}

inline fn Batch.put(edit self, i: Lane, number: Number) {
  (@highs[i], @lows[i], @errors[i]) = (number.value.high, number.value.low, number.value.error)
  (@bulks[i], @sways[i]) = (number.bulk, number.sway)
}

inline fn Batch.add_multiple(edit self, factor: Number, other: Batch) {
  for i in 0..lanes {
    @put(i, @number(i, 0).plus(factor.times(other.number(i, 0))))
  }
}

// Returns entry + factor * weight, given that this lane has its floats.
inline fn Batch.sum(self, i: Lane, entry: Number, factor: Number, weight: Number) -> Number {
  @number(i, residue.plus(entry.exact, residue.times(factor.exact, weight.exact)))
}

inline fn Batch.number(self, i: Lane, exact: Residue) -> Number {
  value = Wide { high: @highs[i], low: @lows[i], error: @errors[i] }
  Number { value, exact, bulk: @bulks[i], sway: @sways[i] }
}
