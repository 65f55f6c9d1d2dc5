// The floats of several numbers side by side, so that vector instructions can work on them at once.
// There's no such instruction for residues, so those are worked out one at a time.

part of number

pub const lanes = 4

pub type Lane = Int where 0 <= it < lanes

type Floats = [F64; lanes]

pub type Batch { highs: Floats, lows: Floats, errors: Floats, bulks: Floats, sways: Floats }

const zeros: Floats = [0.0; lanes]

pub const empty_batch = Batch {
  highs: zeros,
  lows: zeros,
  errors: zeros,
  bulks: zeros,
  sways: zeros,
}

pub inline fn Batch.put(edit self, i: Lane, number: Number) {
  (@highs[i], @lows[i], @errors[i]) = (number.value.high, number.value.low, number.value.error)
  (@bulks[i], @sways[i]) = (number.bulk, number.sway)
}

pub inline fn Batch.add_multiple(edit self, factor: Number, other: Batch) {
  for i in 0..lanes {
    @put(i, @number(i, 0).plus(factor.times(other.number(i, 0))))
  }
}

// Returns entry + factor * weight, given that this lane has its floats.
pub inline fn Batch.sum(self, i: Lane, entry: Number, factor: Number, weight: Number) -> Number {
  @number(i, residue.plus(entry.exact, residue.times(factor.exact, weight.exact)))
}

inline fn Batch.number(self, i: Lane, exact: Residue) -> Number {
  value = Wide { high: @highs[i], low: @lows[i], error: @errors[i] }
  Number { value, exact, bulk: @bulks[i], sway: @sways[i] }
}
