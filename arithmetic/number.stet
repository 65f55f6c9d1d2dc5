// Rounded numbers that still know whether they're exactly zero.
//
// Whether a variable is undetermined depends on whether a precision is zero, and floats can't say.
// What rounding leaves of a zero can be larger than a real but weak piece of evidence. So every
// calculation is done twice: in wide floats for its value, and in residues to recognize a zero.

import ./residue { Residue }
import ./wide { Wide }

// `bulk` is the size of the largest term that was added up to make the number. One that's far below
// its bulk is what's left of a cancellation, and any other is just small.
pub type Number { value: Wide, exact: Residue, pub readonly bulk: F64 }

// A sum is good to about 1e-32 of its bulk, so one that's this share of it has about five digits.
const least_share = 1e-27

pub const zero = term(Wide.from_float(0.0), 0)
pub const one = term(Wide.from_float(1.0), 1)

// Reads a float as the decimal that it prints as, so that 0.1 + 0.2 - 0.3 is exactly zero. Returns
// none for NaN and the infinities.
pub fn Number.from_float(x: F64) -> Number? {
  (digits, exponent) = try x.decimal_digits()
  term(Wide.from_decimal(digits, exponent), residue.from_decimal(digits, exponent))
}

// The value as it was calculated, which for a zero is whatever rounding left. See `cleaned`.
pub fn Number.rounded(self) -> F64 { @value.high }

pub fn Number.is_finite(self) -> Bool { @value.high.is_finite() }

// Whether the number would be zero if nothing had been rounded.
pub fn Number.is_zero(self) -> Bool { @exact == 0 }

// Drops the rounding error from a zero.
pub fn Number.cleaned(self) -> Number {
  if @is_zero() { zero } else { self }
}

// Returns a number that has no effect on values, and the same effect as this one on residues.
pub fn Number.without_value(self) -> Number { term(zero.value, @exact) }

pub fn Number.negated(self) -> Number {
  Number { value: @value.negated(), exact: residue.negated(@exact), bulk: @bulk }
}

pub fn Number.plus(self, other: Number) -> Number {
  Number {
    value: @value.plus(other.value),
    exact: residue.plus(@exact, other.exact),
    bulk: if other.bulk > @bulk { other.bulk } else { @bulk },
  }
}

pub fn Number.minus(self, other: Number) -> Number { @plus(other.negated()) }

pub fn Number.times(self, other: Number) -> Number {
  term(@value.times(other.value), residue.times(@exact, other.exact))
}

// Multiplies as `times` does, but scales the bulks too, so that an earlier cancellation still
// shows.
pub fn Number.scaled(self, factor: Number) -> Number {
  product = @times(factor)
  carried = max(@bulk * factor.rounded().abs(), @rounded().abs() * factor.bulk)
  product.with_bulk(max(product.bulk, carried))
}

pub fn Number.with_bulk(self, bulk: F64) -> Number { Number { ..self, bulk } }

// The size below which a number with this bulk has fewer than five digits.
pub fn Number.noise(self) -> F64 {
  if @is_zero() { 0.0 } else { @bulk * least_share }
}

// Whether cancellation may have left it with fewer than five digits, and with an error that also
// matters next to `spread`.
pub fn Number.is_swamped(self, spread: F64) -> Bool { @noise() > max(@rounded().abs(), spread) }

pub fn Number.inverse(self) -> Number {
  require not @is_zero()

  term(one.value.over(@value), residue.inverse(@exact))
}

fn term(value: Wide, exact: Residue) -> Number { Number { value, exact, bulk: value.high.abs() } }
