// Rounded numbers that still know whether they're exactly zero.
//
// Whether a variable is undetermined depends on whether a precision is zero, and floats can't say.
// What rounding leaves of a zero can be larger than a real but weak piece of evidence. So every
// calculation is done twice: in wide floats for its value, and in residues to recognize a zero.
// algebra/ROUNDING.md says what each part of a number is used to decide.

part batch

import ./residue { Residue }
import ./terms { Term, are_rising, are_within }
import ./wide { Wide }

// `bulk` is the size of the largest term that was added up to make the number. One that's far below
// its bulk is what's left of a cancellation, and any other is just small.
//
// `sway` is the rate at which it would change, if each number that the caller may have rounded
// changed in proportion to itself, at an arbitrary rate between -1 and 1. Terms that only cancel
// because of the digits that they happen to have leave a large sway. Terms that would cancel anyway
// leave none.
pub type Number {
  pub readonly value: Wide,
  exact: Residue,
  pub readonly bulk: F64,
  pub readonly sway: F64,
}

// A decimal with fewer than 13 digits is taken to be just what the caller meant, so it has no sway.
const least_rounded_digits = 1_000_000_000_000

// A number only counts if it's this many times the most that it may be off by.
pub const five_digits = 1e5

// A sum is good to about 1e-32 of its bulk, so one that's this share of it has about five digits.
const least_share = 1e-27

// A sum's measured error is itself only good to this share of its bulk, or to this much if it has
// underflowed.
const unmeasured_share = 1e-46
const lost_to_underflow = 1e-320

// That's up to this share of a bound on the error.
const unmeasured_share_of_error = 1e-14

// A zero can drop an error of up to this share of its bulk, and leave the others as they are.
const max_dropped = 1e-25

// An answer is withheld once its measured error is this share of it.
pub const max_error = 5e-6

// A caller's own rounding can leave this much of a sum that was meant to cancel.
const max_leftover = 1e-13

// Beside sharp evidence, ours can leave this much.
const max_buried = 1e-11

// A prior that's so vague that relations still count as parallel can leave this much.
const max_left_by_prior = 1e-24

// The caller's rounding can leave this much of the sum's sway. That's far more, since a sway can be
// small by chance.
const max_leftover_of_sway = 1e-6

// It seldom leaves less than this. Such a sum has cancelled exactly, and what's left is real.
const least_leftover_of_sway = 1e-20

// A sway has 16 digits fewer than a value, so it means nothing unless it's this many times the
// value's error.
const least_sway_of_error = 1e17

// A sway is only an F64, so up to this share of a sum's bulk may be its own rounding error.
const sway_resolution = 1e-12

pub const zero = term(Wide.from_float(0.0), 0)
pub const one = term(Wide.from_float(1.0), 1)

// Reads a float as the decimal that it prints as, so that 0.1 + 0.2 - 0.3 is exactly zero. Returns
// none for NaN and the infinities.
pub fn Number.from_float(x: F64) -> Number? {
  // Most coefficients and constants are one of these, and reading any other number is slow.
  if x == 0.0 { return zero }
  if x == 1.0 { return one }

  (digits, exponent) = try x.decimal_digits()
  is_rounded = digits.abs() >= least_rounded_digits
  from_decimal(digits, exponent, if is_rounded { x * arbitrary_rate(x.abs().bits()) } else { 0.0 })
}

// Returns (a * b - c * c) / (a * b), with all of its digits however much cancels, since it
// subtracts whole numbers. It may be none if one product is over ten times the other.
pub fn Number.relative_determinant(a: F64, b: F64, c: F64) -> Number? {
  (a_digits, a_exponent) = try a.decimal_digits()
  (b_digits, b_exponent) = try b.decimal_digits()
  (c_digits, c_exponent) = try c.decimal_digits()
  places = a_exponent + b_exponent - 2 * c_exponent
  diagonal = try with_zeros(i128(a_digits) * b_digits, places)
  square = try with_zeros(i128(c_digits) * c_digits, -places)

  divisor = from_whole(diagonal)
  if divisor.is_zero() { return none }
  from_whole(diagonal - square).times(divisor.inverse())
}

// Two floats' digits multiply to 34 digits at most, so this leaves one to spare.
type Whole = i128 where -whole_limit < it < whole_limit

const whole_limit = i128(quintillion) * (quintillion / 10)
const quintillion = 1_000_000_000_000_000_000

// Puts `count` zeros after the digits, if that's positive.
fn with_zeros(digits: i128, count: Int) -> Whole? {
  var whole = try Whole.of(digits)
  for _ in 0..count { whole = try Whole.of(10 * whole) }
  whole
}

fn from_whole(whole: i128) -> Number {
  require -2 * whole_limit < whole < 2 * whole_limit

  from_decimal(Int(whole / quintillion), 18).plus(from_decimal(Int(whole % quintillion), 0))
}

fn from_decimal(digits: Int, exponent: Int, sway: F64 = 0.0) -> Number {
  require -400 <= exponent <= 400

  term(Wide.from_decimal(digits, exponent), residue.from_decimal(digits, exponent), sway)
}

// Hashes bits to a number of either sign, whose size is from 0.5 to 1. Equal floats were rounded
// alike, so they sway alike, and evidence that's divided out takes its sway with it. With only one
// product, doubling a float would always add the same to its rate, and sways could cancel.
fn arbitrary_rate(bits: u64) -> F64 {
  mixed = bits *% 0x9e37_79b9_7f4a_7c15
  rate = F64(((mixed ^ (mixed >> 32)) *% 0x9e37_79b9_7f4a_7c15) >> 11) * F64.epsilon() - 1.0
  0.5 * (rate + 1.0.copysign(rate))
}

// The value as it was calculated, which for a zero is whatever rounding left.
pub fn Number.rounded(self) -> F64 { @value.high }

// How far rounding has really moved it. That's infinite if the error has overflowed.
pub fn Number.error(self) -> F64 {
  if @value.error.is_nan() { F64.infinity() } else { @value.error.abs() }
}

// Whether rounding has reached its fifth digit, by an amount that also matters next to `spread`.
pub fn Number.has_drifted(self, spread: F64) -> Bool {
  @error() > max_error * max(@rounded().abs(), spread)
}

pub fn Number.is_finite(self) -> Bool { @value.high.is_finite() }

// Whether the number would be zero if nothing had been rounded.
pub fn Number.is_zero(self) -> Bool { @exact == 0 }

// Bits that look random once a calculation has gone on for a while, but are the same on every run.
pub fn Number.coins(self) -> Int { @exact }

// Drops the rounding error from a zero.
pub fn Number.blanked_if_zero(self) -> Number {
  if @is_zero() { zero } else { self }
}

// The same, but only for a fresh zero, whose error hasn't been building up. One that has is matched
// by errors in other numbers, and a track that dropped just this one at each step could magnify
// them.
pub fn Number.blanked_if_fresh_zero(self) -> Number {
  if @is_zero() and not (@rounded().abs() > max_dropped * @bulk) { zero } else { self }
}

// Whether it's a zero that has kept no rounding error.
pub fn Number.is_blank(self) -> Bool { @is_zero() and @rounded() == 0.0 }

// Returns a number that has no effect on values, and the same effect as this one on residues.
pub fn Number.without_value(self) -> Number { term(zero.value, @exact) }

// For a variance, a covariance or a power, whose rounding doesn't move relations out of parallel.
pub fn Number.without_sway(self) -> Number { Number { ..self, sway: 0.0 } }

pub fn Number.negated(self) -> Number {
  Number { value: @value.negated(), exact: residue.negated(@exact), bulk: @bulk, sway: -@sway }
}

pub inline fn Number.plus(self, other: Number) -> Number {
  Number {
    value: @value.plus(other.value),
    exact: residue.plus(@exact, other.exact),
    bulk: if other.bulk > @bulk { other.bulk } else { @bulk },
    sway: @sway + other.sway,
  }
}

pub fn Number.minus(self, other: Number) -> Number { @plus(other.negated()) }

pub inline fn Number.times(self, other: Number) -> Number {
  sway = @sway * other.rounded() + @rounded() * other.sway
  term(@value.times(other.value), residue.times(@exact, other.exact), sway)
}

// Multiplies as `times` does, but scales the bulks too, so that an earlier cancellation still
// shows.
pub fn Number.times_with_bulk(self, factor: Number) -> Number {
  product = @times(factor)
  carried = max(@bulk * factor.rounded().abs(), @rounded().abs() * factor.bulk)
  product.with_bulk(max(product.bulk, carried))
}

// A quicker `times_with_bulk`, for the power that a curve is raised to, which has no sway. The bulk
// is first raised to `least_bulk`.
pub fn Number.times_power(self, power: Number, least_bulk: F64) -> Number {
  size = if @rounded().abs() > least_bulk { @rounded().abs() } else { least_bulk }
  Number {
    value: @value.times(power.value),
    exact: residue.times(@exact, power.exact),
    bulk: (if @bulk > size { @bulk } else { size }) * power.bulk,
    sway: @sway * power.rounded(),
  }
}

pub fn Number.with_bulk(self, bulk: F64) -> Number { Number { ..self, bulk } }

// Records that it may be off by `error`, as a sum with a large enough bulk would be.
pub fn Number.with_error(self, error: F64) -> Number {
  @with_bulk(max(@bulk, five_digits * error / least_share)).off_either_way(error)
}

// Allows for what it has lost that's too small to measure, in case pooling makes that large again.
pub fn Number.blurred(self) -> Number {
  @off_either_way(max(unmeasured_share * @bulk, lost_to_underflow))
}

// Adds to the measured error, for something that the arithmetic couldn't see.
pub fn Number.off_by(self, error: F64) -> Number {
  Number { ..self, value: Wide { ..@value, error: @value.error + error } }
}

// Adds up to twice this error, by an arbitrary amount, so that those of two numbers don't cancel.
fn Number.off_either_way(self, error: F64) -> Number {
  @off_by(2.0 * error * arbitrary_rate(u64.wrap(@exact)))
}

// The size below which a number with this bulk has fewer than five digits.
pub fn Number.swamp_limit(self) -> F64 {
  if @is_zero() { 0.0 } else { @bulk * least_share }
}

// Whether cancellation or drift may have left it with fewer than five digits, and with an error
// that also matters next to `spread`.
pub fn Number.is_swamped(self, spread: F64) -> Bool {
  @swamp_limit() > max(@rounded().abs(), spread) or @has_drifted(spread)
}

// Whether it may be what's left when terms of size `bulk` were meant to cancel. For that it has to
// be small next to its sway, or else be no larger than `limit`. It may still hide a real number.
pub fn Number.is_leftover(self, bulk: F64, limit: F64 = 0.0) -> Bool {
  size = @rounded().abs()
  explained = max_leftover_of_sway * (@sway.abs() - sway_resolution * bulk)
  size <= max_leftover * bulk and (size <= explained or size <= limit)
}

// Whether it's a leftover that the rounding of the caller's own numbers accounts for, given that
// ours may have moved it by `error`.
pub fn Number.is_explained(self, bulk: F64, error: F64) -> Bool {
  @is_leftover(bulk) and is_rounding(@rounded().abs(), @sway.abs(), error)
}

// Whether its sway alone shows it to be such a leftover.
pub fn Number.is_only_rounding(self) -> Bool { @is_explained(@sway.abs(), @error()) }

// Whether it's what's left when terms of size `bulk` cancelled, and our own `error` is so large
// that it would hide whatever the caller's rounding had left.
pub fn Number.is_buried(self, bulk: F64, error: F64) -> Bool {
  @rounded().abs() <= min(error, max_buried * bulk) and error >= least_leftover_of_sway * bulk
}

// Whether it's more than rounding or a vague prior would leave of terms of size `bulk`, once its
// measured error has been taken out. `error` is a bound on that.
pub fn Number.is_real(self, bulk: F64, error: F64) -> Bool {
  value = @value.unmeasured().plus(Wide.from_float(@value.error))
  unmeasured = min(unmeasured_share_of_error * error, 10.0 * @error())
  is_negligible = value.high.abs() <= max(max_left_by_prior * bulk, unmeasured)
  not is_negligible and not Number { ..self, value }.is_explained(bulk, 0.0)
}

// Whether the caller's rounding would leave a number of this size, with this sway and this error.
pub fn is_rounding(size: F64, sway: F64, error: F64) -> Bool {
  sway > least_sway_of_error * error
    and least_leftover_of_sway * sway <= size <= max_leftover_of_sway * sway
}

pub fn Number.inverse(self) -> Number {
  require not @is_zero()

  value = one.value.over(@value)
  term(value, residue.inverse(@exact), -(@sway * value.high) * value.high)
}

fn term(value: Wide, exact: Residue, sway: F64 = 0.0) -> Number {
  Number { value, exact, bulk: value.high.abs(), sway }
}
