// Floats with about 32 digits, each held as the sum of two F64s ("double-double" arithmetic).
//
// A precision is a sum of squares, so it needs twice the digits of the numbers that it was made
// from. With plain F64s, a sharp relation would wipe out a vague prior that's added to it.
//
// No bound can say how rounding error fares over a long run. A track may magnify it or damp it,
// pooling a belief with itself doubles it, and dividing by that belief takes it out again. So each
// operation also works out just what it rounded away, and carries its operands' errors along with
// their signs.

// `high` is the F64 nearest to the number, and `low` is what that leaves over. Adding `error` would
// give the exact answer, to about 48 digits of the largest term that went into it.
pub data Wide { high: F64, low: F64, error: F64 = 0.0 }

// Below this, a wide float starts to lose digits to underflow.
pub const least_with_all_digits = 1e-290

const powers_of_five: List<Wide> = List.filled_by(401, exponent => power_of_five(exponent))

pub fn Wide.from_float(x: F64) -> Wide { Wide { high: x, low: 0.0 } }

// Returns digits * 10^exponent.
pub fn Wide.from_decimal(digits: Int, exponent: Int) -> Wide {
  require -400 <= exponent <= 400

  // An Int can have more bits than an F64, but each of its halves fits.
  whole = exact_sum(F64(digits >> 32).ldexp(32), F64(digits & 0xffff_ffff))

  // 10^400 would overflow, but 5^400 doesn't, and scaling by a power of two is exact.
  fives = powers_of_five[exponent.abs()]
  scaled = if exponent < 0 { whole.over(fives) } else { whole.times(fives) }
  (high, low) = (scaled.high.ldexp(exponent), scaled.low.ldexp(exponent))
  Wide { high, low, error: scaled.error.ldexp(exponent) }.allowing_for_underflow()
}

// Drops the measured error, which also saves the work of measuring it.
pub inline fn Wide.unmeasured(self) -> Wide { Wide { ..self, error: 0.0 } }

pub fn Wide.negated(self) -> Wide { Wide { high: -@high, low: -@low, error: -@error } }

// The error is about 1e-32 of the larger operand, even if the two nearly cancel.
pub inline fn Wide.plus(self, other: Wide) -> Wide {
  (highs, lows) = (exact_sum(@high, other.high), exact_sum(@low, other.low))
  rest = exact_sum(highs.low, lows.high)
  Wide { ..exact_sum(highs.high, rest.high), error: @error + other.error + (lows.low + rest.low) }
}

pub inline fn Wide.times(self, other: Wide) -> Wide {
  highs = exact_product(@high, other.high)
  (left, right) = (exact_product(@high, other.low), exact_product(@low, other.high))
  crossed = exact_sum(left.high, right.high)
  rest = exact_sum(highs.low, crossed.high)

  lost = (left.low + right.low) + (crossed.low + rest.low) + @low * other.low
  carried = (@high + @error) * other.error + @error * other.high
  Wide { ..exact_sum(highs.high, rest.high), error: carried + lost }
}

pub fn Wide.over(self, divisor: Wide) -> Wide {
  guess = @high / divisor.high
  quotient = exact_sum(guess, @remainder(divisor, Wide.from_float(guess)).high / divisor.high)
  remainder = @remainder(divisor, quotient)
  error = (remainder.high + remainder.error) / (divisor.high + divisor.error)
  Wide { ..quotient, error }.allowing_for_underflow()
}

inline fn Wide.remainder(self, divisor: Wide, quotient: Wide) -> Wide {
  @plus(divisor.times(quotient.negated()))
}

// What underflow takes is too small to measure, but a huge precision may multiply it later. So the
// error gets twice the smallest float, which is more than that.
fn Wide.allowing_for_underflow(self) -> Wide {
  if not (0.0 < @high.abs() < least_with_all_digits) { return self }
  Wide { ..self, error: @error + 1e-323.copysign(@error) }
}

// The square root of its absolute value, which mustn't be zero. Its error isn't measured.
pub fn Wide.root(self) -> Wide {
  size = if @high < 0.0 { @negated() } else { self }
  guess = size.high.sqrt()
  remainder = guess.mul_add(-guess, size.high) + size.low
  exact_sum(guess, remainder * (0.5 / guess))
}

// Adds two floats and keeps the rounding error. This is Knuth's two-sum, and regrouping it would
// make that error zero.
fn exact_sum(a: F64, b: F64) -> Wide {
  high = a + b
  share_of_b = high - a
  Wide { high, low: (a - (high - share_of_b)) + (b - share_of_b) }
}

fn exact_product(a: F64, b: F64) -> Wide {
  high = a * b
  Wide { high, low: a.mul_add(b, -high) }
}

fn power_of_five(exponent: Int) -> Wide {
  require 0 <= exponent < 1 << 9

  var power = Wide.from_float(1.0)
  for bit in reverse 0..9 {
    power = power.times(power)
    if ((exponent >> bit) & 1) == 1 { power = power.times(Wide.from_float(5.0)) }
  }

  power
}
