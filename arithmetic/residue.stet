// Exact arithmetic modulo a large prime.
//
// Every fraction has a residue, and adding, multiplying or dividing fractions does the same to
// their residues. So a calculation whose exact answer is zero has a residue of zero, however long
// it was. Any other answer has one chance in 4.6e18 of that.

// A prime just below 2^62 is quick to reduce by. The gap isn't a small number, so that powers of
// two don't have the same residues as numbers that people write.
const gap = 314_159_777
const prime = (1 << 62) - gap
const tenth = inverse(10)

// From 10^-400 to 10^400.
const powers_of_ten: List<Residue> =
  List.filled_by(801, i => power(if i < 400 { tenth } else { 10 }, (i - 400).abs()))

pub type Residue = Int where 0 <= it < prime

// Returns the residue of digits * 10^exponent.
pub fn from_decimal(digits: Int, exponent: Int) -> Residue {
  require -400 <= exponent <= 400

  times(digits.floor_mod(prime), powers_of_ten[exponent + 400])
}

pub fn negated(a: Residue) -> Residue {
  claim (a + result) % prime == 0

  if a == 0 { 0 } else { prime - a }
}

pub fn plus(a: Residue, b: Residue) -> Residue {
  claim result == (a + b) % prime

  // A branch here would be mispredicted half of the time.
  a + b - prime * Int(a + b >= prime)
}

pub fn times(a: Residue, b: Residue) -> Residue {
  claim result == (a * b) % prime

  folded = Int(fold(fold(i128(a) * b)))
  if folded >= prime { folded - prime } else { folded }
}

// Returns the number that gives 1 when it's multiplied by `a`, by Euclid's algorithm.
pub fn inverse(a: Residue) -> Residue {
  require a != 0

  // Each remainder is its factor times `a`.
  var earlier: Int = prime, earlier_factor: Residue = 0, remainder: Residue = a, factor: Residue = 1
  while remainder > 1 {
    next_factor = plus(earlier_factor, negated(times(earlier / remainder, factor)))
    (earlier, remainder) = (remainder, earlier % remainder)
    (earlier_factor, factor) = (factor, next_factor)
  }

  factor
}

// Makes a number about 33 bits shorter and keeps its residue, since 2^62 has the residue `gap`.
inline fn fold(x: i128) -> i128 { (x >> 62) * gap + (x & ((1 << 62) - 1)) }

fn power(base: Residue, exponent: Int) -> Residue {
  var product: Residue = 1, square = base, rest = exponent
  while rest > 0 {
    if rest % 2 == 1 { product = times(product, square) }
    square = times(square, square)
    rest /= 2
  }

  product
}
