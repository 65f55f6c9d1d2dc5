fn distance(a: Wide, b: Wide) -> F64 { a.plus(b.negated()).high.abs() }

test "a small number survives being added to a large one" {
  large = Wide.from_float(1e20)
  expect large.plus(Wide.from_float(0.25)).plus(large.negated()).high == 0.25
}

test "decimals add up to 31 digits" {
  sum = Wide.from_decimal(1, -1).plus(Wide.from_decimal(2, -1))
  expect distance(sum, Wide.from_decimal(3, -1)) < 1e-31
}

test "a decimal keeps digits that an F64 can't" {
  odd = Wide.from_decimal(-99_999_999_999_999_999, 0)
  expect odd.plus(Wide.from_float(1e17)).high == 1.0
}

test "a float's own digits give that float back" {
  x = each(0.1, -1.0 / 3.0, 6.02e23, 1e-300, 1.2345678901234567e300, 5e-324)
  (digits, exponent) = x.decimal_digits() else panic("x is finite")
  expect Wide.from_decimal(digits, exponent).high == x
}

test "a product agrees with integer arithmetic" (a: i32, b: i32, left: i8, right: i8) {
  product = Wide.from_decimal(a, left).times(Wide.from_decimal(b, right))
  exact = Wide.from_decimal(Int(a) * b, Int(left) + right)
  expect distance(product, exact) <= 1e-30 * exact.high.abs()
}

test "division undoes multiplication" (a: Int, b: Int, exponent: i8) {
  if b == 0 { return }
  x = Wide.from_decimal(a, exponent)
  y = Wide.from_decimal(b, -7)
  expect distance(x.times(y).over(y), x) <= 1e-30 * x.high.abs()
}

test "a root has 30 digits, whatever the sign" (digits: u32, exponent: i8) {
  x = Wide.from_decimal(Int(digits) + 1, exponent)
  root = each(x, x.negated()).root()
  expect root.high > 0.0 and distance(root.times(root), x) <= 1e-30 * x.high
}

test "the error of a decimal is what rounding took from it" {
  (tenth, fifth) = (Wide.from_decimal(1, each(-1, -40, 60)), Wide.from_decimal(2, -1))
  rest = tenth.times(fifth).times(Wide.from_float(5.0)).plus(tenth.negated())
  expect (rest.high + rest.error).abs() <= 1e-46 * tenth.high
}

test "the error is just what's left of a calculation that should cancel" (a: Int, b: Int, c: Int) {
  if b == 0 { return }
  (x, y, z) = (Wide.from_decimal(a, -9), Wide.from_decimal(b, -3), Wide.from_decimal(c, -20))
  rest = x.over(y).plus(z).times(y).plus(x.negated()).plus(y.times(z).negated())
  expect (rest.high + rest.error).abs() <= 1e-45 * (x.high.abs() + (y.high * z.high).abs())
}

// Each round should give 1/3 back, and magnifies its error 100 times.
test "the error stays right as it grows past the number" {
  third = Wide.from_float(1.0).over(Wide.from_float(3.0))
  var x = third
  for _ in 0..20 {
    x = x.times(Wide.from_float(100.0)).plus(Wide.from_float(-33.0))
    wrong_by = x.plus(third.negated()).high
    expect (wrong_by + x.error).abs() <= 1e-10 * wrong_by.abs() + 1e-32
  }

  expect x.high.abs() > 1000.0
}
