fn distance(a: Wide, b: Wide) -> F64 { a.plus(b.negated()).high.abs() }

test "a small number survives being added to a large one" {
  large = Wide.from_float(1e20)
  expect large.plus(Wide.from_float(0.25)).plus(large.negated()).high == 0.25
}

test "decimals add up to 31 digits" {
  sum = Wide.from_decimal(1, -1).plus(Wide.from_decimal(2, -1))
  expect distance(sum, Wide.from_decimal(3, -1)) < 1e-31
}

test "a decimal keeps digits that an F64 can't" {
  odd = Wide.from_decimal(-99_999_999_999_999_999, 0)
  expect odd.plus(Wide.from_float(1e17)).high == 1.0
}

test "a float's own digits give that float back" {
  x = each(0.1, -1.0 / 3.0, 6.02e23, 1e-300, 1.2345678901234567e300, 5e-324)
  (digits, exponent) = x.decimal_digits() else panic("x is finite")
  expect Wide.from_decimal(digits, exponent).high == x
}

test "a product agrees with integer arithmetic" (a: i32, b: i32, left: i8, right: i8) {
  product = Wide.from_decimal(a, left).times(Wide.from_decimal(b, right))
  exact = Wide.from_decimal(Int(a) * b, Int(left) + right)
  expect distance(product, exact) <= 1e-30 * exact.high.abs()
}

test "division undoes multiplication" (a: Int, b: Int, exponent: i8) {
  if b == 0 { return }
  x = Wide.from_decimal(a, exponent)
  y = Wide.from_decimal(b, -7)
  expect distance(x.times(y).over(y), x) <= 1e-30 * x.high.abs()
}

test "a root has 30 digits, whatever the sign" (digits: u32, exponent: i8) {
  x = Wide.from_decimal(Int(digits) + 1, exponent)
  root = each(x, x.negated()).root()
  expect root.high > 0.0 and distance(root.times(root), x) <= 1e-30 * x.high
}
