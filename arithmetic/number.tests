fn number(x: F64) -> Number { Number.from_float(x) else panic("x is finite") }

expect Number.from_float(F64.nan()) is none and Number.from_float(F64.infinity()) is none
expect number(0.1).plus(number(0.2)).minus(number(0.3)).is_zero()
expect number(-0.0).is_zero()

test "a zero is recognized though rounding leaves something of it" {
  thirds = number(3.0).inverse()
  large = number(7e-30).inverse()
  rest = thirds.plus(large).minus(large).minus(thirds)
  expect rest.rounded() != 0.0
  expect rest.is_zero() and rest.blanked_if_zero().rounded() == 0.0
}

test "a number that rounding has lost isn't taken for zero" {
  large = number(7e-60).inverse()
  rest = one.plus(large).minus(large)
  expect rest.rounded() == 0.0 and not rest.is_zero()
}

test "only a float's own value cancels it" (a: F64, b: F64) {
  if a.is_finite() and b.is_finite() { expect number(a).minus(number(b)).is_zero() == (a == b) }
}

test "a sum is a leftover if the caller's rounding explains it, and not if it's just small" {
  third = number(1.0 / 3.0)
  expect third.plus(third).plus(third).minus(one).is_leftover(1.0)

  small = third.plus(number(1e-16)).minus(third)
  expect not small.is_leftover(1.0)
  expect small.is_leftover(1.0, limit: 2e-16)
}

test "the sway follows products and inverses" {
  (a, b) = (number(5.0 / 7.0), number(each(-3e-40, 1.9, 5e60) / 7.0))
  expect a.times(b).times(b.inverse()).sway.is_near(a.sway, 1e-14)
  expect a.times(a).sway.is_near(10.0 / 7.0 * a.sway, 1e-14) and a.sway != 0.0
}

expect number(0.333333333333).sway == 0.0 and number(0.3333333333333).sway != 0.0
