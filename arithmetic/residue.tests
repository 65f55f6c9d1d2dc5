test "a product is the remainder of the whole product" (a: Residue, b: Residue) {
  expect i128(times(a, b)) == (i128(a) * b) % prime
}

test "a number times its inverse is one" (a: Residue) {
  if a != 0 { expect times(a, inverse(a)) == 1 }
}

expect times(prime - 1, prime - 1) == 1
expect plus(from_decimal(1, -1), from_decimal(2, -1)) == from_decimal(3, -1)
expect from_decimal(-25, 2) == negated(2500)
