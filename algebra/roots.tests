import ../arithmetic/number { one }

fn number(x: F64) -> Number { Number.from_float(x) else panic("x is finite") }

fn of_relation(weight: F64, variance: F64, seed: u64) -> Roots {
  var roots = no_roots
  roots.add_relation(number(weight), variance, seed)
  roots
}

fn sum(a: Roots, b: Roots) -> Roots {
  var roots = a
  roots.add(b)
  roots
}

test "a floor is never above the precision, even if the same relation comes many times" {
  (seed, count) = (u64(each(0..100)), each(1, 1000))
  var roots = no_roots
  for _ in 0..count { roots.add(of_relation(3.0, 4.0, seed)) }

  precision = F64(count) * 9.0 / 4.0
  expect 0.01 * precision < roots.floor(F64(count)).least_root([]).powi(2) <= precision
}

test "a precision shows far below where a Number would lose it" {
  // With x + y sharp and a vague prior on y, eliminating x leaves just the prior.
  x = of_relation(1.0, 0.7, 1)
  var y = sum(x, of_relation(1.0, 1e50, 2))
  y.add_multiple(one.negated(), x)
  expect 1e-26 < y.floor(2.0).least_root([]) <= 1e-25

  y.distrust(1e-26, 3)
  expect y.floor(2.0).least_root([]) == 0.0
}

test "a variable has no floor if another can take up its evidence" {
  (x, y) = (of_relation(1.0, 1.0, 1), of_relation(0.3, 1.0, 1))
  expect x.floor(1.0).least_root([y.floor(1.0)]) == 0.0

  pinned = sum(y, of_relation(1.0, 1.0, 2))
  expect 0.0 < x.floor(2.0).least_root([pinned.floor(2.0)]) <= (1.0 / 1.09).sqrt()
}

test "a variable has no floor if a division may have cancelled its evidence" {
  (prior, other) = (of_relation(1.0, 1.0, 1), of_relation(2.0, 4.0, 2))
  expect sum(prior, other.reciprocal()).floor(2.0).least_root([]) == 0.0
  expect sum(prior, of_relation(1.0, 1e10, 2).reciprocal()).floor(2.0).least_root([]) > 0.0
}

test "what the rounding of 1/3 leaves is parallel, and a small coefficient isn't" {
  var thirds = of_relation(-1.0, 1.0, 1)
  thirds.add_multiple(number(3.0), of_relation(1.0 / 3.0, 1.0, 1))
  expect thirds.floor(1.0).is_parallel
  expect not of_relation(1e-16 / 3.0, 1.0, 1).floor(1.0).is_parallel
}
