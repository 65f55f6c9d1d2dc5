import gaussian { Belief }

test "multiplying adds precisions" {
  both = Belief.normal("x", 1.0, 4.0).multiply(Belief.normal("x", 3.0, 0.5))
  expect both.precision("x", "x") == 2.25
}

test "a product has the variables of both factors, matched by name" {
  first = Belief.relation([("y", 1.0), ("x", -2.0)], 0.0, 1.0)
  product = first.with_relation([("z", 1.0), ("x", 3.0)], 5.0, 1.0).multiply(Belief.flat(["a"]))
  expect product.variables() == ["a", "x", "y", "z"]
  expect product.precision("x", "x") == 13.0
  expect product.precision("x", "y") == -2.0 and product.precision("y", "x") == -2.0
  expect product.precision("x", "z") == 3.0 and product.precision("y", "z") == 0.0
  expect product.precision("a", "a") == 0.0
}

test "terms with the same name add up, and a variable stays even if they cancel" {
  belief = Belief.relation([("x", 0.1), ("y", 1.0), ("x", 0.2), ("y", 1.0), ("x", -0.3)], 0.0, 1.0)
  expect belief.variables() == ["x", "y"]
  expect belief.precision("x", "x") == 0.0 and belief.precision("y", "y") == 4.0
}

test "a variance has to be positive and finite" {
  variance = each(0.0, -1.0, F64.infinity(), F64.nan())
  expect Belief.normal("x", 0.0, variance) fails :bad_variance(_)
}

test "means and coefficients have to be finite" {
  bad = each(F64.nan(), F64.infinity(), -F64.infinity())
  expect Belief.normal("x", bad, 1.0) fails :not_finite
  expect Belief.relation([("x", bad)], 0.0, 1.0) fails :not_finite
}

test "a precision that overflows is refused" {
  expect Belief.relation([("x", 1e200)], 0.0, 1.0) fails :out_of_range
  sharp = Belief.normal("x", 0.0, 1e-308)
  expect sharp.multiply(sharp) fails :out_of_range
}

expect Belief.flat(["x", "x"]).variables() == ["x"]
expect Belief.flat(["x"]).precision("x", "y") fails :unknown_variable("y")
