import gaussian { Belief }
import ./helpers { gap }

fn noisy_copy() -> Belief {
  Belief.normal("x", 0.0, 3.0).with_relation(gap("y", "x"), 0.0, 1.0)
}

test "an observed variable is removed, and informs the rest" {
  seen = noisy_copy().observe([("y", 8.0)])
  expect seen.variables() == ["x"]
  expect seen.summary().mean("x") == 6.0 and seen.summary().variance("x") == 0.75
}

test "observing one variable anchors those that were only known relative to it" {
  games = Belief.relation(gap("a", "b"), 2.0, 1.0).with_relation(gap("b", "c"), 1.0, 1.0)
  summary = games.observe([("c", 1500.0)]).summary()
  expect summary.mean("a") == 1503.0 and summary.variance("a") == 2.0
}

test "an improper belief can be proper once a variable is fixed" {
  improper = noisy_copy().divide(Belief.normal("y", 0.0, 1.0))
  expect improper.is_improper()
  expect improper.observe([("y", 8.0)]).summary().mean("x") == 6.0
  expect noisy_copy().divide(Belief.normal("x", 0.0, 0.1)).observe([("y", 8.0)]).is_improper()
}

test "a variable can be named twice, but not with two values" {
  expect noisy_copy().observe([("y", 8.0), ("y", 8.0)]).summary().mean("x") == 6.0
  expect noisy_copy().observe([("y", 8.0), ("y", 9.0)]) fails :conflicting_values("y")
}

expect noisy_copy().observe([("x", 1.0), ("y", 2.0)]).variables().is_empty()
expect noisy_copy().observe([("z", 1.0)]) fails :unknown_variable("z")
expect noisy_copy().observe([("x", F64.nan())]) fails :not_finite
expect Belief.relation(gap("x", "y"), 0.0, 1e-100).observe([("x", 1e300)]) fails :out_of_range
