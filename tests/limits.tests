// The limits on faint evidence, vague priors, parallel sums and lopsided matrices, tried from both
// sides, and how rounding error and overflow travel. Other limits are tested with their own calls,
// if at all.

import gaussian { Belief }
import ./helpers { after_removing, gap, heir, is_near }

// Leaves a variable's evidence as it was, but for the rounding error of a precision of 1e30.
fn worn(belief: Belief, name: Str) -> Belief {
  after_removing(belief, Belief.normal(name, 0.0, 1.000000007e-30))
}

test "evidence counts until it's 1e25 times weaker than the strongest" {
  variance = worn(Belief.normal("x", 1.0, 3e-6), "x").summary().variance("x")
  expect variance is some(v) and v.is_near(3e-6, 1e-5 * v)
  expect worn(Belief.normal("x", 1.0, 3e-5), "x").summary().variance("x") is none
}

test "negative precision counts until it's 1e25 times weaker than the strongest" {
  expect worn(Belief.flat([]).divide(Belief.normal("x", 1.0, 3e-6)), "x").is_improper()

  faint = worn(Belief.flat([]).divide(Belief.normal("x", 1.0, 3e-5)), "x")
  expect not faint.is_improper() and faint.summary().variance("x") is none
}

// Returns a belief in which x and y have this link, and precisions that are too faint to count.
fn linked_by(link: F64) -> Belief {
  sum = Belief.relation([("x", 1.0), ("y", 1.0)], 0.0, 2.0 / link)
  saddle = sum.divide(Belief.relation(gap("x", "y"), 0.0, 2.0 / link))
  priors = Belief.normal("x", 0.0, 1.0).multiply(Belief.normal("y", 0.0, 1.0))
  worn(worn(saddle.multiply(priors), "x"), "y")
}

test "a link that's stronger than its precisions allow is improper until it's too faint to count" {
  expect linked_by(3e5).is_improper()
  expect linked_by(3e5).forget(["x"]) fails :improper
  expect not linked_by(3e4).is_improper()
  expect linked_by(3e4).summary().undetermined() == ["x", "y"]
}

// Whether the gap between x and y is given, beside this many unknown variables with vague priors.
fn gives_gap(prior: F64, unknowns: Int, is_worn: Bool = false) -> Bool {
  names = List.filled_by(unknowns, i => "z{i}")
  var belief = Belief.relation(gap("x", "y"), 1.0, 3.0)
    .with_relation(gap("x", "w") + names.map(name => (name, 0.7)), 0.0, 1.0)
  for name in names + ["x", "y"] { belief = belief.multiply(Belief.normal(name, 2.0, prior)) }
  if is_worn {
    belief = after_removing(belief, Belief.normal("x", 0.0, 1.0))
  }

  is_near(belief.summary().variance_of(gap("x", "y")), 3.0)
}

test "a vague prior can be told from a faint link until it's about 1e50 times weaker" {
  expect gives_gap(1e50, 0) and not gives_gap(1e56, 0)
}

test "after stronger evidence is divided out, a vague prior can only be about 1e29 times weaker" {
  expect gives_gap(1e28, 0, is_worn: true) and not gives_gap(1e30, 0, is_worn: true)
}

test "vague priors can be told from faint links in up to eight connected directions" {
  expect gives_gap(1e40, 7) and not gives_gap(1e40, 8)
}

test "a precision counts down to 1e-290" {
  expect is_near(Belief.normal("x", 1.0, 3e289).summary().variance("x"), 3e289)
  expect Belief.normal("x", 1.0, 3e290).summary().variance("x") is none
  expect Belief.joint(["x"], [1.0], [[3e-291]]) fails :bad_covariance
}

test "rounding error goes with a belief into any product, in either order" {
  (name, belief) = each(("x", worn(Belief.normal("x", 1.0, 3e-2), "x")), ("z", heir()))
  other = each(Belief.flat([]), Belief.normal(name, 5.0, 1e15))
  expect belief.multiply(other).summary().undetermined() == [name]
  expect other.multiply(belief).summary().undetermined() == [name]
  expect other.divide(belief).summary().undetermined() == [name]
}

test "rounding error is gone once all of the evidence has been divided out" {
  belief = each(worn(Belief.normal("z", 1.0, 3e-2), "z"), heir(), with_error_written_off())
  expect belief.divide(belief).multiply(Belief.normal("z", 1.0, 1e60)).summary().mean("z") == 1.0
}

fn with_error_written_off() -> Belief {
  copied = Belief.normal("x", 100.0, 3.0).with_relation(gap("y", "x"), 0.0, 7e-20)
  copied.with_relation(gap("z", "y"), 0.0, 1.0).marginal(["z"])
}

// Here x and y move together by any amount, and w moves by `excess` of that.
fn nearly_parallel(excess: F64) -> Belief {
  pair = Belief.normal("x", 0.0, 1e60).with_relation(gap("x", "y"), 0.0, 1.0)
  pair.with_relation([("w", 1.0), ("x", 1.0), ("y", -1.0 - excess)], 2.0, 1e12)
}

test "sums count as parallel if they're within about 1e-13 of it" {
  expect is_near(nearly_parallel(2e-14).summary().mean("w"), 2.0)
  expect is_near(nearly_parallel(2e-14).marginal(["w"]).summary().mean("w"), 2.0)
  expect nearly_parallel(5e-13).summary().mean("w") is none
  expect nearly_parallel(5e-13).marginal(["w"]) fails :lost_to_rounding
}

test "a covariance matrix may be lopsided by 1e-6 in a correlation, in any units" {
  (x, y) = each((1.0, 1.0), (1e-50, 1e10), (1e40, 1e30))
  expect lopsided(x, y, 1.1e-6) fails :bad_covariance
  expect lopsided(x, y, -1.1e-6) fails :bad_covariance

  // The two entries are averaged.
  covariance = lopsided(x, y, 0.9e-6).summary().covariance("x", "y")
  expect is_near(covariance, 0.50000045 * x * y)
}

// x and y are the standard deviations.
fn lopsided(x: F64, y: F64, asymmetry: F64) -> Belief {
  rows: List<List<F64>> = [[x * x, 0.5 * x * y], [(0.5 + asymmetry) * x * y, y * y]]
  Belief.joint(["x", "y"], [0.0, 0.0], rows)
}

test "information that overflows is refused, wherever it comes from" {
  expect Belief.normal("x", 1e300, 1e-100) fails :out_of_range

  far = Belief.normal("x", 1e300, 1.0).with_relation([("x", 1.0), ("y", 1e10)], 0.0, 1.0)
  expect far.multiply(Belief.flat(["z"])).forget(["x"]) fails :out_of_range
}
