// What's left of a cancellation may be real evidence, or just the rounding of the caller's own
// numbers. Only the second may be ignored.

import gaussian { Belief }
import random
import ./helpers { gap }

fn any_coefficient(edit rng: random.Rng, exponent: Int = 0) -> F64 {
  F64.from_decimal(rng.between(11, 99) * (2 * rng.below(2) - 1), exponent - 1)
}

fn any_variance(edit rng: random.Rng, exponent: Int = 0) -> F64 {
  any_coefficient(edit rng, exponent).abs()
}

// The belief that x is 5, with a variance of 2, has to read back or else be withheld, whether or
// not the other variables are forgotten first. A mean is promised to about five digits.
fn expect_nothing_learned(evidence: Belief) {
  whole = evidence.multiply(Belief.normal("x", 5.0, 2.0))
  summary = match each(0..3) {
    0 => whole.summary()
    1 => whole.forget(["y"]).summary()
    else => whole.marginal(["x"]).summary()
  }

  if summary.variance("x") is some(variance) { expect variance.is_near(2.0, 1e-4) }
  if summary.mean("x") is some(mean) { expect mean.is_near(5.0, 2.5e-4) }
}

fn is_right_or_none(answer: F64?, expected: F64) -> Bool {
  (answer else expected).is_near(expected, 1e-5 * expected.abs())
}

// Reads a variable from the belief and from its marginal, either of which may withhold it.
fn expect_right_or_withheld(belief: Belief, name: Str, mean: F64, variance: F64) {
  {
    summary = (if each(false, true) { belief.marginal([name]) } else { belief }).summary()
    expect is_right_or_none(summary.variance(name), variance)
    expect is_right_or_none(summary.mean(name), mean)
  } catch :lost_to_rounding {}
}

test "a link that's too faint to count isn't taken for no link" {
  (small, large) = each((1e-14, 1e14), (1.0, 1e30))
  belief = Belief.normal("level", 13.0, 70.0)
    .with_relation([("level", 1.0), ("drift", small)], 0.0, 0.001)
    .with_relation([("level", 1.0), ("drift", large), ("total", -1.0)], 0.0, 0.7)
  expect_right_or_withheld(belief, "level", 13.0, 70.0)
}

// The quotient only says how b follows c, which is unknown.
test "nor is one that's left by dividing a belief by its own marginal" {
  whole = Belief.normal("b", 2.8, 1e-20).with_relation(gap("b", "c"), 6.9, 7e40)
  belief = whole.divide(whole.marginal(["c"])).multiply(Belief.normal("b", -9.7, 7e-20))
  wider = belief.with_relation([("b", 0.1), ("c", 0.3), ("total", 1.0)], -2.8, 1e7)
  expect_right_or_withheld(wider, "b", -9.7, 7e-20)
}

test "nor is one beside coefficients that happen to cancel, when none of them was rounded" {
  belief = Belief.relation([("a", -2.0), ("b", -1.0), ("c", 0.5)], -8.0, 1.0)
    .with_relation([("c", 5e-20), ("a", 1.0)], -8.0, 2.0)
    .with_relation([("b", 1.0), ("c", 0.5), ("d", -1.0)], 2.8, 3.0)
    .with_relation([("a", 1e16), ("d", 2.0)], 5.5, 1.0)
  expect is_right_or_none(belief.summary().variance_of(gap("c", "d")), 12.0040)
}

// Each relation brings in a variable of its own that's unknown, so neither says anything about x.
test "a relation to an unknown variable says nothing, however lopsided its coefficients are" {
  var rng = random.new(each(0..500))
  (small, large) = (-rng.between(0, 10), rng.between(0, 10))
  first: List<(Text, F64)> = [("x", 1.0), ("y", any_coefficient(edit rng, small))]
  second = gap("z", "x") + [("y", any_coefficient(edit rng, large))]
  wide = Belief.relation(second, 1.0, any_variance(edit rng))

  var evidence = Belief.relation(first, -3.0, any_variance(edit rng)).multiply(wide)
  if rng.chance(0.3) { evidence = evidence.divide(wide) }
  expect_nothing_learned(evidence) catch :lost_to_rounding {}
}

test "nor do two relations to two unknown variables, however far off the fainter one is" {
  var rng = random.new(each(0..500))
  names = ["x", "y", "z"]
  terms = names.map(name => ("{name}", any_coefficient(edit rng)))
  sharp = Belief.relation(terms, 0.6, any_variance(edit rng, -rng.between(8, 17)))

  // These coefficients can't be parallel to the first ones.
  others: List<(Text, F64)> = [("y", 1.0), ("z", 17.0)]
  value = any_coefficient(edit rng, rng.between(5, 25))
  evidence = sharp.with_relation(others, value, any_variance(edit rng, rng.between(10, 20)))
  expect_nothing_learned(evidence) catch :lost_to_rounding {}
}

// The prior on y is too vague to matter, but it leaves x a link to z that's nothing but rounding.
test "nor does a relation to an unknown variable and one whose mean is huge" {
  var rng = random.new(each(0..500))
  terms = ["x", "y", "z"].map(name => ("{name}", any_coefficient(edit rng)))
  sharp = Belief.relation(terms, 0.6, any_variance(edit rng, -rng.between(8, 17)))

  mean = any_coefficient(edit rng, rng.between(10, 30))
  far = Belief.normal("z", mean, any_variance(edit rng, rng.between(-3, 6)))
  evidence = sharp.multiply(far).multiply(Belief.normal("y", 0.0, 1e60))
  expect_nothing_learned(evidence) catch :lost_to_rounding {}
}

// The relation is up to 1e30 times weaker than what y has had. Any weaker, and it leaves no digits
// to go by, which is an open question in NOTES.md.
test "nor does a relation to an unknown variable that stronger evidence has worn down" {
  var rng = random.new(each(0..500))
  pair = Belief.relation(gap("x", "w"), 0.0, any_variance(edit rng, -rng.between(20, 24)))
  (lever, strength) = (rng.between(0, 4), rng.between(20, 24))
  terms: List<(Text, F64)> = [("x", 1.0), ("y", any_coefficient(edit rng, lever))]
  strong = Belief.relation(terms, 0.0, any_variance(edit rng, -strength))

  variance = any_variance(edit rng, rng.between(21, 27) - strength - 2 * lever)
  evidence = pair.with_relation(gap("x", "y"), 1.0, variance).multiply(strong).divide(strong)
  expect_nothing_learned(evidence) catch :lost_to_rounding {}
}

test "a fit always gives the coefficients that its nearly parallel columns don't involve" {
  var rng = random.new(each(0..100) + each(0, 1000)), fit = Belief.flat([])
  variance = any_variance(edit rng, rng.between(-12, 4))
  (scale, shift) = (1.0 / any_coefficient(edit rng), any_coefficient(edit rng, 1))
  for _ in 0..12 {
    (x, wind) = (30.0 * rng.float(), rng.float())
    terms: List<(Text, F64)> = [("a", x), ("b", x * scale + shift), ("c", 1.0), ("wind", wind)]
    fit = fit.with_relation(terms, 2.0 * x + 3.0 * wind, variance)
  }

  if rng.chance(0.5) {
    outlier = Belief.relation([("a", 5.3), ("b", 77.0), ("wind", 2.2)], 1e3, variance)
    fit = fit.multiply(outlier).divide(outlier)
  }

  for belief in [fit, fit.marginal(["wind"])] {
    expect belief.summary().mean("wind") is some(mean) and mean.is_near(3.0, 1e-9)
  }
}
