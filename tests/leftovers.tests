// What's left of a cancellation may be real evidence, or just the rounding of the caller's own
// numbers. Only the second may be ignored.

import gaussian { Belief }
import random
import ./helpers { gap, is_about, is_right_or_withheld }

fn any_coefficient(edit rng: random.Rng, exponent: Int = 0) -> F64 {
  F64.from_decimal(rng.between(11, 99) * (2 * rng.below(2) - 1), exponent - 1)
}

fn any_variance(edit rng: random.Rng, exponent: Int = 0) -> F64 {
  any_coefficient(edit rng, exponent).abs()
}

// The belief that x is 5, with a variance of 2, has to read back or else be withheld, whether or
// not the other variables are forgotten first. A mean is promised to about five digits.
fn expect_nothing_learned(evidence: Belief) {
  whole = evidence.multiply(Belief.normal("x", 5.0, 2.0))
  summary = match each(0..3) {
    0 => whole.summary()
    1 => whole.forget(["y"]).summary()
    else => whole.marginal(["x"]).summary()
  }

  if summary.variance("x") is some(variance) { expect variance.is_near(2.0, 1e-4) }
  if summary.mean("x") is some(mean) { expect mean.is_near(5.0, 2.5e-4) }
}

// Reads a variable from the belief and from its marginal, either of which may withhold it.
fn expect_in_whole_and_marginal(belief: Belief, name: Str, mean: F64, variance: F64) {
  expect is_right_or_withheld(belief, [(name, 1.0)], mean, variance, :any_loss)
  marginal = belief.marginal([name]) catch :lost_to_rounding { return }
  expect is_right_or_withheld(marginal, [(name, 1.0)], mean, variance, :any_loss)
}

test "a link that's too faint to count isn't taken for no link" {
  (small, large) = each((1e-14, 1e14), (1.0, 1e30))
  belief = Belief.normal("level", 13.0, 70.0)
    .with_relation([("level", 1.0), ("drift", small)], 0.0, 0.001)
    .with_relation([("level", 1.0), ("drift", large), ("total", -1.0)], 0.0, 0.7)
  expect_in_whole_and_marginal(belief, "level", 13.0, 70.0)
}

// The quotient only says how b follows c, which is unknown.
test "a faint link that's left by dividing a belief by its own marginal isn't taken for no link" {
  whole = Belief.normal("b", 2.8, 1e-20).with_relation(gap("b", "c"), 6.9, 7e40)
  belief = whole.divide(whole.marginal(["c"])).multiply(Belief.normal("b", -9.7, 7e-20))
  wider = belief.with_relation([("b", 0.1), ("c", 0.3), ("total", 1.0)], -2.8, 1e7)
  expect_in_whole_and_marginal(wider, "b", -9.7, 7e-20)
}

test "a faint link isn't taken for no link beside unrounded coefficients that happen to cancel" {
  belief = Belief.relation([("a", -2.0), ("b", -1.0), ("c", 0.5)], -8.0, 1.0)
    .with_relation([("c", 5e-20), ("a", 1.0)], -8.0, 2.0)
    .with_relation([("b", 1.0), ("c", 0.5), ("d", -1.0)], 2.8, 3.0)
    .with_relation([("a", 1e16), ("d", 2.0)], 5.5, 1.0)
  variance = belief.summary().variance_of(gap("c", "d"))
  expect variance is none or is_about(variance, 12.0040)
}

// The sharp relation leaves our own rounding error in the sways, where it looks like the caller's.
test "a faint link isn't taken for no link beside a sharp relation with rounded coefficients" {
  var rng = random.new(each(0..200))
  lever = any_coefficient(edit rng, rng.between(18, 25))
  terms: List<(Text, F64)> = [("c", lever), ("b", 0.5), ("a", 1.0 + rng.float())]
  belief = Belief.relation(terms, 1.8, 1e-6)
    .with_relation([("c", 3.0), ("a", -1.0)], 4.0, 1.0)
    .multiply(Belief.normal("c", -17.2, 8.0))
  expect_in_whole_and_marginal(belief, "a", -55.6, 73.0)
}

// Each relation brings in a variable of its own that's unknown, so neither says anything about x.
test "a relation to an unknown variable says nothing, however lopsided its coefficients are" {
  var rng = random.new(each(0..500))
  digits = each(10, 40)
  (small, large) = (-rng.between(0, digits), rng.between(0, digits))
  first: List<(Text, F64)> = [("x", 1.0), ("y", any_coefficient(edit rng, small))]
  second = gap("z", "x") + [("y", any_coefficient(edit rng, large))]
  wide = Belief.relation(second, 1.0, any_variance(edit rng))

  var evidence = Belief.relation(first, -3.0, any_variance(edit rng)).multiply(wide)
  if rng.chance(0.3) { evidence = evidence.divide(wide) }
  expect_nothing_learned(evidence) catch :lost_to_rounding {}
}

test "two relations to two unknown variables say nothing, however far off the fainter one is" {
  var rng = random.new(each(0..500))
  names = ["x", "y", "z"]
  terms = names.map(name => ("{name}", any_coefficient(edit rng)))
  sharp = Belief.relation(terms, 0.6, any_variance(edit rng, -rng.between(8, 17)))

  // These coefficients can't be parallel to the first ones.
  others: List<(Text, F64)> = [("y", 1.0), ("z", 17.0)]
  value = any_coefficient(edit rng, rng.between(5, 25))
  evidence = sharp.with_relation(others, value, any_variance(edit rng, rng.between(10, 20)))
  expect_nothing_learned(evidence) catch :lost_to_rounding {}
}

// The prior on y is too vague to matter, but it leaves x a link to z that's nothing but rounding.
test "a relation to an unknown variable and one whose mean is huge says nothing" {
  var rng = random.new(each(0..500))
  terms = ["x", "y", "z"].map(name => ("{name}", any_coefficient(edit rng)))
  sharp = Belief.relation(terms, 0.6, any_variance(edit rng, -rng.between(8, 17)))

  mean = any_coefficient(edit rng, rng.between(10, 30))
  far = Belief.normal("z", mean, any_variance(edit rng, rng.between(-3, 6)))
  evidence = sharp.multiply(far).multiply(Belief.normal("y", 0.0, 1e60))
  expect_nothing_learned(evidence) catch :lost_to_rounding {}
}

// The relation is either near the limit, or up to 1e100 times weaker than what y has had.
test "a relation to an unknown variable that stronger evidence has worn down says nothing" {
  var rng = random.new(each(0..500))
  pair = Belief.relation(gap("x", "w"), 0.0, any_variance(edit rng, -rng.between(20, 24)))
  (lever, strength) = (rng.between(0, 4), rng.between(20, 24))
  further = if each(false, true) { rng.between(1, 35) } else { 0 }
  terms: List<(Text, F64)> = [("x", 1.0), ("y", any_coefficient(edit rng, lever + further))]
  strong = Belief.relation(terms, 0.0, any_variance(edit rng, -strength))

  variance = any_variance(edit rng, rng.between(21, 27) - strength - 2 * lever)
  evidence = pair.with_relation(gap("x", "y"), 1.0, variance).multiply(strong).divide(strong)
  expect_nothing_learned(evidence) catch :lost_to_rounding {}
}

// The prior may be all that y has, or nothing next to what the relation gives it.
test "a vague prior on a linked variable counts for just what it says, or the answer is withheld" {
  var rng = random.new(each(0..1000))
  (lever, noise) = (any_coefficient(edit rng, -rng.between(0, 30)), any_variance(edit rng))
  (mean, variance) = (any_coefficient(edit rng, rng.between(0, 30)), 10.0.powi(rng.between(0, 70)))
  var evidence = Belief.relation([("x", 1.0), ("y", lever)], 0.0, noise)
  evidence = evidence.multiply(
    if each(false, true) {
      Belief.joint(["y", "w"], [mean, 0.0], [[variance, variance], [variance, 3.0 * variance]])
    } else {
      Belief.normal("y", mean, variance)
    }
  )

  // The same evidence may come many times over, and a prior may be cancelled by a different one.
  doublings = rng.below(2) * rng.below(40)
  for _ in 0..doublings { evidence = evidence.multiply(evidence) }
  if rng.chance(0.3) {
    (digits, exponent) = (rng.between(10.pow(13), 10.pow(14)), rng.between(-14, 36))
    half = Belief.normal("y", 0.0, F64.from_decimal(2 * digits, exponent))
    whole = Belief.normal("y", 0.0, F64.from_decimal(digits, exponent))
    evidence = evidence.multiply(half).multiply(half).divide(whole)
  }

  wide = gap("z", "x") + [("y", any_coefficient(edit rng, rng.between(0, 15)))]
  belief = evidence.with_relation(wide, 1.0, 1.0).multiply(Belief.normal("x", 5.0, 2.0))

  spread = (noise + lever * lever * variance).ldexp(-doublings)
  precision = 0.5 + 1.0 / spread
  information = 2.5 - lever * mean / spread
  expect_in_whole_and_marginal(belief, "x", information / precision, 1.0 / precision)
}

test "a fit always gives the coefficients that its nearly parallel columns don't involve" {
  var rng = random.new(each(0..100) + each(0, 1000)), fit = Belief.flat([])
  variance = any_variance(edit rng, rng.between(-12, 4))
  (scale, shift) = (1.0 / any_coefficient(edit rng), any_coefficient(edit rng, 1))
  for _ in 0..12 {
    (x, wind) = (30.0 * rng.float(), rng.float())
    terms: List<(Text, F64)> = [("a", x), ("b", x * scale + shift), ("c", 1.0), ("wind", wind)]
    fit = fit.with_relation(terms, 2.0 * x + 3.0 * wind, variance)
  }

  if rng.chance(0.5) {
    outlier = Belief.relation([("a", 5.3), ("b", 77.0), ("wind", 2.2)], 1e3, variance)
    fit = fit.multiply(outlier).divide(outlier)
  }

  for belief in [fit, fit.marginal(["wind"])] {
    expect belief.summary().mean("wind") is some(mean) and mean.is_near(3.0, 1e-9)
  }
}

// Returns a game between two teams of these sizes, each of which plays as the mean of its players.
fn any_game(edit rng: random.Rng, players: [Text], sizes: (Int, Int)) -> Belief {
  var chosen = rng.sample(players, sizes.0 + sizes.1)
  rng.shuffle(edit chosen)
  terms = List.filled_by(chosen.size, i => {
    (chosen[i], if i < sizes.0 { 1.0 / F64(sizes.0) } else { -1.0 / F64(sizes.1) })
  })

  Belief.relation(terms, any_coefficient(edit rng), 1.0)
}

// What the rounding of 1/3 leaves is fainter at each rung, until it has no digits at all.
test "a league with weights of 1/3 always gives its gaps, however far they are from those games" {
  var rng = random.new(each(0..20)), league = Belief.flat([])
  players = List.filled_by(50, i => "p{i}")
  for i in 2..players.size {
    league = league.multiply(any_game(edit rng, players[i - 1..=i], (1, 1)))
    league = league.with_relation(gap(players[i], players[i - 2]), 0.0, 1.0)
  }

  league = league.multiply(any_game(edit rng, players[..6], (3, 1)))
  if each(false, true) {
    outlier = any_game(edit rng, players[..6], (3, 2)).multiply(Belief.normal("p0", 0.0, 1.0))
    league = league.multiply(outlier).divide(outlier)
  }

  summary = league.summary()
  for i in 1..players.size {
    expect summary.mean_of(gap(players[i], players[i - 1])) is not none
  }

  expect league.marginal(["p48", "p49"]).summary().mean_of(gap("p48", "p49")) is not none
}

test "a track of ratings with weights of 1/3 gives its gaps, with steps up to 1e18 times sharper" {
  var rng = random.new(each(0..5)), belief = Belief.flat([])
  drift = each(1e-10, 1e-14, 1e-18)
  for t in 1..=100 {
    players = List.filled_by(5, i => "{i}@{t}")
    for i, name in players {
      belief = belief.with_relation(gap(name, "{i}@{t - 1}"), 0.0, drift)
    }

    belief = belief.marginal(players.map(name => name[..]))
    belief = belief.with_relation(gap(players[0], players[1]), 1.0, 1.0)
    belief = belief.multiply(any_game(edit rng, players, (3, 1)))
    expect belief.summary().mean_of(gap(players[0], players[1])) is not none
  }
}
