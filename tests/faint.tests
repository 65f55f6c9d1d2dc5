// Answers that rest on evidence which is too faint to count, and only seems harmless.

import gaussian { Belief, Update }
import random
import ./fraction { dot }
import ./helpers { gap, gives, has_moments, is_right_or_withheld, no_noise }
import ./kalman { Filter, Reading, Track, Tracker }
import ./twin { Relation, Twin, any_relation }

test "a lag with no noise is right or withheld, up to where it overflows" {
  lag = Update { name: "b", terms: [("a", 0.9), ("b", 0.1)] }
  var belief = Belief.normal("a", 0.0, 100.0).multiply(Belief.normal("b", 0.0, 100.0))
  for round in 1..=152 {
    belief = belief.step([lag], no_noise()).multiply(Belief.normal("b", 7.0, 1.0))
    if round == 10 { expect has_moments(belief, "a", 7.03033, 0.107639) }
  }

  expect is_right_or_withheld(belief, [("a", 1.0)], 7.00186, 0.00660981)
}

test "a lag with no noise is right or withheld at every round, however quickly it follows" {
  (share, rest) = each((0.9, 0.1), (0.5, 0.5), (0.99, 0.01), (2.0, 0.3))
  track = Track {
    moves: [[1.0, 0.0], [share, rest]],
    noise: [0.0, 0.0],
    readings: [Reading { weights: [0.0, 1.0], value: 7.0, variance: 1.0 }],
  }

  var tracker = Tracker(2, true, prior: 100.0), filter = Filter(2, prior: 100.0)
  first = [1.0, 0.0]
  for _ in 0..600 {
    filter.next_round(track)
    tracker.next_round(track) catch :out_of_range | :lost_to_rounding { return }
    terms = tracker.terms(first)
    expect is_right_or_withheld(tracker.belief, terms, filter.mean(first), filter.variance(first))
  }
}

// One relation is up to 1e60 times sharper than the rest, and a power takes it to the top of a
// float's range. Forgetting a variable there, and then undoing the power, changes nothing either.
test "faint evidence is right or withheld beside a precision that's close to overflow" {
  var rng = random.new(each(0..150)), twin = Twin([0, 0, 0])
  places = rng.between(10, 60)
  for at in 0..3 {
    twin.multiply(twin.relation(Relation { ..any_relation(edit rng, 3), terms: [(at, 10)] }))
  }

  twin.multiply(twin.relation(any_relation(edit rng, 3)))
  twin.multiply(twin.relation(Relation { ..any_relation(edit rng, 3), exponent: -places }))
  weights = twin.weights([(0, 10)])
  covariances = twin.model.covariances_of(weights, []) else panic("each variable has a prior")
  (mean, variance) = (dot(covariances, twin.model.information), dot(covariances, weights))
  for top in 285..308 {
    (power, back) = (F64.from_decimal(1, top - places), F64.from_decimal(1, places - top))
    raised = twin.belief.power(power) catch :out_of_range { return }
    expect is_right_or_withheld(raised, [("a", 1.0)], mean.float(), variance.float() * back)
    rest = raised.forget(["c"]).power(back) catch :lost_to_rounding | :out_of_range { continue }
    expect is_right_or_withheld(rest, [("a", 1.0)], mean.float(), variance.float())
  }
}

// The player has a weight of -1, and each of the other three has 1/3.
fn sum_of(player: Str) -> List<(Text, F64)> {
  ["a", "b", "c", "d"].map(name => ("{name}", if name == player { -1.0 } else { 1.0 / 3.0 }))
}

test "a faint link to a league that has no level says nothing" {
  belief = Belief.normal("z", 3.0, 1.0)
    .with_relation(gap("a", "b"), 1.0, 1.0)
    .with_relation(sum_of("a"), -2.0, 1.0)
    .with_relation(sum_of("d"), 2.0, 1.0)
    .with_relation(sum_of("b"), -2.0, 1.0)
    .with_relation(gap("c", "d"), 0.0, 1e-14)
    .with_relation([("z", 1.0), ("d", 1e-20)], 5.0, 1.0)
  expect is_right_or_withheld(belief, [("z", 1.0)], 3.0, 1.0)
}

// Returns a league with no level. Its player e has only met a, who leads by 2 with a variance of 1.
fn any_league(edit rng: random.Rng, most_sharp_digits: Int) -> Belief {
  var league = Belief.relation(gap("a", "e"), 2.0, 1.0).with_relation(gap("a", "b"), 1.0, 1.0)
  for _ in 0..rng.between(2, 4) {
    player = ["a", "b", "c", "d"][rng.below(4)]
    league = league.with_relation(sum_of(player), F64(rng.between(-2, 2)), 1.0)
  }

  league.with_relation(gap("c", "d"), 0.0, F64.from_decimal(1, -rng.between(0, most_sharp_digits)))
}

// Beside this gap, a link is only ignored below about 1e-24. Beside most, that begins far sooner,
// as README.md warns.
test "a link of 1e-14 to 1e-60 to a league with no level says nothing, even after forgetting" {
  var rng = random.new(each(0..1000))
  is_beside_gap = rng.chance(0.3)
  weight =
    F64.from_decimal(rng.between(1, 9), -rng.between(14, if is_beside_gap { 23 } else { 60 }))
  var terms: List<(Text, F64)> = [("z", 1.0), (["b", "c", "d"][rng.below(3)], weight)]
  if is_beside_gap { terms += gap("a", "e") }
  belief =
    any_league(edit rng, 18).multiply(Belief.normal("z", 3.0, 1.0)).with_relation(terms, 5e6, 1.0)

  dropped: List<Text> = each([], ["c", "d"], ["a", "b", "c", "d", "e"])
  rest = belief.forget(dropped) catch :lost_to_rounding { return }
  expect is_right_or_withheld(rest, [("z", 1.0)], 3.0, 1.0)
  expect is_right_or_withheld(rest.multiply(Belief.normal("z", 3.0, 1e-8)), [("z", 1.0)], 3.0, 1e-8)
}

test "a league with weights of 1/3 keeps its gaps under a prior that's too vague to count" {
  var rng = random.new(each(0..300)), league = any_league(edit rng, 0)
  prior = F64.from_decimal(1, rng.between(26, 44))
  for name in league.variables() { league = league.multiply(Belief.normal(name, 0.0, prior)) }
  dropped: List<Text> = each([], ["c", "d"])
  expect gives(league.forget(dropped), gap("a", "e"), 2.0, 1.0)
}
