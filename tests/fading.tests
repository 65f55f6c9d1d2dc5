// Long runs that fade at every round, in which some evidence is never renewed.

import gaussian { Belief }
import ./helpers { gains, gap, has_moments, is_about }

const power = 0.5

// Ann leads Bob by 4, and Bob leads Cy by 1, in every round.
fn played(league: Belief) -> Belief {
  league.with_relation(gap("ann", "bob"), 4.0, 3.0).with_relation(gap("bob", "cy"), 1.0, 7.0)
}

fn after(rounds: Int, start: Belief) -> Belief {
  var league = start
  for _ in 0..rounds { league = played(league.power(power)) }
  league
}

// Whether the gap between Ann and Cy is given. If so, it has to be the one that the games settle
// on.
fn gives_gap(league: Belief) -> Bool {
  (summary, lead) = (league.summary(), gap("ann", "cy"))
  variance = summary.variance_of(lead) else return false
  expect is_about(variance, 10.0 * (1.0 - power)) and is_about(summary.mean_of(lead), 5.0)
  true
}

fn with_retired_player() -> Belief { Belief.relation(gap("ann", "dee"), 2.0, 3.0) }

test "a league with no prior keeps its gaps for good, and never gains a level" {
  league = after(20_000, Belief.flat([]))
  expect gives_gap(league) and league.summary().undetermined() == ["ann", "bob", "cy"]
}

test "a variable that has faded away costs the others nothing if it isn't linked to them" {
  league = after(2000, Belief.normal("dee", 2.0, 3.0))
  expect gives_gap(league) and league.summary().mean("dee") is none
  expect has_moments(league.multiply(Belief.normal("dee", 5.0, 2.0)), "dee", 5.0, 2.0)
}

test "a prior fades too, and leaves the gaps until it's about 1e50 times weaker than the games" {
  prior = Belief.normal("ann", 100.0, 3.0)
  expect is_about(after(70, prior).summary().mean("ann"), 100.0)

  faint = after(150, prior)
  expect gives_gap(faint) and faint.summary().mean("ann") is none

  // Past the limit, they're right or withheld, and a new prior gives them back.
  lost = after(each(200, 2000), prior)
  _ = gives_gap(lost)
  expect gives_gap(lost.multiply(prior))
}

test "a player who has stopped playing keeps their gap until its precision is 1e-290" {
  league = after(950, with_retired_player())
  expect gives_gap(league) and is_about(league.summary().mean_of(gap("ann", "dee")), 2.0)
  expect gives_gap(after(2000, league.forget(["dee"])))

  // Past the limit, the others' gaps are right or withheld, until that player is measured again.
  lost = after(each(50, 2000), league)
  expect lost.summary().mean_of(gap("ann", "dee")) is none
  _ = gives_gap(lost)
  expect gives_gap(lost.with_relation(gap("dee", "bob"), 0.0, 1.0))
}

test "a prior that's topped up at each round keeps every answer for good" {
  prior = Belief.normal("ann", 100.0, 3.0).multiply(Belief.normal("dee", 90.0, 2.0))
  var league = with_retired_player().multiply(prior)
  for _ in 0..5000 {
    league = played(league.power(power).multiply(prior.power(1.0 - power)))
  }

  expect gives_gap(league)
  expect has_moments(league, "ann", 100.0, 3.0) and has_moments(league, "dee", 90.0, 2.0)
}

test "sharp evidence that was divided out stops hiding the rest once it has faded" {
  sharp = Belief.normal("ann", 1e20, 1.000000007e-40)
  reading = Belief.normal("ann", 7.0, 3.0)
  var belief = reading.multiply(sharp).divide(sharp)
  for round in 0..300 {
    if round <= 10 { expect belief.summary().variance("ann") is none }
    belief = belief.power(power).multiply(reading)
  }

  expect has_moments(belief, "ann", 7.0, 1.5)
}

test "a track can fade between its steps" {
  (noise, reading) = (Belief.normal("w", 0.0, 1.0), Belief.normal("x", 7.0, 3.0))
  var belief = Belief.flat(["x"])
  for _ in 0..5000 {
    belief = belief.power(0.5).step([gains("x", "w")], noise).multiply(reading)
  }

  // The variance v settles where 1 / v = 1 / (2v + 1) + 1 / 3.
  expect has_moments(belief, "x", 7.0, (1.0 + 7.0.sqrt()) / 2.0)
}
