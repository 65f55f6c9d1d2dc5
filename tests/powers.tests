// What a power does, and the ways in which one is refused.

import gaussian { Belief }
import ./helpers { gap, has_moments, improper, is_about, is_right_or_withheld, pair, slope }

test "a power divides the variance" {
  belief = Belief.normal("x", 3.0, 2.0)
  expect has_moments(belief.power(0.5), "x", 3.0, 4.0)
  expect has_moments(belief.power(4.0), "x", 3.0, 0.5)
  expect has_moments(belief.power(1.0), "x", 3.0, 2.0)
}

test "a power has to be finite" {
  belief = each(Belief.normal("x", 3.0, 2.0), Belief.flat([]))
  expect belief.power(each(F64.infinity(), -F64.infinity(), 0.0 / 0.0)) fails :not_finite
}

test "a power divides the covariances" {
  faded = pair().power(0.25)
  expect has_moments(faded, "x", 1.0, 16.0) and has_moments(faded, "y", 2.0, 8.0)
  expect is_about(faded.summary().covariance("x", "y"), 4.0)
  expect has_moments(faded.observe([("y", 4.0)]), "x", 2.0, 14.0)
}

test "a power of 0 says nothing, whatever the belief was" {
  y = Belief.normal("y", 1.0, 1e-200)
  belief = each(pair(), slope([("x", 1.0)]).multiply(y), improper("x").multiply(y))
  blank = belief.power(each(0.0, -0.0))
  expect blank.variables() == ["x", "y"] and blank.summary().undetermined() == ["x", "y"]
  expect not blank.is_improper()

  seen = blank.multiply(Belief.normal("x", 5.0, 1.0))
  expect has_moments(seen, "x", 5.0, 1.0) and seen.summary().undetermined() == ["y"]
  expect has_moments(blank.multiply(Belief.normal("y", 5.0, 1e200)), "y", 5.0, 1e200)
}

test "a league needs no prior to be faded" {
  lead = gap("ann", "bob")
  faded = Belief.relation(lead, 4.0, 9.0).power(0.9)
  summary = faded.summary()
  expect summary.undetermined() == ["ann", "bob"]
  expect is_about(summary.mean_of(lead), 4.0) and is_about(summary.variance_of(lead), 10.0)

  later = faded.with_relation(lead, 1.0, 10.0).summary()
  expect is_about(later.mean_of(lead), 2.5) and is_about(later.variance_of(lead), 5.0)
}

test "two powers that add up to 1 damp a message" {
  (earlier, later) = (Belief.normal("x", 0.0, 1.0), Belief.normal("x", 6.0, 0.5))
  expect has_moments(earlier.power(0.75).multiply(later.power(0.25)), "x", 2.4, 0.8)
}

test "a belief that fades at every round settles where it should" {
  var belief = Belief.flat(["x"])
  for reading in [10.0, 20.0, 30.0] {
    belief = belief.power(0.5).multiply(Belief.normal("x", reading, 1.0))
  }

  expect has_moments(belief, "x", 24.2857, 0.571429)
  reading = Belief.normal("x", 7.0, 1.0)
  for _ in 0..100_000 { belief = belief.power(0.5).multiply(reading) }
  expect has_moments(belief, "x", 7.0, 0.5)
}

test "an improper belief stays improper when it's faded" {
  faded = improper("x").power(0.5)
  expect faded.is_improper()
  expect has_moments(faded.multiply(Belief.normal("x", 3.0, 1.0)), "x", 4.0, 1.33333)
}

test "a slope stays a slope, and its pull is multiplied" {
  faded = slope([("x", 1.0)]).power(0.25)
  expect not faded.is_improper() and faded.summary().undetermined() == ["x"]
  expect has_moments(faded.multiply(Belief.normal("x", 3.0, 2.0)), "x", 3.5, 2.0)
}

test "powers that add up divide out exactly" {
  belief =
    each(pair(), slope([("x", 1.0)]), improper("x")).with_relation(gap("x", "y"), 1.0 / 3.0, 0.7)
  rest = belief.power(0.1).multiply(belief.power(0.2)).divide(belief.power(0.3))
  expect rest.precision("x", "x") == 0.0 and rest.precision("x", "y") == 0.0
  expect has_moments(rest.multiply(Belief.normal("x", 3.0, 1e60)), "x", 3.0, 1e60)
}

test "a negative power can't make a belief improper unless it has had a division" {
  belief = each(pair(), Belief.relation(gap("x", "y"), 0.0, 1e300))
  expect belief.power(each(-1.0, -1e-300)) fails :negative_power
  expect Belief.flat(["x"]).power(-2.0).summary().undetermined() == ["x"]

  expect pair().divide(Belief.flat([])).power(-2.0).is_improper()
  expect has_moments(improper("x").power(-2.0), "x", 0.0, 1.0)
}

test "a power that overflows is refused" {
  expect Belief.normal("x", 0.0, 1e-300).power(1e10) fails :out_of_range
  expect Belief.normal("x", 1e300, 1.0).power(1e10) fails :out_of_range
}

test "a power is refused if it overflows evidence that was divided out" {
  strong = Belief.normal("x", 0.0, 1e-300)
  expect Belief.normal("x", 0.0, 1e-290)
    .multiply(strong)
    .divide(strong)
    .power(1e10) fails :out_of_range
}

test "a power can be tiny or huge, as long as the precision still counts" {
  (variance, power) = each((1.0, 1e-280), (1e-200, 1e-300), (1e280, 1e300), (1.0, 1e300))
  expect has_moments(Belief.normal("x", 3.0, variance).power(power), "x", 3.0, variance / power)
}

test "a power doesn't pass off a precision that has underflowed as a good one" {
  places = each(0..40)
  faded = Belief.normal("x", 3.0, 7e290).power(F64.from_decimal(1, -places))
  back = faded.power(F64.from_decimal(1, places)).power(7e290)
  expect is_right_or_withheld(back, [("x", 1.0)], 3.0, 1.0, :lost_mean)
  seen = back.multiply(Belief.normal("x", 5.0, 1.0))
  expect is_right_or_withheld(seen, [("x", 1.0)], 4.0, 0.5, :lost_mean)
  if places < 20 { expect has_moments(back, "x", 3.0, 1.0) }
}

test "a power doesn't pass off a mean that has underflowed as a good one" {
  mean = F64.from_decimal(3, -each(20..50))
  back = Belief.normal("x", mean, 1.0).power(1e-285).power(1e285).power(1e200)
  expect is_right_or_withheld(back, [("x", 1.0)], mean, 1e-200, :lost_mean)
}

test "a power that has underflowed itself never gives a wrong number" {
  places = each(290..324)
  faded = Belief.normal("x", 3.0, 1e-300).power(F64.from_decimal(5, -places))
  variance = F64.from_decimal(2, places - 301)
  expect is_right_or_withheld(faded, [("x", 1.0)], 3.0, variance, :lost_mean)

  nearly = Belief.normal("x", 3.0, variance).power(0.999_999_999_999_999)
  expect is_right_or_withheld(faded.divide(nearly), [("x", 1.0)], 3.0, 1e15 * variance, :lost_mean)
}
