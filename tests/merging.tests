// Long runs that pool a belief with copies of itself, whose rounding errors are all the same.

import gaussian { Belief }
import ./helpers { has_moments, is_right_if_given }

fn after_removing(belief: Belief, evidence: Belief) -> Belief {
  belief.multiply(evidence).divide(evidence)
}

fn pair() -> Belief {
  Belief.joint(["x", "y"], [1.0, 2.0], [[4.0, 1.0], [1.0, 2.0]])
}

test "case 5: squaring a belief doesn't bring a withheld variable back wrong" {
  var belief = after_removing(Belief.normal("x", 3.0, 7.0), Belief.normal("x", 1.0, 3e-31))
  exponent = each(1.0, 0.5)
  belief = belief.power(exponent)
  for _ in 0..40 { belief = belief.multiply(belief) }
  expect is_right_if_given(belief, [("x", 1.0)], 3.0, 6.36646e-12 / exponent)
}

test "case 6: two stations merge their beliefs, and divide out what they shared" {
  var belief = pair()
  reading = Belief.normal("x", 3.0, 1.0)
  for round in 1..=1000 {
    belief = belief.multiply(reading).multiply(belief.multiply(reading)).divide(belief)
    if round == 29 {
      expect has_moments(belief, "x", 2.99142, 0.0171674)
      expect has_moments(belief, "y", 2.49785, 1.75107)
    }
  }

  expect has_moments(belief, "x", 2.99975, 0.000499938)
}

test "case 6: a message is damped toward a target" {
  var message = Belief.normal("x", 0.0, 1.0)
  for _ in 0..200 {
    message = message.multiply(pair().divide(message).power(0.5))
  }

  expect has_moments(message, "x", 1.0, 4.0) and has_moments(message, "y", 2.0, 2.0)
}
