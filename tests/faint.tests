// Answers that rest on evidence which is too faint to count, and only seems harmless.

import gaussian { Belief, Update }
import ./helpers { gap, has_moments, is_right_if_given, no_noise }

test "case 7: a lag with no noise is right or withheld, up to where it overflows" {
  lag = Update { name: "b", terms: [("a", 0.9), ("b", 0.1)] }
  var belief = Belief.normal("a", 0.0, 100.0).multiply(Belief.normal("b", 0.0, 100.0))
  for round in 1..=152 {
    belief = belief.step([lag], no_noise()).multiply(Belief.normal("b", 7.0, 1.0))
    if round == 10 { expect has_moments(belief, "a", 7.03033, 0.107639) }
  }

  expect is_right_if_given(belief, [("a", 1.0)], 7.00186, 0.00660981)
}
