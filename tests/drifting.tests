// Long tracks with no prior, in which rounding error could build up until the answers are wrong.

import gaussian { Belief, Update }
import ./helpers { gives, is_right_if_given }

test "case 1: a track that never measures one direction is withheld before it goes wrong" {
  updates: List<Update> = [
    Update { name: "b", terms: [("a", 1.0), ("b", 0.5), ("u", 1.0)] },
    Update { name: "d", terms: [("d", 0.5), ("w", 1.0)] },
  ]

  noise = Belief.normal("u", 0.0, 0.01).multiply(Belief.normal("w", 0.0, 1.0))
  sum: List<(Text, F64)> = [("b", 1.0), ("d", 1.0)]
  readings = Belief.normal("a", 7.0, 2.0).with_relation(sum, 9.0, 2.0)
  var belief = Belief.flat(["a", "b", "d"])
  for _ in 0..50 { belief = belief.step(updates, noise).multiply(readings) }
  expect gives(belief, [("a", 1.0)], 5.59943, 0.0175909) and gives(belief, sum, 10.0007, 0.763491)

  for _ in 50..102 {
    belief = belief.step(updates, noise).multiply(readings) catch :lost_to_rounding { return }
  }

  expect is_right_if_given(belief, [("a", 1.0)], 5.58710, 0.00852627)
  expect is_right_if_given(belief, sum, 9.98952, 0.755981)
}
