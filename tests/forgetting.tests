import gaussian { Belief }
import ./helpers { gap, is_near }

fn chain() -> Belief {
  start = Belief.normal("a", 1.0, 2.0)
  start.with_relation(gap("b", "a"), 3.0, 1.0).with_relation(gap("c", "b"), 5.0, 4.0)
}

test "forgetting a variable keeps what it implied about the rest" {
  rest = chain().forget(["b", "b"])
  expect rest.variables() == ["a", "c"]
  expect rest.summary().mean("c") == 9.0
  expect rest.summary().covariances(["a", "c"]) == [[2.0, 2.0], [2.0, 7.0]]
}

test "a marginal is what's left when all else is forgotten" {
  expect chain().marginal(["c"]).variables() == ["c"]
  expect chain().marginal(["c"]).summary().variance("c") == 7.0
  expect chain().marginal([]).variables().is_empty()
}

test "a relation to an unknown variable says nothing once that's forgotten" {
  belief = Belief.relation([("x", 0.7), ("y", 1.3), ("z", 2.9)], 1.0, 0.3)
  rest = belief.multiply(Belief.flat(["w"])).forget(["w", "x", "y"])
  expect rest.precision("z", "z") == 0.0 and rest.summary().undetermined() == ["z"]
}

test "a variable that depends only faintly on forgotten unknowns is still undetermined" {
  belief = Belief.relation(gap("x", "y"), 0.0, 1e-20).with_relation(gap("z", "x"), 0.0, 1e20)
  expect belief.forget(["x", "y"]).summary().undetermined() == ["z"]
}

test "forgetting can't hide that a belief is improper" {
  improper = chain().divide(Belief.normal("c", 0.0, 5.0))
  expect improper.forget(["a", "b"]).is_improper()
  expect improper.forget(["b", "c"]) fails :improper
  expect improper.marginal([]) fails :improper
}

test "a slope can be forgotten, unless a variable that's kept is tied to it" {
  slope = Belief.normal("x", 1.0, 1.0).divide(Belief.normal("x", 0.0, 1.0))
  belief = slope.multiply(Belief.normal("z", 5.0, 1.0))
  expect belief.forget(["x"]).summary().mean("z") == 5.0

  linked = belief.with_relation([("x", 1.0), ("y", 1.0), ("z", 1.0)], 0.0, 1.0)
  expect linked.forget(["x", "y"]) fails :sloped("z")
}

test "a long track agrees with the scalar Kalman filter" {
  var belief = Belief.normal("x0", 0.0, 9.0), mean = 0.0, variance = 9.0
  for t in 1..=2000 {
    reading = 10.0 + F64(t).sin()
    belief = belief.with_relation([("x{t}", 1.0), ("x{t - 1}", -0.9)], 1.0, 0.1)
    belief = belief.forget(["x{t - 1}"]).multiply(Belief.normal("x{t}", reading, 2.0))

    predicted = 0.9 * mean + 1.0
    spread = 0.81 * variance + 0.1
    gain = spread / (spread + 2.0)
    (mean, variance) = (predicted + gain * (reading - predicted), (1.0 - gain) * spread)
  }

  expect is_near(belief.summary().mean("x2000"), mean)
  expect is_near(belief.summary().variance("x2000"), variance)
}

expect chain().forget(["d"]) fails :unknown_variable("d")
expect chain().marginal(["d"]) fails :unknown_variable("d")
