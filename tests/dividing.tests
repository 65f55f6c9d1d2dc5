import gaussian { Belief }
import ./helpers { gap, is_near }

test "dividing takes a measurement back out" {
  outlier = Belief.normal("x", 900.0, 0.7)
  summary = Belief.normal("x", 10.0, 3.0).multiply(outlier).divide(outlier).summary()
  expect summary.mean("x") == 10.0 and summary.variance("x") == 3.0
}

test "weak evidence is still there after strong evidence is taken out" {
  strong = Belief.relation(gap("x", "y"), 1.0, 3e-9)
  rest = Belief.normal("x", 10.0, 7e6).multiply(strong).divide(strong)
  expect rest.variables() == ["x", "y"]
  expect rest.summary().undetermined() == ["y"]
  expect is_near(rest.summary().variance("x"), 7e6)
}

test "a precision that rounding has swamped can't be read, but its neighbors can" {
  strong = Belief.normal("x", 1.0, 7e-40)
  weak = Belief.relation(gap("x", "y"), 1.0, 4.0).multiply(Belief.flat(["z"]))
  expect weak.multiply(strong).precision("x", "y") == -0.25

  rest = weak.multiply(strong).divide(strong)
  expect rest.precision("x", "x") fails :lost_to_rounding
  expect rest.precision("y", "y") == 0.25 and rest.precision("x", "z") == 0.0
}

test "a swamped link can't be read, however strong its other variable is" {
  strong = Belief.relation([("x", 1.1), ("y", 0.3)], 1.0, 7e-40)
  weak = Belief.relation(gap("x", "y"), 1.0, 3e-9).multiply(Belief.normal("y", 0.0, 1e-50))
  expect weak.multiply(strong).divide(strong).precision("x", "y") fails :lost_to_rounding
}

test "taking everything out leaves nothing, however the sizes differ" {
  weak = Belief.relation([("x", 0.3), ("y", 1.7)], 1.0, 3e40)
  strong = Belief.relation([("x", 1.1), ("y", -0.9)], 2.0, 7e-40)
  rest = weak.multiply(strong).divide(strong).divide(weak)
  expect not rest.is_improper() and rest.summary().undetermined() == ["x", "y"]
  expect rest.multiply(Belief.normal("x", 1.0, 1e60)).summary().variance("x") == 1e60
}

test "decimal variances cancel exactly" {
  both = Belief.normal("x", 0.0, 0.2).multiply(Belief.normal("x", 0.0, 0.3))
  rest = both.divide(Belief.normal("x", 0.0, 0.12))
  expect not rest.is_improper() and rest.precision("x", "x") == 0.0
}

test "taking out too much is improper, until it's put back" {
  sharp = Belief.normal("x", 2.0, 1.0)
  rest = Belief.normal("x", 0.0, 4.0).divide(sharp)
  expect rest.is_improper() and rest.precision("x", "x") == -0.75
  expect rest.summary() fails :improper
  expect Belief.flat(["y"]).multiply(rest).is_improper()
  expect sharp.multiply(rest).summary().variance("x") == 4.0
}

expect Belief.normal("x", 0.0, 1.0).divide(Belief.normal("x", 0.0, 0.999999999999999)).is_improper()
expect Belief.normal("x", 0.0, 1.0).divide(Belief.normal("y", 0.0, 1e100)).is_improper()

test "negative precision is found in a direction that isn't any one variable's" {
  prior = Belief.normal("x", 0.0, 1.0).multiply(Belief.normal("y", 0.0, 1.0))
  expect prior.divide(Belief.relation(gap("x", "y"), 0.0, each(1.0, 1.5))).is_improper()
  expect not prior.divide(Belief.relation(gap("x", "y"), 0.0, each(2.0, 2.5))).is_improper()
}

test "negative precision is flagged, though it's linked to a variable with far stronger evidence" {
  strong = Belief.relation(gap("x", "y"), 0.0, 1e-30)
  rest = strong.divide(Belief.relation(gap("y", "z"), 0.0, 1.0))
  expect rest.precision("z", "z") == -1.0
  expect rest.is_improper()
  expect rest.forget(["x", "y"]) fails :improper
}

test "a slope leaves its variables undetermined, and can be multiplied back" {
  centered = Belief.normal("x", 0.0, 1.0)
  slope = Belief.normal("x", 1.0, 1.0).divide(centered).multiply(Belief.normal("z", 5.0, 1.0))
  expect not slope.is_improper()
  expect slope.summary().undetermined() == ["x"]
  expect slope.multiply(centered).summary().mean("x") == 1.0

  linked = slope.with_relation([("x", 1.0), ("y", 1.0), ("z", 1.0)], 0.0, 1.0)
  expect linked.summary().undetermined() == ["x", "y", "z"]
}

test "swapping one message for another many times leaves no trace" {
  var belief = Belief.relation(gap("a", "b"), 1.0, 3.0), message = Belief.flat([])
  for round in 1..=2000 {
    next = Belief.relation([("a", F64(round).sin()), ("b", 1.0)], F64(round), 1e-3 / F64(round))
    belief = belief.divide(message).multiply(next)
    message = next
  }

  summary = belief.divide(message).summary()
  expect summary.undetermined() == ["a", "b"]
  expect summary.mean_of(gap("a", "b")) == 1.0 and summary.variance_of(gap("a", "b")) == 3.0
}

test "a precision that cancels for a while keeps the rounding error of its links" {
  // This leaves x with no precision, and with a link to y that's far below the rounding error.
  strong = Belief.relation([("x", 0.1), ("y", 1.3)], 0.7, 7e-32)
  lopsided = Belief.normal("x", 1.0, 1.0).divide(Belief.relation(gap("x", "y"), 2.0, 1.0))
  rest = lopsided.multiply(strong).divide(strong).with_relation(gap("x", "y"), 1.7, 0.1)
  expect rest.summary().undetermined() == ["x", "y"]
}

test "a division doesn't turn rounding error that was forgotten into evidence" {
  prior = Belief.normal("x", 1.0, 3e13)
  sharp = prior.with_relation([("x", 1.1), ("y", -0.7)], 0.0, each(7e-21, 3e-21, 1.3e-22))
  message = Belief.normal("z", 0.0, 1.0)
  var belief = sharp.with_relation(gap("w", "y"), 0.0, 0.3).with_relation(gap("z", "w"), 0.0, 0.1)
  belief = belief.multiply(message)
  if each(false, true) { belief = belief.forget(["x", "y"]) }

  belief = Belief.flat([]).multiply(belief.marginal(["z"]))
  expect belief.summary().variance("z") is some(v) and v.is_near(1.0, 1e-9)
  expect belief.divide(message).summary().undetermined() == ["z"]
}

test "a smoother keeps its answers while it swaps a message at every step" {
  var belief = Belief.flat(["x0", "x1"])
  for t in 2..=400 {
    bend = [("x{t}", 1.0), ("x{t - 1}", -2.0), ("x{t - 2}", 1.0)]
    belief = belief.with_relation(bend, 0.0, if t == 100 { 1e-15 } else { 1e-6 })
    guess = Belief.normal("x{t}", 0.0, 2.0)
    belief = belief.multiply(guess).forget(["x{t - 2}"]).divide(guess)
    belief = belief.multiply(Belief.normal("x{t}", 3.0 * F64(t), 1.0))
  }

  expect is_near(belief.summary().mean("x400"), 1200.0)
}
