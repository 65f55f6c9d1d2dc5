import gaussian { Belief }
import ./helpers { gap, is_near }

test "two measurements are weighted by their precisions" {
  summary = Belief.normal("x", 10.0, 4.0).multiply(Belief.normal("x", 20.0, 1.0)).summary()
  expect summary.mean("x") == 18.0 and summary.variance("x") == 0.8
}

test "a relation passes on a mean, and adds its noise" {
  prior = Belief.normal("x", 3.0, 2.0).multiply(Belief.normal("z", 0.0, 7.0))
  summary = prior.with_relation([("y", 1.0), ("x", -2.0)], 1.0, 0.5).summary()
  expect summary.mean("y") == 7.0
  expect summary.covariance("x", "y") == 4.0
  expect summary.covariances(["y", "x", "z"]) == [[8.5, 4.0, 0.0], [4.0, 2.0, 0.0], [0.0, 0.0, 7.0]]
  expect summary.covariance_of(gap("y", "x"), [("x", 3.0)]) == 6.0
}

test "differences pin down a difference, and neither of its variables" {
  games = Belief.relation(gap("a", "b"), 2.0, 0.3).with_relation(gap("b", "c"), 1.0, 0.7)
  summary = games.multiply(Belief.normal("other", 5.0, 1.0)).summary()
  expect summary.undetermined() == ["a", "b", "c"]
  expect summary.mean("a") is none and summary.variance("a") is none
  expect summary.covariance("other", "a") is none and summary.covariances(["other", "a"]) is none
  expect summary.mean("other") == 5.0
  expect summary.mean_of(gap("a", "c")) == 3.0 and summary.variance_of(gap("a", "c")) == 1.0
}

test "a variable is determined if what's unknown cancels out of it" {
  first = Belief.relation([("x", 0.1), ("y", 0.3), ("z", 1.0)], 1.0, 1.0)
  summary = first.with_relation([("x", 1.0), ("y", 3.0)], 2.0, 1.0).summary()
  expect summary.undetermined() == ["x", "y"]
  expect summary.mean("z") == 0.8 and summary.variance("z") == 1.01
}

test "a variable is undetermined however little it depends on an unknown one" {
  var chain = Belief.flat([])
  for t in 0..200 {
    chain = chain.with_relation([("x{t + 1}", 1.0), ("x{t}", -0.5)], 0.0, 1.0)
  }

  expect chain.summary().undetermined().size == 201
}

test "a vague prior survives a sharp relation, in any units" {
  unit = each(1e-100, 1.0, 1e100)
  prior = Belief.normal("x", 5.0 * unit, 1e12 * unit * unit)
  summary = prior.with_relation(gap("y", "x"), unit, 1e-6 * unit * unit).summary()
  expect is_near(summary.mean("y"), 6.0 * unit)
  expect is_near(summary.variance("y"), 1e12 * unit * unit)
  expect is_near(summary.variance_of(gap("y", "x")), 1e-6 * unit * unit)
}

test "variables on very different scales don't disturb each other" {
  summary = Belief.normal("a", 1.0, 1e-200).multiply(Belief.normal("b", 2.0, 1e200)).summary()
  expect summary.variance("a") == 1e-200 and summary.variance("b") == 1e200
}

test "evidence that rounding has swamped pins nothing down" {
  summary = Belief.normal("x", 5.0, 1e40).with_relation(gap("y", "x"), 1.0, 3.0).summary()
  expect summary.undetermined() == ["x", "y"]
  expect summary.variance_of(gap("y", "x")) == 3.0
}

test "a variable that leans on swamped evidence gets no number" {
  copied = Belief.normal("x", 100.0, 1.0).with_relation(gap("y", "x"), 0.0, each(1e-30, 1e-80))
  belief = copied.with_relation(gap("z", "y"), 0.0, 1.0)
  expect belief.summary().undetermined() == ["x", "y", "z"]
  expect belief.forget(["x", "y"]) fails :lost_to_rounding
}

test "columns that differ only by rounding can't be told apart" {
  var fit = Belief.flat([])
  variance = each(0.1, 1e-12)
  for i in 0..30 {
    celsius = F64(i) / 7.0
    wind = F64(i).sin()
    terms: [(Text, F64)] = [
      ("c", celsius),
      ("f", celsius * 1.8 + 32.0),
      ("offset", 1.0),
      ("wind", wind),
    ]
    fit = fit.with_relation(terms, 2.0 * celsius + 3.0 * wind, variance)
  }

  summary = fit.summary()
  expect summary.undetermined() == ["c", "f", "offset"]
  expect is_near(summary.mean("wind"), 3.0)
  expect is_near(fit.marginal(["wind"]).summary().mean("wind"), 3.0)
  expect is_near(fit.forget(["c", "f"]).summary().mean("wind"), 3.0)
}

test "a small coefficient isn't taken for rounding because a large one cancels beside it" {
  // Since the drift is unknown, the reading says nothing about the level. Nor does the last
  // relation, whose total is unknown too.
  reading = Belief.relation([("level", 1.0), ("drift", 1e-12)], 0.5, 0.001)
  belief = reading.multiply(Belief.normal("level", 13.0, 70.0))
  expect is_near(belief.summary().variance("level"), 70.0)

  wider = belief.with_relation([("total", -1.0), ("level", 1.0), ("drift", 3e5)], 0.4, 0.7)
  expect wider.summary().variance("level") is none
  expect wider.marginal(["level"]) fails :lost_to_rounding
}

test "a misspelled name fails, and isn't just undetermined" {
  summary = Belief.flat(["x"]).summary()
  expect summary.mean("y") fails :unknown_variable("y")
  expect summary.covariance("x", "y") fails :unknown_variable("y")
  expect summary.covariances(["x", "y"]) fails :unknown_variable("y")
}

test "an answer that overflows is refused" {
  lever = Belief.relation([("x", 1.0), ("y", 1e20)], 0.0, 1.0).summary()
  expect lever.mean_of([("x", 1e300)]) fails :out_of_range
  expect Belief.relation([("x", 1e-10)], 1e300, 1.0).summary().mean("x") fails :out_of_range
}

expect Belief.flat([]).summary().undetermined().is_empty()

test "a mean that overflows doesn't take an unrelated one with it" {
  far = Belief.relation([("x", 1e-10)], 1e300, 1.0)
  expect far.multiply(Belief.normal("y", 2.0, 1.0)).summary().mean("y") == 2.0
}
