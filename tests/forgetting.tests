import gaussian { Belief }
import random
import ./helpers { gap, is_near }

fn chain() -> Belief {
  start = Belief.normal("a", 1.0, 2.0)
  start.with_relation(gap("b", "a"), 3.0, 1.0).with_relation(gap("c", "b"), 5.0, 4.0)
}

test "forgetting a variable keeps what it implied about the rest" {
  rest = chain().forget(["b", "b"])
  expect rest.variables() == ["a", "c"]
  expect rest.summary().mean("c") == 9.0
  expect rest.summary().covariances(["a", "c"]) == [[2.0, 2.0], [2.0, 7.0]]
}

test "a marginal is what's left when all else is forgotten" {
  expect chain().marginal(["c"]).variables() == ["c"]
  expect chain().marginal(["c"]).summary().variance("c") == 7.0
  expect chain().marginal([]).variables().is_empty()
}

test "a relation to an unknown variable says nothing once that's forgotten" {
  belief = Belief.relation([("x", 0.7), ("y", 1.3), ("z", 2.9)], 1.0, 0.3)
  rest = belief.multiply(Belief.flat(["w"])).forget(["w", "x", "y"])
  expect rest.precision("z", "z") == 0.0 and rest.summary().undetermined() == ["z"]
}

test "a variable that depends only faintly on forgotten unknowns is still undetermined" {
  belief = Belief.relation(gap("x", "y"), 0.0, 1e-20).with_relation(gap("z", "x"), 0.0, 1e20)
  expect belief.forget(["x", "y"]).summary().undetermined() == ["z"]
}

test "forgetting can't hide that a belief is improper" {
  improper = chain().divide(Belief.normal("c", 0.0, 5.0))
  expect improper.forget(["a", "b"]).is_improper()
  expect improper.forget(["b", "c"]) fails :improper
  expect improper.marginal([]) fails :improper
}

test "forgetting a faint variable can't hide that a belief is improper" {
  strong = Belief.relation(gap("x", "w"), 0.0, 1e-60)
  shared = Belief.relation([("x", 0.3), ("y", 1.0), ("z", 1.0)], 0.0, 1.0)
  improper = shared.multiply(strong).divide(strong).divide(Belief.normal("z", 0.0, 1.0))
  expect improper.is_improper()
  expect improper.forget(["x"]) fails :improper
}

test "forgetting can't pass on enough rounding error to hide that a belief is improper" {
  improper = Belief.relation(gap("x", "y"), 0.0, 1e-22).divide(Belief.normal("x", 0.0, 1000.0))
  expect improper.is_improper()
  expect (improper.forget(["y"]).is_improper() catch :improper { true })
}

// The negative precision is on either side of too faint to count, and more than one step away.
test "whatever is forgotten, a belief that's flagged stays flagged" {
  var rng = random.new(each(0..300)), belief = Belief.flat([])
  names = ["a", "b", "c", "d"]
  for i in 1..names.size {
    terms: List<(Text, F64)> = [(names[i], 1.0), (names[rng.below(i)], 0.2 + 3.0 * rng.float())]
    belief = belief.with_relation(terms, 0.0, 1e-22)
  }

  belief = belief.divide(Belief.normal("a", 0.0, 10.0.pow(1.0 + 3.0 * rng.float())))
  if not belief.is_improper() { return }

  chosen = names.filter(_ => rng.chance(0.5))
  rest = (if each(false, true) {
    belief.marginal(chosen)
  } else {
    belief.forget(chosen)
  }) catch problem {
    expect problem is :improper | :lost_to_rounding
    return
  }

  expect rest.is_improper()
}

test "a slope can be forgotten, unless a variable that's kept is tied to it" {
  slope = Belief.normal("x", 1.0, 1.0).divide(Belief.normal("x", 0.0, 1.0))
  belief = slope.multiply(Belief.normal("z", 5.0, 1.0))
  expect belief.forget(["x"]).summary().mean("z") == 5.0

  linked = belief.with_relation([("x", 1.0), ("y", 1.0), ("z", 1.0)], 0.0, 1.0)
  expect linked.forget(["x", "y"]) fails :sloped("z")
}

// The mean of z would be 4 if x went first, and 5 if y did.
test "the tie to a slope can't be forgotten one variable at a time" {
  slope = Belief.normal("y", 1.0, 1.0).divide(Belief.normal("y", 0.0, 1.0))
  belief = slope.multiply(Belief.normal("z", 5.0, 1.0))
  linked = belief.with_relation([("x", 1.0), ("y", 1.0), ("z", 1.0)], 0.0, 1.0)
  expect linked.summary().mean("z") is none
  expect linked.forget([each("x", "y")]) fails :sloped("z")
}

test "a long track agrees with the scalar Kalman filter" {
  var belief = Belief.normal("x0", 0.0, 9.0), mean = 0.0, variance = 9.0
  for t in 1..=2000 {
    reading = 10.0 + F64(t).sin()
    belief = belief.with_relation([("x{t}", 1.0), ("x{t - 1}", -0.9)], 1.0, 0.1)
    belief = belief.forget(["x{t - 1}"]).multiply(Belief.normal("x{t}", reading, 2.0))

    predicted = 0.9 * mean + 1.0
    spread = 0.81 * variance + 0.1
    gain = spread / (spread + 2.0)
    (mean, variance) = (predicted + gain * (reading - predicted), (1.0 - gain) * spread)
  }

  expect is_near(belief.summary().mean("x2000"), mean)
  expect is_near(belief.summary().variance("x2000"), variance)
}

expect chain().forget(["d"]) fails :unknown_variable("d")
expect chain().marginal(["d"]) fails :unknown_variable("d")

// Moves a and b on by one step, in which their sum and their gap each shrink by a factor.
fn advance(belief: Belief, t: Int, sum_factor: F64, gap_factor: F64) -> Belief {
  (a, b, last_a, last_b) = ("a{t}", "b{t}", "a{t - 1}", "b{t - 1}")
  sums = [(a, 1.0), (b, 3.0), (last_a, -sum_factor), (last_b, -3.0 * sum_factor)]
  gaps = gap(a, b) + [(last_a, -gap_factor), (last_b, gap_factor)]
  belief.with_relation(sums, 0.0, 0.3).with_relation(gaps, 0.0, 0.7).forget([last_a, last_b])
}

test "a direction that's never measured stays undetermined on a long track" {
  var belief = Belief.flat(["a0", "b0"])
  for t in 1..=1000 {
    belief = advance(belief, t, 0.75, 0.75).with_relation(gap("a{t}", "b{t}"), 1.0, 2.0)
  }

  // The steady variance v solves 1 / v = 1 / (0.75^2 v + 0.7) + 1 / 2.
  steady = ((1.575 * 1.575 + 4.0 * 0.5625 * 1.4).sqrt() - 1.575) / (2.0 * 0.5625)
  expect belief.summary().undetermined() == ["a1000", "b1000"]
  expect is_near(belief.summary().variance_of(gap("a1000", "b1000")), steady)
}

// Here each step doubles any error in which direction is the unknown one.
test "a track that magnifies rounding is right until it fails" {
  var belief = Belief.relation(gap("a0", "b0"), 1.0, 2.0)
  for t in 1..=200 {
    variance = {
      belief = advance(belief, t, 0.5, 1.0)
      belief.summary().variance_of(gap("a{t}", "b{t}"))
    } catch problem {
      expect problem is :lost_to_rounding and t > 60
      return
    }

    expect variance is some(v) and v.is_near(2.0 + 0.7 * F64(t), 1e-6 * v)
  }

  expect false
}

test "a track that has drifted unread fails when new evidence shows it" {
  var belief = Belief.relation(gap("a0", "b0"), 1.0, 2.0)
  for t in 1..=104 { belief = advance(belief, t, 0.5, 1.0) }

  measured = belief.with_relation(gap("a104", "b104"), 1.0, 70.0)
  expect measured.summary() fails :lost_to_rounding
  expect measured.forget(["a104"]) fails :lost_to_rounding
}

test "the rounding error of a forgotten variable isn't taken for evidence about the next" {
  copied = Belief.normal("x", 100.0, 3e12).with_relation(gap("y", "x"), 0.0, 7e-20)
  rest = copied.forget(["x"]).with_relation(gap("z", "y"), 0.0, 1.0).forget(["y"])
  expect rest.summary().undetermined() == ["z"]
}

// The weights here are above 1, so a worst-case bound on the error grows with every step.
test "a smoother keeps its answers over a long run, with a window of any size" {
  window = each(2, 60)
  var belief = Belief.normal("x0", 0.0, each(1.0, 1e40)).multiply(Belief.flat(["x1"]))
  for t in 2..=400 {
    bend = [("x{t}", 1.0), ("x{t - 1}", -2.0), ("x{t - 2}", 1.0)]
    belief = belief.with_relation(bend, 0.0, if t == 100 { 1e-15 } else { 1e-6 })
    belief = belief.multiply(Belief.normal("x{t}", 3.0 * F64(t), 1.0))
    if t >= window { belief = belief.forget(["x{t - window}"]) }
  }

  expect is_near(belief.summary().mean("x400"), 1200.0)
}

test "a track can start from a vague prior that still counts" {
  moved = Belief.normal("x0", 0.0, 1e20).with_relation(gap("x1", "x0"), 1.0, 1.0).forget(["x0"])
  summary = moved.multiply(Belief.normal("x1", 5.0, 2.0)).summary()
  expect is_near(summary.mean("x1"), 5.0) and is_near(summary.variance("x1"), 2.0)
}

test "a track can start from a prior that's too vague to count" {
  prior = Belief.normal("x0", 0.0, 1e40).multiply(Belief.normal("v0", 0.0, 1e40))
  moved = prior.with_relation([("x1", 1.0), ("x0", -1.0), ("v0", -0.1)], 0.0, 0.003)
  belief = moved.with_relation(gap("v1", "v0"), 0.0, 0.07).forget(["x0", "v0"])
  summary = belief.multiply(Belief.normal("x1", 5.0, 2.0)).summary()
  expect summary.undetermined() == ["v1"]
  expect is_near(summary.mean("x1"), 5.0) and is_near(summary.variance("x1"), 2.0)
}

test "a relation to a faint variable doesn't stay behind as evidence once that's forgotten" {
  pair = Belief.normal("x", 5.0, 1e4).with_relation(gap("x", "y"), 0.0, 1e-20)
  strong = Belief.relation([("x", 1.0), ("z", 100.0)], 0.0, 1e-20)

  // Since z is unknown, this says nothing about x.
  belief = pair.with_relation(gap("x", "z"), 0.0, 1e4).multiply(strong).divide(strong)
  expect belief.summary().variance("x") is none
  expect belief.forget(["z"]).summary().variance("x") is none
}

test "a link that forgetting leaves at exactly zero doesn't excuse a real one later" {
  sharp = Belief.relation([("d", 0.1), ("b", 0.1), ("e", 1.1)], 0.3, 7e-13)
  weak = Belief.relation([("b", -1.0), ("e", 0.1), ("c", 1.1)], 0.2, 1.3e14)
  both = Belief.flat(["d"]).multiply(Belief.normal("c", 0.7, 3e6)).multiply(sharp).multiply(weak)
  belief = both.multiply(both.forget(["b", "d"])).multiply(Belief.normal("e", -1.3, 3e19))
  expect belief.summary().variance_of(gap("b", "c")) is none
}

test "faint evidence that was forgotten isn't added to the next that comes" {
  // Since b is unknown, this says nothing about z.
  tight = Belief.relation([("a", 1.0), ("b", -3.0), ("z", -1.0)], 0.0, 1e-10)
  priors = Belief.normal("a", 0.0, 2e15).multiply(Belief.normal("z", 0.0, 1e20))
  rest = tight.multiply(priors).forget(["a", "b"])
  expect rest.multiply(Belief.normal("z", 0.0, each(3e14, 3e11))).summary().variance("z") is none

  variance = rest.multiply(Belief.normal("z", 0.0, 3e9)).summary().variance("z")
  expect variance is some(v) and v.is_near(3e9, 1e-5 * v)
}
