// What a step does, and the ways in which one is refused.

import gaussian { Belief, Update }
import random
import ./helpers { gains, gap, has_moments, improper, is_about, no_noise, slope }

fn pushed(belief: Belief) -> Belief {
  position = Update { name: "x", terms: [("x", 1.0), ("v", 1.0), ("a", 0.5)] }
  belief.step([position, gains("v", "a")], Belief.normal("a", 0.0, 4.0))
}

fn cart() -> Belief {
  Belief.normal("x", 0.0, 4.0).multiply(Belief.normal("v", 1.0, 1.0))
}

test "one push moves both the position and the speed" {
  next = pushed(cart())
  expect next.variables() == ["v", "x"]
  expect has_moments(next, "x", 1.0, 6.0) and has_moments(next, "v", 1.0, 5.0)
  expect is_about(next.summary().covariance("x", "v"), 3.0)

  seen = next.multiply(Belief.normal("x", 3.0, 2.0))
  expect has_moments(seen, "x", 2.5, 1.5) and has_moments(seen, "v", 1.75, 3.875)
}

test "a cart that's pushed and read 100,000 times settles where it should" {
  set_time_limit(120s)
  var belief = cart()
  reading = Belief.normal("x", 3.0, 2.0)
  for _ in 0..100_000 { belief = pushed(belief).multiply(reading) }
  expect has_moments(belief, "x", 3.0, 1.61041)
  expect is_about(belief.summary().variance("v"), 3.16018)
}

test "all updates read the old values" {
  var updates: List<Update> = [
    Update { name: "c", terms: [("k", 1.0)] },
    Update { name: "k", terms: [("c", 1.8)], constant: 32.0 },
  ]
  if each(false, true) { updates.reverse() }

  belief = Belief.normal("c", 20.0, 4.0).multiply(Belief.normal("k", 1.0, 9.0))
  next = belief.step(updates, no_noise())
  expect has_moments(next, "c", 1.0, 9.0) and has_moments(next, "k", 68.0, 12.96)
}

test "a sum that was determined carries forward" {
  belief = Belief.normal("x", 1.0, 1.0).multiply(Belief.flat(["v"]))
  next = belief.step([Update { name: "x", terms: [("x", 1.0), ("v", 2.0)] }], no_noise())
  summary = next.summary()
  expect summary.undetermined() == ["v", "x"]
  expect is_about(summary.mean_of([("x", 1.0), ("v", -2.0)]), 1.0)
  expect is_about(summary.variance_of([("x", 1.0), ("v", -2.0)]), 1.0)
  expect has_moments(next.multiply(Belief.normal("x", 7.0, 1.0)), "v", 3.0, 0.5)
}

test "a gap drifts, and a variable that's replaced by noise becomes determined" {
  noise = Belief.normal("u", 0.0, 1.0).multiply(Belief.normal("w", 0.0, 1.0))
  game = Belief.relation(gap("ann", "bob"), 4.0, 9.0)
  next = game.step([gains("ann", "u"), gains("bob", "w")], noise)
  summary = next.summary()
  expect summary.undetermined() == ["ann", "bob"]
  expect is_about(summary.mean_of(gap("ann", "bob")), 4.0)
  expect is_about(summary.variance_of(gap("ann", "bob")), 11.0)

  reset = Update { name: "bob", terms: [("w", 1.0)], constant: 100.0 }
  replaced = next.step([reset], Belief.normal("w", 0.0, 16.0))
  expect has_moments(replaced, "bob", 100.0, 16.0)
  expect replaced.summary().undetermined() == ["ann"]
}

test "flat noise is a jump of unknown size" {
  belief = Belief.relation(gap("ann", "bob"), 4.0, 9.0).multiply(Belief.normal("bob", 100.0, 16.0))
  next = belief.step([gains("bob", "jump")], Belief.flat(["jump"]))
  expect next.summary().undetermined() == ["bob"]
  expect has_moments(next, "ann", 104.0, 25.0)
}

test "a new variable can keep an old value, but can't be a copy or a constant" {
  (belief, noise) = (Belief.normal("x", 0.0, 1.0), Belief.normal("w", 0.0, 1.0))
  last = Update { name: "last", terms: [("x", 1.0)] }
  seen = belief.step([last, gains("x", "w")], noise).multiply(Belief.normal("x", 3.0, 1.0))
  expect has_moments(seen, "last", 1.0, 0.666667) and has_moments(seen, "x", 2.0, 0.666667)

  same = Update { name: "x", terms: [("x", 1.0)] }
  expect belief.step([last, same], noise) fails :constant_sum("last" | "x")
  expect belief.step([last], noise) fails :constant_sum("last")
  five = Update { name: "x", terms: [], constant: 5.0 }
  expect belief.step([five], noise) fails :constant_sum("x")
}

test "a step with noise of 1e-40 or a coefficient of 1e-30 withholds nothing" {
  next = Belief.normal("x", 2.0, 9.0).step([gains("x", "w")], Belief.normal("w", 0.0, 1e-40))
  expect has_moments(next, "x", 2.0, 9.0)
  seen = next.multiply(Belief.normal("x", 4.0, 9.0))
  expect has_moments(seen, "x", 3.0, 4.5)

  faded = Update { name: "x", terms: [("x", 1e-30), ("w", 1.0)] }
  expect has_moments(seen.step([faded], Belief.normal("w", 5.0, 2.0)), "x", 5.0, 2.0)
}

test "a step never makes an improper belief proper" {
  expect improper("x").step([gains("x", "w")], Belief.normal("w", 0.0, 4.0)) fails :improper
  expect improper("x").step([gains("x", "w")], Belief.normal("w", 0.0, 1.0)).is_improper()

  replaced = Update { name: "x", terms: [("w", 1.0)] }
  expect improper("x").step([replaced], Belief.normal("w", 0.0, 1.0)) fails :improper
}

test "a step doesn't hide improper noise, even if that feeds no update" {
  expect Belief.normal("x", 0.0, 4.0).step([gains("x", "w")], improper("w")) fails :improper
  expect Belief.normal("x", 0.0, 4.0).step([], improper("w")) fails :improper
}

test "terms with the same name add up, and noise may feed nothing" {
  doubled = Update { name: "x", terms: [("x", 1.5), ("v", 0.1), ("x", 0.5), ("v", -0.1)] }
  next = cart().step([doubled], Belief.flat(["unused"]))
  expect next.variables() == ["v", "x"] and next.summary().variance("x") == 16.0
  expect next.precision("x", "v") == 0.0
}

test "a step refuses bad names and numbers" {
  noise = Belief.normal("w", 0.0, 1.0)
  unknown = Update { name: "x", terms: [("x", 1.0), ("y", each(0.0, 1.0))] }
  expect cart().step([unknown], noise) fails :unknown_variable("y")
  expect cart().step([gains("y", "w")], noise) fails :unknown_variable("y")
  expect cart().step([gains("x", "w"), gains("x", "w")], noise) fails :repeated_variable("x")
  expect cart().step([], Belief.flat(["v"])) fails :repeated_variable("v")
  expect cart().step([gains("w", "x")], noise) fails :repeated_variable("w")

  bad = each(F64.infinity(), 0.0 / 0.0)
  expect cart().step([Update { name: "x", terms: [("x", bad)] }], noise) fails :not_finite
  expect cart().step([Update { ..gains("x", "w"), constant: bad }], noise) fails :not_finite
  expect cart().step([Update { name: "x", terms: [("x", 1e-200)] }], noise) fails :out_of_range
}

test "updates that would make a sum a constant but for the caller's rounding are refused" {
  belief = each(cart(), Belief.flat(["x", "v"]))
  third = Update { name: "x", terms: [("x", 1.0), ("v", 1.0 / 3.0)] }
  whole = Update { name: "v", terms: [("x", 3.0), ("v", 1.0)] }
  expect belief.step([third, whole], no_noise()) fails :constant_sum("x" | "v")

  nothing = Update { name: "x", terms: [("x", 0.1 * 3.0), ("x", -0.3)] }
  expect belief.step([nothing], no_noise()) fails :constant_sum("x")

  // Noise keeps them apart, unless the result holds that too.
  noisy = Update { name: "v", terms: whole.terms + [("w", 1.0)] }
  (noise, kept) = (Belief.normal("w", 0.0, 1.0), Update { name: "z", terms: [("w", 1.0)] })
  expect belief.step([third, noisy], noise).variables() == ["v", "x"]
  expect belief.step([third, noisy, kept], noise) fails :constant_sum(_)
}

test "an update that's been calculated as a mix of the others is refused, in any units" {
  var rng = random.new(each(0..300))
  names = List.filled_by(rng.between(2, 6), i => "x{i}")
  units = names.map(_ => 10.0.powi(rng.between(-20, 20)))
  var belief = no_noise(), rows = List<List<F64>>(), mix = names.map(_ => 0.0)
  for name in names {
    prior = Belief.normal(name, 0.0, 10.0.powi(rng.between(-20, 20)))
    belief = belief.multiply(if rng.chance(0.3) { Belief.flat([name]) } else { prior })
  }

  for _ in 1..names.size {
    (row, share) = (units.map(unit => unit * (rng.float() - 0.5)), rng.float() + 0.1)
    for i, edit weight in mix { weight += share * row[i] }
    rows.push(row)
  }

  rows.insert(rng.below(names.size), mix)
  updates = List.filled_by(names.size, i => {
    Update { name: names[i], terms: List.filled_by(names.size, j => (names[j], rows[i][j])) }
  })

  expect belief.step(updates, no_noise()) fails :constant_sum(_)
}

// The result's own evidence is 1e15 apart in strength, and the cancellation costs eight digits
// more.
test "updates that are 1e-8 from making a constant are made, and any closer are right or withheld" {
  excess = each(1e-7, 1e-9, 1e-11) / 3.0
  sum = Update { name: "x", terms: [("x", 1.0), ("v", 1.0)] }
  near = Update { name: "v", terms: [("x", 1.0), ("v", 1.0 + excess)] }
  variance = cart().step([sum, near], no_noise()).summary().variance("x")
  expect is_about(variance, 5.0) or (variance is none and excess < 1e-8)
}

test "a slope can gain noise or be replaced, but can't lose its tie to a variable" {
  (sloped, noise) = (slope([("x", 1.0)]), Belief.normal("w", 0.0, each(1e-40, 1.0)))
  next = sloped.step([gains("x", "w")], noise)
  expect next.summary().undetermined() == ["x"]
  expect has_moments(next.multiply(Belief.normal("x", 3.0, 2.0)), "x", 5.0, 2.0)

  replaced = sloped.step([Update { name: "x", terms: [("w", 1.0)] }], noise)
  expect replaced.summary().mean("x") == 0.0

  expect sloped.step([gains("x", "w")], Belief.flat(["w"])) fails :sloped("x")
  moving = sloped.multiply(Belief.normal("v", 1.0, 1.0))
  expect moving.step([gains("x", "v")], no_noise()) fails :sloped("v")
}

test "a sum that a step links to a slope is undetermined until the slope gets a peak" {
  belief = slope([("v", 1.0)]).multiply(Belief.normal("x", 1.0, 1.0))
  next = belief.step([gains("x", "v")], no_noise())
  expect next.summary().mean_of(gap("x", "v")) is none

  peaked = next.multiply(Belief.normal("v", 0.0, 1.0))
  expect has_moments(peaked, "x", 2.0, 2.0)
  expect is_about(peaked.summary().mean_of(gap("x", "v")), 1.0)
  expect is_about(peaked.summary().variance_of(gap("x", "v")), 1.0)
}

fn any_sum(edit rng: random.Rng, names: [Text]) -> List<(Text, F64)> {
  rng.sample(names, rng.between(1, 2)).map(name => (name, [1.0, -1.0, 2.0][rng.below(3)]))
}

test "a slope is treated as relations and forgetting treat it" {
  var rng = random.new(each(0..1000))
  names: List<Text> = ["a", "b", "c", "d"]
  var belief = Belief.flat(names).multiply(slope(any_sum(edit rng, names)))
  for _ in 0..rng.below(4) {
    belief = belief.with_relation(any_sum(edit rng, names), 2.0, 3.0)
  }

  moving = rng.sample(names, rng.between(1, 3))
  var related = copy belief, noise = no_noise(), updates = List<Update>()
  for name in moving {
    sum = any_sum(edit rng, names)
    related = related.with_relation(sum + [("new {name}", -1.0)], -5.0, 0.5)
    noise = noise.multiply(Belief.normal("noise {name}", 0.0, 0.5))
    updates.push(Update { name, terms: sum + [("noise {name}", 1.0)], constant: 5.0 })
  }

  var expected = related.forget(moving) catch :sloped(_) {
    expect belief.step(updates, noise) fails :sloped(_)
    return
  }

  // Each reading gives more of the slope a peak.
  var next = belief.step(updates, noise)
  renamed = names.map(name => if moving.has(name) { "new {name}" } else { name })
  for i, seen in names {
    next = next.multiply(Belief.normal(seen, 1.0, 1.0))
    expected = expected.multiply(Belief.normal(renamed[i], 1.0, 1.0))
    for j, name in names {
      expect next.summary().mean(name) == expected.summary().mean(renamed[j])
    }
  }
}

test "ratings that each move toward the mean of a large league keep their gaps" {
  (size, drift) = (40, each(1e-40, 1e-6, 1.0))
  names = List.filled_by(size, i => "p{i}")
  var league = no_noise(), noise = no_noise(), updates = List<Update>()
  for i, name in names {
    if i > 0 {
      league = league.with_relation(gap(name, names[i - 1]), 2.0, 3.0)
    }

    noise = noise.multiply(Belief.normal("w{i}", 0.0, drift))
    terms = names.map(other => (other, 0.0025)) + [(name, 0.9), ("w{i}", 1.0)]
    updates.push(Update { name, terms })
  }

  summary = league.step(updates, noise).summary()
  expect summary.undetermined().size == size
  expect is_about(summary.mean_of(gap("p39", "p0")), 0.9 * 78.0)
  expect is_about(summary.variance_of(gap("p39", "p0")), 0.81 * 117.0 + 2.0 * drift)
}

test "ratings that all but vanish leave the gap that their noise gives" {
  shrinkage = 0.1.powi(each(0..40))
  noise = Belief.normal("u", 5.0, 1.0).multiply(Belief.normal("w", 0.0, 1.0))
  updates: List<Update> = [
    Update { name: "ann", terms: [("ann", shrinkage), ("u", 1.0)] },
    Update { name: "bob", terms: [("bob", shrinkage), ("w", 1.0)] },
  ]

  next = Belief.relation(gap("ann", "bob"), 4.0, 9.0).step(updates, noise)
  expect next.summary().undetermined() == ["ann", "bob"]
  seen = next.multiply(Belief.normal("bob", 100.0, 16.0))
  expect has_moments(seen, "ann", 105.0 + 4.0 * shrinkage, 18.0 + 9.0 * shrinkage * shrinkage)
}

test "a coefficient can be tiny, on a flat variable or by itself" {
  tiny = each(1e-30, 1e-140)
  shrunk = cart().step([Update { name: "v", terms: [("v", tiny)] }], no_noise())
  expect has_moments(shrunk, "v", tiny, tiny * tiny)

  nudged = Update { name: "x", terms: [("x", 1.0), ("v", 1.0), ("jump", tiny * tiny)] }
  next = cart().step([nudged], Belief.flat(["jump"]))
  expect next.summary().undetermined() == ["x"] and has_moments(next, "v", 1.0, 1.0)
}

// The strong evidence leaves the link between x and y with no digits, though x still has its own.
test "a step doesn't make a worn variable seem fresh" {
  strong = Belief.relation([("x", 1.3e-10), ("y", 1.0), ("z", 1.0)], 0.0, 1.000000007e-42)
  var belief = Belief.relation([("x", 1.0), ("y", -0.7)], 0.0, 1.0).multiply(strong).forget(["z"])
  for _ in 0..10 {
    belief = belief.step([Update { name: "y", terms: [("y", 1.0)] }], no_noise())
  }

  expect belief.precision("y", "y") fails :lost_to_rounding
  seen = belief.multiply(Belief.normal("y", 3.0, 1.0))
  mean = seen.summary().mean("x") catch :lost_to_rounding { none }
  expect mean is none or is_about(mean, 2.1)
}

test "the push can be given as two noises that are all but the same" {
  noise = Belief.joint(["dx", "dv"], [1.0, 2.0], [[1.0, 2.0], [2.0, 4.000000000000001]])
  next = cart().step(
    [gains("v", "dv"), Update { name: "x", terms: [("x", 1.0), ("v", 1.0), ("dx", 1.0)] }],
    noise,
  )
  expect has_moments(next, "x", 2.0, 6.0) and has_moments(next, "v", 3.0, 5.0)
  expect is_about(next.summary().covariance("x", "v"), 3.0)
}
