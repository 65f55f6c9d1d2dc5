// A huge value can swamp a mean, just as strong evidence can swamp a precision.

import gaussian { Belief }
import ./helpers { after_removing, gap, is_near }

// A sensor that has failed may report the largest F32.
const glitch = 3.4028234663852886e38

fn with_outlier_removed(value: F64) -> Belief {
  after_removing(Belief.normal("x", 5.3, 1.0), Belief.normal("x", value, 0.7))
}

test "an outlier that's divided out leaves the mean as it was, or else there's none" {
  expect is_near(with_outlier_removed(1.234e15).summary().mean("x"), 5.3)
  mean = with_outlier_removed(1.234e27).summary().mean("x")
  expect mean is some(x) and x.is_near(5.3, 1e-4)

  summary = with_outlier_removed(each(1.234e28, glitch)).summary()
  expect summary.mean("x") fails :lost_to_rounding
  expect summary.variance("x") == 1.0
}

test "a swamped mean spoils those that rest on it, and no others" {
  linked = with_outlier_removed(glitch).with_relation(gap("y", "x"), 1.0, 1.0)
  belief = linked.multiply(Belief.normal("z", 2.0, 1.0))
  expect belief.summary().mean("y") fails :lost_to_rounding
  expect belief.summary().mean("z") == 2.0
  expect belief.marginal(["y"]).summary().mean("y") fails :lost_to_rounding
  expect belief.observe([("x", 4.0)]).summary().mean("y") == 5.0
}

test "a track recovers once a swamped mean no longer matters" {
  var belief = with_outlier_removed(glitch), last = "x"
  for t in 1..=100 {
    belief = belief.with_relation(gap("x{t}", last), 0.0, 1.0).forget([last])
    belief = belief.multiply(Belief.normal("x{t}", 7.0, 1.0))
    last = "x{t}"
    if t == 5 { expect belief.summary().mean(last) fails :lost_to_rounding }
  }

  expect is_near(belief.summary().mean(last), 7.0)
}

test "a sharp relation with a large value can swamp a small mean" {
  belief = Belief.normal("x", 5.3, 1.0).with_relation(gap("y", "x"), 1.7123456789e12, 3e-20)
  expect belief.summary().mean("x") fails :lost_to_rounding
  expect belief.summary().mean("y") is some(y) and y.is_near(1.7123456789e12 + 5.3, 1e-10 * y)

  // The error is passed on, even to a variable whose own evidence is nowhere near as sharp.
  rest = belief.with_relation(gap("z", "x"), 0.0, 1.0).marginal(["z"])
  expect rest.summary().mean("z") fails :lost_to_rounding
}

test "a large mean that's passed through a sharp relation can swamp a small one" {
  terms: List<(Text, F64)> = [("x", 1.0), ("y", 3.0), ("z", -0.1)]
  far = Belief.normal("x", 5.6e18, 1100.0).with_relation(terms, 1.7, 7e-18)
  summary = far.with_relation(gap("z", "y"), 1.8, 7e8).summary()
  expect summary.mean_of(gap("z", "y")) fails :lost_to_rounding
  expect summary.mean("x") is some(x) and x.is_near(5.6e18, 1e-9 * x)
}

test "a large mean can swamp a small one through a sharp relation whose own value is zero" {
  copied = Belief.normal("x", 1.7e15, 3.0).with_relation([("y", 1.1), ("x", -1.1)], 0.0, 7e-21)
  rest = copied.forget(["x"]).with_relation(gap("z", "y"), 0.3 - 1.7e15, 1.0)
  expect rest.summary().mean("z") fails :lost_to_rounding
}

test "a mean that's near zero only has to be right next to its spread" {
  both = Belief.normal("x", 1.0, 3.0).multiply(Belief.normal("x", -1.0, 3.0))
  mean = both.multiply(Belief.normal("x", 1e-40, 1.0)).summary().mean("x")
  expect mean is some(x) and x.abs() < 1e-30
}

test "observing gives no mean that rests on a swamped link" {
  lever = Belief.relation([("x", 1.1), ("y", 1.2345678e33)], 0.0, 0.7)
  rest = Belief.relation(gap("x", "y"), 1.0, 0.3).multiply(lever).divide(lever)
  expect rest.observe([("y", 2.0)]).summary().mean("x") fails :lost_to_rounding
}

test "a huge mean can swamp a gap that it cancels out of" {
  priors = Belief.normal("x", -1.8e37, 1e-28).multiply(Belief.normal("w", 1.6, 7e-26))
  far = priors.with_relation([("x", 0.3), ("y", 0.3), ("w", -1.0)], 0.5, 1e-20)
  summary = far.with_relation(gap("z", "y") + [("w", 1.0)], 0.8, 1e10).summary()
  expect summary.mean_of(gap("z", "y")) fails :lost_to_rounding
}

test "a huge mean can swamp another through a link that was mostly divided out" {
  priors = Belief.normal("x", 1e35, 1e-20).multiply(Belief.normal("y", 0.0, 1e10))
  link = Belief.relation([("x", 3.0), ("y", 1.1)], 0.0, 0.7)
  rest = priors.multiply(link.with_relation(gap("x", "y"), 0.0, 1e40).divide(link))
  expect rest.summary().mean("y") fails :lost_to_rounding
}

test "a huge mean that's solved for last can swamp another through a link that cancelled" {
  sharp = Belief.relation([("c", -1.0), ("d", 0.1), ("a", 1.1)], 1.9, 3e-15)
  far = Belief.relation([("b", 0.1), ("d", 1.0)], 0.3, 1.3e7)
    .with_relation([("d", -1.0), ("b", 1.1)], 1e25, 3e4)
  vague = Belief.relation([("a", -1.0), ("d", -3.0)], -1.6, 7e20)
  summary = vague.multiply(Belief.normal("c", 1.5, 1e-3)).multiply(far).multiply(sharp).summary()
  expect summary.mean("c") fails :lost_to_rounding
  expect summary.variance("c") is some(v) and v.is_near(1e-3, 1e-12)
}

test "faint evidence that's far off gives no mean to what it's linked to" {
  // This is too faint to count, but it's so far off that it would move the gap by 0.002.
  far = Belief.normal("x", 4e37, 1e40)
  belief =
    Belief.relation(gap("y", "x"), 0.3, 1.0).with_relation([("x", 1.0), ("y", 1.0)], 0.0, 1e40)
  expect belief.multiply(far).summary().mean_of(gap("y", "x")) is none
  expect belief.summary().mean_of(gap("y", "x")) == 0.3
}

test "faint evidence whose pull is hidden under a huge value withholds a linked mean" {
  sharp = Belief.relation([("x", 0.3), ("z", 0.3), ("y", 1.0)], -1.2e35, 1e-20)
  weak = Belief.normal("y", 1.9e31, 7e16).multiply(Belief.normal("z", -0.4, 6e7))
  belief = sharp.multiply(weak).multiply(Belief.normal("x", -1.5, 7e-18))
  expect belief.summary().mean("x") is none
}

test "faint evidence whose pull is only small next to a sharp relation's withholds a linked mean" {
  // Since a and b are otherwise unknown, the two relations say nothing about c.
  sharp = Belief.relation([("c", 0.3), ("a", 0.1), ("b", 1.1)], 0.6, 3e-18)
  far = Belief.relation([("a", 1.1), ("b", 1.0)], 8e17, 1.3e14)
  expect Belief.normal("c", 1.1, 0.1).multiply(sharp).multiply(far).summary().mean("c") is none
}

test "faint evidence with an ordinary value is harmless" {
  pair = Belief.normal("x", 5.0, 1e60).with_relation(gap("x", "y"), 0.0, 1.0)
  summary = pair.with_relation([("x", 1.0), ("y", -1.0 - 2e-14), ("w", 1.0)], 0.0, 1e12).summary()
  expect summary.mean("w") is some(w) and w.abs() < 1e-12
}

test "a slope stays a slope when evidence that's too faint to count is added" {
  slope = Belief.normal("x", 1.0, 1.0).divide(Belief.normal("x", 0.0, 1.0))
  linked = slope.with_relation(gap("x", "y") + [("z", 0.5)], 2.0, 1.0)
  belief = linked.with_relation([("y", 1.0), ("z", 1.0)], 0.0, 1e40)
  rest = belief.multiply(Belief.normal("z", 5.0, 1.0))
  expect rest.summary().undetermined() == ["x", "y", "z"]

  summary = rest.marginal(["z"]).summary()
  expect summary.mean("z") fails :lost_to_rounding
  expect summary.variance("z") == 1.0
}

test "terms with the same name can't swamp a coefficient unnoticed" {
  summary = Belief.normal("x", 5.0, 1.0).summary()
  expect summary.mean_of([("x", 1.234e12), ("x", 0.3), ("x", -1.234e12)]) == 1.5

  terms: List<(Text, F64)> = [("x", 1.234e40), ("x", 0.3), ("x", -1.234e40)]
  expect summary.mean_of(terms) fails :lost_to_rounding
  expect Belief.relation(terms, 1.0, 1.0) fails :lost_to_rounding
}

// Follows a target that stands still at `place`. One step is far shorter, and so far sharper, than
// the others. Returns each estimate of its speed, in standard deviations, or none if it's refused.
fn speeds(place: F64) -> List<F64?> {
  var belief = Belief.flat(["x0", "v0"]), found = List<F64?>()
  for t in 1..=200 {
    (x, v, last_x, last_v) = ("x{t}", "v{t}", "x{t - 1}", "v{t - 1}")
    time = if t == 20 { 1e-3 } else { 0.7 }
    belief = belief.with_relation(gap(x, last_x) + [(last_v, -time)], 0.0, 1e-10 * time.powi(3))
    belief = belief.with_relation(gap(v, last_v), 0.0, 1e-10 * time).forget([last_x, last_v])
    belief = belief.multiply(Belief.normal(x, place + F64(t % 3), 100.0))

    summary = belief.summary()
    expect summary.mean(x) is some(mean) and mean.is_near(place, 3.0 + 1e-9 * place)
    variance = summary.variance(v) else continue
    speed = summary.mean(v) catch :lost_to_rounding { none }
    found.push(speed.map(mean => mean / variance.sqrt()))
  }

  found
}

test "a track that's far from zero gives the same speeds, or none after a sharp step" {
  place = each(6.4e3, 1.7e15)
  (near, far) = (speeds(0.0), speeds(place))
  for i, speed in far {
    expected = near[i] else panic("nothing is swamped near zero")
    expect if speed is some(x) { x.is_near(expected, 1e-4) } else { i >= 18 and place > 1e4 }
  }
}
