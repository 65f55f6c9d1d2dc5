import gaussian { Belief }
import random
import ./fraction { Fraction, decimal }
import ./helpers { gap, is_near }

fn pair(covariances: [List<F64>]) -> Belief { Belief.joint(["x", "y"], [1.0, 2.0], covariances) }

test "means and covariances read back as they were given" {
  covariances: List<List<F64>> = [[4.0, 0.0, -1.3], [0.0, 0.01, 0.07], [-1.3, 0.07, 900.0]]
  summary = Belief.joint(["z", "x", "y"], [0.0, -2.5, 1e9], covariances).summary()
  expect summary.covariances(["z", "x", "y"]) == covariances
  expect summary.mean("z") == 0.0 and summary.mean("x") == -2.5 and summary.mean("y") == 1e9
}

test "a joint belief is the same as the relations that imply it" {
  related = Belief.normal("x", 1.0, 3.0).with_relation(gap("y", "x"), 1.0, 0.7)
  rest = pair([[3.0, 3.0], [3.0, 3.7]]).divide(related)
  expect not rest.is_improper() and rest.summary().undetermined() == ["x", "y"]
}

test "a matrix may be lopsided by rounding, but no more" {
  expect is_near(pair([[1.0, 0.1 + 0.2], [0.3, 1.0]]).summary().covariance("x", "y"), 0.3)
  expect pair([[1.0, 0.0], [0.3, 1.0]]) fails :bad_covariance
}

test "a correlation of 1 or more is refused" {
  covariance = each(2.0, -2.0, 2.5)
  expect pair([[1.0, covariance], [covariance, 4.0]]) fails :bad_covariance
}

// A tracker's process noise, which would be singular but for its last digit.
fn process_noise(x: Str, y: Str) -> Belief {
  Belief.joint([x, y], [0.0, 0.0], [[0.25, 0.5], [0.5, 1.000000000000001]])
}

test "a pair that's all but singular reads back, and takes evidence" {
  summary = process_noise("x", "y").summary()
  expect summary.mean("x") == 0.0 and summary.mean("y") == 0.0
  expect is_near(summary.variance("x"), 0.25) and is_near(summary.variance("y"), 1.0)
  expect is_near(summary.covariance("x", "y"), 0.5)

  after = process_noise("x", "y").multiply(Belief.normal("x", 3.0, 1.0)).summary()
  expect is_near(after.mean("x"), 0.6) and is_near(after.variance("x"), 0.2)
  expect is_near(after.mean("y"), 1.2) and is_near(after.variance("y"), 0.8)
}

// Returns where a track is after one step of this length, with wx and wv as its process noise.
fn after_step(noise: Belief, time: F64) -> Belief {
  start = Belief.normal("x0", 0.0, 100.0).multiply(Belief.normal("v0", 0.0, 100.0))
  moved = noise.multiply(start)
    .with_relation(gap("x1", "x0") + [("v0", -time), ("wx", -1.0)], 0.0, 1e-6)
    .with_relation(gap("v1", "v0") + [("wv", -1.0)], 0.0, 1e-6)
  moved.marginal(["x1", "v1"]).multiply(Belief.normal("x1", 3.0, 1.0))
}

test "a tracker can step with process noise of rank one" {
  summary = after_step(process_noise("wx", "wv"), 1.0).summary()
  expect summary.mean("x1") is some(mean) and mean.is_near(2.98509, 1e-5)
  expect summary.variance("x1") is some(variance) and variance.is_near(0.995031, 1e-6)
}

// Returns the covariances of two multiples of the same noise, as a caller's floats would have them.
fn rank_one(variance: F64, x: F64, y: F64) -> List<List<F64>> {
  [[variance * x * x, variance * x * y], [variance * x * y, variance * y * y]]
}

// Rounding leaves about half of these positive definite, which this decides in exact fractions.
fn any_accepted(edit rng: random.Rng, x: F64, y: F64) -> List<List<F64>> {
  loop {
    rows = rank_one(0.01 + 10.0 * rng.float(), x, y)
    (a, b, c) = (as_printed(rows[0][0]), as_printed(rows[1][1]), as_printed(rows[0][1]))
    if a.times(b).minus(c.times(c)).sign() > 0 { return rows }
  }
}

fn as_printed(x: F64) -> Fraction {
  (digits, exponent) = x.decimal_digits() else panic("it's finite")
  decimal(digits, exponent)
}

test "any pairs of rank one read back, in any units and in any order" {
  var rng = random.new(each(0..300))
  count = rng.between(1, 3)
  units = List.filled_by(2 * count, _ => {
    (rng.float() - 0.5) * F64.from_decimal(1, rng.between(-100, 100))
  })

  pairs = List.filled_by(count, i => any_accepted(edit rng, units[2 * i], units[2 * i + 1]))
  var order = List.filled_by(2 * count, i => i)
  rng.shuffle(edit order)
  names = order.map(i => "{i}")
  means = order.map(i => units[i] * F64(rng.between(-20, 20)))
  covariances = order.map(i => order.map(j => {
    if i / 2 == j / 2 { pairs[i / 2][i % 2][j % 2] } else { 0.0 }
  }))

  summary = Belief.joint(names.map(name => name[..]), means, covariances).summary()
  for i, name in names {
    expect summary.mean(name) is some(mean) and mean.is_near(means[i], 1e-8 * units[order[i]].abs())
    for j, other in names {
      expected = covariances[i][j]
      expect summary.covariance(name, other) is some(c)
        and c.is_near(expected, 1e-9 * expected.abs())
    }
  }
}

test "a step with any process noise of rank one agrees with the Kalman filter" {
  var rng = random.new(each(0..300))
  time = 0.05 + 2.0 * rng.float()
  covariances = any_accepted(edit rng, time * time / 2.0, time)
  summary = after_step(Belief.joint(["wx", "wv"], [0.0, 0.0], covariances), time).summary()

  spread = 100.0 + 100.0 * time * time + covariances[0][0] + 1e-6
  gain = spread / (spread + 1.0)
  expect summary.mean("x1") is some(mean) and mean.is_near(3.0 * gain, 1e-5)
  expect summary.variance("x1") is some(variance) and variance.is_near(gain, 1e-5)
}

// It isn't enough for a pair's rounding errors to cancel when it's read back.
test "a pair has all of its digits, so its sharp relation can be divided out" {
  digits = each(0..=15)
  variance = F64.from_decimal(49 * 10.pow(digits) + 100, -digits - 2)
  sharp = Belief.relation([("y", 1.0), ("x", -0.7)], 1.3, F64.from_decimal(1, -digits))
  summary = pair([[1.0, 0.7], [0.7, variance]]).divide(sharp).summary()
  expect summary.undetermined() == ["y"]
  expect is_near(summary.mean("x"), 1.0) and is_near(summary.variance("x"), 1.0)
}

// Given c, the other two are independent, so their link is exactly zero.
test "a matrix that's all but singular doesn't read back as another" {
  covariances: List<List<F64>> = [
    [0.6400000000000001, -0.72, 0.4],
    [-0.72, 0.81, -0.45],
    [0.4, -0.45, 0.2500000000000001],
  ]

  summary = Belief.joint(["d", "c", "b"], [0.0, 0.0, 0.0], covariances).summary()
  expect summary.variance("c") is none
  expect summary.variance_of([("d", 0.9), ("c", 0.8)]) is some(v) and v.is_near(8.1e-17, 1e-22)
}

// Each variable is a multiple of the first, plus a little noise of its own.
test "however close to singular a matrix is, it reads back or is withheld" {
  var rng = random.new(each(0..40))
  digits = each(0..=14)
  names = ["a", "b", "c", "d"]
  factors = List.filled_by(4, _ => rng.between(1, 3))
  covariances = List.filled_by(4, i => List.filled_by(4, j => {
    F64.from_decimal(factors[i] * factors[j] * 10.pow(digits) + Int(i == j and i > 0), -digits)
  }))

  summary = Belief.joint(names, [1.0, 2.0, 3.0, 4.0], covariances).summary()
  for i, name in names {
    variance = summary.variance(name) else {
      expect digits > 11
      continue
    }

    expect variance.is_near(covariances[i][i], 1e-5 * variance)
    if digits <= 11 {
      expect summary.mean(name) is some(mean) and mean.is_near(F64(i + 1), 1e-5)
    }
  }
}

// Each share is below 1, so only the measured error can tell that together they keep the error
// alive.
test "the error of inverting a matrix isn't lost as its variables are mixed and forgotten" {
  covariances: List<List<F64>> = [
    [9.0, 6.0, 6.0],
    [6.0, 4.00000000000001, 4.0],
    [6.0, 4.0, 4.00000000000001],
  ]

  var last: List<Text> = ["a", "b", "c"]
  var belief = Belief.joint(last.map(name => name[..]), [0.0, 0.0, 0.0], covariances)
  for t in 1..=3 {
    now = List.filled_by(3, i => "{i}@{t}")
    for name in now {
      belief = belief.with_relation(last.map(earlier => (earlier, -0.3)) + [(name, 1.0)], 0.0, 1e-6)
    }

    belief = belief.forget(last.map(name => name[..])) catch :lost_to_rounding { return }
    last = now
  }

  summary = belief.summary()
  for name in last {
    expect (summary.variance(name) else 2.89340).is_near(2.89340, 1e-5)
  }
}

test "a matrix reads back in the smallest and the largest units" {
  unit = each(1e-289, 1e289)
  summary = pair([[unit, 0.5 * unit], [0.5 * unit, unit]]).summary()
  expect is_near(summary.variance("x"), unit) and is_near(summary.covariance("x", "y"), 0.5 * unit)
}

expect pair([[1.0, 0.0], [0.0, -1.0]]) fails :bad_variance(_)
expect pair([[1.0, F64.nan()], [0.0, 1.0]]) fails :not_finite
expect pair([[1.0, 0.0], [F64.nan(), 1.0]]) fails :not_finite
expect pair([[1.0, 0.0], [0.0]]) fails :wrong_size
expect pair([[1.0]]) fails :wrong_size
expect Belief.joint(["x"], [], [[1.0]]) fails :wrong_size
expect Belief.joint(["x", "x"], [0.0, 0.0], [[1.0, 0.0], [0.0, 1.0]]) fails :repeated_variable("x")
