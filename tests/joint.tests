import gaussian { Belief }
import random
import ./helpers { gap, is_near }

fn pair(covariances: [List<F64>]) -> Belief { Belief.joint(["x", "y"], [1.0, 2.0], covariances) }

test "means and covariances read back as they were given" {
  covariances: List<List<F64>> = [[4.0, 0.0, -1.3], [0.0, 0.01, 0.07], [-1.3, 0.07, 900.0]]
  summary = Belief.joint(["z", "x", "y"], [0.0, -2.5, 1e9], covariances).summary()
  expect summary.covariances(["z", "x", "y"]) == covariances
  expect summary.mean("z") == 0.0 and summary.mean("x") == -2.5 and summary.mean("y") == 1e9
}

test "a joint belief is the same as the relations that imply it" {
  related = Belief.normal("x", 1.0, 3.0).with_relation(gap("y", "x"), 1.0, 0.7)
  rest = pair([[3.0, 3.0], [3.0, 3.7]]).divide(related)
  expect not rest.is_improper() and rest.summary().undetermined() == ["x", "y"]
}

test "a matrix may be lopsided by rounding, but no more" {
  expect is_near(pair([[1.0, 0.1 + 0.2], [0.3, 1.0]]).summary().covariance("x", "y"), 0.3)
  expect pair([[1.0, 0.0], [0.3, 1.0]]) fails :bad_covariance
}

test "a correlation of 1 or more is refused" {
  covariance = each(2.0, -2.0, 2.5)
  expect pair([[1.0, covariance], [covariance, 4.0]]) fails :bad_covariance
}

// Given c, the other two are independent, so their link is exactly zero.
test "a matrix that's all but singular doesn't read back as another" {
  covariances: List<List<F64>> = [
    [0.6400000000000001, -0.72, 0.4],
    [-0.72, 0.81, -0.45],
    [0.4, -0.45, 0.2500000000000001],
  ]

  summary = Belief.joint(["d", "c", "b"], [0.0, 0.0, 0.0], covariances).summary()
  expect summary.variance("c") is none
  expect summary.variance_of([("d", 0.9), ("c", 0.8)]) is some(v) and v.is_near(8.1e-17, 1e-22)
}

// Each variable is a multiple of the first, plus a little noise of its own.
test "however close to singular a matrix is, it reads back or is withheld" {
  var rng = random.new(each(0..40))
  digits = each(0..=14)
  names = ["a", "b", "c", "d"]
  factors = List.filled_by(4, _ => rng.between(1, 3))
  covariances = List.filled_by(4, i => List.filled_by(4, j => {
    F64.from_decimal(factors[i] * factors[j] * 10.pow(digits) + Int(i == j and i > 0), -digits)
  }))

  summary = Belief.joint(names, [1.0, 2.0, 3.0, 4.0], covariances).summary()
  for i, name in names {
    variance = summary.variance(name) else {
      expect digits > 11
      continue
    }

    expect variance.is_near(covariances[i][i], 1e-5 * variance)
    if digits <= 11 {
      expect summary.mean(name) is some(mean) and mean.is_near(F64(i + 1), 1e-5)
    }
  }
}

test "a matrix reads back in the smallest and the largest units" {
  unit = each(1e-289, 1e289)
  summary = pair([[unit, 0.5 * unit], [0.5 * unit, unit]]).summary()
  expect is_near(summary.variance("x"), unit) and is_near(summary.covariance("x", "y"), 0.5 * unit)
}

expect pair([[1.0, 0.0], [0.0, -1.0]]) fails :bad_variance(_)
expect pair([[1.0, F64.nan()], [0.0, 1.0]]) fails :not_finite
expect pair([[1.0, 0.0], [F64.nan(), 1.0]]) fails :not_finite
expect pair([[1.0, 0.0], [0.0]]) fails :wrong_size
expect pair([[1.0]]) fails :wrong_size
expect Belief.joint(["x"], [], [[1.0]]) fails :wrong_size
expect Belief.joint(["x", "x"], [0.0, 0.0], [[1.0, 0.0], [0.0, 1.0]]) fails :repeated_variable("x")
