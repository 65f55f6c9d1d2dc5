// Building a belief from means and a covariance matrix.

part of gaussian

// A matrix that was calculated is seldom exactly symmetric. Two entries that should match are
// averaged if the correlations that they give are this close. Any further apart, and it's likelier
// that this isn't a covariance matrix at all.
const max_asymmetry = 1e-6

// Returns the belief that has these means and this covariance matrix, in the order of `names`.
pub fn Belief.joint(names: [Str], means: [F64], covariances: [List<F64>]) -> Belief fails Problem {
  claim if succeeds {
    every name: Text { result.has(name) == names.has(name) }
  }

  claim if succeeds { not result.has_divided() } else { never fails :improper }

  var distinct = Set<Text>()
  for at, name in names {
    invariant every other: Text { distinct.has(other) == names[..at].has(other) }

    if not distinct.add(name) { fail Problem.repeated_variable(name) }
  }

  is_square = covariances.all(row => row.size == covariances.size)
  if means.size != names.size or covariances.size != names.size or not is_square {
    fail Problem.wrong_size
  }

  moments = Quadratic.of(lower_triangle(covariances), means.map(read_number))
  curve = inverted(moments) catch NegativePrecision(_) { fail Problem.bad_covariance }
  Belief { names: distinct, curve: curve else fail Problem.bad_covariance }
}

fn lower_triangle(covariances: [List<F64>]) -> List<List<Number>> {
  proved require every row in covariances { row.size == covariances.size }

  claim if succeeds {
    result.size == covariances.size and every i, row in result { row.size == i + 1 }
  }

  var rows = List<List<Number>>()
  for i, row in covariances {
    variance = read_variance(row[i])
    rows.push(List.filled_by(i, j => symmetric_entry(covariances, i, j)) + [variance])
  }

  rows
}

fn symmetric_entry(covariances: [List<F64>], i: Int, j: Int) -> Number {
  proved require 0 <= j < i < covariances.size
  proved require every row in covariances { row.size == covariances.size }

  (below, above) = (covariances[i][j], covariances[j][i])
  if not (below.is_finite() and above.is_finite()) { fail Problem.not_finite }

  allowed = max_asymmetry * covariances[i][i].sqrt() * covariances[j][j].sqrt()
  if not below.is_near(above, allowed) { fail Problem.bad_covariance }
  read_number(below + (above - below) / 2.0)
}
