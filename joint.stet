// Building a belief from means and a covariance matrix.

part of gaussian

// A matrix that was calculated is seldom exactly symmetric. Two entries that should match are
// averaged if the correlations that they give are this close. Any further apart, and it's likelier
// that this isn't a covariance matrix at all.
const max_asymmetry = 1e-6

// Inverting a matrix starts to cost digits once a correlation is stronger than this.
const tight_correlation = 0.99

// Returns the belief that has these means and this covariance matrix, in the order of `names`.
pub fn Belief.joint(names: [Str], means: [F64], covariances: [List<F64>]) -> Belief fails Problem {
  claim if succeeds {
    every name: Text { result.has(name) == names.has(name) }
  }

  claim if succeeds { not result.has_divided() } else { never fails :improper }

  var distinct = Set<Text>()
  for at, name in names {
    // This is why the result has just the variables that were named.
    invariant every other: Text { distinct.has(other) == names[..at].has(other) }

    if not distinct.add(name) { fail Problem.repeated_variable(name) }
  }

  is_square = covariances.all(row => row.size == covariances.size)
  if means.size != names.size or covariances.size != names.size or not is_square {
    fail Problem.wrong_size
  }

  moments = Quadratic.of(lower_triangle(covariances), means.map(read_number))
  seed = seed_of(distinct)
  inverse = inverted(moments, seed) catch NegativePrecision(_) { fail Problem.bad_covariance }
  var curve = inverse else fail Problem.bad_covariance
  mend_tight_pairs(edit curve, moments, means, covariances, seed)
  Belief { names: distinct, curve }
}

// Two variables that are only correlated with each other can be inverted without losing digits.
fn mend_tight_pairs(
  edit curve: Quadratic,
  moments: Quadratic,
  means: [F64],
  covariances: [List<F64>],
  seed: u64,
) {
  proved require curve.size() == moments.size() == means.size == covariances.size
  proved require every row in covariances { row.size == covariances.size }

  claim curve.size() == (old curve).size()
  claim if succeeds { curve.has_divided == (old curve).has_divided } else { never fails :improper }

  for y in 0..moments.size() {
    if moments.links(y) is [link] and link.at < y and moments.links(link.at).size == 1 {
      x = link.at
      covariance = symmetric_entry(covariances, y, x)
      variances = [covariances[x][x], covariances[y][y]]
      pair = tight_pair([means[x], means[y]], variances, covariance, stirred(seed, u64.wrap(y)))
      curve.replace(pair else continue, [x, y])
    }
  }
}

// Returns the curve over two variables, as a belief about the first and a sharp relation that gives
// the second. It's none if their correlation isn't tight.
fn tight_pair(means: [F64; 2], variances: [F64; 2], covariance: F64, seed: u64) -> Quadratic? {
  claim if succeeds and result is some(pair) { pair.size() == 2 and not pair.has_divided }
  claim never fails :improper

  if covariance.abs() < tight_correlation * variances[0].sqrt() * variances[1].sqrt() {
    return none
  }

  unexplained = try Number.relative_determinant(variances[0], variances[1], covariance)
  noise = read_variance(variances[1]).times(unexplained)
  if noise.is_zero() { return none }

  (mean, variance) = (read_number(means[0]), read_variance(variances[0]))
  slope = read_number(covariance).without_sway().times(variance.inverse())
  offset = read_number(means[1]).minus(slope.times(mean))
  var pair = Quadratic.relation([slope.negated(), one], offset, noise, seed)
  pair.pool(Quadratic.relation([one], mean, variance, seed), [0], :multiply)
  pair
}

fn lower_triangle(covariances: [List<F64>]) -> List<List<Number>> {
  proved require every row in covariances { row.size == covariances.size }

  claim if succeeds {
    result.size == covariances.size and every i, row in result { row.size == i + 1 }
  }

  var rows = List<List<Number>>()
  for i, row in covariances {
    variance = read_variance(row[i])
    below = List.filled_by(i, j => read_number(symmetric_entry(covariances, i, j)).without_sway())
    rows.push(below + [variance])
  }

  rows
}

fn symmetric_entry(covariances: [List<F64>], i: Int, j: Int) -> F64 {
  proved require 0 <= j < i < covariances.size
  proved require every row in covariances { row.size == covariances.size }

  (below, above) = (covariances[i][j], covariances[j][i])
  if not (below.is_finite() and above.is_finite()) { fail Problem.not_finite }

  allowed = max_asymmetry * covariances[i][i].sqrt() * covariances[j][j].sqrt()
  if not below.is_near(above, allowed) { fail Problem.bad_covariance }
  below + (above - below) / 2.0
}
