// A curve whose variables have all been eliminated, from which means and covariances are read.

import ../arithmetic/number { Number, add_multiple, max_error, one, zero }
import ../problem { Problem }
import ./conditional { Conditional, all_fit }
import ./elimination { eliminate_all, slopes }
import ./faint { Faint }
import ./quadratic { Quadratic }
import ./ties { Ties }

// A load that's exactly zero may come out this many times larger than rounding should make it,
// which is an error of about 1e-9. Beyond that, the flat direction has drifted from where it
// belongs.
const max_stray = 1e4

// A slope has no peak, so the variables that are connected to one have no means. They're `adrift`.
pub type Factored { conditionals: List<Conditional>, faint: Map<Size, Faint>, adrift: Set<Size> }
  claim every conditional in @conditionals { conditional.fits(@conditionals.size) }
  claim every _, faint in @faint { faint.fits(@conditionals.size) }
  claim every at in @adrift { at < @conditionals.size }

// A weighted sum of variables, rewritten in terms of the conditionals, whose errors are
// independent. loads[i] is the weight of conditional i, and `deviation` is about the sum's standard
// deviation.
pub type Estimate { loads: List<Number>, pub readonly deviation: F64 }

pub spec fn Factored.size(self) -> Int { @conditionals.size }
pub spec fn Estimate.size(self) -> Int { @loads.size }

pub fn Factored.new(curve: Quadratic) -> Factored {
  claim if succeeds { result.size() == curve.size() }
  claim if fails Problem(problem) { problem is :lost_to_rounding | :out_of_range }

  elimination = eliminate_all(curve)
  var conditionals = take elimination.conditionals
  count_share_errors(edit conditionals)
  adrift = Ties(curve).connected_to(slopes(conditionals))
  Factored { conditionals, faint: take elimination.faint, adrift }
}

// The error in a share is multiplied by its variable's mean, which only the later conditionals
// give. So this works back through the means, and counts that as error in each conditional's
// information.
fn count_share_errors(edit conditionals: List<Conditional>) {
  proved require all_fit(conditionals, conditionals.size)

  claim conditionals.size == (old conditionals).size and all_fit(conditionals, conditionals.size)

  var means = List.filled(conditionals.size, 0.0)
  for i in reverse 0..conditionals.size {
    edit conditional = conditionals[i]
    var mean = conditional.information.rounded() * conditional.variance.rounded()
    var bulk = conditional.information.bulk
    for share in conditional.shares {
      mean -= share.weight.rounded() * means[share.at]

      // A mean that overflows can give NaN here, which mustn't wipe out the bulk.
      pull = share.weight.bulk * conditional.precision.rounded() * means[share.at].abs()
      bulk = bulk.max_ignoring_nan(pull)
    }

    means[conditional.at] = mean
    conditional.information = conditional.information.with_bulk(bulk)
  }
}

// Returns none if the sum of weights[i] * x[i] is undetermined, which is when it changes along a
// direction that has no precision. It's also none if rounding has spoiled the sum's variance.
pub fn Factored.estimate(self, take weights: List<Number>) -> Estimate? {
  proved require weights.size == @size()

  claim if succeeds and result is some(estimate) { estimate.size() == @size() }
  claim if fails { fails :lost_to_rounding | :out_of_range }

  if @adrift.any(at => not weights[at].is_zero()) { return none }

  var rest = weights, loads = List.filled(@conditionals.size, zero), deviation = 0.0
  for i, conditional in @conditionals {
    load = rest[conditional.at]
    if not load.is_finite() { fail Problem.out_of_range }

    if conditional.strength == :firm {
      loads[i] = load.blanked_if_zero()
      deviation = deviation.hypot(loads[i].rounded() * conditional.variance.rounded().sqrt())
    } else if @is_unsettled(conditional, load, loads, deviation) {
      return none
    }

    if load.is_zero() { continue }
    add_multiple(edit rest, load.negated(), conditional.shares)
  }

  if @has_drifted(loads, deviation) { return none }
  Estimate { loads, deviation }
}

// Whether the errors in these loads, or in their conditionals' variances, reach the fifth digit of
// a sum's variance. They get no chance to cancel here, since they may not in a covariance.
fn Factored.has_drifted(self, loads: [Number], deviation: F64) -> Bool {
  proved require loads.size == @size()

  var in_loads = 0.0, in_variances = 0.0
  for i, conditional in @conditionals {
    if loads[i].is_zero() { continue }
    in_loads += (loads[i].error() * conditional.variance.rounded().sqrt() / deviation).powi(2)
    in_variances += (loads[i].rounded() * conditional.variance.error().sqrt() / deviation).powi(2)
  }

  2.0 * in_loads.sqrt() + in_variances > max_error
}

pub fn Factored.mean(self, estimate: Estimate) -> Number {
  proved require estimate.size() == @size()

  var mean = zero
  for i, conditional in @conditionals {
    // A conditional that the sum doesn't rest on may have overflowed, and zero times that is NaN.
    if estimate.loads[i].is_zero() { continue }
    own_mean = conditional.information.times_with_bulk(conditional.variance)
    mean = mean.plus(own_mean.times_with_bulk(estimate.loads[i]))
  }

  mean.blanked_if_zero()
}

pub fn Factored.covariance(self, a: Estimate, b: Estimate) -> Number {
  proved require a.size() == @size(), b.size() == @size()

  var covariance = zero
  for i, conditional in @conditionals {
    if a.loads[i].is_zero() or b.loads[i].is_zero() { continue }
    covariance = covariance.plus(a.loads[i].times(conditional.variance).times(b.loads[i]))
  }

  covariance.blanked_if_zero()
}

// Returns the curve that has this one's covariances as its precisions, and this one's means as its
// information, or none if any is undetermined. The same swap turns moments into a curve. `seed`
// is as for a relation.
pub fn inverted(curve: Quadratic, seed: u64) -> Quadratic? {
  claim if succeeds and result is some(inverse) {
    inverse.size() == curve.size() and not inverse.has_divided
  }

  claim if fails Problem(problem) { problem is :lost_to_rounding | :out_of_range }

  factored = Factored.new(curve)
  var estimates = List<Estimate>(), triangle = List<List<Number>>()
  for at in 0..curve.size() {
    weights = List.filled_by(curve.size(), other => if other == at { one } else { zero })
    estimates.push(try factored.estimate(weights))
    triangle.push(estimates.map(other => factored.covariance(estimates[at], other)))
  }

  var inverse = Quadratic.of(triangle, estimates.map(estimate => factored.mean(estimate)))
  inverse.inherit_from_inverse(curve)
  for i, conditional in factored.conditionals {
    inverse.add_to_roots(estimates.map(estimate => estimate.loads[i]), conditional.precision, seed)
  }

  inverse
}

// Whether a conditional that isn't firm leaves a sum undetermined. The firm conditionals all come
// before it, and have these loads, which give the sum a standard deviation of `deviation`.
fn Factored.is_unsettled(
  self,
  conditional: Conditional,
  load: Number,
  loads: [Number],
  deviation: F64,
) -> Bool {
  proved require conditional.strength != :firm, conditional.fits(@size()), loads.size == @size()

  // Below this load, the direction would add less variance than the sum already has, if its
  // precision were as large as rounding could hide.
  negligible = deviation * conditional.faint_limit.sqrt()

  if load.is_zero() {
    if load.rounded().abs() > max_stray * negligible { fail Problem.lost_to_rounding }
    return false
  }

  // Any load on a flat direction counts. A faint precision may be far less than rounding could
  // hide, so even a negligible load on that has to be judged.
  faint = @faint.get(conditional.at) else return true
  load.rounded().abs() >= negligible
    or faint.unsettles(conditional, load, @conditionals, loads, deviation)
}
