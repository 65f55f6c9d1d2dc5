// A curve whose variables have all been eliminated, from which means and covariances are read.

import ../arithmetic/number { Number, add_multiple, max_error, one, zero }
import ../problem { Problem }
import ./elimination { Step, eliminate_all, slopes }
import ./quadratic { Quadratic, error_share }
import ./ties { Ties }

// A load that's exactly zero may come out this many times larger than rounding should make it,
// which is an error of about 1e-9. Beyond that, the flat direction has drifted from where it
// belongs.
const max_stray = 1e4

// What a faint step could add to a sum is ignored up to these shares of its standard deviation,
// which leave five digits in its variance and in its mean.
const max_added_spread = 3e-3
const max_shift = 1e-5

// A slope has no peak, so the variables that are connected to one have no means. They're `adrift`.
pub type Factored { steps: List<Step>, adrift: Set<Size> }
  claim every step in @steps { step.fits(@steps.size) }
  claim every at in @adrift { at < @steps.size }

// A weighted sum of variables, rewritten in terms of the steps, whose errors are independent.
// loads[i] is the weight of step i, and `deviation` is about the sum's standard deviation.
pub type Estimate { loads: List<Number>, pub readonly deviation: F64 }

pub spec fn Factored.size(self) -> Int { @steps.size }
pub spec fn Estimate.size(self) -> Int { @loads.size }

pub fn Factored.new(curve: Quadratic) -> Factored {
  claim if succeeds { result.size() == curve.size() }
  claim if fails Problem(problem) { problem is :lost_to_rounding | :out_of_range }

  var steps = eliminate_all(curve)
  count_share_errors(edit steps)
  Factored { adrift: Ties(curve).connected_to(slopes(steps)), steps }
}

// The error in a share is multiplied by its variable's mean, which only the later steps give. So
// this works back through the means, and counts that as error in each step's information.
fn count_share_errors(edit steps: List<Step>) {
  proved require every step in steps { step.fits(steps.size) }

  claim steps.size == (old steps).size and every step in steps { step.fits(steps.size) }

  var means = List.filled(steps.size, 0.0)
  for i in reverse 0..steps.size {
    edit step = steps[i]
    var mean = step.information.rounded() * step.variance.rounded(), bulk = step.information.bulk
    for share in step.shares {
      mean -= share.weight.rounded() * means[share.at]

      // A mean that overflows can give NaN here, which mustn't wipe out the bulk.
      pull = share.weight.bulk * step.precision.rounded() * means[share.at].abs()
      bulk = bulk.max_ignoring_nan(pull)
    }

    means[step.at] = mean
    step.information = step.information.with_bulk(bulk)
  }
}

// Returns none if the sum of weights[i] * x[i] is undetermined, which is when it changes along a
// direction that has no precision. It's also none if rounding has spoiled the sum's variance.
pub fn Factored.estimate(self, take weights: List<Number>) -> Estimate? {
  proved require weights.size == @size()

  claim if succeeds and result is some(estimate) { estimate.size() == @size() }
  claim if fails { fails :lost_to_rounding | :out_of_range }

  if @adrift.any(at => not weights[at].is_zero()) { return none }

  var rest = weights, loads = List.filled(@steps.size, zero), deviation = 0.0
  for i, step in @steps {
    load = rest[step.at]
    if not load.is_finite() { fail Problem.out_of_range }

    if step.strength == :firm {
      loads[i] = load.blanked_if_zero()
      deviation = deviation.hypot(loads[i].rounded() * step.variance.rounded().sqrt())
    } else if @is_unsettled(step, load, loads, deviation) {
      return none
    }

    if load.is_zero() { continue }
    add_multiple(edit rest, load.negated(), step.shares)
  }

  if @has_drifted(loads, deviation) { return none }
  Estimate { loads, deviation }
}

// Whether the errors in these loads, or in their steps' variances, reach the fifth digit of a sum's
// variance. They get no chance to cancel here, since they may not in a covariance.
fn Factored.has_drifted(self, loads: [Number], deviation: F64) -> Bool {
  proved require loads.size == @size()

  var in_loads = 0.0, in_variances = 0.0
  for i, step in @steps {
    if loads[i].is_zero() { continue }
    in_loads += (loads[i].error() * step.variance.rounded().sqrt() / deviation).powi(2)
    in_variances += (loads[i].rounded() * step.variance.error().sqrt() / deviation).powi(2)
  }

  2.0 * in_loads.sqrt() + in_variances > max_error
}

pub fn Factored.mean(self, estimate: Estimate) -> Number {
  proved require estimate.size() == @size()

  var mean = zero
  for i, step in @steps {
    // A step that the sum doesn't rest on may have overflowed, and zero times that is NaN.
    if estimate.loads[i].is_zero() { continue }
    mean =
      mean.plus(step.information.times_with_bulk(step.variance).times_with_bulk(estimate.loads[i]))
  }

  mean.blanked_if_zero()
}

pub fn Factored.covariance(self, a: Estimate, b: Estimate) -> Number {
  proved require a.size() == @size(), b.size() == @size()

  var covariance = zero
  for i, step in @steps {
    if a.loads[i].is_zero() or b.loads[i].is_zero() { continue }
    covariance = covariance.plus(a.loads[i].times(step.variance).times(b.loads[i]))
  }

  covariance.blanked_if_zero()
}

// Returns the curve that has this one's covariances as its precisions, and this one's means as its
// information, or none if any is undetermined. The same swap turns moments into a curve. `seed`
// is as for a relation.
pub fn inverted(curve: Quadratic, seed: u64) -> Quadratic? {
  claim if succeeds and result is some(inverse) {
    inverse.size() == curve.size() and not inverse.has_divided
  }

  claim if fails Problem(problem) { problem is :lost_to_rounding | :out_of_range }

  factored = Factored.new(curve)
  var estimates = List<Estimate>(), triangle = List<List<Number>>()
  for at in 0..curve.size() {
    weights = List.filled_by(curve.size(), other => if other == at { one } else { zero })
    estimates.push(try factored.estimate(weights))
    triangle.push(estimates.map(other => factored.covariance(estimates[at], other)))
  }

  var inverse = Quadratic.of(triangle, estimates.map(estimate => factored.mean(estimate)))
  inverse.inherit_from_inverse(curve)
  for i, step in factored.steps {
    inverse.add_to_roots(estimates.map(estimate => estimate.loads[i]), step.precision, seed)
  }

  inverse
}

// Whether a step that isn't firm leaves a sum undetermined. The firm steps all come before it, and
// have these loads, which give the sum a standard deviation of `deviation`.
fn Factored.is_unsettled(self, step: Step, load: Number, loads: [Number], deviation: F64) -> Bool {
  proved require step.strength != :firm, step.fits(@size()), loads.size == @size()

  // Below this load, the direction would add less variance than the sum already has, if its
  // precision were as large as rounding could hide.
  negligible = deviation * step.faint_limit.sqrt()

  if load.is_zero() {
    if load.rounded().abs() > max_stray * negligible { fail Problem.lost_to_rounding }
    return false
  }

  if step.strength == :flat or step.is_pulled() or load.rounded().abs() >= negligible {
    return true
  }

  // A faint precision may be far less than that, so even a small load counts unless it cancelled.
  // `blur` is the load that links which are too faint to count could give.
  var bulk = load.bulk, blur = 0.0
  for i, earlier in @steps {
    size = loads[i].rounded().abs()
    link_limit = earlier.faint_limit.sqrt() * step.faint_limit.sqrt()
    bulk = max(bulk, size * step.couplings[earlier.at])
    blur = max(blur, size * (earlier.variance.rounded() * link_limit))
  }

  bulk = step.bulk_of(load, bulk)

  // Through those links, the step's own pull could move the mean this far.
  shift = step.lost_pull() * (blur / step.faint_limit)
  if shift > max_shift * deviation { return true }

  // A step can carry a vague prior's link forward with no cancellation to show for it. So a load
  // that's too faint to count gets the same chance as a leftover.
  error = max(error_share * blur, load.error())
  is_leftover = load.is_leftover(bulk, blur) or step.buries(load, bulk, error)
  if not is_leftover and not (load.rounded().abs() <= blur) { return true }

  // A leftover can hide a real load. If the step's spread isn't known, this is infinite or NaN.
  most_load = step.most_real(load, bulk, error) else return false
  added = most_load * step.spread
  not (added <= max_added_spread * deviation and added * step.distance <= max_shift * deviation)
}
