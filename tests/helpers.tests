import gaussian { Belief, Problem, Update }

// Whether an answer is determined, and within a few roundings of what's expected.
pub fn is_near(answer: F64?, expected: F64) -> Bool {
  answer is some(x) and x.is_near(expected, 1e-14 * expected.abs())
}

// Whether an answer is determined, and right to five digits.
pub fn is_about(answer: F64?, expected: F64) -> Bool {
  answer is some(x) and x.is_near(expected, 1e-5 * expected.abs())
}

// The terms of a - b.
pub fn gap(a: Str, b: Str) -> List<(Text, F64)> { [(a, 1.0), (b, -1.0)] }

pub fn no_noise() -> Belief { Belief.flat([]) }

// x is 1 with a variance of 4, y is 2 with one of 2, and their covariance is 1.
pub fn pair() -> Belief {
  Belief.joint(["x", "y"], [1.0, 2.0], [[4.0, 1.0], [1.0, 2.0]])
}

// It has a precision of -0.5.
pub fn improper(name: Str) -> Belief {
  Belief.normal(name, 0.0, 2.0).divide(Belief.normal(name, 0.0, 1.0))
}

// It has a pull of 1 and no precision.
pub fn slope(terms: [(Text, F64)]) -> Belief {
  Belief.relation(terms, 1.0, 1.0).divide(Belief.relation(terms, 0.0, 1.0))
}

// Leaves z with rounding error that came from other variables, and is far larger than its own.
pub fn heir() -> Belief {
  copied = Belief.normal("x", 100.0, 3e12).with_relation(gap("y", "x"), 0.0, 7e-20)
  copied.with_relation(gap("z", "y"), 0.0, 1.0).forget(["x", "y"])
}

// The belief with some evidence multiplied in and divided out, which may cost it digits.
pub fn after_removing(belief: Belief, evidence: Belief) -> Belief {
  belief.multiply(evidence).divide(evidence)
}

// The update in which a variable gains another.
pub fn gains(name: Str, other: Str) -> Update {
  Update { name, terms: [(name, 1.0), (other, 1.0)] }
}

// Whether a variable has this mean and this variance, to five digits.
pub fn has_moments(belief: Belief, name: Str, mean: F64, variance: F64) -> Bool {
  summary = belief.summary()
  is_about(summary.mean(name), mean) and is_about(summary.variance(name), variance)
}

// What a test lets pass, besides an answer that's undetermined or a mean that's lost to rounding.
// With `allows_spread`, a mean that's near zero only has to be right next to its spread.
pub table Leeway       | allows_any_loss: Bool | allows_overflow: Bool | allows_spread: Bool {
  lost_mean            | false                 | false                 | false
  any_loss             | true                  | false                 | true
  any_loss_or_overflow | true                  | true                  | true
}

fn Leeway.excuses(self, problem: Problem) -> Bool {
  (problem is :lost_to_rounding and @allows_any_loss)
    or (problem is :out_of_range and @allows_overflow)
}

// Whether a weighted sum has this mean and this variance, as far as they aren't withheld.
pub fn is_right_or_withheld(
  belief: Belief,
  terms: [(Text, F64)],
  mean: F64,
  variance: F64,
  leeway: Leeway = :any_loss_or_overflow,
) -> Bool {
  summary = belief.summary() catch problem { return leeway.excuses(problem) }
  size = max(mean.abs(), if leeway.allows_spread { variance.sqrt() } else { 0.0 })
  has_mean = (summary.mean_of(terms) else mean).is_near(mean, 1e-5 * size) catch problem {
    problem is :lost_to_rounding or leeway.excuses(problem)
  }

  has_variance = is_about(summary.variance_of(terms) else variance, variance) catch problem {
    leeway.excuses(problem)
  }

  has_mean and has_variance
}

// Whether a weighted sum has this mean and this variance, and both are given.
pub fn gives(belief: Belief, terms: [(Text, F64)], mean: F64, variance: F64) -> Bool {
  belief.summary().mean_of(terms) is not none
    and is_right_or_withheld(belief, terms, mean, variance)
}
