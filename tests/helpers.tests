import gaussian { Belief, Update }

// Whether an answer is determined, and within a few roundings of what's expected.
pub fn is_near(answer: F64?, expected: F64) -> Bool {
  answer is some(x) and x.is_near(expected, 1e-14 * expected.abs())
}

// Whether an answer is determined, and right to five digits.
pub fn is_about(answer: F64?, expected: F64) -> Bool {
  answer is some(x) and x.is_near(expected, 1e-5 * expected.abs())
}

// The terms of a - b.
pub fn gap(a: Str, b: Str) -> List<(Text, F64)> { [(a, 1.0), (b, -1.0)] }

pub fn no_noise() -> Belief { Belief.flat([]) }

// The update in which a variable gains another.
pub fn gains(name: Str, other: Str) -> Update {
  Update { name, terms: [(name, 1.0), (other, 1.0)] }
}

// Whether a variable has this mean and this variance, to five digits.
pub fn has_moments(belief: Belief, name: Str, mean: F64, variance: F64) -> Bool {
  summary = belief.summary()
  is_about(summary.mean(name), mean) and is_about(summary.variance(name), variance)
}
