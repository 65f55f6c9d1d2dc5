// Whether an answer is determined, and within a few roundings of what's expected.
pub fn is_near(answer: F64?, expected: F64) -> Bool {
  answer is some(x) and x.is_near(expected, 1e-14 * expected.abs())
}

// Whether an answer is determined, and right to five digits.
pub fn is_about(answer: F64?, expected: F64) -> Bool {
  answer is some(x) and x.is_near(expected, 1e-5 * expected.abs())
}

// The terms of a - b.
pub fn gap(a: Str, b: Str) -> List<(Text, F64)> { [(a, 1.0), (b, -1.0)] }
