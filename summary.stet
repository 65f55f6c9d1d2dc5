// Reading means and covariances from a belief.

part of gaussian

// A belief that has been solved. Each answer is none if the evidence leaves it undetermined.
pub type Summary { names: Set<Text>, factored: Factored }

// Solves the belief. That's the slow part of reading it, so keep the summary for many questions.
pub fn Belief.summary(self) -> Summary fails Problem {
  claim if fails :improper { @has_divided() }

  factored = Factored.new(@curve) catch NegativePrecision(_) {
    fail negative_precision(@curve.has_divided)
  }

  Summary { names: @names, factored }
}

pub fn Summary.mean(self, name: Str) -> F64? fails Problem { @mean_of([(name, 1.0)]) }

pub fn Summary.variance(self, name: Str) -> F64? fails Problem { @variance_of([(name, 1.0)]) }

pub fn Summary.covariance(self, a: Str, b: Str) -> F64? fails Problem {
  @covariance_of([(a, 1.0)], [(b, 1.0)])
}

// Returns the covariance matrix of these variables, or none if any of them is undetermined.
pub fn Summary.covariances(self, names: [Str]) -> List<List<F64>>? fails Problem {
  estimates = names.filter_map(name => @estimate([(name, 1.0)]))
  if estimates.size < names.size { return none }

  var rows = List<List<F64>>()
  for i, estimate in estimates {
    row = estimates[..i + 1].map(other => answer(@factored.covariance(estimate, other)))
    for j, edit earlier in rows { earlier.push(row[j]) }
    rows.push(row)
  }

  rows
}

// Returns the mean of a weighted sum, which can be determined even if its variables aren't.
pub fn Summary.mean_of(self, terms: [(Text, F64)]) -> F64? fails Problem {
  estimate = try @estimate(terms)
  mean = @factored.mean(estimate)
  rounded = answer(mean)
  if mean.is_swamped(estimate.deviation) { fail Problem.lost_to_rounding }
  rounded
}

pub fn Summary.variance_of(self, terms: [(Text, F64)]) -> F64? fails Problem {
  estimate = try @estimate(terms)
  answer(@factored.covariance(estimate, estimate))
}

pub fn Summary.covariance_of(self, a: [(Text, F64)], b: [(Text, F64)]) -> F64? fails Problem {
  // Both come first, so that a misspelled name is never reported as undetermined.
  first = @estimate(a)
  second = @estimate(b)
  answer(@factored.covariance(try first, try second))
}

// Returns the variables that the evidence doesn't pin down, in sorted order.
pub fn Summary.undetermined(self) -> List<Text> fails Problem {
  @names.keys().sorted().filter(name => @estimate([(name, 1.0)]) is none)
}

fn Summary.estimate(self, terms: [(Text, F64)]) -> Estimate? {
  @factored.estimate(weights_of(terms, @names))
}

fn answer(number: Number) -> F64 {
  if not number.is_finite() { fail Problem.out_of_range }
  number.rounded()
}
