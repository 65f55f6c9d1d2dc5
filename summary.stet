// Reading means and covariances from a belief.

part of gaussian

// A belief that has been solved. Each answer is none if the evidence leaves it undetermined.
pub type Summary { names: Set<Text>, factored: Factored }
  claim @names.size == @factored.size()

pub spec fn Summary.has(self, name: Str) -> Bool { @names.has(name) }

// Whether a sum names only the belief's own variables.
pub spec fn Summary.has_all(self, terms: [(Text, F64)]) -> Bool {
  every term in terms { @has(term.0) }
}

pub spec fn is_finite_or_none(answer: F64?) -> Bool {
  if answer is some(x) { x.is_finite() } else { true }
}

// Solves the belief. That's the slow part of reading it, so keep the summary for many questions.
pub fn Belief.summary(self) -> Summary fails Problem {
  claim if fails :improper { @has_divided() }
  claim if succeeds {
    every name: Text { result.has(name) == @has(name) }
  }

  factored = Factored.new(@curve) catch NegativePrecision(_) {
    fail negative_precision(@curve.has_divided)
  }

  Summary { names: copy @names, factored }
}

pub fn Summary.mean(self, name: Str) -> F64? fails Problem {
  claim if succeeds { @has(name) and is_finite_or_none(result) }

  @mean_of([(name, 1.0)])
}

pub fn Summary.variance(self, name: Str) -> F64? fails Problem {
  claim if succeeds { @has(name) and is_finite_or_none(result) }

  @variance_of([(name, 1.0)])
}

pub fn Summary.covariance(self, a: Str, b: Str) -> F64? fails Problem {
  claim if succeeds { @has(a) and @has(b) and is_finite_or_none(result) }

  @covariance_of([(a, 1.0)], [(b, 1.0)])
}

// Returns the covariance matrix of these variables, or none if any of them is undetermined.
pub fn Summary.covariances(self, names: [Str]) -> List<List<F64>>? fails Problem {
  claim if succeeds { names.all(name => @has(name)) }
  claim if succeeds and result is some(matrix) {
    every row in matrix { row.all(entry => entry.is_finite()) }
  }

  estimates = names.filter_map(name => @estimate([(name, 1.0)]))
  if estimates.size < names.size { return none }

  var rows = List<List<F64>>()
  for i, estimate in estimates {
    row = estimates[..i + 1].map(other => answer(@factored.covariance(estimate, other)))
    for j, edit earlier in rows { earlier.push(row[j]) }
    rows.push(row)
  }

  rows
}

// Returns the mean of a weighted sum, which can be determined even if its variables aren't.
pub fn Summary.mean_of(self, terms: [(Text, F64)]) -> F64? fails Problem {
  claim if succeeds { @has_all(terms) and is_finite_or_none(result) }

  estimate = try @estimate(terms)
  mean = @factored.mean(estimate)
  rounded = answer(mean)
  if mean.is_swamped(estimate.deviation) { fail Problem.lost_to_rounding }
  rounded
}

pub fn Summary.variance_of(self, terms: [(Text, F64)]) -> F64? fails Problem {
  claim if succeeds { @has_all(terms) and is_finite_or_none(result) }

  estimate = try @estimate(terms)
  answer(@factored.covariance(estimate, estimate))
}

pub fn Summary.covariance_of(self, a: [(Text, F64)], b: [(Text, F64)]) -> F64? fails Problem {
  claim if succeeds { @has_all(a) and @has_all(b) and is_finite_or_none(result) }

  // Both come first, so that a misspelled name is never reported as undetermined.
  first = @estimate(a)
  second = @estimate(b)
  answer(@factored.covariance(try first, try second))
}

// Returns the variables that the evidence doesn't pin down, in sorted order.
pub fn Summary.undetermined(self) -> List<Text> fails Problem {
  @names.keys().sorted().filter(name => @estimate([(name, 1.0)]) is none)
}

fn Summary.estimate(self, terms: [(Text, F64)]) -> Estimate? {
  claim if succeeds { @has_all(terms) }

  @factored.estimate(weights_of(terms, @names))
}

fn answer(number: Number) -> F64 {
  if not number.is_finite() { fail Problem.out_of_range }
  number.rounded()
}
