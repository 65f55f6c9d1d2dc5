// The ways in which a call on a belief can fail.

pub type Problem =
  | not_finite         // A mean, a value, a coefficient or a power is NaN or infinite.
  | bad_variance(F64)  // A variance has to be positive and finite.
  | bad_covariance     // A covariance matrix has to be symmetric and positive definite.
  | wrong_size         // The means or the covariances don't match the number of names.
  | repeated_variable(Text)
  | unknown_variable(Text)
  | conflicting_values(Text)  // One call observed two different values of this variable.
  | constant_sum(Text)        // A step would make a weighted sum with this variable a constant.
  | improper                  // A division has left negative precision.
  | negative_power            // A power would leave negative precision, with no division.
  | sloped(Text)              // This variable would lose its tie to a slope.
  | out_of_range              // A precision or an answer is too large for an F64.
  | lost_to_rounding          // Rounding errors have grown until the answer can't be trusted.

Problem is Shown {
  fn text(self) -> Text {
    match self {
      :not_finite => "a number isn't finite"
      :bad_variance(variance) => "a variance has to be positive and finite, and {variance} isn't"
      :bad_covariance => "a covariance matrix has to be symmetric and positive definite"
      :wrong_size => "each name needs one mean, and one row and one column of covariances"
      :repeated_variable(name) => "{name} is named twice"
      :unknown_variable(name) => "the belief has no variable called {name}"
      :conflicting_values(name) => "{name} was given two different values"
      :constant_sum(name) => "the updates would make {name}, or a sum with it, a constant"
      :improper => "the belief is improper, since a division has left negative precision"
      :negative_power => "a negative power would take evidence out, which needs a division"
      :sloped(name) => "{name} is tied to a direction that a division left with no peak"
      :out_of_range => "a precision or an answer is too large for a float"
      :lost_to_rounding => "rounding errors have grown too large to give an answer"
    }
  }
}
