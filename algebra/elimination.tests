import ../arithmetic/number { Number, one, zero }
import ./factored { Factored }

// Returns a number whose exact value is 1, and that rounding has moved by `error`.
fn drifted(error: F64) -> Number {
  amount = Number.from_float(error) else panic("the error is finite")
  one.plus(amount).minus(amount.without_value())
}

// Returns the evidence that x + y is 0, with these errors in its link and in y's precision.
fn drifted_sum(link: F64, precision: F64) -> Quadratic {
  Quadratic.of([[one], [drifted(link), drifted(precision)]], [zero, zero])
}

test "a precision that should cancel may be off by 1e-6, and no more" {
  sign = each(1.0, -1.0)
  conditionals = eliminate_all(drifted_sum(0.0, sign * 0.9e-6)).conditionals
  expect conditionals.map(conditional => conditional.strength) == [:firm, :flat]
  expect eliminate_all(drifted_sum(0.0, sign * 1.1e-6)) fails :lost_to_rounding
}

test "a flat direction may be off by about 1e-9, and no more" {
  expect Factored.new(drifted_sum(1e-9, 0.0)).estimate([one, one]) is not none
  expect Factored.new(drifted_sum(1e-8, 0.0)).estimate([one, one]) fails :lost_to_rounding
}
