// Any floats at all, from subnormal to NaN, get either a sensible answer or a failure.

import gaussian { Belief }

table Name {
  x
  y
  z
}

data Evidence { terms: List<(Name, F64)>, value: F64, variance: F64 }

type Call = multiply(Evidence) | divide(Evidence) | observe(Name, F64) | forget(Name) | power(F64)

fn Evidence.belief(self) -> Belief {
  terms = @terms.map(((name, coefficient)) => ("{name.name}", coefficient))
  Belief.relation(terms, @value, @variance.abs())
}

fn apply(belief: Belief, call: Call) -> Belief {
  match call {
    :multiply(evidence) => belief.multiply(evidence.belief())
    :divide(evidence) => belief.divide(evidence.belief())
    :observe(name, value) => belief.observe([(name.name, value)])
    :forget(name) => belief.forget([name.name])
    :power(exponent) => belief.power(exponent)
  }
}

test "every answer is finite, and only a division makes a belief improper" (calls: List<Call>) {
  var belief = Belief.flat(["x", "y", "z"]), has_divided = false
  for call in calls {
    has_divided = has_divided or call is :divide(_)
    {
      belief = apply(belief, call)
      summary = belief.summary()
      for name in belief.variables() {
        if summary.mean(name) is some(mean) { expect mean.is_finite() }
        if summary.variance(name) is some(variance) {
          expect variance.is_finite() and variance > 0.0
        }
      }
    } catch problem {
      expect has_divided or problem is not :improper | :sloped(_)
    }
  }
}

test "whatever is believed of other variables, an unrelated one reads back" {
  sizes = [1e-300, 1e-140, 1e-10, 1.0, 1e140, 1e300]
  terms: List<(Text, F64)> = [("x", each(sizes)), ("y", each(0.0, 1e-10, 1.0))]
  others = Belief.relation(terms, each(sizes), each(sizes)) catch :out_of_range { return }

  summary = others.multiply(Belief.normal("z", 2.0, 3.0)).summary()
  expect summary.mean("z") == 2.0 and summary.variance("z") == 3.0
}

test "one bell curve reads back in any units" (mean: i32, variance: u32, exponent: i8) {
  scaled_mean = F64.from_decimal(mean, exponent)
  scaled_variance = F64.from_decimal(Int(variance) + 1, 2 * Int(exponent))
  summary = Belief.normal("x", scaled_mean, scaled_variance).summary()
  expect is_same_or_adjacent(summary.mean("x"), scaled_mean)
  expect is_same_or_adjacent(summary.variance("x"), scaled_variance)
}

// A decimal such as 1.9e22 is exactly halfway between two floats, so it can come back as either.
fn is_same_or_adjacent(answer: F64?, given: F64) -> Bool {
  answer is some(x) and given.nextafter(x) == x
}

expect is_same_or_adjacent(Belief.normal("x", 1.9e22, 1e42).summary().mean("x"), 1.9e22)
