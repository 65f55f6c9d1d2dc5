// A belief and its exact model, built from the same random evidence.

import gaussian { Belief }
import random
import ./exact { Model }
import ./fraction { Fraction, decimal, ratio, solve }

pub const names: List<Text> = ["a", "b", "c", "d", "e", "f", "g", "h", "i", "j"]

// The belief's variable i is 10^units[i] times the model's, so that it's tried in any units.
pub data Twin { belief: Belief, model: Model, units: List<Int> }

// Variables, and their coefficients or values in tenths.
pub type Tenths = List<(Int, Int)>

// The value is in tenths, times 10^magnitude. The variance is in thousandths, times 10^exponent.
pub data Relation {
  terms: Tenths,
  value: Int,
  variance: Int,
  exponent: Int = 0,
  magnitude: Int = 0,
}

pub fn Twin.new(take units: List<Int>) -> Twin {
  Twin { belief: Belief.flat([]), model: Model(units.size), units }
}

pub fn Twin.size(self) -> Int { @units.size }

// Returns a weighted sum of the model's variables, as the belief has to be asked for it.
pub fn Twin.terms(self, sum: Tenths) -> List<(Text, F64)> {
  sum.map(((i, tenths)) => (names[i], F64.from_decimal(tenths, -1 - @units[i])))
}

pub fn Twin.weights(self, sum: Tenths) -> List<Fraction> {
  List.filled_by(@size(), i => ratio(sum.sum(((j, tenths)) => if i == j { tenths } else { 0 }), 10))
}

// Returns an entry of the belief's precision matrix, in the model's units.
pub fn Twin.precision(self, i: Int, j: Int) -> F64 {
  @belief.precision(names[i], names[j]) * F64.from_decimal(1, @units[i] + @units[j])
}

// Returns a new twin, in the same units, that holds just this relation.
pub fn Twin.relation(self, relation: Relation) -> Twin {
  var model = Model(@size())
  terms = relation.terms.map(((i, tenths)) => (i, ratio(tenths, 10)))
  variance = decimal(relation.variance, relation.exponent - 3)
  model.add_relation(
    terms,
    decimal(relation.value, relation.magnitude - 1),
    ratio(1).over(variance),
  )

  rounded_variance = F64.from_decimal(relation.variance, relation.exponent - 3)
  belief = Belief.relation(
    @terms(relation.terms),
    F64.from_decimal(relation.value, relation.magnitude - 1),
    rounded_variance,
  )
  Twin { belief, model, units: @units }
}

// There are few choices, so that relations are often parallel and often cancel.
pub fn any_relation(edit rng: random.Rng, size: Int) -> Relation {
  coefficients = [10, -10, 10, -10, 1, 3, -30, 0]
  variances = [1, 300, 1000, 1000, 1000, 700_000]
  Relation {
    terms: List.filled_by(1 + rng.below(3), _ => (rng.below(size), coefficients[rng.below(8)])),
    value: rng.below(41) - 20,
    variance: variances[rng.below(6)],
  }
}

// Returns a new twin, in the same units, from random means and covariances times 10^exponent.
pub fn Twin.any_joint(self, edit rng: random.Rng, exponent: Int = 0) -> Twin {
  var group = rng.sample(List.filled_by(@size(), i => i), rng.below(min(@size(), 5) + 1))
  rng.shuffle(edit group)
  size = group.size
  means = List.filled_by(size, _ => rng.between(-20, 20))

  // Each variable is a mix of two common causes, and a little noise of its own.
  causes = List.filled_by(size, _ => (rng.between(-30, 30), rng.between(-1, 1)))
  digits = List.filled_by(size, i => List.filled_by(size, j => {
    causes[i].0 * causes[j].0 + causes[i].1 * causes[j].1 + Int(i == j)
  }))

  covariances = digits.map(row => row.map(entry => decimal(entry, exponent - 2)))
  var model = Model(@size())
  for i, at in group {
    target = List.filled_by(size, j => ratio(Int(i == j)))
    model.present.add(at)
    for j, entry in solve(covariances, target) else panic("the matrix is positive definite") {
      model.precision[at][group[j]] = entry
      model.information[at] = model.information[at].plus(entry.times(ratio(means[j], 10)))
    }
  }

  units = group.map(i => @units[i])
  belief = Belief.joint(
    group.map(i => names[i]),
    List.filled_by(size, i => F64.from_decimal(means[i], units[i] - 1)),
    List.filled_by(size, i => List.filled_by(size, j => {
      F64.from_decimal(digits[i][j], exponent - 2 + units[i] + units[j])
    })),
  )

  Twin { belief, model, units: @units }
}

pub fn Twin.multiply(edit self, other: Twin) {
  @model.pool(other.model, 1)
  @belief = @belief.multiply(other.belief)
}

pub fn Twin.divide(edit self, other: Twin) {
  @model.pool(other.model, -1)
  @belief = @belief.divide(other.belief)
}

// The power is digits * 10^exponent.
pub fn Twin.power(edit self, digits: Int, exponent: Int) {
  @model.power(decimal(digits, exponent))
  @belief = @belief.power(F64.from_decimal(digits, exponent))
}

pub fn Twin.observe(edit self, values: Tenths) {
  for (i, tenths) in values { @model.observe(i, ratio(tenths, 10)) }
  @belief = @belief.observe(
    values.map(((i, tenths)) => (names[i], F64.from_decimal(tenths, @units[i] - 1)))
  )
}

// Returns the belief without these variables, by `forget` or by `marginal`.
pub fn Twin.belief_without(self, dropped: [Int], is_by_marginal: Bool) -> Belief {
  if not is_by_marginal { return @belief.forget(dropped.map(i => names[i])) }
  @belief.marginal(@model.present.keys().filter(i => not dropped.has(i)).map(i => names[i]))
}
