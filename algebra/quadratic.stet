// The exponent of a bell curve, over variables that are numbered from 0.
//
// With a precision matrix P and an information vector h, the curve is exp(h'x - x'Px / 2). So
// multiplying two curves adds their exponents, and dividing subtracts them.

import ../arithmetic/number { Number, zero }
import ../problem { Problem }

pub type Quadratic { rows: List<Row> }

// The matrix is symmetric, so each row stops at the diagonal.
type Row { precision: List<Number>, information: Number }

pub type Pooling = multiply | divide

pub fn Quadratic.flat(size: Size) -> Quadratic {
  var flat = Quadratic { rows: [] }
  flat.grow_to(size)
  flat
}

// Returns the evidence that the sum of weights[i] * x[i] is `value`, give or take some noise.
pub fn Quadratic.relation(weights: [Number], value: Number, variance: Number) -> Quadratic {
  require not variance.is_zero()

  precision = variance.inverse()
  var rows = List<Row>()
  for i, weight in weights {
    scaled = weight.times(precision)
    rows.push(Row {
      precision: weights[..i + 1].map(other => scaled.times(other)),
      information: scaled.times(value),
    })
  }

  relation = Quadratic { rows }
  relation.check_range()
  relation
}

pub fn Quadratic.size(self) -> Size { @rows.size }

pub fn Quadratic.precision(self, i: Size, j: Size) -> Number {
  @rows[max(i, j)].precision[min(i, j)]
}

pub fn Quadratic.information(self, i: Size) -> Number { @rows[i].information }

// Adds variables about which nothing is known, until there are `size` of them.
pub fn Quadratic.grow_to(edit self, size: Size) {
  for i in @rows.size..size {
    @rows.push(Row { precision: List.filled(i + 1, zero), information: zero })
  }
}

// Adds or subtracts `other`, whose variable i is the variable places[i] here. It only touches
// those variables' entries, so a small piece of evidence is quick to pool into a large belief.
pub fn Quadratic.pool(edit self, other: Quadratic, places: [Size], pooling: Pooling) {
  for i, row in other.rows {
    for j, amount in row.precision {
      edit entry = @rows[max(places[i], places[j])].precision[min(places[i], places[j])]
      entry = pooled(entry, amount, pooling)
    }

    edit target = @rows[places[i]]
    target.information = pooled(target.information, row.information, pooling)
  }
}

pub fn Quadratic.check_range(self) {
  for row in @rows {
    is_in_range = row.information.is_finite() and row.precision.all(entry => entry.is_finite())
    if not is_in_range { fail Problem.out_of_range }
  }
}

fn pooled(entry: Number, amount: Number, pooling: Pooling) -> Number {
  total = match pooling {
    :multiply => entry.plus(amount)
    :divide => entry.minus(amount)
  }

  if not total.is_finite() { fail Problem.out_of_range }
  total.cleaned()
}
