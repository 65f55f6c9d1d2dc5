// Exact fractions, and textbook linear algebra on them.

import big { Integer }

pub data Fraction { top: Integer, bottom: Integer }

pub fn ratio(top: Int, bottom: Int = 1) -> Fraction {
  reduced(Integer.from_int(top), Integer.from_int(bottom))
}

pub fn power_of_ten(exponent: Int) -> Fraction {
  (one, power) = (Integer.from_int(1), Integer.from_int(10).pow(exponent.abs()))
  if exponent < 0 { reduced(one, power) } else { reduced(power, one) }
}

fn reduced(top: Integer, bottom: Integer) -> Fraction {
  common = top.magnitude.gcd(bottom.magnitude).to_integer().mul_int(bottom.sign())
  Fraction {
    top: top.div_rem_floor(common)?.quotient else panic("division by zero"),
    bottom: bottom.div_rem_floor(common)?.quotient else panic("division by zero"),
  }
}

pub fn Fraction.sign(self) -> Int { @top.sign() }
pub fn Fraction.float(self) -> F64 { @top.divide_to_float(@bottom) else panic("too large") }
pub fn Fraction.minus(self, b: Fraction) -> Fraction { @plus(b.times(ratio(-1))) }

pub fn Fraction.times(self, b: Fraction) -> Fraction {
  reduced(@top.mul(b.top), @bottom.mul(b.bottom))
}

pub fn Fraction.over(self, b: Fraction) -> Fraction {
  reduced(@top.mul(b.bottom), @bottom.mul(b.top))
}

pub fn Fraction.plus(self, b: Fraction) -> Fraction {
  reduced(@top.mul(b.bottom).add(b.top.mul(@bottom)), @bottom.mul(b.bottom))
}

pub fn dot(a: [Fraction], b: [Fraction]) -> Fraction {
  var total = ratio(0)
  for i, x in a { total = total.plus(x.times(b[i])) }
  total
}

// Expands along the first row.
pub fn determinant(matrix: [List<Fraction>]) -> Fraction {
  top = matrix.first() else return ratio(1)
  var total = ratio(0)
  for j, entry in top {
    term = entry.times(determinant(matrix[1..].map(row => row[..j] + row[j + 1..])))
    total = if j % 2 == 0 { total.plus(term) } else { total.minus(term) }
  }

  total
}

// Returns any x for which matrix * x = target, by Gauss-Jordan elimination.
pub fn solve(matrix: [List<Fraction>], target: [Fraction]) -> List<Fraction>? {
  size = target.size
  var rows = List.filled_by(size, i => matrix[i] + [target[i]]), pivots = List<Int>()
  for column in 0..size {
    done = pivots.size
    found = rows[done..].find_where(row => row[column].sign() != 0) else continue
    rows.swap(done, done + found)
    lead = rows[done].map(entry => entry.over(rows[done][column]))
    for edit row in rows {
      row = List.filled_by(size + 1, j => row[j].minus(lead[j].times(row[column])))
    }

    rows[done] = lead
    pivots.push(column)
  }

  if rows[pivots.size..].any(row => row[size].sign() != 0) { return none }
  var x = List.filled(size, ratio(0))
  for i, column in pivots { x[column] = rows[i][size] }
  x
}
