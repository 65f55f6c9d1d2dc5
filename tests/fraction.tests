// Exact fractions, and textbook linear algebra on them.

import big { Integer }
import random

pub data Fraction { top: Integer, bottom: Integer }

pub fn ratio(top: Int, bottom: Int = 1) -> Fraction {
  reduced(Integer.from_int(top), Integer.from_int(bottom))
}

// Returns digits * 10^exponent.
pub fn decimal(digits: Int, exponent: Int) -> Fraction {
  (whole, power) = (Integer.from_int(digits), Integer.from_int(10).pow(exponent.abs()))
  if exponent < 0 { reduced(whole, power) } else { reduced(whole.mul(power), Integer.from_int(1)) }
}

fn reduced(top: Integer, bottom: Integer) -> Fraction {
  common = top.magnitude.gcd(bottom.magnitude).to_integer().mul_int(bottom.sign())
  Fraction {
    top: top.div_rem_floor(common)?.quotient else panic("division by zero"),
    bottom: bottom.div_rem_floor(common)?.quotient else panic("division by zero"),
  }
}

pub fn Fraction.sign(self) -> Int { @top.sign() }
pub fn Fraction.float(self) -> F64 { @top.divide_to_float(@bottom) else panic("too large") }
pub fn Fraction.minus(self, b: Fraction) -> Fraction { @plus(b.times(ratio(-1))) }

// Returns the larger of two absolute values.
pub fn Fraction.larger_size(self, b: Fraction) -> Fraction {
  larger = if @top.abs().mul(b.bottom).compare(b.top.abs().mul(@bottom)) >= 0 { self } else { b }
  Fraction { top: larger.top.abs(), bottom: larger.bottom }
}

pub fn Fraction.times(self, b: Fraction) -> Fraction {
  if @sign() == 0 { return self }
  if b.sign() == 0 { return b }
  reduced(@top.mul(b.top), @bottom.mul(b.bottom))
}

pub fn Fraction.over(self, b: Fraction) -> Fraction {
  reduced(@top.mul(b.bottom), @bottom.mul(b.top))
}

pub fn Fraction.plus(self, b: Fraction) -> Fraction {
  if @sign() == 0 { return b }
  if b.sign() == 0 { return self }
  reduced(@top.mul(b.bottom).add(b.top.mul(@bottom)), @bottom.mul(b.bottom))
}

pub fn dot(a: [Fraction], b: [Fraction]) -> Fraction {
  var total = ratio(0)
  for i, x in a { total = total.plus(x.times(b[i])) }
  total
}

// Expands along the first row.
fn determinant(matrix: [List<Fraction>]) -> Fraction {
  top = matrix.first() else return ratio(1)
  var total = ratio(0)
  for j, entry in top {
    term = entry.times(determinant(matrix[1..].map(row => row[..j] + row[j + 1..])))
    total = if j % 2 == 0 { total.plus(term) } else { total.minus(term) }
  }

  total
}

// How many of a symmetric matrix's eigenvalues have each sign.
pub data Signs { positive: Int, negative: Int }

// By Sylvester's law of inertia, the signs stay the same if we add a multiple of one row to
// another, and do the same to the columns. So this makes the matrix diagonal that way.
pub fn count_signs(take matrix: List<List<Fraction>>) -> Signs {
  var rows = matrix
  size = rows.size
  for i in 0..size {
    // A zero on the diagonal can't clear its row, so it borrows from a row that it's linked to. If
    // that cancels the first time, it doesn't the second.
    if rows[i].find_where(entry => entry.sign() != 0) is some(j) {
      while rows[i][i].sign() == 0 { add_row_and_column(edit rows, j, i, ratio(1)) }
    }

    for j in i + 1..size {
      if rows[i][j].sign() == 0 { continue }
      add_row_and_column(edit rows, i, j, rows[i][j].over(rows[i][i]).times(ratio(-1)))
    }
  }

  signs = List.filled_by(size, i => rows[i][i].sign())
  Signs { positive: signs.count(sign => sign > 0), negative: signs.count(sign => sign < 0) }
}

fn add_row_and_column(edit rows: List<List<Fraction>>, from: Int, to: Int, factor: Fraction) {
  for k in 0..rows.size { rows[to][k] = rows[to][k].plus(factor.times(rows[from][k])) }
  for k in 0..rows.size { rows[k][to] = rows[k][to].plus(factor.times(rows[k][from])) }
}

// Counting signs is an elimination, as the package's own test is, so this checks it another way.
test "some eigenvalue is negative just when some principal minor is" {
  var rng = random.new(each(0..200))
  entries = List.filled_by(16, _ => rng.between(-1, 2) * rng.below(2))
  matrix = List.filled_by(4, i => List.filled_by(4, j => ratio(entries[4 * max(i, j) + min(i, j)])))
  minors = List.filled_by(1 << 4, mask => {
    group = [0, 1, 2, 3].filter(i => ((mask >> i) & 1) == 1)
    determinant(group.map(i => group.map(j => matrix[i][j])))
  })

  signs = count_signs(matrix)
  expect (signs.negative > 0) == minors.any(minor => minor.sign() < 0)
  expect (signs.positive + signs.negative == 4) == (determinant(matrix).sign() != 0)
}

// Returns any x for which matrix * x = target, by Gauss-Jordan elimination.
pub fn solve(matrix: [List<Fraction>], target: [Fraction]) -> List<Fraction>? {
  size = target.size
  var rows = List.filled_by(size, i => matrix[i] + [target[i]]), pivots = List<Int>()
  for column in 0..size {
    done = pivots.size
    found = rows[done..].find_where(row => row[column].sign() != 0) else continue
    rows.swap(done, done + found)
    lead = rows[done].map(entry => entry.over(rows[done][column]))
    for edit row in rows {
      if row[column].sign() == 0 { continue }
      row = List.filled_by(size + 1, j => row[j].minus(lead[j].times(row[column])))
    }

    rows[done] = lead
    pivots.push(column)
  }

  if rows[pivots.size..].any(row => row[size].sign() != 0) { return none }
  var x = List.filled(size, ratio(0))
  for i, column in pivots { x[column] = rows[i][size] }
  x
}
