// A slow model of a belief in exact fractions, which shares no code with the package.

import gaussian { Problem }
import ./fraction { Fraction, count_signs, decimal, dot, ratio, solve }

// Variables are numbered. One that isn't present has a row and a column of zeros.
pub data Model {
  present: Set<Int>,
  precision: List<List<Fraction>>,
  information: List<Fraction>,
  strongest: List<Fraction>,  // The strongest evidence that there has been on each variable.
  blurred: Set<Int>,  // These were connected to faint evidence when something was forgotten.
  furthest: F64 = 0.0,  // The most standard deviations that any value has been from zero.
}

// Returns a model with no variables, and room for `size` of them.
pub fn Model.new(size: Int) -> Model {
  zeros = List.filled(size, ratio(0))
  precision = List.filled(size, zeros)
  Model { present: Set(), precision, information: zeros, strongest: zeros, blurred: Set() }
}

pub fn Model.size(self) -> Int { @information.size }

pub fn Model.add_relation(edit self, terms: [(Int, Fraction)], value: Fraction, weight: Fraction) {
  for (i, a) in terms {
    @present.add(i)
    @information[i] = @information[i].plus(weight.times(a).times(value))
    for (j, b) in terms {
      @precision[i][j] = @precision[i][j].plus(weight.times(a).times(b))
    }
  }

  for (i, _) in terms { @note_strength(i, ratio(0)) }
}

// Multiplies by `other` if the sign is 1, and divides by it if it's -1.
pub fn Model.pool(edit self, other: Model, sign: Int) {
  for i in other.present {
    @present.add(i)
    @information[i] = @information[i].plus(other.information[i].times(ratio(sign)))
    for j in other.present {
      @precision[i][j] = @precision[i][j].plus(other.precision[i][j].times(ratio(sign)))
    }

    @note_strength(i, other.strongest[i])
    @note_strength(i, other.precision[i][i])
  }

  @blurred.add_all(other.blurred)
  @furthest = max(@furthest, other.furthest)
}

// The evidence counts this many times.
pub fn Model.power(edit self, times: Fraction) {
  for i in @present {
    @information[i] = @information[i].times(times)
    @precision[i] = @precision[i].map(entry => entry.times(times))
    @strongest[i] = @strongest[i].times(times).larger_size(ratio(0))
  }

  @furthest *= max(1.0, times.float().abs().sqrt())
  if times.sign() == 0 { @blurred = Set() }
}

// Evidence that has all been taken out again leaves no trace.
fn Model.note_strength(edit self, at: Int, strength: Fraction) {
  diagonal = @precision[at][at]
  @strongest[at] = @strongest[at].larger_size(strength).larger_size(diagonal)
  is_blank = @information[at].sign() == 0 and @precision[at].all(entry => entry.sign() == 0)
  if is_blank { @strongest[at] = ratio(0) }

  // Values near 1 can be observed at any time, so one of those always counts.
  root = @strongest[at].float().sqrt()
  if root > 0.0 {
    @furthest = max(@furthest, root + @information[at].float().abs() / root)
  }
}

pub fn Model.observe(edit self, at: Int, value: Fraction) {
  for i in @present {
    @information[i] = @information[i].minus(@precision[i][at].times(value))
  }

  @remove(at)
}

// Takes the Schur complement, or says why there's none.
pub fn Model.forget(edit self, dropped: [Int]) {
  before = copy self
  kept = @present.keys().filter(i => not dropped.has(i))
  if before.is_negative_among(dropped) { fail Problem.improper }

  for i in kept {
    gains =
      solve(before.block(dropped), pick(before.precision[i], dropped)) else fail Problem.improper

    @information[i] = @information[i].minus(dot(gains, pick(before.information, dropped)))
    for j in kept {
      @precision[i][j] = @precision[i][j].minus(dot(gains, pick(before.precision[j], dropped)))
    }

    for k, gain in gains {
      @note_strength(i, gain.times(gain).times(before.strongest[dropped[k]]))
    }

    if not before.is_clear_to_forget(before.connected_to(i), dropped) { @blurred.add(i) }
  }

  for i in kept {
    tied = before.connected_to(i).filter(j => dropped.has(j))
    if before.is_sloped_among(tied) { fail Problem.sloped("") }
  }

  for at in dropped { @remove(at) }

  adrift = @adrift()
  is_cut_off = before.adrift().any(i => kept.has(i) and not adrift.has(i))
  if is_cut_off and not @is_improper() { fail Problem.sloped("") }
}

// The variable `at` becomes this weighted sum of all the variables, plus the constant.
pub data Assignment { at: Int, weights: List<Fraction>, constant: Fraction }

// Makes the assignments, and drops the noise, which has been multiplied in. The model has to be
// proper, with no slope. Returns false if some weighted sum would be a constant.
//
// The new curve's height at y is the old one's highest among the values that lead to y. So this
// finds that point by Lagrange's method, whose multipliers are the new curve's gradient.
pub fn Model.step(edit self, assignments: [Assignment], noise: [Int]) -> Bool {
  (before, size) = (copy self, @size())
  kept = @present.keys().filter(i => not noise.has(i) and not assignments.any(a => a.at == i))
  rows =
    assignments + kept.map(at => Assignment { at, weights: unit(at, size), constant: ratio(0) })
  system = List.filled_by(size, i => before.precision[i] + rows.map(row => row.weights[i]))
    + rows.map(row => row.weights + List.filled(rows.size, ratio(0)))

  for at in before.present { @remove(at) }
  for i, row in rows {
    target = unit(size + i, system.size).map(entry => entry.times(ratio(-1)))
    solution = solve(system, target) else return false
    for j, other in rows { @precision[row.at][other.at] = solution[size + j] }
  }

  target = before.information + rows.map(row => row.constant.times(ratio(-1)))
  solution = solve(system, target) else panic("there's no slope")
  is_clear = before.is_clear(before.present.keys())
  for i, row in rows {
    @present.add(row.at)
    @information[row.at] = solution[size + i]
    @note_strength(row.at, if kept.has(row.at) { before.strongest[row.at] } else { ratio(0) })
    if not is_clear { @blurred.add(row.at) }
  }

  true
}

fn unit(at: Int, size: Int) -> List<Fraction> { List.filled_by(size, i => ratio(Int(i == at))) }

fn Model.remove(edit self, at: Int) {
  @present.swap_remove(at)
  @blurred.swap_remove(at)
  (@information[at], @strongest[at]) = (ratio(0), ratio(0))
  for i in 0..@size() {
    (@precision[i][at], @precision[at][i]) = (ratio(0), ratio(0))
  }
}

pub fn Model.is_improper(self) -> Bool { @is_negative_among(@present.keys()) }

fn Model.is_negative_among(self, group: [Int]) -> Bool { count_signs(@block(group)).negative > 0 }

// Whether every direction among these variables has either no precision, or far more than what's
// too faint to count. Then an error of 1e-22 of the strongest evidence would change no sign.
pub fn Model.is_clear(self, group: [Int]) -> Bool {
  group.all(i => not @blurred.has(i) and @has_firm_signs([i])) and @has_firm_signs(group)
}

fn Model.has_firm_signs(self, group: [Int]) -> Bool {
  signs = count_signs(@block(group))
  count_signs(@nudged(group, -1)).positive == signs.positive
    and count_signs(@nudged(group, 1)).negative == signs.negative
}

// Forgetting works among the dropped variables alone, so they have to be clear by themselves too.
pub fn Model.is_clear_to_forget(self, group: [Int], dropped: [Int]) -> Bool {
  tied = group.filter(i => dropped.has(i))
  tied.is_empty() or (@is_clear(group) and @is_clear(tied))
}

// Whether some direction has negative precision that's far from faint, whatever the others have.
pub fn Model.is_clearly_improper(self) -> Bool {
  count_signs(@nudged(@present.keys().filter(i => not @blurred.has(i)), 1)).negative > 0
}

fn Model.nudged(self, group: [Int], sign: Int) -> List<List<Fraction>> {
  var block = @block(group)
  for i, at in group {
    strongest = @strongest[at].larger_size(@precision[at][at])
    block[i][i] = block[i][i].plus(strongest.times(decimal(sign, -22)))
  }

  block
}

fn Model.is_sloped_among(self, group: [Int]) -> Bool {
  solve(@block(group), pick(@information, group)) is none
}

pub fn Model.connected_to(self, start: Int) -> List<Int> {
  var group: List<Int> = [start]
  for _ in 1..@present.size {
    group = @present.keys().filter(i => i == start or group.any(j => @precision[i][j].sign() != 0))
  }

  group
}

// Returns the variables that are connected to a slope, and so have no means.
pub fn Model.adrift(self) -> List<Int> {
  if not @is_sloped_among(@present.keys()) { return [] }
  @present.keys().filter(i => @is_sloped_among(@connected_to(i)))
}

// A weighted sum is determined if its weights are in the range of the precision matrix, and none of
// its variables is adrift. This returns its covariance with each variable.
pub fn Model.covariances_of(self, weights: [Fraction], adrift: [Int]) -> List<Fraction>? {
  if adrift.any(i => weights[i].sign() != 0) { return none }
  solve(@precision, weights)
}

fn Model.block(self, group: [Int]) -> List<List<Fraction>> {
  group.map(i => pick(@precision[i], group))
}

fn pick(row: [Fraction], group: [Int]) -> List<Fraction> { group.map(i => row[i]) }
