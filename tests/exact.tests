// A slow model of a belief in exact fractions, which shares no code with the package.

import gaussian { Problem }
import ./fraction { Fraction, count_signs, dot, ratio, solve }

// Variables are numbered. One that isn't present has a row and a column of zeros.
pub data Model { present: Set<Int>, precision: List<List<Fraction>>, information: List<Fraction> }

// Returns a model with no variables, and room for `size` of them.
pub fn Model.new(size: Int) -> Model {
  zeros = List.filled(size, ratio(0))
  Model { present: Set(), precision: List.filled(size, zeros), information: zeros }
}

pub fn Model.size(self) -> Int { @information.size }

pub fn Model.add_relation(edit self, terms: [(Int, Fraction)], value: Fraction, weight: Fraction) {
  for (i, a) in terms {
    @present.add(i)
    @information[i] = @information[i].plus(weight.times(a).times(value))
    for (j, b) in terms {
      @precision[i][j] = @precision[i][j].plus(weight.times(a).times(b))
    }
  }
}

// Multiplies by `other` if the sign is 1, and divides by it if it's -1.
pub fn Model.pool(edit self, other: Model, sign: Int) {
  for i in other.present {
    @present.add(i)
    @information[i] = @information[i].plus(other.information[i].times(ratio(sign)))
    for j in other.present {
      @precision[i][j] = @precision[i][j].plus(other.precision[i][j].times(ratio(sign)))
    }
  }
}

pub fn Model.observe(edit self, at: Int, value: Fraction) {
  for i in @present {
    @information[i] = @information[i].minus(@precision[i][at].times(value))
  }

  @remove(at)
}

// Takes the Schur complement, or says why there's none.
pub fn Model.forget(edit self, dropped: [Int]) {
  before = copy self
  kept = @present.keys().filter(i => not dropped.has(i))
  if before.is_negative_among(dropped) { fail Problem.improper }

  for i in kept {
    gains =
      solve(before.block(dropped), pick(before.precision[i], dropped)) else fail Problem.improper

    @information[i] = @information[i].minus(dot(gains, pick(before.information, dropped)))
    for j in kept {
      @precision[i][j] = @precision[i][j].minus(dot(gains, pick(before.precision[j], dropped)))
    }
  }

  for i in kept {
    tied = before.connected_to(i).filter(j => dropped.has(j))
    if before.is_sloped_among(tied) { fail Problem.sloped("") }
  }

  for at in dropped { @remove(at) }
}

fn Model.remove(edit self, at: Int) {
  @present.swap_remove(at)
  @information[at] = ratio(0)
  for i in 0..@size() {
    (@precision[i][at], @precision[at][i]) = (ratio(0), ratio(0))
  }
}

pub fn Model.is_improper(self) -> Bool { @is_negative_among(@present.keys()) }

fn Model.is_negative_among(self, group: [Int]) -> Bool { count_signs(@block(group)).negative > 0 }

fn Model.is_sloped_among(self, group: [Int]) -> Bool {
  solve(@block(group), pick(@information, group)) is none
}

fn Model.connected_to(self, start: Int) -> List<Int> {
  var group: List<Int> = [start]
  for _ in 1..@present.size {
    group = @present.keys().filter(i => i == start or group.any(j => @precision[i][j].sign() != 0))
  }

  group
}

// Returns the variables that are connected to a slope, and so have no means.
pub fn Model.adrift(self) -> List<Int> {
  if not @is_sloped_among(@present.keys()) { return [] }
  @present.keys().filter(i => @is_sloped_among(@connected_to(i)))
}

// A weighted sum is determined if its weights are in the range of the precision matrix, and none of
// its variables is adrift. This returns its covariance with each variable.
pub fn Model.covariances_of(self, weights: [Fraction], adrift: [Int]) -> List<Fraction>? {
  if adrift.any(i => weights[i].sign() != 0) { return none }
  solve(@precision, weights)
}

fn Model.block(self, group: [Int]) -> List<List<Fraction>> {
  group.map(i => pick(@precision[i], group))
}

fn pick(row: [Fraction], group: [Int]) -> List<Fraction> { group.map(i => row[i]) }
