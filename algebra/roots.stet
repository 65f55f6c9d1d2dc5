// Shows that a direction has at least some precision, when that's too faint to count.
//
// A link L to a direction with a precision of p takes L² / p from the variable at its other end.
// Rounding can hide both numbers, and then a vague prior, whose L is about p, looks the same as a
// real relation, whose L is about √p. But if p is known to be far larger than L² could be, the link
// is harmless whichever it is.
//
// A precision is a sum of squares, with one for each relation. So we also add up the relations
// themselves, each at an arbitrary weight, and eliminate variables from those sums in the same way.
// What's left is about the square root of the precision, and has twice as far to fall before
// rounding hides it.

import ../arithmetic/number { Number, is_rounding }
import ../arithmetic/wide { Wide }
import ./probe { Probe, no_error }

// This many sums can tell this many faint directions apart.
pub const max_directions = 8

// A root has to be this many times its error.
const margin = 10.0

// The caller's rounding can leave relations this far from parallel.
const max_skew = 1e-12

// Beside sharp evidence, our own error adds to that. They still count as parallel up to this much.
const max_buried_skew = 1e-10

// One variable's coefficient in one of the sums. Its sway is the same as a Number's.
type Sample { value: Wide, sway: F64 }
type Samples = [Sample; max_directions]

// One variable's coefficients. `taken` has the sums of what was divided out, and `net` those of
// what was multiplied in, less that. Only `net` stays small if both happen over and over.
// `sway_error` is the part of the error that their sways have too.
pub type Roots { net: Samples, taken: Samples, error: Probe, sway_error: Probe }

const no_samples = [Sample { value: Wide.from_float(0.0), sway: 0.0 }; max_directions]

pub const no_roots = Roots {
  net: no_samples,
  taken: no_samples,
  error: no_error,
  sway_error: no_error,
}

// Adds a relation in which the variable has this weight. All of its variables need the same seed.
pub fn Roots.add_relation(edit self, weight: Number, variance: F64, seed: u64) {
  root = 1.0 / variance.sqrt()
  for i, edit sample in @net {
    value = Wide.from_float(root * arbitrary(seed, i))
    sample.add_product(weight, Sample { value, sway: 0.0 })
  }
}

pub fn Roots.add(edit self, other: Roots) {
  for i, edit sample in @net { sample.add(other.net[i]) }
  for i, edit sample in @taken { sample.add(other.taken[i]) }
  @error = @error.plus(other.error)
  @sway_error = @sway_error.plus(other.sway_error)
}

pub fn Roots.add_multiple(edit self, factor: Number, other: Roots) {
  for i, edit sample in @net { sample.add_product(factor, other.net[i]) }

  // Usually nothing has been divided out.
  if other.taken != no_samples {
    for i, edit sample in @taken { sample.add_product(factor, other.taken[i]) }
  }

  @error = @error.plus(other.error, factor.rounded())
  @sway_error = @sway_error.plus(other.sway_error, factor.rounded())
}

// Multiplies each relation by `factor`, and so the precision by its square. Only a division
// leaves anything in `taken`.
pub fn Roots.scale(edit self, factor: Wide, has_divided: Bool) {
  for edit sample in @net { sample = sample.times(factor) }
  if has_divided {
    for edit sample in @taken { sample = sample.times(factor) }
  }

  @error = @error.times(factor.high)
  @sway_error = @sway_error.times(factor.high)
}

// Negates the sums whose bits are set in `coins`.
pub fn Roots.flip(edit self, coins: u64) {
  for i in 0..max_directions {
    if ((coins >> i) & 1) == 1 {
      (@net[i], @taken[i]) = (@net[i].negated(), @taken[i].negated())
    }
  }
}

// Returns the roots of one divided by the curve.
pub fn Roots.reciprocal(self) -> Roots {
  var net = @net, taken = @taken
  for edit sample in net { sample = sample.negated() }
  for i, edit sample in taken { sample.add(@net[i]) }
  Roots { net, taken, error: @error.times(-1.0), sway_error: @sway_error.times(-1.0) }
}

// Records that they may be off by `error`.
pub fn Roots.distrust(edit self, error: F64, seed: u64, share_in_sways: F64 = 1.0) {
  var samples = no_error.samples
  for i, edit sample in samples { sample = 2.0 * error * arbitrary(seed, i) }
  @error = @error.plus(Probe { samples })
  @sway_error = @sway_error.plus(Probe { samples }, share_in_sways)
}

type Sum = Int where 0 <= it < max_directions
type Vector = [F64; max_directions]

// A faint variable's roots, scaled so that the sum of their squares is at most its precision.
// `is_parallel` says whether it only has that precision because the caller's numbers were rounded.
pub type Floor { roots: Vector, error: F64, pub readonly is_parallel: Bool }

// `relations` is how many went into the sums.
pub fn Roots.floor(self, relations: F64) -> Floor {
  (net, error) = (values(@net), @error.scale().sqrt())
  (size, sway) = (length(net), length(vector(i => @net[i].sway)))
  allowed = max(max_skew * sway, min(margin * error, max_buried_skew * sway))
  is_parallel = size <= allowed and is_rounding(size, sway, margin * @sway_error.scale().sqrt())

  // If the relations' weights all happened to add up, a root would be this many times too large.
  excess = (relations * F64(max_directions)).sqrt()
  if is_parallel {
    return Floor { roots: vector(i => net[i] / excess), error, is_parallel }
  }

  // What was divided out may have cancelled other evidence, which has other weights in the sums.
  taken = values(@taken)
  added = vector(i => (net[i] + taken[i]) / excess)
  Floor { roots: added, error: error + length(taken), is_parallel }
}

// About the root of the variable's precision.
pub fn Roots.size(self) -> F64 { length(values(@net)) }

fn values(samples: Samples) -> Vector { vector(i => samples[i].value.high) }

// Returns the least that the root of a variable's precision can be, if these other faint variables
// are free to move. That's zero unless it stands out from theirs, and from its error.
pub fn Floor.least_root(self, take others: List<Floor>) -> F64 {
  var own = copy self, rest = others
  while rest.pop() is some(other) {
    if not other.is_clear() { return 0.0 }
    own.remove(other)
    for edit next in rest { next.remove(other) }
  }

  if own.is_clear() { length(own.roots) } else { 0.0 }
}

fn Floor.is_clear(self) -> Bool { length(@roots) > margin * @error }

// Takes away the part that's parallel to `other`.
fn Floor.remove(edit self, other: Floor) {
  @error += length(@roots) * (other.error / length(other.roots) + F64.epsilon())
  share = dot(@roots, other.roots) / dot(other.roots, other.roots)
  for i, edit root in @roots { root -= share * other.roots[i] }
}

fn vector(item: pure fn(Sum) -> F64) -> Vector {
  var items = [0.0; max_directions]
  for i in 0..max_directions { items[i] = item(i) }
  items
}

fn dot(a: Vector, b: Vector) -> F64 {
  var total = 0.0
  for i, x in a { total += x * b[i] }
  total
}

fn length(roots: Vector) -> F64 { dot(roots, roots).sqrt() }

fn Sample.negated(self) -> Sample { Sample { value: @value.negated(), sway: -@sway } }

fn Sample.times(self, factor: Wide) -> Sample {
  Sample { value: @value.times(factor).unmeasured(), sway: @sway * factor.high }
}

// The roots have probes for their errors, which also cover what a faint conditional leaves out.
inline fn Sample.add(edit self, other: Sample) {
  @value = @value.plus(other.value).unmeasured()
  @sway += other.sway
}

inline fn Sample.add_product(edit self, factor: Number, other: Sample) {
  sway = factor.sway * other.value.high + factor.rounded() * other.sway
  @add(Sample { value: factor.value.times(other.value), sway })
}

// Stirs another number into a seed.
pub fn stirred(seed: u64, more: u64) -> u64 {
  mixed = (seed +% more +% 1) *% 0x9e37_79b9_7f4a_7c15
  again = (mixed ^ (mixed >> 32)) *% 0xbf58_476d_1ce4_e5b9
  again ^ (again >> 32)
}

// A number between -1 and 1 that looks random, but is the same on every run.
fn arbitrary(seed: u64, i: Int) -> F64 {
  F64(stirred(seed, u64.wrap(i)) >> 11) * F64.epsilon() - 1.0
}
