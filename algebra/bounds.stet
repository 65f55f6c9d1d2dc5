// Bounds on the rounding errors in one variable's row of a curve.

import ../arithmetic/number { Number, five_digits }
import ../arithmetic/wide { least_with_all_digits }
import ../problem { Problem }

// A precision is taken for rounding error if it's less than this share of the largest that its
// variable has had, so one that counts has about five digits left.
pub const resolution = 1e-25

// How far a variable's inherited error may exceed its own before it's worth a repair.
const max_inheritance = 1e4

// Each is the size of a precision, and the errors are in proportion to it.
pub type Bounds {
  // The largest that the row's diagonal has been.
  peak: F64,

  // The same for the errors that came from variables that were eliminated.
  inherited: F64,

  // What was inherited, once a repair has shown it to be harmless. It is until a division takes
  // evidence away.
  written_off: F64,

  // The largest that the diagonal's sway has been, or has inherited. So sharp evidence only raises
  // it if it was rounded.
  swayed: F64,
}

pub const zero_bounds = Bounds { peak: 0.0, inherited: 0.0, written_off: 0.0, swayed: 0.0 }

// The size that the row's errors are in proportion to.
pub fn Bounds.scale(self) -> F64 {
  max(max(@peak, @inherited), least_with_all_digits / resolution)
}

// The same, counting what was written off.
pub fn Bounds.whole_scale(self) -> F64 { max(@scale(), @written_off) }

// The share of the errors that's also in the row's sways.
pub fn Bounds.share_in_sways(self) -> F64 { min(@swayed / @scale(), 1.0).sqrt() }

pub fn Bounds.share_of_peak(self, precision: F64) -> F64 {
  precision / max(@peak, least_with_all_digits)
}

pub fn Bounds.has_inherited_much(self) -> Bool { @inherited > max_inheritance * @peak }

pub fn Bounds.raise_peak(edit self, precision: F64) { @peak = max(@peak, precision) }

// Brings them up to date with the row's diagonal.
pub fn Bounds.cover(edit self, diagonal: Number) {
  @raise_peak(diagonal.rounded().abs())
  @swayed = max(@swayed, diagonal.sway.abs())
}

// Records that the precision may be off by `error`, so it takes five digits more to count.
pub fn Bounds.distrust(edit self, error: F64) {
  @inherited = max(@inherited, five_digits * error / resolution)
}

// Writes off what was inherited, and returns the share of the information's error that's left. That
// was passed on by the same shares, but they weren't squared.
pub fn Bounds.write_off(edit self) -> F64 {
  share = if @inherited > @peak { (@peak / @inherited).sqrt() } else { 1.0 }
  @written_off = max(@written_off, @inherited)
  @inherited = 0.0
  share
}

// Returns the bounds of two rows that are pooled, given the rule for each pair.
pub fn Bounds.combined(self, other: Bounds, combine: pure fn(F64, F64) -> F64) -> Bounds {
  Bounds {
    peak: combine(@peak, other.peak),
    inherited: combine(@inherited, other.inherited),
    written_off: combine(@written_off, other.written_off),
    swayed: combine(@swayed, other.swayed),
  }
}

// Returns the bounds of a row that's multiplied by a power of this size. A tiny peak or power has
// lost digits to underflow, which has to show if the product is large again.
pub fn Bounds.times(self, size: F64) -> Bounds {
  peak = max(@peak, least_with_all_digits) * max(size, least_with_all_digits)
  if not peak.is_finite() { fail Problem.out_of_range }

  Bounds {
    peak,
    inherited: @inherited * size,
    written_off: @written_off * size,
    swayed: @swayed * size,
  }
}

// The size of the errors that a variable leaves to others when it goes. `bulk` is that of its
// information.
pub type Legacy { scale: F64, written_off: F64, swayed: F64, pub readonly bulk: F64 }

pub fn Bounds.legacy(self, bulk: F64) -> Legacy {
  scale = @scale()
  Legacy { scale, written_off: @written_off, swayed: min(@swayed, scale), bulk }
}

// The faint limit of a variable that inherits this weight of it.
pub fn Legacy.faint_limit(self, weight: F64) -> F64 { weight * (@scale * resolution) * weight }

pub fn Bounds.inherit(edit self, legacy: Legacy, weight: F64) {
  @inherited = max(@inherited, weight * legacy.scale * weight)
  @swayed = max(@swayed, weight * legacy.swayed * weight)

  // This never grows next to the peak, or it would compound along a track.
  passed_on = min(weight * legacy.written_off * weight, legacy.written_off / legacy.scale * @peak)
  @written_off = max(@written_off, passed_on)
}
