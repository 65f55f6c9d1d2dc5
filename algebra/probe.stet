// Made-up errors in the roots, which go through elimination as the real ones do.
//
// When a variable is eliminated, its error is shared among the others. Those shares may add up
// later, or cancel, and no bound on each variable alone can tell which: the largest share misses a
// track that magnifies its error, and their sum grows even on one that doesn't. Errors with signs
// grow just when the real ones do.

// Each sample is the square root of a precision. There are several, since one may be small by
// chance.
pub data Probe { samples: [F64; 4] }

pub const no_error = Probe { samples: [0.0; 4] }

pub fn Probe.plus(self, other: Probe, weight: F64 = 1.0) -> Probe {
  var samples = @samples
  for i, edit sample in samples { sample += weight * other.samples[i] }
  Probe { samples }
}

pub fn Probe.times(self, factor: F64) -> Probe { no_error.plus(self, factor) }

// The precision that the errors are in proportion to, which is the samples' mean square.
pub fn Probe.scale(self) -> F64 { @samples.sum(sample => 0.25 * sample * sample) }
