// Follows the rounding errors of the variables that a step replaces, to where they end up.
//
// An error is passed on several times within a step, by shares that largely cancel. Taking the
// largest share each time would magnify it at every step of a track, even one that really damps
// it. So the shares are added up first, and the error is only passed on by their totals.

import ../arithmetic/terms { Term, are_within }
import ./bounds { Legacy }
import ./quadratic { Quadratic }

// Following every trail to the end of a large step would be slow, and older ones have settled.
const max_trails = 16

// shares[i] is how much of the legacy variable i has now.
type Trail { legacy: Legacy, shares: List<F64> }

// `size` is the number of variables.
pub type Trails { pub readonly size: Size, open: List<Trail> }
  claim every trail in @open { trail.shares.size == @size }

pub fn Trails.new(size: Size) -> Trails { Trails { size, open: [] } }

pub fn Trails.start(edit self, at: Size, legacy: Legacy) {
  proved require at < @size

  var shares = List.filled(@size, 0.0)
  shares[at] = 1.0
  @open.push(Trail { legacy, shares })
}

// Records that `sign` times this sum has been put in place of a variable.
pub fn Trails.follow(edit self, at: Size, terms: [Term], sign: F64) {
  proved require at < @size, are_within(terms, @size)

  for edit trail in @open {
    share = sign * replace(edit trail.shares[at], 0.0)
    if share == 0.0 { continue }
    for term in terms { trail.shares[term.at] += share * term.weight.rounded() }
  }
}

// The most precision that these errors could have given to a variable.
pub fn Trails.faint_limit(self, at: Size) -> F64 {
  proved require at < @size

  @open.sum(trail => trail.legacy.faint_limit(trail.shares[at]))
}

// Passes on the errors of all but the newest trails.
pub fn Trails.close(edit self, edit curve: Quadratic, left_open: Size = max_trails) {
  proved require curve.size() == @size

  claim curve.is_like(old curve)

  while @open.size > left_open {
    trail = @open.remove(0)
    for at, share in trail.shares {
      if share != 0.0 { curve.inherit(at, trail.legacy, share) }
    }
  }
}
