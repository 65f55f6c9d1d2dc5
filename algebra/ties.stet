// Which of a curve's variables are connected to each other.

import ./quadratic { Quadratic }

// Two variables are tied if the curve links them. `added` lists each variable's other ties, and is
// empty until there are some.
pub type Ties { curve: read Quadratic, added: List<List<Size>> }

pub spec fn Ties.size(self) -> Int { @curve.size() }

pub fn Ties.new(curve: Quadratic) -> Ties {
  claim result.size() == curve.size()

  Ties { curve, added: [] }
}

pub fn Ties.add(edit self, i: Size, j: Size) {
  proved require i < @size(), j < @size()

  claim @size() == (old self).size()

  @added.grow_to(@curve.size(), [])
  @added[i].push_unique(j)
  @added[j].push_unique(i)
}

// Returns these variables, and all that a chain of ties leads to from them.
pub fn Ties.connected_to(self, starts: [Size]) -> Set<Size> {
  proved require every at in starts { at < @size() }

  claim every at in result { at < @size() }

  var found = Set.of(starts), next = 0
  while next < found.size {
    at = found.key_at(next)
    added = @added.get(at) else []
    for other in 0..@curve.size() {
      if not @curve.precision(at, other).is_zero() or added.has(other) { found.add(other) }
    }

    next += 1
  }

  found
}

// Returns how many separate groups these variables are in, if connected ones are grouped together.
pub fn Ties.count_groups(self, variables: [Size]) -> Size {
  proved require every at in variables { at < @size() }

  var seen = Set<Size>(), firsts = List<Size>()
  for at in variables {
    if seen.has(at) { continue }
    seen.add_all(@connected_to([at]))
    firsts.push(at)
  }

  firsts.size
}
