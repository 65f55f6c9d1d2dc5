// Long tracks that start from a prior which is too vague to count.

import gaussian { Belief }
import ./helpers { gap, is_near }

test "a speed that's measured is given, though the position only has a vague prior" {
  var belief = Belief.normal("x0", 0.0, 1e40).multiply(Belief.normal("v0", 0.0, 1e40))
  for t in 1..=20 {
    (x, v, last_x, last_v) = ("x{t}", "v{t}", "x{t - 1}", "v{t - 1}")
    time = 0.1 + 0.05 * F64(t).sin()
    belief = belief.with_relation(gap(x, last_x) + [(last_v, -time)], 0.0, 1e-3 * time.powi(3))
    belief = belief.with_relation(gap(v, last_v), 0.0, 1e-3 * time).forget([last_x, last_v])
    belief = belief.multiply(Belief.normal(v, 3.0, 1.0))
    expect is_near(belief.summary().mean(v), 3.0)
  }
}
