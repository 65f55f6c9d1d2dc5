// Long runs of damping, in which the new message is built from the old one and has its errors.

import gaussian { Belief }
import ./helpers { after_removing, gap, has_moments, heir, is_about }

fn damped(earlier: Belief, later: Belief, share: F64) -> Belief {
  earlier.power(1.0 - share).multiply(later.power(share))
}

// Pooling a belief with itself at weights that add up to 1 changes nothing, in two parts or three.
fn stirred(belief: Belief) -> Belief {
  (share, has_parts) = each((0.5, false), (0.125, false), (0.25, true))
  var next = belief
  for _ in 0..1000 {
    next = if has_parts {
      parts = [share, share, 1.0 - 2.0 * share].map(weight => next.power(weight))
      Belief.flat([]).multiply(parts[0]).multiply(parts[1]).multiply(parts[2])
    } else {
      damped(next, next, share)
    }
  }

  next
}

test "damping doesn't make a swamped mean seem good" {
  swamped = after_removing(Belief.normal("x", 5.3, 3.0), Belief.normal("x", 3.4e38, 0.7))
  summary = stirred(swamped).summary()
  expect summary.mean("x") fails :lost_to_rounding
  expect is_about(summary.variance("x"), 3.0)
}

test "damping doesn't make a worn precision seem good" {
  worn = after_removing(Belief.normal("x", 5.3, 3.0), Belief.normal("x", 0.0, 1.000000007e-30))
  expect stirred(worn).summary().undetermined() == ["x"]
}

test "damping doesn't hide the errors that a precision has inherited" {
  expect stirred(heir()).summary().undetermined() == ["z"]
}

test "damping doesn't make a worn link seem good" {
  pair = Belief.relation([("x", 1.0), ("y", 1e-20 / 3.0)], 0.0, 1.0)
  worn = after_removing(pair, Belief.relation([("x", 1.0), ("y", 1e11 / 7.0)], 0.0, 0.3))
  expect stirred(worn).observe([("y", 3e20)]).summary().mean("x") fails :lost_to_rounding
}

test "damping doesn't magnify errors that are harmless" {
  linked = Belief.normal("x", 5.3, 3.0).with_relation(gap("y", "x"), 0.0, 1.0)
  rest = linked.with_relation(gap("z", "x"), 0.0, 1.0).forget(["x"])
  expect has_moments(stirred(rest), "y", 5.3, 4.0)
}

test "a message recovers from a swamped start as that fades" {
  var message = after_removing(Belief.normal("x", 5.3, 3.0), Belief.normal("x", 3.4e38, 0.7))
  for _ in 0..200 { message = damped(message, Belief.normal("x", 2.0, 1.0), 0.5) }
  expect has_moments(message, "x", 2.0, 1.0)
}

// Each player has met each other, so the messages go round in loops. Once they settle, the means
// are exact.
test "damped messages settle on the right means, and stay there" {
  (names, share) = (["a", "b", "c", "d"], each(0.5, 0.125))
  var beliefs = List.filled_by(4, i => Belief.normal(names[i], F64(i), 3.0))
  var exact = Belief.flat([]), pairs = List<[Int; 2]>(), messages = List<List<Belief>>()
  for i, belief in beliefs {
    exact = exact.multiply(belief)
    for j in 0..i {
      pairs.push([i, j])
      messages.push([Belief.flat([]), Belief.flat([])])
      exact = exact.with_relation(gap(names[i], names[j]), 0.5, 2.0)
    }
  }

  for _ in 0..1500 {
    for k, pair in pairs {
      others = List.filled_by(2, end => beliefs[pair[end]].divide(messages[k][end]))
      game = Belief.relation(gap(names[pair[0]], names[pair[1]]), 0.5, 2.0)
      both = game.multiply(others[0]).multiply(others[1])
      for end, at in pair {
        edit message = messages[k][end]
        message = damped(message, both.marginal([names[at]]).divide(others[end]), share)
        beliefs[at] = others[end].multiply(message)
      }
    }
  }

  for i, name in names {
    expect exact.summary().mean(name) is some(mean)
      and is_about(beliefs[i].summary().mean(name), mean)
  }
}
