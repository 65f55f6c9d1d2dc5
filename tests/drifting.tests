// Long tracks with no prior, in which rounding error could build up until the answers are wrong.

import gaussian { Belief, Update }
import random
import ./helpers { gap, gives, has_moments, is_about, is_right_or_withheld }
import ./kalman { Filter, Reading, Track, Tracker }

test "a track that never measures one direction is withheld before it goes wrong" {
  updates: List<Update> = [
    Update { name: "b", terms: [("a", 1.0), ("b", 0.5), ("u", 1.0)] },
    Update { name: "d", terms: [("d", 0.5), ("w", 1.0)] },
  ]

  noise = Belief.normal("u", 0.0, 0.01).multiply(Belief.normal("w", 0.0, 1.0))
  sum: List<(Text, F64)> = [("b", 1.0), ("d", 1.0)]
  readings = Belief.normal("a", 7.0, 2.0).with_relation(sum, 9.0, 2.0)
  var belief = Belief.flat(["a", "b", "d"])
  for _ in 0..50 { belief = belief.step(updates, noise).multiply(readings) }
  expect gives(belief, [("a", 1.0)], 5.59943, 0.0175909) and gives(belief, sum, 10.0007, 0.763491)

  for _ in 50..102 {
    belief = belief.step(updates, noise).multiply(readings) catch :lost_to_rounding { return }
  }

  expect is_right_or_withheld(belief, [("a", 1.0)], 5.58710, 0.00852627)
  expect is_right_or_withheld(belief, sum, 9.98952, 0.755981)
}

// Compares each sum that's measured with the Kalman filter, at every round until the track fails.
// Returns how many rounds gave them all.
fn count_right_rounds(track: Track, rounds: Int, is_by_steps: Bool) -> Int {
  var tracker = Tracker(track.moves.size, is_by_steps), filter = Filter(track.moves.size), count = 0
  for _ in 0..rounds {
    filter.next_round(track)
    tracker.next_round(track) catch :lost_to_rounding { break }
    count += Int(
      track.readings.all(reading => is_right_and_given(tracker, filter, reading.weights))
    )
  }

  count
}

// A number that's wrong fails the test, and one that's withheld just returns false.
fn is_right_and_given(tracker: Tracker, filter: Filter, weights: [F64]) -> Bool {
  (belief, terms) = (tracker.belief, tracker.terms(weights))
  expect is_right_or_withheld(belief, terms, filter.mean(weights), filter.variance(weights))
  (belief.summary().mean_of(terms) catch :lost_to_rounding { none }) is not none
}

fn decaying(decay: F64) -> Track {
  Track {
    moves: [[1.0, 0.0, 0.0], [1.0, decay, 0.0], [0.0, 0.0, decay]],
    noise: [0.0, 0.01, 1.0],
    readings: [
      Reading { weights: [1.0, 0.0, 0.0], value: 7.0, variance: 2.0 },
      Reading { weights: [0.0, 1.0, 1.0], value: 9.0, variance: 2.0 },
    ],
  }
}

test "a decaying track is right or withheld at every round, by steps or by relations" {
  (decay, least_rounds) = each((0.5, 80), (0.1, 20))
  expect count_right_rounds(decaying(decay), 300, each(true, false)) >= least_rounds
}

fn pick(edit rng: random.Rng, choices: [F64]) -> F64 { choices[rng.below(choices.size)] }

// The first variable drives two or three others. Those decay alike, and only one mix of them is
// measured, so some directions never are.
fn any_hidden_track(edit rng: random.Rng) -> Track {
  (size, decay) = (rng.between(3, 4), pick(edit rng, [0.1, 0.3, 0.5, -0.5]))
  var moves = List.filled(size, List.filled(size, 0.0))
  var noise = List.filled(size, 0.0), first = List.filled(size, 0.0), mix = List.filled(size, 0.0)
  (moves[0][0], noise[0], first[0]) = (1.0, pick(edit rng, [0.0, 0.0, 0.3]), 1.0)
  for i in 1..size {
    (moves[i][0], moves[i][i]) = (pick(edit rng, [0.0, 1.0, -0.7, 2.0]), decay)
    (noise[i], mix[i]) = (pick(edit rng, [0.01, 1.0, 3.0]), pick(edit rng, [1.0, -1.0, 0.3]))
  }

  readings = [first, mix].map(weights => {
    Reading { weights, value: F64(rng.between(-9, 9)), variance: pick(edit rng, [0.7, 2.0]) }
  })

  Track { moves, noise, readings }
}

test "whatever a track leaves unmeasured, each number that it gives is right" {
  var rng = random.new(each(0..40))
  expect count_right_rounds(any_hidden_track(edit rng), 130, each(true, false)) >= 15
}

test "a precision that has drifted is refused" {
  var tracker = Tracker(3, true), filter = Filter(3)
  for _ in 0..300 {
    filter.next_round(decaying(0.5))
    tracker.next_round(decaying(0.5)) catch :lost_to_rounding { return }
    precision = tracker.belief.marginal(["x0"]).precision("x0", "x0") catch :lost_to_rounding {
      continue
    }

    expect is_about(precision, 1.0 / filter.variance([1.0, 0.0, 0.0]))
  }
}

test "a stable track stays where it settles" {
  updates: List<Update> = [
    Update { name: "b", terms: [("b", -1.0), ("c", -0.5), ("u", 0.5)] },
    Update { name: "c", terms: [("b", 0.5), ("c", 1.0)] },
  ]

  (noise, reading) = (Belief.normal("u", 0.0, 1.0), Belief.normal("c", 7.0, 2.0))
  var belief = Belief.flat(["b", "c"])
  for round in 1..=10_000 {
    belief = belief.step(updates, noise).multiply(reading)
    if round < 100 { continue }
    expect has_moments(belief, "b", -0.732338, 1.02559)
    expect has_moments(belief, "c", 1.46468, 0.124094)
  }
}

// The noise reaches both variables and so does the reading, so each of these tracks settles. Small
// coefficients often cancel exactly.
test "every stable track of two variables keeps its answers" {
  set_time_limit(120s)
  (signed, positive) = ([-1.0, -0.5, 0.5, 1.0], [0.5, 1.0])
  track = Track {
    moves: [[each(signed), each(signed)], [each(positive), each(signed)]],
    noise: [0.25, 0.0],
    readings: [Reading { weights: [0.0, 1.0], value: 7.0, variance: 2.0 }],
  }

  var tracker = Tracker(2, true), filter = Filter(2)
  for _ in 0..300 {
    tracker.next_round(track)
    filter.next_round(track)
  }

  expect is_right_and_given(tracker, filter, [1.0, 0.0])
  expect is_right_and_given(tracker, filter, [0.0, 1.0])
}

// Here the link cancels as an old value is integrated out, and not as a sum takes its place.
test "a stable track of three variables keeps its answers, whatever is flat beside it" {
  updates: List<Update> = [
    Update { name: "a", terms: [("b", -1.0), ("u", 1.0)] },
    Update { name: "b", terms: [("b", -1.0), ("c", -0.5), ("u", 1.0)] },
    Update { name: "c", terms: [("b", 1.0), ("c", 0.5)] },
  ]

  (noise, reading) = (Belief.normal("u", 0.0, 1.0), Belief.relation(gap("b", "a"), 7.0, 2.0))
  others = each(Belief.flat([]), Belief.flat(["y"]), Belief.relation(gap("y", "z"), 1.0, 3.0))
  var belief = Belief.flat(["a", "b", "c"]).multiply(others)
  for round in 1..=1000 {
    belief = belief.step(updates, noise).multiply(reading)
    if round >= 50 { expect has_moments(belief, "a", -1.34455, 3.09967) }
  }
}
