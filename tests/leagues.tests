// Leagues with weights of 1/3, whose ratings drift by so little that our rounding error is larger
// than the caller's.

import gaussian { Belief }
import random
import ./helpers { gains, gap, is_about, no_noise }

// Each player's rating gains noise of its own, by a step or else by relations to new names.
type League { belief: Belief, size: Int, drift: F64, is_by_steps: Bool, round: Int = 0 }

fn League.new(size: Int, drift: F64, is_by_steps: Bool = false) -> League {
  names = List.filled_by(size, i => "{i}@0")
  League { belief: Belief.flat(names), size, drift, is_by_steps }
}

fn League.name(self, player: Int) -> Text { "{player}@{@round}" }
fn League.gap(self, a: Int, b: Int) -> List<(Text, F64)> { gap(@name(a), @name(b)) }

fn League.next_round(edit self) {
  last = List.filled_by(@size, i => @name(i))
  if @is_by_steps {
    var noise = no_noise()
    for name in last {
      noise = noise.multiply(Belief.normal("{name} drift", 0.0, @drift))
    }

    @belief = @belief.step(last.map(name => gains(name, "{name} drift")), noise)
    return
  }

  @round += 1
  for i, name in last {
    @belief = @belief.with_relation(gap(@name(i), name), 0.0, @drift)
  }

  @belief = @belief.forget(last)
}

// The first player meets the other three. The sum is multiplied by `scale`, so 3 leaves no
// rounding.
fn League.play(edit self, players: [Int], margin: F64, scale: F64 = 1.0) {
  terms = List.filled_by(4, i => (@name(players[i]), if i == 0 { -scale } else { scale / 3.0 }))
  @belief = @belief.with_relation(terms, scale * margin, scale * scale)
}

fn League.play_pair(edit self, a: Int, b: Int, margin: F64) {
  @belief = @belief.with_relation(@gap(a, b), margin, 1.0)
}

test "a league with weights of 1/3 and a tiny drift gives its gap after five rounds" {
  var league = League(4, each(1e-14, 1e-18), each(false, true))
  for round in 0..5 {
    league.next_round()
    league.play_pair(0, 1, 1.0)
    league.play(List.filled_by(4, i => (round + i) % 4), 0.0)
  }

  summary = league.belief.summary()
  expect is_about(summary.mean_of(league.gap(0, 1)), 0.800712)
  expect is_about(summary.variance_of(league.gap(0, 1)), 0.160142)
}

// Only the first six ever play in teams, so some gaps are far from any rounded weight.
test "every gap is the one that whole weights give" {
  var rng = random.new(each(0..3))
  (size, drift) = (each(6, 12), each(1e-12, 1e-14, 1e-16, 1e-18))
  is_by_steps = each(false, true)
  var thirds = League(size, drift, is_by_steps), whole = League(size, drift, is_by_steps)
  for _ in 0..15 {
    thirds.next_round()
    whole.next_round()
    for i in 1..size {
      margin = F64(rng.between(1, 9))
      thirds.play_pair(i, i - 1, margin)
      whole.play_pair(i, i - 1, margin)
    }

    var players = rng.sample([0, 1, 2, 3, 4, 5], 4)
    rng.shuffle(edit players)
    thirds.play(players, 2.0)
    whole.play(players, 2.0, 3.0)

    (given, exact) = (thirds.belief.summary(), whole.belief.summary())
    for i in 1..size {
      sum = thirds.gap(i, i - 1)
      expect exact.mean_of(sum) is some(mean) and is_about(given.mean_of(sum), mean)
      expect exact.variance_of(sum) is some(variance) and is_about(given.variance_of(sum), variance)
    }
  }
}

// Each relation brings in an unknown variable of its own, so neither says anything about the gap.
test "a faint link in such a league is still told from the rounding of its weights" {
  var league = League(4, each(1.0, 1e-14, 1e-18), each(false, true))
  (small, large) = (each(1e-8, 1e-14, 1e-20 / 3.0), each(1.0, 1e14, 1e20 / 7.0))
  for round in 0..3 {
    league.next_round()
    league.play_pair(0, 1, 1.0)
    league.play(List.filled_by(4, i => (round + i) % 4), 0.0)
  }

  sum = league.gap(0, 1)
  variance = league.belief.summary().variance_of(sum) else panic("the gap is determined")
  linked = league.belief
    .with_relation(sum + [("y", small)], 9.0, 0.001)
    .with_relation([(league.name(each(0, 3)), 1.0), ("y", large), ("z", -1.0)], 0.0, 0.7)
  answer = linked.summary().variance_of(sum) catch :lost_to_rounding { none }
  expect answer is none or is_about(answer, variance)
}

test "past the limit on drift, a gap is right or withheld" {
  drift = each(1e-20, 1e-22, 1e-24, 1e-30)
  var thirds = League(4, drift), whole = League(4, 1e-18)
  for round in 0..10 {
    thirds.next_round() catch :lost_to_rounding { return }
    whole.next_round()
    players = List.filled_by(4, i => (round + i) % 4)
    thirds.play(players, 2.0)
    whole.play(players, 2.0, 3.0)

    sum = thirds.gap(0, 1)
    answer = thirds.belief.summary().variance_of(sum) catch :lost_to_rounding { none }
    if answer is some(variance) {
      expect is_about(whole.belief.summary().variance_of(sum), variance)
    }
  }
}

test "by steps, the drift can be any size, and the league can go on" {
  var rng = random.new(1), league = League(5, each(1e-60, 1e-18, 1e-3, 1e6), is_by_steps: true)
  for _ in 0..2000 {
    league.next_round()
    league.play_pair(0, 1, 1.0)
    var players = rng.sample([0, 1, 2, 3, 4], 4)
    rng.shuffle(edit players)
    league.play(players, 2.0)
    expect league.belief.summary().mean_of(league.gap(0, 1)) is not none
  }
}

test "a league that fades keeps its gaps, even once a sharp anchor has been divided out" {
  (drift, is_by_steps) = (each(1.0, 1e-14), each(false, true))
  var thirds = League(4, drift, is_by_steps), whole = League(4, drift, is_by_steps)
  for round in 0..200 {
    thirds.next_round()
    whole.next_round()
    (thirds.belief, whole.belief) = (thirds.belief.power(0.9), whole.belief.power(0.9))
    players = List.filled_by(4, i => (round + i) % 4)
    thirds.play(players, F64(round % 7))
    whole.play(players, F64(round % 7), 3.0)
  }

  anchor = Belief.normal(thirds.name(0), 100.0, each(1.0, 1e-12))
  rest = thirds.belief.multiply(anchor).power(0.7).power(0.3).divide(anchor.power(0.21))
  (given, exact, sum) = (rest.summary(), whole.belief.power(0.21).summary(), whole.gap(0, 1))
  expect exact.mean_of(sum) is some(mean) and is_about(given.mean_of(sum), mean)
  expect exact.variance_of(sum) is some(variance) and is_about(given.variance_of(sum), variance)
}
