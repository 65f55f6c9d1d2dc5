// Leagues that mix team sizes, so that their weights are rounded, from which players are dropped.

import gaussian { Belief, Update }
import random
import ./helpers { gap, gives, no_noise }

// Each letter is a player, and each side plays as the average of its players.
data Game { winners: Text, losers: Text, margin: F64 }

fn game(winners: Str, losers: Str, margin: F64) -> Game { Game { winners, losers, margin } }

fn players(side: Str) -> List<Text> { side.char_list().map(letter => "{letter}") }

fn side(letters: Str, total: F64) -> List<(Text, F64)> {
  players(letters).map(name => (name, total / F64(letters.size)))
}

fn league(games: [Game]) -> Belief {
  var belief = Belief.flat([])
  for played in games {
    terms = side(played.winners, 1.0) + side(played.losers, -1.0)
    belief = belief.with_relation(terms, played.margin, 1.0)
  }

  belief
}

table Dropping {
  by_marginal
  by_forgetting
  by_forgetting_each
  by_a_step
  by_a_step_each
}

fn keeping(belief: Belief, kept: [Text], way: Dropping) -> Belief {
  dropped = belief.variables().filter(name => not kept.has(name))
  var rest = belief
  match way {
    :by_marginal => rest = rest.marginal(kept)
    :by_forgetting => rest = rest.forget(dropped)
    :by_forgetting_each => for name in dropped { rest = rest.forget([name]) }
    :by_a_step => rest = replaced(rest, dropped)
    :by_a_step_each => for name in dropped { rest = replaced(rest, [name]) }
  }

  rest
}

// Replaces each of these players with noise of its own.
fn replaced(belief: Belief, names: [Text]) -> Belief {
  var noise = no_noise()
  for name in names {
    noise = noise.multiply(Belief.normal("new {name}", 0.0, 1.0))
  }

  belief.step(names.map(name => Update { name, terms: [("new {name}", 1.0)] }), noise)
}

// The first player is near 1500, the next near 1510, and so on.
fn rated(belief: Belief, names: [Text]) -> Belief {
  var next = belief
  for i, name in names {
    next = next.multiply(Belief.normal(name, 1500.0 + 10.0 * F64(i), 1.0))
  }

  next
}

fn five_games() -> Belief {
  league([
    game("a", "d", 9.0),
    game("b", "d", 9.0),
    game("c", "aef", 6.0),
    game("e", "c", 2.0),
    game("bdf", "ace", 9.0),
  ])
}

test "a gap is the same however the other players are dropped" {
  expect gives(five_games(), gap("a", "b"), -6.44444, 1.66667)
  rest = keeping(five_games(), players("ab"), each(Dropping.all))
  expect gives(rest, gap("a", "b"), -6.44444, 1.66667)
}

test "a league over its own marginal isn't improper" {
  expect not five_games().divide(five_games().marginal(["a", "b"])).is_improper()
}

test "the games of players who were dropped still count once more evidence comes" {
  games = league([game("abd", "f", 6.0), game("ae", "bcd", 4.0), game("abd", "cef", 4.0)])
  rest = keeping(games, players("acd"), each(Dropping.all))
  expect gives(rated(rest, players("acd")), gap("c", "a"), 4.77273, 1.43182)
}

test "dropping players from a league that mixes team sizes succeeds" {
  games = league([
    game("def", "abc", 6.0),
    game("cde", "f", 9.0),
    game("d", "f", 9.0),
    game("b", "a", 1.0),
  ])

  expect gives(keeping(games, players("abe"), each(Dropping.all)), gap("b", "a"), 1.0, 1.0)
}

// The same games twice: with each side's weights adding up to 1, and scaled to whole numbers.
data Twins { rounded: Belief, whole: Belief }

// A player's weight in a side is in proportion to their share, such as the time that they play.
fn any_twins(edit rng: random.Rng, names: [Text], most_share: Int) -> Twins {
  var shares = names.map(name => (name, F64(rng.between(1, most_share))))
  var twins = Twins { rounded: Belief.flat(names), whole: Belief.flat(names) }
  for _ in 0..rng.between(3, 5) {
    rng.shuffle(edit shares)
    winners = shares.first_items(min(rng.between(1, 4), 3))
    losers = shares.last_items(min(rng.between(1, 4), 3))
    (scale, margin) = (total(winners) * total(losers), F64(rng.between(1, 9)))
    twins.rounded = twins.rounded.with_relation(lead(winners, losers, 1.0), margin, 1.0)
    twins.whole =
      twins.whole.with_relation(lead(winners, losers, scale), scale * margin, scale * scale)
  }

  twins
}

fn total(shares: [(Text, F64)]) -> F64 { shares.sum(((_, share)) => share) }

fn lead(winners: [(Text, F64)], losers: [(Text, F64)], scale: F64) -> List<(Text, F64)> {
  winners.map(((name, share)) => (name, scale * share / total(winners)))
    + losers.map(((name, share)) => (name, -scale * share / total(losers)))
}

// Checks that `belief` gives each gap that `before` does, and no number that `whole` doesn't.
fn expect_same_gaps(belief: Belief, before: Belief, whole: Belief, names: [Text]) {
  (given, earlier, exact) = (belief.summary(), before.summary(), whole.summary())
  for i in 1..names.size {
    sum = gap(names[i], names[i - 1])
    if given.mean_of(sum) is none and earlier.mean_of(sum) is none { continue }
    expect exact.mean_of(sum) is some(mean)
      and exact.variance_of(sum) is some(variance)
      and gives(belief, sum, mean, variance)
  }
}

test "dropping players changes no gap, now or after more evidence" {
  var rng = random.new(each(0..4000))
  names = players("abcdef")
  Twins { rounded, whole } = any_twins(edit rng, names, each(1, 9))
  (kept, way) = (names[..rng.between(2, 3)], Dropping.all[rng.below(5)])
  rest = keeping(rounded, kept, way)
  expect_same_gaps(rest, rounded, whole, kept)
  expect_same_gaps(rated(rest, kept), rated(rounded, kept), rated(whole, kept), kept)

  marginal = rounded.marginal(kept)
  expect not rounded.divide(marginal).is_improper()
  expect_same_gaps(rounded.divide(marginal).multiply(marginal), rounded, whole, kept)
}

// In both games, f's weight is exactly twice b's, even as a float.
test "dropping two players whose rounded weights are in the same ratio changes no gap" {
  first: List<(Text, F64)> = [("a", 9.0 / 21.0), ("b", 4.0 / 21.0), ("f", 8.0 / 21.0), ("c", -1.0)]
  second: List<(Text, F64)> = [("c", 0.2), ("b", 4.0 / 15.0), ("f", 8.0 / 15.0), ("a", -1.0)]
  games = Belief.relation(first, 1.0, 1.0).with_relation(second, 8.0, 1.0)
  rest = keeping(games, players("ac"), each(Dropping.all)).with_relation(gap("a", "c"), 3.0, 1.0)
  expect gives(rest, gap("a", "c"), -0.304348, 0.536232)
}
