// Leagues that mix team sizes, so that their weights are rounded, from which players are dropped.

import gaussian { Belief, Update }
import ./helpers { gap, gives, no_noise }

// Each letter is a player, and each side plays as the average of its players.
data Game { winners: Text, losers: Text, margin: F64 }

fn game(winners: Str, losers: Str, margin: F64) -> Game { Game { winners, losers, margin } }

fn players(side: Str) -> List<Text> { side.char_list().map(letter => "{letter}") }

fn side(letters: Str, total: F64) -> List<(Text, F64)> {
  players(letters).map(name => (name, total / F64(letters.size)))
}

fn league(games: [Game]) -> Belief {
  var belief = Belief.flat([])
  for played in games {
    terms = side(played.winners, 1.0) + side(played.losers, -1.0)
    belief = belief.with_relation(terms, played.margin, 1.0)
  }

  belief
}

table Dropping {
  by_marginal
  by_forgetting
  by_forgetting_each
  by_a_step
  by_a_step_each
}

fn keeping(belief: Belief, kept: [Text], way: Dropping) -> Belief {
  dropped = belief.variables().filter(name => not kept.has(name))
  var rest = belief
  match way {
    :by_marginal => rest = rest.marginal(kept)
    :by_forgetting => rest = rest.forget(dropped)
    :by_forgetting_each => for name in dropped { rest = rest.forget([name]) }
    :by_a_step => rest = replaced(rest, dropped)
    :by_a_step_each => for name in dropped { rest = replaced(rest, [name]) }
  }

  rest
}

// Replaces each of these players with noise of its own.
fn replaced(belief: Belief, names: [Text]) -> Belief {
  var noise = no_noise()
  for name in names {
    noise = noise.multiply(Belief.normal("new {name}", 0.0, 1.0))
  }

  belief.step(names.map(name => Update { name, terms: [("new {name}", 1.0)] }), noise)
}

// The first player is near 1500, the next near 1510, and so on.
fn rated(belief: Belief, names: [Text]) -> Belief {
  var next = belief
  for i, name in names {
    next = next.multiply(Belief.normal(name, 1500.0 + 10.0 * F64(i), 1.0))
  }

  next
}

fn five_games() -> Belief {
  league([
    game("a", "d", 9.0),
    game("b", "d", 9.0),
    game("c", "aef", 6.0),
    game("e", "c", 2.0),
    game("bdf", "ace", 9.0),
  ])
}

test "case 2: a gap is the same however the other players are dropped" {
  expect gives(five_games(), gap("a", "b"), -6.44444, 1.66667)
  rest = keeping(five_games(), players("ab"), each(Dropping.all))
  expect gives(rest, gap("a", "b"), -6.44444, 1.66667)
}

test "case 2: a league over its own marginal isn't improper" {
  expect not five_games().divide(five_games().marginal(["a", "b"])).is_improper()
}

test "case 3: the games still count once more evidence comes" {
  games = league([game("abd", "f", 6.0), game("ae", "bcd", 4.0), game("abd", "cef", 4.0)])
  rest = keeping(games, players("acd"), each(Dropping.all))
  expect gives(rated(rest, players("acd")), gap("c", "a"), 4.77273, 1.43182)
}

test "case 3: and dropping players succeeds" {
  games = league([
    game("def", "abc", 6.0),
    game("cde", "f", 9.0),
    game("d", "f", 9.0),
    game("b", "a", 1.0),
  ])

  expect gives(keeping(games, players("abe"), each(Dropping.all)), gap("b", "a"), 1.0, 1.0)
}
