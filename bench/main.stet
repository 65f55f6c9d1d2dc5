// Runs the package at a realistic size, prints how long each job takes, and fails if an answer is
// wrong. The argument is the number of players in the league.

import gaussian { Belief }
import random

data WrongAnswer { job: Text }

fn skill(player: Int) -> F64 { F64(player % 37) }

// Every player meets 100 others. The results have no noise, so each gap should come out exactly.
fn league(players: Int) {
  var rng = random.new(1), belief = Belief.flat([]), start = Clock.monotonic()
  for game in 0..50 * players {
    (a, b) = (game % players, rng.below(players))
    terms = [("p{a}", 1.0), ("p{b}", -1.0)]
    belief = belief.with_relation(terms, skill(a) - skill(b), 1.0 + rng.float())
  }

  start = report("pool {50 * players} games among {players} players", start)
  unanchored = belief.summary()
  start = report("solve", start)
  if unanchored.undetermined().size != players { fail WrongAnswer { job: "undetermined" } }
  start = report("list the undetermined", start)

  summary = belief.forget(["p1"]).observe([("p0", 0.0)]).summary()
  start = report("forget one player, fix another and solve", start)
  for player in 2..players {
    is_right = summary.mean("p{player}") is some(mean) and mean.is_near(skill(player), 1e-12)
    if not is_right { fail WrongAnswer { job: "league" } }
  }

  _ = report("read every mean", start)
}

// Follows a target that moves at a steady speed, from readings of its position alone.
fn track(steps: Int) {
  start = Clock.monotonic()
  var belief = Belief.flat(["x0", "v0"])
  for t in 1..=steps {
    (x, v, last_x, last_v) = ("x{t}", "v{t}", "x{t - 1}", "v{t - 1}")
    belief = belief.with_relation([(x, 1.0), (last_x, -1.0), (last_v, -1.0)], 0.0, 1e-6)
    belief = belief.with_relation([(v, 1.0), (last_v, -1.0)], 0.0, 1e-3)
    belief = belief.forget([last_x, last_v]).multiply(Belief.normal(x, 2.5 * F64(t), 4.0))
  }

  if belief.summary().mean("v{steps}") != 2.5 { fail WrongAnswer { job: "track" } }
  _ = report("track for {steps} steps", start)
}

fn report(job: Str, start: MonotonicTime) -> MonotonicTime {
  now = Clock.monotonic()
  Console.print("{job}: {(now - start).ms()} ms")
  now
}

fn main() -> u8 {
  players = Env.args().first()?.to_int() else 0
  if players < 2 {
    Log.line("give the number of players, which has to be at least 2")
    return 2
  }

  league(players)
  track(100_000)
  0
}
