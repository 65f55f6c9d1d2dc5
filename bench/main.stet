// Runs the package at a realistic size, prints how long each job takes, and fails if an answer is
// wrong. The argument is the number of players in the league.

import gaussian { Belief, Update }
import random

data WrongAnswer { job: Text }

fn skill(player: Int) -> F64 { F64(player % 37) }

// Every player meets 100 others. The results have no noise, so each gap should come out exactly.
fn league(players: Int) {
  var rng = random.new(1), belief = Belief.flat([]), start = Clock.monotonic()
  for game in 0..50 * players {
    (a, b) = (game % players, rng.below(players))
    terms = [("p{a}", 1.0), ("p{b}", -1.0)]
    belief = belief.with_relation(terms, skill(a) - skill(b), 1.0 + rng.float())
  }

  start = report("pool {50 * players} games among {players} players", start)
  unanchored = belief.summary()
  start = report("solve", start)
  if unanchored.undetermined().size != players { fail WrongAnswer { job: "undetermined" } }
  start = report("list the undetermined", start)

  summary = belief.forget(["p1"]).observe([("p0", 0.0)]).summary()
  start = report("forget one player, fix another and solve", start)
  for player in 2..players {
    is_right = summary.mean("p{player}") is some(mean) and mean.is_near(skill(player), 1e-12)
    if not is_right { fail WrongAnswer { job: "league" } }
  }

  _ = report("read every mean", start)
  drift(belief, 1)
  drift(belief, players)
  weigh(belief)
}

// Counts a league's evidence twice, by multiplying and then by a power, which have to agree.
fn weigh(league: Belief) {
  var start = Clock.monotonic()
  product = league.multiply(league)
  start = report("multiply the league by itself", start)
  square = league.power(2.0)
  _ = report("raise it to a power", start)
  if square.precision("p0", "p0") != product.precision("p0", "p0") {
    fail WrongAnswer { job: "power" }
  }
}

// Lets some of a league's ratings drift, by relations and then by a step, which have to agree.
fn drift(league: Belief, count: Int) {
  names = List.filled_by(count, player => "p{player}")
  var related = copy league, stepped = copy league, start = Clock.monotonic()
  for name in names {
    related = related.with_relation([("new {name}", 1.0), (name, -1.0)], 0.0, 1e-4)
  }

  related = related.forget(names)
  start = report("move {count} of them by relations", start)

  var noise = Belief.flat([]), updates = List<Update>()
  for name in names {
    noise = noise.multiply(Belief.normal("{name} drift", 0.0, 1e-4))
    updates.push(Update { name, terms: [(name, 1.0), ("{name} drift", 1.0)] })
  }

  stepped = stepped.step(updates, noise)
  _ = report("move {count} of them by a step", start)
  if stepped.precision("p0", "p0") != related.precision("new p0", "new p0") {
    fail WrongAnswer { job: "drift" }
  }
}

// Follows a target that moves at a steady speed, from readings of its position alone.
fn track(steps: Int) {
  start = Clock.monotonic()
  var belief = Belief.flat(["x0", "v0"])
  for t in 1..=steps {
    (x, v, last_x, last_v) = ("x{t}", "v{t}", "x{t - 1}", "v{t - 1}")
    belief = belief.with_relation([(x, 1.0), (last_x, -1.0), (last_v, -1.0)], 0.0, 1e-6)
    belief = belief.with_relation([(v, 1.0), (last_v, -1.0)], 0.0, 1e-3)
    belief = belief.forget([last_x, last_v]).multiply(Belief.normal(x, 2.5 * F64(t), 4.0))
  }

  if belief.summary().mean("v{steps}") != 2.5 { fail WrongAnswer { job: "track" } }
  _ = report("track for {steps} ticks by relations", start)
}

fn track_by_steps(steps: Int) {
  start = Clock.monotonic()
  updates: List<Update> = [
    Update { name: "x", terms: [("x", 1.0), ("v", 1.0), ("slip", 1.0)] },
    Update { name: "v", terms: [("v", 1.0), ("push", 1.0)] },
  ]

  noise = Belief.normal("slip", 0.0, 1e-6).multiply(Belief.normal("push", 0.0, 1e-3))
  var belief = Belief.flat(["x", "v"])
  for t in 1..=steps {
    belief = belief.step(updates, noise).multiply(Belief.normal("x", 2.5 * F64(t), 4.0))
  }

  if belief.summary().mean("v") != 2.5 { fail WrongAnswer { job: "track by steps" } }
  _ = report("track for {steps} ticks by steps", start)
}

fn report(job: Str, start: MonotonicTime) -> MonotonicTime {
  now = Clock.monotonic()
  Console.print("{job}: {(now - start).ms()} ms")
  now
}

fn main() -> u8 {
  players = Env.args().first()?.to_int() else 0
  if players < 2 {
    Log.line("give the number of players, which has to be at least 2")
    return 2
  }

  league(players)
  track(100_000)
  track_by_steps(100_000)
  0
}
