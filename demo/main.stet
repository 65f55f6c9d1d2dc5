// Rates three teams from the margins of their games, and then tracks a cart along a rail.

import gaussian { Belief, Summary, Update }

// Says what's known of a weighted sum, as a mean and a standard deviation.
fn describe(summary: Summary, terms: [(Text, F64)]) -> Text {
  mean = summary.mean_of(terms) else return "undetermined"
  variance = summary.variance_of(terms) else return "undetermined"
  "{mean.to_fixed(2)} ± {variance.sqrt().to_fixed(2)}"
}

// A margin is the gap between two ratings, give or take 3 points.
fn game(winner: Str, loser: Str, margin: F64) -> Belief {
  Belief.relation([(winner, 1.0), (loser, -1.0)], margin, 9.0)
}

fn print_ratings(title: Str, league: Belief) {
  if league.is_improper() {
    Console.print("{title}: improper")
    return
  }

  summary = league.summary()
  owls = describe(summary, [("owls", 1.0)])
  lead = describe(summary, [("owls", 1.0), ("hares", -1.0)])
  Console.print("{title}: owls {owls}, and their lead over the hares is {lead}")
}

fn rate_teams() {
  upset = game("hares", "owls", 1.0)
  season = game("owls", "foxes", 4.0).multiply(game("foxes", "hares", 2.0)).multiply(upset)
  print_ratings("Games alone", season)

  anchored = season.multiply(Belief.normal("foxes", 100.0, 1.0))
  print_ratings("With the foxes near 100", anchored)
  print_ratings("With the upset struck out", anchored.divide(upset))
  print_ratings("With it struck out twice", anchored.divide(upset).divide(upset))
}

// The cart starts with no prior at all, so its speed is unknown until the second reading.
fn track_cart() {
  tick: List<Update> = [
    Update { name: "x", terms: [("x", 1.0), ("v", 1.0), ("slip", 1.0)] },
    Update { name: "v", terms: [("v", 1.0), ("push", 1.0)] },
  ]

  noise = Belief.normal("slip", 0.0, 0.001).multiply(Belief.normal("push", 0.0, 0.01))
  speed: List<(Text, F64)> = [("v", 1.0)]
  var belief = Belief.flat(["x", "v"])
  for reading in [0.9, 3.1, 5.0, 7.2] {
    belief = belief.step(tick, noise).multiply(Belief.normal("x", reading, 0.04))
    Console.print("After reading {reading}, the speed is {describe(belief.summary(), speed)}")
  }

  at_the_gate = belief.observe([("x", 7.0)]).summary()
  Console.print("If it's at exactly 7, the speed is {describe(at_the_gate, speed)}")
}

fn main() {
  rate_teams()
  track_cart()
}
