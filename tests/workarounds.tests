// The ways around the limits that README.md and LIMITS.md warn of.

import gaussian { Belief, Update }
import ./helpers { gap, gives, has_moments, no_noise }

// Each of these variables is near 0, with a variance of 100.
fn modest_prior(names: [Text]) -> Belief {
  var prior = Belief.flat([])
  for name in names { prior = prior.multiply(Belief.normal(name, 0.0, 100.0)) }
  prior
}

fn parabola_at(t: F64) -> List<(Text, F64)> { [("a", 1.0), ("b", t), ("c", t * t)] }

test "a curve that's fitted to times from a nearby origin keeps its peak" {
  var fit = Belief.flat([])
  for i in 0..=10 {
    fit = fit.with_relation(parabola_at(100.0 * F64(i)), F64(10 * i * (10 - i)), 0.01)
  }

  expect gives(fit, parabola_at(500.0), 250.0, 0.00207459)
}

test "whole weights give a gap in a league that mixes team sizes" {
  league = Belief.relation(gap("d", "b"), 5.0, 1.0)
    .with_relation(gap("a", "d"), 1.0, 1.0)
    .with_relation([("c", 3.0), ("a", -1.0), ("b", -1.0), ("d", -1.0)], 21.0, 9.0)
  expect league.summary().undetermined() == ["a", "b", "c", "d"]
  expect gives(league, gap("c", "b"), 10.6667, 1.55556)
  expect gives(league.marginal(["b", "c"]), gap("c", "b"), 10.6667, 1.55556)
}

test "a lag with a little noise keeps its answers at every round" {
  lag = Update { name: "b", terms: [("a", 0.9), ("b", 0.1), ("w", 1.0)] }
  (noise, reading) = (Belief.normal("w", 0.0, 1e-12), Belief.normal("b", 7.0, 1.0))
  var belief = modest_prior(["a", "b"])
  for round in 1..=600 {
    belief = belief.step([lag], noise).multiply(reading)
    expect belief.summary().mean("a") is not none
    if round == 152 { expect has_moments(belief, "a", 7.00186, 0.00660981) }
  }

  expect has_moments(belief, "a", 7.00047, 0.00166864)
}

test "a rod of 21 cells can be stepped if each has a prior" {
  cells = List.filled_by(21, i => "cell {i}")
  var noise = no_noise(), updates = List<Update>()
  for i, name in cells {
    neighbors = [i - 1, i + 1].filter(j => 0 <= j < cells.size).map(j => (cells[j], 0.1))
    updates.push(Update { name, terms: neighbors + [(name, 0.8), ("noise {i}", 1.0)] })
    noise = noise.multiply(Belief.normal("noise {i}", 0.0, 0.01))
  }

  readings = Belief.normal(cells[0], 7.0, 1.0).multiply(Belief.normal(cells[20], 7.0, 1.0))
  var rod = modest_prior(cells)
  for _ in 0..40 { rod = rod.step(updates, noise).multiply(readings) }
  expect has_moments(rod, cells[0], 5.89697, 0.0765361)
  expect has_moments(rod, cells[10], 4.36867, 9.80045)
}

test "a game that's faded by the same calls as its league can be taken out" {
  var game = Belief.relation(gap("z", "a"), 3.0, 1.0)
  var league = game.with_relation(gap("a", "b"), 1.0, 1.0)
  for _ in 0..3 { (game, league) = (game.power(0.9), league.power(0.9)) }

  rest = league.divide(game)
  expect not rest.is_improper() and rest.summary().mean_of(gap("z", "a")) is none
  expect gives(rest, gap("a", "b"), 1.0, 1.37174)
}

test "a fit that fades keeps its answers if its prior is topped up" {
  prior = modest_prior(["a", "b"])
  var fit = prior
    .with_relation([("a", 1.0), ("b", 10.0)], 3.0, 1.0)
    .with_relation([("a", 1.0), ("b", 30.0)], 7.0, 1.0)
  sum: List<(Text, F64)> = [("a", 1.0), ("b", 20.5)]
  for _ in 0..10_000 {
    fit = fit.power(0.9).multiply(prior.power(0.1)).with_relation(sum, 5.0, 1.0)
  }

  expect gives(fit, sum, 4.99999, 0.0999998) and has_moments(fit, "b", 0.243323, 0.237626)
}

// Returns a league with no level, and a z of 3 (1). A faint link to c keeps the last relation from
// saying anything about z. The games among four are multiplied by `scale`, so 3 leaves no rounding.
fn linked_beside_gap(scale: F64) -> Belief {
  (third, variance) = (scale / 3.0, scale * scale)
  Belief.relation(gap("a", "b"), 1.0, 1.0)
    .with_relation(gap("c", "d"), 0.0, 1.0)
    .with_relation([("a", third), ("c", third), ("d", third), ("b", -scale)], 2.0 * scale, variance)
    .with_relation(
      [("a", third), ("b", third), ("d", third), ("c", -scale)],
      -2.0 * scale,
      variance,
    )
    .multiply(Belief.normal("z", 3.0, 1.0))
    .with_relation([("z", 1.0), ("a", 1.0), ("b", -1.0), ("c", 1e-14)], 9.0, 1.0)
}

test "with whole weights, a faint link beside a gap withholds what rests on it" {
  summary = linked_beside_gap(3.0).summary()
  expect summary.mean("z") is none and summary.variance("z") is none
}

test "with weights of 1/3 and a prior, a faint link beside a gap is harmless" {
  belief = linked_beside_gap(1.0).multiply(modest_prior(["a", "b", "c", "d"]))
  expect has_moments(belief, "z", 4.81169, 0.647892)
}

// This answer is wrong. It's here so that README.md's warning is changed if the limit ever moves.
test "with weights of 1/3 and no prior, a faint link beside a gap is ignored, as README.md warns" {
  expect has_moments(linked_beside_gap(1.0), "z", 4.81081, 0.648649)
}
