// A track, and a textbook Kalman filter for it in plain floats, which shares no code with the
// package. It keeps covariances, so it stands in for no prior with a wide one.

import gaussian { Belief, Update }

const wide_prior = 1e9

// A weighted sum of the variables is near `value`.
pub data Reading { weights: List<F64>, value: F64, variance: F64 }

// In each round, variable i becomes the sum with the weights moves[i], plus noise of its own with
// the variance noise[i], which may be 0. Then come the readings.
pub data Track { moves: List<List<F64>>, noise: List<F64>, readings: List<Reading> }

pub type Filter { means: List<F64>, covariances: List<List<F64>> }

pub fn Filter.new(size: Int, prior: F64 = wide_prior) -> Filter {
  covariances = List.filled_by(size, i => List.filled_by(size, j => F64(Int(i == j)) * prior))
  Filter { means: List.filled(size, 0.0), covariances }
}

pub fn Filter.mean(self, weights: [F64]) -> F64 { dot(weights, @means) }

pub fn Filter.variance(self, weights: [F64]) -> F64 { dot(weights, @covariances_with(weights)) }

fn Filter.covariances_with(self, weights: [F64]) -> List<F64> {
  @covariances.map(row => dot(row, weights))
}

pub fn Filter.next_round(edit self, track: Track) {
  moved = track.moves.map(weights => @covariances_with(weights))
  @means = track.moves.map(weights => @mean(weights))
  @covariances = List.filled_by(moved.size, i => List.filled_by(moved.size, j => {
    dot(moved[max(i, j)], track.moves[min(i, j)]) + F64(Int(i == j)) * track.noise[i]
  }))

  for reading in track.readings {
    links = @covariances_with(reading.weights)
    spread = @variance(reading.weights) + reading.variance
    surprise = reading.value - @mean(reading.weights)
    for i, link in links {
      @means[i] += link * surprise / spread
      for j, other in links { @covariances[i][j] -= link * other / spread }
    }
  }
}

fn dot(a: [F64], b: [F64]) -> F64 {
  var total = 0.0
  for i, x in a { total += x * b[i] }
  total
}

// The package's belief about a track. It moves by steps, or else by relations to new names.
pub type Tracker { pub readonly belief: Belief, names: List<Text>, is_by_steps: Bool }

pub fn Tracker.new(size: Int, is_by_steps: Bool, prior: F64? = none) -> Tracker {
  names = List.filled_by(size, i => "x{i}")
  var belief = Belief.flat(names)
  if prior is some(variance) {
    for name in names { belief = belief.multiply(Belief.normal(name, 0.0, variance)) }
  }

  Tracker { belief, names, is_by_steps }
}

pub fn Tracker.terms(self, weights: [F64]) -> List<(Text, F64)> {
  List.filled_by(weights.size, i => (@names[i], weights[i]))
}

pub fn Tracker.next_round(edit self, track: Track) {
  if @is_by_steps { @step(track) } else { @relate(track) }
  for reading in track.readings {
    @belief = @belief.with_relation(@terms(reading.weights), reading.value, reading.variance)
  }
}

fn Tracker.step(edit self, track: Track) {
  var noise = Belief.flat([]), updates = List<Update>()
  for i, name in @names {
    var terms = @terms(track.moves[i])
    if track.noise[i] > 0.0 {
      noise = noise.multiply(Belief.normal("noise {i}", 0.0, track.noise[i]))
      terms.push(("noise {i}", 1.0))
    }

    updates.push(Update { name, terms })
  }

  @belief = @belief.step(updates, noise)
}

// A relation needs noise, so a variable that has none has to be one that doesn't move.
fn Tracker.relate(edit self, track: Track) {
  var names = copy @names
  for i, edit name in names {
    if track.noise[i] == 0.0 { continue }
    name = if name.ends_with("'") { "x{i}" } else { "x{i}'" }
    @belief = @belief.with_relation(@terms(track.moves[i]) + [(name, -1.0)], 0.0, track.noise[i])
  }

  @belief = @belief.marginal(names)
  @names = names
}
