// Long runs that pool a belief with copies of itself, whose rounding errors are all the same.

import gaussian { Belief }
import random
import ./helpers { after_removing, gains, gap, gives, has_moments, is_right_or_withheld, pair }

test "squaring a belief doesn't bring a withheld variable back wrong" {
  var belief = after_removing(Belief.normal("x", 3.0, 7.0), Belief.normal("x", 1.0, 3e-31))
  exponent = each(1.0, 0.5)
  belief = belief.power(exponent)
  for _ in 0..40 { belief = belief.multiply(belief) }
  expect is_right_or_withheld(belief, [("x", 1.0)], 3.0, 6.36646e-12 / exponent)
}

test "two stations keep their answers as they merge beliefs and divide out what they shared" {
  var belief = pair()
  reading = Belief.normal("x", 3.0, 1.0)
  for round in 1..=1000 {
    belief = belief.multiply(reading).multiply(belief.multiply(reading)).divide(belief)
    if round == 29 {
      expect has_moments(belief, "x", 2.99142, 0.0171674)
      expect has_moments(belief, "y", 2.49785, 1.75107)
    }
  }

  expect has_moments(belief, "x", 2.99975, 0.000499938)
}

test "a message that's damped toward a target settles on it" {
  var message = Belief.normal("x", 0.0, 1.0)
  for _ in 0..200 {
    message = message.multiply(pair().divide(message).power(0.5))
  }

  expect has_moments(message, "x", 1.0, 4.0) and has_moments(message, "y", 2.0, 2.0)
}

table Merge {
  square
  square_and_divide
  square_and_root
  roots_multiplied
  multiply_and_divide_start
  damp_toward_start
}

// Returns the belief after many rounds of a merge, and how many times its evidence then counts.
fn merged(start: Belief, merge: Merge, rounds: Int) -> (Belief, F64) {
  var belief = start
  for _ in 0..rounds {
    belief = match merge {
      :square => belief.multiply(belief)
      :square_and_divide => belief.multiply(belief).divide(belief)
      :square_and_root => belief.multiply(belief).power(0.5)
      :roots_multiplied => belief.power(0.5).multiply(belief.power(0.5))
      :multiply_and_divide_start => belief.multiply(start).divide(start)
      :damp_toward_start => belief.multiply(start.divide(belief).power(0.5))
    }
  }

  (belief, if merge == :square { 1.0.ldexp(rounds) } else { 1.0 })
}

// Each of these says that x is 1, with a variance of 4.
table Start {
  joint
  forgotten
  stepped
}

fn Start.belief(self) -> Belief {
  earlier = Belief.normal("x", 1.0, 3.7)
  match self {
    :joint => pair()
    :forgotten => Belief.normal("w", 1.0, 3.7).with_relation(gap("x", "w"), 0.0, 0.3).forget(["w"])
    :stepped => earlier.step([gains("x", "w")], Belief.normal("w", 0.0, 0.3))
  }
}

test "no merge costs a good belief its answers" {
  (belief, count) = merged(each(Start.all).belief(), each(Merge.all), each(40, 300))
  expect has_moments(belief, "x", 1.0, 4.0 / count)
}

table Damage {
  worn
  swamped
  linked_faintly
}

// Returns a belief that says just what `pair` does, but has lost about this many digits.
fn Damage.done(self, places: Int) -> Belief {
  (huge, tiny) = (F64.from_decimal(7, places), F64.from_decimal(3, -places))
  match self {
    :worn => after_removing(pair(), Belief.relation(gap("x", "y"), 1.0, tiny))
    :swamped => after_removing(pair(), Belief.normal("x", huge, 0.7))
    :linked_faintly => {
      unknowns = Belief.relation([("x", 1.0), ("u", tiny)], 9.0, 0.3)
        .with_relation([("x", 1.0), ("u", 1.0), ("w", -1.0)], 0.0, 0.7)
      pair().multiply(unknowns).forget(["u", "w"])
    }
  }
}

test "no merge makes a damaged belief wrong, or improper" {
  start = each(Damage.all).done(10 + 3 * each(0..22)) catch :lost_to_rounding { return }
  (belief, count) = merged(start, each(Merge.all), each(20, 100, 300))
  expect is_right_or_withheld(belief, [("x", 1.0)], 1.0, 4.0 / count)
}

test "squaring a belief whose precision has underflowed gives no wrong number" {
  power = F64.from_decimal(3, -each(0..50))
  (belief, count) = merged(pair().power(1e-280).power(power), :square, 300)
  expect is_right_or_withheld(belief, [("x", 1.0)], 1.0, 4.0 / (count * 1e-280 * power))
}

// The first player of each game meets the other three.
test "merging doesn't cost a league with weights of 1/3 its gaps" {
  var rng = random.new(each(0..100)), names: List<Text> = ["a", "b", "c", "d"]
  var league = Belief.relation(gap("a", "b"), 1.0, 1.0)
  for _ in 0..rng.between(2, 5) {
    rng.shuffle(edit names)
    terms = names[1..].map(name => (name, 1.0 / 3.0)) + [(names[0], -1.0)]
    league = league.with_relation(terms, F64(rng.between(1, 9)), 1.0)
  }

  (belief, _) = merged(league, :square_and_divide, each(40, 1000))
  for sum in [gap("a", "b"), gap("c", "d")] {
    mean = league.summary().mean_of(sum) else continue
    expect league.summary().variance_of(sum) is some(variance)
      and gives(belief, sum, mean, variance)
  }
}
