// The terms of a weighted sum of variables, which are numbered from 0.

import ./number { Number }

// A variable, and what it's multiplied by.
pub data Term { at: Size, weight: Number }

// Whether these are all among the first `size` variables.
pub spec fn are_within(terms: [Term], size: Int) -> Bool {
  every term in terms { term.at < size }
}

pub spec fn are_rising(terms: [Term]) -> Bool {
  every i in 0..terms.size {
    every j in 0..i { terms[j].at < terms[i].at }
  }
}

pub spec fn have_same_variables(a: [Term], b: [Term]) -> Bool {
  a.size == b.size and every i, term in a { term.at == b[i].at }
}

pub fn each_times(terms: [Term], factor: Number) -> List<Term> {
  claim have_same_variables(result, terms)

  terms.map(term => Term { at: term.at, weight: term.weight.times_with_bulk(factor) })
}
