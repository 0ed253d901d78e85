// Lemmas about the sums of columns.

pub proof fn three_sums_add_up(a: [Int], b: [Int], c: [Int], all: [Int]) {
  require a.size == all.size, b.size == all.size, c.size == all.size
  require every at in 0..all.size { a[at] + b[at] + c[at] == all[at] }
  claim a.sum() + b.sum() + c.sum() == all.sum()
  decreases all.size

  if all.size > 0 { three_sums_add_up(a[1..], b[1..], c[1..], all[1..]) }
}

pub proof fn two_sums_add_up(a: [Int], b: [Int], all: [Int]) {
  require a.size == all.size, b.size == all.size
  require every at in 0..all.size { a[at] + b[at] == all[at] }
  claim a.sum() + b.sum() == all.sum()
  decreases all.size

  if all.size > 0 { two_sums_add_up(a[1..], b[1..], all[1..]) }
}

pub proof fn smaller_terms(small: [Int], large: [Int]) {
  require small.size == large.size, every at in 0..small.size { small[at] <= large[at] }
  claim small.sum() <= large.sum()
  claim every at in 0..small.size { large[at] - small[at] <= large.sum() - small.sum() }
  decreases small.size

  if small.size > 0 {
    smaller_terms(small[..small.size - 1], large[..large.size - 1])
  }
}

pub proof fn one_term(terms: [Int], only: Int) {
  require 0 <= only < terms.size, every at, term in terms { at == only or term == 0 }
  claim terms.sum() == terms[only]
}

pub proof fn scaled_terms(units: [Int], cents: [Int], low: Int, high: Int) {
  require units.size == cents.size
  require every at in 0..units.size { low * units[at] <= cents[at] <= high * units[at] }
  claim low * units.sum() <= cents.sum() <= high * units.sum()
  decreases units.size

  if units.size > 0 { scaled_terms(units[1..], cents[1..], low, high) }
}
