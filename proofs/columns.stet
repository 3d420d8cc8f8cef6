// What one lane of a weighted sum of rows holds, and why that evaluates a polynomial.
import ../model { term, times, two_to, value_at }
import ./laws

pub spec fn raised(x: u8, exponent: Int) -> u8 {
  if exponent <= 0 { 1 } else { times(raised(x, exponent - 1), x) }
}

pub proof fn exponents_multiply(m: Int, n: Int) {
  require m >= 0, n >= 0
  decreases n
  claim raised(two_to(m), n) == two_to(m * n)

  if n > 0 {
    exponents_multiply(m, n - 1)
    laws.exponents_add(m * (n - 1), m)
  }
}

// Adds up one lane of the first `count` rows, each multiplied by its own factor.
pub spec fn column_sum(rows: [[u8; 32]], factors: [u8], lane: Int, count: Int) -> u8 {
  require 0 <= lane < 32

  if count <= 0 { return 0 }
  before = column_sum(rows, factors, lane, count - 1)
  if count > rows.size {
    before
  } else {
    before ^ times(rows[count - 1][lane], term(factors, count - 1))
  }
}

// The lane has the powers of x, down to the 0th.
pub spec fn has_powers(rows: [[u8; 32]], lane: Int, x: u8) -> Bool {
  require 0 <= lane < 32

  every at in 0..rows.size { rows[at][lane] == raised(x, rows.size - 1 - at) }
}

pub proof fn sum_is_value(rows: [[u8; 32]], factors: [u8], lane: Int, count: Int, x: u8) {
  require 0 <= lane < 32, has_powers(rows, lane, x), 0 <= count <= rows.size
  decreases count
  claim column_sum(rows, factors, lane, count)
    == times(value_at(factors, count, x), raised(x, rows.size - count))

  if count > 0 {
    sum_is_value(rows, factors, lane, count - 1, x)
    horner_step(value_at(factors, count - 1, x), term(factors, count - 1), x, rows.size - count)
  }
}

pub proof fn horner_step(value: u8, next: u8, x: u8, left: Int) {
  require left >= 0
  claim times(times(value, x) ^ next, raised(x, left))
    == times(value, raised(x, left + 1)) ^ times(raised(x, left), next)

  power = raised(x, left)
  laws.distributes(times(value, x), next, power)
  laws.associates(value, power, x)
  laws.commutes(next, power)
}

pub spec fn odd_terms(terms: [u8]) -> [u8] {
  opaque

  claim result.size == terms.size
  claim every at in 0..terms.size {
    result[at] == if at % 2 == 1 { terms[at] } else { 0 }
  }

  range_list(0, terms.size).map(at => if at % 2 == 1 { term(terms, at) } else { 0 })
}

// The part of `column_sum` that comes from every other row, from `first` on.
pub spec fn alternate_sum(
  rows: [[u8; 32]],
  factors: [u8],
  lane: Int,
  count: Int,
  first: Int,
) -> u8 {
  require 0 <= lane < 32

  if count <= 0 { return 0 }
  before = alternate_sum(rows, factors, lane, count - 1, first)
  if count > rows.size or (count - 1) % 2 != first { return before }
  before ^ times(rows[count - 1][lane], term(factors, count - 1))
}

pub proof fn alternates_add_up(rows: [[u8; 32]], factors: [u8], count: Int) {
  decreases count
  claim every lane in 0..32 {
    alternate_sum(rows, factors, lane, count, 1)
      == column_sum(rows, odd_terms(factors), lane, count)
  }

  claim every lane in 0..32 {
    alternate_sum(rows, factors, lane, count, 1) ^ alternate_sum(rows, factors, lane, count, 0)
      == column_sum(rows, factors, lane, count)
  }

  if count > 0 { alternates_add_up(rows, factors, count - 1) }
}

pub proof fn alternate_step(rows: [[u8; 32]], factors: [u8], at: Int, first: Int) {
  require 0 <= at < rows.size, rows.size == factors.size, at % 2 == first
  claim every lane in 0..32 {
    alternate_sum(rows, factors, lane, at + 1, first)
        == alternate_sum(rows, factors, lane, at, first) ^ times(rows[at][lane], factors[at])
      and alternate_sum(rows, factors, lane, at + 2, first)
        == alternate_sum(rows, factors, lane, at + 1, first)
  }
}
