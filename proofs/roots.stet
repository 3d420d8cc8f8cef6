// A polynomial has no more roots than its degree, and if it has that many, none is repeated.
import ../model { term, times, value_at }
import ./columns { odd_terms }
import ./distance { point }
import ./laws

// How many of a block's positions before `end` are roots of the first `count` terms.
pub spec fn root_count(terms: [u8], count: Int, size: Int, end: Int) -> Int {
  claim result >= 0

  if end <= 0 { return 0 }
  root_count(terms, count, size, end - 1) + Int(value_at(terms, count, point(size, end - 1)) == 0)
}

// The polynomial divided by a factor that's zero at x. It takes one term fewer.
pub spec fn quotient(terms: [u8], x: u8) -> [u8] {
  opaque

  claim result.size == 256
  claim every at in 0..256 { result[at] == value_at(terms, at + 1, x) }

  range_list(0, 256).map(at => value_at(terms, at + 1, x))
}

pub proof fn divides(terms: [u8], degree: Int, x: u8, y: u8) {
  require 0 <= degree <= 256
  decreases degree
  claim times(value_at(quotient(terms, x), degree, y), x ^ y)
    == value_at(terms, degree + 1, x) ^ value_at(terms, degree + 1, y)

  if degree > 0 {
    divides(terms, degree - 1, x, y)
    division_step(
      value_at(quotient(terms, x), degree - 1, y),
      value_at(terms, degree, x),
      value_at(terms, degree, y),
      x,
      y,
      term(terms, degree),
    )
    prove value_at(quotient(terms, x), degree, y)
      == times(value_at(quotient(terms, x), degree - 1, y), y) ^ value_at(terms, degree, x)
  }
}

proof fn division_step(so_far: u8, at_x: u8, at_y: u8, x: u8, y: u8, next: u8) {
  require times(so_far, x ^ y) == at_x ^ at_y
  claim times(times(so_far, y) ^ at_x, x ^ y) == (times(at_x, x) ^ next) ^ (times(at_y, y) ^ next)

  prove times(times(so_far, y), x ^ y) == times(at_x, y) ^ times(at_y, y) by {
    laws.swaps(so_far, y, x ^ y)
    laws.distributes(at_x, at_y, y)
  }

  prove times(at_x, x ^ y) == times(at_x, x) ^ times(at_x, y) by { laws.distributes(x, y, at_x) }

  laws.distributes(times(so_far, y), at_x, x ^ y)
}

proof fn quotient_keeps_roots(terms: [u8], degree: Int, size: Int, root: Int, end: Int) {
  require 0 <= degree <= 256, 0 <= root < size, end <= size <= 255
  require value_at(terms, degree + 1, point(size, root)) == 0
  decreases end
  claim root_count(quotient(terms, point(size, root)), degree, size, end)
    == root_count(terms, degree + 1, size, end) - Int(
      root < end and value_at(quotient(terms, point(size, root)), degree, point(size, root)) != 0
    )

  if end > 0 {
    quotient_keeps_roots(terms, degree, size, root, end - 1)
    divides(terms, degree, point(size, root), point(size, end - 1))
    distance.points_differ(size, root, end - 1)
  }
}

spec fn last_root(terms: [u8], count: Int, size: Int, end: Int) -> Int {
  claim if root_count(terms, count, size, end) > 0 {
    0 <= result < end and value_at(terms, count, point(size, result)) == 0
  }

  if end <= 0 or value_at(terms, count, point(size, end - 1)) == 0 { return end - 1 }
  last_root(terms, count, size, end - 1)
}

// Only zero has as many roots as terms.
pub proof fn too_many_roots(terms: [u8], count: Int, size: Int) {
  require count <= 256, size <= 255, root_count(terms, count, size, size) >= count
  decreases count
  claim every at in 0..count { term(terms, at) == 0 }

  if count > 0 {
    root = last_root(terms, count, size, size)
    x = point(size, root)
    quotient_keeps_roots(terms, count - 1, size, root, size)
    too_many_roots(quotient(terms, x), count - 1, size)

    prove every at in 0..count { term(terms, at) == 0 } by {
      prove value_at(terms, at, x) == 0 and value_at(terms, at + 1, x) == 0
    }
  }
}

// The polynomial's derivative at x.
pub spec fn slope(terms: [u8], degree: Int, x: u8) -> u8 { value_at(quotient(terms, x), degree, x) }

pub proof fn root_is_simple(terms: [u8], degree: Int, size: Int, root: Int) {
  require 0 <= degree <= 255, 0 <= root < size <= 255, term(terms, 0) == 1
  require root_count(terms, degree + 1, size, size) >= degree
  require value_at(terms, degree + 1, point(size, root)) == 0
  claim slope(terms, degree, point(size, root)) != 0

  x = point(size, root)
  prove value_at(terms, 1, x) == 1 and term(quotient(terms, x), 0) == 1
  quotient_keeps_roots(terms, degree, size, root, size)
  if slope(terms, degree, x) == 0 { too_many_roots(quotient(terms, x), degree, size) }
}

// At a root, the odd terms are x times the slope.
pub proof fn slope_is_odd_terms(terms: [u8], degree: Int, x: u8) {
  require 0 <= degree < terms.size <= 256
  decreases degree
  claim times(slope(terms, degree, x), x)
    == value_at(odd_terms(terms), degree + 1, x)
      ^ if degree % 2 == 1 { value_at(terms, degree + 1, x) } else { 0 }

  if degree > 0 {
    slope_is_odd_terms(terms, degree - 1, x)
    prove slope(terms, degree, x)
      == times(slope(terms, degree - 1, x), x) ^ value_at(terms, degree, x)
    laws.distributes(value_at(odd_terms(terms), degree, x), value_at(terms, degree, x), x)
    prove value_at(terms, degree + 1, x) == times(value_at(terms, degree, x), x) ^ terms[degree]
    odd = times(value_at(odd_terms(terms), degree, x), x)
    if degree % 2 == 1 {
      prove value_at(odd_terms(terms), degree + 1, x) == odd ^ terms[degree]
      prove slope(terms, degree, x)
        == value_at(odd_terms(terms), degree, x) ^ value_at(terms, degree, x)
      prove times(slope(terms, degree, x), x) == odd ^ times(value_at(terms, degree, x), x)
      prove times(slope(terms, degree, x), x)
        == value_at(odd_terms(terms), degree + 1, x) ^ value_at(terms, degree + 1, x)
    } else {
      prove slope(terms, degree, x) == value_at(odd_terms(terms), degree, x)
    }
  }
}
