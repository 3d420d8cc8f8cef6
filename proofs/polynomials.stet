// How a polynomial's value follows from those of its parts.
import ../model { term, times, value_at }
import ./laws

// The first `count` terms of `sum` are those of `a`, plus `factor` times those of `b` moved along
// by `shift`.
pub spec fn is_sum(sum: [u8], a: [u8], b: [u8], factor: u8, shift: Int, count: Int) -> Bool {
  every at in 0..count {
    term(sum, at) == term(a, at) ^ times(term(b, at - shift), factor)
  }
}

pub proof fn values_add(sum: [u8], a: [u8], b: [u8], factor: u8, shift: Int, count: Int, x: u8) {
  require shift >= 0, is_sum(sum, a, b, factor, shift, count)
  decreases count
  claim value_at(sum, count, x)
    == value_at(a, count, x) ^ times(value_at(b, count - shift, x), factor)

  if count > 0 {
    values_add(sum, a, b, factor, shift, count - 1, x)
    steps_add(
      value_at(a, count - 1, x),
      term(a, count - 1),
      value_at(b, count - 1 - shift, x),
      term(b, count - 1 - shift),
      factor,
      x,
    )
  }
}

// One step of Horner's rule is linear.
pub proof fn steps_add(a: u8, next_a: u8, b: u8, next_b: u8, factor: u8, x: u8) {
  claim times(a ^ times(b, factor), x) ^ (next_a ^ times(next_b, factor))
    == (times(a, x) ^ next_a) ^ times(times(b, x) ^ next_b, factor)

  laws.distributes(a, times(b, factor), x)
  laws.distributes(times(b, x), next_b, factor)
  laws.swaps(b, factor, x)
}

pub proof fn same_value(a: [u8], b: [u8], count: Int, x: u8) {
  require every at in 0..count { term(a, at) == term(b, at) }
  decreases count
  claim value_at(a, count, x) == value_at(b, count, x)

  if count > 0 { same_value(a, b, count - 1, x) }
}

pub proof fn zero_value(terms: [u8], count: Int, x: u8) {
  require every at in 0..count { term(terms, at) == 0 }
  decreases count
  claim value_at(terms, count, x) == 0

  if count > 0 { zero_value(terms, count - 1, x) }
}

// `product` is `terms` times a factor that's zero at `root`.
pub proof fn root_is_added(product: [u8], terms: [u8], root: u8, size: Int, x: u8) {
  require size >= 0, term(terms, size) == 0, is_sum(product, terms, terms, root, 1, size + 1)
  claim (value_at(product, size + 1, x) == 0) == (x == root or value_at(terms, size, x) == 0)

  values_add(product, terms, terms, root, 1, size + 1, x)
  laws.distributes(x, root, value_at(terms, size, x))
  prove value_at(product, size + 1, x) == times(value_at(terms, size, x), x ^ root)
}
