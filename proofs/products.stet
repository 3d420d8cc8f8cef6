// A locator times a block's syndromes. Each term of that product is a syndrome of the block with
// every byte weighted by the locator's value at its position, so damage at a root drops out.
import ../model { is_valid, syndrome, term, times, two_to, value_at }
import ./distance { difference, point }
import ./laws
import ./polynomials

pub spec fn weighted(block: [u8], terms: [u8], count: Int) -> [u8] {
  opaque

  claim result.size == block.size
  claim every at in 0..block.size {
    result[at] == times(block[at], value_at(terms, count, point(block.size, at)))
  }

  range_list(0, block.size)
    .map(at => times(term(block, at), value_at(terms, count, point(block.size, at))))
}

// The product's term of degree `n`.
pub spec fn product_at(block: [u8], terms: [u8], n: Int) -> u8 {
  syndrome(weighted(block, terms, n + 1), 0)
}

pub spec fn ends_at(terms: [u8], degree: Int) -> Bool {
  degree >= 0 and every at in degree + 1..terms.size { terms[at] == 0 }
}

proof fn takes_a_term(block: [u8], terms: [u8], count: Int, n: Int) {
  require count >= 0, n >= 0
  claim syndrome(weighted(block, terms, count + 1), n)
    == syndrome(weighted(block, terms, count), n + 1)
      ^ times(syndrome(block, n), term(terms, count))

  after = weighted(block, terms, count + 1)
  before = weighted(block, terms, count)
  prove every at in 0..block.size {
    after[at] == times(before[at], point(block.size, at)) ^ times(block[at], term(terms, count))
  } by {
    laws.distributes(
      times(value_at(terms, count, point(block.size, at)), point(block.size, at)),
      term(terms, count),
      block[at],
    )
    laws.associates(block[at], value_at(terms, count, point(block.size, at)), point(block.size, at))
  }

  distance.syndromes_step(after, before, block, term(terms, count), n)
}

// From the locator's degree on, the product's terms are the syndromes of one weighted block.
pub proof fn tail_is_syndromes(block: [u8], terms: [u8], degree: Int, at: Int, n: Int) {
  require ends_at(terms, degree), at >= degree, n >= 0
  decreases at - degree
  claim syndrome(weighted(block, terms, at + 1), n)
    == syndrome(weighted(block, terms, degree + 1), n + at - degree)

  if at > degree {
    takes_a_term(block, terms, at, n)
    tail_is_syndromes(block, terms, degree, at - 1, n + 1)
  }
}

pub proof fn product_of_one(block: [u8], terms: [u8], n: Int) {
  require term(terms, 0) == 1, ends_at(terms, 0), n >= 0
  claim product_at(block, terms, n) == syndrome(block, n)

  tail_is_syndromes(block, terms, 0, n, 0)
  prove weighted(block, terms, 1) == block
}

// While the earlier syndromes are zero, a term of the product is just the latest one.
proof fn latest_syndrome(block: [u8], terms: [u8], count: Int, n: Int) {
  require term(terms, 0) == 1, count >= 0, n >= 0, is_valid(block, n + count)
  decreases count
  claim syndrome(weighted(block, terms, count + 1), n) == syndrome(block, n + count)

  if count == 0 {
    prove weighted(block, terms, 1) == block
  } else {
    takes_a_term(block, terms, count, n)
    latest_syndrome(block, terms, count - 1, n + 1)
  }
}

pub proof fn zero_if_valid(block: [u8], terms: [u8], count: Int) {
  require term(terms, 0) == 1, count >= 0
  decreases count
  claim is_valid(block, count) == every n in 0..count { product_at(block, terms, n) == 0 }

  if count > 0 {
    zero_if_valid(block, terms, count - 1)
    if is_valid(block, count - 1) { latest_syndrome(block, terms, count - 1, 0) }
  }
}

pub proof fn blocks_add(a: [u8], b: [u8], terms: [u8], n: Int) {
  require a.size == b.size
  claim product_at(difference(a, b), terms, n) == product_at(a, terms, n) ^ product_at(b, terms, n)

  sum = weighted(difference(a, b), terms, n + 1)
  of_a = weighted(a, terms, n + 1)
  of_b = weighted(b, terms, n + 1)
  prove every at in 0..a.size { sum[at] == of_a[at] ^ of_b[at] } by {
    laws.distributes(a[at], b[at], value_at(terms, n + 1, point(a.size, at)))
  }

  polynomials.values_add(sum, of_a, of_b, 1, 0, a.size, two_to(0))
}

pub proof fn locators_add(
  block: [u8],
  sum: [u8],
  a: [u8],
  b: [u8],
  factor: u8,
  shift: Int,
  n: Int,
) {
  require shift >= 0, polynomials.is_sum(sum, a, b, factor, shift, n + 1)
  claim product_at(block, sum, n)
    == product_at(block, a, n) ^ times(product_at(block, b, n - shift), factor)

  of_sum = weighted(block, sum, n + 1)
  of_a = weighted(block, a, n + 1)
  of_b = weighted(block, b, n + 1 - shift)
  prove every at in 0..block.size { of_sum[at] == of_a[at] ^ times(of_b[at], factor) } by {
    x = point(block.size, at)
    polynomials.values_add(sum, a, b, factor, shift, n + 1, x)
    laws.distributes(value_at(a, n + 1, x), times(value_at(b, n + 1 - shift, x), factor), block[at])
    laws.associates(block[at], value_at(b, n + 1 - shift, x), factor)
  }

  polynomials.values_add(of_sum, of_a, of_b, factor, 0, block.size, two_to(0))
}

pub proof fn starts_with_zeros(block: [u8], terms: [u8], n: Int) {
  require n < 0
  claim product_at(block, terms, n) == 0

  polynomials.zero_value(weighted(block, terms, n + 1), block.size, two_to(0))
}

pub proof fn stays_a_root(terms: [u8], degree: Int, count: Int, x: u8) {
  require ends_at(terms, degree), count > degree, value_at(terms, degree + 1, x) == 0
  decreases count
  claim value_at(terms, count, x) == 0

  if count > degree + 1 { stays_a_root(terms, degree, count - 1, x) }
}
