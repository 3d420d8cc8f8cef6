// A shortest locator has all its roots in the block whenever a valid block is in reach. And
// whenever it has them all, Forney's formula gives a valid block.
import ../model { Received, syndrome, term, times, two_to, value_at }
import ./columns { odd_terms }
import ./distance { blanks_before, difference, errors_before, point }
import ./laws
import ./locators { Parts }
import ./massey { is_shortest }
import ./polynomials
import ./products { product_at, weighted }
import ./roots { quotient, root_count, slope }

pub spec fn found_before(locator: Parts, size: Int, end: Int) -> Int {
  root_count(locator.terms, locator.degree + 1, size, end)
}

// Each position that needs a change is a root.
spec fn locates(locator: Parts, received: Received, block: [u8]) -> Bool {
  every at in 0..received.bytes.size {
    if received.is_error(block, at) { locator.has_root(received.bytes.size, at) }
  }
}

proof fn damage_is_at_roots(received: Received, locator: Parts, block: [u8], end: Int) {
  require locator.fits(received), locates(locator, received, block), 0 <= end <= received.bytes.size
  decreases end
  claim errors_before(received, block, end) + blanks_before(received, end)
    <= found_before(locator, received.bytes.size, end)

  if end > 0 { damage_is_at_roots(received, locator, block, end - 1) }
}

pub proof fn has_all_roots(received: Received, locator: Parts) {
  require is_shortest(locator, received)
  claim received.is_out_of_reach()
    or found_before(locator, received.bytes.size, received.bytes.size) == locator.degree

  size = received.bytes.size
  if found_before(locator, size, size) > locator.degree {
    roots.too_many_roots(locator.terms, locator.degree + 1, size)
  }

  prove every block: List<u8> {
    if received.could_be(block) and received.margin(block) >= 0 {
      found_before(locator, size, size) >= locator.degree
    }
  } by {
    massey.finds_all(received, block, locator, received.check_size)

    // So the roots are at least as many as the errors and the blanks, and those bound the degree.
    damage_is_at_roots(received, locator, block, size)
  }
}

// Forney's formula, at one position.
pub spec fn is_right_flip(locator: Parts, size: Int, at: Int, flips: u8) -> Bool {
  spec x = point(size, at)
  if locator.has_root(size, at) {
    times(flips, slope(locator.terms, locator.degree, x))
      == value_at(locator.product, locator.degree, x)
  } else {
    flips == 0
  }
}

spec fn product_of(block: [u8], terms: [u8]) -> [u8] {
  opaque

  claim result.size == 256
  claim every n in 0..256 { result[n] == product_at(block, terms, n) }

  range_list(0, 256).map(n => product_at(block, terms, n))
}

// What each byte adds to the product's value at y.
spec fn shares(block: [u8], terms: [u8], count: Int, y: u8) -> [u8] {
  opaque

  claim result.size == block.size
  claim every at in 0..block.size {
    result[at] == times(block[at], value_at(quotient(terms, point(block.size, at)), count, y))
  }

  range_list(0, block.size)
    .map(at => times(term(block, at), value_at(quotient(terms, point(block.size, at)), count, y)))
}

proof fn shares_add_up(block: [u8], terms: [u8], count: Int, y: u8) {
  require 0 <= count <= 256
  decreases count
  claim value_at(product_of(block, terms), count, y) == syndrome(shares(block, terms, count, y), 0)

  after = shares(block, terms, count, y)
  if count == 0 {
    polynomials.zero_value(after, block.size, two_to(0))
  } else {
    shares_add_up(block, terms, count - 1, y)
    before = shares(block, terms, count - 1, y)
    added = weighted(block, terms, count)
    prove every at in 0..block.size { after[at] == added[at] ^ times(before[at], y) } by {
      x = point(block.size, at)
      so_far = value_at(quotient(terms, x), count - 1, y)
      prove value_at(quotient(terms, x), count, y) == times(so_far, y) ^ value_at(terms, count, x)
      laws.distributes(times(so_far, y), value_at(terms, count, x), block[at])
      laws.associates(block[at], so_far, y)
    }

    polynomials.values_add(after, added, before, y, 0, block.size, two_to(0))
  }
}

// If all the damage is at roots, then at one root, only its own damage has a share.
proof fn one_share(locator: Parts, flips: [u8], root: Int) {
  require 0 <= locator.degree <= 256,
    0 <= root < flips.size <= 255,
    locator.has_root(flips.size, root)
  require every at in 0..flips.size { flips[at] == 0 or locator.has_root(flips.size, at) }
  claim value_at(product_of(flips, locator.terms), locator.degree, point(flips.size, root))
    == times(flips[root], slope(locator.terms, locator.degree, point(flips.size, root)))

  y = point(flips.size, root)
  parts = shares(flips, locator.terms, locator.degree, y)
  prove every at in 0..flips.size { at == root or parts[at] == 0 } by {
    roots.divides(locator.terms, locator.degree, point(flips.size, at), y)
    distance.points_differ(flips.size, at, root)
  }

  shares_add_up(flips, locator.terms, locator.degree, y)
  distance.lone_value(parts, root, flips.size)
}

// The flips have the same product as the block has. Their low terms agree at too many roots to
// differ, and their high terms are zero.
proof fn products_agree(received: Received, locator: Parts, flips: [u8], n: Int) {
  require is_shortest(locator, received),
    flips.size == received.bytes.size,
    0 <= n < received.check_size
  require found_before(locator, flips.size, flips.size) == locator.degree
  require every at in 0..flips.size { is_right_flip(locator, flips.size, at, flips[at]) }
  claim product_at(flips, locator.terms, n) == term(locator.product, n)

  size = flips.size

  if n < locator.degree {
    own = product_of(flips, locator.terms)
    gap = difference(own, locator.product)
    prove every at in 0..size {
      if locator.has_root(size, at) { value_at(gap, locator.degree, point(size, at)) == 0 }
    } by {
      one_share(locator, flips, at)
      polynomials.values_add(gap, own, locator.product, 1, 0, locator.degree, point(size, at))
    }

    roots.too_many_roots(gap, locator.degree, size)
  } else {
    products.tail_is_syndromes(flips, locator.terms, locator.degree, n, 0)
    polynomials.zero_value(
      weighted(flips, locator.terms, locator.degree + 1),
      size,
      two_to(n - locator.degree),
    )
  }
}

pub proof fn block_is_valid(received: Received, locator: Parts, flips: [u8], block: [u8]) {
  require is_shortest(locator, received), flips.size == received.bytes.size
  require found_before(locator, flips.size, flips.size) == locator.degree
  require every at in 0..flips.size { is_right_flip(locator, flips.size, at, flips[at]) }
  require block == difference(received.bytes, flips)
  claim received.could_be(block)
  claim received.error_count(block) <= locator.degree - received.blank_count()

  prove every n in 0..received.check_size { product_at(block, locator.terms, n) == 0 } by {
    products_agree(received, locator, flips, n)
    products.blocks_add(received.bytes, flips, locator.terms, n)
  }

  products.zero_if_valid(block, locator.terms, received.check_size)

  damage_is_at_roots(received, locator, block, flips.size)
}

// The code evaluates just the locator's own terms, and takes the slope from the odd ones.
pub proof fn reads_position(locator: Parts, size: Int, at: Int, value: u8, odd_value: u8) {
  spec x = point(size, at)
  spec own = locator.terms[..locator.degree + 1]

  require 0 <= locator.degree < locator.terms.size <= 256
  require value == value_at(own, own.size, x), odd_value == value_at(odd_terms(own), own.size, x)

  claim locator.has_root(size, at) == (value == 0)
  claim if value == 0 {
    odd_value == times(slope(locator.terms, locator.degree, x), x)
  }

  polynomials.same_value(own, locator.terms, own.size, x)
  polynomials.same_value(odd_terms(own), odd_terms(locator.terms), own.size, x)
  roots.slope_is_odd_terms(locator.terms, locator.degree, x)
}

pub proof fn no_roots_between(locator: Parts, size: Int, from: Int, to: Int) {
  require 0 <= from <= to, every at in from..to { not locator.has_root(size, at) }
  decreases to
  claim found_before(locator, size, to) == found_before(locator, size, from)

  if to > from { no_roots_between(locator, size, from, to - 1) }
}

pub proof fn weight_is_right(locator: Parts, size: Int, at: Int, weight: u8, numerator: u8) {
  spec x = point(size, at)

  require locator.has_root(size, at), 0 <= locator.degree <= locator.product.size
  require times(weight, times(slope(locator.terms, locator.degree, x), x)) == x
  require numerator == value_at(locator.product[..locator.degree], locator.degree, x)

  claim is_right_flip(locator, size, at, times(numerator, weight))

  polynomials.same_value(locator.product[..locator.degree], locator.product, locator.degree, x)
  laws.associates(weight, slope(locator.terms, locator.degree, x), x)
  laws.cancels(times(weight, slope(locator.terms, locator.degree, x)), 1, x)
}
