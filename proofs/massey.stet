// The Berlekamp-Massey algorithm finds a locator that accounts for every syndrome, and it only
// grows that locator when every valid block has as many errors.
import ../model { Received, syndrome, term, times, two_to }
import ./distance { difference, errors_before, weight }
import ./laws
import ./locators { Parts }
import ./polynomials
import ./products { weighted }

// Whichever block was sent, at least `count` errors befell it.
pub spec fn has_errors(received: Received, count: Int) -> Bool {
  every block: List<u8> {
    if received.could_be(block) { received.error_count(block) >= count }
  }
}

// The locator accounts for the first `end` syndromes.
pub spec fn accounts_for(locator: Parts, received: Received, end: Int) -> Bool {
  locator.fits(received) and every n in locator.degree..end { term(locator.product, n) == 0 }
}

// It accounts for all of them, and has no more than a root for each blank and each error.
pub spec fn is_shortest(locator: Parts, received: Received) -> Bool {
  accounts_for(locator, received, received.check_size)
    and locator.degree <= received.check_size
    and has_errors(received, locator.degree - received.blank_count())
}

// The damage to `block`, less whatever is at the locator's roots.
pub spec fn unlocated(received: Received, block: [u8], locator: Parts) -> [u8] {
  weighted(difference(received.bytes, block), locator.terms, locator.degree + 1)
}

proof fn only_errors_are_left(received: Received, block: [u8], locator: Parts, end: Int) {
  require locator.fits(received), 0 <= end <= received.bytes.size
  decreases end
  claim weight(unlocated(received, block, locator), end) <= errors_before(received, block, end)

  if end > 0 { only_errors_are_left(received, block, locator, end - 1) }
}

proof fn product_is_unlocated(received: Received, block: [u8], locator: Parts, n: Int) {
  require locator.fits(received),
    received.could_be(block),
    locator.degree <= n < received.check_size
  claim term(locator.product, n)
    == syndrome(unlocated(received, block, locator), n - locator.degree)

  products.blocks_add(received.bytes, block, locator.terms, n)
  products.zero_if_valid(block, locator.terms, received.check_size)
  products.tail_is_syndromes(difference(received.bytes, block), locator.terms, locator.degree, n, 0)
}

// A locator that has accounted for a further syndrome for each error has found them all.
pub proof fn finds_all(received: Received, block: [u8], locator: Parts, end: Int) {
  require accounts_for(locator, received, end), received.could_be(block), end <= received.check_size
  require received.error_count(block) <= end - locator.degree
  claim every at in 0..block.size {
    if received.is_error(block, at) { locator.has_root(block.size, at) }
  }

  claim if end < received.check_size { term(locator.product, end) == 0 }

  left = unlocated(received, block, locator)
  only_errors_are_left(received, block, locator, block.size)
  prove every n in 0..end - locator.degree { syndrome(left, n) == 0 } by {
    product_is_unlocated(received, block, locator, n + locator.degree)
  }

  distance.light_is_zero(left, end - locator.degree)

  if end < received.check_size {
    product_is_unlocated(received, block, locator, end)
    polynomials.zero_value(left, left.size, two_to(end - locator.degree))
  }
}

pub proof fn discrepancy_shows_errors(received: Received, locator: Parts, at: Int) {
  require accounts_for(locator, received, at),
    at < received.check_size,
    term(locator.product, at) != 0
  claim every block: List<u8> {
    if received.could_be(block) { received.error_count(block) >= at + 1 - locator.degree }
  } by {
    if received.error_count(block) <= at - locator.degree {
      finds_all(received, block, locator, at)
    }
  }
}

// The algorithm's variables, as `Locator.add_errors` names them.
pub spec data State { locator: Parts, earlier: Parts, earlier_discrepancy: u8, grew_at: Int }

pub spec fn State.has_reached(self, received: Received, at: Int) -> Bool {
  blanks = received.blank_count()
  accounts_for(@locator, received, at)
    and accounts_for(@earlier, received, @grew_at)
    and blanks <= @earlier.degree <= @locator.degree <= at
    and @grew_at < at
    and @earlier.degree == @grew_at + 1 + blanks - @locator.degree
    and (@locator.degree == blanks or term(@earlier.product, @grew_at) == @earlier_discrepancy)
    and has_errors(received, @locator.degree - blanks)
}

pub proof fn cancels(received: Received, before: State, after: Parts, factor: u8, at: Int) {
  require before.has_reached(received, at), at < received.check_size
  require times(factor, before.earlier_discrepancy) == term(before.locator.product, at)
  require after.degree
    == max(before.locator.degree, at + 1 + received.blank_count() - before.locator.degree)
  require after.combines(
    before.locator,
    before.earlier,
    factor,
    at - before.grew_at,
    received.check_size,
  )
  claim accounts_for(after, received, at + 1)

  shift = at - before.grew_at
  locators.sum_fits(received, after, before.locator, before.earlier, factor, shift)
  laws.commutes(factor, before.earlier_discrepancy)
  prove every n in after.degree..at + 1 { term(after.product, n) == 0 } by {
    prove term(after.product, n)
      == term(before.locator.product, n) ^ times(term(before.earlier.product, n - shift), factor)
  }
}
