// What a locator has to do with a received block, and that the ways of growing one keep it so.
import ../model { Received, syndrome, term, value_at }
import ./distance { point }
import ./polynomials { is_sum }
import ./products { ends_at, product_at }

// The parts of a `damage.Locator`.
pub spec data Parts { degree: Int, terms: [u8], product: [u8] }

pub spec fn Parts.has_root(self, size: Int, at: Int) -> Bool {
  value_at(@terms, @degree + 1, point(size, at)) == 0
}

// It starts with 1, its product is up to date, and every blank is among its roots.
pub spec fn Parts.fits(self, received: Received) -> Bool {
  term(@terms, 0) == 1
    and ends_at(@terms, @degree)
    and (every n in 0..received.check_size {
      term(@product, n) == product_at(received.bytes, @terms, n)
    })
    and every at in 0..received.bytes.size {
      if received.is_blank[at] { @has_root(received.bytes.size, at) }
    }
}

pub proof fn first_fits(received: Received, first: Parts) {
  require first.degree == 0, term(first.terms, 0) == 1, ends_at(first.terms, 0)
  require every is_blank in received.is_blank { not is_blank }
  require every n in 0..received.check_size {
    term(first.product, n) == syndrome(received.bytes, n)
  }

  claim first.fits(received)

  prove every n in 0..received.check_size {
    term(first.product, n) == product_at(received.bytes, first.terms, n)
  } by {
    products.product_of_one(received.bytes, first.terms, n)
  }
}

// It's `a`, plus `factor` times x^`shift` times `b`.
pub spec fn Parts.combines(
  self,
  a: Parts,
  b: Parts,
  factor: u8,
  shift: Int,
  check_size: Int,
) -> Bool {
  @terms.size == 256
    and check_size <= 256
    and shift > 0
    and a.degree <= @degree < 256
    and b.degree + shift <= @degree
    and is_sum(@terms, a.terms, b.terms, factor, shift, 256)
    and is_sum(@product, a.product, b.product, factor, shift, check_size)
}

pub proof fn sum_fits(received: Received, sum: Parts, a: Parts, b: Parts, factor: u8, shift: Int) {
  require a.fits(received), b.fits(received), sum.combines(a, b, factor, shift, received.check_size)
  claim sum.fits(received)

  prove every at in sum.degree + 1..256 { sum.terms[at] == 0 } by { prove term(sum.terms, at) == 0 }
  prove every n in 0..received.check_size {
    term(sum.product, n) == product_at(received.bytes, sum.terms, n)
  } by {
    products.locators_add(received.bytes, sum.terms, a.terms, b.terms, factor, shift, n)
    if n < shift {
      products.starts_with_zeros(received.bytes, b.terms, n - shift)
    }
  }

  prove every at in 0..received.bytes.size {
    if received.is_blank[at] { sum.has_root(received.bytes.size, at) }
  } by {
    x = point(received.bytes.size, at)
    polynomials.values_add(sum.terms, a.terms, b.terms, factor, shift, sum.degree + 1, x)
    products.stays_a_root(b.terms, b.degree, sum.degree + 1 - shift, x)
  }
}

pub proof fn blank_fits(received: Received, after: Parts, before: Parts, position: Int) {
  require 0 <= position < received.bytes.size,
    before.fits(received),
    after.degree == before.degree + 1
  require after.combines(
    before,
    before,
    point(received.bytes.size, position),
    1,
    received.check_size,
  )
  claim after.fits(received.with_blank(position))

  x = point(received.bytes.size, position)
  sum_fits(received, after, before, before, x, 1)
  polynomials.root_is_added(after.terms, before.terms, x, after.degree, x)
}
