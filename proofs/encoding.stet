// Why a weighted sum of remainders makes a block valid.
import ../model { syndrome, term, times, two_to, value_at }
import ./columns { column_sum, raised }
import ./laws
import ./polynomials

// At each of the code's roots, these `check_size` terms have the same value as x^`exponent`.
pub spec fn is_remainder(terms: [u8], check_size: Int, exponent: Int) -> Bool {
  every n in 0..check_size {
    value_at(terms, check_size, two_to(n)) == raised(two_to(n), exponent)
  }
}

// It has the first `degree` powers of 2 as its roots, and its highest term is 1.
pub spec fn is_generator(terms: [u8], degree: Int) -> Bool {
  term(terms, 0) == 1 and every n in 0..degree { value_at(terms, degree + 1, two_to(n)) == 0 }
}

pub proof fn generator_grows(after: [u8], before: [u8], degree: Int) {
  require degree >= 0, is_generator(before, degree), term(before, degree + 1) == 0
  require polynomials.is_sum(after, before, before, two_to(degree), 1, degree + 2)
  claim term(after, 0) == 1
  claim every n in 0..degree + 1 { value_at(after, degree + 2, two_to(n)) == 0 } by {
    polynomials.root_is_added(after, before, two_to(degree), degree + 1, two_to(n))
  }
}

pub proof fn first_remainder(terms: [u8], count: Int, x: u8) {
  require count >= 1, term(terms, 0) == 1, every at in 1..count { term(terms, at) == 0 }
  decreases count
  claim value_at(terms, count, x) == raised(x, count - 1)

  if count > 1 { first_remainder(terms, count - 1, x) }
}

// One step of long division.
pub spec fn is_next(after: [u8], before: [u8], generator: [u8], count: Int) -> Bool {
  every at in 0..count {
    term(after, at) == term(before, at + 1) ^ times(term(before, 0), term(generator, at + 1))
  }
}

proof fn next_value(after: [u8], before: [u8], generator: [u8], count: Int, x: u8) {
  require count >= 0, term(generator, 0) == 1, is_next(after, before, generator, count)
  decreases count
  claim value_at(after, count, x)
    == value_at(before, count + 1, x) ^ times(value_at(generator, count + 1, x), term(before, 0))

  if count > 0 {
    next_value(after, before, generator, count - 1, x)
    laws.commutes(term(before, 0), term(generator, count))
    polynomials.steps_add(
      value_at(before, count, x),
      term(before, count),
      value_at(generator, count, x),
      term(generator, count),
      term(before, 0),
      x,
    )
  }
}

pub proof fn next_remainder(
  after: [u8],
  before: [u8],
  generator: [u8],
  check_size: Int,
  exponent: Int,
) {
  require exponent >= 0, is_generator(generator, check_size), term(before, check_size) == 0
  require is_remainder(before, check_size, exponent), is_next(after, before, generator, check_size)
  claim every n in 0..check_size {
    value_at(after, check_size, two_to(n)) == raised(two_to(n), exponent + 1)
  } by {
    next_value(after, before, generator, check_size, two_to(n))
  }
}

// The check bytes that a codec's table has for one place, gathered from its strips.
pub spec fn checks_at(table: [[[u8; 32]; 255]], place: Int, check_size: Int) -> [u8] {
  opaque

  require 0 <= place < 255, 0 <= check_size <= table.size * 32
  claim result.size == check_size
  claim every at in 0..check_size { result[at] == table[at / 32][place][at % 32] }

  range_list(0, check_size).map(at => table[at / 32][place][at % 32])
}

// The table is right for each place from `first` on.
pub spec fn has_remainders(table: [[[u8; 32]; 255]], check_size: Int, first: Int) -> Bool {
  0 <= first and 0 <= check_size <= table.size * 32 and every place in first..255 {
    is_remainder(checks_at(table, place, check_size), check_size, check_size + 254 - place)
  }
}

pub proof fn remainder_is_stored(
  after: [[[u8; 32]; 255]],
  before: [[[u8; 32]; 255]],
  remainder: [u8],
  check_size: Int,
  place: Int,
) {
  require 0 <= place < 255, after.size == before.size, has_remainders(before, check_size, place + 1)
  require is_remainder(remainder, check_size, check_size + 254 - place)
  require every at in 0..check_size { after[at / 32][place][at % 32] == term(remainder, at) }
  require every strip in 0..after.size {
    every other in place + 1..255 { after[strip][other] == before[strip][other] }
  }

  claim has_remainders(after, check_size, place)

  prove every other in place + 1..255 {
    checks_at(after, other, check_size) == checks_at(before, other, check_size)
  }

  stored = checks_at(after, place, check_size)
  prove every n in 0..check_size {
    value_at(stored, check_size, two_to(n)) == value_at(remainder, check_size, two_to(n))
  } by {
    polynomials.same_value(stored, remainder, check_size, two_to(n))
  }
}

// The check bytes that the first `count` bytes of a message add up to.
pub spec fn checks_of(
  table: [[[u8; 32]; 255]],
  message: [u8],
  check_size: Int,
  count: Int,
) -> [u8] {
  opaque

  require message.size <= 255, 0 <= check_size <= table.size * 32
  claim result.size == check_size
  claim every at in 0..check_size {
    result[at] == column_sum(table[at / 32][255 - message.size..], message, at % 32, count)
  }

  range_list(0, check_size)
    .map(at => column_sum(table[at / 32][255 - message.size..], message, at % 32, count))
}

proof fn checks_match(
  table: [[[u8; 32]; 255]],
  message: [u8],
  check_size: Int,
  count: Int,
  n: Int,
) {
  require has_remainders(table, check_size, check_size), message.size + check_size <= 255
  require 0 <= n < check_size, 0 <= count <= message.size
  decreases count
  claim value_at(checks_of(table, message, check_size, count), check_size, two_to(n)) == times(
    value_at(message, count, two_to(n)),
    raised(two_to(n), check_size + message.size - count),
  )

  x = two_to(n)
  checks = checks_of(table, message, check_size, count)
  if count == 0 {
    polynomials.zero_value(checks, check_size, x)
  } else {
    checks_match(table, message, check_size, count - 1, n)
    before = checks_of(table, message, check_size, count - 1)
    unit = checks_at(table, 254 - message.size + count, check_size)
    prove is_remainder(unit, check_size, check_size + message.size - count)
    prove every at in 0..check_size {
      checks[at] == before[at] ^ times(unit[at], message[count - 1])
    }

    polynomials.values_add(checks, before, unit, message[count - 1], 0, check_size, x)
    columns.horner_step(
      value_at(message, count - 1, x),
      message[count - 1],
      x,
      check_size + message.size - count,
    )
  }
}

proof fn values_join(a: [u8], b: [u8], count: Int, x: u8) {
  require 0 <= count <= b.size
  decreases count
  claim value_at(a + b, a.size + count, x)
    == times(value_at(a, a.size, x), raised(x, count)) ^ value_at(b, count, x)

  if count == 0 {
    polynomials.same_value(a + b, a, a.size, x)
  } else {
    values_join(a, b, count - 1, x)
    laws.distributes(
      times(value_at(a, a.size, x), raised(x, count - 1)),
      value_at(b, count - 1, x),
      x,
    )
    laws.associates(value_at(a, a.size, x), raised(x, count - 1), x)
  }
}

pub proof fn block_is_valid(table: [[[u8; 32]; 255]], message: [u8], check_size: Int, block: [u8]) {
  require has_remainders(table, check_size, check_size), message.size + check_size <= 255
  require block == message + checks_of(table, message, check_size, message.size)
  claim every n in 0..check_size { syndrome(block, n) == 0 } by {
    checks_match(table, message, check_size, message.size, n)
    values_join(message, checks_of(table, message, check_size, message.size), check_size, two_to(n))
  }
}
