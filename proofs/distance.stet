// Two valid blocks differ in more places than they have check bytes, so at most one is in reach.
import ../field
import ../model { Received, syndrome, term, times, two_to, value_at }
import ./laws
import ./polynomials

// The power of 2 that a position stands for.
pub spec fn point(size: Int, at: Int) -> u8 { two_to(size - 1 - at) }

pub proof fn points_differ(size: Int, a: Int, b: Int) {
  require 0 <= a < size, 0 <= b < size, size <= 255
  claim (point(size, a) == point(size, b)) == (a == b)

  if a != b { field.powers_differ(size - 1 - a, size - 1 - b) }
}

pub spec fn difference(a: [u8], b: [u8]) -> [u8] {
  opaque

  claim result.size == a.size
  claim every at in 0..a.size { result[at] == a[at] ^ term(b, at) }

  range_list(0, a.size).map(at => term(a, at) ^ term(b, at))
}

pub proof fn syndromes_add(a: [u8], b: [u8], n: Int) {
  require a.size == b.size
  claim syndrome(difference(a, b), n) == syndrome(a, n) ^ syndrome(b, n)

  polynomials.values_add(difference(a, b), a, b, 1, 0, a.size, two_to(n))
}

// Multiplies each byte by its position's point, which moves the syndromes along by one.
pub spec fn stepped(block: [u8]) -> [u8] {
  opaque

  claim result.size == block.size
  claim every at in 0..block.size { result[at] == times(block[at], point(block.size, at)) }

  range_list(0, block.size).map(at => times(term(block, at), point(block.size, at)))
}

pub proof fn stepped_value(block: [u8], count: Int, x: u8) {
  require 0 <= count <= block.size
  decreases count
  claim value_at(stepped(block), count, x)
    == times(value_at(block, count, times(x, 2)), two_to(block.size - count))

  if count > 0 {
    stepped_value(block, count - 1, x)
    regroup(
      value_at(block, count - 1, times(x, 2)),
      block[count - 1],
      two_to(block.size - count),
      x,
    )
  }
}

proof fn regroup(value: u8, next: u8, power: u8, x: u8) {
  claim times(times(value, times(power, 2)), x) ^ times(next, power)
    == times(times(value, times(x, 2)) ^ next, power)

  laws.distributes(times(value, times(x, 2)), next, power)
  laws.associates(value, times(power, 2), x)
  laws.associates(value, times(x, 2), power)
  laws.associates(power, 2, x)
  laws.commutes(2, x)
  laws.commutes(power, times(x, 2))
}

pub proof fn syndromes_step(sum: [u8], a: [u8], b: [u8], factor: u8, n: Int) {
  require n >= 0, sum.size == a.size, b.size == a.size
  require every at in 0..a.size {
    sum[at] == times(a[at], point(a.size, at)) ^ times(b[at], factor)
  }

  claim syndrome(sum, n) == syndrome(a, n + 1) ^ times(syndrome(b, n), factor)

  stepped_value(a, a.size, two_to(n))
  polynomials.values_add(sum, stepped(a), b, factor, 0, a.size, two_to(n))
}

// How many of the first `end` bytes aren't zero.
pub spec fn weight(block: [u8], end: Int) -> Int {
  claim result >= 0

  if end <= 0 { 0 } else { weight(block, end - 1) + Int(term(block, end - 1) != 0) }
}

pub proof fn lone_value(block: [u8], only: Int, count: Int) {
  require only >= 0, every at in 0..block.size { at == only or block[at] == 0 }
  decreases count
  claim value_at(block, count, 1) == if only < count { term(block, only) } else { 0 }

  if count > 0 { lone_value(block, only, count - 1) }
}

proof fn weight_falls(after: [u8], before: [u8], gone: Int, end: Int) {
  require 0 <= gone < before.size, after.size == before.size, before[gone] != 0
  require every at in 0..before.size { (after[at] == 0) == (at == gone or before[at] == 0) }
  decreases end
  claim weight(after, end) == weight(before, end) - Int(gone < end)

  if end > 0 { weight_falls(after, before, gone, end - 1) }
}

// A block with no more bytes that aren't zero than it has zero syndromes is all zeros. If one
// weren't, it could be canceled at the cost of one syndrome, and so on until it stood alone.
pub proof fn light_is_zero(block: [u8], count: Int) {
  require block.size <= 255, weight(block, block.size) <= count
  require every n in 0..count { syndrome(block, n) == 0 }
  decreases count
  claim every at in 0..block.size { block[at] == 0 }

  if block.find_where(byte => byte != 0) is some(gone) {
    x = point(block.size, gone)
    rest = canceled(block, x)
    prove every at in 0..block.size { (rest[at] == 0) == (at == gone or block[at] == 0) } by {
      points_differ(block.size, at, gone)
      laws.distributes(point(block.size, at), x, block[at])
    }

    weight_falls(rest, block, gone, block.size)
    prove every n in 0..count - 1 { syndrome(rest, n) == 0 } by {
      syndromes_step(rest, block, block, x, n)
    }

    light_is_zero(rest, count - 1)
    lone_value(block, gone, block.size)
    prove syndrome(block, 0) == 0
  }
}

spec fn canceled(block: [u8], x: u8) -> [u8] {
  opaque

  claim result.size == block.size
  claim every at in 0..block.size {
    result[at] == times(block[at], point(block.size, at)) ^ times(block[at], x)
  }

  range_list(0, block.size)
    .map(at => times(term(block, at), point(block.size, at)) ^ times(term(block, at), x))
}

// The model's counts, over the first `end` positions, for induction.
pub spec fn errors_before(received: Received, block: [u8], end: Int) -> Int {
  claim result >= 0
  claim result == range_list(0, end).count(at => received.is_error(block, at))

  if end <= 0 {
    0
  } else {
    errors_before(received, block, end - 1) + Int(received.is_error(block, end - 1))
  }
}

pub spec fn blanks_before(received: Received, end: Int) -> Int {
  require 0 <= end <= received.bytes.size
  claim result >= 0
  claim result == received.is_blank[..end].count(is_blank => is_blank)

  if end == 0 {
    0
  } else {
    blanks_before(received, end - 1) + Int(received.is_blank[end - 1])
  }
}

proof fn differs_only_if_damaged(received: Received, a: [u8], b: [u8], at: Int) {
  require a.size == received.bytes.size, b.size == a.size, 0 <= at < a.size
  claim weight(difference(a, b), at + 1) - weight(difference(a, b), at)
    <= Int(received.is_error(a, at)) + Int(received.is_error(b, at)) + Int(received.is_blank[at])
}

proof fn differ_by_damage(received: Received, a: [u8], b: [u8], end: Int) {
  require a.size == received.bytes.size, b.size == a.size, 0 <= end <= a.size
  decreases end
  claim weight(difference(a, b), end)
    <= errors_before(received, a, end)
      + errors_before(received, b, end)
      + blanks_before(received, end)

  if end > 0 {
    differ_by_damage(received, a, b, end - 1)
    differs_only_if_damaged(received, a, b, end - 1)
  }
}

pub proof fn one_in_reach(received: Received, a: [u8], b: [u8]) {
  require received.could_be(a),
    received.could_be(b),
    received.margin(a) >= 0,
    received.margin(b) >= 0
  claim a == b

  differ_by_damage(received, a, b, a.size)
  prove every n in 0..received.check_size { syndrome(difference(a, b), n) == 0 } by {
    syndromes_add(a, b, n)
  }

  light_is_zero(difference(a, b), received.check_size)
}

pub proof fn is_the_only_one(received: Received, found: [u8]) {
  require received.reaches(found, 0)
  claim every block: List<u8> {
    if received.reaches(block, 0) { block == found }
  } by {
    one_in_reach(received, block, found)
  }
}
