// Field arithmetic on 32 bytes at a time, which is where the codec spends its time.
import ./field
import ./model { times, two_to, value_at }
import ./proofs/columns { column_sum, odd_terms, raised }
import ./proofs/laws

must not panic

pub const width = 32

pub type Row = [u8; width]

pub const zero: Row = [0; width]

// How many rows it takes to hold some bytes.
pub fn needed_for(size: Size) -> Size { (size + width - 1) / width }

// One factor's products with each low and each high half of a byte. A table of 16 bytes is read by
// a single shuffle instruction, for a whole row at once.
data Products { low: [u8; 16], high: [u8; 16] }

// Each constant table is in a type of its own, since that's how proofs know what it holds.
type ProductTable { by_factor: [Products; 256] }
  claim every factor in 0..256 { @by_factor[factor].are_of(u8(factor), 16) }

spec fn Products.are_of(self, factor: u8, count: Int) -> Bool {
  every half in 0..min(count, 16) {
    @low[half] == times(factor, u8(half)) and @high[half] == times(factor, u8(half * 16))
  }
}

const products = make_products()

fn make_products() -> ProductTable {
  var made = [Products { low: [0; 16], high: [0; 16] }; 256]
  for factor, edit entry in made {
    for half in 0..16 {
      invariant entry.are_of(u8(factor), half)

      entry.low[half] = field.multiply(u8(factor), u8(half))
      entry.high[half] = field.multiply(u8(factor), u8(half << 4))
    }
  }

  ProductTable { by_factor: made }
}

// Adds `factor` times each byte of `row` to the same byte of `sum`.
pub inline fn add_scaled(edit sum: Row, row: Row, factor: u8) {
  claim every lane in 0..width { sum[lane] == (old sum)[lane] ^ times(row[lane], factor) }

  low = products.by_factor[factor].low
  high = products.by_factor[factor].high
  prove products.by_factor[factor].are_of(factor, 16)
  prove every byte: u8 { low[byte & 15] ^ high[byte >> 4] == times(byte, factor) } by {
    prove (byte & 15) ^ u8((byte >> 4) * 16) == byte by bits
    laws.distributes(byte & 15, u8((byte >> 4) * 16), factor)
    laws.commutes(byte, factor)
  }

  for lane in 0..width { sum[lane] ^= low[row[lane] & 15] ^ high[row[lane] >> 4] }
}

// Adds up the rows, each multiplied by its own factor. No step waits for the last one's product, as
// it would in a shift register or in Horner's rule.
pub simd fn weighted_sum(rows: [Row], factors: [u8]) -> Row {
  require rows.size == factors.size
  claim every lane in 0..width { result[lane] == column_sum(rows, factors, lane, rows.size) }

  var sum = zero
  for at, factor in factors { add_scaled(edit sum, rows[at], factor) }

  sum
}

// Room for a byte for each position of a block, in a whole number of rows.
pub type Buffer = [u8; 256]

pub inline fn load(bytes: [u8], at: Size) -> Row {
  require at + width <= bytes.size
  claim every lane in 0..width { result[lane] == bytes[at + lane] }

  var row = zero
  for lane in 0..width { row[lane] = bytes[at + lane] }
  row
}

pub inline fn store(edit bytes: [u8], at: Size, row: Row) {
  require at + width <= bytes.size
  claim every i in 0..bytes.size {
    bytes[i] == if at <= i < at + width { row[i - at] } else { (old bytes)[i] }
  }

  for lane in 0..width { bytes[at + lane] = row[lane] }
}

// For each group of 32 points, their powers from the 254th down to the 0th. Point n is 2^n.
type PointPowers { by_group: [[Row; field.period]; 8] }
  claim every point in 0..field.period { has_point(@by_group, point, field.period) }

// The table has the lowest `count` powers of this point.
spec fn has_point(by_group: [[Row; field.period]; 8], point: Int, count: Int) -> Bool {
  require 0 <= point < field.period, 0 <= count <= field.period

  every at in field.period - count..field.period {
    by_group[point / width][at][point % width] == raised(two_to(point), field.period - 1 - at)
  }
}

const point_powers = make_point_powers()

fn make_point_powers() -> PointPowers {
  var made = [[zero; field.period]; 8]
  for point in 0..field.period {
    for exponent in 0..field.period {
      invariant every done in 0..point { has_point(made, done, field.period) }
      invariant has_point(made, point, exponent)

      proof {
        columns.exponents_multiply(point, exponent)
        field.powers_repeat(point * exponent)
      }

      power = field.power_of_two(u8(point * exponent % field.period))
      made[point / width][field.period - 1 - exponent][point % width] = power
    }
  }

  PointPowers { by_group: made }
}

proof fn sums_are_values(
  table: PointPowers,
  powers: [Row],
  polynomial: [u8],
  group: Int,
  sum: Row,
) {
  require 0 <= group < 8, polynomial.size <= field.period
  require powers == table.by_group[group][field.period - polynomial.size..]
  require every lane in 0..width {
    sum[lane] == column_sum(powers, polynomial, lane, powers.size)
  }

  claim every point in group * width..min(group * width + width, field.period) {
    sum[point - group * width] == value_at(polynomial, polynomial.size, two_to(point))
  } by {
    columns.sum_is_value(powers, polynomial, point - group * width, powers.size, two_to(point))
  }
}

// The first `count` values are the polynomial's, at 2^0, 2^1 and so on.
pub spec fn has_values(values: Buffer, polynomial: [u8], count: Int) -> Bool {
  every point in 0..min(count, field.period) {
    values[point] == value_at(polynomial, polynomial.size, two_to(point))
  }
}

// Returns a polynomial's values at 2^0, 2^1 and so on, for at least `count` points. Its highest
// term comes first.
pub simd fn evaluate(polynomial: [u8], count: Size) -> Buffer {
  require polynomial.size <= field.period, count <= field.period
  claim has_values(result, polynomial, count)

  var values = [u8(0); 256]
  for group in 0..needed_for(count) {
    invariant has_values(values, polynomial, group * width)

    powers = point_powers.by_group[group].last_items(polynomial.size)
    sum = weighted_sum(powers, polynomial)
    proof sums_are_values(point_powers, powers, polynomial, group, sum)
    store(edit values, group * width, sum)
  }

  values
}

// Returns what `evaluate` does, and also the part of each value that comes from the terms at odd
// indexes, for no more work.
pub simd fn evaluate_with_odd_terms(polynomial: [u8], count: Size) -> (Buffer, Buffer) {
  require polynomial.size <= field.period, count <= field.period
  claim has_values(result.0, polynomial, count)
  claim has_values(result.1, odd_terms(polynomial), count)

  spec odd = odd_terms(polynomial)
  var values = [u8(0); 256], odd_values = [u8(0); 256]
  for group in 0..needed_for(count) {
    invariant has_values(values, polynomial, group * width)
    invariant has_values(odd_values, odd, group * width)

    powers = point_powers.by_group[group].last_items(polynomial.size)
    proof columns.alternates_add_up(powers, polynomial, powers.size)
    var sum = zero
    add_alternate(edit sum, powers, polynomial, 1)
    proof sums_are_values(point_powers, powers, odd, group, sum)
    store(edit odd_values, group * width, sum)
    add_alternate(edit sum, powers, polynomial, 0)
    proof sums_are_values(point_powers, powers, polynomial, group, sum)
    store(edit values, group * width, sum)
  }

  (values, odd_values)
}

// Adds every other row from `first` on, each multiplied by its own factor.
inline fn add_alternate(edit sum: Row, rows: [Row], factors: [u8], first: Size) {
  require rows.size == factors.size, first <= 1
  claim every lane in 0..width {
    sum[lane] == (old sum)[lane] ^ columns.alternate_sum(rows, factors, lane, rows.size, first)
  }

  for at in first..factors.size by 2 {
    invariant every lane in 0..width {
      sum[lane] == (old sum)[lane] ^ columns.alternate_sum(rows, factors, lane, at, first)
    }

    proof columns.alternate_step(rows, factors, at, first)
    add_scaled(edit sum, rows[at], factors[at])
  }
}
