// Field arithmetic on 32 bytes at a time, which is where the codec spends its time.
import ./field

must not panic

pub const width = 32

pub type Row = [u8; width]

pub const zero: Row = [0; width]

// How many rows it takes to hold some bytes.
pub fn needed_for(size: Size) -> Size { (size + width - 1) / width }

// One factor's products with each low and each high half of a byte. A table of 16 bytes is read by
// a single shuffle instruction, for a whole row at once.
data Products { low: [u8; 16], high: [u8; 16] }

const products = make_products()

fn make_products() -> [Products; 256] {
  var made = [Products { low: [0; 16], high: [0; 16] }; 256]
  for factor, edit entry in made {
    for half in 0..16 {
      entry.low[half] = field.multiply(u8(factor), u8(half))
      entry.high[half] = field.multiply(u8(factor), u8(half << 4))
    }
  }

  made
}

// Adds `factor` times each byte of `row` to the same byte of `sum`.
pub inline fn add_scaled(edit sum: Row, row: Row, factor: u8) {
  low = products[factor].low
  high = products[factor].high
  for lane in 0..width { sum[lane] ^= low[row[lane] & 15] ^ high[row[lane] >> 4] }
}

// Adds up the rows, each multiplied by its own factor. No step waits for the last one's product, as
// it would in a shift register or in Horner's rule.
pub simd fn weighted_sum(rows: [Row], factors: [u8]) -> Row {
  require rows.size == factors.size

  var sum = zero
  for at, factor in factors { add_scaled(edit sum, rows[at], factor) }
  sum
}

// Room for a byte for each position of a block, in a whole number of rows.
pub type Buffer = [u8; 256]

pub inline fn load(bytes: [u8], at: Size) -> Row {
  require at + width <= bytes.size

  var row = zero
  for lane in 0..width { row[lane] = bytes[at + lane] }
  row
}

pub inline fn store(edit bytes: [u8], at: Size, row: Row) {
  require at + width <= bytes.size

  for lane in 0..width { bytes[at + lane] = row[lane] }
}

// For each group of 32 points, their powers from the 254th down to the 0th. Point n is 2^n.
const point_powers = make_point_powers()

fn make_point_powers() -> [[Row; field.period]; 8] {
  var made = [[zero; field.period]; 8]
  for point in 0..field.period {
    for exponent in 0..field.period {
      power = field.power_of_two(u8(point * exponent % field.period))
      made[point / width][field.period - 1 - exponent][point % width] = power
    }
  }

  made
}

// Returns a polynomial's values at 2^0, 2^1 and so on, for at least `count` points. Its highest
// term comes first.
pub simd fn evaluate(polynomial: [u8], count: Size) -> Buffer {
  require polynomial.size <= field.period, count <= field.period

  var values = [u8(0); 256]
  for group in 0..needed_for(count) {
    sum = weighted_sum(point_powers[group].last_items(polynomial.size), polynomial)
    store(edit values, group * width, sum)
  }

  values
}

// Returns what `evaluate` does, and also the part of each value that comes from the terms at odd
// indexes, for no more work.
pub simd fn evaluate_with_odd_terms(polynomial: [u8], count: Size) -> (Buffer, Buffer) {
  require polynomial.size <= field.period, count <= field.period

  var values = [u8(0); 256], odd_values = [u8(0); 256]
  for group in 0..needed_for(count) {
    powers = point_powers[group].last_items(polynomial.size)
    var sum = zero
    for at in 1..polynomial.size by 2 { add_scaled(edit sum, powers[at], polynomial[at]) }
    store(edit odd_values, group * width, sum)
    for at in 0..polynomial.size by 2 { add_scaled(edit sum, powers[at], polynomial[at]) }
    store(edit values, group * width, sum)
  }

  (values, odd_values)
}
