// Field arithmetic on 32 bytes at a time, which is where the codec spends its time.
import ./field

must not panic

pub const width = 32

pub type Row = [u8; width]

pub const zero: Row = [0; width]

// How many rows it takes to hold some bytes.
pub fn needed_for(size: Size) -> Size { (size + width - 1) / width }

// One factor's products with each low and each high half of a byte. A table of 16 bytes is read by
// a single shuffle instruction, for a whole row at once.
data Products { low: [u8; 16], high: [u8; 16] }

const products = make_products()

fn make_products() -> [Products; 256] {
  var made = [Products { low: [0; 16], high: [0; 16] }; 256]
  for factor, edit entry in made {
    for half in 0..16 {
      entry.low[half] = field.multiply(u8(factor), u8(half))
      entry.high[half] = field.multiply(u8(factor), u8(half << 4))
    }
  }

  made
}

// Adds `factor` times each byte of `row` to the same byte of `sum`.
pub inline fn add_scaled(edit sum: Row, row: Row, factor: u8) {
  low = products[factor].low
  high = products[factor].high
  for lane in 0..width { sum[lane] ^= low[row[lane] & 15] ^ high[row[lane] >> 4] }
}

// Adds up the rows, each multiplied by its own factor. No step waits for the last one's product, as
// it would in a shift register or in Horner's rule.
pub simd fn weighted_sum(rows: [Row], factors: [u8]) -> Row {
  require rows.size == factors.size

  var sum = zero
  for at, factor in factors { add_scaled(edit sum, rows[at], factor) }
  sum
}
