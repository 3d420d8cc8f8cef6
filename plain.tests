// A slow, obvious version of the code, for the tests to compare with. It calls nothing of the
// package's, so that the two can't share a mistake.

// Multiplies two polynomials over bits, and takes the remainder by x^8 + x^4 + x^3 + x^2 + 1.
pub fn multiply(a: u8, b: u8) -> u8 {
  var product = 0
  for bit in 0..8 {
    if (b >> bit) & 1 == 1 { product ^= Int(a) << bit }
  }

  for bit in reverse 8..15 {
    if (product >> bit) & 1 == 1 { product ^= 0x11d << (bit - 8) }
  }

  u8(product)
}

// Whether the block, as a polynomial, is zero at each of the first `check_size` powers of 2.
pub fn is_valid(block: [u8], check_size: Int) -> Bool {
  var root: u8 = 1
  for _ in 0..check_size {
    var value: u8 = 0
    for byte in block { value = multiply(value, root) ^ byte }
    if value != 0 { return false }
    root = multiply(root, 2)
  }

  true
}

pub fn differences(a: [u8], b: [u8]) -> List<u8> {
  var positions = List<u8>()
  for at, byte in a {
    if byte != b[at] { positions.push(u8(at)) }
  }

  positions
}

// The check bytes, less twice the errors and the blanks.
pub fn margin(check_size: Int, changed: [u8], blanks: [u8]) -> Int {
  check_size - 2 * changed.count(position => not blanks.has(position)) - blanks.size
}
