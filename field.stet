// Arithmetic in GF(256), whose elements are bytes. Adding and subtracting are both `^`.

must not panic

// x^8 + x^4 + x^3 + x^2 + 1, without its top bit.
const reducer: u8 = 0x1d

// The powers of 2 go through every byte but 0, and then repeat.
pub const period = 255

// Two periods, so that a sum of two logarithms can be looked up without reducing it.
const powers = make_powers()
const logarithms = make_logarithms()

fn make_powers() -> [u8; 512] {
  var made = [u8(0); 512], value: u8 = 1
  for edit entry in made {
    entry = value
    value = (value <<% 1) ^ if value >= 0x80 { reducer } else { 0 }
  }

  made
}

fn make_logarithms() -> [u8; 256] {
  var made = [u8(0); 256]
  for exponent in 0..period { made[powers[exponent]] = u8(exponent) }
  made
}

pub fn power_of_two(exponent: u8) -> u8 { powers[exponent] }

pub fn multiply(a: u8, b: u8) -> u8 {
  if a == 0 or b == 0 { 0 } else { powers[Int(logarithms[a]) + logarithms[b]] }
}

pub fn divide(a: u8, b: u8) -> u8 {
  require b != 0

  if a == 0 { 0 } else { powers[Int(logarithms[a]) + period - logarithms[b]] }
}
