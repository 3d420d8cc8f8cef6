// Arithmetic in GF(256), whose elements are bytes. Adding and subtracting are both `^`.
import ./model { doubled, times, two_to }
import ./proofs/laws

must not panic

// x^8 + x^4 + x^3 + x^2 + 1, without its top bit.
const reducer: u8 = 0x1d

// The powers of 2 go through every byte but 0, and then repeat.
pub const period = 255

// Two periods, so that a sum of two logarithms can be looked up without reducing it.
const powers = make_powers()
const logarithms = make_logarithms()

fn make_powers() -> [u8; 512] {
  var made = [u8(0); 512], value: u8 = 1
  for edit entry in made {
    entry = value
    value = (value <<% 1) ^ if value >= 0x80 { reducer } else { 0 }
  }

  made
}

fn make_logarithms() -> [u8; 256] {
  var made = [u8(0); 256]
  for exponent in 0..period { made[powers[exponent]] = u8(exponent) }
  made
}

pub fn power_of_two(exponent: u8) -> u8 {
  claim result == two_to(exponent)

  proof powers_are_right(exponent)
  powers[exponent]
}

pub fn multiply(a: u8, b: u8) -> u8 {
  claim result == times(a, b)

  proof {
    logarithms_invert(a)
    logarithms_invert(b)
  }

  proof laws.exponents_add(logarithms[a], logarithms[b])
  proof powers_are_right(logarithms[a] + logarithms[b])
  if a == 0 or b == 0 { 0 } else { powers[Int(logarithms[a]) + logarithms[b]] }
}

pub fn divide(a: u8, b: u8) -> u8 {
  require b != 0
  claim times(result, b) == a

  proof if a != 0 {
    logarithms_invert(a)
    logarithms_invert(b)
    laws.exponents_add(logarithms[a] + period - logarithms[b], logarithms[b])
    laws.exponents_add(logarithms[a], period)
    powers_are_right(logarithms[a] + period - logarithms[b])
  }

  if a == 0 { 0 } else { powers[Int(logarithms[a]) + period - logarithms[b]] }
}

proof fn powers_are_right(exponent: Int) {
  require 0 <= exponent < 512
  decreases exponent
  claim powers[exponent] == two_to(exponent)

  if exponent > 0 {
    powers_are_right(exponent - 1)
    laws.doubles(powers[exponent - 1])
    prove powers[exponent] == doubled(powers[exponent - 1])
  }
}

proof fn logarithms_invert(a: u8) {
  claim if a != 0 { logarithms[a] < period and two_to(logarithms[a]) == a }
  claim two_to(period) == 1

  powers_are_right(logarithms[a])
}

pub proof fn powers_differ(m: Int, n: Int) {
  require 0 <= m < period, 0 <= n < period, m != n
  claim two_to(m) != two_to(n)

  powers_are_right(m)
  prove logarithms[powers[m]] == m
  prove logarithms[powers[n]] == n
}

pub proof fn powers_repeat(exponent: Int) {
  require exponent >= 0
  decreases exponent
  claim two_to(exponent % period) == two_to(exponent)

  if exponent >= period {
    powers_repeat(exponent - period)
    powers_are_right(period)
    laws.exponents_add(exponent - period, period)
  }
}
