// The bytes obey a field's laws under `^` and `times`.
import ../model { times, doubled, two_to }

pub proof fn doubles(a: u8) { claim times(a, 2) == doubled(a) by bits }

pub proof fn commutes(a: u8, b: u8) { claim times(a, b) == times(b, a) by bits }

pub proof fn distributes(a: u8, b: u8, c: u8) {
  claim times(a ^ b, c) == times(a, c) ^ times(b, c) by bits
  claim times(c, a ^ b) == times(c, a) ^ times(c, b) by bits
}

pub proof fn associates(a: u8, b: u8, c: u8) {
  claim times(times(a, b), c) == times(a, times(b, c)) by bits
}

pub proof fn swaps(a: u8, b: u8, c: u8) {
  claim times(times(a, b), c) == times(times(a, c), b)

  associates(a, b, c)
  commutes(b, c)
}

pub proof fn cancels(a: u8, b: u8, c: u8) {
  require c != 0, times(a, c) == times(b, c)
  claim a == b

  distributes(a, b, c)
}

pub proof fn exponents_add(m: Int, n: Int) {
  require m >= 0, n >= 0
  decreases n
  claim two_to(m + n) == times(two_to(m), two_to(n))

  if n > 0 {
    exponents_add(m, n - 1)
    associates(two_to(m), two_to(n - 1), 2)
  }
}
