// Facts about the bits of a word.

pub spec fn has_bit(word: u64, bit: Int) -> Bool { 0 <= bit < 64 and (word >> bit) & 1 == 1 }

pub proof fn zero_has_none() {
  claim every bit in 0..64 { not has_bit(0, bit) } by bits
}

pub proof fn sets_bit(word: u64, new: Int) {
  require 0 <= new < 64
  claim every bit in 0..64 {
    has_bit(word | u64(1 << new), bit) == (bit == new or has_bit(word, bit))
  } by bits
}

pub proof fn clears_lowest(word: u64) {
  require word != 0

  spec lowest = word.trailing_zeros()
  spec rest = word & u64(word - 1)
  claim has_bit(word, lowest) by bits
  claim every bit in 0..64 { has_bit(rest, bit) == (bit != lowest and has_bit(word, bit)) } by bits
  claim rest < word and rest.trailing_zeros() > lowest by bits
}
