// The changes that would turn a received block into a valid one. Decoding works these out without
// touching the block, and applies them last.
import ./field

must not panic

// For each of the first `size` positions, `flips` has the bits that are wrong there.
pub type Repair {
  size: Size = 0,
  position_slots: [u8; field.period] = [0; field.period],
  flip_slots: [u8; field.period] = [0; field.period],
} where size <= field.period
  claim every i in 0..@size { @flip_slots[i] != 0 }
  claim every i in 0..@size {
    every j in 0..i { @position_slots[j] < @position_slots[i] }
  }

  // Unused slots are zero, so two repairs that make the same changes are `==`.
  claim every i in @size..field.period { @position_slots[i] == 0 and @flip_slots[i] == 0 }

pub fn Repair.new() -> Repair { Repair {} }

// In rising order.
pub fn Repair.positions(self) -> [u8] { @position_slots[..@size] }

// Whether every change is before the position `end`.
pub fn Repair.fits(self, end: Size) -> Bool {
  claim result == every position in @positions() { position < end }

  @size == 0 or @position_slots[@size - 1] < end
}

pub fn Repair.add(edit self, position: u8, flips: u8) {
  require @size < field.period, @fits(position), flips != 0
  claim @positions() == (old self).positions() + [position]

  @position_slots[@size] = position
  @flip_slots[@size] = flips
  @size += 1
}

pub fn Repair.apply(self, edit block: [u8]) {
  require @fits(block.size)
  claim every position in @positions() { block[position] != (old block)[position] }
  claim every at in 0..block.size {
    block[at] == (old block)[at] or any position in @positions() { position == at }
  }

  for at, position in @positions() { block[position] ^= @flip_slots[at] }
}
