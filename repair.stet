// The changes that would turn a received block into a valid one. Decoding works these out without
// touching the block, and applies them last.
import ./field

must not panic

// For each of the first `size` positions, `flips` has the bits that are wrong there.
pub type Repair {
  size: Size = 0,
  position_slots: [u8; field.period] = [0; field.period],
  flip_slots: [u8; field.period] = [0; field.period],
} where size <= field.period

pub fn Repair.new() -> Repair { Repair {} }

// In rising order.
pub fn Repair.positions(self) -> [u8] { @position_slots[..@size] }

pub fn Repair.add(edit self, position: u8, flips: u8) {
  require @size < field.period

  @position_slots[@size] = position
  @flip_slots[@size] = flips
  @size += 1
}

pub fn Repair.apply(self, edit block: [u8]) {
  for at, position in @positions() { block[position] ^= @flip_slots[at] }
}
