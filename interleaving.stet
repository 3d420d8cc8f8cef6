// Where a frame's blocks are. The byte at position p belongs to block p % depth, and is at
// p / depth in that block.
import ./field

must not panic

pub const max_depth = 32

// How many blocks a frame has.
pub type Depth = Int where 1 <= it <= max_depth

// Room for one block.
pub type Slots = [u8; field.period]

// Copies out the bytes that belong to one block, and returns how many there are.
pub inline fn gather(edit slots: Slots, bytes: [u8], depth: Depth, index: Size) -> Size {
  require index < depth, bytes.size <= depth * field.period

  size = (bytes.size + depth - 1 - index) / depth
  for at in 0..size { slots[at] = bytes[at * depth + index] }
  size
}
