// Room for the positions that a frame's repair has changed, with no allocation.
//
// Clearing room for every position takes as long as decoding a block or two, so it's put off until
// there are more changes than one block can have.
import ./interleaving { max_frame_size }

must not panic

pub const few_size = 256

// Build one where it's to be kept. Returning it from a function, or wrapping it in a record with a
// `where`, copies the whole of the larger case.
pub type Room = few([u16; few_size]) | many([u16; max_frame_size])

pub inline fn Room.slots(self) -> edit [u16] {
  match edit self {
    :few(slots) => slots[..]
    :many(slots) => slots[..]
  }
}

// Keeps what the slots hold.
pub fn Room.grow(edit self) {
  claim @slots().size == max_frame_size and (old self).slots().is_prefix_of(@slots())

  var slots = [u16(0); max_frame_size]
  slots[..@slots().size].copy_from(@slots())
  self = :many(slots)
}
