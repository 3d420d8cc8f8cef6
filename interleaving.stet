// Where a frame's blocks are. The byte at position p belongs to block p % depth, and is at
// p / depth in that block.
import ./field

must not panic

pub const max_depth = 32
pub const max_frame_size = max_depth * field.period

// How many blocks a frame has.
pub type Depth = Int where 1 <= it <= max_depth

// Room for one block.
pub type Slots = [u8; field.period]

// How many of the first `size` bytes of a frame belong to one block.
pub fn block_size(size: Size, depth: Depth, index: Size) -> Size {
  require index < depth

  (size + depth - 1 - index) / depth
}

// Copies out the bytes that belong to one block, and returns how many there are.
pub inline fn gather(edit slots: Slots, bytes: [u8], depth: Depth, index: Size) -> Size {
  require index < depth, bytes.size <= depth * field.period

  size = block_size(bytes.size, depth, index)
  for at in 0..size { slots[at] = bytes[at * depth + index] }
  size
}

// A frame's blanks, sorted into their blocks in one pass, so that no block has to search them all.
pub type Blanks { marks: [Slots; max_depth] }

pub fn Blanks.new(positions: [u16], depth: Depth) -> Blanks {
  require every position in positions { position < depth * field.period }

  var blanks = Blanks { marks: [[0; field.period]; max_depth] }
  for position in positions { blanks.marks[position % depth][position / depth] = 1 }
  blanks
}

// Lists the positions of one block's blanks in that block, and returns how many there are.
pub fn Blanks.list(self, edit slots: Slots, index: Size, size: Size) -> Size {
  require index < max_depth, size <= field.period

  var count = 0, at = 0
  while @marks[index][at..size].find(1) is some(skipped) {
    slots[count] = u8(at + skipped)
    count += 1
    at += skipped + 1
  }

  count
}
