// Where a frame's blocks are. The byte at position p belongs to block p % depth, and is at
// p / depth in that block.
import ./field

must not panic

pub const max_depth = 32
pub const max_frame_size = max_depth * field.period

// How many blocks a frame has.
pub type Depth = Int where 1 <= it <= max_depth

// How many of the first `size` bytes of a frame belong to one block.
pub fn block_size(size: Size, depth: Depth, index: Size) -> Size {
  require index < depth

  (size + depth - 1 - index) / depth
}

// Copies out the bytes that belong to one block, and returns how many there are.
pub inline fn gather(
  edit slots: [u8; field.period],
  bytes: [u8],
  depth: Depth,
  index: Size,
) -> Size {
  require index < depth, bytes.size <= depth * field.period

  size = block_size(bytes.size, depth, index)
  for at in 0..size { slots[at] = bytes[at * depth + index] }
  size
}

// A frame's blanks, sorted into their blocks in one pass, so that no block has to search them all.
// Each block has a bit for each of its positions.
pub type Blanks { words: [[u64; 4]; max_depth] }

pub fn Blanks.new(positions: [u16], depth: Depth) -> Blanks {
  require every position in positions { position < depth * field.period }

  var words = [[u64(0); 4]; max_depth]
  for position in positions {
    at = position / depth
    words[position % depth][at / 64] |= u64(1) << (at % 64)
  }

  Blanks { words }
}

// Lists the positions of one block's blanks in that block, and returns how many there are.
pub fn Blanks.list(self, edit slots: [u8; 256], index: Size) -> Size {
  require index < max_depth

  var count = 0
  for number, word in @words[index] {
    var rest = word
    while rest != 0 {
      slots[count] = u8(number * 64 + rest.trailing_zeros())
      count += 1
      rest &= rest - 1
    }
  }

  count
}
