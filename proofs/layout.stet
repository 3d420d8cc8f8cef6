// Where a block's bytes are in a frame.
import ../model { block_of, term }

// The position in the frame of a block's byte.
pub spec fn place(depth: Int, index: Int, at: Int) -> Int { at * depth + index }

// How many of a frame's first `size` positions belong to a block.
pub spec fn share_size(size: Int, depth: Int, index: Int) -> Int {
  require 0 <= index < depth, size >= 0
  claim result >= 0
  claim place(depth, index, result - 1) < size <= place(depth, index, result)

  (size + depth - 1 - index) / depth
}

pub proof fn place_splits(depth: Int, index: Int, at: Int) {
  require 0 <= index < depth, at >= 0
  claim place(depth, index, at) % depth == index and place(depth, index, at) / depth == at
}

pub proof fn place_is_inside(size: Int, depth: Int, index: Int, at: Int) {
  require 0 <= index < depth, size >= 0
  claim (at < share_size(size, depth, index)) == (place(depth, index, at) < size)
}

proof fn lists_places(size: Int, depth: Int, index: Int) {
  require 0 <= index < depth, size >= 0
  decreases size

  spec places = range_list(0, size).filter(at => at % depth == index)
  claim places.size == share_size(size, depth, index)
  claim every at in 0..places.size { places[at] == place(depth, index, at) }

  if size > 0 { lists_places(size - 1, depth, index) }
}

pub proof fn block_is_strided(frame: [u8], depth: Int, index: Int) {
  require 0 <= index < depth

  spec block = block_of(frame, depth, index)
  claim block.size == share_size(frame.size, depth, index)
  claim every at in 0..block.size {
    0 <= place(depth, index, at) < frame.size and block[at] == frame[place(depth, index, at)]
  }

  lists_places(frame.size, depth, index)
}

// Each block has the same share of any run whose size is a multiple of the depth.
pub proof fn whole_rounds(size: Int, depth: Int, index: Int, rounds: Int) {
  require 0 <= index < depth, size >= 0, rounds >= 0
  claim share_size(size + depth * rounds, depth, index) == share_size(size, depth, index) + rounds
}

pub proof fn share_is_between(size: Int, depth: Int, index: Int, low: Int, high: Int) {
  require 0 <= index < depth, low >= 0, depth * low <= size <= depth * high
  claim low <= share_size(size, depth, index) <= high
}

// The two frames differ in no block but this one.
pub spec fn differ_only_in(a: [u8], b: [u8], depth: Int, index: Int) -> Bool {
  require depth > 0

  a.size == b.size and every at in 0..a.size { at % depth == index or a[at] == b[at] }
}

pub proof fn other_blocks_stay(a: [u8], b: [u8], depth: Int, index: Int) {
  require 0 <= index < depth, differ_only_in(a, b, depth, index)
  claim every other in 0..depth {
    other == index or block_of(a, depth, other) == block_of(b, depth, other)
  } by {
    if other != index {
      block_is_strided(a, depth, other)
      block_is_strided(b, depth, other)
    }
  }
}

pub proof fn same_blocks_are_same_frame(a: [u8], b: [u8], depth: Int) {
  require depth > 0, a.size == b.size
  require every index in 0..depth { block_of(a, depth, index) == block_of(b, depth, index) }
  claim a == b

  prove every at in 0..a.size { a[at] == b[at] } by {
    block_is_strided(a, depth, at % depth)
    block_is_strided(b, depth, at % depth)
    place_is_inside(a.size, depth, at % depth, at / depth)
  }
}

pub proof fn only_block_is_frame(frame: [u8]) { claim block_of(frame, 1, 0) == frame }
