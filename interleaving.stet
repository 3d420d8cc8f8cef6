// Where a frame's blocks are. The byte at position p belongs to block p % depth, and is at
// p / depth in that block.
import ./field
import ./model { block_of, is_declared }
import ./proofs/bits { has_bit }
import ./proofs/layout { place, share_size }

must not panic

pub const max_depth = 32
pub const max_frame_size = max_depth * field.period

// How many blocks a frame has.
pub type Depth = Int where 1 <= it <= max_depth

// How many of the first `size` bytes of a frame belong to one block.
pub fn block_size(size: Size, depth: Depth, index: Size) -> Size {
  require index < depth
  claim result == share_size(size, depth, index)

  (size + depth - 1 - index) / depth
}

// Copies out the bytes that belong to one block, and returns how many there are.
pub inline fn gather(
  edit slots: [u8; field.period],
  bytes: [u8],
  depth: Depth,
  index: Size,
) -> Size {
  require index < depth, bytes.size <= depth * field.period
  claim result <= field.period and slots[..result] == block_of(bytes, depth, index)
  claim result == share_size(bytes.size, depth, index)

  proof layout.block_is_strided(bytes, depth, index)
  size = block_size(bytes.size, depth, index)
  for at in 0..size { slots[at] = bytes[at * depth + index] }

  size
}

// Puts a block's check bytes in the frame, which has the rest of that block already.
pub inline fn scatter_checks(
  edit frame: [u8],
  block: [u8],
  message_size: Size,
  depth: Depth,
  index: Size,
) {
  require index < depth, message_size <= frame.size <= max_frame_size
  require block.size == block_size(frame.size, depth, index)
  spec start = share_size(message_size, depth, index)
  claim frame[..message_size] == (old frame)[..message_size]
  claim layout.differ_only_in(frame, old frame, depth, index)
  claim if block_of(frame[..message_size], depth, index).is_prefix_of(block) {
    block_of(frame, depth, index) == block
  }

  for at in block_size(message_size, depth, index)..block.size {
    invariant every i in start..at { model.term(frame, place(depth, index, i)) == block[i] }

    frame[at * depth + index] = block[at]
  }

  proof layout.block_is_strided(frame, depth, index)
  proof layout.block_is_strided(frame[..message_size], depth, index)
}

// A frame's blanks, sorted into their blocks in one pass, so that no block has to search them all.
// Each block has a bit for each of its positions.
pub type Blanks {
  words: Words,
  // What they were sorted from. Only proofs see these.
  pub readonly positions: ProofOnly<List<u16>>,
  pub readonly depth: ProofOnly<Depth>,
}
  claim marks_just(@words, @positions, @depth)

type Words = [[u64; 4]; max_depth]

spec fn is_marked(words: Words, index: Int, at: Int) -> Bool {
  0 <= index < max_depth and 0 <= at < 256 and has_bit(words[index][at / 64], at % 64)
}

spec fn marks_just(words: Words, positions: [u16], depth: Depth) -> Bool {
  every index in 0..depth {
    every at in 0..256 {
      is_marked(words, index, at) == is_declared(positions, depth, index, at)
    }
  }
}

pub fn Blanks.new(positions: [u16], depth: Depth) -> Blanks {
  require every position in positions { position < depth * field.period }
  claim result.positions == positions, result.depth == depth

  // No blank is marked to start with.
  proof bits.zero_has_none()
  var words: Words = [[0; 4]; max_depth]
  for done, position in positions {
    invariant marks_just(words, positions[..done], depth)

    at = position / depth

    // This marks one more blank, and leaves the others as they were.
    proof bits.sets_bit(words[position % depth][at / 64], at % 64)
    words[position % depth][at / 64] |= u64(1) << (at % 64)
  }

  Blanks { words, positions: proof_only(positions), depth: proof_only(depth) }
}

// Lists the positions of one block's blanks in that block, and returns how many there are.
pub fn Blanks.list(self, edit slots: [u8; 256], index: Size) -> Size {
  require index < max_depth
  claim result <= 256
  claim if index < @depth {
    every at: u8 {
      slots[..result].has(at) == is_declared(@positions, @depth, index, at)
    }
  }

  var count = 0
  for number, word in @words[index] {
    var rest = word
    while rest != 0 {
      decreases rest
      invariant 0 <= count <= number * 64 + rest.trailing_zeros()
      invariant every bit in 0..64 {
        if has_bit(rest, bit) { has_bit(word, bit) }
      }

      invariant every at: u8 {
        slots[..count].has(at)
          == (is_marked(@words, index, at)
            and (at / 64 < number or (at / 64 == number and not has_bit(rest, at % 64))))
      }

      // Each pass lists the lowest bit that's left, and clears just that one.
      proof bits.clears_lowest(rest)
      slots[count] = u8(number * 64 + rest.trailing_zeros())
      count += 1
      rest &= rest - 1
    }
  }

  count
}
