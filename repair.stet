// The changes that would turn a received block into a valid one. Decoding works these out without
// touching the block, and applies them last.
import ./field
import ./interleaving { Depth }
import ./model { block_of }
import ./proofs/distance
import ./proofs/layout

must not panic

// For each of the first `size` positions, `flips` has the bits that are wrong there.
pub type Repair {
  size: Size = 0,
  position_slots: [u8; field.period] = [0; field.period],
  flip_slots: [u8; field.period] = [0; field.period],
} where size <= field.period
  claim every i in 0..@size { @flip_slots[i] != 0 }
  claim every i in 0..@size {
    every j in 0..i { @position_slots[j] < @position_slots[i] }
  }

  // Unused slots are zero, so two repairs that make the same changes are `==`.
  claim every i in @size..field.period { @position_slots[i] == 0 and @flip_slots[i] == 0 }

pub fn Repair.new() -> Repair {
  claim result.positions() == [] and every at in 0..256 { result.flips_at(at) == 0 }

  Repair {}
}

// The bits that it changes at a position.
pub spec fn Repair.flips_at(self, at: Int) -> u8 {
  opaque

  claim (result != 0) == any position in @position_slots[..@size] { position == at }
  claim every i in 0..@size {
    if @position_slots[i] == at { result == @flip_slots[i] }
  }

  i = @position_slots[..@size].find_where(position => position == at) else return 0
  @flip_slots[i]
}

pub spec fn Repair.flips(self, block_size: Int) -> [u8] {
  opaque

  claim result.size == max(block_size, 0)
  claim every at in 0..block_size { result[at] == @flips_at(at) }

  range_list(0, block_size).map(at => @flips_at(at))
}

// The block that it would make of this one.
pub spec fn Repair.applied_to(self, block: [u8]) -> [u8] {
  distance.difference(block, @flips(block.size))
}

// In rising order.
pub fn Repair.positions(self) -> [u8] { @position_slots[..@size] }

// Whether every change is before the position `end`.
pub fn Repair.fits(self, end: Size) -> Bool {
  claim result == every position in @positions() { position < end }

  @size == 0 or @position_slots[@size - 1] < end
}

// The same for a `proved require`, where calling `fits` would break an importer's `must not panic`.
pub spec fn Repair.is_before(self, end: Int) -> Bool {
  every position in @position_slots[..@size] { position < end }
}

pub fn Repair.add(edit self, position: u8, flips: u8) {
  require @size < field.period, @fits(position), flips != 0
  claim @positions() == (old self).positions() + [position]
  claim every at in 0..256 {
    @flips_at(at) == if at == position { flips } else { (old self).flips_at(at) }
  }

  @position_slots[@size] = position
  @flip_slots[@size] = flips
  @size += 1
}

pub fn Repair.apply(self, edit block: [u8]) {
  require @fits(block.size)
  claim block == @applied_to(old block)
  claim every position in @positions() { block[position] != (old block)[position] }
  claim every at in 0..block.size {
    block[at] == (old block)[at] or any position in @positions() { position == at }
  }

  for at, position in @positions() {
    invariant every i in 0..block.size {
      block[i]
        == (old block)[i] ^ if at > 0 and i <= @position_slots[at - 1] { @flips_at(i) } else { 0 }
    }

    block[position] ^= @flip_slots[at]
  }
}

// Makes the same changes to a block that's interleaved with others.
pub fn Repair.apply_in_frame(self, edit frame: [u8], depth: Depth, index: Size) {
  require index < depth, @fits(interleaving.block_size(frame.size, depth, index))
  claim block_of(frame, depth, index) == @applied_to(block_of(old frame, depth, index))
  claim layout.differ_only_in(frame, old frame, depth, index)

  for at, position in @positions() {
    invariant every i in 0..frame.size {
      frame[i]
        == (old frame)[i]
          ^ if i % depth == index and at > 0 and i / depth <= @position_slots[at - 1] {
            @flips_at(i / depth)
          } else {
            0
          }
    }

    frame[Int(position) * depth + index] ^= @flip_slots[at]
  }

  proof layout.block_is_strided(frame, depth, index)
  proof layout.block_is_strided(old frame, depth, index)
  prove every at in 0..block_of(frame, depth, index).size {
    block_of(frame, depth, index)[at] == block_of(old frame, depth, index)[at] ^ @flips_at(at)
  }
}

proof fn same_first_changes(a: Repair, b: Repair, count: Int) {
  require 0 <= count <= field.period, every at in 0..256 { a.flips_at(at) == b.flips_at(at) }
  decreases count
  claim min(a.size, count) == min(b.size, count)
  claim every i in 0..count {
    a.position_slots[i] == b.position_slots[i] and a.flip_slots[i] == b.flip_slots[i]
  }

  if count > 0 {
    same_first_changes(a, b, count - 1)
    if count <= a.size { next_is_no_later(a, b, count - 1) }
    if count <= b.size { next_is_no_later(b, a, count - 1) }
  }
}

proof fn next_is_no_later(a: Repair, b: Repair, next: Int) {
  require 0 <= next < a.size, b.flips_at(a.position_slots[next]) != 0
  require every i in 0..next { a.position_slots[i] == b.position_slots[i] }
  claim next < b.size and b.position_slots[next] <= a.position_slots[next]
}

// Comparing two repairs is as good as comparing the blocks that they'd make.
pub proof fn same_block_is_same_repair(a: Repair, b: Repair, block: [u8]) {
  require block.size <= field.period, a.fits(block.size), b.fits(block.size)
  claim (a == b) == (a.applied_to(block) == b.applied_to(block))

  if a.applied_to(block) == b.applied_to(block) {
    prove every at in 0..256 { a.flips_at(at) == b.flips_at(at) } by {
      if at < block.size {
        prove a.applied_to(block)[at] == block[at] ^ a.flips_at(at)
        prove b.applied_to(block)[at] == block[at] ^ b.flips_at(at)
      } else {
        prove a.flips_at(at) == 0 and b.flips_at(at) == 0
      }
    }

    same_first_changes(a, b, field.period)
  }
}
