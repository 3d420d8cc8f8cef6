// A block of a frame is decoded as the same block would be alone.
import ../model { Framed, as_received, block_of, is_declared }
import ./distance
import ./layout
import ./lost

pub proof fn has_own_blanks(framed: Framed, index: Int, own: [u8]) {
  require framed.is_well_formed(), 0 <= index < framed.depth
  require every at: u8 {
    own.has(at) == is_declared(framed.blanks, framed.depth, index, at)
  }

  spec received = framed.received(index)
  claim model.is_well_formed(received.bytes, own, framed.check_size)
  claim as_received(received.bytes, own, framed.check_size) == received

  layout.block_is_strided(framed.bytes, framed.depth, index)
  prove every at in own { at < received.bytes.size } by {
    prove is_declared(framed.blanks, framed.depth, index, at)
  }
}

pub proof fn too_many_blanks(framed: Framed, index: Int) {
  require framed.is_well_formed(), 0 <= index < framed.depth
  require framed.received(index).blank_count() > framed.check_size
  claim framed.is_too_damaged(index)

  if framed.hinted(index) is some(hinted) { lost.too_many_blanks(hinted) }
}

pub proof fn repair_is_no_failure(
  framed: Framed,
  index: Int,
  block: [u8],
  margin: Int,
  guesses: Int,
) {
  require framed.is_well_formed(), 0 <= index < framed.depth
  require framed.is_repaired(index, block, margin, guesses)
  claim not framed.is_tied(index) and not framed.is_too_damaged(index)
  claim margin <= framed.check_size and framed.received(index).could_be(block)
  claim margin >= 0 or (framed.hints is some(given) and given.confidence.has(0))

  if framed.hints is some(given) {
    layout.block_is_strided(given.confidence, framed.depth, index)
  }

  if framed.hinted(index) is some(hinted) { lost.repair_is_final(hinted, block, margin, guesses) }
}

pub proof fn failure_is_out_of_reach(framed: Framed, index: Int) {
  require framed.is_well_formed(), 0 <= index < framed.depth
  claim if framed.is_tied(index) or framed.is_too_damaged(index) {
    every sent: List<u8> { not framed.reaches(sent) }
  }
}

pub proof fn is_the_only_frame(framed: Framed, found: [u8], margins: [Int], guess_counts: [Int]) {
  require framed.is_well_formed(), found.size == framed.bytes.size, margins.size == framed.depth
  require framed.has_repairs(found, margins, guess_counts)
  claim every sent: List<u8> {
    if framed.reaches(sent) { found == sent }
  } by {
    prove every index in 0..framed.depth {
      block_of(found, framed.depth, index) == block_of(sent, framed.depth, index)
    } by {
      distance.one_in_reach(
        framed.received(index),
        block_of(found, framed.depth, index),
        block_of(sent, framed.depth, index),
      )
    }

    layout.same_blocks_are_same_frame(found, sent, framed.depth)
  }
}
