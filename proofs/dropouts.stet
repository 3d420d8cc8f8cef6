// How a decode with hints ends when all the damage is in lost bytes and blanks.
import ../model { Framed, Hinted, Received, block_of, is_declared }
import ./distance { blanks_before }
import ./layout { place, share_size }
import ./outcomes

pub proof fn block_ends_well(hinted: Hinted, sent: [u8]) {
  spec lost = hinted.with_lost().received

  require lost.could_be(sent), lost.blank_count() <= lost.check_size
  require every at in 0..sent.size { not lost.is_error(sent, at) }

  claim not hinted.ends_in_tie() and not hinted.ends_too_damaged()
  claim every block: List<u8> {
    every margin: Int {
      every guesses: Int {
        if hinted.ends_in_repair(block, margin, guesses) { block == sent or margin < 0 }
      }
    }
  }

  outcomes.no_errors_wins(hinted, sent)
  distance.is_the_only_one(lost, sent)
}

// How many of a frame's first `end` bytes are missing from one block.
spec fn missing_before(missing: [Bool], depth: Int, index: Int, end: Int) -> Int {
  require depth > 0

  range_list(0, end).count(at => at % depth == index and missing.get(at) == some(true))
}

proof fn missing_are_blanks(lost: Received, missing: [Bool], depth: Int, index: Int, end: Int) {
  require 0 <= index < depth, 0 <= end, share_size(end, depth, index) <= lost.bytes.size
  require every at in 0..lost.bytes.size {
    missing.get(place(depth, index, at)) == some(lost.is_blank[at])
  }

  decreases end
  claim blanks_before(lost, share_size(end, depth, index))
    == missing_before(missing, depth, index, end)

  if end > 0 { missing_are_blanks(lost, missing, depth, index, end - 1) }
}

// `missing` marks the frame's blanks and lost bytes. They have all the damage, and no block has
// more of them than check bytes.
pub spec fn is_dropout(framed: Framed, sent: [u8], missing: [Bool]) -> Bool {
  framed.is_well_formed()
    and sent.size == framed.bytes.size
    and missing.size == sent.size
    and framed.hints is some(given)
    and (every at in 0..sent.size {
      missing[at] == (given.confidence[at] == 0 or any blank in framed.blanks { blank == at })
    })
    and (every at in 0..sent.size { framed.bytes[at] == sent[at] or missing[at] })
    and every index in 0..framed.depth {
      missing_before(missing, framed.depth, index, sent.size) <= framed.check_size
    }
}

// This block is repaired, and is either the one that was sent or has a margin below 0.
spec fn ends_well(framed: Framed, sent: [u8], index: Int) -> Bool {
  require framed.is_well_formed(), 0 <= index < framed.depth

  not framed.is_tied(index) and not framed.is_too_damaged(index) and every block: List<u8> {
    every margin: Int {
      every guesses: Int {
        if framed.is_repaired(index, block, margin, guesses) {
          block == block_of(sent, framed.depth, index) or margin < 0
        }
      }
    }
  }
}

proof fn one_block_ends_well(framed: Framed, sent: [u8], missing: [Bool], index: Int) {
  require is_dropout(framed, sent, missing), 0 <= index < framed.depth
  require model.is_valid_frame(sent, framed.depth, framed.check_size)
  claim ends_well(framed, sent, index)

  depth = framed.depth
  if framed.hints is some(given) and framed.hinted(index) is some(hinted) {
    lost = hinted.with_lost().received
    layout.block_is_strided(sent, depth, index)
    layout.block_is_strided(framed.bytes, depth, index)
    layout.block_is_strided(given.confidence, depth, index)
    prove every at in 0..lost.bytes.size {
      missing.get(place(depth, index, at)) == some(lost.is_blank[at])
    } by {
      prove is_declared(framed.blanks, depth, index, at)
        == any blank in framed.blanks { blank == place(depth, index, at) }
    }

    missing_are_blanks(lost, missing, depth, index, sent.size)
    block_ends_well(hinted, block_of(sent, depth, index))
  }
}

// A decode could give this frame, and no block of it has a margin below 0.
pub spec fn is_supported(framed: Framed, found: [u8], margins: [Int], guess_counts: [Int]) -> Bool {
  framed.is_well_formed()
    and found.size == framed.bytes.size
    and margins.size == framed.depth
    and framed.has_repairs(found, margins, guess_counts)
    and every margin in margins { margin >= 0 }
}

pub proof fn frame_ends_well(framed: Framed, sent: [u8], missing: [Bool]) {
  require is_dropout(framed, sent, missing)
  require model.is_valid_frame(sent, framed.depth, framed.check_size)
  claim every index in 0..framed.depth {
    not framed.is_tied(index) and not framed.is_too_damaged(index)
  }

  claim every found: List<u8> {
    every margins: List<Int> {
      every guess_counts: List<Int> {
        if is_supported(framed, found, margins, guess_counts) { found == sent }
      }
    }
  } by {
    layout.same_blocks_are_same_frame(found, sent, framed.depth)
  }

  prove every index in 0..framed.depth { ends_well(framed, sent, index) } by {
    one_block_ends_well(framed, sent, missing, index)
  }
}
