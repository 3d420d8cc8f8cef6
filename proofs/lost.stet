// What counting the lost bytes as blanks does to a block.
import ../model { Hinted, Received }
import ./distance { blanks_before }

// Just the lost bytes before `end` have been made blanks.
pub spec fn has_lost_before(after: Received, before: Received, confidence: [u8], end: Int) -> Bool {
  after.bytes == before.bytes
    and after.check_size == before.check_size
    and confidence.size == before.bytes.size
    and every at in 0..confidence.size {
      after.is_blank[at] == (before.is_blank[at] or (at < end and confidence[at] == 0))
    }
}

pub proof fn more_blanks(few: Received, many: Received, end: Int) {
  require 0 <= end <= few.bytes.size, many.bytes == few.bytes
  require every at in 0..end {
    if few.is_blank[at] { many.is_blank[at] }
  }

  decreases end
  claim blanks_before(few, end) <= blanks_before(many, end)

  if end > 0 { more_blanks(few, many, end - 1) }
}

pub proof fn none_is_lost(hinted: Hinted) {
  require not hinted.confidence.has(0)
  claim hinted.with_lost() == hinted
}

pub proof fn too_many_blanks(hinted: Hinted) {
  spec lost = hinted.with_lost()

  require lost.received.blank_count() > hinted.received.check_size
    or hinted.received.blank_count() > hinted.received.check_size

  claim lost.received.is_out_of_reach() and lost.has_no_candidate()

  // Lost bytes and guesses only add blanks, so no margin can get back up to 0.
  more_blanks(hinted.received, lost.received, hinted.confidence.size)
}

pub proof fn plain_repair_stands(hinted: Hinted, block: [u8]) {
  require not hinted.confidence.has(0), hinted.received.reaches(block, 0)
  claim hinted.ends_in_repair(block, hinted.received.margin(block), 0)
}

// A repair rules out both failures, and is the only block that can be within the limit.
pub proof fn repair_is_final(hinted: Hinted, block: [u8], margin: Int, guesses: Int) {
  require hinted.ends_in_repair(block, margin, guesses)
  claim not hinted.ends_in_tie() and not hinted.ends_too_damaged()
  claim margin <= hinted.received.check_size - hinted.with_lost().received.blank_count()
  claim margin >= 0 or (hinted.confidence.has(0) and hinted.received.reaches(block, 0))
  claim hinted.received.could_be(block)
  claim every sent: List<u8> {
    if hinted.received.reaches(sent, 0) { sent == block }
  }

  if not hinted.confidence.has(0) { none_is_lost(hinted) }
  more_blanks(
    hinted.with_lost().received,
    hinted.with_lost().after(guesses),
    hinted.confidence.size,
  )
  if hinted.received.reaches(block, 0) { distance.is_the_only_one(hinted.received, block) }
}
