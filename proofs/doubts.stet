// Hints that doubt just the errors, and trust the other bytes fully, lead to the block that was
// sent.
import ../model { Hinted, Received }
import ./distance { blanks_before, errors_before }
import ./order { guessed, rank_before }
import ./repairs { overruled_before }

// Of the bytes that aren't blanks, the errors have a confidence of 1, and the others 255.
pub spec fn are_right(hinted: Hinted, sent: [u8]) -> Bool {
  every at in 0..hinted.confidence.size {
    hinted.received.is_blank[at]
      or hinted.confidence[at] == if hinted.received.is_error(sent, at) { 1 } else { 255 }
  }
}

proof fn errors_rank_first(hinted: Hinted, sent: [u8], at: Int, end: Int) {
  require are_right(hinted, sent),
    0 <= at < hinted.confidence.size,
    0 <= end <= hinted.confidence.size
  require not hinted.received.is_blank[at]
  decreases end
  claim if hinted.received.is_error(sent, at) {
    rank_before(hinted, at, end) <= errors_before(hinted.received, sent, end) - Int(at < end)
  } else {
    rank_before(hinted, at, end) >= errors_before(hinted.received, sent, end)
  }

  if end > 0 { errors_rank_first(hinted, sent, at, end - 1) }
}

proof fn guesses_are_errors(hinted: Hinted, sent: [u8], after: Received, end: Int) {
  require after.bytes == hinted.received.bytes, 0 <= end <= after.bytes.size
  require every at in 0..end {
    after.is_blank[at] == (hinted.received.is_blank[at] or hinted.received.is_error(sent, at))
  }

  decreases end
  claim errors_before(after, sent, end) == 0
  claim blanks_before(after, end)
    == blanks_before(hinted.received, end) + errors_before(hinted.received, sent, end)

  if end > 0 { guesses_are_errors(hinted, sent, after, end - 1) }
}

proof fn each_error_costs_one(hinted: Hinted, sent: [u8], end: Int) {
  require are_right(hinted, sent), 0 <= end <= hinted.confidence.size
  decreases end
  claim overruled_before(hinted, sent, end) == errors_before(hinted.received, sent, end)

  if end > 0 { each_error_costs_one(hinted, sent, end - 1) }
}

proof fn each_trusted_byte_costs_255(hinted: Hinted, after: Received, other: [u8], end: Int) {
  require after.bytes == hinted.received.bytes, 0 <= end <= after.bytes.size
  require every at in 0..end {
    after.is_blank[at] or (not hinted.received.is_blank[at] and hinted.confidence[at] == 255)
  }

  decreases end
  claim overruled_before(hinted, other, end) >= 255 * errors_before(after, other, end)

  if end > 0 { each_trusted_byte_costs_255(hinted, after, other, end - 1) }
}

pub proof fn right_hints_win(hinted: Hinted, sent: [u8]) {
  spec errors = hinted.received.error_count(sent)

  require are_right(hinted, sent), hinted.received.could_be(sent), hinted.received.check_size < 255
  require errors + hinted.received.blank_count() + hinted.min_margin <= hinted.received.check_size

  claim hinted.with_lost() == hinted and hinted.is_won_by(sent)

  after = guessed(hinted, errors)
  prove every at in 0..sent.size {
    after.is_blank[at] == (hinted.received.is_blank[at] or hinted.received.is_error(sent, at))
  } by {
    if not hinted.received.is_blank[at] { errors_rank_first(hinted, sent, at, sent.size) }
  }

  guesses_are_errors(hinted, sent, after, sent.size)
  each_error_costs_one(hinted, sent, sent.size)

  // A block that overrules no trusted byte differs only at those guesses, so it's in reach of the
  // same try. And one trusted byte outweighs all the errors.
  prove every other: List<u8> {
    if hinted.is_candidate(other) and hinted.overruled_by(other) < 255 { other == sent }
  } by {
    each_trusted_byte_costs_255(hinted, after, other, sent.size)
    distance.one_in_reach(after, other, sent)
  }
}
