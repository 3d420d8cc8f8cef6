// What the laws in proved.stet need to know about the model.
import ../model { Hinted, as_received }
import ./distance { blanks_before, errors_before }
import ./order { guessed, rank_before }

pub proof fn no_more_than_declared(bytes: [u8], blanks: [u8], check_size: Int, count: Int) {
  require model.is_well_formed(bytes, blanks, check_size), 0 <= count <= blanks.size
  decreases count
  claim as_received(bytes, blanks[..count], check_size).blank_count() <= count

  if count > 0 { no_more_than_declared(bytes, blanks, check_size, count - 1) }
}

// A winner rules out a tie, another winner, and there being no candidate.
pub proof fn outcomes_differ(hinted: Hinted, winner: [u8]) {
  require hinted.is_won_by(winner)
  claim not hinted.is_tied() and not hinted.has_no_candidate()
  claim every block: List<u8> {
    if hinted.is_won_by(block) { block == winner }
  }
}

// Of the bytes that aren't blanks, just the errors have no confidence.
pub spec fn are_right(hinted: Hinted, sent: [u8]) -> Bool {
  every at in 0..hinted.confidence.size {
    hinted.received.is_blank[at]
      or (hinted.confidence[at] == 0) == hinted.received.is_error(sent, at)
  }
}

proof fn errors_rank_first(hinted: Hinted, sent: [u8], at: Int, end: Int) {
  require are_right(hinted, sent),
    0 <= at < hinted.confidence.size,
    0 <= end <= hinted.confidence.size
  require not hinted.received.is_blank[at]
  decreases end
  claim if hinted.received.is_error(sent, at) {
    rank_before(hinted, at, end) <= errors_before(hinted.received, sent, end) - Int(at < end)
  } else {
    rank_before(hinted, at, end) >= errors_before(hinted.received, sent, end)
  }

  if end > 0 { errors_rank_first(hinted, sent, at, end - 1) }
}

pub proof fn guesses_are_errors(hinted: Hinted, sent: [u8], after: model.Received, end: Int) {
  require after.bytes == hinted.received.bytes, 0 <= end <= after.bytes.size
  require every at in 0..end {
    after.is_blank[at] == (hinted.received.is_blank[at] or hinted.received.is_error(sent, at))
  }

  decreases end
  claim errors_before(after, sent, end) == 0
  claim blanks_before(after, end)
    == blanks_before(hinted.received, end) + errors_before(hinted.received, sent, end)

  if end > 0 { guesses_are_errors(hinted, sent, after, end - 1) }
}

pub proof fn right_hints_win(hinted: Hinted, sent: [u8]) {
  spec errors = hinted.received.error_count(sent)

  require are_right(hinted, sent), hinted.received.could_be(sent)
  require errors + hinted.received.blank_count() + hinted.min_margin <= hinted.received.check_size

  claim hinted.is_won_by(sent)

  after = guessed(hinted, errors)
  prove every at in 0..sent.size {
    after.is_blank[at] == (hinted.received.is_blank[at] or hinted.received.is_error(sent, at))
  } by {
    if not hinted.received.is_blank[at] { errors_rank_first(hinted, sent, at, sent.size) }
  }

  guesses_are_errors(hinted, sent, after, sent.size)
  prove hinted.overruled_by(sent) == 0

  // A block that overrules nothing differs only at those guesses, so it's in reach of the same try.
  prove every other: List<u8> {
    if hinted.is_candidate(other) and hinted.overruled_by(other) <= 0 { other == sent }
  } by {
    prove every at in 0..sent.size {
      if hinted.received.is_error(other, at) { hinted.confidence[at] == 0 }
    }

    prove every at in 0..sent.size { not after.is_error(other, at) }
    prove after.error_count(other) == 0
    distance.one_in_reach(after, other, sent)
  }
}
