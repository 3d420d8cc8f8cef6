// How a block's margin moves from one guess to the next, and so which tries the search can skip.
import ../model { Hinted, Received }
import ./distance { blanks_before, errors_before }
import ./order { guessed, is_next }

proof fn blank_hides_error(received: Received, block: [u8], position: Int, end: Int) {
  require 0 <= position < received.bytes.size
  decreases end
  claim errors_before(received.with_blank(position), block, end)
    == errors_before(received, block, end)
      - Int(position < end and received.is_error(block, position))

  if end > 0 { blank_hides_error(received, block, position, end - 1) }
}

pub proof fn one_guess(hinted: Hinted, block: [u8], guesses: Int, position: Int) {
  require is_next(hinted, guesses, position)
  claim guessed(hinted, guesses + 1).margin(block)
    == guessed(hinted, guesses).margin(block)
      + if hinted.received.bytes[position] != model.term(block, position) { 1 } else { -1 }

  blank_hides_error(guessed(hinted, guesses), block, position, hinted.confidence.size)
}

proof fn blanks_hide_errors(few: Received, many: Received, block: [u8], end: Int) {
  require 0 <= end <= few.bytes.size, many.bytes == few.bytes
  require every at in 0..end {
    if few.is_blank[at] { many.is_blank[at] }
  }

  decreases end
  claim 0
    <= errors_before(few, block, end) - errors_before(many, block, end)
    <= blanks_before(many, end) - blanks_before(few, end)

  if end > 0 { blanks_hide_errors(few, many, block, end - 1) }
}

// Once the blanks have taken all that `min_margin` allows, more guesses gain nothing.
pub proof fn no_more_to_gain(hinted: Hinted, block: [u8], last: Int, later: Int) {
  require last <= later,
    guessed(hinted, last).blank_count() >= hinted.received.check_size - hinted.min_margin
  require guessed(hinted, later).margin(block) >= hinted.min_margin
  claim guessed(hinted, later).margin(block) == guessed(hinted, last).margin(block)

  blanks_hide_errors(guessed(hinted, last), guessed(hinted, later), block, hinted.confidence.size)
}

// It's a candidate with at most so many guesses.
pub spec fn is_reached(hinted: Hinted, block: [u8], guesses: Int) -> Bool {
  hinted.received.reaches(block, 0)
    or any fewer in 0..guesses + 1 { guessed(hinted, fewer).reaches(block, hinted.min_margin) }
}

// With all the guesses that can help.
pub spec fn is_last(hinted: Hinted, guesses: Int) -> Bool {
  0 <= guesses <= hinted.confidence.size
    and guessed(hinted, guesses).blank_count() >= hinted.received.check_size - hinted.min_margin
}

pub proof fn reaches_every_candidate(hinted: Hinted, block: [u8], last: Int) {
  require is_last(hinted, last)
  claim hinted.is_candidate(block) == is_reached(hinted, block, last)

  prove every guesses in 0..hinted.confidence.size + 1 {
    if hinted.after(guesses).reaches(block, hinted.min_margin) { is_reached(hinted, block, last) }
  } by {
    if guesses > last { no_more_to_gain(hinted, block, last, guesses) }
  }
}

// A try that has no odd check byte over finds whatever the one before it would have.
pub proof fn tries_pair_up(hinted: Hinted, block: [u8], guesses: Int, position: Int) {
  require guesses >= 0, is_next(hinted, guesses, position)
  require (
    hinted.received.check_size - guessed(hinted, guesses + 1).blank_count() - hinted.min_margin
  ) % 2 == 0
  claim is_reached(hinted, block, guesses + 1)
    == (is_reached(hinted, block, guesses - 1)
      or guessed(hinted, guesses + 1).reaches(block, hinted.min_margin))

  one_guess(hinted, block, guesses, position)
}

// The same as the model's `is_best_margin`, among the first `last` guesses.
pub spec fn is_best_up_to(
  hinted: Hinted,
  block: [u8],
  margin: Int,
  guesses: Int,
  last: Int,
) -> Bool {
  0 <= guesses <= last
    and guessed(hinted, guesses).margin(block) == margin
    and every other in 0..last + 1 {
      guessed(hinted, other).margin(block) <= margin - Int(other < guesses)
    }
}

pub proof fn best_of_all(hinted: Hinted, block: [u8], margin: Int, guesses: Int, last: Int) {
  require is_last(hinted, last),
    is_reached(hinted, block, last),
    not hinted.received.reaches(block, 0),
    is_best_up_to(hinted, block, margin, guesses, last)
  claim hinted.is_best_margin(block, margin, guesses) and margin >= hinted.min_margin

  prove every other in 0..hinted.confidence.size + 1 {
    hinted.after(other).margin(block) <= margin
  } by {
    if other > last and guessed(hinted, other).margin(block) >= hinted.min_margin {
      no_more_to_gain(hinted, block, last, other)
    }
  }

  prove every fewer in 0..guesses { hinted.after(fewer).margin(block) < margin }
}
