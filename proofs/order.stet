// Taking the least trusted byte that's left, again and again, follows the model's order of guesses.
import ../model { Hinted, Received }
import ./distance { blanks_before }

// The model's `after`, which proofs needn't look inside.
pub spec fn guessed(hinted: Hinted, guesses: Int) -> Received {
  opaque

  claim result == hinted.after(guesses)
  claim result.bytes == hinted.received.bytes and result.check_size == hinted.received.check_size

  hinted.after(guesses)
}

pub spec fn rank_before(hinted: Hinted, at: Int, end: Int) -> Int {
  claim result >= 0
  claim result == range_list(0, end).count(other => hinted.is_guessed_before(other, at))

  if end <= 0 {
    0
  } else {
    rank_before(hinted, at, end - 1) + Int(hinted.is_guessed_before(end - 1, at))
  }
}

pub proof fn blanks_after(hinted: Hinted, guesses: Int) {
  claim every at in 0..hinted.confidence.size {
    guessed(hinted, guesses).is_blank[at]
      == (hinted.received.is_blank[at] or rank_before(hinted, at, hinted.confidence.size) < guesses)
  }
}

pub proof fn starts_with_none(hinted: Hinted) { claim guessed(hinted, 0) == hinted.received }

proof fn rank_rises(hinted: Hinted, a: Int, b: Int, end: Int) {
  require hinted.is_guessed_before(a, b)
  decreases end
  claim rank_before(hinted, b, end) >= rank_before(hinted, a, end) + Int(a < end)

  if end > 0 { rank_rises(hinted, a, b, end - 1) }
}

proof fn rank_is_guesses(hinted: Hinted, so_far: Received, next: Int, end: Int) {
  require 0 <= end <= hinted.confidence.size, so_far.bytes.size == hinted.confidence.size
  require every at in 0..end {
    so_far.is_blank[at] == (hinted.received.is_blank[at] or hinted.is_guessed_before(at, next))
  }

  decreases end
  claim rank_before(hinted, next, end)
    == blanks_before(so_far, end) - blanks_before(hinted.received, end)

  if end > 0 { rank_is_guesses(hinted, so_far, next, end - 1) }
}

// After so many guesses, the next one is at this position.
pub spec fn is_next(hinted: Hinted, guesses: Int, position: Int) -> Bool {
  0 <= position < hinted.confidence.size
    and not guessed(hinted, guesses).is_blank[position]
    and guessed(hinted, guesses + 1) == guessed(hinted, guesses).with_blank(position)
}

pub proof fn least_is_next(hinted: Hinted, guesses: Int, least: Int) {
  spec size = hinted.confidence.size
  spec so_far = guessed(hinted, guesses)

  require 0 <= least < size,
    not so_far.is_blank[least],
    so_far.blank_count() == hinted.received.blank_count() + guesses
  require every at in 0..size {
    so_far.is_blank[at] or not hinted.is_guessed_before(at, least)
  }

  claim is_next(hinted, guesses, least)
  claim guessed(hinted, guesses + 1).blank_count() == so_far.blank_count() + 1

  blanks_after(hinted, guesses)
  prove every at in 0..size {
    if hinted.is_guessed_before(least, at) {
      rank_before(hinted, at, size) > rank_before(hinted, least, size)
    }
  } by {
    rank_rises(hinted, least, at, size)
  }

  rank_is_guesses(hinted, so_far, least, size)
  prove every at in 0..size {
    guessed(hinted, guesses + 1).is_blank[at] == (so_far.is_blank[at] or at == least)
  }
}

// The list starts with the first `count` guesses.
pub spec fn is_order(hinted: Hinted, positions: [u8], count: Int) -> Bool {
  count <= positions.size and every at in 0..count { is_next(hinted, at, positions[at]) }
}
