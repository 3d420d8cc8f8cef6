// Laws about several calls, in a sender's words. They count the damage for themselves, so they'd
// fail if model.stet had the wrong idea of a valid block, a margin, a lost byte or the order of
// guesses. Nothing imports this file, which is only here for its proofs. The numbered rules are
// those in NOTES.md.
import ./model { Framed, Hinted, Hints, as_received }
import ./proofs/blanks as declaring
import ./proofs/distance
import ./proofs/doubts
import ./proofs/dropouts
import ./proofs/fades
import ./proofs/outcomes
import ./reedsolomon { Codec, Depth, UnreadableFrame }

// A byte that arrived wrong, and that wasn't declared a blank.
spec fn is_wrong(sent: [u8], arrived: [u8], blanks: [u8], at: Int) -> Bool {
  sent.get(at) != arrived.get(at) and every blank in blanks { blank != at }
}

spec fn wrong_count(sent: [u8], arrived: [u8], blanks: [u8]) -> Int {
  range_list(0, sent.size).count(at => is_wrong(sent, arrived, blanks, at))
}

// Rule 1. Whatever arrives in place of an encoded message, both decoders give the message back if
// twice the errors plus the blanks don't exceed the check bytes.
pub fn message_comes_back(
  codec: Codec,
  message: [u8],
  arrived: [u8],
  blanks: [u8],
  confidence: [u8],
  min_margin: Size,
) -> ProofOnly<Bool> {
  require arrived.size == message.size + codec.check_size, arrived.size <= 255
  require confidence.size == arrived.size, every blank in blanks { blank < arrived.size }
  claim succeeds and result

  var sent = copy arrived, plain = copy arrived, hinted = copy arrived
  codec.encode(message, edit sent)
  is_plain_right = (codec.decode(edit plain, blanks).message() == message) catch _ { false }
  is_hinted_right = (codec.decode_with_hints(edit hinted, confidence, min_margin, blanks).message()
      == message) catch _ {
    false
  }

  spec received = as_received(arrived, blanks, codec.check_size)
  proof declaring.no_more_than_declared(arrived, blanks, codec.check_size, blanks.size)
  prove received.error_count(sent) == wrong_count(sent, arrived, blanks)
  spec is_within_limit = 2 * wrong_count(sent, arrived, blanks) + blanks.size <= codec.check_size
  proof_only(not is_within_limit or (is_plain_right and is_hinted_right))
}

// Rule 7. If the wrong bytes have a confidence of 1 and the others 255, each wrong byte takes one
// check byte and not two. A blank's confidence doesn't matter. Only a block that plain decoding
// took for another message can go wrong then.
pub fn right_hints_double_the_limit(
  codec: Codec,
  message: [u8],
  arrived: [u8],
  blanks: [u8],
  confidence: [u8],
  min_margin: Size,
) -> ProofOnly<Bool> {
  require arrived.size == message.size + codec.check_size, arrived.size <= 255
  require confidence.size == arrived.size, every blank in blanks { blank < arrived.size }
  claim succeeds and result

  var sent = copy arrived, plain = copy arrived, hinted = copy arrived
  codec.encode(message, edit sent)
  needs_hints = (codec.decode(edit plain, blanks).margin < 0) catch _ { true }
  is_right = (codec.decode_with_hints(edit hinted, confidence, min_margin, blanks).message()
      == message) catch _ {
    false
  }

  spec are_hints_right = every at in 0..sent.size {
    (any blank in blanks { blank == at })
      or confidence[at] == if sent[at] == arrived[at] { 255 } else { 1 }
  }

  spec declared = range_list(0, sent.size).count(at => any blank in blanks { blank == at })
  spec is_within_limit =
    wrong_count(sent, arrived, blanks) + declared + min_margin <= codec.check_size
  spec received = as_received(arrived, blanks, codec.check_size)
  prove received.error_count(sent) == wrong_count(sent, arrived, blanks)
  proof if are_hints_right and is_within_limit {
    doubts.right_hints_win(Hinted { received, confidence, min_margin }, sent)
    outcomes.outcomes_differ(Hinted { received, confidence, min_margin }, sent)
  }

  proof_only(not (needs_hints and are_hints_right and is_within_limit) or is_right)
}

// A byte that's declared a blank, or has a confidence of 0, or both.
spec fn is_missing(blanks: [u8], confidence: [u8], at: Int) -> Bool {
  confidence.get(at) == some(0) or any blank in blanks { blank == at }
}

// Each missing byte takes one check byte, whether or not it's wrong, and each other error two. If
// that leaves `min_margin`, or there are enough and no other errors, the message comes back with no
// guess. With less margin it may lose a contest, but it's reported in the same way if it wins. Only
// a block that plain decoding took for another can go wrong otherwise.
pub fn lost_bytes_are_blanks(
  codec: Codec,
  message: [u8],
  arrived: [u8],
  blanks: [u8],
  confidence: [u8],
  min_margin: Size,
) -> ProofOnly<Bool> {
  require arrived.size == message.size + codec.check_size, arrived.size <= 255
  require confidence.size == arrived.size, every blank in blanks { blank < arrived.size }
  claim succeeds and result

  var sent = copy arrived, plain = copy arrived, hinted = copy arrived
  codec.encode(message, edit sent)
  is_mistaken = (codec.decode(edit plain, blanks).margin >= 0 and plain != sent) catch _ { false }

  spec positions = range_list(0, sent.size)
  spec missing = positions.count(at => is_missing(blanks, confidence, at))
  spec errors = positions.count(
    at => sent.get(at) != arrived.get(at) and not is_missing(blanks, confidence, at)
  )
  spec margin = codec.check_size - missing - 2 * errors
  spec received = as_received(arrived, blanks, codec.check_size).with_lost(confidence)
  prove received.error_count(sent) == errors
  prove received.blank_count() == missing
  proof if margin >= 0 { distance.is_the_only_one(received, sent) }
  spec is_certain = not is_mistaken and margin >= 0 and (margin >= min_margin or errors == 0)
  proof if margin >= 0 and errors == 0 {
    outcomes.no_errors_wins(
      Hinted { received: as_received(arrived, blanks, codec.check_size), confidence, min_margin },
      sent,
    )
  }

  decoded = codec.decode_with_hints(edit hinted, confidence, min_margin, blanks) catch _ {
    return proof_only(not is_certain)
  }

  spec is_right = decoded.message() == message and decoded.margin == margin and decoded.guesses == 0
  proof_only(is_right or not (is_certain or (hinted == sent and margin >= 0)))
}

// Rule 6. If all the damage is in missing bytes, and there are no more of those than check bytes, a
// wrong message has a margin below 0. That holds even where plain decoding takes the block for
// another.
pub fn dropout_is_repaired_or_flagged(
  codec: Codec,
  message: [u8],
  arrived: [u8],
  blanks: [u8],
  confidence: [u8],
  min_margin: Size,
) -> ProofOnly<Bool> {
  require arrived.size == message.size + codec.check_size, arrived.size <= 255
  require confidence.size == arrived.size, every blank in blanks { blank < arrived.size }
  claim succeeds and result

  var sent = copy arrived, hinted = copy arrived
  codec.encode(message, edit sent)

  spec missing = range_list(0, sent.size).count(at => is_missing(blanks, confidence, at))
  spec is_dropout = missing <= codec.check_size and every at in 0..sent.size {
    arrived[at] == sent[at] or is_missing(blanks, confidence, at)
  }

  spec received = as_received(arrived, blanks, codec.check_size)
  proof if is_dropout {
    dropouts.block_ends_well(Hinted { received, confidence, min_margin }, sent)
  }

  decoded = codec.decode_with_hints(edit hinted, confidence, min_margin, blanks) catch _ {
    return proof_only(not is_dropout)
  }

  proof_only(not is_dropout or decoded.message() == message or decoded.margin < 0)
}

// Rule 1 for a frame. Whatever arrives in one run of an encoded frame, both decoders give the
// message back if the run has up to depth * (check_size / 2) bytes with no blanks, or up to
// depth * check_size as just the blanks.
pub fn message_survives_a_fade(
  codec: Codec,
  depth: Depth,
  message: [u8],
  arrived: [u8],
  start: Size,
  length: Size,
  blanks: [u16],
  confidence: [u8],
  min_margin: Size,
) -> ProofOnly<Bool> {
  require arrived.size == message.size + depth * codec.check_size, arrived.size <= depth * 255
  require confidence.size == arrived.size, start + length <= arrived.size
  claim succeeds and result

  var sent = copy arrived, plain = copy arrived, hinted = copy arrived
  codec.encode_frame(message, edit sent, depth)
  is_plain_right = (codec.decode_frame(edit plain, depth, blanks).message() == message) catch _ {
    false
  }

  is_hinted_right = (codec.decode_frame_with_hints(
    edit hinted,
    depth,
    confidence,
    min_margin,
    blanks,
  ).message() == message) catch _ {
    false
  }

  spec end = start + length
  spec is_one_run = every at in 0..sent.size { start <= at < end or arrived[at] == sent[at] }
  spec is_declared = (every blank in blanks { start <= blank < end }) and every at in start..end {
    any blank in blanks { blank == at }
  }

  spec is_within_limit = (blanks == [] and length <= depth * (codec.check_size / 2))
    or (is_declared and length <= depth * codec.check_size)
  spec framed = Framed { bytes: arrived, blanks, depth, check_size: codec.check_size, hints: none }
  proof if is_one_run and is_within_limit { fades.run_is_in_reach(framed, sent, start, end) }

  proof_only(not (is_one_run and is_within_limit) or (is_plain_right and is_hinted_right))
}

spec fn is_missing_from_frame(blanks: [u16], confidence: [u8], at: Int) -> Bool {
  confidence.get(at) == some(0) or any blank in blanks { blank == at }
}

// Rule 6 for a frame. If all of a frame's damage is in missing bytes, and no block has more of
// those than check bytes, a wrong message has a margin below 0.
pub fn frame_dropout_is_repaired_or_flagged(
  codec: Codec,
  depth: Depth,
  message: [u8],
  arrived: [u8],
  blanks: [u16],
  confidence: [u8],
  min_margin: Size,
) -> ProofOnly<Bool> {
  require arrived.size == message.size + depth * codec.check_size, arrived.size <= depth * 255
  require confidence.size == arrived.size, every blank in blanks { blank < arrived.size }
  claim succeeds and result

  var sent = copy arrived, hinted = copy arrived
  codec.encode_frame(message, edit sent, depth)

  spec missing = range_list(0, sent.size).map(at => is_missing_from_frame(blanks, confidence, at))
  spec is_dropout = (every at in 0..sent.size { arrived[at] == sent[at] or missing[at] })
    and every index in 0..depth {
      range_list(0, sent.size).count(at => at % depth == index and missing.get(at) == some(true))
        <= codec.check_size
    }

  spec hints = Hints { confidence, min_margin }
  spec framed = Framed { bytes: arrived, blanks, depth, check_size: codec.check_size, hints }
  proof if is_dropout { dropouts.frame_ends_well(framed, sent, missing) }

  decoded = codec.decode_frame_with_hints(
    edit hinted,
    depth,
    confidence,
    min_margin,
    blanks,
  ) catch UnreadableFrame(failure) {
    prove framed.is_tied(failure.block) or framed.is_too_damaged(failure.block)
    return proof_only(not is_dropout)
  }

  prove decoded.describes(framed, hinted)
  proof_only(not is_dropout or decoded.message() == message or decoded.margin < 0)
}
