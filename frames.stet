// Frames, for messages that are too long for a block or that have to survive a long fade.
//
// A frame is a message followed by the check bytes of `depth` blocks. Its bytes are dealt out to
// those blocks in turn, right through the check bytes, so a run of damage is shared among them.

part of reedsolomon

// How many blocks a frame has, from 1 to 32.
pub type Depth = interleaving.Depth

pub const max_frame_size = interleaving.max_frame_size

// The arguments don't describe a frame of this codec and depth.
pub type BadFrameInput =
  | message_too_long
  | wrong_frame_size
  | blank_outside_frame(u16)
  | wrong_confidence_size

BadFrameInput is Shown {
  fn text(self) -> Text {
    match self {
      :message_too_long => "the message is too long for a frame of this depth"
      :wrong_frame_size => "the frame isn't the size of a message and its check bytes"
      :blank_outside_frame(position) => "the blank at {position} is past the end of the frame"
      :wrong_confidence_size => "there has to be one confidence for each byte of the frame"
    }
  }
}

// It names something that really is wrong with a decoder's arguments.
spec fn BadFrameInput.is_true_of(self, framed: Framed) -> Bool {
  size = framed.bytes.size
  match self {
    :wrong_frame_size => not (framed.depth * framed.check_size <= size <= framed.depth * 255)
    :blank_outside_frame(position) => framed.blanks.has(position) and position >= size
    :wrong_confidence_size => framed.hints is some(given) and given.confidence.size != size
    :message_too_long => false
  }
}

// The lowest-numbered block of a frame that couldn't be repaired, counting from 0, and why.
pub data UnreadableFrame { block: Size, reason: Unreadable }

UnreadableFrame is Shown {
  fn text(self) -> Text { "block {@block} of the frame can't be read: {@reason}" }
}

// That block has that fault, and no earlier one has either.
spec fn UnreadableFrame.is_true_of(self, framed: Framed) -> Bool {
  framed.is_well_formed()
    and @block < framed.depth
    and (match @reason {
      :tie => framed.is_tied(@block)
      :too_damaged => framed.is_too_damaged(@block)
    })
    and every earlier in 0..@block {
      not framed.is_tied(earlier) and not framed.is_too_damaged(earlier)
    }
}

// It has its own copy of the message, so the frame's buffer can be used again at once.
pub type DecodedFrame {
  // Repairs are made in this copy of the frame, until every block is known to have one.
  frame_slots: [u8; max_frame_size] = [0; max_frame_size],
  message_size: Size,
  changed_room: Room = :few([0; room.few_size]),
  changed_count: Size = 0,
  // The lowest margin of any block. Below 0, the message may be wrong, as for a block alone.
  pub readonly margin: Int,
  // The total of the blocks' guesses.
  pub readonly guesses: Size = 0,
  // Each block's own margin and guesses. Only proofs see them.
  margins: ProofOnly<List<Int>> = proof_only([]),
  guess_counts: ProofOnly<List<Int>> = proof_only([]),
} where message_size <= max_frame_size, changed_count <= changed_room.slots().size

pub fn DecodedFrame.message(self) -> [u8] { @frame_slots[..@message_size] }

// The positions in the frame whose bytes were changed, in rising order. Check bytes count too.
pub fn DecodedFrame.changed(self) -> [u16] { @changed_room.slots()[..@changed_count] }

// Each block of `repaired` is the answer that it would get alone, and this is the report of them.
internal spec fn DecodedFrame.describes(self, framed: Framed, repaired: [u8]) -> Bool {
  framed.is_well_formed()
    and are_changes(@changed(), framed.bytes, repaired, repaired.size)
    and @message() == repaired[..repaired.size - framed.depth * framed.check_size]
    and @margins.size == framed.depth
    and framed.has_repairs(repaired, @margins, @guess_counts)
    and @margins.has(@margin)
    and (every margin in @margins { @margin <= margin })
    and @guesses == @guess_counts.sum()
}

pub fn Codec.max_frame_message_size(self, depth: Depth) -> Size {
  claim result + depth * @check_size == depth * 255

  depth * @max_message_size()
}

// Returns none if the message is too long for any frame.
pub fn Codec.least_depth(self, message_size: Size) -> Depth? {
  claim if result is some(depth) {
    message_size + depth * @check_size <= depth * 255
      and every fewer in 1..depth { message_size + fewer * @check_size > fewer * 255 }
  } else {
    every depth in 1..=32 { message_size + depth * @check_size > depth * 255 }
  }

  Depth.of(max(1, message_size.ceil_div(@max_message_size())))
}

// Fills `frame` with the message and then `depth` blocks' check bytes. It has to be exactly that
// size.
pub fn Codec.encode_frame(self, message: [u8], edit frame: [u8], depth: Depth) fails BadFrameInput {
  spec frame_size = message.size + depth * @check_size
  claim fails == (frame.size != frame_size or frame_size > depth * 255)
  claim if fails {
    if frame_size > depth * 255 { fails :message_too_long } else { fails :wrong_frame_size }
  }

  claim if succeeds { frame[..message.size] == message } else { frame == old frame }
  claim if succeeds { model.is_valid_frame(frame, depth, @check_size) }
  claim never allocates
  claim terminates

  if message.size > @max_frame_message_size(depth) { fail :message_too_long }
  if frame.size != message.size + depth * @check_size { fail :wrong_frame_size }

  frame[..message.size].copy_from(message)
  var share = [u8(0); max_block_size], block = [u8(0); max_block_size]
  for index in 0..depth {
    invariant frame[..message.size] == message
    invariant every done in 0..index { is_valid(block_of(frame, depth, done), @check_size) }

    spec before = frame
    size = interleaving.gather(edit share, message, depth, index)
    @encode(share[..size], edit block[..size + @check_size]) catch _ { never }
    interleaving.scatter_checks(edit frame, block[..size + @check_size], message.size, depth, index)
    proof layout.other_blocks_stay(frame, before, depth, index)
  }
}

// Repairs a frame in place, as `decode` would repair each of its blocks. `blanks` has positions in
// the frame, in any order. If any block can't be read, the whole frame is left as it was.
pub fn Codec.decode_frame(self, edit frame: [u8], depth: Depth, blanks: [u16] = []) -> DecodedFrame
    fails BadFrameInput | UnreadableFrame {
  spec framed = @framed(old frame, depth, blanks, none)

  // Bad input is refused as such, whatever the damage.
  claim (fails BadFrameInput) == not framed.is_well_formed()
  claim if fails BadFrameInput(problem) { problem.is_true_of(framed) }

  // Rule 1: whichever frame was sent, it comes back if each block's damage is within the limit.
  claim every sent: List<u8> {
    if framed.reaches(sent) { succeeds and frame == sent }
  }

  // Rules 2, 3 and 8: each block gets the answer that it would get alone, or nothing is changed.
  claim if succeeds { result.describes(framed, frame) } else { frame == old frame }
  claim if fails UnreadableFrame(failure) { failure.is_true_of(framed) }

  // Rules 9 and 10, with `must not panic`.
  claim never allocates
  claim terminates

  @read_frame(edit frame, depth, blanks, none)
}

// Does what `decode_frame` does, but each block gets the answer that `decode_with_hints` would give
// it. `confidence` has a number for each byte of the frame.
pub fn Codec.decode_frame_with_hints(
  self,
  edit frame: [u8],
  depth: Depth,
  confidence: [u8],
  min_margin: Size,
  blanks: [u16] = [],
) -> DecodedFrame fails BadFrameInput | UnreadableFrame {
  spec given = Hints { confidence, min_margin }
  spec framed = Framed { bytes: old frame, blanks, depth, check_size: @check_size, hints: given }

  // Bad input is refused as such, whatever the damage.
  claim (fails BadFrameInput) == not framed.is_well_formed()
  claim if fails BadFrameInput(problem) { problem.is_true_of(framed) }

  // Rule 1: whichever frame was sent, it comes back if each block's damage is within the limit.
  claim every sent: List<u8> {
    if framed.reaches(sent) { succeeds and frame == sent }
  }

  // Rules 2, 3 and 8: each block gets the answer that it would get alone, or nothing is changed.
  claim if succeeds { result.describes(framed, frame) } else { frame == old frame }
  claim if fails UnreadableFrame(failure) { failure.is_true_of(framed) }

  // Rule 5: only a lost byte can take the margin below 0.
  claim if succeeds and result.margin < 0 { confidence.has(0) }

  // Rules 9 and 10, with `must not panic`.
  claim never allocates
  claim terminates

  if confidence.size != frame.size { fail BadFrameInput.wrong_confidence_size }
  @read_frame(edit frame, depth, blanks, Trust(confidence, min_margin))
}

spec fn Codec.framed(self, bytes: [u8], depth: Depth, blanks: [u16], trust: Trust?) -> Framed {
  hints: Hints? = if trust is some(given) {
    Hints { confidence: given.confidence, min_margin: given.min_margin }
  } else {
    none
  }

  Framed { bytes, blanks, depth, check_size: @check_size, hints }
}

fn Codec.read_frame(
  self,
  edit frame: [u8],
  depth: Depth,
  blanks: [u16],
  trust: Trust?,
) -> DecodedFrame fails BadFrameInput | UnreadableFrame {
  require if trust is some(given) { given.confidence.size == frame.size }
  spec framed = @framed(old frame, depth, blanks, trust)
  claim every sent: List<u8> {
    if framed.reaches(sent) { succeeds and frame == sent }
  }

  claim (fails BadFrameInput) == not framed.is_well_formed()
  claim if fails BadFrameInput(problem) { problem.is_true_of(framed) }
  claim if fails UnreadableFrame(failure) { failure.is_true_of(framed) }
  claim if succeeds { result.describes(framed, frame) } else { frame == old frame }
  claim if succeeds and result.margin < 0 { trust is some(given) and given.confidence.has(0) }

  if not (depth * @check_size <= frame.size <= depth * max_block_size) {
    fail BadFrameInput.wrong_frame_size
  }

  for position in blanks {
    if position >= frame.size { fail BadFrameInput.blank_outside_frame(position) }
  }

  by_block = Blanks(blanks, depth)
  var decoded = DecodedFrame { message_size: frame.size - depth * @check_size, margin: @check_size }
  decoded.frame_slots[..frame.size].copy_from(frame)
  for index in 0..depth {
    // The copy has the repairs of the blocks so far, and the later blocks are as they arrived.
    invariant decoded.margins.size == index
      and decoded.message_size == frame.size - depth * @check_size
      and decoded.changed_count == 0
    invariant framed.has_repairs(
      decoded.frame_slots[..frame.size],
      decoded.margins,
      decoded.guess_counts,
    )
    invariant every later in index..depth {
      block_of(decoded.frame_slots[..frame.size], depth, later) == block_of(frame, depth, later)
    }

    // Blocks are read in order, so the one that fails is the lowest.
    invariant every done in 0..index {
      not framed.is_tied(done) and not framed.is_too_damaged(done)
    }

    invariant if index == 0 {
      decoded.margin == @check_size
    } else {
      decoded.margins.has(decoded.margin)
    }

    invariant every margin in decoded.margins { decoded.margin <= margin }
    invariant decoded.guesses == decoded.guess_counts.sum() and decoded.guesses <= index * 255

    found = @read_block(frame, depth, index, by_block, trust) catch reason {
      // One block that's past the limit rules out every frame that could have been sent.
      proof framing.failure_is_out_of_reach(framed, index)
      fail UnreadableFrame { block: index, reason }
    }

    spec before = decoded.frame_slots[..frame.size]

    // The repair fits the block, so its changes are inside the frame.
    proof layout.block_is_strided(frame, depth, index)
    found.repair.apply_in_frame(edit decoded.frame_slots[..frame.size], depth, index)
    proof layout.other_blocks_stay(decoded.frame_slots[..frame.size], before, depth, index)
    proof framing.repair_is_no_failure(
      framed,
      index,
      block_of(decoded.frame_slots[..frame.size], depth, index),
      found.margin,
      found.guesses,
    )
    decoded.margin = min(decoded.margin, found.margin)
    decoded.guesses += found.guesses
    decoded.margins = proof_only(decoded.margins + [found.margin])
    decoded.guess_counts = proof_only(decoded.guess_counts + [found.guesses])
  }

  decoded.write_back(edit frame)
  proof framing.is_the_only_frame(framed, frame, decoded.margins, decoded.guess_counts)
  decoded
}

// Finds the answer that one block would get alone.
fn Codec.read_block(
  self,
  frame: [u8],
  depth: Depth,
  index: Size,
  blanks: Blanks,
  trust: Trust?,
) -> Answer fails Unreadable {
  spec framed = @framed(frame, depth, blanks.positions, trust)
  require index < depth, depth * @check_size <= frame.size <= depth * max_block_size
  require if trust is some(given) { given.confidence.size == frame.size }
  proved require framed.is_well_formed(), blanks.depth == depth

  claim if succeeds {
    block = block_of(frame, depth, index)
    result.repair.fits(block.size)
      and framed.is_repaired(index, result.repair.applied_to(block), result.margin, result.guesses)
      and result.guesses <= @check_size
  } else if fails Unreadable.tie {
    framed.is_tied(index)
  } else {
    framed.is_too_damaged(index)
  }

  spec received = framed.received(index)
  var block = [u8(0); max_block_size], own_blanks = [u8(0); 256]
  size = interleaving.gather(edit block, frame, depth, index)
  blank_count = blanks.list(edit own_blanks, index)
  proof framing.has_own_blanks(framed, index, own_blanks[..blank_count])
  proof if received.blank_count() > @check_size { framing.too_many_blanks(framed, index) }
  damage = @assess(block[..size], own_blanks[..blank_count]) catch BadInput(_) { never }
  given = trust else return plain_answer(damage)
  with_hinted_answer(damage, given, depth, index, answer => answer)
}

// The only place where decoding writes to the frame. Nothing can fail after it.
fn DecodedFrame.write_back(edit self, edit frame: [u8]) {
  require frame.size <= max_frame_size, @changed_count == 0
  claim frame == @frame_slots[..frame.size]
    and are_changes(@changed(), old frame, frame, frame.size)
  claim identical(self, DecodedFrame {
    ..old self,
    changed_room: @changed_room,
    changed_count: @changed_count,
  })

  var at = 0
  loop {
    decreases frame.size - at

    // Each change is listed as it's made, so the list is in order and can't outgrow the frame.
    invariant @changed_count <= at and are_changes(@changed(), old frame, frame, at)
    invariant every i in 0..frame.size {
      frame[i] == if i < at { @frame_slots[i] } else { (old frame)[i] }
    }

    at += frame[at..].common_prefix(@frame_slots[at..frame.size]).size
    if at == frame.size { return }

    frame[at] = @frame_slots[at]
    if @changed_count == room.few_size { @changed_room.grow() }
    @changed_room.slots()[@changed_count] = u16(at)
    @changed_count += 1
    at += 1
  }
}
