import random
import ./helpers { answer_to, doubting, flipped, span }
import ./slow

fn framed(codec: Codec, message: [u8], depth: Depth) -> List<u8> {
  var frame = List.filled(message.size + depth * codec.check_size, u8(0xee))
  codec.encode_frame(message, edit frame, depth)
  frame
}

fn hello_frame() -> List<u8> { framed(Codec(4), "hello, world!", 3) }

fn counting(size: Size) -> List<u8> { List.filled_by(size, at => u8(at % 251)) }

fn long_frame() -> List<u8> { framed(Codec(16), counting(1024), 5) }

type Decoder = plain | hinted

// Checks what's always true of a decode, and gives the rest in the slow version's terms.
fn frame_answer_to(case: slow.FrameCase, decoder: Decoder = :hinted) -> slow.FrameAnswer {
  var frame = copy case.received
  codec = Codec(case.check_size)
  decoded = (if decoder == :hinted {
    codec.decode_frame_with_hints(
      edit frame,
      case.depth,
      case.confidence,
      case.min_margin,
      case.blanks,
    )
  } else {
    codec.decode_frame(edit frame, case.depth, case.blanks)
  }) catch UnreadableFrame(failure) {
    expect frame == case.received
    return match failure.reason {
      :tie => :tie_in(failure.block)
      :too_damaged => :too_damaged_in(failure.block)
    }
  }

  expect decoded.message() == frame[..frame.size - case.depth * case.check_size]
  changed = copy decoded.changed()
  :repaired(slow.RepairedFrame { frame, changed, margin: decoded.margin, guesses: decoded.guesses })
}

test "a frame is its message and then its blocks' check bytes, interleaved" {
  frame = hello_frame()
  expect frame[..13] == "hello, world!"
  expect frame[13..] == [0x60, 0xed, 0x87, 0x6b, 0x11, 0xb7, 0xd9, 0x24, 0x6f, 0xc3, 0x93, 0x28]
  expect slow.block_of(frame, 3, 0) == concat(["hl r!", [0x87, 0xb7, 0x6f, 0x28]])
}

test "a message may be shorter than the depth" {
  expect framed(Codec(2), "A", 3) == [0x41, 0x00, 0x00, 0xc3, 0x00, 0x00, 0x82]
  expect framed(Codec(2), "", 3) == [0; 6]
}

test "the check bytes of a frame of 1,024 bytes" {
  expect Codec(16).least_depth(1024) == 5
  frame = long_frame()
  expect frame.size == 1104 and frame[1024..1029] == [0xf0, 0xb9, 0x0b, 0x02, 0x55]
  expect frame.last_items(5) == [0x41, 0xf1, 0xb1, 0x88, 0xa9]
}

test "each block of a frame is an ordinary block" (check_size: CheckSize, depth: Depth, seed: u64) {
  var rng = random.new(seed)
  codec = Codec(check_size)
  longest = codec.max_frame_message_size(depth)
  for size in [rng.below(depth), rng.below(longest), longest] {
    message = rng.bytes(size)
    frame = framed(codec, message, depth)
    expect frame.starts_with(message)
    for index in 0..depth {
      share = slow.block_of(message, depth, index)
      var block = List.filled(share.size + check_size, u8(0))
      codec.encode(share, edit block)
      expect slow.block_of(frame, depth, index) == block
    }
  }
}

test "the least depth holds the message, and none holds too long a one" {
  codec = Codec(32)
  expect codec.least_depth(0) == 1 and codec.least_depth(223) == 1 and codec.least_depth(224) == 2
  expect codec.least_depth(7136) == 32 and codec.max_frame_message_size(32) == 7136
  expect codec.least_depth(7137) is none and codec.least_depth(1 << 56) is none
  expect Depth.of(0) is none and Depth.of(33) is none
}

test "encode_frame refuses sizes that don't fit" {
  var frame = [u8(7); 8161]
  expect Codec(32).encode_frame(counting(7137), edit frame, 32) fails :message_too_long
  expect Codec(32).encode_frame(counting(7137), edit frame[..8160], 32) fails :message_too_long
  expect Codec(4).encode_frame("abc", edit frame[..14], 3) fails :wrong_frame_size
  expect Codec(4).encode_frame("abc", edit frame[..16], 3) fails :wrong_frame_size
  expect frame == [7; 8161]
}

test "a run of errors is shared among the blocks" {
  var frame = flipped(hello_frame(), span(10, 15))
  decoded = Codec(4).decode_frame(edit frame, 3)
  expect frame == hello_frame()

  // The buffer can be used again.
  frame.fill(0)
  expect decoded.message() == "hello, world!" and decoded.changed() == span(10, 15)
  expect decoded.margin == 0 and decoded.guesses == 0
}

test "a frame that fails names its first bad block, and keeps even its repairable errors" {
  received = flipped(hello_frame(), span(10, 17))
  var frame = copy received
  expect Codec(4).decode_frame(edit frame, 3) fails UnreadableFrame {
    block: 1,
    reason: :too_damaged,
  }

  expect frame == received
}

test "a frame's blanks take one check byte each, even if they're named twice" {
  received = flipped(hello_frame(), span(7, 18))
  blanks = span(7, 18) + [7]
  var frame = copy received
  expect Codec(4).decode_frame(edit frame, 3, blanks + [19]) fails UnreadableFrame {
    block: 1,
    reason: :too_damaged,
  }

  expect Codec(4)
    .decode_frame(edit frame, 3, blanks + [19, 25]) fails BadFrameInput.blank_outside_frame(25)
  expect frame == received

  decoded = Codec(4).decode_frame(edit frame, 3, blanks)
  expect decoded.message() == "hello, world!" and decoded.changed() == span(7, 18)
  expect decoded.margin == 0
}

test "the longest frame survives the loss of all its check bytes" {
  var frame = flipped(framed(Codec(32), counting(7136), 32), span(7136, 8159))
  decoded = Codec(32).decode_frame(edit frame, 32, span(7136, 8159))
  expect decoded.message() == counting(7136) and decoded.changed() == span(7136, 8159)
  expect decoded.margin == 0
}

test "decode_frame refuses an impossible size, and reads the shortest and the longest" {
  var frame = [u8(0); 766]
  expect Codec(4).decode_frame(edit frame[..11], 3) fails BadFrameInput.wrong_frame_size
  expect Codec(4).decode_frame(edit frame, 3) fails BadFrameInput.wrong_frame_size
  expect Codec(4).decode_frame(edit frame[..765], 3).message() == [0; 753]

  decoded = Codec(4).decode_frame(edit frame[..12], 3)
  expect decoded.message() == [] and decoded.changed() == [] and decoded.margin == 4
}

test "the worst hints can't spoil a frame that plain decoding repairs" {
  var frame = flipped(long_frame(), span(1000, 1039))
  confidence = doubting(1104, span(1000, 1039), there: 255, elsewhere: 0)
  decoded = Codec(16).decode_frame_with_hints(edit frame, 5, confidence, 2)
  expect decoded.message() == counting(1024) and decoded.changed() == span(1000, 1039)

  // The longest blocks have 8 errors, and all 213 of their other bytes are said to be lost.
  expect decoded.margin == 16 - 2 * 8 - 213 and decoded.guesses == 0
}

test "hints repair a longer fade, if every block can leave the margin" {
  codec = Codec(16)
  received = flipped(long_frame(), span(300, 361))
  confidence = doubting(1104, span(300, 361))
  var frame = copy received
  expect codec.decode_frame(edit frame, 5) fails UnreadableFrame { block: 0, reason: :too_damaged }
  expect codec.decode_frame_with_hints(edit frame, 5, confidence, 4) fails UnreadableFrame {
    block: 0,
    reason: :too_damaged,
  }

  expect frame == received

  decoded = codec.decode_frame_with_hints(edit frame, 5, confidence, each(2, 3))
  expect decoded.message() == counting(1024) and decoded.changed() == span(300, 361)
  expect decoded.margin == 3 and decoded.guesses == 62
}

test "a dropout at confidence 0 takes one check byte for each of its bytes" {
  codec = Codec(16)
  sent = long_frame()
  var frame = flipped(sent, span(300, 379))
  var confidence = doubting(1104, span(300, 379), there: 0)
  decoded = codec.decode_frame_with_hints(edit frame, 5, confidence, 2)
  expect decoded.message() == counting(1024) and decoded.changed() == span(300, 379)
  expect decoded.margin == 0 and decoded.guesses == 0

  frame = flipped(sent, span(302, 382))
  confidence = doubting(1104, span(302, 382), there: 0)
  expect codec.decode_frame_with_hints(edit frame, 5, confidence, 2) fails UnreadableFrame {
    block: 2,
    reason: :too_damaged,
  }

  expect frame == flipped(sent, span(302, 382))
}

// The long frame, with some bytes flipped, and with the others at a confidence of 200.
fn long_case(wrong: [u16], lost: [u16], doubted: [u16] = []) -> slow.FrameCase {
  received = flipped(long_frame(), wrong)
  var confidence = doubting(received.size, doubted)
  for position in lost { confidence[position] = 0 }
  slow.FrameCase { check_size: 16, depth: 5, received, blanks: [], confidence, min_margin: 2 }
}

fn long_answer(changed: [u16], margin: Int, guesses: Int) -> slow.FrameAnswer {
  :repaired(slow.RepairedFrame { frame: long_frame(), changed, margin, guesses })
}

// The positions from `first` to `last` that are in the same block of the long frame.
fn in_one_block(first: Int, last: Int) -> List<u16> {
  span(first, last).filter(position => position % 5 == first % 5)
}

test "a lost byte only takes margin from its own block" {
  expect frame_answer_to(long_case([1, 6], lost: [0]))
    == long_answer([1, 6], margin: 12, guesses: 0)
  expect frame_answer_to(long_case([1, 6], lost: in_one_block(0, 20)))
    == long_answer([1, 6], margin: 11, guesses: 0)
}

test "one block's margin below 0 doesn't stop another from guessing, or a third from failing" {
  (lost, doubted) = (in_one_block(0, 80), in_one_block(1, 56))
  expect frame_answer_to(long_case(doubted, lost, doubted))
    == long_answer(doubted, margin: -1, guesses: 12)
  expect frame_answer_to(long_case(doubted + in_one_block(503, 543), lost, doubted))
    == :too_damaged_in(3)
}

// A fade from 300 to 369, whose middle is lost. Each block has ten lost bytes and four other
// errors.
fn edged_fade(edge_confidence: u8) -> slow.FrameCase {
  var received = long_frame()
  received[300..370].fill(0xff)
  var confidence = doubting(1104, span(300, 369), there: edge_confidence)
  confidence[310..360].fill(0)
  slow.FrameCase { check_size: 16, depth: 5, received, blanks: [], confidence, min_margin: 2 }
}

// With just its lost bytes as blanks, block 2 is three errors from a wrong block.
fn expect_three_good_bytes_changed(case: slow.FrameCase) {
  :repaired(repaired) = frame_answer_to(case) else panic("the frame was refused")
  expect repaired.changed.filter(position => not (300 <= position <= 369)) == [32, 477, 727]
  expect repaired.margin == 0 and repaired.guesses == 16
}

test "a dropout with doubtful edges gives the repair that overrules the least" {
  frame = long_frame()
  expect frame_answer_to(edged_fade(each(10, 149)))
    == :repaired(slow.RepairedFrame { frame, changed: span(300, 369), margin: 2, guesses: 20 })
}

test "a repair of lost bytes can tie with a guessed one, and wins if it overrules less" {
  expect frame_answer_to(edged_fade(150)) == :tie_in(2)
  expect_three_good_bytes_changed(edged_fade(151))
}

test "a repair has no contest if plain decoding finds it, or it leaves the minimum margin" {
  expect_three_good_bytes_changed(slow.FrameCase { ..edged_fade(10), blanks: span(310, 359) })
  expect_three_good_bytes_changed(slow.FrameCase { ..edged_fade(10), min_margin: 0 })
}

test "a padded message whose check bytes drop out as zeros gives zeros, with a margin below 0" {
  var frame = framed(Codec(16), concat(["valve 7: open to 40%", [0; 1004]]), 5)
  frame[1024..].fill(0)
  confidence = doubting(1104, span(1024, 1103), there: 0)
  decoded = Codec(16).decode_frame_with_hints(edit frame, 5, confidence, 2)
  expect decoded.message() == [0; 1024] and decoded.changed() == span(0, 19)
  expect decoded.margin == -8 and decoded.guesses == 0
}

test "a tie in one block fails the frame, and one point of confidence settles it" {
  received: List<u8> = [0x00, 0x01, 0x00, 0x07, 0x55, 0x00, 0x00, 0x00]
  var frame = copy received, confidence: List<u8> = [50, 1, 50, 5, 50, 2, 50, 4]
  expect Codec(3).decode_frame_with_hints(edit frame, 2, confidence, 0) fails UnreadableFrame {
    block: 1,
    reason: :tie,
  }

  expect frame == received

  confidence[3] = 4
  decoded = Codec(3).decode_frame_with_hints(edit frame, 2, confidence, 0)
  expect frame == [0; 8] and decoded.changed() == [1, 3, 4]
  expect decoded.margin == 0 and decoded.guesses == 1
}

test "bad input is refused as such, whatever damage the frame has" {
  codec = Codec(4)
  received = flipped(hello_frame(), each(List<u16>(), span(0, 24)))
  var frame = copy received
  expect codec.decode_frame_with_hints(
    edit frame,
    3,
    [9; 24],
    2,
  ) fails BadFrameInput.wrong_confidence_size
  expect codec.decode_frame_with_hints(
    edit frame,
    3,
    [9; 26],
    2,
  ) fails BadFrameInput.wrong_confidence_size
  expect codec.decode_frame_with_hints(
    edit frame,
    7,
    [9; 25],
    2,
  ) fails BadFrameInput.wrong_frame_size
  expect codec.decode_frame_with_hints(
    edit frame,
    3,
    [9; 25],
    2,
    span(0, 24) + [65535],
  ) fails BadFrameInput.blank_outside_frame(65535)
  expect frame == received
}

test "a frame's hints are checked first, then its size, and then its blanks in order" {
  codec = Codec(4)
  var frame = hello_frame()
  expect codec.decode_frame_with_hints(edit frame[..11], 3, [200; 25], 2, [
    30,
  ]) fails BadFrameInput.wrong_confidence_size
  expect codec.decode_frame_with_hints(edit frame[..11], 3, [200; 11], 2, [
    30,
  ]) fails BadFrameInput.wrong_frame_size
  expect codec.decode_frame_with_hints(edit frame, 3, [200; 25], 2, [
    3, 40, 30,
  ]) fails BadFrameInput.blank_outside_frame(40)
  expect frame == hello_frame()
}

test "each of a frame's failures has its own words" {
  expect "{BadFrameInput.message_too_long}" == "the message is too long for a frame of this depth"
  expect "{BadFrameInput.wrong_frame_size}".starts_with("the frame isn't the size")
  expect "{BadFrameInput.wrong_confidence_size}".ends_with("confidence for each byte of the frame")
  expect "{UnreadableFrame { block: 0, reason: :tie }}"
    == "block 0 of the frame can't be read: {Unreadable.tie}"
  expect "{BadFrameInput.blank_outside_frame(300)}"
    == "the blank at 300 is past the end of the frame"
  expect "{UnreadableFrame { block: 12, reason: :too_damaged }}"
    == "block 12 of the frame can't be read: {Unreadable.too_damaged}"
}

// A fade that may be well past the limit. The hints are mostly right, and have so few levels that
// ties are common. Some blanks are in the fade and some aren't, and they may repeat.
fn faded_case(edit rng: random.Rng, check_size: CheckSize, depth: Depth) -> slow.FrameCase {
  codec = Codec(check_size)
  longest = codec.max_frame_message_size(depth)
  var received = framed(codec, rng.bytes(rng.below([depth, longest][rng.below(2)] + 1)), depth)
  var confidence = List.filled_by(received.size, _ => u8(1 + rng.below(3))), blanks = List<u16>()
  length = rng.below(depth * check_size + 1)
  start = rng.below(received.size - length + 1)
  for position in start..start + length {
    received[position] = u8(rng.below(256))
    if rng.below(8) > 0 { confidence[position] -= 1 }
    if rng.below(4) == 0 { blanks.grow_by(1 + rng.below(2), u16(position)) }
  }

  for _ in 0..rng.below(3) { blanks.push(u16(rng.below(received.size))) }
  rng.shuffle(edit blanks)
  slow.FrameCase {
    check_size,
    depth,
    received,
    blanks,
    confidence,
    min_margin: [0, 0, 1, 2][rng.below(4)],
  }
}

// Returns the answer with hints. No guess can leave a margin of all the check bytes, so asking for
// that, with no byte lost, is the same as having none.
fn expect_answers_of_blocks(case: slow.FrameCase) -> slow.FrameAnswer {
  unhinted = slow.FrameCase {
    ..case,
    confidence: List.filled(case.received.size, u8(1)),
    min_margin: case.check_size,
  }

  expect frame_answer_to(case, :plain) == unhinted.answer(answer_to)

  answer = frame_answer_to(case)
  expect answer == case.answer(answer_to)
  answer
}

test "each block gets the answer that it would get alone" (depth: Depth, seed: u64) {
  var rng = random.new(seed)
  _ = expect_answers_of_blocks(faded_case(edit rng, 1 + rng.below(40), depth))
}

// Generated runs are too few to be sure of meeting a tie.
test "many small frames agree with their blocks, and end in every way" {
  set_time_limit(120s)
  var rng = random.new(7), later_ties = 0, later_refusals = 0, guessed = 0
  for _ in 0..600 {
    match expect_answers_of_blocks(faded_case(edit rng, 2 + rng.below(7), 1 + rng.below(4))) {
      :tie_in(block) => later_ties += Int(block > 0)
      :too_damaged_in(block) => later_refusals += Int(block > 0)
      :repaired(repaired) => guessed += Int(repaired.guesses > 0)
    }
  }

  expect later_ties > 0 and later_refusals > 0 and guessed > 0
}

test "a fade at the limit is repaired, wherever it falls and whatever the hints say" (
  check_size: CheckSize,
  depth: Depth,
  min_margin: Size,
  seed: u64,
) {
  set_time_limit(120s)
  var rng = random.new(seed)
  codec = Codec(check_size)
  message = rng.bytes(rng.below(codec.max_frame_message_size(depth) + 1))
  sent = framed(codec, message, depth)
  for (length, is_declared) in [(depth * (check_size / 2), false), (depth * check_size, true)] {
    start = [0, rng.below(sent.size - length + 1), sent.size - length][rng.below(3)]
    fade = span(start, start + length - 1)
    var frame = copy sent
    for position in fade { frame[position] ^= u8(1 + rng.below(255)) }
    blanks = if is_declared { fade[..] } else { fade[..0] }
    decoded =
      codec.decode_frame_with_hints(edit frame, depth, rng.bytes(sent.size), min_margin, blanks)
    expect decoded.message() == message and decoded.changed() == fade and frame == sent
  }
}

// A dropout leaves zeros, or the last frame's bytes. Both often make plain decoding go wrong, since
// the messages are alike and mostly zeros.
test "a dropout that fits the check bytes gives the message, or a margin below 0" {
  set_time_limit(120s)
  var rng = random.new(11), right = 0, flagged = 0
  for _ in 0..400 {
    codec = Codec(1 + rng.below(16))
    depth = 1 + rng.below(4)
    var message = concat([rng.bytes(1 + rng.below(8)), List.filled(rng.below(40), u8(0))])
    last = framed(codec, message, depth)
    message[rng.below(message.size)] ^= 1
    var frame = framed(codec, message, depth)

    length = depth * codec.check_size - rng.below(depth * codec.check_size / 2 + 1)
    start = [rng.below(frame.size - length + 1), frame.size - length][rng.below(2)]
    dropout = span(start, start + length - 1)
    is_stale = rng.below(2) == 0
    for position in dropout {
      frame[position] = if is_stale { last[position] } else { 0 }
    }

    listed = rng.below(length / 4 + 1)
    var confidence = List.filled_by(frame.size, _ => u8(1 + rng.below(255)))
    confidence[start + listed..start + length].fill(0)
    decoded =
      codec.decode_frame_with_hints(edit frame, depth, confidence, rng.below(20), dropout[..listed])
    if decoded.message() == message {
      expect decoded.margin >= 0
      right += 1
    } else {
      expect decoded.margin < 0
      flagged += 1
    }
  }

  expect right >= 50 and flagged >= 50
}

test "a block with every byte a blank is too damaged" {
  var frame = [u8(0); 8160]
  expect Codec(254)
    .decode_frame(edit frame, 32, span(0, 8159) + span(0, 8159)) fails UnreadableFrame {
      block: 0,
      reason: :too_damaged,
    }
}

test "every changed position is listed, however many there are" {
  fade = span(1, each(room.few_size, room.few_size + 1, 8128))
  var frame = flipped([0; 8160], fade)
  expect Codec(254).decode_frame(edit frame, 32, fade).changed() == fade
}

test "a frame of full blocks that has slipped by a byte is one error from another valid frame" {
  var rng = random.new(8)
  sent = framed(Codec(32), rng.bytes(3 * 223), 3)
  var frame = concat([sent[1..], [sent[0] ^ 1]])
  decoded = Codec(32).decode_frame(edit frame, 3)
  expect decoded.message() == sent[1..3 * 223 + 1] and decoded.margin == 30
}
