import random
import ./helpers {
  answer_to, as_bytes, case_of, damaged, doubting, encoded, flipped, hello_answer, hello_block,
  hello_case, positions_in, reachable_blocks, span,
}
import ./slow

test "the check bytes of three well-known QR codes" {
  // "HELLO WORLD" and the standard's own "01234567", both as version 1-M.
  hello: List<u8> = [32, 91, 11, 120, 209, 114, 220, 77, 67, 64, 236, 17, 236, 17, 236, 17]
  expect encoded(Codec(10), hello)[16..] == [196, 35, 39, 119, 235, 215, 231, 226, 93, 23]

  digits: List<u8> = [16, 32, 12, 86, 97, 128, 236, 17, 236, 17, 236, 17, 236, 17, 236, 17]
  expect encoded(Codec(10), digits)[16..] == [165, 36, 212, 193, 237, 54, 199, 135, 44, 85]

  // The first block of a version 5-Q, which has another generator.
  first: List<u8> = [67, 85, 70, 134, 87, 38, 85, 194, 119, 50, 6, 18, 6, 103, 38]
  expect encoded(Codec(18), first)[15..]
    == [213, 199, 11, 45, 115, 247, 241, 223, 229, 248, 154, 117, 154, 111, 86, 161, 111, 39]
}

test "a block is its message and then valid check bytes" (check_size: CheckSize, seed: u64) {
  var rng = random.new(seed)
  codec = Codec(check_size)
  for size in [0, 1, rng.below(codec.max_message_size()), codec.max_message_size()] {
    message = rng.bytes(size)
    block = encoded(codec, message)
    expect block.starts_with(message) and slow.is_valid(block, check_size)
  }
}

test "encode refuses sizes that don't fit" {
  var block = [u8(7); 256]
  expect Codec(4).encode([0; 252], edit block) fails :message_too_long
  expect Codec(4).encode([0; 252], edit block[..255]) fails :message_too_long
  expect Codec(4).encode("abc", edit block[..6]) fails :wrong_block_size
  expect Codec(4).encode("abc", edit block[..8]) fails :wrong_block_size
  expect block == [7; 256]
}

test "a clean block has its whole margin" {
  var block = encoded(Codec(6), "hello")
  decoded = Codec(6).decode(edit block)
  expect decoded.message() == "hello" and decoded.changed() == [] and decoded.margin == 6
}

test "errors are repaired, in the message or the check bytes" {
  sent = encoded(Codec(7), "hello")
  var block = copy sent
  block[1] = 'u'
  block[11] ^= 1
  decoded = Codec(7).decode(edit block)
  expect decoded.message() == "hello" and decoded.changed() == [1, 11] and decoded.margin == 3
  expect block == sent
}

test "errors up to the limit are repaired" (check_size: CheckSize, seed: u64) {
  var rng = random.new(seed)
  codec = Codec(check_size)
  for size in [rng.below(codec.max_message_size()), codec.max_message_size()] {
    sent = encoded(codec, rng.bytes(size))
    for errors in [rng.below(check_size / 2 + 1), check_size / 2] {
      positions = positions_in(edit rng, sent.size, errors)
      var block = damaged(edit rng, sent, positions)
      decoded = codec.decode(edit block)
      expect decoded.changed() == as_bytes(positions.sorted())
        and decoded.margin == check_size - 2 * errors
      expect block == sent
    }
  }
}

test "a block that's past repair is left as it was" {
  var block = encoded(Codec(8), "hello, world")
  block[..5].copy_from("HELLO")
  received = copy block
  expect Codec(8).decode(edit block) fails Unreadable.too_damaged
  expect block == received
}

test "decode refuses a block of an impossible size" {
  var block = [u8(0); 256]
  expect Codec(4).decode(edit block) fails BadInput.wrong_block_size
  expect Codec(4).decode(edit block[..3]) fails BadInput.wrong_block_size
}

test "a blank takes one check byte, even if it's named twice or was right all along" {
  var block = encoded(Codec(6), "hello")
  block[0] = '?'
  block[4] = '!'
  decoded = Codec(6).decode(edit block, blanks: [3, 0, 3])
  expect decoded.message() == "hello" and decoded.changed() == [0, 4] and decoded.margin == 2
}

test "a blank can be named again when every check byte is already spent" {
  var block = encoded(Codec(2), "hello")
  block[..2].copy_from("??")
  decoded = Codec(2).decode(edit block, blanks: [0, 1, 0])
  expect decoded.message() == "hello" and decoded.changed() == [0, 1] and decoded.margin == 0
}

test "blanks that are outside the block, or outnumber the check bytes, are refused" {
  var block = encoded(Codec(2), "hello")
  expect Codec(2).decode(edit block, [7]) fails BadInput.blank_outside_block(7)
  expect Codec(2).decode(edit block, [0, 1, 2, 255]) fails BadInput.blank_outside_block(255)
  expect Codec(2).decode(edit block, [0, 1, 2]) fails Unreadable.too_damaged
}

// Sends a random message, with so many errors and blanks. About half of the blanks are wrong.
fn expect_repair(edit rng: random.Rng, codec: Codec, size: Size, errors: Size, blank_count: Size) {
  sent = encoded(codec, rng.bytes(size))
  positions = positions_in(edit rng, sent.size, blank_count + errors)
  wrong = positions[rng.below(blank_count + 1)..]
  var block = damaged(edit rng, sent, wrong)
  decoded = codec.decode(edit block, as_bytes(positions[..blank_count]))
  expect block == sent and decoded.message() == sent[..size]
  expect decoded.changed() == as_bytes(wrong.sorted())
  expect decoded.margin == codec.check_size - 2 * errors - blank_count
}

test "any mix of errors and blanks within the limit is repaired" (
  check_size: CheckSize,
  seed: u64,
) {
  var rng = random.new(seed)
  codec = Codec(check_size)
  blanks = rng.below(check_size + 1)
  errors = rng.below((check_size - blanks) / 2 + 1)
  expect_repair(edit rng, codec, rng.below(codec.max_message_size() + 1), errors, blanks)
}

test "every size of code repairs a full block at its limit" {
  set_time_limit(120s)
  var rng = random.new(1)
  for check_size in 1..max_block_size {
    codec = Codec(check_size)
    for blanks in [0, rng.below(check_size), check_size] {
      expect_repair(edit rng, codec, codec.max_message_size(), (check_size - blanks) / 2, blanks)
    }
  }
}

// Small codes take much of this noise for some other block, which then has to be a true one.
test "noise is refused, or becomes a valid block within the limit" (seed: u64) {
  var rng = random.new(seed)
  for check_size in 1..=8 {
    received = rng.bytes(check_size + rng.below(256 - check_size))
    blanks = positions_in(edit rng, received.size, rng.below(check_size + 1))
    var block = copy received
    decoded = Codec(check_size).decode(edit block, as_bytes(blanks)) catch Unreadable.too_damaged {
      expect block == received
      continue
    }

    changed = slow.differences(received, block)
    expect slow.is_valid(block, check_size) and decoded.changed() == as_bytes(changed)
    expect decoded.margin == slow.margin(check_size, changed, blanks)
  }
}

test "hints repair what plain decoding can't" {
  codec = Codec(8)
  var block = encoded(codec, "hello, world")
  block[..4].copy_from("HELL")
  block[9] = 'R'
  expect codec.decode(edit block) fails Unreadable.too_damaged

  // One error isn't doubted at all.
  confidence = doubting(block.size, [0, 1, 2, 3])
  expect codec.decode_with_hints(edit block, confidence, 3) fails Unreadable.too_damaged
  decoded = codec.decode_with_hints(edit block, confidence, 2)
  expect decoded.message() == "hello, world" and decoded.changed() == [0, 1, 2, 3, 9]
  expect decoded.guesses == 4 and decoded.margin == 2
}

// With one check byte, a block is valid if its bytes add up to 0, so there's a repair at each.
test "with no margin, hints repair as many bytes as there are check bytes" {
  var block = encoded(Codec(1), "abc")
  block[1] = 'x'
  decoded = Codec(1).decode_with_hints(edit block, [9, 8, 9, 9], 0)
  expect decoded.message() == "abc" and decoded.guesses == 1 and decoded.margin == 0
}

test "a tie is reported, and one point of confidence settles it" {
  codec = Codec(8)
  (a, b) = (encoded(codec, "a"), encoded(codec, "b"))

  // The two blocks differ in all nine places. With two guesses, a is three errors away, and with
  // eight, b is in reach. Repairing to a changes bytes 0, 1 and 6 to 8, and to b, bytes 0 to 5.
  received = concat([[a[0] ^ b[0], a[1] ^ b[1]], a[2..6], b[6..]])
  var block = copy received
  expect codec.decode_with_hints(edit block, [1, 1, 3, 3, 3, 3, 4, 4, 4], 0) fails Unreadable.tie
  expect block == received

  expect codec.decode_with_hints(edit block, [1, 1, 3, 3, 3, 4, 4, 4, 4], 0).message() == "a"
  block = copy received
  expect codec.decode_with_hints(edit block, [1, 1, 3, 3, 3, 3, 4, 4, 5], 0).message() == "b"
}

test "a tie is reported at the top of the scale, where 255 outweighs 254" {
  codec = Codec(8)
  (a, b) = (encoded(codec, "a"), encoded(codec, "b"))

  // As above, but both repairs overrule 2 and then 762: three times 254, or 190 + 190 + 191 + 191.
  received = concat([[a[0] ^ b[0], a[1] ^ b[1]], a[2..6], b[6..]])
  var block = copy received, confidence: List<u8> = [1, 1, 190, 190, 191, 191, 254, 254, 254]
  expect codec.decode_with_hints(edit block, confidence, 0) fails Unreadable.tie

  confidence[8] = 255
  expect codec.decode_with_hints(edit block, confidence, 0).message() == "b"
}

test "a tie is reported when a margin is asked for" {
  var block: List<u8> = [97, 68, 140, 169, 185, 42, 0, 197, 113]
  confidence: List<u8> = [3, 2, 2, 1, 2, 3, 1, 3, 2]
  expect Codec(8).decode_with_hints(edit block, confidence, 1) fails Unreadable.tie
}

test "hints work beside any number of declared blanks" {
  codec = Codec(16)
  sent = encoded(codec, "hello, world")
  for blank_count in 0..=11 {
    var rng = random.new(u64(blank_count))
    wrong = positions_in(edit rng, sent.size, 14)
    var block = damaged(edit rng, sent, wrong)
    decoded = codec.decode_with_hints(
      edit block,
      doubting(sent.size, wrong),
      2,
      as_bytes(wrong[..blank_count]),
    )
    expect block == sent and decoded.margin == 2 and decoded.guesses == 14 - blank_count
  }
}

test "hints can't spoil a block that plain decoding repairs" (
  check_size: CheckSize,
  seed: u64,
  min_margin: Size,
) {
  var rng = random.new(seed)
  codec = Codec(check_size)
  sent = encoded(codec, rng.bytes(rng.below(codec.max_message_size() + 1)))
  blank_count = rng.below(check_size + 1)
  positions = positions_in(edit rng, sent.size, blank_count + (check_size - blank_count) / 2)
  var block = damaged(edit rng, sent, positions)
  confidence = rng.bytes(sent.size)
  decoded =
    codec.decode_with_hints(edit block, confidence, min_margin, as_bytes(positions[..blank_count]))
  expect block == sent

  // Only a 0 on a good byte can make a guess necessary.
  has_wasted_blank = span(0, sent.size - 1).any(at => confidence[at] == 0 and not positions.has(at))
  expect decoded.guesses == 0 or has_wasted_blank
}

test "good hints repair a full block of any code, with all but four check bytes" {
  set_time_limit(120s)
  var rng = random.new(2)
  for check_size in [16, 31, 32, 33, 64, 65, 128, 200, 254] {
    codec = Codec(check_size)
    sent = encoded(codec, rng.bytes(codec.max_message_size()))
    wrong = positions_in(edit rng, sent.size, check_size - 4)
    var block = damaged(edit rng, sent, wrong)
    decoded =
      codec.decode_with_hints(edit block, doubting(sent.size, wrong), 4, as_bytes(wrong[..2]))
    expect block == sent and decoded.margin == 4 and decoded.guesses == check_size - 6
  }
}

test "a byte at confidence 0 is a blank, and one at confidence 1 is only guessed at" {
  var case = hello_case(span(2, 9), lost: span(2, 9))
  expect answer_to(case) == hello_answer(span(2, 9), margin: 0, guesses: 0)

  case.confidence[2..10].fill(1)
  expect answer_to(case) == :too_damaged
}

test "wrong bytes at confidence 1, among others at 255, come back if they leave the margin" {
  var case = hello_case(span(2, 7), lost: [])
  case.confidence.fill(255)
  case.confidence[2..8].fill(1)
  expect answer_to(case) == hello_answer(span(2, 7), margin: 2, guesses: 6)
  expect answer_to(slow.Case { ..case, min_margin: 3 }) == :too_damaged
}

test "lost bytes join the declared blanks, and one that's both counts once" {
  case = slow.Case { ..hello_case(span(2, 9), lost: span(2, 7)), blanks: span(6, 9) }
  expect answer_to(case) == hello_answer(span(2, 9), margin: 0, guesses: 0)
}

test "a lost byte takes one check byte, even if it was right" {
  expect answer_to(hello_case(span(0, 2), lost: span(0, 3)))
    == hello_answer(span(0, 2), margin: 4, guesses: 0)
  expect answer_to(hello_case([], lost: span(0, 2))) == hello_answer([], margin: 5, guesses: 0)
}

test "a repair of lost bytes and errors needn't leave the minimum margin" {
  wrong = span(0, 3) + [10, 15]
  expect answer_to(hello_case(wrong, lost: span(0, 3)))
    == hello_answer(wrong, margin: 0, guesses: 0)
}

test "a repair of lost bytes that has no rival keeps its margin, even if guessing finds it too" {
  wrong = span(0, 3) + [10, 15]
  expect answer_to(hello_case(wrong, lost: span(0, 3), doubted: [10, 15]))
    == hello_answer(wrong, margin: 0, guesses: 0)
  expect answer_to(slow.Case { ..hello_case(span(2, 9), lost: span(2, 9)), min_margin: 8 })
    == hello_answer(span(2, 9), margin: 0, guesses: 0)
}

test "if the lost bytes aren't enough, guessing goes on among the others" {
  case = hello_case(span(0, 5), lost: span(0, 2), doubted: span(3, 5))
  expect answer_to(case) == hello_answer(span(0, 5), margin: 2, guesses: 3)
  expect answer_to(slow.Case { ..case, min_margin: 3 }) == :too_damaged
}

test "more lost bytes than check bytes are refused, and not guessed into a wrong message" {
  case = slow.Case { ..hello_case(span(2, 10), lost: span(2, 10)), min_margin: 0 }
  expect answer_to(case) == :too_damaged
}

test "0s on good bytes can't lose a block that's within the limit, but they take its margin" {
  expect answer_to(hello_case([], lost: span(0, 7))) == hello_answer([], margin: 0, guesses: 0)
  expect answer_to(hello_case([], lost: span(0, 8))) == hello_answer([], margin: -1, guesses: 0)

  // As blanks, one of these would leave no repair, and eight would leave a wrong one.
  lost = span(10, each(10, 17))
  expect answer_to(hello_case(span(6, 9), lost))
    == hello_answer(span(6, 9), margin: -lost.size, guesses: 0)
  expect answer_to(hello_case(span(14, 17), lost: [10]))
    == hello_answer(span(14, 17), margin: -1, guesses: 0)
}

test "a byte that's both declared and lost counts once in a margin below 0" {
  case = hello_case([0, 1, 15], lost: span(each(0, 2), 7))
  expect answer_to(slow.Case { ..case, blanks: [0, 1] })
    == hello_answer([0, 1, 15], margin: -2, guesses: 0)
}

test "a clean block survives one lost byte too many, but not one declared blank too many" {
  case = hello_case([], lost: span(0, 8))
  expect answer_to(slow.Case { ..case, blanks: span(0, 7) })
    == hello_answer([], margin: -1, guesses: 0)
  expect answer_to(slow.Case { ..case, blanks: span(0, 8) }) == :too_damaged
}

test "the empty message comes back by guessing, or with every byte lost" {
  block = encoded(Codec(8), "")
  expect block == [0; 8]

  received = concat([[0xff; 6], [0; 2]])
  confidence = doubting(block.size, span(0, 5))
  case = slow.Case { check_size: 8, received, blanks: [], confidence, min_margin: 2 }
  expect answer_to(case)
    == :repaired(slow.Repaired { block, changed: span(0, 5), margin: 2, guesses: 6 })
  expect answer_to(slow.Case { ..case, received: [0xff; 8], confidence: [0; 8] })
    == :repaired(slow.Repaired { block, changed: span(0, 7), margin: 0, guesses: 0 })
}

test "a 0 on a good byte leaves a guessed margin if guessing still finds that block" {
  expect answer_to(hello_case(span(0, 3), lost: [10], doubted: each(span(0, 3), List<u16>())))
    == hello_answer(span(0, 3), margin: 3, guesses: 4)
}

// The price of the main promise. This could just as well be b, with one error and bad hints.
test "a dropout that plain decoding mistakes for another block has to be declared" {
  (a, b) = (encoded(Codec(2), "a"), encoded(Codec(2), "b"))
  received = concat([b[..2], a[2..]])
  var block = copy received
  expect Codec(2).decode_with_hints(edit block, [0, 0, 200], 2).message() == "b"

  block = copy received
  expect Codec(2).decode_with_hints(edit block, [0, 0, 200], 2, [0, 1]).message() == "a"
}

test "check bytes that are left over from the last message give it back with a margin below 0" {
  stale = encoded(Codec(8), "valve 7: open to 40%")
  expect stale[20..] == [0x82, 0xe8, 0x65, 0x0e, 0xa4, 0x1e, 0x7a, 0x8a]

  received = concat(["valve 7: open to 90%", stale[20..]])
  confidence = concat([[200; 20], [0; 8]])
  case = slow.Case { check_size: 8, received, blanks: [], confidence, min_margin: 2 }
  expect answer_to(case)
    == :repaired(slow.Repaired { block: stale, changed: [17], margin: -2, guesses: 0 })

  block = encoded(Codec(8), "valve 7: open to 90%")
  expect answer_to(slow.Case { ..case, blanks: span(20, 27) })
    == :repaired(slow.Repaired { block, changed: span(20, 27), margin: 0, guesses: 0 })
}

test "bad input is refused as such, however many bytes are lost" {
  var block = hello_block()
  expect Codec(8).decode_with_hints(edit block, [0; 19], 2) fails BadInput.wrong_confidence_size
  expect Codec(8).decode_with_hints(edit block[..7], [0; 7], 2) fails BadInput.wrong_block_size
  expect Codec(8)
    .decode_with_hints(edit block, [0; 20], 2, [20]) fails BadInput.blank_outside_block(20)
}

test "a block's hints are checked first, then its size, and then its blanks in order" {
  codec = Codec(8)
  var block = hello_block()
  expect codec.decode_with_hints(edit block[..7], [200; 20], 2, [
    30,
  ]) fails BadInput.wrong_confidence_size
  expect codec.decode_with_hints(edit block[..7], [200; 7], 2, [30]) fails BadInput.wrong_block_size
  expect codec.decode_with_hints(edit block, [200; 20], 2, [
    3, 40, 30,
  ]) fails BadInput.blank_outside_block(40)
  expect block == hello_block()
}

test "hints of the wrong size are refused" {
  var block = encoded(Codec(2), "abc")
  expect Codec(2).decode_with_hints(edit block, [1, 2, 3], 0) fails BadInput.wrong_confidence_size
  expect Codec(2).decode_with_hints(edit block, [9; 6], 0) fails BadInput.wrong_confidence_size
}

test "each failure has its own words" {
  expect "{BadInput.message_too_long}" == "the message and its check bytes would be over 255 bytes"
  expect "{BadInput.wrong_block_size}".starts_with("the block isn't the size")
  expect "{BadInput.blank_outside_block(65)}" == "the blank at 65 is past the end of the block"
  expect "{BadInput.wrong_confidence_size}".contains("one confidence for each byte")
  expect "{Unreadable.too_damaged}".contains("more damage")
  expect "{Unreadable.tie}".starts_with("two different repairs")
}

// A block that's partway between two valid ones is where candidates compete.
fn case_between(edit rng: random.Rng, check_size: Int, valid_blocks: [List<u8>]) -> slow.Case {
  sources = [valid_blocks[rng.below(256)], valid_blocks[rng.below(256)], rng.bytes(check_size + 1)]
  received = List.filled_by(check_size + 1, at => sources[rng.below(5) / 2][at])
  case_of(edit rng, check_size, received)
}

test "short blocks get the answer that trying every valid block gives" (seed: u64) {
  var rng = random.new(seed)
  check_size = 1 + rng.below(14)
  valid_blocks = slow.shortest_blocks(check_size)
  for _ in 0..5 {
    case = case_between(edit rng, check_size, valid_blocks)
    expect answer_to(case) == case.answer(valid_blocks)
  }
}

test "long blocks get the answer that guessing one blank at a time gives" (seed: u64) {
  var rng = random.new(seed)
  codec = Codec(1 + rng.below(40))
  sent = encoded(codec, rng.bytes(rng.below(codec.max_message_size() + 1)))
  wrong = positions_in(edit rng, sent.size, codec.check_size - rng.below(codec.check_size / 2 + 1))
  var case = case_of(edit rng, codec.check_size, damaged(edit rng, sent, wrong))

  // The hints are mostly right.
  for position, edit level in case.confidence {
    level /= 2
    if not wrong.has(u16(position)) or rng.below(8) == 0 { level += 100 }
  }

  expect answer_to(case) == case.answer(reachable_blocks(case))
}

// The damage is near the limit, on either side, and the 0s are on good bytes as well as bad ones.
test "blocks with lost bytes agree with the slow version, whether or not the 0s count" {
  set_time_limit(120s)
  var rng = random.new(9), blanked = 0, guessed = 0, overruled = 0
  for _ in 0..600 {
    codec = Codec(2 + rng.below(11))
    sent = encoded(codec, rng.bytes(rng.below(40)))
    wrong = positions_in(edit rng, sent.size, codec.check_size / 2 + rng.below(3) - 1)
    var case = case_of(edit rng, codec.check_size, damaged(edit rng, sent, wrong))
    case.blanks.truncate(rng.below(2))
    case.confidence = doubting(sent.size, wrong[rng.below(wrong.size + 1)..])
    lost = wrong[..rng.below(wrong.size + 1)] + positions_in(edit rng, sent.size, rng.below(4))
    for position in lost { case.confidence[position] = 0 }

    answer = answer_to(case)
    expect answer == case.answer(reachable_blocks(case))
    if answer != answer_to(slow.Case { ..case, blanks: case.blanks + lost }) {
      overruled += 1
    } else if answer is :repaired(repaired) {
      if repaired.guesses > 0 { guessed += 1 } else { blanked += 1 }
    }
  }

  expect blanked > 0 and guessed > 0 and overruled > 0
}

fn margin_with_blanks(codec: Codec, received: [u8], blanks: [u16]) -> Int? {
  var block = copy received
  decoded = codec.decode(edit block, as_bytes(blanks)) catch Unreadable.too_damaged { return none }
  decoded.margin
}

// The hints point at every error and nothing else, so any wrong repair overrules a trusted byte.
test "a fade with doubtful edges never loses to a repair that leaves too little margin" {
  set_time_limit(120s)
  var rng = random.new(10), contests = 0
  for _ in 0..400 {
    codec = Codec(6 + rng.below(15))
    sent = encoded(codec, rng.bytes(codec.max_message_size() - rng.below(100)))
    min_margin = 1 + rng.below(3)
    start = rng.below(sent.size - codec.check_size)
    fade = span(start, start + codec.check_size - min_margin - 1)
    lost = fade[rng.below(fade.size / 2)..fade.size - rng.below(fade.size / 2)]
    received = damaged(edit rng, sent, fade)
    var confidence = doubting(sent.size, fade)
    for position in lost { confidence[position] = 0 }

    // Plain decoding's repair stands, and so does one of the lost bytes that leaves the margin.
    if margin_with_blanks(codec, received, []) is not none { continue }
    if margin_with_blanks(codec, received, lost) is some(margin) {
      if margin >= min_margin { continue }
      contests += 1
    }

    var block = copy received
    _ = codec.decode_with_hints(edit block, confidence, min_margin)
    expect block == sent
  }

  expect contests >= 50
}

// Generated runs are too few to be sure of meeting a tie.
test "many long contests agree with the slow version, and end in every way" {
  set_time_limit(120s)
  var rng = random.new(3), ties = 0, guessed = 0, refused = 0
  for _ in 0..800 {
    case = case_of(edit rng, 3 + rng.below(6), rng.bytes(60))
    answer = answer_to(case)
    expect answer == case.answer(reachable_blocks(case))
    match answer {
      :tie => ties += 1
      :too_damaged => refused += 1
      :repaired(repaired) => guessed += Int(repaired.guesses > 0)
    }
  }

  expect ties > 0 and guessed > 0 and refused > 0
}

// The harm that hints could do is to pass noise off as a message. With a margin of 1, that happens
// about once in 100 full blocks, and with 2, once in 25,000.
test "a margin keeps noise from being taken for a message" {
  set_time_limit(120s)
  var rng = random.new(4), accepted = [0; 3]
  codec = Codec(20)
  for _ in 0..500 {
    for min_margin, edit count in accepted {
      var block = rng.bytes(max_block_size)
      _ = codec.decode_with_hints(
        edit block,
        rng.bytes(max_block_size),
        min_margin,
      ) catch Unreadable(_) {
        continue
      }

      count += 1
    }
  }

  expect accepted[0] >= 490 and accepted[1] <= 12 and accepted[2] == 0
}

test "the buffer can be used again while its message is kept" {
  var block = encoded(Codec(2), "abc")
  decoded = Codec(2).decode(edit block)
  block.fill(0)
  expect decoded.message() == "abc"
}

// The errors are the least trusted bytes, but they aren't at 0, so a wrong repair may cost less.
test "hints that rank every error lowest still need a margin" {
  set_time_limit(120s)
  var rng = random.new(5), wrong_counts = [0; 3]
  codec = Codec(32)
  for _ in 0..100 {
    for min_margin, edit count in wrong_counts {
      sent = encoded(codec, rng.bytes(codec.max_message_size()))
      wrong = positions_in(edit rng, sent.size, 32 - min_margin)
      var block = damaged(edit rng, sent, wrong)
      var confidence = List.filled_by(sent.size, _ => u8(128 + rng.below(128)))
      for position in wrong { confidence[position] -= 128 }
      _ = codec.decode_with_hints(edit block, confidence, min_margin) catch Unreadable.tie {
        continue
      }

      count += Int(block != sent)
    }
  }

  expect wrong_counts[0] >= 75 and wrong_counts[1] <= 2 and wrong_counts[2] == 0
}

test "a dead link's zeros are a valid block, whose margin is below 0 if they're lost" {
  var block = [u8(0); 20]
  expect Codec(8).decode_with_hints(edit block, [1; 20], 2).margin == 8

  decoded = Codec(8).decode_with_hints(edit block, [0; 20], 2)
  expect decoded.message() == [0; 12] and decoded.changed() == []
  expect decoded.margin == -12 and decoded.guesses == 0
}

test "a full block that has slipped by a byte is one error from another valid block" {
  var rng = random.new(6)
  sent = encoded(Codec(32), rng.bytes(223))
  var block = concat([sent[1..], [sent[0] ^ 1]])
  decoded = Codec(32).decode(edit block)
  expect decoded.message() == sent[1..224] and decoded.margin == 30
}

test "two joined blocks are one valid block" {
  var block = hello_block() + encoded(Codec(8), "goodbye")
  decoded = Codec(8).decode(edit block)
  expect decoded.message() == concat([hello_block(), "goodbye"]) and decoded.margin == 8
}

test "a stray byte before a block is taken for an error in a leading 00" {
  var block = concat(["?", hello_block()])
  decoded = Codec(8).decode(edit block)
  expect decoded.message() == concat([[0], "hello, world"]) and decoded.margin == 6
}

test "a receiver that's set to too few check bytes takes the others for part of the message" {
  var block = encoded(Codec(16), "hello, world")
  decoded = Codec(8).decode(edit block)
  expect decoded.message() == block[..20] and decoded.changed() == [] and decoded.margin == 8
}
