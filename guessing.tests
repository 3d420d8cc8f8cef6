// Guessing at the doubtful bytes of a single block.
import random
import ./helpers {
  answer_to, as_bytes, case_of, damaged, doubting, encoded, hello_answer, hello_case, positions_in,
  reachable_blocks, span,
}
import ./reedsolomon { CheckSize, Codec, Unreadable }
import ./slow

test "hints repair what plain decoding can't" {
  codec = Codec(8)
  var block = encoded(codec, "hello, world")
  block[..4].copy_from("HELL")
  block[9] = 'R'
  expect codec.decode(edit block) fails Unreadable.too_damaged

  // One error isn't doubted at all.
  confidence = doubting(block.size, [0, 1, 2, 3])
  expect codec.decode_with_hints(edit block, confidence, 3) fails Unreadable.too_damaged
  decoded = codec.decode_with_hints(edit block, confidence, 2)
  expect decoded.message() == "hello, world" and decoded.changed() == [0, 1, 2, 3, 9]
  expect decoded.guesses == 4 and decoded.margin == 2
}

// With one check byte, a block is valid if its bytes add up to 0, so there's a repair at each.
test "with no margin, hints repair as many bytes as there are check bytes" {
  var block = encoded(Codec(1), "abc")
  block[1] = 'x'
  decoded = Codec(1).decode_with_hints(edit block, [9, 8, 9, 9], 0)
  expect decoded.message() == "abc" and decoded.guesses == 1 and decoded.margin == 0
}

test "wrong bytes at confidence 1, among others at 255, come back if they leave the margin" {
  var case = hello_case(span(2, 7), lost: [])
  case.confidence.fill(255)
  case.confidence[2..8].fill(1)
  expect answer_to(case) == hello_answer(span(2, 7), margin: 2, guesses: 6)
  expect answer_to(slow.Case { ..case, min_margin: 3 }) == :too_damaged
}

test "the empty message comes back by guessing, or with every byte lost" {
  block = encoded(Codec(8), "")
  expect block == [0; 8]

  received = concat([[0xff; 6], [0; 2]])
  confidence = doubting(block.size, span(0, 5))
  case = slow.Case { check_size: 8, received, blanks: [], confidence, min_margin: 2 }
  expect answer_to(case)
    == :repaired(slow.Repaired { block, changed: span(0, 5), margin: 2, guesses: 6 })
  expect answer_to(slow.Case { ..case, received: [0xff; 8], confidence: [0; 8] })
    == :repaired(slow.Repaired { block, changed: span(0, 7), margin: 0, guesses: 0 })
}

test "hints work beside any number of declared blanks" {
  codec = Codec(16)
  sent = encoded(codec, "hello, world")
  for blank_count in 0..=11 {
    var rng = random.new(u64(blank_count))
    wrong = positions_in(edit rng, sent.size, 14)
    var block = damaged(edit rng, sent, wrong)
    decoded = codec.decode_with_hints(
      edit block,
      doubting(sent.size, wrong),
      2,
      as_bytes(wrong[..blank_count]),
    )
    expect block == sent and decoded.margin == 2 and decoded.guesses == 14 - blank_count
  }
}

test "hints can't spoil a block that plain decoding repairs" (
  check_size: CheckSize,
  seed: u64,
  min_margin: Size,
) {
  var rng = random.new(seed)
  codec = Codec(check_size)
  sent = encoded(codec, rng.bytes(rng.below(codec.max_message_size() + 1)))
  blank_count = rng.below(check_size + 1)
  positions = positions_in(edit rng, sent.size, blank_count + (check_size - blank_count) / 2)
  var block = damaged(edit rng, sent, positions)
  confidence = rng.bytes(sent.size)
  decoded =
    codec.decode_with_hints(edit block, confidence, min_margin, as_bytes(positions[..blank_count]))
  expect block == sent

  // Only a 0 on a good byte can make a guess necessary.
  has_wasted_blank = span(0, sent.size - 1).any(at => confidence[at] == 0 and not positions.has(at))
  expect decoded.guesses == 0 or has_wasted_blank
}

test "good hints repair a full block of any code, with all but four check bytes" {
  set_time_limit(120s)
  var rng = random.new(2)
  for check_size in [16, 31, 32, 33, 64, 65, 128, 200, 254] {
    codec = Codec(check_size)
    sent = encoded(codec, rng.bytes(codec.max_message_size()))
    wrong = positions_in(edit rng, sent.size, check_size - 4)
    var block = damaged(edit rng, sent, wrong)
    decoded =
      codec.decode_with_hints(edit block, doubting(sent.size, wrong), 4, as_bytes(wrong[..2]))
    expect block == sent and decoded.margin == 4 and decoded.guesses == check_size - 6
  }
}

test "a tie is reported, and one point of confidence settles it" {
  codec = Codec(8)
  (a, b) = (encoded(codec, "a"), encoded(codec, "b"))

  // The two blocks differ in all nine places. With two guesses, a is three errors away, and with
  // eight, b is in reach. Repairing to a changes bytes 0, 1 and 6 to 8, and to b, bytes 0 to 5.
  received = concat([[a[0] ^ b[0], a[1] ^ b[1]], a[2..6], b[6..]])
  var block = copy received
  expect codec.decode_with_hints(edit block, [1, 1, 3, 3, 3, 3, 4, 4, 4], 0) fails Unreadable.tie
  expect block == received

  expect codec.decode_with_hints(edit block, [1, 1, 3, 3, 3, 4, 4, 4, 4], 0).message() == "a"
  block = copy received
  expect codec.decode_with_hints(edit block, [1, 1, 3, 3, 3, 3, 4, 4, 5], 0).message() == "b"
}

test "a tie is reported at the top of the scale, where 255 outweighs 254" {
  codec = Codec(8)
  (a, b) = (encoded(codec, "a"), encoded(codec, "b"))

  // As above, but both repairs overrule 2 and then 762: three times 254, or 190 + 190 + 191 + 191.
  received = concat([[a[0] ^ b[0], a[1] ^ b[1]], a[2..6], b[6..]])
  var block = copy received, confidence: List<u8> = [1, 1, 190, 190, 191, 191, 254, 254, 254]
  expect codec.decode_with_hints(edit block, confidence, 0) fails Unreadable.tie

  confidence[8] = 255
  expect codec.decode_with_hints(edit block, confidence, 0).message() == "b"
}

test "a tie is reported when a margin is asked for" {
  var block: List<u8> = [97, 68, 140, 169, 185, 42, 0, 197, 113]
  confidence: List<u8> = [3, 2, 2, 1, 2, 3, 1, 3, 2]
  expect Codec(8).decode_with_hints(edit block, confidence, 1) fails Unreadable.tie
}

// A block that's partway between two valid ones is where candidates compete.
fn case_between(edit rng: random.Rng, check_size: Int, valid_blocks: [List<u8>]) -> slow.Case {
  sources = [valid_blocks[rng.below(256)], valid_blocks[rng.below(256)], rng.bytes(check_size + 1)]
  received = List.filled_by(check_size + 1, at => sources[rng.below(5) / 2][at])
  case_of(edit rng, check_size, received)
}

test "short blocks get the answer that trying every valid block gives" (seed: u64) {
  var rng = random.new(seed)
  check_size = 1 + rng.below(14)
  valid_blocks = slow.shortest_blocks(check_size)
  for _ in 0..5 {
    case = case_between(edit rng, check_size, valid_blocks)
    expect answer_to(case) == case.answer(valid_blocks)
  }
}

test "long blocks get the answer that guessing one blank at a time gives" (seed: u64) {
  var rng = random.new(seed)
  codec = Codec(1 + rng.below(40))
  sent = encoded(codec, rng.bytes(rng.below(codec.max_message_size() + 1)))
  wrong = positions_in(edit rng, sent.size, codec.check_size - rng.below(codec.check_size / 2 + 1))
  var case = case_of(edit rng, codec.check_size, damaged(edit rng, sent, wrong))

  // The hints are mostly right.
  for position, edit level in case.confidence {
    level /= 2
    if not wrong.has(u16(position)) or rng.below(8) == 0 { level += 100 }
  }

  expect answer_to(case) == case.answer(reachable_blocks(case))
}

// Generated runs are too few to be sure of meeting a tie.
test "many long contests agree with the slow version, and end in every way" {
  set_time_limit(120s)
  var rng = random.new(3), ties = 0, guessed = 0, refused = 0
  for _ in 0..800 {
    case = case_of(edit rng, 3 + rng.below(6), rng.bytes(60))
    answer = answer_to(case)
    expect answer == case.answer(reachable_blocks(case))
    match answer {
      :tie => ties += 1
      :too_damaged => refused += 1
      :repaired(repaired) => guessed += Int(repaired.guesses > 0)
    }
  }

  expect ties > 0 and guessed > 0 and refused > 0
}
