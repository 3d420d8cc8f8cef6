// How a block can give a wrong message, and how seldom hints do. README.md warns of these.
import random
import ./helpers { answer_to, damaged, encoded, hello_block, positions_in, span }
import ./reedsolomon { Codec, Unreadable, max_block_size }
import ./slow

// The harm that hints could do is to pass noise off as a message. With a margin of 1, that happens
// about once in 100 full blocks, and with 2, once in 25,000.
test "a margin keeps noise from being taken for a message" {
  set_time_limit(120s)
  var rng = random.new(4), accepted = [0; 3]
  codec = Codec(20)
  for _ in 0..500 {
    for min_margin, edit count in accepted {
      var block = rng.bytes(max_block_size)
      _ = codec.decode_with_hints(
        edit block,
        rng.bytes(max_block_size),
        min_margin,
      ) catch Unreadable(_) {
        continue
      }

      count += 1
    }
  }

  expect accepted[0] >= 490 and accepted[1] <= 12 and accepted[2] == 0
}

// The errors have the lowest confidences, from 0 to 127. Few of them are at 0, so the right repair
// still overrules a lot, and a wrong one may cost less.
test "hints that rank every error lowest still need a margin" {
  set_time_limit(120s)
  var rng = random.new(5), wrong_counts = [0; 3]
  codec = Codec(32)
  for _ in 0..100 {
    for min_margin, edit count in wrong_counts {
      sent = encoded(codec, rng.bytes(codec.max_message_size()))
      wrong = positions_in(edit rng, sent.size, 32 - min_margin)
      var block = damaged(edit rng, sent, wrong)
      var confidence = List.filled_by(sent.size, _ => u8(128 + rng.below(128)))
      for position in wrong { confidence[position] -= 128 }
      _ = codec.decode_with_hints(edit block, confidence, min_margin) catch Unreadable.tie {
        continue
      }

      count += Int(block != sent)
    }
  }

  expect wrong_counts[0] >= 75 and wrong_counts[1] <= 2 and wrong_counts[2] == 0
}

// The price of the main promise. This could just as well be b, with one error and bad hints.
test "a dropout that plain decoding mistakes for another block has to be declared" {
  (a, b) = (encoded(Codec(2), "a"), encoded(Codec(2), "b"))
  received = concat([b[..2], a[2..]])
  var block = copy received
  expect Codec(2).decode_with_hints(edit block, [0, 0, 200], 2).message() == "b"

  block = copy received
  expect Codec(2).decode_with_hints(edit block, [0, 0, 200], 2, [0, 1]).message() == "a"
}

test "check bytes that are left over from the last message give it back with a margin below 0" {
  stale = encoded(Codec(8), "valve 7: open to 40%")
  expect stale[20..] == [0x82, 0xe8, 0x65, 0x0e, 0xa4, 0x1e, 0x7a, 0x8a]

  received = concat(["valve 7: open to 90%", stale[20..]])
  confidence = concat([[200; 20], [0; 8]])
  case = slow.Case { check_size: 8, received, blanks: [], confidence, min_margin: 2 }
  expect answer_to(case)
    == :repaired(slow.Repaired { block: stale, changed: [17], margin: -2, guesses: 0 })

  block = encoded(Codec(8), "valve 7: open to 90%")
  expect answer_to(slow.Case { ..case, blanks: span(20, 27) })
    == :repaired(slow.Repaired { block, changed: span(20, 27), margin: 0, guesses: 0 })
}

test "a dead link's zeros are a valid block, whose margin is below 0 if they're lost" {
  var block = [u8(0); 20]
  expect Codec(8).decode_with_hints(edit block, [1; 20], 2).margin == 8

  decoded = Codec(8).decode_with_hints(edit block, [0; 20], 2)
  expect decoded.message() == [0; 12] and decoded.changed() == []
  expect decoded.margin == -12 and decoded.guesses == 0
}

test "a full block that has slipped by a byte is one error from another valid block" {
  var rng = random.new(6)
  sent = encoded(Codec(32), rng.bytes(223))
  var block = concat([sent[1..], [sent[0] ^ 1]])
  decoded = Codec(32).decode(edit block)
  expect decoded.message() == sent[1..224] and decoded.margin == 30
}

test "two joined blocks are one valid block" {
  var block = hello_block() + encoded(Codec(8), "goodbye")
  decoded = Codec(8).decode(edit block)
  expect decoded.message() == concat([hello_block(), "goodbye"]) and decoded.margin == 8
}

test "a stray byte before a block is taken for an error in a leading 00" {
  var block = concat(["?", hello_block()])
  decoded = Codec(8).decode(edit block)
  expect decoded.message() == concat([[0], "hello, world"]) and decoded.margin == 6
}

test "a receiver that's set to too few check bytes takes the others for part of the message" {
  var block = encoded(Codec(16), "hello, world")
  decoded = Codec(8).decode(edit block)
  expect decoded.message() == block[..20] and decoded.changed() == [] and decoded.margin == 8
}
