// Encoding and plain decoding of single blocks, and bad input.
import random
import ./helpers { as_bytes, damaged, encoded, hello_block, positions_in }
import ./slow

test "the check bytes of three well-known QR codes" {
  // "HELLO WORLD" and the standard's own "01234567", both as version 1-M.
  hello: List<u8> = [32, 91, 11, 120, 209, 114, 220, 77, 67, 64, 236, 17, 236, 17, 236, 17]
  expect encoded(Codec(10), hello)[16..] == [196, 35, 39, 119, 235, 215, 231, 226, 93, 23]

  digits: List<u8> = [16, 32, 12, 86, 97, 128, 236, 17, 236, 17, 236, 17, 236, 17, 236, 17]
  expect encoded(Codec(10), digits)[16..] == [165, 36, 212, 193, 237, 54, 199, 135, 44, 85]

  // The first block of a version 5-Q, which has another generator.
  first: List<u8> = [67, 85, 70, 134, 87, 38, 85, 194, 119, 50, 6, 18, 6, 103, 38]
  expect encoded(Codec(18), first)[15..]
    == [213, 199, 11, 45, 115, 247, 241, 223, 229, 248, 154, 117, 154, 111, 86, 161, 111, 39]
}

test "a block is its message and then valid check bytes" (check_size: CheckSize, seed: u64) {
  var rng = random.new(seed)
  codec = Codec(check_size)
  for size in [0, 1, rng.below(codec.max_message_size()), codec.max_message_size()] {
    message = rng.bytes(size)
    block = encoded(codec, message)
    expect block.starts_with(message) and slow.is_valid(block, check_size)
  }
}

test "a clean block has its whole margin" {
  var block = encoded(Codec(6), "hello")
  decoded = Codec(6).decode(edit block)
  expect decoded.message() == "hello" and decoded.changed() == [] and decoded.margin == 6
}

test "errors are repaired, in the message or the check bytes" {
  sent = encoded(Codec(7), "hello")
  var block = copy sent
  block[1] = 'u'
  block[11] ^= 1
  decoded = Codec(7).decode(edit block)
  expect decoded.message() == "hello" and decoded.changed() == [1, 11] and decoded.margin == 3
  expect block == sent
}

test "errors up to the limit are repaired" (check_size: CheckSize, seed: u64) {
  var rng = random.new(seed)
  codec = Codec(check_size)
  for size in [rng.below(codec.max_message_size()), codec.max_message_size()] {
    sent = encoded(codec, rng.bytes(size))
    for errors in [rng.below(check_size / 2 + 1), check_size / 2] {
      positions = positions_in(edit rng, sent.size, errors)
      var block = damaged(edit rng, sent, positions)
      decoded = codec.decode(edit block)
      expect decoded.changed() == as_bytes(positions.sorted())
        and decoded.margin == check_size - 2 * errors
      expect block == sent
    }
  }
}

test "a block that's past repair is left as it was" {
  var block = encoded(Codec(8), "hello, world")
  block[..5].copy_from("HELLO")
  received = copy block
  expect Codec(8).decode(edit block) fails Unreadable.too_damaged
  expect block == received
}

test "the buffer can be used again while its message is kept" {
  var block = encoded(Codec(2), "abc")
  decoded = Codec(2).decode(edit block)
  block.fill(0)
  expect decoded.message() == "abc"
}

test "a blank takes one check byte, even if it's named twice or was right all along" {
  var block = encoded(Codec(6), "hello")
  block[0] = '?'
  block[4] = '!'
  decoded = Codec(6).decode(edit block, blanks: [3, 0, 3])
  expect decoded.message() == "hello" and decoded.changed() == [0, 4] and decoded.margin == 2
}

test "a blank can be named again when every check byte is already spent" {
  var block = encoded(Codec(2), "hello")
  block[..2].copy_from("??")
  decoded = Codec(2).decode(edit block, blanks: [0, 1, 0])
  expect decoded.message() == "hello" and decoded.changed() == [0, 1] and decoded.margin == 0
}

// Sends a random message, with so many errors and blanks. About half of the blanks are wrong.
fn expect_repair(edit rng: random.Rng, codec: Codec, size: Size, errors: Size, blank_count: Size) {
  sent = encoded(codec, rng.bytes(size))
  positions = positions_in(edit rng, sent.size, blank_count + errors)
  wrong = positions[rng.below(blank_count + 1)..]
  var block = damaged(edit rng, sent, wrong)
  decoded = codec.decode(edit block, as_bytes(positions[..blank_count]))
  expect block == sent and decoded.message() == sent[..size]
  expect decoded.changed() == as_bytes(wrong.sorted())
  expect decoded.margin == codec.check_size - 2 * errors - blank_count
}

test "any mix of errors and blanks within the limit is repaired" (
  check_size: CheckSize,
  seed: u64,
) {
  var rng = random.new(seed)
  codec = Codec(check_size)
  blanks = rng.below(check_size + 1)
  errors = rng.below((check_size - blanks) / 2 + 1)
  expect_repair(edit rng, codec, rng.below(codec.max_message_size() + 1), errors, blanks)
}

test "every size of code repairs a full block at its limit" {
  set_time_limit(120s)
  var rng = random.new(1)
  for check_size in 1..max_block_size {
    codec = Codec(check_size)
    for blanks in [0, rng.below(check_size), check_size] {
      expect_repair(edit rng, codec, codec.max_message_size(), (check_size - blanks) / 2, blanks)
    }
  }
}

// Small codes take much of this noise for some other block, which then has to be a true one.
test "noise is refused, or becomes a valid block within the limit" (seed: u64) {
  var rng = random.new(seed)
  for check_size in 1..=8 {
    received = rng.bytes(check_size + rng.below(256 - check_size))
    blanks = positions_in(edit rng, received.size, rng.below(check_size + 1))
    var block = copy received
    decoded = Codec(check_size).decode(edit block, as_bytes(blanks)) catch Unreadable.too_damaged {
      expect block == received
      continue
    }

    changed = slow.differences(received, block)
    expect slow.is_valid(block, check_size) and decoded.changed() == as_bytes(changed)
    expect decoded.margin == slow.margin(check_size, changed, blanks)
  }
}

test "encode refuses sizes that don't fit" {
  var block = [u8(7); 256]
  expect Codec(4).encode([0; 252], edit block) fails :message_too_long
  expect Codec(4).encode([0; 252], edit block[..255]) fails :message_too_long
  expect Codec(4).encode("abc", edit block[..6]) fails :wrong_block_size
  expect Codec(4).encode("abc", edit block[..8]) fails :wrong_block_size
  expect block == [7; 256]
}

test "decode refuses a block of an impossible size" {
  var block = [u8(0); 256]
  expect Codec(4).decode(edit block) fails BadInput.wrong_block_size
  expect Codec(4).decode(edit block[..3]) fails BadInput.wrong_block_size
}

test "blanks that are outside the block, or outnumber the check bytes, are refused" {
  var block = encoded(Codec(2), "hello")
  expect Codec(2).decode(edit block, [7]) fails BadInput.blank_outside_block(7)
  expect Codec(2).decode(edit block, [0, 1, 2, 255]) fails BadInput.blank_outside_block(255)
  expect Codec(2).decode(edit block, [0, 1, 2]) fails Unreadable.too_damaged
}

test "hints of the wrong size are refused" {
  var block = encoded(Codec(2), "abc")
  expect Codec(2).decode_with_hints(edit block, [1, 2, 3], 0) fails BadInput.wrong_confidence_size
  expect Codec(2).decode_with_hints(edit block, [9; 6], 0) fails BadInput.wrong_confidence_size
}

test "bad input is refused as such, however many bytes are lost" {
  var block = hello_block()
  expect Codec(8).decode_with_hints(edit block, [0; 19], 2) fails BadInput.wrong_confidence_size
  expect Codec(8).decode_with_hints(edit block[..7], [0; 7], 2) fails BadInput.wrong_block_size
  expect Codec(8)
    .decode_with_hints(edit block, [0; 20], 2, [20]) fails BadInput.blank_outside_block(20)
}

test "a block's hints are checked first, then its size, and then its blanks in order" {
  codec = Codec(8)
  var block = hello_block()
  expect codec.decode_with_hints(edit block[..7], [200; 20], 2, [
    30,
  ]) fails BadInput.wrong_confidence_size
  expect codec.decode_with_hints(edit block[..7], [200; 7], 2, [30]) fails BadInput.wrong_block_size
  expect codec.decode_with_hints(edit block, [200; 20], 2, [
    3, 40, 30,
  ]) fails BadInput.blank_outside_block(40)
  expect block == hello_block()
}

test "each failure has its own words" {
  expect "{BadInput.message_too_long}" == "the message and its check bytes would be over 255 bytes"
  expect "{BadInput.wrong_block_size}".starts_with("the block isn't the size")
  expect "{BadInput.blank_outside_block(65)}" == "the blank at 65 is past the end of the block"
  expect "{BadInput.wrong_confidence_size}".contains("one confidence for each byte")
  expect "{Unreadable.too_damaged}".contains("more damage")
  expect "{Unreadable.tie}".starts_with("two different repairs")
}
