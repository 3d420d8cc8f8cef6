import random
import ./plain

fn encoded(codec: Codec, message: [u8]) -> List<u8> {
  var block = List.filled(message.size + codec.check_size, u8(0xee))
  codec.encode(message, edit block)
  block
}

test "the check bytes of two well-known QR codes" {
  // "HELLO WORLD" and the standard's own "01234567", both as version 1-M.
  hello: List<u8> = [32, 91, 11, 120, 209, 114, 220, 77, 67, 64, 236, 17, 236, 17, 236, 17]
  expect encoded(Codec(10), hello)[16..] == [196, 35, 39, 119, 235, 215, 231, 226, 93, 23]

  digits: List<u8> = [16, 32, 12, 86, 97, 128, 236, 17, 236, 17, 236, 17, 236, 17, 236, 17]
  expect encoded(Codec(10), digits)[16..] == [165, 36, 212, 193, 237, 54, 199, 135, 44, 85]
}

test "a block is its message and then valid check bytes" (check_size: CheckSize, seed: u64) {
  var rng = random.new(seed)
  codec = Codec(check_size)
  for size in [0, 1, rng.below(codec.max_message_size()), codec.max_message_size()] {
    message = rng.bytes(size)
    block = encoded(codec, message)
    expect block.starts_with(message) and plain.is_valid(block, check_size)
  }
}

test "encode refuses sizes that don't fit" {
  var block = [u8(7); 256]
  expect Codec(4).encode([0; 252], edit block) fails :message_too_long
  expect Codec(4).encode("abc", edit block[..6]) fails :wrong_block_size
  expect Codec(4).encode("abc", edit block[..8]) fails :wrong_block_size
  expect block == [7; 256]
}

fn positions_in(edit rng: random.Rng, block_size: Size, count: Size) -> List<u8> {
  rng.sample(List.filled_by(block_size, at => u8(at)), count)
}

// Returns the block with a wrong byte at each of the positions.
fn damaged(edit rng: random.Rng, block: [u8], positions: [u8]) -> List<u8> {
  var received = copy block
  for position in positions { received[position] ^= u8(1 + rng.below(255)) }
  received
}

test "a clean block has its whole margin" {
  var block = encoded(Codec(6), "hello")
  decoded = Codec(6).decode(edit block)
  expect decoded.message() == "hello" and decoded.changed() == [] and decoded.margin == 6
}

test "errors are repaired, in the message or the check bytes" {
  sent = encoded(Codec(7), "hello")
  var block = copy sent
  block[1] = 'u'
  block[11] ^= 1
  decoded = Codec(7).decode(edit block)
  expect decoded.message() == "hello" and decoded.changed() == [1, 11] and decoded.margin == 3
  expect block == sent
}

test "errors up to the limit are repaired" (check_size: CheckSize, seed: u64) {
  var rng = random.new(seed)
  codec = Codec(check_size)
  for size in [rng.below(codec.max_message_size()), codec.max_message_size()] {
    sent = encoded(codec, rng.bytes(size))
    for errors in [rng.below(check_size / 2 + 1), check_size / 2] {
      positions = positions_in(edit rng, sent.size, errors)
      var block = damaged(edit rng, sent, positions)
      decoded = codec.decode(edit block)
      expect decoded.changed() == positions.sorted() and decoded.margin == check_size - 2 * errors
      expect block == sent
    }
  }
}

test "a block that's past repair is left as it was" {
  var block = encoded(Codec(8), "hello, world")
  block[..5].copy_from("HELLO")
  received = copy block
  expect Codec(8).decode(edit block) fails Unreadable.too_damaged
  expect block == received
}

test "decode refuses a block of an impossible size" {
  var block = [u8(0); 256]
  expect Codec(4).decode(edit block) fails BadInput.wrong_block_size
  expect Codec(4).decode(edit block[..3]) fails BadInput.wrong_block_size
}
