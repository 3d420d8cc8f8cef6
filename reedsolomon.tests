import random
import ./plain

fn encoded(codec: Codec, message: [u8]) -> List<u8> {
  var block = List.filled(message.size + codec.check_size, u8(0xee))
  codec.encode(message, edit block)
  block
}

test "the check bytes of two well-known QR codes" {
  // "HELLO WORLD" and the standard's own "01234567", both as version 1-M.
  hello: List<u8> = [32, 91, 11, 120, 209, 114, 220, 77, 67, 64, 236, 17, 236, 17, 236, 17]
  expect encoded(Codec(10), hello)[16..] == [196, 35, 39, 119, 235, 215, 231, 226, 93, 23]

  digits: List<u8> = [16, 32, 12, 86, 97, 128, 236, 17, 236, 17, 236, 17, 236, 17, 236, 17]
  expect encoded(Codec(10), digits)[16..] == [165, 36, 212, 193, 237, 54, 199, 135, 44, 85]
}

test "a block is its message and then valid check bytes" (check_size: CheckSize, seed: u64) {
  var rng = random.new(seed)
  codec = Codec(check_size)
  for size in [0, 1, rng.below(codec.max_message_size()), codec.max_message_size()] {
    message = rng.bytes(size)
    block = encoded(codec, message)
    expect block.starts_with(message) and plain.is_valid(block, check_size)
  }
}

test "encode refuses sizes that don't fit" {
  var block = [u8(7); 256]
  expect Codec(4).encode([0; 252], edit block) fails :message_too_long
  expect Codec(4).encode("abc", edit block[..6]) fails :wrong_block_size
  expect Codec(4).encode("abc", edit block[..8]) fails :wrong_block_size
  expect block == [7; 256]
}
