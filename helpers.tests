// Helpers that the tests share. A position is a u16 here, whether it's in a block or in a frame.
import random
import ./reedsolomon { Codec, Unreadable }
import ./slow

pub fn encoded(codec: Codec, message: [u8]) -> List<u8> {
  var block = List.filled(message.size + codec.check_size, u8(0xee))
  codec.encode(message, edit block)
  block
}

pub fn hello_block() -> List<u8> {
  concat(["hello, world", [0x79, 0x6a, 0x00, 0x6d, 0x3e, 0xeb, 0xfa, 0x5d]])
}

// It includes both ends.
pub fn span(first: Int, last: Int) -> List<u16> {
  List.filled_by(last + 1 - first, at => u16(first + at))
}

pub fn positions_in(edit rng: random.Rng, block_size: Size, count: Size) -> List<u16> {
  rng.sample(List.filled_by(block_size, at => u16(at)), count)
}

// The calls for a single block take and give positions as bytes.
pub fn as_bytes(positions: [u16]) -> List<u8> { positions.map(position => u8(position)) }

// Returns the block with a wrong byte at each of the positions.
pub fn damaged(edit rng: random.Rng, block: [u8], positions: [u16]) -> List<u8> {
  var received = copy block
  for position in positions { received[position] ^= u8(1 + rng.below(255)) }
  received
}

pub fn flipped(sent: [u8], positions: [u16]) -> List<u8> {
  var received = copy sent
  for position in positions { received[position] ^= 0xff }
  received
}

// Hints with one confidence at the positions that are named, and another elsewhere.
pub fn doubting(size: Size, positions: [u16], there: u8 = 10, elsewhere: u8 = 200) -> List<u8> {
  List.filled_by(size, at => if positions.has(u16(at)) { there } else { elsewhere })
}

// Decodes with hints, checks what's always true of that, and gives the rest in the slow version's
// terms. It names each blank twice, which has to make no difference.
pub fn answer_to(case: slow.Case) -> slow.Answer {
  var block = copy case.received
  codec = Codec(case.check_size)
  decoded = codec.decode_with_hints(
    edit block,
    case.confidence,
    case.min_margin,
    as_bytes(case.blanks + case.blanks),
  ) catch Unreadable(reason) {
    expect block == case.received
    return match reason {
      :tie => :tie
      :too_damaged => :too_damaged
    }
  }

  expect decoded.message() == block[..block.size - case.check_size]
  changed = decoded.changed().map(position => u16(position))
  :repaired(slow.Repaired { block, changed, margin: decoded.margin, guesses: decoded.guesses })
}

// The hello block, with some bytes flipped, and with the others at a confidence of 200.
pub fn hello_case(wrong: [u16], lost: [u16], doubted: [u16] = []) -> slow.Case {
  received = flipped(hello_block(), wrong)
  var confidence = doubting(received.size, doubted)
  for position in lost { confidence[position] = 0 }
  slow.Case { check_size: 8, received, blanks: [], confidence, min_margin: 2 }
}

pub fn hello_answer(changed: [u16], margin: Int, guesses: Int) -> slow.Answer {
  :repaired(slow.Repaired { block: hello_block(), changed, margin, guesses })
}

// Has few levels of confidence at times, at either end of the scale, so that ties are common.
pub fn case_of(edit rng: random.Rng, check_size: Int, received: [u8]) -> slow.Case {
  levels = [2, 4, 256][rng.below(3)]
  lowest = [0, min(1, 256 - levels), 256 - levels][rng.below(3)]
  max_blanks = [min(check_size - 1, 2), check_size][rng.below(2)]
  slow.Case {
    check_size,
    received,
    blanks: positions_in(edit rng, received.size, rng.below(max_blanks + 1)),
    confidence: List.filled_by(received.size, _ => u8(lowest + rng.below(levels))),
    min_margin: [0, 0, 1, 2, 3][rng.below(5)],
  }
}

// There are too many long blocks to try, so plain decoding lists the ones that guesses can reach.
pub fn reachable_blocks(case: slow.Case) -> List<List<u8>> {
  codec = Codec(case.check_size)
  order = case.blanking_order()
  var found = List<List<u8>>()
  for count in case.blanks.size..=case.check_size {
    var block = copy case.received
    _ = codec.decode(edit block, as_bytes(order[..count])) catch Unreadable.too_damaged { continue }
    found.push_unique(block)
  }

  found
}
