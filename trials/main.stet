// Sends full blocks and frames through every size of code, damaged right up to each limit.
// test/full_blocks.sh builds and runs it.
import random
import reedsolomon { Codec, Decoded, Depth, max_block_size }

data Trial { sent: List<u8>, received: List<u8>, wrong: List<u8> }

fn Trial.new(edit rng: random.Rng, codec: Codec, wrong_count: Size) -> Trial {
  var sent = List.filled(max_block_size, u8(0))
  codec.encode(rng.bytes(codec.max_message_size()), edit sent)
  wrong = rng.sample(List.filled_by(max_block_size, at => u8(at)), wrong_count)
  var received = copy sent
  for position in wrong { received[position] ^= u8(1 + rng.below(255)) }
  Trial { sent, received, wrong }
}

fn Trial.is_repaired(self, decoded: Decoded, margin: Int) -> Bool {
  @received == @sent and decoded.changed() == @wrong.sorted() and decoded.margin == margin
}

fn repairs_errors_and_blanks(edit rng: random.Rng, codec: Codec) -> Bool {
  errors = rng.below(codec.check_size / 2 + 1)
  var trial = Trial(edit rng, codec, codec.check_size - errors)
  decoded = codec.decode(edit trial.received, trial.wrong[errors..])
  trial.is_repaired(decoded, 0)
}

fn repairs_doubted_errors(edit rng: random.Rng, codec: Codec) -> Bool {
  var trial = Trial(edit rng, codec, codec.check_size - 2)
  var confidence = List.filled_by(max_block_size, _ => u8(2 + rng.below(254)))
  for position in trial.wrong { confidence[position] = 1 }
  decoded = codec.decode_with_hints(edit trial.received, confidence, 2)
  trial.is_repaired(decoded, 2)
}

// With errors beside them, the lost bytes' repair has a contest, but a cheaper rival is very rare.
fn repairs_lost_bytes(edit rng: random.Rng, codec: Codec) -> Bool {
  errors = rng.below(codec.check_size / 2 + 1)
  var trial = Trial(edit rng, codec, codec.check_size - errors)
  var confidence = List.filled_by(max_block_size, _ => u8(1 + rng.below(255)))
  for position in trial.wrong[errors..] { confidence[position] = 0 }
  decoded = codec.decode_with_hints(edit trial.received, confidence, 2)
  trial.is_repaired(decoded, 0)
}

// What the receiver knows of a fade. With `false_alarm`, it takes every byte of the frame for lost.
type Warning = nothing | blanks | doubts | lost | false_alarm

fn survives_longest_fade(
  edit rng: random.Rng,
  codec: Codec,
  depth: Depth,
  warning: Warning,
) -> Bool {
  message = rng.bytes(codec.max_frame_message_size(depth))
  var sent = List.filled(depth * max_block_size, u8(0))
  codec.encode_frame(message, edit sent, depth)

  length = depth * match warning {
    :nothing | :false_alarm => codec.check_size / 2
    :blanks | :lost => codec.check_size
    :doubts => codec.check_size - 2
  }

  start = rng.below(sent.size - length + 1)
  fade = List.filled_by(length, at => u16(start + at))
  var frame = copy sent, confidence = List.filled_by(sent.size, _ => u8(2 + rng.below(254)))
  for position in fade {
    frame[position] ^= u8(1 + rng.below(255))
    confidence[position] = if warning == :lost { 0 } else { 1 }
  }

  if warning == :false_alarm { confidence.fill(0) }

  decoded = match warning {
    :nothing => codec.decode_frame(edit frame, depth)
    :blanks => codec.decode_frame(edit frame, depth, fade)
    :doubts | :lost | :false_alarm =>
      codec.decode_frame_with_hints(edit frame, depth, confidence, 2)
  }

  frame == sent and decoded.message() == message and decoded.changed() == fade
}

// A dropout with a doubtful edge, which takes every check byte, so that each block has a contest.
fn wins_every_contest(edit rng: random.Rng, codec: Codec, depth: Depth) -> Bool {
  var sent = List.filled(depth * max_block_size, u8(0))
  codec.encode_frame(rng.bytes(codec.max_frame_message_size(depth)), edit sent, depth)

  edge = depth * (1 + rng.below(codec.check_size / 2 - 1))
  length = depth * codec.check_size - edge
  start = rng.below(sent.size - length + 1)
  var frame = copy sent, confidence = List.filled(sent.size, u8(255))
  for position in start..start + length {
    frame[position] ^= u8(1 + rng.below(255))
    confidence[position] = if position < start + edge { 1 } else { 0 }
  }

  decoded = codec.decode_frame_with_hints(edit frame, depth, confidence, 2)
  frame == sent and decoded.margin == 0 and decoded.guesses == 0
}

// With fewer, plain decoding takes some of the hinted trials for another block.
const min_hinted_check_size = 24

fn main() {
  var rng = random.new(1)
  for check_size in 1..max_block_size {
    codec = Codec(check_size)
    for _ in 0..20 {
      if not repairs_errors_and_blanks(edit rng, codec) {
        panic("a plain repair with {check_size} check bytes is wrong")
      }

      if check_size >= min_hinted_check_size and not repairs_doubted_errors(edit rng, codec) {
        panic("a hinted repair with {check_size} check bytes is wrong")
      }

      if check_size >= min_hinted_check_size and not repairs_lost_bytes(edit rng, codec) {
        panic("a repair of lost bytes with {check_size} check bytes is wrong")
      }
    }

    for depth in [1 + check_size % 32, 32] {
      for warning in Warning.all {
        if warning is :doubts | :lost and check_size < min_hinted_check_size { continue }
        if not survives_longest_fade(edit rng, codec, depth, warning) {
          panic("a frame of depth {depth} with {check_size} check bytes is wrong")
        }
      }

      if check_size >= min_hinted_check_size and not wins_every_contest(edit rng, codec, depth) {
        panic("a contest in a frame of depth {depth} with {check_size} check bytes is wrong")
      }
    }
  }
}
