// Sends full blocks and frames through every size of code, damaged right up to each limit.
// test/full_blocks.sh builds and runs it.
import random
import reedsolomon { Codec, Decoded, DecodedFrame, Depth, max_block_size }

data Trial { sent: List<u8>, received: List<u8>, wrong: List<u8> }

fn Trial.new(edit rng: random.Rng, codec: Codec, wrong_count: Size) -> Trial {
  var sent = List.filled(max_block_size, u8(0))
  codec.encode(rng.bytes(codec.max_message_size()), edit sent)
  wrong = rng.sample(List.filled_by(max_block_size, at => u8(at)), wrong_count)
  var received = copy sent
  for position in wrong { received[position] ^= u8(1 + rng.below(255)) }
  Trial { sent, received, wrong }
}

fn Trial.is_repaired(self, decoded: Decoded, margin: Int) -> Bool {
  @received == @sent and decoded.changed() == @wrong.sorted() and decoded.margin == margin
}

fn repairs_errors_and_blanks(edit rng: random.Rng, codec: Codec) -> Bool {
  errors = rng.below(codec.check_size / 2 + 1)
  var trial = Trial(edit rng, codec, codec.check_size - errors)
  decoded = codec.decode(edit trial.received, trial.wrong[errors..])
  trial.is_repaired(decoded, 0)
}

fn repairs_doubted_errors(edit rng: random.Rng, codec: Codec) -> Bool {
  var trial = Trial(edit rng, codec, codec.check_size - 2)
  var confidence = List.filled_by(max_block_size, _ => u8(2 + rng.below(254)))
  for position in trial.wrong { confidence[position] = 1 }
  decoded = codec.decode_with_hints(edit trial.received, confidence, 2)
  trial.is_repaired(decoded, 2)
}

// With errors beside them, the lost bytes' repair has a contest, but a cheaper rival is very rare.
fn repairs_lost_bytes(edit rng: random.Rng, codec: Codec) -> Bool {
  errors = rng.below(codec.check_size / 2 + 1)
  var trial = Trial(edit rng, codec, codec.check_size - errors)
  var confidence = List.filled_by(max_block_size, _ => u8(1 + rng.below(255)))
  for position in trial.wrong[errors..] { confidence[position] = 0 }
  decoded = codec.decode_with_hints(edit trial.received, confidence, 2)
  trial.is_repaired(decoded, 0)
}

// A full frame, in which one run of bytes has gone wrong.
data FrameTrial { message: List<u8>, sent: List<u8>, received: List<u8>, fade: List<u16> }

fn FrameTrial.new(edit rng: random.Rng, codec: Codec, depth: Depth, fade_size: Size) -> FrameTrial {
  message = rng.bytes(codec.max_frame_message_size(depth))
  var sent = List.filled(depth * max_block_size, u8(0))
  codec.encode_frame(message, edit sent, depth)
  start = rng.below(sent.size - fade_size + 1)
  fade = List.filled_by(fade_size, at => u16(start + at))
  var received = copy sent
  for position in fade { received[position] ^= u8(1 + rng.below(255)) }
  FrameTrial { message, sent, received, fade }
}

fn FrameTrial.is_repaired(self, decoded: DecodedFrame) -> Bool {
  @received == @sent and decoded.message() == @message and decoded.changed() == @fade
}

// What the receiver knows of a fade. With `false_alarm`, it takes every byte of the frame for lost.
type Warning = nothing | blanks | doubts | lost | false_alarm

fn survives_longest_fade(
  edit rng: random.Rng,
  codec: Codec,
  depth: Depth,
  warning: Warning,
) -> Bool {
  fade_size = depth * match warning {
    :nothing | :false_alarm => codec.check_size / 2
    :blanks | :lost => codec.check_size
    :doubts => codec.check_size - 2
  }

  var trial = FrameTrial(edit rng, codec, depth, fade_size)
  var confidence = List.filled_by(trial.sent.size, _ => u8(2 + rng.below(254)))
  for position in trial.fade {
    confidence[position] = if warning == :lost { 0 } else { 1 }
  }

  if warning == :false_alarm { confidence.fill(0) }

  decoded = match warning {
    :nothing => codec.decode_frame(edit trial.received, depth)
    :blanks => codec.decode_frame(edit trial.received, depth, trial.fade)
    :doubts | :lost | :false_alarm =>
      codec.decode_frame_with_hints(edit trial.received, depth, confidence, 2)
  }

  trial.is_repaired(decoded)
}

// A dropout with a doubtful edge, which takes every check byte, so that each block has a contest.
fn wins_every_contest(edit rng: random.Rng, codec: Codec, depth: Depth) -> Bool {
  edge = depth * (1 + rng.below(codec.check_size / 2 - 1))
  var trial = FrameTrial(edit rng, codec, depth, depth * codec.check_size - edge)
  var confidence = List.filled(trial.sent.size, u8(255))
  for at, position in trial.fade {
    confidence[position] = if at < edge { 1 } else { 0 }
  }

  decoded = codec.decode_frame_with_hints(edit trial.received, depth, confidence, 2)
  trial.is_repaired(decoded) and decoded.margin == 0 and decoded.guesses == 0
}

// With fewer, plain decoding takes some of the hinted trials for another block.
const min_hinted_check_size = 24

fn main() {
  var rng = random.new(1)
  for check_size in 1..max_block_size {
    codec = Codec(check_size)
    for _ in 0..20 {
      if not repairs_errors_and_blanks(edit rng, codec) {
        panic("a plain repair with {check_size} check bytes is wrong")
      }

      if check_size >= min_hinted_check_size and not repairs_doubted_errors(edit rng, codec) {
        panic("a hinted repair with {check_size} check bytes is wrong")
      }

      if check_size >= min_hinted_check_size and not repairs_lost_bytes(edit rng, codec) {
        panic("a repair of lost bytes with {check_size} check bytes is wrong")
      }
    }

    for depth in [1 + check_size % 32, 32] {
      for warning in Warning.all {
        if warning is :doubts | :lost and check_size < min_hinted_check_size { continue }
        if not survives_longest_fade(edit rng, codec, depth, warning) {
          panic("a frame of depth {depth} with {check_size} check bytes is wrong")
        }
      }

      if check_size >= min_hinted_check_size and not wins_every_contest(edit rng, codec, depth) {
        panic("a contest in a frame of depth {depth} with {check_size} check bytes is wrong")
      }
    }
  }
}
