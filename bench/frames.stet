// Times frames beside their blocks, which are split out beforehand and given to the calls for
// single blocks. Each decode's time includes copying what it decodes.
import random
import reedsolomon { CheckSize, Codec, Depth, max_block_size }
import extra/timing

data Block { received: List<u8>, confidence: List<u8>, blanks: List<u8> }

data Sample {
  message: List<u8>,
  received: List<u8>,
  confidence: List<u8>,
  blanks: List<u16>,
  blocks: List<Block>,
}

data Shape { codec: Codec, message_size: Size, depth: Depth }

// What the receiver says of a fade's bytes, which always get the lowest confidences.
type Warning = doubted | declared | lost

// A fade spoils so many bytes of each block.
fn Shape.samples(self, per_block: Size, warning: Warning = :doubted) -> timing.Inputs<Sample> {
  var rng = random.new(1)
  timing.inputs(List.filled_by(32, _ => {
    message = rng.bytes(@message_size)
    var received = List.filled(@message_size + @depth * @codec.check_size, u8(0))
    @codec.encode_frame(message, edit received, @depth)
    var confidence = List.filled_by(received.size, _ => u8(128 + rng.below(128)))
    var blanks = List<u16>()
    var blocks = List.filled(@depth, Block { received: [], confidence: [], blanks: [] })
    start = rng.below(received.size - @depth * per_block + 1)
    for position in start..start + @depth * per_block {
      received[position] ^= u8(1 + rng.below(255))
      confidence[position] = if warning == :lost { 0 } else { max(1, confidence[position] - 128) }
      if warning == :declared {
        blanks.push(u16(position))
        blocks[position % @depth].blanks.push(u8(position / @depth))
      }
    }

    for position, byte in received {
      blocks[position % @depth].received.push(byte)
      blocks[position % @depth].confidence.push(confidence[position])
    }

    Sample { message, received, confidence, blanks, blocks }
  }))
}

fn time_frames(message_size: Size, check_size: CheckSize, depth: Depth) {
  codec = Codec(check_size)
  shape = Shape { codec, message_size, depth }
  clean = shape.samples(0)
  decodes = [
    ("clean", clean),
    ("1 error each", shape.samples(1)),
    ("{check_size / 2} errors each", shape.samples(check_size / 2)),
    ("{check_size} blanks each", shape.samples(check_size, :declared)),
    ("{check_size / 2} lost each", shape.samples(check_size / 2, :lost)),
    ("{check_size} lost each", shape.samples(check_size, :lost)),
    ("{check_size - 2} hinted errors each", shape.samples(check_size - 2)),
  ]

  var frame = List.filled(message_size + depth * check_size, u8(0)), slots = [u8(0); max_block_size]
  report = timing.run(timing.Options { time_per_case: 200ms }, (edit bench) => {
    bench.time("encode", clean, sample => {
      codec.encode_frame(sample.message, edit frame, depth)
      frame[frame.size - 1]
    })

    bench.time("encode, as blocks", clean, sample => sample.blocks.sum(block => {
      size = block.received.size
      codec.encode(block.received[..size - check_size], edit slots[..size])
      Int(slots[size - 1])
    }))

    for (name, inputs) in decodes {
      bench.time(name, inputs, sample => {
        frame.copy_from(sample.received)
        codec.decode_frame_with_hints(edit frame, depth, sample.confidence, 2, sample.blanks).margin
      })

      bench.time("{name}, as blocks", inputs, sample => sample.blocks.sum(block => {
        edit buffer = slots[..block.received.size]
        buffer.copy_from(block.received)
        codec.decode_with_hints(edit buffer, block.confidence, 2, block.blanks).margin
      }))
    }
  })

  Console.print("{message_size} bytes, {check_size} check bytes, depth {depth}\n{report.text()}\n")
}

fn main() {
  time_frames(48, 8, 2)
  time_frames(1024, 16, 5)
  time_frames(7136, 32, 32)
}
