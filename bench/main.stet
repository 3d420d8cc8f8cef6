// Times the codec on one block at a time. Each decode's time includes copying the block.
import random
import reedsolomon { CheckSize, Codec }
import extra/timing

data Sample { message: List<u8>, received: List<u8>, confidence: List<u8> }

// The wrong bytes get the lowest confidences, but aren't lost.
fn samples(codec: Codec, block_size: Size, errors: Size) -> timing.Inputs<Sample> {
  var rng = random.new(1)
  timing.inputs(List.filled_by(256, _ => {
    message = rng.bytes(block_size - codec.check_size)
    var received = List.filled(block_size, u8(0))
    codec.encode(message, edit received)
    var confidence = List.filled_by(block_size, _ => u8(128 + rng.below(128)))
    for position in rng.sample(List.filled_by(block_size, at => at), errors) {
      received[position] ^= u8(1 + rng.below(255))
      confidence[position] = max(1, confidence[position] - 128)
    }

    Sample { message, received, confidence }
  }))
}

fn time_code(block_size: Size, check_size: CheckSize) {
  codec = Codec(check_size)
  clean = samples(codec, block_size, 0)
  decodes = [
    ("clean", clean),
    ("1 error", samples(codec, block_size, 1)),
    ("{check_size / 2} errors", samples(codec, block_size, check_size / 2)),
    ("{check_size - 2} hinted errors", samples(codec, block_size, check_size - 2)),
    ("noise, refused", samples(codec, block_size, block_size)),
  ]

  var block = List.filled(block_size, u8(0))
  report = timing.run(timing.Options { time_per_case: 200ms }, (edit bench) => {
    bench.time("encode", clean, sample => {
      codec.encode(sample.message, edit block)
      block[block_size - 1]
    })

    for (name, inputs) in decodes {
      bench.time(name, inputs, sample => {
        block.copy_from(sample.received)
        codec.decode_with_hints(
          edit block,
          sample.confidence,
          2,
        ).margin catch reedsolomon.Unreadable(_) {
          -1
        }
      })
    }
  })

  Console.print("{block_size} bytes, of which {check_size} are check bytes\n{report.text()}\n")
}

fn main() {
  time_code(32, 8)
  time_code(255, 32)
  time_code(255, 254)
}
