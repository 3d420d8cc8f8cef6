#!/bin/sh
# Adds the package to a new program, as the README says to, and releases that program. An importer
# proves for itself whatever it relies on, so the package's own proof doesn't show that this works.
set -eu

package=$PWD
work=$(mktemp -d)
trap 'rm -rf "$work"' EXIT

cd "$work"
stet new receiver tool empty
cd receiver
stet add "$package" local/reedsolomon

cat > src/main.stet <<'PROGRAM'
import local/reedsolomon { CheckSize, Codec, Depth }

must not panic

// Asks for all that the README promises of a call, whatever its arguments are.
fn relay(codec: Codec, message: [u8], edit block: [u8], confidence: [u8], blanks: [u8]) -> Size {
  claim never allocates
  claim terminates

  codec.encode(message, edit block)
  if block.size > 0 { block[0] ^= 1 }
  repaired = codec.decode(edit block, blanks).changed().size
  _ = codec.decode_with_hints(edit block, confidence, 2, blanks)
  repaired
}

// Its claim rests on the package's, and so on their lemmas.
fn margin_of(codec: Codec, edit block: [u8], confidence: [u8]) -> Int {
  claim if succeeds { result >= 0 or confidence.has(0) } else { block == old block }

  codec.decode_with_hints(edit block, confidence, 2).margin
}

// The claims have to show that each changed position is a safe index.
fn clear_changes(codec: Codec, depth: Depth, edit bytes: [u8]) {
  in_block = codec.decode(edit bytes)
  for position in in_block.changed() { bytes[position] = 0 }

  in_frame = codec.decode_frame(edit bytes, depth)
  for position in in_frame.changed() { bytes[position] = 0 }
}

fn relay_frame(
  codec: Codec,
  depth: Depth,
  message: [u8],
  edit frame: [u8],
  confidence: [u8],
  blanks: [u16],
) -> Size {
  claim never allocates
  claim terminates

  codec.encode_frame(message, edit frame, depth)
  if frame.size > 0 { frame[0] ^= 1 }
  repaired = codec.decode_frame(edit frame, depth, blanks).changed().size
  _ = codec.decode_frame_with_hints(edit frame, depth, confidence, 2, blanks)
  repaired
}

fn frame_margin_of(codec: Codec, depth: Depth, edit frame: [u8], confidence: [u8]) -> Int {
  claim if fails { frame == old frame }

  codec.decode_frame_with_hints(edit frame, depth, confidence, 2).margin
}

fn send_frame(codec: Codec) {
  depth = codec.least_depth(300) else return
  var frame = [u8(0); 308]
  confidence = [u8(200); 308]
  changed = relay_frame(codec, depth, [7; 300], edit frame, confidence, [299])
  Console.print("depth {depth}, {changed} changed")
  Console.print("margin {frame_margin_of(codec, depth, edit frame, confidence)}")
  Console.print("{codec.decode_frame(edit frame, depth).message().size} bytes")
  Console.print("up to {codec.max_frame_message_size(depth)} bytes")
}

fn main() {
  codec = Codec(CheckSize.of(4) else return)
  var block = [u8(0); 9]
  confidence = [u8(200); 9]
  Console.print("{relay(codec, "hello", edit block, confidence, [3])} changed")
  Console.print("margin {margin_of(codec, edit block, confidence)}")
  Console.print(codec.decode(edit block).message().utf8_lossy())
  Console.print("up to {codec.max_message_size()} bytes")
  send_frame(codec)
  clear_changes(codec, 1, edit block)
}
PROGRAM

stet release
out/main > said.txt
diff - said.txt <<'EXPECTED'
1 changed
margin 4
hello
up to 251 bytes
depth 2, 1 changed
margin 4
300 bytes
up to 502 bytes
EXPECTED
