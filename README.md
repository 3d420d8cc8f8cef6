# reedsolomon
A Reed-Solomon codec for short messages. It adds check bytes to a message, and repairs errors at unknown positions. If you know which bytes are shaky, such as from a radio's signal strength, it uses that to repair more than the usual limit. Nothing is allocated for a block.

Add it to a program with `stet add PATH/TO/THIS/FOLDER local/reedsolomon`, and then:

```stet
import local/reedsolomon { Codec }

const codec = Codec(8)  // Eight check bytes repair four errors with no help.

fn main() {
  var block = [u8(0); 12 + 8]
  codec.encode("hello, world", edit block)

  // Five bytes go wrong, and the receiver has its doubts about four of them.
  block[..4].copy_from("????")
  block[9] = 'x'
  var confidence = [u8(200); 20]
  confidence[..4].fill(10)

  decoded = codec.decode_with_hints(edit block, confidence, min_margin: 2)
  Console.print(decoded.message().utf8_lossy())  // hello, world
  Console.print("{decoded.changed().size} changed, margin {decoded.margin}")  // 5 changed, margin 2
}
```
demo/main.stet is a longer example. Build it with `stet build demo/main.stet -o tmp/demo`.

## Calls
A *block* is a message followed by its check bytes, and has at most 255 bytes. The code is the one that QR codes use. A *blank*, or erasure, is a position whose byte is known to be lost.

| Call | What it does |
|-|-|
| `Codec(check_size)` | Builds the tables for 1 to 254 check bytes. It allocates, so do it once, or in a `const`. Check a size from outside with `CheckSize.of(n)`. |
| `max_message_size()` | The longest message that fits beside the check bytes. |
| `encode(message, edit block)` | Writes the message and its check bytes to a block of just that size. |
| `decode(edit block, blanks = [])` | Repairs the block in place, whenever twice the errors plus the blanks don't exceed the check bytes. |
| `decode_with_hints(edit block, confidence, min_margin, blanks = [])` | Does the same, and turns to the hints only if that fails. |

A decode returns:
- `message()`, the repaired message.
- `changed()`, the positions in the block that it changed, in rising order.
- `margin`, the check bytes that were left over, after two for each error and one for each blank, declared or guessed.
- `guesses`, how many doubtful bytes it treated as blanks to get that margin. It's 0 if the hints weren't needed.

It fails with `Unreadable.too_damaged` or `Unreadable.tie`, or with a `BadInput` if a size or a position is wrong. The block is then as it was.

## Hints
`confidence` has a number from 0 to 255 for each byte of the block, and a higher one means more trust. The decoder treats the least trusted bytes as blanks, two more each time, and decodes again. Each repair that it finds is scored by the total confidence of the bytes that it would change, not counting declared blanks. The lowest wins. If two different repairs share the lowest, that's a tie.

Each guess uses up a check byte that could have exposed a wrong answer. So `min_margin` says how many a guessed repair has to leave, and **2 is a good start**. It only lets hints help if there are at least 5 check bytes.

These rates were measured with 32 check bytes in a block of 255. For the third column, the errors had confidences from 0 to 127, and the other bytes from 128 to 255.

| `min_margin` | Doubted errors that are within reach | Blocks with that many that come back as a wrong message | Blocks of pure noise that hints take for a message |
|-|-|-|-|
| 0 | 32 | 9 in 10 | nearly all |
| 1 | 31 | 1 in 500 | 1 in 100 |
| 2 | 30 | none in 100,000 | 1 in 25,000 |
| 3 | 29 | none in 100,000 | none in a million |

## Wrong messages
`min_margin` doesn't apply to plain decoding, which comes first and can also mistake heavy damage for another message, most of all with few check bytes or many blanks. With 8 check bytes in 255, it does that to 1 in 25 of the blocks that are past its limit, even if the hints point at every error.

Two faults of a link give a wrong message with a high margin, however many check bytes there are:
- **A dead link.** A block of zeros is valid.
- **A slip.** A block of 255 bytes that has moved along by one byte is at most one error from another valid block.

If a wrong message would do harm, put a checksum inside the message, of a kind that a message of zeros fails, such as CRC-32.

## Speed
bench/main.stet gave these times for one block, on one core of a Xeon server with AVX2.

| Block, check bytes | Encode | Decode, clean | Errors at the plain limit | Hinted, at the limit of `min_margin: 2` |
|-|-|-|-|-|
| 32, 8 | 27 ns | 57 ns | 170 ns | 530 ns |
| 255, 32 | 210 ns | 260 ns | 930 ns | 5 µs |
| 255, 254 | 33 ns | 2.1 µs | 8.2 µs | 240 µs |

## What's proved
All of this holds for every size of code, and for every block, list of blanks and set of hints. It's proved of the code that runs, including its tables and its vector loops.

**Encoding**
- A codec has the number of check bytes that you asked for, and `max_message_size()` is what they leave of 255.
- `encode` succeeds exactly when the sizes fit. The block then starts with the message, and is valid. Otherwise it's unchanged, and the failure says whether the message or the block is at fault.

**Decoding**
- If twice the errors plus the blanks don't exceed the check bytes, both decoders return the block that was sent, whatever the hints say. A blank that's declared twice counts once.
- A decode that succeeds leaves a valid block. Its `margin` is right, and is never below 0. `changed()` lists exactly the bytes that differ, once each and in order, and `message()` is the front of the block.
- A decode that fails leaves the block unchanged. It's a `BadInput` exactly when a size or a blank's position is wrong, and names one that is. Otherwise `decode` only fails with `too_damaged`, and only if no valid block is within the limit.

**Hints,** when no valid block is within the limit. A *candidate* is any valid block that leaves `min_margin` once some number of the least trusted bytes are blanks too. That covers every number of guesses, including those that the search skips.
- If one candidate overrules less confidence than all the others, it's returned. If two share the least, the decode fails with `tie`, and if there's none, with `too_damaged`.
- The `margin` is the highest that any number of guesses gives that block, and is at least `min_margin`. `guesses` is the fewest that give it, and isn't 0.
- If the errors have a confidence of 0, and no other byte but a blank does, each error takes one check byte and not two: the message comes back as long as the errors, the blanks and `min_margin` together don't exceed the check bytes.

**Running**
- Encoding and decoding always finish and can't panic. They never allocate, which the compiler checks without a proof.

The claims are on the public functions in reedsolomon.stet, and on two round trips in proved.stet. model.stet defines their words, such as *valid*, *margin* and *candidate*, and shares no code with the codec. You needn't read proofs/, which has the lemmas.

### Where the proofs stop
- Past the limit, nothing can promise that a repair is the block that was sent. Heavy damage may land within the limit of another valid block, which is then returned, hints or no hints. And unless just the errors have a confidence of 0, the cheapest candidate may be a wrong one, even if every error is trusted less than any other byte.
- They're about the source, and trust the compiler to turn it into vector instructions.

No rule is left to a check at run time.

## What's only tested
- **That this is the code in QR codes:** against three published blocks.
- **How seldom noise passes for a message, or a wrong repair wins:** a test bounds each for `min_margin` 0, 1 and 2, with one size of code. The rates and times above were measured by hand.
- **The built code, with its vector instructions:** test/full_blocks.sh repairs full blocks with every number of check bytes.
- **That a program which says `must not panic` can use the package:** test/importer.sh releases one.
- **The words that a failure prints:** by an example of each.

The tests also compare the codec with a plain version (plain.tests), which shares nothing with the codec or with model.stet. It tries every valid block of a one-byte message, and for long ones it's given the blocks that `decode` finds with one more blank at a time.
