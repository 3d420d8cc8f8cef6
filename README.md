# reedsolomon
A Reed-Solomon codec for messages of up to a few kilobytes. It adds check bytes to a message, and repairs errors at unknown positions. If you know which bytes are shaky, such as from a radio's signal strength, it uses that to repair more than the usual limit. A long message goes in an interleaved [frame](#frames), which also survives a long fade. Nothing is allocated for a block or a frame.

Add it to a program with `stet add PATH/TO/THIS/FOLDER local/reedsolomon`, and then:

```stet
import local/reedsolomon { Codec }

const codec = Codec(8)  // Eight check bytes repair four errors with no help.

fn main() {
  var block = [u8(0); 12 + 8]
  codec.encode("hello, world", edit block)

  // Five bytes go wrong, and the receiver has its doubts about four of them.
  block[..4].copy_from("????")
  block[9] = 'x'
  var confidence = [u8(200); 20]
  confidence[..4].fill(10)

  decoded = codec.decode_with_hints(edit block, confidence, min_margin: 2)
  Console.print(decoded.message().utf8_lossy())  // hello, world
  Console.print("{decoded.changed().size} changed, margin {decoded.margin}")  // 5 changed, margin 2
}
```
demo/main.stet is a longer example. Build it with `stet build demo/main.stet -o tmp/demo`.

## Calls
A *block* is a message followed by its check bytes, and has at most 255 bytes. The code is the one that QR codes use. A *blank*, or erasure, is a position whose byte is known to be lost.

| Call | What it does |
|-|-|
| `Codec(check_size)` | Builds the tables for 1 to 254 check bytes. It allocates, so do it once, or in a `const`. Check a size from outside with `CheckSize.of(n)`. |
| `max_message_size()` | The longest message that fits beside the check bytes. |
| `encode(message, edit block)` | Writes the message and its check bytes to a block of just that size. |
| `decode(edit block, blanks = [])` | Repairs the block in place, whenever twice the errors plus the blanks don't exceed the check bytes. |
| `decode_with_hints(edit block, confidence, min_margin, blanks = [])` | Does the same, with each byte at confidence 0 as a blank too, and guesses at others if that isn't enough. |

A decode returns:
- `message()`, the repaired message.
- `changed()`, the positions in the block that it changed, in rising order.
- `margin`, the check bytes that were left over, after two for each error and one for each blank, whether declared, lost or guessed. **With lost bytes it can be [below 0](#a-margin-below-0), so check it.**
- `guesses`, how many doubtful bytes it treated as blanks to get that margin. A byte at confidence 0 isn't a guess.

It fails with `Unreadable.too_damaged` or `Unreadable.tie`, or with a `BadInput` if a size or a position is wrong. The block is then as it was.

## Hints
`confidence` has a number from 0 to 255 for each byte of the block, and a higher one means more trust.

**0 means that the byte was lost. Give a byte that did arrive at least 1, however doubtful it is.** A lost byte joins any blanks that you declare, and counts once if it's both. Like any blank, it takes one check byte even if it happened to be right, and is only listed as changed if it changed. It isn't a guess.

No hint may cost you a block that's within the limit. If `decode` would repair the block with just your declared blanks, you get that repair, even if the 0s point to another. They still count in its margin.

If `decode` would fail, and the lost bytes give a repair that leaves `min_margin`, it's taken. Otherwise the decoder treats the least trusted of the other bytes as blanks, two more each time, and decodes again. Each repair that it finds is scored by the total confidence of the bytes that it would change, not counting declared blanks. The lowest wins. If two different repairs share the lowest, that's a tie.

A repair that needs only the lost bytes, but leaves less than `min_margin`, is in that contest too. If it wins, or has no rival, you get it with its own margin and no guesses. So lost bytes with other errors beside them are only certain to come back where they leave `min_margin`.

Each guess uses up a check byte that could have exposed a wrong answer. So `min_margin` says how many a guessed repair has to leave, and **2 is a good start**. It only lets hints help if there are at least 5 check bytes. **0 suits a message with its own checksum,** where a wrong repair is caught afterwards.

These rates were measured with 32 check bytes in a block of 255. For the third column, the errors had confidences from 1 to 127, and the other bytes from 128 to 255.

| `min_margin` | Doubted errors that are within reach | Blocks with that many that come back as a wrong message | Blocks of pure noise that hints take for a message |
|-|-|-|-|
| 0 | 32 | 9 in 10 | nearly all |
| 1 | 31 | 1 in 500 | 1 in 100 |
| 2 | 30 | none in 100,000 | 1 in 25,000 |
| 3 | 29 | none in 100,000 | none in a million |

### A margin below 0
The decode succeeded, but too many bytes were lost for the check bytes to support its repair. The margin is then the check bytes, less one for each byte that's lost or declared, and two for each other byte that was changed. Either the 0s were on good bytes and the message is right, or the dropout looked like another message. The bytes can't tell which.

Say that "valve 7: open to 90%" arrives intact, but its 8 check bytes drop out, and the buffer keeps those of "valve 7: open to 40%". You get "40%", with a margin of -2. **A checksum inside the message passes too,** since it's the old message's.

**So don't act on such a message.** Ask for it again. Or, if you're sure of your 0s, decode what arrived once more with the dropout declared as blanks, which gives "90%" here. Keep a copy for that, since the first decode has already changed your buffer.

### Declaring a dropout, or giving it 0s
Declared blanks are part of plain decoding, which comes first and has no contest. Bytes at confidence 0 aren't.

| | Declared as blanks | At confidence 0 |
|-|-|-|
| All the damage is in the dropout, which fits the check bytes | Always the message | The message, or a wrong one with a margin below 0 |
| There are doubtful errors beside it | A repair that's within the limit is taken, whatever it overrules and whatever `min_margin` is | A repair that leaves less than `min_margin` has to beat the guessed ones |
| Its bytes were good after all | They use up check bytes, so you can lose a block that was within the limit, even a clean one | A block that was within the limit still comes back, though its margin may be below 0 |

So declare a dropout if you know just where it is, and give it 0s if its edges are doubtful. In 2,000 random frames of 1,024 bytes, with 16 check bytes, depth 5 and `min_margin: 2`, a dropout of 50 bytes had 10 doubted errors on each side. Declaring it gave 712 wrong messages, and 0s gave none. If you do both, it counts as declared.

## Frames
A *frame* is a message, unchanged, followed by the check bytes of 1 to 32 blocks. That number is its *depth*. The byte at position p belongs to block p mod depth, right through the check bytes, so a fade is shared among all the blocks. Nothing is padded, and a frame of depth 1 is a block.

```stet
import local/reedsolomon { Codec }

const codec = Codec(4)
const depth = 3

fn main() {
  var frame = [u8(0); 13 + depth * 4]
  codec.encode_frame("hello, world!", edit frame, depth)

  // One block can repair two errors, but these six are two for each.
  frame[5..11].copy_from("??????")

  decoded = codec.decode_frame(edit frame, depth)
  Console.print(decoded.message().utf8_lossy())  // hello, world!
  Console.print("changed {decoded.changed()}")  // changed [5, 6, 7, 8, 9, 10]
}
```
```text
frame     h  e  l  l  o  ,     w  o  r  l  d  ! 60 ed 87 6b 11 b7 d9 24 6f c3 93 28
block     0  1  2  0  1  2  0  1  2  0  1  2  0  1  2  0  1  2  0  1  2  0  1  2  0
```

| Call | What it does |
|-|-|
| `max_frame_message_size(depth)` | The longest message that fits at that depth. |
| `least_depth(message_size)` | The least depth that holds the message, or none if no depth does. |
| `encode_frame(message, edit frame, depth)` | Writes the message and its check bytes to a frame of just that size. |
| `decode_frame(edit frame, depth, blanks = [])` | Repairs the frame in place. Each block gets the answer that `decode` would give it. |
| `decode_frame_with_hints(edit frame, depth, confidence, min_margin, blanks = [])` | Does the same, with the answers of `decode_with_hints`. |

Blanks are `u16` positions in the frame, and `confidence` has a number for each byte of the frame. Check a depth from outside with `Depth.of(n)`. No frame is longer than `max_frame_size`, which is 8,160 bytes.

A decode returns `message()`, `changed()` as positions in the frame, the lowest `margin` of any block, and the total of their `guesses`. That margin can be below `min_margin` if a block needed no guesses, and even [below 0](#a-margin-below-0). The result has its own copy of the message and takes about 24 KB, so allow a decode about 50 KB of stack.

It fails with an `UnreadableFrame`, whose `block` is the lowest-numbered one that can't be read and whose `reason` is `too_damaged` or `tie`. A wrong size or position is a `BadFrameInput`, whatever the damage. The whole frame is then as it was.

### Choosing a depth
With C check bytes in each block, a frame costs depth × C bytes. Take the larger of `least_depth` and the depth that your longest fade needs:

| The receiver | Longest fade | With 16 check bytes, a fade of 64 bytes needs |
|-|-|-|
| Doesn't know where the fade is | depth × floor(C/2), always repaired | Depth 8 |
| Declares just the fade as blanks | depth × C, always repaired | Depth 4 |
| Gives just the fade a confidence of 0 | depth × C, repaired or with a [margin below 0](#a-margin-below-0) | Depth 4 |
| Trusts the fade's bytes least, but above 0 | depth × (C − `min_margin`), if the right repair wins | Depth 5, with `min_margin: 2` |

Those limits leave nothing for errors outside the fade, so go deeper if you expect some. A frame doesn't record its depth, so both ends have to agree on it.

## Wrong messages
`min_margin` doesn't apply to plain decoding, which comes first and can also mistake heavy damage for another message, most of all with few check bytes or many blanks. With 8 check bytes in 255, it does that to 1 in 25 of the blocks that are past its limit, even if the hints point at every error.

That goes for bytes at confidence 0 too. In a block of 255 random bytes, a dropout of as many bytes as there are check bytes gave a wrong message 1 time in 2 with 4 check bytes, 1 in 25 with 8, and 1 in 45,000 with 16. Such a message has a margin below 0.

**It's far worse if a dropout is filled with zeros, and the message is short or mostly zeros.** If at most half as many nonzero bytes are left as there are check bytes, you get a message of zeros every time. "OPEN", padded with zeros to 223 bytes, does that when its 32 check bytes drop out. Its margin is -8 if they have a confidence of 0, and 24 if they don't.

**Declaring the dropout as blanks avoids both,** since plain decoding then knows of it, but that [has a price](#declaring-a-dropout-or-giving-it-0s). Declared or not, blanks that take every check byte leave none to expose an error elsewhere, so treat a `margin` of 0 as unconfirmed.

These faults of a link give a wrong message with a high margin, however many check bytes there are:
- **A dead link.** A block of zeros is valid. Its margin only falls if you give them a confidence of 0.
- **A slip.** A block of 255 bytes that has moved along by one byte is at most one error from another valid block. So is a shorter block with a stray byte after it, so check the size yourself.
- **A stray byte before a block** of under 255. It's taken for one error, and you get 00 and then the message.
- **Two joined blocks.** If they fit in 255 bytes, they're one valid block, with its whole margin. The message has the first block's check bytes in the middle.
- **A receiver that's set to fewer check bytes than the sender.** Every block is valid, with the receiver's whole margin, and the message ends with the extra check bytes. Both ends have to agree on the number.

A frame is no safer than its blocks, and such faults can fool it too.

If a wrong message would do harm, put a checksum inside the message, of a kind that a message of zeros fails, such as CRC-32. Refuse a [margin below 0](#a-margin-below-0) too, even if the checksum passes.

## Speed
bench/main.stet gave these times for one block, on one core of a Xeon server with AVX2.

| Block, check bytes | Encode | Decode, clean | Errors at the plain limit | Hinted, at the limit of `min_margin: 2` |
|-|-|-|-|-|
| 32, 8 | 27 ns | 57 ns | 170 ns | 530 ns |
| 255, 32 | 210 ns | 260 ns | 930 ns | 5 µs |
| 255, 254 | 33 ns | 2.1 µs | 8.2 µs | 240 µs |

bench/frames.stet gave these for one frame with one fade, on a slower Xeon, where the times above are about 1.4 times as long. In brackets is the time there for the same blocks, already split out, through the calls for single blocks.

| Message, check bytes, depth | Encode | Decode, clean | Fade at the plain limit | Hinted, at the limit of `min_margin: 2` |
|-|-|-|-|-|
| 48, 8, 2 | 100 ns (76) | 240 ns (150) | 580 ns (430) | 1.6 µs (1.4) |
| 1,024, 16, 5 | 1.8 µs (1.5) | 2.2 µs (1.7) | 4.6 µs (3.9) | 15 µs (13) |
| 7,136, 32, 32 | 13 µs (10) | 16 µs (12) | 48 µs (41) | 220 µs (200) |

A fade at confidence 0 takes about 1.15 times as long as the same errors with no 0s, or past the plain limit, about 1.3 times as long as declaring it. A 0 on a good byte can push a block that's near the limit into guessing, and its time is then like the last column's. A repair of lost bytes and other errors that leaves less than `min_margin` has a contest, which can take about as long.

## What's proved
All of this holds for 1 to 254 check bytes and depths of 1 to 32, and for every block, frame, list of blanks and set of hints. It's proved of the code that runs, including its tables and its vector loops.

A block is *valid* if its check bytes match its message. It's *within the limit* of what arrived if twice the errors plus the declared blanks don't exceed the check bytes.

**Encoding**
- A codec has the number of check bytes that you asked for, and `max_message_size()` is what they leave of 255.
- `encode` succeeds exactly when the sizes fit. The block then starts with the message, and is valid. Otherwise it's unchanged, and the failure says whether the message or the block is at fault.

**Decoding**
- If the block that was sent is within the limit, both decoders return it, whatever the hints say. A blank that's declared twice counts once.
- A decode that succeeds leaves a valid block. Its `margin` is right, and is only below 0 for `decode`'s own repair, with a 0 among the hints. `changed()` lists exactly the bytes that differ, once each and in order, and `message()` is the front of the block.
- A decode that fails leaves the block unchanged. It's a `BadInput` exactly when a size or a blank's position is wrong, and names one that is. Otherwise `decode` only fails with `too_damaged`, and only if no valid block is within the limit.

**A confidence of 0**
- If `decode` would fail, the lost bytes count as blanks. A repair that needs no more, and leaves `min_margin`, is returned with no guesses. Otherwise the rules for guessing decide.
- A repair that `decode` doesn't find, and that leaves less than `min_margin`, is only returned if it overrules less confidence than every other guessed repair.
- If `decode` would succeed, you get its repair, **even if the 0s point to another**. If counting them as blanks gives no repair, and that one then wins among the guesses, it has a winner's `margin` and `guesses`. Otherwise it has no guesses, and the margin that the lost bytes leave it, which may be below 0.
- No margin is more than the check bytes less the lost and declared bytes.
- If all the damage is in lost or declared bytes, and they don't exceed the check bytes, you get the message or a margin below 0, whatever `min_margin` is.
- Suppose that the lost or declared bytes, plus twice the other errors, leave `min_margin` check bytes, or that there's no other error and they don't exceed the check bytes. Then the message comes back with the margin that they leave and no guess, **unless `decode` mistakes the block for another**.
- Hints with no 0 add no blanks. Within the limit they leave `decode`'s answer as it is, and past it the next rules decide.

**Guessing,** when `decode` would fail, and counting the lost bytes as blanks gives no repair that leaves `min_margin`. Bytes are guessed in one order: the least trusted first, and the earlier of two that are trusted equally. A *candidate* is any valid block that leaves `min_margin` after some number of those guesses, or that needs no guess at all. A repair that needs other guesses isn't found, even if it would overrule less.
- If one candidate overrules less confidence than all the others, it's returned. If two share the least, the decode fails with `tie`, and if there's none, with `too_damaged`.
- A winner that needs no guess has the `margin` that its blanks leave, and `guesses` is 0. For any other, the `margin` is the highest that any number of guesses gives that block, and is at least `min_margin`. `guesses` is the fewest that give it, and isn't 0.
- If every wrong byte has a confidence of 1 and every other byte 255, and the wrong bytes plus the declared blanks leave `min_margin` check bytes, the message comes back. A blank's own confidence doesn't matter.

**Frames**
- `max_frame_message_size` and `least_depth` are exact, and there's no least depth only if a depth of 32 is too small.
- `encode_frame` succeeds exactly when the sizes fit. The frame then starts with the message, and each of its blocks is valid. Otherwise it's unchanged, and the failure says whether the message or the frame is at fault.
- If all the damage is in one run of up to depth × floor(C/2) bytes with no blanks, or of up to depth × C with just that run as blanks, both decoders return the message, whatever the hints say. So they do for any damage that leaves each block within its limit.
- If all the damage is in lost or declared bytes, and no block has more of those than check bytes, `decode_frame_with_hints` gives the message or a margin below 0. Hints with no 0 never give such a margin.
- A decode that succeeds gives each block the repair, margin and guesses that the rules above give it, with its own blanks and hints, including its 0s. `margin` is the lowest of those margins, and `guesses` is the total. `changed()` lists exactly the bytes that differ, once each and in order, and `message()` is the front of the frame.
- A decode that fails leaves the whole frame unchanged. It's a `BadFrameInput` exactly when a size or a blank's position is wrong, and names one that is. Otherwise it names the first block that the rules above refuse, and their reason.

**Running**
- Encoding and decoding, of blocks and of frames, always finish and can't panic. They never allocate, which the compiler checks without a proof.

The claims are on the public functions in reedsolomon.stet and frames.stet, and on the round trips in proved.stet. model.stet defines their words, such as *valid*, *margin* and *candidate*, and shares no code with the codec. You needn't read proofs/, which has the lemmas.

### Where the proofs stop
- Past the limit, nothing can promise that a repair is the block that was sent. Heavy damage may land within the limit of another valid block, which is then returned, hints or no hints. That includes a dropout at confidence 0, and for some messages it [happens every time](#wrong-messages), though with a margin below 0 if the dropout is all the damage and fits the check bytes. And the cheapest candidate may be a wrong one, even if every error is trusted less than any other byte.
- A number of check bytes or a depth that's out of range panics in your own code, so check one from outside with `CheckSize.of` or `Depth.of`. No other rule is left to a check at run time.
- The proofs assume that there's [enough stack](#frames). They're about the source, and trust the compiler to turn it into vector instructions.

## What's only tested
- **That this is the code in QR codes:** against three published blocks.
- **How seldom noise passes for a message, or a wrong repair wins:** a test bounds each for `min_margin` 0, 1 and 2, with one size of code. The rates and times above were measured by hand.
- **The built code, with its vector instructions:** test/full_blocks.sh repairs full blocks and frames with every number of check bytes, and with guesses, a lost fade or a contest between them from 24 up.
- **That a program which says `must not panic` can use the package:** test/importer.sh releases one.
- **The words that a failure prints:** by an example of each.

The tests also compare the codec with a slow version (slow.tests), which shares nothing with the codec or with model.stet. It tries every valid block of a one-byte message, and for long ones it's given the blocks that `decode` finds with one more blank at a time. It also splits frames by hand, to compare them with what the calls for single blocks return.
