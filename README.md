# reedsolomon
This package repairs messages of up to a few kilobytes that arrive damaged, as they may over a radio link. The sender adds Reed-Solomon check bytes, and the receiver uses them to find and repair errors. If the receiver knows which bytes are shaky, such as from the signal strength, it can repair more than the usual limit.

Heavy damage can look like a different message, so read [When not to trust a message](#when-not-to-trust-a-message) before you act on one.

## Sending and receiving
Add the package to a program with `stet add PATH/TO/THIS/FOLDER local/reedsolomon`. The program below sends a short text with its checksum. Its `receive` makes the checks that every receiver needs, so start from a copy of that.

```stet
import crc { crc32 }
import local/reedsolomon { Codec }

const text_size = 12
const checksum_size = 4
const check_size = 8  // Eight check bytes repair four errors with no help.
const block_size = text_size + checksum_size + check_size
const codec = Codec(check_size)

fn send(text: [u8]) -> List<u8> {
  var block = List.filled(block_size, u8(0))
  codec.encode(concat([text, crc32(0, text).be_bytes()]), edit block)
  block
}

// Returns none if the sender has to be asked for the text again.
fn receive(edit block: [u8], confidence: [u8]) -> List<u8>? {
  if block.size != block_size { return none }
  decoded = codec.decode_with_hints(edit block, confidence, min_margin: 2) catch _ { return none }
  if decoded.margin < 0 { return none }

  text = decoded.message()[..text_size]
  if decoded.message().be32(text_size) != crc32(0, text) { return none }
  copy text
}

fn show(text: List<u8>?) {
  Console.print(if text is some(bytes) { bytes.utf8_lossy() } else { "ask again" })
}

fn main() {
  // Five bytes go wrong, and the receiver has its doubts about four of them.
  var block = send("hello, world"), confidence = [u8(200); block_size]
  block[..4].copy_from("????")
  block[9] = 'x'
  confidence[..4].fill(10)
  show(receive(edit block, confidence))

  // The link goes dead, and delivers only zeros.
  block.fill(0)
  show(receive(edit block, confidence))
}
```
It prints this:
```text
hello, world
ask again
```
demo/main.stet shows a fade with and without hints. Build it with `stet build demo/main.stet -o tmp/demo`.

## Blocks
A *block* is a message followed by its check bytes, and has at most 255 bytes. The code is the one that QR codes use. A *blank*, or erasure, is a position whose byte you declare to be unknown. A block is *within the limit* if twice its errors plus its declared blanks don't exceed its check bytes.

| Call | What it does |
|-|-|
| `Codec(check_size)` | Builds the tables for 1 to 254 check bytes. Only this allocates, so do it once, or in a `const`. Any other number panics, so check one from outside with `CheckSize.of(n)`. |
| `max_message_size()` | Returns the size of the longest message that fits beside the check bytes. |
| `encode(message, edit block)` | Writes the message and its check bytes to a block of just that size. |
| `decode(edit block, blanks = [])` | Repairs a block that's within the limit, in place. This is *plain decoding*. |
| `decode_with_hints(edit block, confidence, min_margin, blanks = [])` | Does the same, and uses your [hints](#hints) to go past the limit. |

A decode that succeeds tells you four things:
- `message()` is the repaired message.
- `changed()` lists the positions whose bytes it changed, in rising order.
- `margin` is the number of check bytes that were left over to confirm the repair. Each error takes two. Each byte that was declared, lost or guessed takes one, even if it was right or was named twice.
- `guesses` is how many doubtful bytes it treated as blanks to get that margin.

A decode fails with `Unreadable.too_damaged` or `Unreadable.tie`, or with a `BadInput` if a size or a position is wrong. A call that fails leaves your buffer as it was.

## Hints
`confidence` has a number from 0 to 255 for each byte, and a higher one means more trust. **A confidence of 0 means that the byte was *lost*, so give a byte that did arrive at least 1,** however doubtful it is. A lost byte is a blank and not a guess.

The decoder takes the first of these steps that gives an answer:
1. If plain decoding repairs the block with just your declared blanks, you get that repair, even if the hints point to another. Lost bytes still count in its margin, which can take it below 0.
2. If counting the lost bytes as blanks gives a repair that leaves `min_margin`, you get that one.
3. The decoder guesses that the least trusted of the other bytes are blanks too, a few more each time. Each repair that leaves `min_margin` is a *candidate*, and so is a repair from step 2 that left less. The one whose changed bytes have the lowest total confidence wins, not counting blanks that you declared. If two share the lowest, the decode fails with `tie`. A repair that needs other guesses isn't found, even if it would have won.

Each guess uses up a check byte that could have exposed a wrong answer, and `min_margin` says how many a guessed repair has to leave. **A good start is 2,** though hints then only help if there are at least 5 check bytes. A message with its own checksum can use 0, since a wrong repair is caught afterwards.

## Frames
A *frame* carries a longer message, or survives a longer fade. It's the message, unchanged, followed by the check bytes of 1 to 32 blocks, with no padding. That number is its *depth*, and a frame of depth 1 is a block. The byte at position p belongs to block p mod depth, so a fade is shared among all the blocks. This is "hello, world!" with 4 check bytes and depth 3:

```text
frame     h  e  l  l  o  ,     w  o  r  l  d  ! 60 ed 87 6b 11 b7 d9 24 6f c3 93 28
block     0  1  2  0  1  2  0  1  2  0  1  2  0  1  2  0  1  2  0  1  2  0  1  2  0
```

| Call | What it does |
|-|-|
| `max_frame_message_size(depth)` | Returns the size of the longest message that fits at that depth. No frame is over `max_frame_size`, which is 8,160 bytes. |
| `least_depth(message_size)` | Returns the least depth that holds the message, or none if no depth does. |
| `encode_frame(message, edit frame, depth)` | Writes the message and its check bytes to a frame of just that size. |
| `decode_frame(edit frame, depth, blanks = [])` | Repairs the frame in place. Each block gets the answer that `decode` would give it. |
| `decode_frame_with_hints(edit frame, depth, confidence, min_margin, blanks = [])` | Does the same, with the answers of `decode_with_hints`. |

Blanks and `changed()` are `u16` positions in the frame, and `confidence` has a number for each of its bytes. A depth that's out of range panics, so check one from outside with `Depth.of(n)`. The result has its own copy of the message, so allow a decode about 50 KB of stack.

A frame's `margin` is the lowest of any block, and its `guesses` is their total. A decode fails with an `UnreadableFrame`, whose `block` is the lowest-numbered one that can't be read and whose `reason` says why, or with a `BadFrameInput`.

With C check bytes in each block, a frame adds depth × C bytes. Take the larger of `least_depth` and the depth that your longest fade needs. These limits leave nothing for errors outside the fade, so go deeper if you expect some.

| The receiver | Longest fade | With 16 check bytes, a fade of 64 bytes needs |
|-|-|-|
| Doesn't know where the fade is | depth × floor(C/2), always repaired | Depth 8 |
| Declares just the fade as blanks | depth × C, always repaired | Depth 4 |
| Gives just the fade a confidence of 0 | depth × C, repaired or with a margin below 0 | Depth 4 |
| Trusts the fade's bytes least, but above 0 | depth × (C − `min_margin`), if the right repair wins | Depth 5, with `min_margin: 2` |

## When not to trust a message
Past the limit, nothing can promise that a repair is what was sent, and a frame is no safer than its blocks. So success alone isn't enough. Do all of these:
1. **Refuse a margin below 0, even if a checksum passes,** and ask for the message again.
2. **Treat a margin of 0 as unconfirmed,** since no check byte was left to expose another error. A repair that needs no guess can leave less than `min_margin`.
3. **Put a checksum inside the message** if a wrong one would do harm. Choose a kind that a message of zeros fails, such as CRC-32.
4. **Check the size of what arrived,** and give both ends the same number of check bytes and the same depth. A block or a frame records none of those.

The rest of this section says what goes wrong otherwise.

### The margin is below 0
Too many bytes were lost for the check bytes to support the repair. Either the 0s were on good bytes and the message is right, or the dropout looked like another message. The bytes can't tell which.

Say that "valve 7: open to 90%" arrives intact, but its 8 check bytes drop out, and the buffer keeps those of "valve 7: open to 40%". You get "40%", with a margin of -2. A checksum doesn't catch this kind of mistake, since you get the old message's checksum too.

If you're sure of your 0s, you can decode what arrived once more with the dropout declared as blanks, which gives "90%" here. Keep a copy for that, since the first decode has already changed your buffer.

### Plain decoding mistakes heavy damage
Plain decoding comes first, and neither your hints nor `min_margin` can overrule it. It goes wrong most with few check bytes or many blanks. With 8 check bytes in 255, it mistakes 1 in 25 of the blocks that are past its limit. That goes for lost bytes too. In a block of 255 random bytes, a dropout of as many bytes as there are check bytes gave a wrong message 1 time in 2 with 4 check bytes, 1 in 25 with 8, and 1 in 45,000 with 16.

It's far worse if a dropout is filled with zeros, and the message is short or mostly zeros. If at most half as many nonzero bytes are left as there are check bytes, **you get a message of zeros every time.** "OPEN", padded with zeros to 223 bytes, does that when its 32 check bytes drop out. Its margin is -8 if they have a confidence of 0, and 24 if they don't.

### A dropout is reported in the wrong way
Declaring a dropout as blanks avoids those mistakes, since plain decoding then knows of it. But that has a price. **Declare a dropout if you know just where it is, and give it 0s if its edges are doubtful.** If you do both, it counts as declared.

| | Declared as blanks | At confidence 0 |
|-|-|-|
| All the damage is in the dropout, which fits the check bytes | You always get the message. | You get the message, or a wrong one with a margin below 0. |
| There are doubtful errors beside it | Any repair within the limit is taken, whatever it overrules and whatever `min_margin` is. | A repair that leaves less than `min_margin` has to beat the guessed ones, so even the right one may lose. |
| Its bytes were good after all | They use up check bytes, so you can lose even a clean block. | A block that was within the limit still comes back, though its margin may be below 0. |

In 2,000 random frames of 1,024 bytes, with 16 check bytes, depth 5 and `min_margin: 2`, a dropout of 50 bytes had 10 doubted errors on each side. Declaring it gave 712 wrong messages, and 0s gave none.

### A wrong guess wins
The cheapest candidate may be wrong, even if every error is trusted less than any other byte. A higher `min_margin` makes that rarer. These rates are for 32 check bytes in a block of 255. For the third column, the errors had confidences from 1 to 127, and the other bytes from 128 to 255.

| `min_margin` | Doubted errors that are within reach | Blocks with that many that come back as a wrong message | Blocks of pure noise that hints take for a message |
|-|-|-|-|
| 0 | 32 | 9 in 10 | nearly all |
| 1 | 31 | 1 in 500 | 1 in 100 |
| 2 | 30 | none in 100,000 | 1 in 25,000 |
| 3 | 29 | none in 100,000 | none in a million |

### The link has a fault
These give a wrong message with a high margin, however many check bytes there are:
- **The link is dead.** A block of zeros needs no repair. Its margin only falls if you give them a confidence of 0.
- **A block slips by a byte.** One of 255 bytes is then at most one error from another block. So is a shorter one with a stray byte after it.
- **A stray byte comes before a block** of under 255. It's taken for one error, and you get 00 and then the message.
- **Two blocks arrive joined.** If they fit in 255 bytes, they pass for one, with the first one's check bytes in the middle of the message.
- **The receiver is set to fewer check bytes than the sender.** Every block passes, and the message ends with the extra check bytes.

## Speed
bench/main.stet gave these times for one block, on one core of a Xeon server with AVX2.

| Block, check bytes | Encode | Decode, clean | Errors at the plain limit | Hinted, at the limit of `min_margin: 2` |
|-|-|-|-|-|
| 32, 8 | 27 ns | 57 ns | 170 ns | 530 ns |
| 255, 32 | 210 ns | 260 ns | 930 ns | 5 µs |
| 255, 254 | 33 ns | 2.1 µs | 8.2 µs | 240 µs |

bench/frames.stet gave these for one frame with one fade, on a Xeon where the times above are about 1.4 times as long.

| Message, check bytes, depth | Encode | Decode, clean | Fade at the plain limit | Hinted, at the limit of `min_margin: 2` |
|-|-|-|-|-|
| 48, 8, 2 | 100 ns | 240 ns | 580 ns | 1.6 µs |
| 1,024, 16, 5 | 1.8 µs | 2.2 µs | 4.6 µs | 15 µs |
| 7,136, 32, 32 | 13 µs | 16 µs | 48 µs | 220 µs |

A fade at confidence 0 takes about 1.15 times as long as the same errors with no 0s, or past the plain limit, about 1.3 times as long as declaring it. A decode can take as long as the last column if a 0 is on a good byte of a block that's near the limit, or if lost bytes and other errors leave less than `min_margin`.

## What's proved
These hold for every number of check bytes, depth, block, frame, list of blanks and set of hints. They're proved of the source of the code that runs, including its tables and its vector loops.

- **Sizes are exact,** in the codec and in the calls that give a size or a depth. A call is refused as bad input exactly when a size or a blank's position is wrong, and it names one that is.
- **Encoding gives the message** and then check bytes that match it.
- **A block that's within the limit comes back,** whatever the hints say. So does a frame whose blocks all are, which covers the fades that are "always repaired" above. `decode` only refuses a block as damaged if no message is within the limit.
- **A decode reports what it did.** After a success, the check bytes match the message, and `message()`, `changed()`, `margin` and `guesses` are exact. After a failure, the buffer is unchanged.
- **A decode with hints follows the three steps under [Hints](#hints) exactly,** with the finer rules in NOTES.md for the order of guesses and for the margin. Only a lost byte can take a margin below 0.
- **A frame's answer is made from its blocks' answers,** as [Frames](#frames) says.
- **Lost bytes give the message or a margin below 0,** if they and the declared blanks hold all the damage, and no block has more of them than check bytes.
- **A block with lost bytes comes back with no guess, unless plain decoding mistakes it for another.** That's if the lost and declared bytes plus twice the other errors leave `min_margin`, or if there are no other errors and they fit the check bytes.
- **Perfect hints bring back a block that plain decoding refuses.** That's if every wrong byte has a confidence of 1 and every other byte 255, and the wrong bytes plus the declared blanks leave `min_margin`.
- **Encoding and decoding always finish and can't panic,** given enough stack. They never allocate, which the compiler checks without a proof.

The claims are on the public functions in reedsolomon.stet and frames.stet, and on the round trips in proved.stet. model.stet defines their words, and shares no code with the codec. You needn't read proofs/, which has the lemmas.

## What's only tested
- Three published blocks show that this is the code in QR codes.
- A test bounds how often noise passes for a message, and another how often a wrong guess wins, each with one size of code and a `min_margin` of 0, 1 and 2. The rates and times on this page were measured by hand.
- Examples check the words that each failure prints, and which fault is named if the input has several.
- The proofs trust the compiler, so test/full_blocks.sh runs the built code, with its vector instructions. It repairs full blocks and frames with every number of check bytes, and with guesses, a lost fade or a contest between them from 24 up. It has only been run on x86.
- test/importer.sh releases a program that says `must not panic` and uses the package, and test/readme.sh runs the example on this page.

The tests also compare the codec with a slow version in slow.tests, which shares nothing with the codec or with model.stet. It tries every possible block of a one-byte message, and for long ones it's given the blocks that `decode` finds with one more blank at a time. It also splits frames by hand, to compare them with what the calls for single blocks return.
