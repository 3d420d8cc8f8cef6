# Reviews

## 2027-01-07, after "A confidence of 0 means that the byte was lost"
**No bug found.** Every answer was the one that SPEC.md, README.md and NOTES.md call for. But the open question in NOTES.md costs much more than README.md said: see the first case below.

### What I tried
- 150,000 calls through a built program, against an independent Python codec (Euclid's algorithm, and every number of guesses). They had 1 to 254 check bytes, depths 1 to 32, empty and full messages, repeated blanks, 0s on good and bad bytes, damage aimed at a neighboring valid block, 143 ties, and `min_margin` from 0 to 2^56 − 1. Every answer and buffer agreed, with and without `--no-avx512`, and for the first 20,000 in JavaScript.
- Sizes and blanks just past each limit. Each was refused with the right reason.
- A separate program with `must not panic`, which released and ran with both README examples, and with `changed()` used as indexes. `stet prove deps` passed there.
- The ticket's simulation: none of 20,000 frames was lost.
- Times and stack. The slowest frame that I tried, 8,160 bytes of noise with 254 check bytes, took about 35 ms. The compiler puts a frame decode's stack at 52,016 bytes, close to what README.md says.

I didn't try ARM, or x86 without AVX2.

### For the owner to decide, worst first
Unless it says otherwise, these decode with hints and `min_margin: 2`. Lost bytes have a confidence of 0, the others 200, and no blanks are declared.

**1. A dropout that's filled with 00 can turn a short or zero-padded message into all zeros, every time.** This is the open question in NOTES.md. Plain decoding goes first and ignores the 0s. If at most half as many nonzero bytes are left as there are check bytes, it "repairs" them to zero, though they're the trusted ones. In each row the ticket's rule gives the message, and so does declaring the dropout.

| Message | Check bytes | Set to 00 and lost | What came back |
|-|-|-|-|
| "OPEN" | 8 | 4 to 11 | 00 00 00 00, margin 0 |
| Any 8 random bytes | 16 | Any run of 16 | A wrong message, 5,000 times in 5,000 |
| "OPEN", padded with 00 to 223 bytes | 32 | 223 to 254 | All zeros, **margin 24**, changed 0 to 3 |
| "valve 7: open to 40%", padded with 00 to 1,024 bytes | 16, depth 5 | 1,024 to 1,103 | All zeros, **margin 8**, changed 0 to 19 |

The last row has the ticket's own sizes. README.md gave 1 in 45,000 for 16 check bytes, which is the rate for random data, and its advice to distrust a margin of 0 doesn't catch the last two rows. I've corrected it. Should the 0s outrank rules 1 and 7, as the ticket's wording suggests? The price would be that 0s on good bytes could lose a block.

**2. The same exception bites random data when there are few check bytes.** With 8 check bytes, depth 5, a message of 1,024 bytes and one dropout of 1 to 40 bytes, 201 of 5,000 frames gave a wrong message. A full frame of depth 32 with a dropout of 256 gave 716 in 1,000. With the dropout declared, none did.

**3. A block that's wholly lost succeeds.** Twenty bytes of 00, all lost, with 8 check bytes, give a message of zeros with margin 8. So does the ticket's frame, with margin 16. The "hello, world" block with 3 to 19 set to 00 and lost gives zeros with margin 2. Declared as blanks, all three fail with `too_damaged`, as the ticket's case 6 does. This follows from the same choice.

**4. One stray byte after a block gives a wrong message with a good margin.** README.md only warned of a slip in a block of 255. The "hello, world" block with 8 check bytes and then a newline, given to `decode`, returns "hello, worldy" with margin 6. With 00 in place of the newline it has margin 8 and nothing changed. A frame does the same. Nothing records the size, so the caller has to know it. I've added that to README.md.

**5. Lost bytes can use up the check bytes that `min_margin` was meant to keep.** The ticket asks for this. With 32 check bytes in 255, 32 lost bytes and one other error gave a wrong message 5,000 times in 5,000, and 30 lost bytes with two errors 4,347 times. Declared blanks do the same. Only the margin of 0 warns of it.

## 2027-01-07, a second look at the same code
**No bug found.** But two ordinary situations give a wrong message far more often than README.md would lead you to expect: see cases 6 and 7.

### What I tried
I kept to what the review above left out.
- **Other builds.** 51,040 decodes of blocks and frames, with 1 to 254 check bytes and 262 ties, gave the same answers in a plain build, with `--min`, with `--dev`, in Wasm, and on the code for x86 without AVX2, which I selected by hiding AVX in a debugger.
- **The code from before the ticket.** On the 25,520 of those calls whose hints had no 0, it gave the same answers. Hinted decoding took about as long as it did then, or less, except for the two cases that README.md gives: a third longer for a lost fade, and 3 to 4 times as long for a 0 on a good byte at the limit.
- **Other callers.** One codec shared by 1,000 tasks and by several threads, results kept after their buffer was overwritten, a decode in a `const`, a million repeated blanks, and 255 to 300 changed positions in a frame. All were right, in a plain build and in a release. `stet publish` passes.
- **Firmware.** A wrapper released as a freestanding C library, with no heap. Called from C, a hinted decode of a full frame used 49,560 bytes of stack.
- **README.md's rates** for `min_margin` 0 to 3 agreed with mine, in runs of 10,000 to 100,000.
- Dropouts filled with ff, 55, aa or old data, fades with doubtful edges, blocks cut short or joined, and the wrong depth or number of check bytes.

ARM is still untried. A program for it builds, but there was nothing to run it on.

### For the owner to decide, worst first
The numbers carry on from above, with the same defaults. README.md doesn't give these cases yet.

**6. A dropout with doubtful edges now often gives a wrong message, where before the ticket it gave the right one.** Take the ticket's frame: 16 check bytes, depth 5, and 1,024 bytes whose byte i is i mod 251. Set 300 to 369 to ff. Give 310 to 359 a confidence of 0, and the ten bytes on each side 10. It succeeds with margin 0 and a wrong message, having changed the good, trusted bytes 32, 477 and 727. With a confidence of 1 in place of 0, it gives the right message with margin 2, and so did the code before the ticket.

These are the wrong messages in 5,000 random frames of that size. Each has one fade, and the hints point at every error and nothing else.

| Lost bytes | Doubtful bytes on each side | Lost at confidence 0 | At confidence 1, or before the ticket |
|-|-|-|-|
| 20 | 25 | 14 | 0 |
| 40 | 15 | 425 | 0 |
| 50 | 8 | 452 | 0 |
| 50 | 10 | **1,792** | 0 |
| 60 | 5 | 0 | 0 |

It isn't a bug, since the ticket asks for it: a repair that needs no guess is taken, whatever `min_margin` is and however much confidence it overrules. Declaring the dropout gives the same counts, so this isn't the open question in NOTES.md. Unlike case 5, the right message is within reach and leaves the margin that was asked for. Only the margin of 0 warns of it, and the ticket's good cases 1 and 7 have that margin too. Should a repair that leaves less than `min_margin` have to compete with the guessed ones?

**7. If a dropout leaves the last message's bytes in the buffer, the last message can come back, with a good CRC.** Receive "valve 7: open to 40%" and then "valve 7: open to 90%" into one buffer. The second one's check bytes drop out, so they keep their old values and get a confidence of 0. The whole new message arrived intact, but each of these returns **"valve 7: open to 40%"**:

| Message | Check bytes | What was reported |
|-|-|-|
| As it is | 8 | Margin 6, changed 17 |
| With its CRC-32 after it | 16 | Margin 6, changed 17 and 20 to 23, so the CRC matches |
| Padded with spaces to 1,020 bytes, and then its CRC-32 | 16, depth 5 | Margin 0, changed 17 and 1,020 to 1,023, so the CRC matches |

This is the open question in NOTES.md again, and declaring the dropout gives "90%" in each row. But it needs no zeros, only two messages that are alike, and the checksum that README.md recommends doesn't catch it. It's another reason to let the 0s outrank rules 1 and 7.

**8. Three more mistakes of size pass with a high margin.** These use no hints, and are like case 4.
- Two blocks that arrive joined are one valid block, if they fit in 255 bytes. "hello, world" and "goodbye", with 8 check bytes each, give one message of 27 bytes that has the first one's check bytes inside it, with margin 8.
- A stray byte *before* the "hello, world" block gives 00 and then the message, with margin 6.
- A receiver that's set to fewer check bytes than the sender never notices. With 16 sent and 8 expected, the message has 8 extra bytes for each block, with margin 8. README.md says only that both ends have to agree on the depth.
