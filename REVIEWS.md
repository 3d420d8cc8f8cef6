# Reviews

## 2027-01-07, after "A confidence of 0 means that the byte was lost"
**No bug found.** Every answer was the one that SPEC.md, README.md and NOTES.md call for. But the open question in NOTES.md costs much more than README.md said: see the first case below.

### What I tried
- 150,000 calls through a built program, against an independent Python codec (Euclid's algorithm, and every number of guesses). They had 1 to 254 check bytes, depths 1 to 32, empty and full messages, repeated blanks, 0s on good and bad bytes, damage aimed at a neighboring valid block, 143 ties, and `min_margin` from 0 to 2^56 − 1. Every answer and buffer agreed, with and without `--no-avx512`, and for the first 20,000 in JavaScript.
- Sizes and blanks just past each limit. Each was refused with the right reason.
- A separate program with `must not panic`, which released and ran with both README examples, and with `changed()` used as indexes. `stet prove deps` passed there.
- The ticket's simulation: none of 20,000 frames was lost.
- Times and stack. The slowest frame that I tried, 8,160 bytes of noise with 254 check bytes, took about 35 ms. The compiler puts a frame decode's stack at 52,016 bytes, close to what README.md says.

I didn't try ARM, or x86 without AVX2.

### For the owner to decide, worst first
Unless it says otherwise, these decode with hints and `min_margin: 2`. Lost bytes have a confidence of 0, the others 200, and no blanks are declared.

**1. A dropout that's filled with 00 can turn a short or zero-padded message into all zeros, every time.** This is the open question in NOTES.md. Plain decoding goes first and ignores the 0s. If at most half as many nonzero bytes are left as there are check bytes, it "repairs" them to zero, though they're the trusted ones. In each row the ticket's rule gives the message, and so does declaring the dropout.

| Message | Check bytes | Set to 00 and lost | What came back |
|-|-|-|-|
| "OPEN" | 8 | 4 to 11 | 00 00 00 00, margin 0 |
| Any 8 random bytes | 16 | Any run of 16 | A wrong message, 5,000 times in 5,000 |
| "OPEN", padded with 00 to 223 bytes | 32 | 223 to 254 | All zeros, **margin 24**, changed 0 to 3 |
| "valve 7: open to 40%", padded with 00 to 1,024 bytes | 16, depth 5 | 1,024 to 1,103 | All zeros, **margin 8**, changed 0 to 19 |

The last row has the ticket's own sizes. README.md gave 1 in 45,000 for 16 check bytes, which is the rate for random data, and its advice to distrust a margin of 0 doesn't catch the last two rows. I've corrected it. Should the 0s outrank rules 1 and 7, as the ticket's wording suggests? The price would be that 0s on good bytes could lose a block.

**2. The same exception bites random data when there are few check bytes.** With 8 check bytes, depth 5, a message of 1,024 bytes and one dropout of 1 to 40 bytes, 201 of 5,000 frames gave a wrong message. A full frame of depth 32 with a dropout of 256 gave 716 in 1,000. With the dropout declared, none did.

**3. A block that's wholly lost succeeds.** Twenty bytes of 00, all lost, with 8 check bytes, give a message of zeros with margin 8. So does the ticket's frame, with margin 16. The "hello, world" block with 3 to 19 set to 00 and lost gives zeros with margin 2. Declared as blanks, all three fail with `too_damaged`, as the ticket's case 6 does. This follows from the same choice.

**4. One stray byte after a block gives a wrong message with a good margin.** README.md only warned of a slip in a block of 255. The "hello, world" block with 8 check bytes and then a newline, given to `decode`, returns "hello, worldy" with margin 6. With 00 in place of the newline it has margin 8 and nothing changed. A frame does the same. Nothing records the size, so the caller has to know it. I've added that to README.md.

**5. Lost bytes can use up the check bytes that `min_margin` was meant to keep.** The ticket asks for this. With 32 check bytes in 255, 32 lost bytes and one other error gave a wrong message 5,000 times in 5,000, and 30 lost bytes with two errors 4,347 times. Declared blanks do the same. Only the margin of 0 warns of it.
