# Notes

## Open questions
None.

## Rules that must always hold
1. I get my message back whenever twice the errors plus the blanks that I declared don't exceed the check bytes, whatever my hints say.
2. A decode that fails leaves my buffer as it was. For a frame that's the whole buffer, even the blocks that could have been repaired.
3. A decode that succeeds leaves a valid block, and tells me exactly which bytes it changed and how much margin is left. A guessed repair leaves at least the `min_margin` that I asked for.
4. Among hinted candidates, the one that overrules the least confidence wins. If two different ones share the least, I'm told of the tie and get neither.
5. Encoding or decoding a block or a frame never allocates.
6. No block, frame, blank or hint can crash or hang my program.
7. With C check bytes in each block, I get a frame's message back when all the damage is in one run, anywhere in the frame, of up to depth × floor(C/2) bytes with no blanks, or depth × C if I declare just that run as blanks, whatever my hints say.
8. Each block of a frame gets exactly the answer that it would get alone, with its own blanks and hints, and my `min_margin`. That includes its bytes at confidence 0.
9. Hints with no 0 in them add no blanks, so they give exactly the answers that they gave before 0 had a meaning, and never a margin below 0.
10. A repair that plain decoding doesn't find, and that leaves less than my `min_margin`, is only returned if it overrules less confidence than every other guessed repair.
11. If all the damage is in lost or declared bytes, and no block has more of those than check bytes, I get my message or a margin below 0, whatever my `min_margin` is.
12. If plain decoding fails on a block, every wrong byte has a confidence of 1 and every other byte 255, and the wrong bytes plus my declared blanks leave my `min_margin`, I get my message.

## Other rules
These hold for blocks and for frames. The owner has settled the first five.
- The caller names the minimum margin, and 0 is allowed.
- A tie is a failure.
- The code is the one in QR codes: the field's polynomial is 0x11d, the generator's roots are 2^0, 2^1 and so on, and the check bytes follow the message.
- Hints never overrule plain decoding's repair, though a 0 among them can change its margin and guesses.
- Of equally trusted bytes, the earlier is guessed first.
- With hints, a byte at confidence 0 is a blank and not a guess. Any guessing is among the other bytes.
- Plain decoding's repair has the margin that the lost bytes leave it, even below 0, and no guesses. The one exception is where the lost bytes alone give no repair, and plain decoding's then wins among the guesses: it has that margin and those guesses.
- A repair that needs only the lost bytes is scored like a guessed one if it leaves less than `min_margin`. If it wins, it has the margin that the lost bytes leave and no guesses, even if guessing would give it more.
- A blank that's declared twice, or is both declared and at confidence 0, counts once.
- A blank that happened to hold the right byte costs a check byte, but isn't listed as changed.
- A message may be empty.
- Hints of the wrong size are refused even if the block wouldn't have needed them.

And these hold for frames.
- The depth is 1 to 32. A frame is the message, unchanged, and then depth × C check bytes, with no padding. The byte at position p belongs to block p mod depth.
- A message may be shorter than the depth.
- A success has the lowest margin of any block, and the total of their guesses.
- A failure names the lowest-numbered block that can't be read, and its reason.
- A wrong size, a wrong number of hints or a blank past the end is bad input, whatever damage the frame has.
