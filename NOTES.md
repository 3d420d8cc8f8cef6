# Notes

## Rules that must always hold
The comments on the decoders' claims cite these by number.

1. I get my message back whenever twice the errors plus the blanks that I declared don't exceed the check bytes, whatever my hints say. So with C check bytes in each block, a frame survives damage that's all in one run, anywhere in the frame, of up to depth × floor(C/2) bytes with no blanks, or depth × C if I declare just that run as blanks.
2. A decode that fails leaves my buffer as it was. For a frame that's the whole buffer, even the blocks that could have been repaired.
3. A decode that succeeds leaves a valid block, and tells me exactly which bytes it changed and how much margin is left.
4. Among hinted candidates, the one that overrules the least confidence wins. If two different ones share the least, I'm told of the tie and get neither. A guessed repair leaves at least the `min_margin` that I asked for. A repair that leaves less, and that plain decoding doesn't find, is only returned if it overrules less confidence than every other guessed repair.
5. Hints with no 0 in them add no blanks, and never give a margin below 0. Where plain decoding succeeds, they give exactly its answer, and where it fails, rule 4 decides among the guessed repairs.
6. If all the damage is in lost or declared bytes, and no block has more of those than check bytes, I get my message or a margin below 0, whatever my `min_margin` is.
7. If plain decoding fails on a block, every wrong byte has a confidence of 1 and every other byte 255, and the wrong bytes plus my declared blanks leave my `min_margin`, I get my message.
8. Each block of a frame gets exactly the answer that it would get alone, with my `min_margin` and its own blanks and hints, including its bytes at confidence 0.
9. Encoding or decoding a block or a frame never allocates.
10. No block, frame, blank or hint can crash or hang my program.

## Other rules
These hold for blocks and for frames.
- The field's polynomial is 0x11d, and the generator's roots are 2^0, 2^1 and so on.
- A message may be empty, or shorter than its frame's depth.
- Bad input is refused as such, whatever the damage, and even if it's in hints that weren't needed. A decode names a wrong number of confidences first, then a wrong size, and then the first blank in the list that's past the end.
- Of equally trusted bytes, the earlier is guessed first.
- A guessed repair has the highest margin that any number of guesses gives it, and the fewest guesses that give that.
- A repair that needs only the lost bytes has the margin that they leave and no guesses, even if guessing would give it more.
- Plain decoding's repair has the margin that the lost bytes leave it, even below 0, and no guesses. The one exception is where counting the lost bytes as blanks gives no repair, and plain decoding's then wins among the guesses. It then has a guessed repair's margin and guesses.
