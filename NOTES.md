# Notes

## Open questions
- **Where should the hinted search stop?** SPEC.md doesn't say. With as many blanks as check bytes, any noise at all decodes, so a search that goes to the end can never refuse a block. So the caller has to name a `min_margin`, and only a candidate that leaves that many check bytes unspent is scored. With 0, the search goes to the end. There's no default, since one that's safe would turn the hints off for a code with few check bytes.
- **Is a tie a failure?** SPEC.md says only that it's reported. Here it is one, so the buffer stays as it was, and neither candidate is returned.
- **Which Reed-Solomon code?** SPEC.md names none. This is the one in QR codes: the field's polynomial is 0x11d, the generator's roots are 2^0, 2^1 and so on, and the check bytes follow the message.

## Rules that must always hold
1. I get my message back whenever twice the errors plus the blanks that I declared don't exceed the check bytes, whatever my hints say.
2. A decode that fails leaves my buffer as it was.
3. A decode that succeeds leaves a valid block, and tells me exactly which bytes it changed and how much margin is left. A guessed repair leaves at least the `min_margin` that I asked for.
4. Among hinted candidates, the one that overrules the least confidence wins. If two different ones share the least, I'm told of the tie and get neither.
5. Encoding or decoding a block never allocates.
6. No block, blank or hint can crash or hang my program.

## Other rules
- A blank that's declared twice counts once.
- A blank that happened to hold the right byte costs a check byte, but isn't listed as changed.
- A message may be empty.
- Of two bytes with the same confidence, the earlier one is treated as a blank first.
- Hints of the wrong size are refused even if the block wouldn't have needed them.
