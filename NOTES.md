# Notes

## Open questions
- **Where should the hinted search stop?** SPEC.md doesn't say. With as many blanks as check bytes, any noise at all decodes, so a search that goes to the end can never refuse a block. So the caller has to name a `min_margin`, and only a candidate that leaves that many check bytes unspent is scored. With 0, the search goes to the end, and near that end a wrong repair often costs less than the right one. Should 0 be refused? There's no default, since one that's safe would turn the hints off for a code with few check bytes.
- **Is a tie a failure?** SPEC.md says only that it's reported. Here it is one, so the buffer stays as it was, and neither candidate is returned.
- **Which Reed-Solomon code?** SPEC.md names none. This is the one in QR codes: the field's polynomial is 0x11d, the generator's roots are 2^0, 2^1 and so on, and the check bytes follow the message. In this code a block of zeros is valid, and so is a full block that's rotated, so a dead link or a slipped byte can pass for a message. Adding a fixed pattern to each block would stop that, but other decoders couldn't read it.
- **Should the hints be able to overrule plain decoding?** Here they can't, since SPEC.md turns to them only when it fails. So damage that lands within the limit of another block gives a wrong message, even if the hints point at every error. The alternative is to score that repair against the hinted ones, but then bad hints could spoil a block that's within the limit.
- **Are two equally trusted bytes a tie?** Here they aren't, and the earlier one is guessed first. So if more bytes share the lowest confidence than can be guessed, as with a receiver that only says good or bad, early errors are repaired where late ones aren't. And with a `min_margin` of 0, a repair can win though one that was never tried costs the same. The alternative is to guess equally trusted bytes all together or not at all, which repairs fewer blocks.

## Rules that must always hold
1. I get my message back whenever twice the errors plus the blanks that I declared don't exceed the check bytes, whatever my hints say.
2. A decode that fails leaves my buffer as it was.
3. A decode that succeeds leaves a valid block, and tells me exactly which bytes it changed and how much margin is left. A guessed repair leaves at least the `min_margin` that I asked for.
4. Among hinted candidates, the one that overrules the least confidence wins. If two different ones share the least, I'm told of the tie and get neither.
5. Encoding or decoding a block never allocates.
6. No block, blank or hint can crash or hang my program.

## Other rules
- A blank that's declared twice counts once.
- A blank that happened to hold the right byte costs a check byte, but isn't listed as changed.
- A message may be empty.
- Hints of the wrong size are refused even if the block wouldn't have needed them.
