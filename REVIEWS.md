# Reviews

## 2027-01-07, at d1e9d67
**No bug found.**

### What was tried
The first three used a native build, called from C, and a model written for this review from the format's description.
- **Decoding:** 300,000 streams built from known tokens, at random settings. Some were cut, had a flipped bit, had another header or had bytes after them. They went in pieces from 0 bytes to 128 KB, in buffers beside unmapped pages. One decoder took about 200 in a row, with resets and refused resets partway through. Bytes, counts and endings matched the model, each call matched a new decoder's, and nothing was allocated. The whole-stream `decode` agreed, also at `max_bytes` and one under.
- **Encoding:** 20,060 inputs, from empty to 460 KB, with sizes at the edges of the match finder's blocks. Each came back whole, and was as short as a brute-force search found.
- **Tuning:** 1,000 small samples, with many ties, and limits that just fit or just didn't. Each answer matched a search of all 3,168 settings.
- **Time and memory:** 8 MB each of 11 awkward kinds of data, such as one byte repeated, a Fibonacci word and periods of 32,768 and 32,769. Each encoded in 0.6 to 1.4 s and decoded in under 0.2 s. Encoding peaked at 17 times the data's size, and tuning at 27.
- **Old streams:** for 212 KB of text, all 96 ordinary settings give the same stream and reported memory as at ac67b55, before there were differences.
- **Importing:** README.md's examples, by slow/importer.sh. A program with `must not panic`, `must terminate` and `claim never allocates` releases, and can use a constant decoder or copy one partway through a stream. The 66 tests also pass as JavaScript and as Wasm.

### For the owner to decide
These are gaps that README.md or NOTES.md names, and that could hurt a user. Bytes are in hex. Stream A is `11 48 20 00 18 58 01 01`, which stands for `10 00 13 00 16 00 19 00 1C`, and stream B is `44 02 08 BC 08`.

1. **A stream that's cut short can finish, with wrong bytes, if something is stored after it.** A without its last byte, and then B, gives A's nine bytes and an extra `22`, and finishes with 9 consumed. Followed by zeros, 130 of the 2,389 cuts of a 4 KB text's stream finished with wrong data. Followed by `FF`, none did. It comes of having no checksum, which you settled. But rule 4 in NOTES.md says that a cut stream never passes as whole, and that holds only if the input ends at the cut. Is that enough for tables that are stored back to back?
2. **A flipped bit seldom fails.** A with `22` for its third byte decodes to `11 00 14 00 17 00 1A 00 1D`, so with differences one bit spoils every later entry. In that 4 KB text, 93% of single flips gave wrong bytes and no failure. This is safe only while the image is checked as a whole.
3. **`reset_to` refuses settings that need more memory,** though the ticket sets no limit. Even a default `Decoder()` can't take A's settings, since it has 296 bytes and they need 298. The failure is plain, and changes nothing. This is the open question in NOTES.md.
4. **A call can overwrite output beyond what it produced.** Given A and then 92 bytes of `FF`, with an output of 64, a decoder produces 9 bytes and overwrites the next 8. So a caller who unpacks into the middle of other data has to end the slice where the table ends. You settled this, and README.md warns of it.

### What's called proved
- **One claim says less than README.md did.** It said that what `decode`'s failures say is true. But the claim on `trailing_bytes` doesn't say that there are any. A copy that gave that failure for a whole stream over `max_bytes` still proved all 269 claims. The committed code gives `too_large`, and a test covers it.
- README.md's "undamaged" and "cut short" promised more than a format with no checksum can, as 1 and 2 show.
- Two other slips in a copy were caught by `stet prove`: a reset that kept the old sums, and one that allocated.
