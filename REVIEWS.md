# Reviews

## 2027-01-07, at d1e9d67
**No bug found.**

### What was tried
The first three used a native build, called from C, and a model written for this review from the format's description.
- **Decoding:** 300,000 streams built from known tokens, at random settings. Some were cut, had a flipped bit, had another header or had bytes after them. They went in pieces from 0 bytes to 128 KB, in buffers beside unmapped pages. One decoder took about 200 in a row, with resets and refused resets partway through. Bytes, counts and endings matched the model, each call matched a new decoder's, and nothing was allocated. The whole-stream `decode` agreed, also at `max_bytes` and one under.
- **Encoding:** 20,060 inputs, from empty to 460 KB, with sizes at the edges of the match finder's blocks. Each came back whole, and was as short as a brute-force search found.
- **Tuning:** 1,000 small samples, with many ties, and limits that just fit or just didn't. Each answer matched a search of all 3,168 settings.
- **Time and memory:** 8 MB each of 11 awkward kinds of data, such as one byte repeated, a Fibonacci word and periods of 32,768 and 32,769. Each encoded in 0.6 to 1.4 s and decoded in under 0.2 s. Encoding peaked at 17 times the data's size, and tuning at 27.
- **Old streams:** for 212 KB of text, all 96 ordinary settings give the same stream and reported memory as at ac67b55, before there were differences.
- **Importing:** README.md's examples, by slow/importer.sh. A program with `must not panic`, `must terminate` and `claim never allocates` releases, and can use a constant decoder or copy one partway through a stream. The 66 tests also pass as JavaScript and as Wasm.

### For the owner to decide
These are gaps that README.md or NOTES.md names, and that could hurt a user. Bytes are in hex. Stream A is `11 48 20 00 18 58 01 01`, which stands for `10 00 13 00 16 00 19 00 1C`, and stream B is `44 02 08 BC 08`.

1. **A stream that's cut short can finish, with wrong bytes, if something is stored after it.** A without its last byte, and then B, gives A's nine bytes and an extra `22`, and finishes with 9 consumed. Followed by zeros, 130 of the 2,389 cuts of a 4 KB text's stream finished with wrong data. Followed by `FF`, none did. It comes of having no checksum, which you settled. But rule 4 in NOTES.md says that a cut stream never passes as whole, and that holds only if the input ends at the cut. Is that enough for tables that are stored back to back?
2. **A flipped bit seldom fails.** A with `22` for its third byte decodes to `11 00 14 00 17 00 1A 00 1D`, so with differences one bit spoils every later entry. In that 4 KB text, 93% of single flips gave wrong bytes and no failure. This is safe only while the image is checked as a whole.
3. **`reset_to` refuses settings that need more memory,** though the ticket sets no limit. Even a default `Decoder()` can't take A's settings, since it has 296 bytes and they need 298. The failure is plain, and changes nothing. This is the open question in NOTES.md.
4. **A call can overwrite output beyond what it produced.** Given A and then 92 bytes of `FF`, with an output of 64, a decoder produces 9 bytes and overwrites the next 8. So a caller who unpacks into the middle of other data has to end the slice where the table ends. You settled this, and README.md warns of it.

### What's called proved
- **One claim says less than README.md did.** It said that what `decode`'s failures say is true. But the claim on `trailing_bytes` doesn't say that there are any. A copy that gave that failure for a whole stream over `max_bytes` still proved all 269 claims. The committed code gives `too_large`, and a test covers it.
- README.md's "undamaged" and "cut short" promised more than a format with no checksum can, as 1 and 2 show.
- Two other slips in a copy were caught by `stet prove`: a reset that kept the old sums, and one that allocated.

## 2027-01-07, at 4f06c4d
**No bug found.** This review looked where the one above didn't. Its four questions still stand.

### What was tried
The first three used a release of a program that imports the package, called from C.
- **Every short stream:** all those of up to 3 bytes, and all of 4 bytes for eight first bytes, 151 million in all. The whole-stream `decode`, `settings_of` and a reused decoder taking a byte at a time each agreed with a new model, on four threads at once.
- **Sizes past 32 bits:** a 4.5 GB stream with differences decoded rightly in one call, with a pause just past 4 GiB, and by the whole-stream `decode`. 560 MB encoded to over 2^32 bits in 57 s and came back whole, and the tuner gave its exact size.
- **The caller's own candidates:** 20,000 lists that were unsorted, empty or had repeats, with limits that just fit, just didn't, or were the least and greatest Int. Each answer matched encoding with every candidate. A list of 500,000 took under 0.4 s on a small sample.
- **Other builds:** 400 streams of up to 700 KB, a third of them damaged, in random pieces, with 10 tunings. The plain, `--dev`, `--debug`, `--min`, `--no-avx512`, JavaScript and WASI builds gave the same answers. Builds for arm64 and RISC-V compile, but weren't run.
- **The ticket's "no slower":** against 7feb548, in pieces of 1, 64 and 4,096 bytes, with and without differences. Decoding takes at most 1.4% more instructions, and the middle of three timings was within 5%.
- **Stack:** `Decoder.decode` took at most 472 bytes, which is within README.md's 600.
- **Callers:** a caller can't print, compare or save a decoder, so can't read an earlier stream from it that way. A tuning survives JSON, and a window of 16 bits is refused there. A stream packed 20 times over unpacks again. Each failure's message was read.
- **Constants:** an 8 KB table can be tuned in a `const`, and 1 MB encoded in one, with the same answers as at run time. Tuning 16 KB for 300 bytes there stops the build with a plain error, at Stet's limit of a billion steps.

### For the owner to decide
1. **With differences, a decoder in a Stet program can take more than the limit that it was tuned for.** README.md's gamma table is tuned for 300 bytes and reports 300, but a decoder of that size takes about 338. README.md leaves out "the allocator's bookkeeping for one block", which is about 1% without differences. With them, the block is just over a power of two, and Stet's allocator seems to round it up, so a single byte of differences can cost 38. test/hosts.sh counts the bytes that are asked for, so it doesn't see this. Should rule 6 in NOTES.md and the limit allow for it, or is a warning in README.md enough? These are the growth in resident memory for each decoder, with 600,000 or more alive in a plain build on x86-64:

   | `window_bits` | Reported, no differences | Taken | Stride, one pass | Reported | Taken |
   |-:|-:|-:|-:|-:|-:|
   | 7 | 168 | 170 | 4 | 172 | 207 |
   | 8 | 296 | 299 | 1 | 297 | 338 |
   | 8 | 296 | 299 | 4 | 300 | 338 |
   | 9 | 552 | 560 | 2 | 554 | 634 |
   | 10 | 1,064 | 1,081 | 2 | 1,066 | 1,427 |

2. **The whole-stream `decode` has no limit unless it's given one.** A stream with window 4 and length 8, of one literal and 6 million of the longest repeats, has 9.75 MB. It decoded to 1.5 GB in 1.7 s, and took that much memory. README.md says to pass `max_bytes` for a stream from outside, and Stet's own decoders have the same default.
