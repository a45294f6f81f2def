# Notes

## Open questions
None.

## Rules that must always hold
1. I get back exactly the bytes that I encoded. Each byte that the decoder hands me is my data's own and never a difference, wherever it pauses, and also when the stream then turns out to be cut short.
2. The decoded bytes are the same however I divide the input and the output, even one byte at a time.
3. The decoder never allocates after setup.
4. No stream, however damaged, crashes or hangs the decoder, and one that's cut short never passes as whole if the input ends at the cut.
5. The tuner picks the smallest result among the tried settings that fit my limit, so allowing differences never makes my result larger.
6. A decoder's state and the one block that it asks for are exactly the reported memory, and what it really takes is within README.md's bound.
7. Every stream written so far still decodes.
8. Nothing of an earlier stream, or of the settings that the decoder had before, ever shows in a later stream.
9. Every failure that I get from decoding a whole stream is true of that stream.

## Other rules
- Wherever I choose a memory limit, README.md says that it leaves out what an allocator adds.
- Differences may add at most stride × passes + 8 bytes to a decoder's reported memory.
- Without a list, the tuner's candidates are the 96 settings without differences, then those with one pass by rising stride, and then those with two. Each group of 96 is ordered by length size, and then by window size.
- A decoder refuses a stream that was encoded with other settings than it has now, even if it was made with those, or its window is large enough. That's a wrong header, at the first byte that differs, which counts as consumed.
- To the whole-stream `decode`, a valid first byte of a two-byte header, alone, is cut short, and a second byte that gives no valid widths is a wrong header at byte 1.
