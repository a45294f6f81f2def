# Notes

## Open questions
None.

## Rules that must always hold
1. I get back exactly the bytes that I encoded.
2. The decoded bytes are the same however I divide the input and the output, even one byte at a time.
3. The decoder never allocates after setup.
4. No stream, however damaged, crashes or hangs the decoder, and one that's cut short never passes as whole.
5. The tuner picks the smallest result among the tried settings that fit my limit, so allowing differences never makes my result larger.
6. The memory that the tuner reports is exactly what the decoder takes.
7. Every byte that the decoder hands me is my data's own byte and never a difference, wherever it pauses, and also when the stream then turns out to be cut short.
8. Settings without differences give the same stream in the same memory as they did before there were differences, and every stream written so far still decodes.

## Other rules
- The memory limit covers what the decoder keeps between calls, and not the stack or my buffers.
- The encoder and the tuner run on the build machine.
- Stet's 64-bit targets are enough, and setup may use the heap.
- There's no checksum, since a firmware image is checked as a whole.
- A call may overwrite all of the output that it's given.
- Differences may add at most stride × passes + 8 bytes to a decoder's memory.
- Without a list, the tuner's candidates are the 96 settings without differences, then those with one pass by rising stride, and then those with two. Each group of 96 is ordered by length size, and then by window size.
- When settings give equally small results, the tuner picks the one with less memory, and then the earlier candidate.
- When no settings fit, the tuner's failure gives the least memory that would do.
- A decoder refuses a stream that was encoded with other settings, even if its window is large enough. That's a wrong header, at the first byte that differs, which counts as consumed.
- A decoder may pause between the two bytes of a header.
- To the whole-stream `decode`, a valid first byte of a two-byte header, alone, is cut short, and a second byte that's no ordinary header is a wrong header at byte 1.
- A decoder leaves any bytes after the stream's end unconsumed, so streams can be stored back to back. The whole-stream `decode` refuses them.
- An output of exactly the data's size is enough to reach `:finished`.
- Once a stream has finished or failed, further calls say so again and consume nothing, until `reset`.
