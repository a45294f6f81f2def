# Notes

## Open questions
None.

## Rules that must always hold
1. I get back exactly the bytes that I encoded.
2. The decoded bytes are the same however I divide the input and the output, even one byte at a time.
3. The decoder never allocates after setup.
4. No stream, however damaged, crashes or hangs the decoder, and one that's cut short never passes as whole if the input ends at the cut.
5. The tuner picks the smallest result among the tried settings that fit my limit, so allowing differences never makes my result larger.
6. A decoder's state and the one block that it asks for are exactly the reported memory, and what it really takes is within README.md's bound.
7. Every byte that the decoder hands me is my data's own byte and never a difference, wherever it pauses, and also when the stream then turns out to be cut short.
8. Settings without differences give the same stream in the same memory as they did before there were differences, and every stream written so far still decodes.
9. A stream decodes to the same bytes whichever settings the decoder had before.
10. Nothing of an earlier stream ever shows in a later one.
11. Every failure that I get from decoding a whole stream is true of that stream.

## Other rules
- The memory limit counts what the reported memory does. Whatever an allocator adds to the block is outside both, as are the stack and my buffers. README.md says so wherever I choose a limit, and nowhere promises more.
- The encoder and the tuner run on the build machine.
- Stet's 64-bit targets are enough, and setup may use the heap.
- There's no checksum, since a firmware image is checked as a whole. So a flipped bit may go unnoticed, and a cut stream may finish with wrong bytes if others follow it. Tables that are stored back to back have to be checked as a whole first.
- A call may overwrite all of the output that it's given.
- Differences may add at most stride × passes + 8 bytes to a decoder's reported memory.
- Without a list, the tuner's candidates are the 96 settings without differences, then those with one pass by rising stride, and then those with two. Each group of 96 is ordered by length size, and then by window size.
- When settings give equally small results, the tuner picks the one with less memory, and then the earlier candidate.
- When no settings fit, the tuner's failure gives the least memory that would do.
- A decoder refuses a stream that was encoded with other settings than it has now, even if it was made with those, or its window is large enough. That's a wrong header, at the first byte that differs, which counts as consumed.
- A decoder may pause between the two bytes of a header.
- To the whole-stream `decode`, a valid first byte of a two-byte header, alone, is cut short, and a second byte that's no ordinary header is a wrong header at byte 1.
- A decoder leaves any bytes after the stream's end unconsumed, so streams can be stored back to back. The whole-stream `decode` refuses them.
- Decoding a whole stream has no limit unless I give one.
- An output of exactly the data's size is enough to reach `:finished`.
- Once a stream has finished or failed, further calls say so again and consume nothing, until a reset.
- A reset may give new settings, at any time and as often as I like. The decoder then behaves as a new one with those settings would. A reset without settings keeps those that it has now, and nothing else changes them.
- A decoder keeps all of the memory that it was made with, whatever its settings are later. New settings fit if their `decoder_memory()` is no more than that, even with a larger window or more differences.
- A reset whose settings don't fit is refused. It gives the memory that was needed and the memory that there is, and leaves the settings and the old stream as they were.
