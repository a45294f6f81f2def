# Notes

## Open questions
- **Whose memory does the tuner limit?** We took it to be the decoder's, since that's what runs on the device: its state and its window. The call stack, the allocator's bookkeeping and the caller's buffers aren't counted. A call takes about 600 bytes of stack on x86-64, which is twice the default decoder, so a device with 300 bytes free in all can't run it. The alternative is to add a figure for the stack, which would vary with the processor and so wouldn't be exact.
- **Does the encoder have to run on the device too?** The spec asks only the decoder to be small and to pause, so the encoder and the tuner take all of their data at once, and use memory freely.
- **Which devices must it run on?** Stet has no target yet for a microcontroller or any other 32-bit processor. The decoder also takes its window from the heap at setup, so it can't go in a build that has none. The alternative is a window whose size is fixed when the program is built.
- **Should a stream have a checksum?** The spec asks for none, so damage is seldom noticed: in 4 KB of source code, 94% of single flipped bits gave wrong bytes and no failure. A checksum would add a few bytes to each stream and to the decoder, and change the format.
- **May a call spoil its output beyond the bytes that it produced?** We let it, so that it can write a word at a time. That harms a caller whose output slice runs on over other data. The alternative is exact writes, which are slower with large buffers.

## Rules that must always hold
1. I get back exactly the bytes that I encoded.
2. The decoded bytes are the same however I divide the input and the output, even one byte at a time.
3. The decoder never allocates after setup.
4. No stream, however damaged, crashes or hangs the decoder, and one that's cut short never passes as whole.
5. The tuner picks the smallest result among the tried settings that fit my limit.
6. The memory that the tuner reports is exactly what the decoder takes.

## Other rules
- When settings give equally small results, the tuner picks the one with less memory, and then the earlier candidate.
- When no settings fit, the tuner's failure gives the least memory that would do.
- A decoder refuses a stream that was encoded with other settings, even if its window is large enough.
- A decoder leaves any bytes after the stream's end unconsumed, so streams can be stored back to back. The whole-stream `decode` refuses them.
- An output of exactly the data's size is enough to reach `:finished`.
- Once a stream has finished or failed, further calls say so again and consume nothing, until `reset`.
