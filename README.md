# tinywindow
A sliding-window codec for small devices. It encodes repeats as short back-references into a tiny circular window. The decoder asks for 296 bytes at the default settings, or as few as 56, and can pause at any input or output byte. Tables of numbers can be packed as differences. A tuner finds the best settings for your data and your memory.

Add it to a project with `stet add DIR local/tinywindow`, where DIR is this folder.

```stet
import local/tinywindow { Decoder }

fn main() {
  data = "red green blue ".repeat(1000)

  // On the build machine, find the best settings that ask for at most 300 bytes, and encode.
  // An allocator may add to that. For a hard budget, see below.
  tuning = tinywindow.tune(data, memory_limit: 300)
  stream = tinywindow.encode(data, tuning.settings)

  // On the device, decode in pieces of any size.
  var decoder = Decoder(tuning.settings), output = [u8(0); 8], offset = 0, total = 0
  loop {
    progress = decoder.decode(stream[offset..].first_items(4), edit output)
    offset += progress.consumed
    total += progress.produced  // The new bytes are output[..progress.produced].
    match progress.status {
      :needs_input => if offset == stream.size { fail tinywindow.DecodeError.truncated }
      :needs_output => {}
      :finished => break
    }
  }

  Console.print("{stream.size} bytes became {total}, and the decoder asked for {tuning.memory}")
}
```
**`memory_limit` and `tuning.memory` count exactly the decoder's own state and the one block that it asks for.** Whatever an allocator adds to that block is outside both, and with differences it can be over a third more. If you can't spare that, [tune for a hard budget](#a-hard-budget).

demo/main.stet is a longer example. Build it with `stet build demo/main.stet -o tmp/demo`.

## A table of numbers
Neighbors in a table seldom repeat, but their differences often do. The tuner tries those too, and the decoder gives back the table itself.

```stet
import local/tinywindow { Decoder }

fn main() {
  // A gamma curve: 4,096 entries of 16 bits.
  var curve = List<u8>()
  for i in 0..4096 {
    level = (F64(i) / 4095.0).pow(2.2) * 65_535.0
    curve.put_le16(u16(level.round().to_int_clamped(0, 65_535)))
  }

  // This picks a stride of 2 and two passes, and packs 8,192 bytes into 1,106. The limit leaves out
  // what an allocator adds, so this decoder reports 300 bytes, but really takes about 340.
  tuning = tinywindow.tune(curve, memory_limit: 300)
  stream = tinywindow.encode(curve, tuning.settings)

  // Without differences, they would take 7,714.
  without = tinywindow.tune(curve, memory_limit: 300, candidates: tinywindow.ordinary_settings)
  Console.print("{stream.size} bytes, and not {without.encoded_size}")

  // On the device, decode as before. Here it's one entry at a time.
  var decoder = Decoder(tuning.settings), entry = [u8(0); 2], offset = 0, last = u16(0)
  loop {
    progress = decoder.decode(stream[offset..], edit entry)
    offset += progress.consumed
    if progress.status == :needs_input { fail tinywindow.DecodeError.truncated }
    if progress.produced == 2 { last = entry.load_le16(0) }
    if progress.status == :finished { break }
  }

  Console.print("The last entry is {last}")
}
```

## Several tables, one decoder
`reset_to` gives a decoder the next stream's settings. It never allocates, so **make the decoder with the settings that need the most memory.** It refuses any that need more.

**Tables that are stored back to back have to be checked as a whole first,** as by a checksum of the firmware image. A stream has none of its own, so a cut is only sure to be noticed if the input ends there. A table that's cut short can run on into the next one, and finish with wrong bytes.

```stet
import local/tinywindow { DecodeError, Decoder }

fn main() {
  words = "red green blue ".repeat(1000)
  var numbers = List<u8>()
  for i in 0..4096 { numbers.put_le32(u32(32_768 + 24 * i)) }

  // On the build machine, tune each table, and store them back to back. The limits leave out what
  // an allocator adds.
  first = tinywindow.tune(words, memory_limit: 300)
  second = tinywindow.tune(numbers, memory_limit: 300)
  flash = tinywindow.encode(words, first.settings) + tinywindow.encode(numbers, second.settings)

  // They report 56 and 172 bytes, so a decoder that's made for the second serves both.
  largest = if first.memory > second.memory { first.settings } else { second.settings }

  // On the device, once `flash` has been checked as a whole, read each table's settings from its
  // header.
  var decoder = Decoder(largest), output = [u8(0); 8], offset = 0
  while offset < flash.size {
    settings = tinywindow.settings_of(flash[offset..])
      else fail DecodeError.damaged(:wrong_header, offset)
    decoder.reset_to(settings)

    var total = 0
    loop {
      progress = decoder.decode(flash[offset..], edit output)
      offset += progress.consumed
      total += progress.produced  // The new bytes are output[..progress.produced].
      if progress.status == :needs_input { fail DecodeError.truncated }
      if progress.status == :finished { break }
    }

    Console.print("A table of {total} bytes ends at {offset}")
  }
}
```

## Calls
| Call | What it does |
|-|-|
| `tune(sample, memory_limit)` | Tries all the settings whose decoder fits, or those in a list that you also pass. **The limit counts the decoder's state and its block, and not [what an allocator adds](#what-an-allocator-adds).** `all_settings` has all 3,168, and `ordinary_settings` just the 96 without differences, which take a thirtieth of the time. Returns the best `settings`, their `memory`, counted in the same way, and the sample's `encoded_size`. Fails if none fit. |
| `encode(data, settings)` | Returns the shortest stream that the settings allow. Data with no repeats grows by at most an eighth, plus 3 bytes, or 4 with differences. |
| `Decoder(settings)` | Makes a decoder, and allocates all of its memory. |
| `decoder.decode(input, edit output)` | Decodes what it can, and returns a `status` and the bytes `consumed` and `produced`. On damage it fails with `Damaged`, which has the same counts. **It may overwrite all of `output`,** and not just what it produced. |
| `decoder.reset()` | Starts a new stream in the same memory, with the settings that it has now. |
| `decoder.reset_to(settings)` | The same with other settings, at any time. If their `decoder_memory()` is more than that of the settings it was made with, it fails with `TooLittleMemory`, which gives both sizes, and changes nothing. |
| `settings_of(stream)` | Reads the settings from a stream's header, which is one byte, or two with differences. Check their `decoder_memory()` before you make a decoder for a stream from outside. |
| `decode(stream)` | Decodes a whole stream into a list. For a stream from outside, pass `max_bytes`. |

src/format.stet describes the stream. It has no checksum, so a flipped bit can give wrong bytes without a failure.

## Settings and memory
`Settings { window_bits: 8, length_bits: 4 }` is the default. `window_bits` is from 4 to 15, and `length_bits`, which sets the longest repeat, is from 1 to 8.

There are no differences unless you ask for them, as in `Settings { differences: Differences { stride: 2, passes: 1 } }`. `stride` is the size of one entry, from 1 to 16 bytes, and `passes` is 1 or 2. A pass replaces each byte with itself minus the byte one stride earlier, modulo 256. The data needn't be whole entries.

In a native build, a decoder has 40 bytes of state, and asks the heap for one block of 2^`window_bits` + `stride` × `passes` bytes. Without differences, the block is just 2^`window_bits`. The *reported memory* is exactly the state and the block, and it's what `decoder_memory()`, the tuner and `reset_to` go by. The block depends on the settings that the decoder was made with, and no reset changes it.

The reported memory leaves out whatever an allocator adds, your buffers, and the stack, of which a call from C took about 600 bytes on x86-64. The whole-stream `decode` takes about 17 KB of stack.

Stet builds native code only for 64-bit processors so far, and the window needs a heap.

The encoder and the tuner are for the build machine, and take about 20 times the data's size in memory. Tuning with differences takes about 30 times.

### What an allocator adds
An allocator may round the block up, and keep records of its own. That matters most with differences. Without them the block is a power of two, which allocators tend to fit well. With them it's a few bytes over one, and may be given the next size up.

**With Stet's built-in allocator on x86-64, a decoder really takes at most 40% more than its reported memory,** at every window size, with or without differences.

| `window_bits` | `stride` × `passes` | Block | Reported | Really takes, about |
|-:|-:|-:|-:|-:|
| 4 | 1 | 17 | 57 | 73 |
| 8 | none | 256 | 296 | 300 |
| 8 | 4 | 260 | 300 | 340 |
| 10 | none | 1,024 | 1,064 | 1,085 |
| 10 | 4 | 1,028 | 1,068 | 1,430 |

That's how much a program grows for each decoder, when it has many alive. The heap itself grows by whole pages, of up to 2 MB, so a program with few decoders can grow by more. What you keep them in is extra too, such as a Box or a list's spare room. The bound says nothing about any other allocator, such as the one that a C host gives.

To measure it again, run `test/allocator_overhead.sh` in this folder, on Linux. It takes about half a minute, prints the figures for every size of block, and fails if any is over the bound.

### A hard budget
To stay inside a hard budget with that allocator, divide the budget by 1.4, and tune for that.

```stet
import local/tinywindow

fn main() {
  var curve = List<u8>()
  for i in 0..4096 {
    level = (F64(i) / 4095.0).pow(2.2) * 65_535.0
    curve.put_le16(u16(level.round().to_int_clamped(0, 65_535)))
  }

  // This leaves room for the allocator, so the decoder really takes no more than the budget.
  budget = 300
  tuning = tinywindow.tune(curve, memory_limit: budget * 100 / 140)

  // The gamma curve now packs into 1,141 bytes, with a decoder that reports 74 and takes about 90.
  Console.print("{tuning.encoded_size} bytes, and the decoder asks for {tuning.memory}")
}
```

## Speed
bench/main.stet times the codec on its standard input. These are for 4 MB of source code, on one x86-64 core.

| Job | MB/s |
|-|-:|
| Decoding at the default settings, in pieces of 1 byte | 65 |
| The same, in pieces of 64 bytes | 210 |
| The same, in pieces of 4 KB | 720 |
| The same, with a stride of 2 and two passes | 220 |
| Encoding | 15 |
| Tuning for 512 bytes among the ordinary settings, which tries 40 | 3.6 |
| The same among all the settings, which tries 1,320 | 0.1 |

## What's proved
These rules are proved for every input and all 3,168 settings. What a stream stands for is defined by a plain reader, src/meaning.stet, which calls none of the codec. The claims are in tinywindow.stet, in proved.stet and on `Decoder` in src/decoder.stet. You needn't read src/proofs/.

**None of them says that damage is noticed.** There's no checksum, so a changed stream is often a valid stream of other bytes. A stream that's cut short can be too, if other bytes follow it, as when tables are stored back to back.

**Decoding**
- A decoder produces exactly the bytes that its stream stands for. With differences, it gives the data's own bytes and never a difference, wherever it pauses and even if the input ends early.
- However you divide the input and the output, you get the same bytes, the same ending and the same total consumed. That holds for damaged streams too, and after a `reset`.
- If the input ends before the stream does, a decoder gives the start of the data and asks for more input. It never finishes. The whole-stream `decode` fails whatever its limit, and does so with `truncated` if it would have accepted the complete stream.
- A decoder asks for more input only when it has consumed all that it was given, and for more room only when the output is full and there's another byte.
- It consumes nothing after a stream's end. Once it has finished or failed, the next call says so again.
- `settings_of` returns the settings in a stream's header, or none if the header is incomplete or invalid.
- The whole-stream `decode` succeeds exactly when it's given one complete, valid stream with nothing after it, whose data fits in `max_bytes`.
- Each of its four failures is true of the stream, whatever the limit. `trailing_bytes` is given only if there are bytes after the stream's end, and says where they start. A whole stream is only ever refused as `too_large`.

**Resetting**
- `reset_to` succeeds exactly when the new settings need no more memory than the decoder was made with. Otherwise it changes nothing, and reports both sizes.
- After it succeeds, any stream gives the same bytes, ending and total consumed as it would with a new decoder. So no byte that's produced comes from an earlier stream.
- From then on, a stream with other settings is a wrong header. Neither decoding nor `reset` changes the settings.

**Allocation**
- `Decoder.decode` and `reset_to` never allocate or free, and `reset` never allocates. The compiler checks that for this package's native code, and not for a JavaScript build. To have it checked in your program, put `claim never allocates` on the function that calls them.

**Encoding**
- Decoding returns the bytes that were encoded, whole or in any pieces. With no `max_bytes`, no size is too large.
- `encode` writes the shortest stream that its settings allow. Data grows by at most an eighth, plus 3 bytes, or 4 with differences.

**Tuning**
- `tune` fails only if no candidate's reported memory fits the limit. It then gives the least memory that would do, or says that the list was empty.
- Otherwise, of the candidates that fit, it picks the one that encodes your sample smallest, and reports that stream's exact size. A tie goes to less memory, and then to the earlier candidate.
- If you pass no list, every setting is a candidate. So the result is never larger than with `ordinary_settings`, which has exactly those without differences.

No input makes any of these calls panic or loop forever. Some indexes, shifts and sums keep a test at run time, but each is proved to pass. A program that says `must not panic` and `must terminate` can make any of them, and test/strict_importer.sh releases one that does.

The proofs assume that memory doesn't run out, and that Stet's own libraries meet their claims. They say nothing about speed, or about how much memory the encoder takes.

A program that imports the package proves the decoder's claims again, which adds about half a minute to its first `stet prove`. test/strict_importer.sh checks that this works. slow/readme_examples.sh also checks the examples above and `stet prove deps`.

## What's only tested
- A built decoder's state and the one block that it asks for are exactly the reported memory. The proofs only show that the tuner and `reset_to` go by the formula above. test/reported_memory.sh measures both at every setting, and needs a C compiler.
- What a decoder really takes with the built-in allocator is within the bound above. test/allocator_overhead.sh measures that, and another version of Stet could change it.
- After `reset_to`, each single call gives the same counts as a new decoder's would, and leaves the same bytes in the rest of its output. The proofs cover the bytes that are produced, and the counts for a whole stream.
- `decode` refuses a stream that's over `max_bytes` without first taking the memory for it. test/reported_memory.sh measures that too.
- src/meaning.stet is the format that src/format.stet describes. The tests compare the codec with streams that were worked by hand, and with a second plain decoder, at all 96 pairs of widths and all 32 kinds of differences.
