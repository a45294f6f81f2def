# tinywindow
This Stet package is for firmware authors who have a large table to store, and almost no memory to unpack it in. You compress the table on your build machine. The device then decodes it in pieces of any size, even one byte at a time, and never allocates after setup. A decoder asks for 296 bytes at the default settings, and for as few as 56.

The encoder replaces repeated bytes with short references into a *window*, which holds the last bytes that were decoded. What it writes is called a *stream*. A larger window finds more repeats but takes more memory, so a tuner finds the settings that pack your table smallest within the memory that you can spare.

The decoder needs a heap, and Stet builds native code only for 64-bit processors so far.

## Pack a table, and unpack it on the device
Make a project, and add the package to it. DIR is the folder that this file is in.

```sh
stet new firmware tool empty
cd firmware
stet add DIR local/tinywindow
mkdir tools
```

### On the build machine
Save this program as tools/pack.stet. It tunes the settings for a table, encodes the table, and saves the stream.

```stet
import io
import local/tinywindow

fn main() {
  // This table is a gamma curve, with 4,096 entries of 16 bits.
  var curve = List<u8>()
  for i in 0..4096 {
    level = (F64(i) / 4095.0).pow(2.2) * 65_535.0
    curve.put_le16(u16(level.round().to_int_clamped(0, 65_535)))
  }

  // Find the best settings whose decoder asks for at most 300 bytes. An allocator may add to that.
  tuning = tinywindow.tune(curve, memory_limit: 300)
  stream = tinywindow.encode(curve, tuning.settings)
  io.save("src/gamma.bin", stream)

  Console.print("{curve.size} bytes became {stream.size}, and the decoder asks for {tuning.memory}")
}
```
Run it with `stet run tools/pack.stet`, and it prints:
```text
8192 bytes became 1106, and the decoder asks for 300
```

**`memory_limit` and `tuning.memory` count what the decoder asks for, and not what an allocator adds.** That can be over a third more, and this decoder really takes about 340 bytes. If you can't spare that, [tune for a hard budget](#a-hard-budget).

### On the device
Save this program as src/main.stet. It has the stream built in, and unpacks it 16 bytes at a time.

```stet
import local/tinywindow { DecodeError, Decoder }

const stream: [u8] = embed "gamma.bin"

fn main() {
  // A stream starts with a header, which holds the settings that it was encoded with.
  settings = tinywindow.settings_of(stream) else fail DecodeError.damaged(:wrong_header, 0)

  var decoder = Decoder(settings), output = [u8(0); 16], offset = 0, size = 0, sum = 0
  loop {
    // The input and the output can each have any size.
    progress = decoder.decode(stream[offset..].first_items(4), edit output)
    offset += progress.consumed

    // Use the table's next bytes here. The rest of `output` may have been overwritten too.
    for byte in output[..progress.produced] { sum += byte }
    size += progress.produced

    match progress.status {
      :needs_input => if offset == stream.size { fail DecodeError.truncated }
      :needs_output => {}
      :finished => break
    }
  }

  Console.print("The table has {size} bytes, which add up to {sum}")
}
```
Run it with `stet run`, and it prints:
```text
The table has 8192 bytes, which add up to 829814
```

**A stream has no checksum, so check your firmware image as a whole.** A flipped bit can give wrong bytes without a failure. A stream that's cut short is only sure to be noticed if the input ends at the cut.

demo/main.stet is another example. Run it from this folder with `stet run demo/main.stet`.

## Settings
The tuner chooses the settings for you, but you can also write them yourself. The default is `Settings { window_bits: 8, length_bits: 4 }`. The window holds 2^`window_bits` bytes, where `window_bits` is from 4 to 15. `length_bits` sets the longest repeat, and is from 1 to 8.

Neighbors in a table of numbers seldom repeat, but their *differences* often do. So the settings can ask for those to be packed instead, as in `Settings { differences: Differences { stride: 2, passes: 1 } }`. The decoder still gives back the table itself.

The *stride* is the size of one entry, from 1 to 16 bytes. A *pass* replaces each byte with itself minus the byte one stride earlier, modulo 256, and there can be one pass or two. The data needn't be whole entries.

Settings have no differences unless you ask for them, and those without are called *ordinary*. The tuner tries both kinds. For the gamma curve it picks a stride of 2 and two passes, where the best ordinary settings would give a stream of 7,714 bytes.

## Memory
In a native build, a decoder has 40 bytes of state, and asks the heap for one *block* of memory. The block holds the window, and with differences it has `stride` × `passes` bytes more. It depends on the settings that the decoder was made with, and no reset changes it.

The state and the block together are the decoder's *reported memory*. That's the figure that `settings.decoder_memory()` returns, and that the tuner goes by.

The reported memory leaves out whatever an allocator adds, your buffers and the stack. A call from C took about 600 bytes of stack on x86-64, and the whole-stream `tinywindow.decode` takes about 17 KB.

The encoder and the tuner are for the build machine, and take about 20 times the data's size in memory. Tuning with differences takes about 30 times.

### What an allocator adds
An allocator may round the block up, and keep records of its own. That matters most with differences. Without them the block is a power of two, which allocators tend to fit well. With them it's a few bytes over one, and may be given the next size up.

**With Stet's built-in allocator on x86-64, a decoder really takes at most 40% more than its reported memory,** at every window size, with or without differences.

| `window_bits` | `stride` × `passes` | Block | Reported | Really takes, about |
|-:|-:|-:|-:|-:|
| 4 | 1 | 17 | 57 | 73 |
| 8 | none | 256 | 296 | 300 |
| 8 | 4 | 260 | 300 | 340 |
| 10 | none | 1,024 | 1,064 | 1,085 |
| 10 | 4 | 1,028 | 1,068 | 1,430 |

That's how much a program grows for each decoder, when it has many alive. The heap itself grows by whole pages, of up to 2 MB, so a program with few decoders can grow by more. What you keep them in is extra too, such as a Box or a list's spare room. The bound says nothing about any other allocator, such as the one that a C host gives.

To measure it again, run `test/allocator_overhead.sh` in this folder, on Linux. It takes about half a minute, prints the figures for every size of block, and fails if any is over the bound.

### A hard budget
To stay inside a hard budget with that allocator, divide the budget by 1.4, and tune for that.

```stet
import local/tinywindow

fn main() {
  var curve = List<u8>()
  for i in 0..4096 {
    level = (F64(i) / 4095.0).pow(2.2) * 65_535.0
    curve.put_le16(u16(level.round().to_int_clamped(0, 65_535)))
  }

  // This leaves room for the allocator, so the decoder really takes no more than the budget.
  budget = 300
  tuning = tinywindow.tune(curve, memory_limit: budget * 100 / 140)

  Console.print("{tuning.encoded_size} bytes, and the decoder asks for {tuning.memory}")
}
```
The gamma curve's stream is now a little larger, and its decoder really takes about 90 bytes. The program prints:
```text
1141 bytes, and the decoder asks for 74
```

## Several tables, one decoder
Streams can be stored back to back, since a decoder consumes nothing after a stream's end. `reset_to` gives a decoder the next stream's settings. It never allocates, so **make the decoder with the settings that need the most memory.** It refuses any that need more.

**Tables that are stored back to back have to be checked as a whole first,** as by a checksum of the firmware image. A stream has none of its own, so a cut is only sure to be noticed if the input ends there. A table that's cut short can run on into the next one, and finish with wrong bytes.

```stet
import local/tinywindow { DecodeError, Decoder }

fn main() {
  words = "red green blue ".repeat(1000)
  var numbers = List<u8>()
  for i in 0..4096 { numbers.put_le32(u32(32_768 + 24 * i)) }

  // On the build machine, tune each table, and store them back to back. The limits leave out what
  // an allocator adds.
  first = tinywindow.tune(words, memory_limit: 300)
  second = tinywindow.tune(numbers, memory_limit: 300)
  flash = tinywindow.encode(words, first.settings) + tinywindow.encode(numbers, second.settings)

  // They report 56 and 172 bytes, so a decoder that's made for the second serves both.
  largest = if first.memory > second.memory { first.settings } else { second.settings }

  // On the device, once `flash` has been checked as a whole, read each table's settings from its
  // header.
  var decoder = Decoder(largest), output = [u8(0); 8], offset = 0
  while offset < flash.size {
    settings = tinywindow.settings_of(flash[offset..])
      else fail DecodeError.damaged(:wrong_header, offset)
    decoder.reset_to(settings)

    var total = 0
    loop {
      progress = decoder.decode(flash[offset..], edit output)
      offset += progress.consumed
      total += progress.produced  // The new bytes are output[..progress.produced].
      if progress.status == :needs_input { fail DecodeError.truncated }
      if progress.status == :finished { break }
    }

    Console.print("A table of {total} bytes ends at {offset}")
  }
}
```
The program prints:
```text
A table of 15000 bytes ends at 115
A table of 16384 bytes ends at 263
```

## Calls
| Call | What it does |
|-|-|
| `tune(sample, memory_limit)` | Tries all the settings whose reported memory fits the limit, and fails if none do. **The limit leaves out [what an allocator adds](#what-an-allocator-adds).** It returns the best `settings`, their reported `memory` and the sample's `encoded_size`. |
| `tune(sample, memory_limit, candidates)` | Does the same with just the settings in your list. `all_settings` has all 3,168. `ordinary_settings` has the 96 without differences, which take a thirtieth of the time. |
| `encode(data, settings)` | Returns the shortest stream that the settings allow. Data with no repeats grows by at most an eighth, plus 3 bytes, or 4 with differences. |
| `settings_of(stream)` | Reads the settings from a stream's header, which is one byte, or two with differences. Check their `decoder_memory()` before you make a decoder for a stream from outside. |
| `Decoder(settings)` | Makes a decoder, and allocates all of its memory. |
| `decoder.decode(input, edit output)` | Decodes what it can, and returns a `status` and the bytes `consumed` and `produced`. On damage it fails with `Damaged`, which has the same counts. **It may overwrite all of `output`,** and not just what it produced. Once a stream has finished or failed, further calls say so again and consume nothing, until a reset. |
| `decoder.reset()` | Starts a new stream in the same memory, with the settings that the decoder has now. |
| `decoder.reset_to(settings)` | Starts a new stream with other settings, at any time and as often as you like. If their reported memory is more than the decoder was made with, it fails with `TooLittleMemory`, which gives both sizes, and changes nothing. |
| `decode(stream)` | Decodes a whole stream into a list, and refuses any bytes after its end. It has no limit on the data's size unless you pass `max_bytes`, so do that for a stream from outside. |

## Speed
bench/main.stet times the codec on its standard input. These are for 4 MB of source code, on one x86-64 core.

| Job | MB/s |
|-|-:|
| Decoding at the default settings, in pieces of 1 byte | 65 |
| The same, in pieces of 64 bytes | 210 |
| The same, in pieces of 4 KB | 720 |
| The same, with a stride of 2 and two passes | 220 |
| Encoding | 15 |
| Tuning for 512 bytes among the ordinary settings, which tries 40 | 3.6 |
| The same among all the settings, which tries 1,320 | 0.1 |

## What's proved
These rules are proved for every input and all 3,168 settings. What a stream stands for is defined by a plain reader, src/meaning.stet, which calls none of the codec.

Each rule is followed by the place where it's stated. A rule about one call is among the claims of that call, which are in tinywindow.stet, or in src/decoder.stet for a `Decoder`. A rule about several calls is a *law* in proved.stet, under the same heading as here. You needn't read src/proofs/.

**None of them says that damage is noticed.** There's no checksum, so a changed stream is often a valid stream of other bytes. A stream that's cut short can be too, if other bytes follow it, as when tables are stored back to back.

### Encoding
| Rule | Where |
|-|-|
| Decoding a whole stream returns the bytes that were encoded. | Law `decoding_undoes_encoding` |
| With the default settings and no `max_bytes`, no size is too large for that. | Law `defaults_round_trip` |
| A decoder returns them too, in any pieces, and leaves whatever follows the stream unconsumed. | Law `decoding_in_pieces_undoes_encoding` |
| `encode` writes the shortest stream that its settings allow. | Law `encoding_is_shortest` |
| Data grows by at most an eighth, plus 3 bytes, or 4 with differences. | Claims of `encode` |

### Decoding
| Rule | Where |
|-|-|
| A decoder produces exactly the bytes that its stream stands for, and consumes nothing after the stream's end. With differences, it gives the data's own bytes wherever it pauses. | Claims of `Decoder.decode` |
| It asks for more input only when it has consumed all that it was given, and for more room only when the output is full and there's another byte. | Claims of `Decoder.decode` |
| However you divide the input and the output, you get the same bytes, the same ending and the same total consumed. That holds for damaged streams too, and after a `reset`. | Law `division_makes_no_difference` |
| An output of exactly the data's size is enough to finish. | Law `exact_output_is_enough` |
| Once a stream has finished or failed, the next call says so again, and consumes and produces nothing. | Law `ending_is_repeated` |
| `settings_of` returns the settings in a stream's header, or none if the header is incomplete or invalid. | Claim of `settings_of` |
| The whole-stream `decode` succeeds exactly when it's given one complete, valid stream with nothing after it, whose data fits in `max_bytes`. | Claims of `decode` |
| Each of its four failures is true of the stream, whatever the limit. `trailing_bytes` is given only if there are bytes after the stream's end, and says where they start. | Claims of `decode` |
| A whole stream is only ever refused as `too_large`. | Law `whole_stream_is_only_too_large` |

### Cut streams
These rules hold when the input ends at the cut.

| Rule | Where |
|-|-|
| A decoder asks for more input, and never finishes. | Law `cut_stream_asks_for_more_input` |
| What it has given by then is the start of the data, and never a difference. | Law `cut_stream_gives_start_of_data` |
| The whole-stream `decode` fails, whatever its limit. | Law `no_limit_lets_cut_stream_pass` |
| It fails with `truncated` if it would have accepted the complete stream. | Law `decode_calls_cut_stream_truncated` |

### Resetting
| Rule | Where |
|-|-|
| `reset_to` succeeds exactly when the new settings need no more memory than the decoder was made with. Otherwise it changes nothing, and reports both sizes. | Claims of `Decoder.reset_to` |
| After it succeeds, any stream gives the same bytes, ending and total consumed as it would with a new decoder. So no byte that's produced comes from an earlier stream. | Law `earlier_streams_make_no_difference` |
| From then on, a stream with other settings is a wrong header. | Law `other_settings_are_refused` |
| A decoder that's made with the largest of some settings takes each of them, in any order and however often. | Law `largest_serves_all` |
| Neither decoding nor `reset` changes the settings. | Claims of `Decoder.decode` and `Decoder.reset` |

### Tuning
| Rule | Where |
|-|-|
| `tune` fails only if no candidate's reported memory fits the limit. It then gives the least memory that would do, or says that the list was empty. | Claims of `tune` |
| Otherwise, of the candidates that fit, it picks the one that encodes your sample smallest, and reports that stream's exact size. A tie goes to less memory, and then to the earlier candidate. | Claims of `tune` |
| If you pass no list, it overlooks no settings that fit. | Law `tuning_tries_everything` |
| So the result is never larger than with `ordinary_settings`. | Law `differences_never_hurt` |
| `all_settings` has every setting, and `ordinary_settings` has exactly those without differences. | Law `is_listed` |

### Allocating, panicking and hanging
`Decoder.decode` and `reset_to` claim that they never allocate or free, and `reset` that it never allocates. The compiler checks that for this package's native code, and not for a JavaScript build. To have it checked in your program, put `claim never allocates` on the function that calls them.

No input makes any of the package's calls panic or loop forever. Some indexes, shifts and sums keep a test at run time, but each is proved to pass. A program that says `must not panic` and `must terminate` can make any of the calls, and test/strict_importer.sh releases one that does.

The proofs assume that memory doesn't run out, and that Stet's own libraries meet their claims. They say nothing about speed, or about how much memory the encoder takes.

A program that imports the package proves the decoder's claims again, which adds about half a minute to its first `stet prove`.

## What's only tested
- A built decoder's state and the one block that it asks for are exactly the reported memory. The proofs only show that the tuner and `reset_to` go by the formula above. test/reported_memory.sh measures both at every setting, and needs a C compiler.
- What a decoder really takes with the built-in allocator is within the bound above. test/allocator_overhead.sh measures that, and another version of Stet could change it.
- After `reset_to`, each single call gives the same counts as a new decoder's would, and leaves the same bytes in the rest of its output. The proofs cover the bytes that are produced, and the counts for a whole stream.
- `decode` refuses a stream that's over `max_bytes` without first taking the memory for it. test/reported_memory.sh measures that too.
- src/meaning.stet is the format that src/format.stet describes. The tests compare the codec with streams that were worked by hand, and with a second plain decoder, at all 96 pairs of widths and all 32 kinds of differences.

## Working on the package
src/format.stet describes the stream, and NOTES.md has the rules that a change has to keep. `stet prove --thorough` proves the claims, and `stet test --thorough --scripts` runs the tests and the scripts in test/.

| Script | What it checks |
|-|-|
| test/reported_memory.sh | A built decoder asks for exactly its reported memory, and nothing after setup. Its program is in measure/. |
| test/allocator_overhead.sh | What a decoder really takes is within the bound above. Its program is in measure/ too. |
| test/strict_importer.sh | A program with `must not panic` and `must terminate` can import the package, and be released. |
| test/large.stet | An image of 8 MB can be tuned, encoded and decoded. |
| slow/readme_examples.sh | The examples above print what's shown, and a program that imports the package can prove its claims. It takes a few minutes, so run it by hand after you change an example or a proof. |
