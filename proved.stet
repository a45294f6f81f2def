// The laws: rules about several calls, proved of the functions that callers import. Nothing runs
// this code. README.md's "What's proved" names each law, under the same headings as here.

import ./src/encoder
import ./src/meaning { data_outcome }
import ./tinywindow { Damage, Decoder, Progress, Settings }

// Encoding

// I get back exactly the bytes that I encoded. No real list has more than Size.max_items().
pub proof fn decoding_undoes_encoding(data: [u8], settings: Settings, max_bytes: Size) {
  require data.size <= max_bytes, data.size <= Size.max_items()

  stream = tinywindow.encode(data, settings)
  claim tinywindow.settings_of(stream) == settings
  claim tinywindow.decode(stream, max_bytes) == data
}

// That's so with the default settings and limit, whatever the data's size.
pub proof fn defaults_round_trip(data: [u8]) {
  require data.size <= Size.max_items()
  claim tinywindow.decode(tinywindow.encode(data)) == data
}

// That's so in any pieces too. Whatever is stored after the stream is left unconsumed.
pub proof fn decoding_in_pieces_undoes_encoding(
  decoder: Decoder,
  data: [u8],
  stored: [u8],
  pieces: [Piece],
) {
  stream = tinywindow.encode(data, decoder.settings())
  claim if stream.is_prefix_of(stored) {
    decoded = decode_in_pieces(decoder, stored, pieces)
    decoded.bytes == data and decoded.stop == :finished and decoded.consumed == stream.size
  }

  if stream.is_prefix_of(stored) {
    meaning.more_input_only_adds(stream, stored, decoder.settings())
  }
}

// No stream that decodes to some data is shorter than the one that `encode` writes with its
// settings.
pub proof fn encoding_is_shortest(stream: [u8], max_bytes: Size) {
  claim if tinywindow.decode(stream, max_bytes) returns data {
    tinywindow.settings_of(stream) is some(settings)
      and tinywindow.encode(data, settings).size <= stream.size
  }

  settings = tinywindow.settings_of(stream) else Settings {}
  if tinywindow.decode(stream, max_bytes) returns data {
    encoder.no_stream_is_shorter(stream, settings, data)
  }
}

// Decoding

// The bytes, the ending and the input used are the same however the input and output are divided.
// That's so for any stream, even a damaged one.
pub proof fn division_makes_no_difference(
  decoder: Decoder,
  stream: [u8],
  one_way: [Piece],
  another: [Piece],
) {
  claim decode_in_pieces(decoder, stream, one_way) == decode_in_pieces(decoder, stream, another)
}

// An output of exactly the data's size is enough to finish.
pub fn exact_output_is_enough(data: [u8], settings: Settings) -> Bool {
  claim succeeds and result

  stream = tinywindow.encode(data, settings)
  var decoder = Decoder(settings), output = List.filled(data.size, u8(0))
  progress = decoder.decode(stream, edit output)
  progress.status == :finished and output == data
}

// Once a stream has finished or failed, the next call says so again, and takes and gives nothing.
pub fn ending_is_repeated(
  edit decoder: Decoder,
  input: [u8],
  next: [u8],
  edit output: [u8],
) -> Bool {
  claim result

  spec start = decoder.all_consumed()
  damage: Damage? = {
    if decoder.decode(input, edit output).status != :finished { return true }
    none
  } catch e {
    e.damage
  }

  proof meaning.later_input_is_ignored(
    start + input,
    decoder.all_consumed() + next,
    decoder.settings(),
  )
  progress = decoder.decode(next, edit output) catch e {
    return e.damage == damage and e.consumed == 0 and e.produced == 0
  }

  damage is none and progress == Progress { status: :finished, consumed: 0, produced: 0 }
}

// A stream that's whole is refused only as too large, and only by a limit that its data is over.
pub proof fn whole_stream_is_only_too_large(stream: [u8], enough: Size, max_bytes: Size) {
  claim if tinywindow.decode(stream, enough) returns data {
    if data.size <= max_bytes {
      tinywindow.decode(stream, max_bytes) == data
    } else {
      tinywindow.decode(stream, max_bytes) fails :too_large(_)
    }
  }
}

// Cut streams. The first two laws are about a Decoder, and the others about the whole-stream
// `decode`.

// If the input ends before a stream does, it gives some of its own bytes, and then asks for more.
pub proof fn cut_stream_asks_for_more_input(
  decoder: Decoder,
  stream: [u8],
  size: Size,
  pieces: [Piece],
) {
  whole = decode_in_pieces(decoder, stream, [])

  require size <= stream.size

  claim if size < whole.consumed {
    cut = decode_in_pieces(decoder, stream[..size], pieces)
    cut.stop == :truncated and cut.bytes.is_prefix_of(whole.bytes)
  }

  meaning.more_input_only_adds(stream[..size], stream, decoder.settings())
}

// However little of the stream arrives, each byte that I'm given is my data's own, and never a
// difference.
pub proof fn cut_stream_gives_start_of_data(
  decoder: Decoder,
  data: [u8],
  size: Size,
  pieces: [Piece],
) {
  stream = tinywindow.encode(data, decoder.settings())
  claim decode_in_pieces(decoder, stream.first_items(size), pieces).bytes.is_prefix_of(data)

  meaning.more_input_only_adds(stream.first_items(size), stream, decoder.settings())
}

// If the input ends before a stream does, `decode` never accepts it, whatever the limit.
pub proof fn no_limit_lets_cut_stream_pass(
  decoder: Decoder,
  stream: [u8],
  size: Size,
  max_bytes: Size,
) {
  whole = decode_in_pieces(decoder, stream, [])

  require size <= stream.size

  claim if whole.stop == :finished and size < whole.consumed {
    tinywindow.decode(stream[..size], max_bytes) fails
  }

  meaning.more_input_only_adds(stream[..size], stream, decoder.settings())
}

// If `decode` accepts a stream, it calls any shorter start of that stream truncated.
pub proof fn decode_calls_cut_stream_truncated(stream: [u8], size: Size, max_bytes: Size) {
  require size < stream.size
  claim if tinywindow.decode(stream, max_bytes) succeeds {
    tinywindow.decode(stream[..size], max_bytes) fails :truncated
  }

  settings = tinywindow.settings_of(stream) else Settings {}
  meaning.more_input_only_adds(stream[..size], stream, settings)
}

// Resetting

// Whatever a decoder had been doing, and with whichever settings, a reset to settings that fit
// makes it give what a new decoder would. That's so for any stream, even a damaged one.
pub fn earlier_streams_make_no_difference(
  take used: Decoder,
  settings: Settings,
  stream: [u8],
  one_way: [Piece],
  another: [Piece],
) -> Bool {
  claim if settings.decoder_memory() <= (old used).memory() { succeeds and result }

  used.reset_to(settings)
  decode_from_start(used, stream, one_way) == decode_from_start(Decoder(settings), stream, another)
}

// After that reset, a stream with any other settings is a wrong header, and gives no bytes.
pub fn other_settings_are_refused(
  take used: Decoder,
  settings: Settings,
  stream: [u8],
  pieces: [Piece],
) -> Bool {
  claim if succeeds and tinywindow.settings_of(stream) is some(other) and other != settings {
    result
  }

  used.reset_to(settings)
  decoded = decode_from_start(used, stream, pieces)
  decoded.stop == :damaged(:wrong_header) and decoded.bytes.is_empty()
}

// A decoder that's made with the largest of some settings takes each of them, in any order and
// however often, wherever the streams between them stop.
pub fn largest_serves_all(largest: Settings, turns: [Settings], input: [u8], edit output: [u8]) {
  claim succeeds == turns.all(settings => settings.decoder_memory() <= largest.decoder_memory())

  var decoder = Decoder(largest)
  for settings in turns {
    // Smaller settings never make it give up any memory.
    invariant decoder.memory() == largest.decoder_memory()

    decoder.reset_to(settings)
    _ = decoder.decode(input, edit output) catch _ { continue }
  }
}

// Tuning

// Unless it's given a list, the tuner overlooks no settings that fit.
pub proof fn tuning_tries_everything(sample: [u8], memory_limit: Int, other: Settings) {
  require other.decoder_memory() <= memory_limit
  claim tinywindow.tune(sample, memory_limit).encoded_size <= tinywindow.encode(sample, other).size

  is_listed(other)
}

// Allowing differences never makes the result larger, and never makes the tuner fail.
pub proof fn differences_never_hurt(sample: [u8], memory_limit: Int) {
  claim if tinywindow.tune(sample, memory_limit, tinywindow.ordinary_settings) returns without {
    tinywindow.tune(sample, memory_limit).encoded_size <= without.encoded_size
  }

  if tinywindow.tune(sample, memory_limit, tinywindow.ordinary_settings) returns without {
    is_listed(without.settings)
  }
}

// Every setting is in the one list, and exactly those without differences are in the other.
pub proof fn is_listed(settings: Settings) {
  claim tinywindow.all_settings.has(settings)
  claim tinywindow.ordinary_settings.has(settings) == (settings.differences is none)

  prove listed[place_of(settings)] == settings
}

// The list is too long for a proof to read, so the build checks its order.
type InOrder = List<Settings>
  where it.size == 3168 and every i in 0..it.size { place_of(it[i]) == i }

const listed: InOrder = tinywindow.all_settings

// There are 12 window sizes for each length, and 96 pairs of those for each kind of differences.
fn place_of(settings: Settings) -> Int {
  group = match settings.differences {
    some(asked) => 16 * (Int(asked.passes) - 1) + asked.stride
    none => 0
  }

  96 * group + 12 * (Int(settings.length_bits) - 1) + settings.window_bits - 4
}

// The caller that the laws describe, which decodes a stream in any pieces

// How much input one call is given, and what its output holds beforehand. Either may be empty.
pub data Piece { input_size: Size, output: List<u8> }

pub type Stop = finished | truncated | damaged(Damage)

// All that a caller gets from a stream.
pub data Decoded { bytes: List<u8>, stop: Stop, consumed: Size }

spec fn Decoded.is_outcome(self, whole: meaning.Outcome) -> Bool {
  whole.bytes == @bytes and whole.size == @consumed and match @stop {
    :finished => whole.ending == :finished
    :truncated => whole.ending == :truncated
    :damaged(damage) => whole.ending == :damaged(damage)
  }
}

// Decodes in these pieces, and then one byte at a time. The decoder may have been used before.
pub fn decode_in_pieces(take decoder: Decoder, stream: [u8], pieces: [Piece]) -> Decoded {
  spec whole = data_outcome(stream, (old decoder).settings())

  claim never panics
  claim terminates
  claim result.is_outcome(whole)

  decoder.reset()
  decode_from_start(decoder, stream, pieces)
}

// The same without the reset, for a decoder that's at the start of a stream.
fn decode_from_start(take decoder: Decoder, stream: [u8], pieces: [Piece]) -> Decoded {
  spec whole = data_outcome(stream, (old decoder).settings())

  proved require decoder.all_consumed() == [] and decoder.all_produced() == []
  claim never panics
  claim terminates
  claim result.is_outcome(whole)

  var bytes = List<u8>(), consumed: Size = 0, done: Size = 0
  loop {
    invariant decoder.all_consumed() == stream[..consumed] and decoder.all_produced() == bytes
    decreases pieces.size - done + stream.size - consumed + whole.bytes.size - bytes.size

    var piece = Piece { input_size: 1, output: [0] }
    if done < pieces.size {
      piece = pieces[done]
      done += 1
    }

    input = stream[consumed..].first_items(piece.input_size)
    proof meaning.more_input_only_adds(decoder.all_consumed() + input, stream, decoder.settings())
    progress = decoder.decode(input, edit piece.output) catch e {
      bytes.extend(piece.output[..e.produced])
      return Decoded { bytes, stop: :damaged(e.damage), consumed: consumed + e.consumed }
    }

    bytes.extend(piece.output[..progress.produced])
    consumed += progress.consumed
    if progress.status == :finished { return Decoded { bytes, stop: :finished, consumed } }
    if progress.status == :needs_input and consumed == stream.size {
      return Decoded { bytes, stop: :truncated, consumed }
    }
  }
}
