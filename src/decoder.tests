import random
import ./encoder
import ./plain { Outcome }
import ./samples { hex, pairs, pairs_settings, pairs_stream, ramp, ramp_settings, ramp_stream }

// The most input and output that a call is given.
const piece_sizes = [1, 7, 50, 300, 5000]

// Decodes in pieces of random sizes, some of them empty. No call sees an earlier one's output.
fn decode_in_pieces(
  edit decoder: Decoder,
  stream: [u8],
  most_input: Int,
  most_output: Int,
) -> Outcome {
  var rng = random.new(stream.size), bytes = List<u8>(), consumed = 0
  loop {
    input = stream[consumed..].first_items(rng.below(most_input + 1))
    var output = List.filled(rng.below(most_output + 1), u8(0xaa))
    progress = decoder.decode(input, edit output) catch e {
      bytes.extend(output[..e.produced])
      expect decoder.decode(stream, edit output) fails Damaged { consumed: 0, produced: 0, .. }
      ending =
        plain.Ending.from_name(e.damage.name) else panic("the model has every kind of damage")
      return Outcome { bytes, ending, consumed: consumed + e.consumed }
    }

    bytes.extend(output[..progress.produced])
    consumed += progress.consumed
    match progress.status {
      :needs_input => {
        expect progress.consumed == input.size
        if consumed == stream.size { return Outcome { bytes, ending: :truncated, consumed } }
      }
      :needs_output => { expect progress.produced == output.size }
      :finished => return Outcome { bytes, ending: :finished, consumed }
    }
  }
}

fn check_decodes(edit decoder: Decoder, stream: [u8], data: [u8], piece_size: Int) {
  expect decode_in_pieces(edit decoder, stream, piece_size, piece_size)
    == Outcome { bytes: data, ending: :finished, consumed: stream.size }
}

// Pieces and pauses

fn check_against_model(stream: [u8], settings: Settings) {
  expected = plain.decode(stream, settings)
  for most_input in piece_sizes {
    for most_output in piece_sizes {
      var decoder = Decoder(settings)
      expect decode_in_pieces(edit decoder, stream, most_input, most_output) == expected
    }
  }
}

test "pieces make no difference, at any pair of widths" {
  for seed, settings in format.ordinary_settings {
    stream = encoder.encode(samples.repetitive(seed, 1500), settings)
    check_against_model(concat([stream, "and what comes after it"]), settings)
  }
}

test "pieces make no difference, with any kind of differences" {
  for seed in 0..32 {
    asked = Differences { stride: u8(seed % 16 + 1), passes: u8(seed / 16 + 1) }
    settings = Settings { ..format.ordinary_settings[seed * 7 % 96], differences: asked }

    // This is the ordinary stream of repetitive differences, so it has many matches.
    rest =
      encoder.encode(samples.repetitive(seed, 1500), Settings { ..settings, differences: none })
    check_against_model(concat([[header.to_differences_byte(asked)], rest, "and more"]), settings)
  }
}

test "pieces make no difference when the largest window wraps around" {
  settings = Settings { window_bits: 15, length_bits: 8 }
  check_against_model(encoder.encode(samples.repetitive(1, 80_000), settings), settings)
}

test "pieces make no difference in a stream with a flipped bit" (seed: u16, settings: Settings) {
  var stream = encoder.encode(samples.repetitive(seed, 600), settings), rng = random.new(seed)
  stream[rng.below(stream.size)] ^= u8(1) << rng.below(8)
  check_against_model(stream, settings)
}

test "pieces make no difference in a stream that turns into noise" (
  seed: u16,
  settings: Settings,
  noise: List<u8>,
) {
  stream = encoder.encode(samples.repetitive(seed, 300), settings)
  check_against_model(concat([stream[..seed % stream.size], noise]), settings)
}

test "a decoder can pause at every pair of an input and an output byte" {
  asked: Differences? = each(none, Differences { stride: 3, passes: 2 })
  settings = Settings { window_bits: 5, length_bits: 5, differences: asked }
  data = samples.repetitive(3, 200)
  stream = encoder.encode(data, settings)
  for input_size in 0..=stream.size {
    for output_size in 0..=data.size {
      var decoder = Decoder(settings), output = List.filled(data.size, u8(0xaa))
      first = decoder.decode(stream[..input_size], edit output[..output_size])
      second = decoder.decode(stream[first.consumed..], edit output[first.produced..])
      expect second.status == :finished and output == data
    }
  }
}

test "a table comes back a byte at a time, and into an output of exactly its size" {
  var decoder = Decoder(ramp_settings), output = [u8(0); 9]
  expect decode_in_pieces(edit decoder, ramp_stream, 1, 1)
    == Outcome { bytes: ramp, ending: :finished, consumed: 8 }

  decoder.reset()
  expect decoder.decode(ramp_stream, edit output)
    == Progress { status: :finished, consumed: 8, produced: 9 }
  expect output == ramp
}

test "a decoder with no room reads as far as its first literal, and goes on from there" {
  var decoder = Decoder(ramp_settings), output = [u8(0); 9]
  expect decoder.decode([], edit output[..0])
    == Progress { status: :needs_input, consumed: 0, produced: 0 }
  expect decoder.decode(ramp_stream, edit output[..0])
    == Progress { status: :needs_output, consumed: 4, produced: 0 }
  expect decoder.decode(ramp_stream[4..], edit output)
    == Progress { status: :finished, consumed: 4, produced: 9 }
  expect output == ramp
}

fn check_ramp_ends(edit decoder: Decoder) {
  var output = [u8(0); 9]
  expect decoder.decode(ramp_stream[7..], edit output)
    == Progress { status: :finished, consumed: 1, produced: 4 }
  expect output[..4] == hex("00 19 00 1C")
}

test "a copy of a paused decoder goes on from there, whatever the original does next" {
  var original = Decoder(ramp_settings), output = [u8(0); 5]
  expect original.decode(ramp_stream, edit output)
    == Progress { status: :needs_output, consumed: 7, produced: 5 }
  expect output == hex("10 00 13 00 16")

  var twin = copy original
  check_ramp_ends(edit original)
  original.reset_to(pairs_settings)
  check_decodes(edit original, pairs_stream, pairs, 50)
  check_ramp_ends(edit twin)
}

test "a finished decoder consumes nothing more" {
  stream = encoder.encode("abc", Settings {})
  var decoder = Decoder(), output = [u8(0); 64]
  expect decoder.decode(stream, edit output).status == :finished
  expect decoder.decode([u8(0); 64], edit output)
    == Progress { status: :finished, consumed: 0, produced: 0 }
}

// Headers

fn check_wrong_header(settings: Settings, stream: [u8], consumed: Size) {
  for piece_size in [1, 50] {
    var decoder = Decoder(settings), output = [u8(0); 64]
    expect decode_in_pieces(edit decoder, stream, piece_size, 50)
      == Outcome { bytes: [], ending: :wrong_header, consumed }

    // Even a good stream is refused until a reset.
    good = encoder.encode(ramp, settings)
    expect decoder.decode(good, edit output) fails Damaged {
      damage: :wrong_header,
      consumed: 0,
      ..,
    }

    decoder.reset()
    expect decode_in_pieces(edit decoder, good, piece_size, 50).bytes == ramp
  }
}

test "a header is refused at the first byte that differs" {
  check_wrong_header(ramp_settings, hex("48 01"), 1)
  check_wrong_header(ramp_settings, hex("12 48 01"), 1)
  check_wrong_header(ramp_settings, hex("11 47 01"), 2)
  check_wrong_header(Settings {}, ramp_stream, 1)
}

test "a header that starts with 0 is wrong, with or without differences" {
  var decoder = Decoder(each(Settings {}, ramp_settings)), output = [u8(0); 9]
  expect decoder.decode(hex("00 48 01"), edit output) fails Damaged {
    damage: :wrong_header,
    consumed: 1,
    produced: 0,
  }
}

// Damage

fn decode_once(stream: [u8]) -> Progress {
  var decoder = Decoder(), output = [u8(0); 64]
  decoder.decode(stream, edit output)
}

test "each kind of damage is named, with the progress before it" {
  expect decode_once(encoder.encode("a", Settings { length_bits: 5 })) fails Damaged {
    damage: :wrong_header,
    consumed: 1,
    produced: 0,
  }

  expect decode_once([0x48, 0b100_0000_1]) fails Damaged {
    damage: :bad_padding,
    consumed: 2,
    produced: 0,
  }

  // One literal, and then a match at distance 2.
  bits: u64 = 0b00000001_0100_1_01100001_0_0100_1000
  expect decode_once(bits.le_bytes()) fails Damaged {
    damage: :bad_distance,
    consumed: 4,
    produced: 1,
  }
}

test "the bytes before damage are the table's own" {
  var decoder = Decoder(ramp_settings), output = [u8(0); 64]
  expect decoder.decode(hex("11 48 20 00 18 58 01 81"), edit output) fails Damaged {
    damage: :bad_padding,
    consumed: 8,
    produced: 9,
  }

  expect output[..9] == ramp
}

// Cut streams

test "a stream that's cut short anywhere never finishes" (seed: u16, settings: Settings) {
  data = samples.repetitive(seed, 200)
  stream = encoder.encode(data, settings)
  for size in 0..stream.size {
    var decoder = Decoder(settings), output = [u8(0); 200]
    progress = decoder.decode(stream[..size], edit output)
    expect progress.status == :needs_input and data.starts_with(output[..progress.produced])
  }
}

test "a table that's cut short gives its own bytes, and a reset forgets them" {
  var decoder = Decoder(ramp_settings), output = [u8(0); 11]
  expect decoder.decode(ramp_stream[..6], edit output)
    == Progress { status: :needs_input, consumed: 6, produced: 3 }
  expect output[..3] == hex("10 00 13")

  decoder.reset()
  expect decoder.decode(hex("11 48 F0 1D 18 00 D0 02 02"), edit output).status == :finished
  expect output == hex("F8 07 FB 07 FE 07 01 07 04 07 07")
}

test "a cut stream asks for more input, and can finish if other bytes follow the cut" {
  var decoder = Decoder(ramp_settings)
  cut = ramp_stream[..7]
  expect decode_in_pieces(edit decoder, cut, 1, 50)
    == Outcome { bytes: ramp, ending: :truncated, consumed: 7 }

  // There's no checksum, so the next stream's bytes pass as a literal and an end marker.
  decoder.reset()
  expect decode_in_pieces(edit decoder, concat([cut, pairs_stream]), each(1, 50), 50)
    == Outcome { bytes: ramp + hex("22"), ending: :finished, consumed: 9 }
}

// Resets

test "a reset at any point leaves no window or sums behind" (seed: u16, other: Settings, room: u8) {
  settings = each(Settings {}, other)
  stream = encoder.encode(samples.repetitive(seed, 200), settings)
  expected = plain.decode(stream, settings)
  var decoder = Decoder(settings), output = [u8(0); 256]
  _ = decoder.decode(stream.first_items(each(stream.size, seed % 256)), edit output[..room])
  decoder.reset()

  var twin = copy decoder
  expect decode_in_pieces(edit twin, stream, 7, 7) == expected

  // This stream starts with a match, which must not reach the old window.
  header_size = if settings.differences is none { 1 } else { 2 }
  expect decoder.decode(stream[..header_size] + hex("03 00 00"), edit output) fails Damaged {
    damage: :bad_distance,
    produced: 0,
    ..,
  }

  decoder.reset()
  expect decode_in_pieces(edit decoder, stream, 7, 7) == expected
}

test "one decoder takes other settings, and goes back to its own" {
  piece_size = each(1, 5000)
  var decoder = Decoder(ramp_settings)
  check_decodes(edit decoder, ramp_stream, ramp, piece_size)
  decoder.reset_to(pairs_settings)
  check_decodes(edit decoder, pairs_stream, pairs, piece_size)
  decoder.reset_to(ramp_settings)
  check_decodes(edit decoder, ramp_stream, ramp, piece_size)
}

test "new settings drop the rest of a repeat, half a header or a failure" {
  var decoder = Decoder(ramp_settings), output = [u8(0); 5]
  match each(0..3) {
    0 => {
      expect decoder.decode(ramp_stream, edit output).status == :needs_output
      expect output == hex("10 00 13 00 16")
    }
    1 => {
      expect decoder.decode(hex("11"), edit output).status == :needs_input
    }
    else => {
      expect decoder.decode(hex("48 01"), edit output) fails Damaged { .. }
    }
  }

  decoder.reset_to(pairs_settings)
  check_decodes(edit decoder, pairs_stream, pairs, each(1, 5000))
}

test "new settings make the old ones a wrong header, and a plain reset keeps the new" {
  refused = Outcome { bytes: [], ending: :wrong_header, consumed: 1 }
  var decoder = Decoder(ramp_settings)
  decoder.reset_to(pairs_settings)
  expect decode_in_pieces(edit decoder, ramp_stream, 50, 50) == refused
  decoder.reset()
  check_decodes(edit decoder, pairs_stream, pairs, 50)
  decoder.reset()
  expect decode_in_pieces(edit decoder, ramp_stream, 50, 50) == refused
}

test "a repeat can't reach what was decoded with the old settings" {
  var decoder = Decoder(ramp_settings)
  check_decodes(edit decoder, ramp_stream, ramp, 50)
  decoder.reset_to(pairs_settings)
  expect decode_in_pieces(edit decoder, hex("44 03 02"), 50, 50)
    == Outcome { bytes: [], ending: :bad_distance, consumed: 3 }
}

test "the old window isn't taken for the new sums" {
  erased = List.filled(1000, u8(0xff))
  var decoder = Decoder()
  check_decodes(edit decoder, encoder.encode(erased, Settings {}), erased, 50)
  decoder.reset_to(Settings { window_bits: 4, differences: Differences { stride: 16, passes: 2 } })
  check_decodes(edit decoder, hex("F2 44 0A 18 38 08"), hex("05 06 07"), 50)
}

// A stream that's decoded for some calls, and then dropped. It may have a flipped bit.
data Turn { settings: Settings, seed: u16, is_damaged: Bool, calls: u8 }

// All that one call gives. That includes its whole output, since even scratch space mustn't differ.
data Call { ending: CallEnding, consumed: Size, produced: Size, output: List<u8> }

type CallEnding = returned(Status) | failed(Damage)

fn one_call(edit decoder: Decoder, input: [u8], room: Size) -> Call {
  var output = List.filled(room, u8(0xaa))
  Progress { status, consumed, produced } = decoder.decode(input, edit output) catch e {
    return Call { ending: :failed(e.damage), consumed: e.consumed, produced: e.produced, output }
  }

  Call { ending: :returned(status), consumed, produced, output }
}

test "after any earlier streams, each call goes as a new decoder's does" (turns: List<Turn>) {
  var used =
    Decoder(Settings { window_bits: 15, differences: Differences { stride: 16, passes: 2 } })
  for turn in turns {
    var stream = encoder.encode(samples.repetitive(turn.seed, 400), turn.settings)
    var fresh = Decoder(turn.settings), rng = random.new(turn.seed), consumed = 0
    if turn.is_damaged { stream[rng.below(stream.size)] ^= u8(1) << rng.below(8) }
    used.reset_to(turn.settings)
    for _ in 0..turn.calls {
      most = piece_sizes[rng.below(4)]
      (input, room) = (stream[consumed..].first_items(rng.below(most + 1)), rng.below(most + 1))
      expected = one_call(edit fresh, input, room)
      expect one_call(edit used, input, room) == expected
      consumed += expected.consumed
    }
  }
}

// Resets that need too much memory

test "settings fit by their whole memory, and not a byte more" {
  // These take 88 bytes, of which the window is only 16.
  var decoder =
    Decoder(Settings { window_bits: 4, differences: Differences { stride: 16, passes: 2 } })
  exact = Settings { window_bits: 5, differences: Differences { stride: 16 } }
  decoder.reset_to(pairs_settings)
  decoder.reset_to(exact)
  data = samples.repetitive(1, 500)
  check_decodes(edit decoder, encoder.encode(data, exact), data, 7)

  decoder = Decoder(Settings {})
  expect decoder.reset_to(Settings {
    differences: Differences { stride: 1 },
  }) fails TooLittleMemory { needed: 297, available: 296 }
}

test "a reset that's refused leaves the stream where it was" {
  var decoder = Decoder(ramp_settings), output = [u8(0); 9]
  first = decoder.decode(ramp_stream, edit output[..5])
  expect decoder.reset_to(Settings { window_bits: 9 }) fails TooLittleMemory {
    needed: 552,
    available: 298,
  }

  expect decoder.decode(ramp_stream[first.consumed..], edit output[5..]).status == :finished
  expect output == ramp
}

test "a reset that's refused leaves a failed stream failed" {
  var decoder = Decoder(ramp_settings), output = [u8(0); 9]
  expect decoder.decode(hex("00 48 01"), edit output) fails Damaged { damage: :wrong_header, .. }
  expect decoder.reset_to(Settings { window_bits: 9 }) fails TooLittleMemory {
    needed: 552,
    available: 298,
  }

  expect decoder.decode(ramp_stream, edit output) fails Damaged {
    damage: :wrong_header,
    consumed: 0,
    produced: 0,
  }
}
