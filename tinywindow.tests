import ./src/samples { hex, pairs_stream, ramp, ramp_stream }

fn decode_failure(stream: [u8]) -> Text? {
  _ = decode(stream) catch e { return "{e}" }
  none
}

// Round trips

test "decoding undoes encoding" (data: List<u8>, settings: Settings) {
  stream = encode(data, settings)
  expect settings_of(stream) == settings
  expect decode(stream) == data
}

test "decoding undoes encoding for data that's larger than any window" {
  window_bits = each(4..16)
  data = samples.repetitive(window_bits, 100_000)
  expect decode(encode(data, Settings { window_bits: u8(window_bits), length_bits: 6 })) == data
}

fn check_stream(data: [u8], stride: Stride, passes: Passes, stream: [u8]) {
  expect encode(data, Settings { differences: Differences { stride, passes } }) == stream
  expect decode(stream) == data
}

test "streams with differences are the ones that were worked by hand" {
  check_stream(ramp, 2, 1, ramp_stream)
  check_stream(hex("F8 07 FB 07 FE 07 01 07 04 07 07"), 2, 1, hex("11 48 F0 1D 18 00 D0 02 02"))
  check_stream(List.filled_by(19, i => u8.wrap(i * i)), 1, 2, hex("02 48 00 04 10 F8 00 01"))
  check_stream([], 16, 2, hex("F2 48 01"))
  check_stream(hex("05 06 07"), 16, 2, hex("F2 48 0A 18 38 08"))
}

test "the largest settings have the largest sizes, and encode no data in four bytes" {
  settings = Settings {
    window_bits: 15,
    length_bits: 8,
    differences: Differences { stride: 16, passes: 2 },
  }

  expect (settings.window_size(), settings.min_length(), settings.max_length()) == (32_768, 3, 257)
  expect settings.decoder_memory() == 32_840
  expect encode([], settings) == hex("F2 8F 01 00")
  expect decode(hex("F2 8F 01 00"), max_bytes: 0) == []
  expect decode(hex("F2 8F 01"), max_bytes: 0) fails :truncated
  expect decode(hex("F2 8F 01 80"), max_bytes: 0) fails :damaged(:bad_padding, 3)
}

// Headers

test "a failure in a two-byte header says which byte" {
  expect decode(hex("11")) fails :truncated
  expect decode(hex("11 11 48 01")) fails :damaged(:wrong_header, 1)
  expect decode(hex("13 48 01")) fails :damaged(:wrong_header, 0)
}

test "a stream that starts with 0 has no settings, and is a wrong header at byte 0" {
  expect settings_of(hex("00 48 01")) is none
  expect decode_failure(hex("00 48 01"))
    == "the stream's header doesn't give the expected settings (found at byte 0)"
}

// Damage

test "a failure says what's wrong, and where" {
  stream = encode("abcabcabc")
  for size in 0..stream.size { expect decode(stream[..size]) fails :truncated }
  expect decode([0x48, 1, 0]) fails :trailing_bytes(2)
  expect decode([0xff, 1]) fails :damaged(:wrong_header, 0)
  expect decode([0x48, 0x81]) fails :damaged(:bad_padding, 1)
  expect decode([0x48, 0b0100_1, 0]) fails :damaged(:bad_distance, 2)
}

test "a match before any data fails, and says where" {
  expect decode_failure(hex("44 03 02"))
    == "a match reaches back before the start of the data (found at byte 2)"
}

test "a failure reads as a sentence" {
  expect "{DecodeError.damaged(:bad_padding, 1)}"
    == "the bits after the end marker aren't zero (found at byte 1)"
  expect "{DecodeError.truncated}" == "the stream is cut short"
  expect "{DecodeError.trailing_bytes(8)}" == "there's more data after the stream's end, at byte 8"
  expect "{DecodeError.too_large(8)}" == "the decoded data is larger than max_bytes, which is 8"
  expect "{TooLittleMemory { needed: 552, available: 296 }}"
    == "the settings need 552 bytes of memory, but the decoder was made with 296"
}

// Cut streams

test "a cut stream fails as cut short, but may not if other bytes follow the cut" {
  expect decode(ramp_stream[..7]) fails :truncated
  expect decode(concat([ramp_stream[..7], pairs_stream])) fails :trailing_bytes(9)
}

// The limit on decoded bytes

test "max_bytes allows exactly that many bytes" {
  data = List.filled(each(1, 16_384, 40_000), u8(0))
  expect decode(encode(data), max_bytes: data.size) == data
  expect decode(encode(data), max_bytes: data.size - 1) fails :too_large(_)
}

test "a whole stream that's over the limit is too large, and has nothing after its end" {
  expect decode(ramp_stream, 9) == ramp
  expect decode(ramp_stream, 8) fails :too_large(8)
  expect decode(ramp_stream, 0) fails :too_large(0)
  expect decode(concat([ramp_stream, hex("00")]), 9) fails :trailing_bytes(8)
}

// Three tables, and the settings that they tune to

const words = "red green blue ".repeat(1000)
const words_settings = Settings { window_bits: 4, length_bits: 8 }

const rising_settings = Settings {
  window_bits: 7,
  length_bits: 8,
  differences: Differences { stride: 4 },
}

fn rising_numbers() -> List<u8> {
  List.filled_by(4096 * 4, at => u32(32_768 + 24 * (at / 4)).le_bytes()[at % 4])
}

fn gamma_table() -> List<u8> {
  var curve = List<u8>()
  for i in 0..4096 {
    level = (F64(i) / 4095.0).pow(2.2) * 65_535.0
    curve.put_le16(u16(level.round().to_int_clamped(0, 65_535)))
  }

  curve
}

fn gamma_settings(window_bits: WindowBits, passes: Passes) -> Settings {
  Settings { window_bits, length_bits: 5, differences: Differences { stride: 2, passes } }
}

// Tuning

test "the tuner tries every setting, unless it's given a list" {
  zeros = List.filled(1000, u8(0))
  expect tune(zeros, 300).settings == Settings { window_bits: 4, length_bits: 8 }
  expect tune(zeros, 300, [Settings {}])
    == Tuning { settings: Settings {}, memory: 296, encoded_size: encode(zeros).size }
}

test "the tuner finds a table's differences, unless it's asked for the ordinary settings" {
  numbers = rising_numbers()
  expect tune(numbers, 300) == Tuning { settings: rising_settings, memory: 172, encoded_size: 148 }
  expect tune(numbers, 300, ordinary_settings) == Tuning {
    settings: Settings { window_bits: 4, length_bits: 2 },
    memory: 56,
    encoded_size: 8586,
  }
}

test "the tuner leaves differences out where they don't help" {
  expect tune(words, 300) == Tuning { settings: words_settings, memory: 56, encoded_size: 115 }
  expect tune(words, 55) fails :nothing_fits(56)
}

test "the gamma table tunes to two passes, for limits of 1,100 and 300 bytes" {
  expect tune(gamma_table(), 1100)
    == Tuning { settings: gamma_settings(10, passes: 2), memory: 1068, encoded_size: 901 }
  expect tune(gamma_table(), 300)
    == Tuning { settings: gamma_settings(8, passes: 2), memory: 300, encoded_size: 1106 }
}

test "the gamma table tunes to 74 bytes of memory for README.md's hard budget of 300" {
  expect tune(gamma_table(), 300 * 100 / 140)
    == Tuning { settings: gamma_settings(5, passes: 1), memory: 74, encoded_size: 1141 }
}

test "no data tunes to the smallest decoder, if that just fits" {
  settings = Settings { window_bits: 4, length_bits: 1 }
  expect tune([], 56) == Tuning { settings, memory: 56, encoded_size: 2 }
}

fn tune_failure(memory_limit: Int, candidates: [Settings]) -> Text? {
  _ = tune([], memory_limit, candidates) catch e { return "{e}" }
  none
}

test "the tuner's failures read as sentences" {
  expect tune_failure(55, all_settings)
    == "no settings fit the memory limit, since the smallest decoder takes 56 bytes"
  expect tune_failure(56, []) == "there are no settings to try"
}

// Several tables

test "one decoder unpacks three tables that are stored back to back" {
  tables = [gamma_table(), rising_numbers(), copy words.bytes]
  settings = [gamma_settings(8, passes: 2), rising_settings, words_settings]
  stored = List.filled_by(3, i => encode(tables[i], settings[i])).flatten()

  var decoder = Decoder(settings[0]), output = [u8(0); 7], offset = 0
  for i, end in [1106, 1254, 1369] {
    if i > 0 {
      decoder.reset_to(settings_of(stored[offset..]) else panic("a header is next"))
    }

    var unpacked = List<u8>()
    loop {
      progress = decoder.decode(stored[offset..], edit output)
      offset += progress.consumed
      unpacked.extend(output[..progress.produced])
      if progress.status == :finished { break }
      expect progress.status == :needs_output
    }

    expect unpacked == tables[i] and offset == end
  }
}
