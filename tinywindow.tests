import ./src/samples

test "decoding undoes encoding" (data: List<u8>, settings: Settings) {
  stream = encode(data, settings)
  expect settings_of(stream) == settings
  expect decode(stream) == data
}

test "and does so for data that's larger than any window" {
  window_bits = each(4..16)
  data = samples.repetitive(window_bits, 100_000)
  expect decode(encode(data, Settings { window_bits: u8(window_bits), length_bits: 6 })) == data
}

test "a failure says what's wrong, and where" {
  stream = encode("abcabcabc")
  for size in 0..stream.size { expect decode(stream[..size]) fails :truncated }
  expect decode([0x48, 1, 0]) fails :trailing_bytes(2)
  expect decode([0xff, 1]) fails :damaged(:wrong_header, 0)
  expect decode([0x48, 0x81]) fails :damaged(:bad_padding, 1)
  expect decode([0x48, 0b0100_1, 0]) fails :damaged(:bad_distance, 2)
}

test "a limit allows exactly that many bytes" {
  data = List.filled(each(1, 16_384, 40_000), u8(0))
  expect decode(encode(data), max_bytes: data.size) == data
  expect decode(encode(data), max_bytes: data.size - 1) fails :too_large(_)
}

test "a failure reads as a sentence" {
  expect "{DecodeError.damaged(:bad_padding, 1)}"
    == "the bits after the end marker aren't zero (found at byte 1)"
}

test "the tuner tries every setting, unless it's given a list" {
  zeros = List.filled(1000, u8(0))
  expect tune(zeros, 300).settings == Settings { window_bits: 4, length_bits: 8 }
  expect tune(zeros, 300, [Settings {}])
    == Tuning { settings: Settings {}, memory: 296, encoded_size: encode(zeros).size }
}
