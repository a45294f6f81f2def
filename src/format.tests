fn limits(window_bits: WindowBits, length_bits: LengthBits) -> (Int, Int, Int) {
  settings = Settings { window_bits, length_bits }
  (settings.window_size(), settings.min_length(), settings.max_length())
}

test limits {
  4, 1  => (16, 1, 1)
  4, 3  => (16, 1, 7)
  4, 4  => (16, 2, 16)
  8, 4  => (256, 2, 16)
  8, 8  => (256, 2, 256)
  9, 8  => (512, 3, 257)
  15, 8 => (32_768, 3, 257)
}

test "a header holds the two widths" {
  expect to_header(Widths { window_bits: 8, length_bits: 4 }) == 0x48
  expect from_header(each(0x00, 0x08, 0x43, 0x98, 0xff)) is none
}

test "the settings are read from the whole of a two-byte header" {
  expect settings_of([0xf2, 0x48])
    == Settings { differences: Differences { stride: 16, passes: 2 } }
  expect settings_of([0x11]) is none
  expect settings_of([0x11, 0x11, 0x48]) is none
  expect settings_of([each(0x10, 0x13), 0x48]) is none
}

test "every pair of widths is listed once" {
  settings = Settings { window_bits: u8(each(4..16)), length_bits: u8(each(1..9)) }
  expect ordinary_settings.count(listed => listed == settings) == 1
}

test "all the settings are listed, by passes, stride, length and then window" {
  keys = all_settings.map(settings => {
    (passes, stride) = (settings.differences?.passes else 0, settings.differences?.stride else 0)
    (passes, stride, settings.length_bits, settings.window_bits)
  })

  expect keys.size == 3168 and every i in 1..keys.size { keys[i - 1] < keys[i] }
  expect all_settings[..96] == ordinary_settings
}
