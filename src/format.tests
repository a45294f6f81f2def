fn limits(window_bits: WindowBits, length_bits: LengthBits) -> (Int, Int, Int) {
  settings = Settings { window_bits, length_bits }
  (settings.window_size(), settings.min_length(), settings.max_length())
}

test limits {
  4, 1  => (16, 1, 1)
  4, 3  => (16, 1, 7)
  4, 4  => (16, 2, 16)
  8, 4  => (256, 2, 16)
  8, 8  => (256, 2, 256)
  9, 8  => (512, 3, 257)
  15, 8 => (32_768, 3, 257)
}

test "every pair of widths is listed once" {
  settings = Settings { window_bits: u8(each(4..16)), length_bits: u8(each(1..9)) }
  expect ordinary_settings.count(listed => listed == settings) == 1
}

test "all the settings are listed, by passes, stride, length and then window" {
  keys = all_settings.map(settings => {
    (passes, stride) = (settings.differences?.passes else 0, settings.differences?.stride else 0)
    (passes, stride, settings.length_bits, settings.window_bits)
  })

  expect keys.size == 3168 and every i in 1..keys.size { keys[i - 1] < keys[i] }
  expect all_settings[..96] == ordinary_settings
}
