test "the widths byte holds the two widths" {
  expect to_widths_byte(Widths { window_bits: 8, length_bits: 4 }) == 0x48
  expect from_widths_byte(each(0x00, 0x08, 0x43, 0x98, 0xff)) is none
}

test "the settings are read from the whole of a two-byte header" {
  expect parse([0xf2, 0x48]) == Settings { differences: Differences { stride: 16, passes: 2 } }
  expect parse([0x11]) fails :truncated
  expect parse([0x11, 0x11, 0x48]) fails :wrong_byte(1)
  expect parse([each(0x10, 0x13), 0x48]) fails :wrong_byte(0)
}
