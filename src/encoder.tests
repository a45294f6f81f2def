import ./plain
import ./samples

test "ordinary streams are the ones that were worked by hand" {
  // Read from the right: the header, the literal 'a', a match of 5 at distance 1, and the end.
  bits: u64 = 0b0000_1_00000000_0100_1_01100001_0_0100_1000
  expect encode("aaaaaa", Settings {}) == bits.le_bytes()[..5]
  expect encode("", Settings {}) == [0x48, 0b0000_1]
}

fn check_encoding(data: [u8], settings: Settings) {
  stream = encode(data, settings)
  expect plain.decode(stream, settings)
    == plain.Outcome { bytes: data, ending: :finished, consumed: stream.size }
  expect stream.size == plain.shortest_stream(data, settings)
}

test "any bytes get the shortest stream that holds them" (data: List<u8>, settings: Settings) {
  check_encoding(data, settings)
}

test "repetitive data gets the shortest stream, at every pair of widths" {
  for seed, settings in format.ordinary_settings {
    check_encoding(samples.repetitive(seed, 700), settings)
  }
}

test "data that slides through each window gets the shortest stream" {
  settings = Settings { window_bits: u8(each(4..16)), length_bits: each(3, 8) }
  size = 2 * settings.window_size() + 1000
  check_encoding(samples.at_window_edge(size, size, settings.window_size()), settings)
}

test "runs that end near the longest match get the shortest stream" {
  for settings in format.ordinary_settings {
    for extra in 0..=4 {
      check_encoding(List.filled(settings.max_length() + extra, u8(7)), settings)
    }
  }
}

test "a literal is written where the first match would spoil a better one" {
  // The ending could be "ab" and "cdef", but "a" and "bcdef" is four bits shorter.
  finder = Finder("ab.bcdef;abcdef")
  expect not cheapest_plan(finder.longest(256), Settings {}.widths(), finder.data).uses_match[9]
}
