import random
import ./plain
import ./samples

fn check_matches(data: [u8], window_size: Size) {
  found = Finder(data).longest(window_size)
  expect found.size == data.size
  for at, longest in found {
    expect longest.length == plain.longest_match(data, at, window_size, 257)
    if longest.length > 0 {
      expect 1 <= longest.distance <= window_size
      expect data[at - longest.distance..].starts_with(data[at..at + longest.length])
    }
  }
}

test "each match is real, and as long as any" (seed: u16, window_bits: format.WindowBits) {
  check_matches(samples.repetitive(seed, 600), 1 << Int(window_bits))
}

test "every string of ten bits, in a window of four" {
  for bits in 0..1 << 10 {
    check_matches(List.filled_by(10, i => u8((bits >> i) & 1)), 4)
  }
}

test "a match reaches the oldest byte in the window, and no farther" {
  expect Finder("ab..............ab").longest(16)[16] == Match { length: 2, distance: 16 }
  expect Finder("ab...............ab").longest(16)[17].length == 0
}

test "the longest and farthest matches are found on both sides of a block's edge" {
  var rng = random.new(1)
  row = rng.bytes(largest_window)
  data = List.filled_by(block_size + 1000, at => row[at % row.size])
  found = Finder(data).longest(largest_window)
  expect found.size == data.size
  for at in block_size - 300..block_size + 300 {
    expect found[at] == Match { length: 257, distance: 32_768 }
  }
}
