import random
import ./plain
import ./samples

fn check_matches(data: [u8], window_size: Size) {
  found = Finder(data).longest(window_size)
  expect found.size == data.size
  for at, length in plain.longest_matches(data, window_size, 257) {
    check_match(found[at], data, at, window_size, length)
  }
}

fn check_match(found: Match, data: [u8], at: Int, window_size: Size, length: Int) {
  expect found.length == length
  if length > 0 {
    expect 1 <= found.distance <= window_size
    expect data[at - found.distance..].starts_with(data[at..at + length])
  }
}

test "each match is real, and as long as any" (seed: u16, window_bits: format.WindowBits) {
  check_matches(samples.repetitive(seed, 600), 1 << Int(window_bits))
}

test "each match is real, and as long as any, as each window slides" {
  window_size = 1 << each(4..16)
  check_matches(samples.at_window_edge(1, 2 * window_size + 1000, window_size), window_size)
}

test "the longest matches are found in every string of ten bits, in a window of four" {
  for bits in 0..1 << 10 {
    check_matches(List.filled_by(10, i => u8((bits >> i) & 1)), 4)
  }
}

test "a match reaches the oldest byte in the window, and no farther" {
  expect Finder("ab..............ab").longest(16)[16] == Match { length: 2, distance: 16 }
  expect Finder("ab...............ab").longest(16)[17].length == 0
}

test "the longest and farthest matches are found on both sides of a block's edge" {
  var rng = random.new(1)
  row = rng.bytes(largest_window)
  data = List.filled_by(block_size + 1000, at => row[at % row.size])
  found = Finder(data).longest(largest_window)
  expect found.size == data.size
  for at in block_size - 300..block_size + 300 {
    expect found[at] == Match { length: 257, distance: 32_768 }
  }
}

test "the longest matches in irregular data are found on both sides of a block's edge" {
  set_time_limit(120s)
  window_size = each(16, 1024, largest_window)

  // The last block has a single position, or a few hundred.
  size = block_size + each(1, 400)
  data = if each(true, false) {
    samples.repetitive(window_size, size)
  } else {
    samples.at_window_edge(1, size, window_size)
  }

  found = Finder(data).longest(window_size)
  expect found.size == data.size
  for at in block_size - 260..data.size {
    check_match(found[at], data, at, window_size, plain.longest_match(data, at, window_size, 257))
  }
}

test "a block in the middle has matches across both of its edges" {
  set_time_limit(120s)
  data = samples.at_window_edge(2, 2 * block_size + 300, 1024)
  check_matches(data, 1024)
}
