// Data for the other tests. Generated lists are too short to fill a window, and seldom repeat.

import random
import ./format { Differences, Settings }

// Two streams that were worked by hand, with their data and settings. The first has differences.
pub const ramp = hex("10 00 13 00 16 00 19 00 1C")
pub const ramp_stream = hex("11 48 20 00 18 58 01 01")
pub const ramp_settings = Settings { differences: Differences { stride: 2 } }

pub const pairs = hex("01 02").repeat(5)
pub const pairs_stream = hex("44 02 08 BC 08")
pub const pairs_settings = Settings { window_bits: 4 }

// Reads bytes such as "11 48 01".
pub fn hex(text: Str) -> List<u8> {
  text.words().map(word => u8(word.parse_digits(16) else panic("{word} isn't hex")))
}

// Returns noise, runs and repeats. Many of the repeats are near the edge of some window.
pub fn repetitive(seed: Int, size: Size) -> List<u8> {
  var rng = random.new(seed), data = List<u8>()
  alphabet = [2, 5, 256][rng.below(3)]
  while data.size < size {
    for _ in 0..=rng.below(12) { data.push(u8(rng.below(alphabet))) }
    for _ in 0..rng.below(4) {
      reach = 1 << rng.below(16)
      distance = if rng.chance(0.5) { reach + rng.below(2) } else { 1 + rng.below(reach) }
      if distance > data.size { continue }
      for _ in 0..rng.below(if rng.chance(0.1) { 400 } else { 24 }) {
        data.push(data[data.size - distance])
      }
    }
  }

  data.truncate(size)
  data
}

// Returns noise and repeats. Most of the repeats are from just inside or just outside this window,
// so a window that slides a byte too early or too late gives other matches.
pub fn at_window_edge(seed: Int, size: Size, window_size: Size) -> List<u8> {
  var rng = random.new(seed), data = List<u8>()
  while data.size < size {
    data.extend(rng.bytes(1 + rng.below(12)))
    distance = if rng.chance(0.75) {
      window_size - 1 + rng.below(3)
    } else {
      1 + rng.below(window_size)
    }

    if distance > data.size { continue }
    for _ in 0..rng.below(if rng.chance(0.03) { 400 } else { 24 }) {
      data.push(data[data.size - distance])
    }
  }

  data.truncate(size)
  data
}
