// What a stream means, for claims to use. This is the description in format.stet, written as a
// plain reader that has the whole stream and keeps all of its output. It calls none of the
// package's code.

part proofs/meaning, proofs/sums

import cursor/low_bits { bit_at, number_at }
import ./format { Damage, Differences, Settings, Widths }

pub spec type Ending = finished | truncated | damaged(Damage)

// The bytes that a stream stands for, why they end there, and how many of its own bytes that takes.
pub spec data Outcome { bytes: List<u8>, ending: Ending, size: Int }

// What a stream of either kind means.
pub spec fn data_outcome(stream: [u8], settings: Settings) -> Outcome {
  differences = settings.differences else return outcome(stream, widths_of(settings))
  if stream.size == 0 { return Outcome { bytes: [], ending: :truncated, size: 0 } }
  if stream[0] != differences_byte(differences) {
    return Outcome { bytes: [], ending: :damaged(:wrong_header), size: 1 }
  }

  rest = outcome(stream[1..], widths_of(settings))
  Outcome { bytes: data_of(rest.bytes, differences), ending: rest.ending, size: 1 + rest.size }
}

// What an ordinary stream means.
pub spec fn outcome(stream: [u8], widths: Widths) -> Outcome {
  opaque

  claim 0 <= result.size <= stream.size

  if stream.size == 0 { return Outcome { bytes: [], ending: :truncated, size: 0 } }
  if stream[0] != widths_byte(widths) {
    return Outcome { bytes: [], ending: :damaged(:wrong_header), size: 1 }
  }

  stop = read_tokens(stream, widths, 8 * stream.size, 8, [])
  Outcome {
    bytes: stop.bytes,
    ending: ending_at(stream, widths, stop.bit),
    size: min((token_end(stream, widths, stop.bit) + 7) / 8, stream.size),
  }
}

// Whether this is exactly one undamaged stream, and stands for `data`.
pub spec fn spells_data(stream: [u8], settings: Settings, data: [u8]) -> Bool {
  data_outcome(stream, settings) == Outcome { bytes: data, ending: :finished, size: stream.size }
}

// The same, for an ordinary stream.
pub spec fn spells(stream: [u8], widths: Widths, data: [u8]) -> Bool {
  outcome(stream, widths) == Outcome { bytes: data, ending: :finished, size: stream.size }
}

// Whether the stream starts with the whole header of these settings.
pub spec fn has_header(stream: [u8], settings: Settings) -> Bool {
  last = widths_byte(widths_of(settings))
  differences = settings.differences else return stream.size >= 1 and stream[0] == last
  stream.size >= 2 and stream[0] == differences_byte(differences) and stream[1] == last
}

// Settings whose header starts with the stream's first byte, if that can start a two-byte header.
pub spec fn nearest_settings(stream: [u8]) -> Settings {
  first = byte_or_zero(stream, 0)
  if first % 16 is not 1 | 2 { return Settings {} }
  Settings { differences: Differences { stride: first / 16 + 1, passes: first % 16 } }
}

pub spec fn differences_byte(differences: Differences) -> Int {
  16 * (Int(differences.stride) - 1) + differences.passes
}

pub spec fn widths_of(settings: Settings) -> Widths {
  Widths { window_bits: settings.window_bits, length_bits: settings.length_bits }
}

pub spec fn widths_byte(widths: Widths) -> Int {
  Int(widths.window_bits) + 16 * Int(widths.length_bits)
}

pub spec type Token = literal(u8) | repeat(length: Int, distance: Int) | end

// The token that starts at this bit. Any bits past the stream's end count as zeros.
pub spec fn token_at(stream: [u8], widths: Widths, bit: Int) -> Token {
  opaque

  claim if result is :repeat(length, distance) { length >= 1 and distance >= 1 }

  if number_at(stream, bit, 1) == 0 { return :literal(u8(number_at(stream, bit + 1, 8))) }
  code = number_at(stream, bit + 1, widths.length_bits)
  if code == 0 { return :end }
  distance = 1 + number_at(stream, bit + 1 + widths.length_bits, widths.window_bits)
  :repeat((1 + Int(widths.length_bits) + widths.window_bits) / 9 + code, distance)
}

// The bit after that token.
pub spec fn token_end(stream: [u8], widths: Widths, bit: Int) -> Int {
  match token_at(stream, widths, bit) {
    :literal(_) => bit + 9
    :repeat(_, _) => bit + 1 + widths.length_bits + widths.window_bits
    :end => bit + 1 + widths.length_bits
  }
}

spec data Stop { bit: Int, bytes: List<u8> }

// Adds tokens to `bytes`, from `bit` on. It stops before the end marker, a match that reaches too
// far back, or a token that goes past `limit`.
spec fn read_tokens(stream: [u8], widths: Widths, limit: Int, bit: Int, bytes: [u8]) -> Stop {
  decreases max(limit - bit, 0)
  claim bit <= result.bit <= max(bit, limit) and bytes.is_prefix_of(result.bytes)

  next = token_end(stream, widths, bit)
  if next > limit { return Stop { bit, bytes } }
  match token_at(stream, widths, bit) {
    :literal(byte) => read_tokens(stream, widths, limit, next, bytes + [byte])
    :repeat(length, distance) if distance <= bytes.size =>
      read_tokens(stream, widths, limit, next, with_repeat(bytes, length, distance))
    else => Stop { bit, bytes }
  }
}

// Adds `length` bytes, each a copy of the one that's `distance` before it.
pub spec fn with_repeat(bytes: [u8], length: Int, distance: Int) -> [u8] {
  require 0 <= length, 1 <= distance <= bytes.size
  decreases length
  claim result.size == bytes.size + length and bytes.is_prefix_of(result)
  claim repeats(result, bytes.size, result.size, distance)

  if length == 0 { return bytes }
  before = with_repeat(bytes, length - 1, distance)
  before + [before[before.size - distance]]
}

// Whether each of data[start..end] is the byte that's `distance` before it.
pub spec fn repeats(data: [u8], start: Int, end: Int, distance: Int) -> Bool {
  1 <= distance <= start
    and end <= data.size
    and every i in start..end { data[i] == data[i - distance] }
}

// Why reading stopped at this bit.
pub spec fn ending_at(stream: [u8], widths: Widths, bit: Int) -> Ending {
  end = token_end(stream, widths, bit)
  if end > 8 * stream.size {
    :truncated
  } else if token_at(stream, widths, bit) is not :end {
    :damaged(:bad_distance)
  } else if number_at(stream, end, (end + 7) / 8 * 8 - end) != 0 {
    :damaged(:bad_padding)
  } else {
    :finished
  }
}

// What's packed in place of the data.
pub spec fn differences_of(data: [u8], differences: Differences?) -> [u8] {
  asked = differences else return data
  once = one_pass(data, asked.stride)
  if asked.passes == 1 { once } else { one_pass(once, asked.stride) }
}

// Each byte minus the one that's `stride` before it.
pub spec fn one_pass(bytes: [u8], stride: Int) -> [u8] {
  range_list(0, bytes.size).map(i => byte_or_zero(bytes, i) -% byte_or_zero(bytes, i - stride))
}

// The data that has these differences.
pub spec fn data_of(bytes: [u8], differences: Differences?) -> [u8] {
  claim result.size == bytes.size

  asked = differences else return bytes
  once = sums(bytes, asked.stride)
  if asked.passes == 1 { once } else { sums(once, asked.stride) }
}

// Each byte plus the sum that's `stride` before it.
pub spec fn sums(bytes: [u8], stride: Int) -> [u8] {
  opaque

  decreases bytes.size
  claim result.size == bytes.size

  last = bytes.last() else return []
  before = sums(bytes[..bytes.size - 1], stride)
  before + [last +% byte_or_zero(before, before.size - stride)]
}

// More input never takes back a byte, and changes nothing once a stream has finished or failed.
pub proof fn more_input_only_adds(start: [u8], stream: [u8], settings: Settings) {
  require start.is_prefix_of(stream)
  claim data_outcome(start, settings).bytes.is_prefix_of(data_outcome(stream, settings).bytes)
  claim if data_outcome(start, settings).ending != :truncated {
    data_outcome(start, settings) == data_outcome(stream, settings)
  }

  widths = widths_of(settings)
  if settings.differences is none {
    more_ordinary_input_only_adds(start, stream, widths)
  } else if start.size > 0 {
    more_ordinary_input_only_adds(start[1..], stream[1..], widths)
    (some_bytes, all_bytes) =
      (outcome(start[1..], widths).bytes, outcome(stream[1..], widths).bytes)
    start_gives_start_of_data(some_bytes, all_bytes, settings.differences)
  }
}

// Nothing after the byte where a stream finishes or fails makes any difference.
pub proof fn later_input_is_ignored(stream: [u8], other: [u8], settings: Settings) {
  whole = data_outcome(stream, settings)

  require whole.ending != :truncated, stream.first_items(max(whole.size, 0)).is_prefix_of(other)

  claim data_outcome(other, settings) == whole

  asked = settings.differences
    else return later_ordinary_input_is_ignored(stream, other, widths_of(settings))
  if stream[0] == differences_byte(asked) {
    later_ordinary_input_is_ignored(stream[1..], other[1..], widths_of(settings))
  }
}
