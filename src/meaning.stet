// What a stream means, for claims to use. This is the description in format.stet, written as a
// plain reader that has the whole stream and keeps all of its output. It calls none of the
// package's code.

part proofs/meaning

import cursor/low_bits { bit_at, number_at }
import ./format { Damage, Settings }

pub spec type Ending = finished | truncated | damaged(Damage)

// The bytes that a stream stands for, why they end there, and how many of its own bytes that takes.
pub spec data Outcome { bytes: List<u8>, ending: Ending, size: Int }

pub spec fn outcome(stream: [u8], settings: Settings) -> Outcome {
  opaque

  if stream.size == 0 { return Outcome { bytes: [], ending: :truncated, size: 0 } }
  if stream[0] != header(settings) {
    return Outcome { bytes: [], ending: :damaged(:wrong_header), size: 1 }
  }

  stop = read_tokens(stream, settings, 8 * stream.size, 8, [])
  Outcome {
    bytes: stop.bytes,
    ending: ending_at(stream, settings, stop.bit),
    size: min((token_end(stream, settings, stop.bit) + 7) / 8, stream.size),
  }
}

// Whether this is exactly one undamaged stream, and stands for `data`.
pub spec fn spells(stream: [u8], settings: Settings, data: [u8]) -> Bool {
  outcome(stream, settings) == Outcome { bytes: data, ending: :finished, size: stream.size }
}

pub spec fn header(settings: Settings) -> Int {
  Int(settings.window_bits) + 16 * Int(settings.length_bits)
}

pub spec type Token = literal(u8) | repeat(length: Int, distance: Int) | end

// The token that starts at this bit. Any bits past the stream's end count as zeros.
pub spec fn token_at(stream: [u8], settings: Settings, bit: Int) -> Token {
  opaque

  claim if result is :repeat(length, distance) { length >= 1 and distance >= 1 }

  if number_at(stream, bit, 1) == 0 { return :literal(u8(number_at(stream, bit + 1, 8))) }
  code = number_at(stream, bit + 1, settings.length_bits)
  if code == 0 { return :end }
  distance = 1 + number_at(stream, bit + 1 + settings.length_bits, settings.window_bits)
  :repeat((1 + Int(settings.length_bits) + settings.window_bits) / 9 + code, distance)
}

// The bit after that token.
pub spec fn token_end(stream: [u8], settings: Settings, bit: Int) -> Int {
  match token_at(stream, settings, bit) {
    :literal(_) => bit + 9
    :repeat(_, _) => bit + 1 + settings.length_bits + settings.window_bits
    :end => bit + 1 + settings.length_bits
  }
}

spec data Stop { bit: Int, bytes: List<u8> }

// Adds tokens to `bytes`, from `bit` on. It stops before the end marker, a match that reaches too
// far back, or a token that goes past `limit`.
spec fn read_tokens(stream: [u8], settings: Settings, limit: Int, bit: Int, bytes: [u8]) -> Stop {
  decreases max(limit - bit, 0)
  claim bit <= result.bit <= max(bit, limit) and bytes.is_prefix_of(result.bytes)

  next = token_end(stream, settings, bit)
  if next > limit { return Stop { bit, bytes } }
  match token_at(stream, settings, bit) {
    :literal(byte) => read_tokens(stream, settings, limit, next, bytes + [byte])
    :repeat(length, distance) if distance <= bytes.size =>
      read_tokens(stream, settings, limit, next, with_repeat(bytes, length, distance))
    else => Stop { bit, bytes }
  }
}

// Adds `length` bytes, each a copy of the one that's `distance` before it.
pub spec fn with_repeat(bytes: [u8], length: Int, distance: Int) -> [u8] {
  require 0 <= length, 1 <= distance <= bytes.size
  decreases length
  claim result.size == bytes.size + length and bytes.is_prefix_of(result)
  claim repeats(result, bytes.size, result.size, distance)

  if length == 0 { return bytes }
  before = with_repeat(bytes, length - 1, distance)
  before + [before[before.size - distance]]
}

// Whether each of data[start..end] is the byte that's `distance` before it.
pub spec fn repeats(data: [u8], start: Int, end: Int, distance: Int) -> Bool {
  1 <= distance <= start
    and end <= data.size
    and every i in start..end { data[i] == data[i - distance] }
}

// Why reading stopped at this bit.
pub spec fn ending_at(stream: [u8], settings: Settings, bit: Int) -> Ending {
  end = token_end(stream, settings, bit)
  if end > 8 * stream.size {
    :truncated
  } else if token_at(stream, settings, bit) is not :end {
    :damaged(:bad_distance)
  } else if number_at(stream, end, (end + 7) / 8 * 8 - end) != 0 {
    :damaged(:bad_padding)
  } else {
    :finished
  }
}

// More input never takes back a byte, and changes nothing once a stream has finished or failed.
pub proof fn more_input_only_adds(start: [u8], stream: [u8], settings: Settings) {
  require start.is_prefix_of(stream)
  claim outcome(start, settings).bytes.is_prefix_of(outcome(stream, settings).bytes)
  claim if outcome(start, settings).ending != :truncated {
    outcome(start, settings) == outcome(stream, settings)
  }

  unfold outcome(start, settings)
  if start.size > 0 and start[0] == header(settings) {
    limit = 8 * start.size
    same_bits_read_alike(start, stream, settings, limit, 8, [])
    reading_resumes(stream, settings, limit, 8 * stream.size, 8, [])
    reading_stops(start, settings, limit, 8, [])
    stop = read_tokens(start, settings, limit, 8, [])
    end = token_end(start, settings, stop.bit)
    if end <= limit {
      same_bits_give_same_token(start, stream, settings, limit, stop.bit)
    }
  }
}

// Nothing after the byte where a stream finishes or fails makes any difference.
pub proof fn later_input_is_ignored(stream: [u8], other: [u8], settings: Settings) {
  whole = outcome(stream, settings)

  require whole.ending != :truncated, stream.first_items(max(whole.size, 0)).is_prefix_of(other)

  claim outcome(other, settings) == whole

  if stream[0] != header(settings) { return }
  unfold outcome(stream, settings)
  limit = 8 * whole.size
  same_bits_read_alike(stream, other, settings, limit, 8, [])
  stop = read_tokens(stream, settings, 8 * stream.size, 8, [])
  reading_stops(stream, settings, 8 * stream.size, 8, [])
  reading_needs_no_more(stream, settings, limit, 8 * stream.size, 8, [])
  reading_resumes(other, settings, limit, 8 * other.size, 8, [])
  same_bits_give_same_token(stream, other, settings, limit, stop.bit)
}
