// Slow and obvious versions to test against. They call none of the package's code.

import ./format { Settings }

// Tries every distance.
pub fn longest_match(data: [u8], at: Int, window_size: Int, max_length: Int) -> Int {
  var longest = 0
  for distance in 1..=min(at, window_size) {
    longest = max(longest, match_length(data, at, distance, max_length))
  }

  longest
}

// The same at every position. It only tries the earlier positions that have the same byte, which is
// quick enough for the largest window if the data has many different bytes.
pub fn longest_matches(data: [u8], window_size: Int, max_length: Int) -> List<Int> {
  var lengths = List.filled(data.size, 0), positions = List.filled(256, List<Int>())
  for at, byte in data {
    for earlier in reverse positions[byte] {
      if at - earlier > window_size { break }
      lengths[at] = max(lengths[at], match_length(data, at, at - earlier, max_length))
    }

    positions[byte].push(at)
  }

  lengths
}

fn match_length(data: [u8], at: Int, distance: Int, max_length: Int) -> Int {
  var end = at
  while end < min(data.size, at + max_length) and data[end] == data[end - distance] { end += 1 }
  end - at
}

// The size of the shortest stream, found by trying every length of match at every position.
pub fn shortest_stream(data: [u8], settings: Settings) -> Int {
  (window_bits, length_bits) = (settings.window_bits, settings.length_bits)
  asked = settings.differences else return shortest_ordinary(data, window_bits, length_bits)
  1 + shortest_ordinary(differences(data, asked.stride, asked.passes), window_bits, length_bits)
}

fn shortest_ordinary(data: [u8], window_bits: Int, length_bits: Int) -> Int {
  min_length = shortest_match(window_bits, length_bits)
  max_length = min_length + (1 << length_bits) - 2
  longest = longest_matches(data, 1 << window_bits, max_length)
  var bits = List.filled(data.size + 1, 0)
  for at in reverse 0..data.size {
    bits[at] = 9 + bits[at + 1]
    for length in min_length..=longest[at] {
      bits[at] = min(bits[at], 1 + length_bits + window_bits + bits[at + length])
    }
  }

  (8 + bits[0] + 1 + length_bits + 7) / 8
}

fn shortest_match(window_bits: Int, length_bits: Int) -> Int {
  var length = 1
  while 9 * length <= 1 + length_bits + window_bits { length += 1 }
  length
}

pub fn differences(data: [u8], stride: Int, passes: Int) -> List<u8> {
  var bytes = copy data
  for _ in 0..passes {
    for at in reverse stride..bytes.size {
      bytes[at] = u8((256 + Int(bytes[at]) - bytes[at - stride]) % 256)
    }
  }

  bytes
}

pub type Ending = finished | truncated | wrong_header | bad_distance | bad_padding

// What was decoded, why it stopped, and how many bytes of the stream had been read by then.
pub data Outcome { bytes: List<u8>, ending: Ending, consumed: Int }

data BitReader { stream: [u8], at: Int = 0 }

fn BitReader.field(edit self, bits: Int) -> Int? {
  var value = 0
  for place in 0..bits {
    byte = try @stream.get(@at / 8)
    value += Int((byte >> (@at % 8)) & 1) << place
    @at += 1
  }

  value
}

// Reads one bit at a time, and keeps all of its output in place of a window.
pub fn decode(stream: [u8], settings: Settings) -> Outcome {
  var reader = BitReader { stream }, bytes = List<u8>()
  ending = read_tokens(edit reader, edit bytes, settings) else :truncated
  if settings.differences is some(asked) {
    for _ in 0..asked.passes {
      for at in Int(asked.stride)..bytes.size {
        bytes[at] = u8((Int(bytes[at]) + bytes[at - asked.stride]) % 256)
      }
    }
  }

  Outcome { bytes, ending, consumed: reader.at.ceil_div(8) }
}

fn read_tokens(edit reader: BitReader, edit bytes: List<u8>, settings: Settings) -> Ending? {
  if settings.differences is some(asked) {
    if try reader.field(8) != 16 * (Int(asked.stride) - 1) + asked.passes { return :wrong_header }
  }

  (window_bits, length_bits) = (Int(settings.window_bits), Int(settings.length_bits))
  if (try reader.field(4), try reader.field(4)) != (window_bits, length_bits) {
    return :wrong_header
  }

  loop {
    if try reader.field(1) == 0 {
      bytes.push(u8(try reader.field(8)))
      continue
    }

    length_code = try reader.field(length_bits)
    if length_code == 0 {
      padding = try reader.field(reader.at.round_up(8) - reader.at)
      return if padding == 0 { :finished } else { :bad_padding }
    }

    distance = 1 + try reader.field(window_bits)
    if distance > bytes.size { return :bad_distance }
    for _ in 0..shortest_match(window_bits, length_bits) + length_code - 1 {
      bytes.push(bytes[bytes.size - distance])
    }
  }
}
