// Why no stream is shorter than the encoder's plan.

part of encoder

// The length of the longest repeat at this position, up to `limit`.
spec fn longest_repeat(data: [u8], at: Int, window_size: Int, limit: Int) -> Int {
  opaque

  decreases max(limit, 0)
  claim 0 <= result <= max(limit, 0) and (result == 0 or at + result <= data.size)

  if limit <= 0 { return 0 }
  if matches.can_repeat(data, at, limit, window_size) { return limit }
  longest_repeat(data, at, window_size, limit - 1)
}

proof fn longest_repeat_is_longest(data: [u8], at: Int, window_size: Int, limit: Int, length: Int) {
  require 1 <= length <= limit
  decreases limit
  claim (length <= longest_repeat(data, at, window_size, limit))
    == matches.can_repeat(data, at, length, window_size)

  if length < limit {
    longest_repeat_is_longest(data, at, window_size, limit - 1, length)
  }
}

spec fn longest_token(data: [u8], settings: Settings, at: Int) -> Int {
  longest_repeat(data, at, settings.window_size(), settings.max_length())
}

proof fn match_is_longest_token(data: [u8], settings: Settings, at: Int, found: Match) {
  require found.is_longest(data, at, settings.window_size())
  claim longest_token(data, settings, at) == min(found.length, settings.max_length())
}

// The bits that the plan spends on data[at..].
spec fn fewest_bits(data: [u8], settings: Settings, at: Int) -> Int {
  opaque

  decreases max(data.size - at, 0)
  claim 0 <= result <= literal_bits * max(data.size - at, 0)

  if at >= data.size { return 0 }
  by_literal = literal_bits + fewest_bits(data, settings, at + 1)
  length = longest_token(data, settings, at)
  if length < settings.min_length() { return by_literal }
  min(by_literal, format.match_bits(settings) + fewest_bits(data, settings, at + length))
}

// Whether starting with the longest match, or else with a literal, takes the fewest bits.
spec fn is_best_choice(data: [u8], settings: Settings, at: Int, uses_match: Bool) -> Bool {
  opaque

  length = longest_token(data, settings, at)
  if uses_match {
    length >= settings.min_length()
      and fewest_bits(data, settings, at)
        == format.match_bits(settings) + fewest_bits(data, settings, at + length)
  } else {
    fewest_bits(data, settings, at) == literal_bits + fewest_bits(data, settings, at + 1)
  }
}

// All but the first byte of a match can still be matched at the next position.
proof fn next_match_is_nearly_as_long(data: [u8], settings: Settings, at: Int) {
  claim longest_token(data, settings, at + 1) >= longest_token(data, settings, at) - 1
}

// This is why a match is never worth cutting short.
proof fn fewer_bytes_never_cost_more(data: [u8], settings: Settings, at: Int, later: Int) {
  require at <= later
  decreases max(data.size - at, 0)
  claim fewest_bits(data, settings, later) <= fewest_bits(data, settings, at)

  if at == later or at >= data.size { return }
  fewer_bytes_never_cost_more(data, settings, at + 1, later)
  (length, next) = (longest_token(data, settings, at), longest_token(data, settings, at + 1))
  if length >= settings.min_length() {
    next_match_is_nearly_as_long(data, settings, at)
    if next >= settings.min_length() {
      fewer_bytes_never_cost_more(data, settings, at + length, at + 1 + next)
    }
  }
}

proof fn no_tokens_are_cheaper(stream: [u8], settings: Settings, data: [u8], bit: Int, at: Int) {
  require meaning.spells(stream, settings, data), meaning.is_boundary(stream, settings, bit, at)
  decreases 8 * stream.size - bit
  claim bit + fewest_bits(data, settings, at) + format.end_bits(settings) <= 8 * stream.size

  meaning.step_from(stream, settings, bit, at)
  if meaning.is_last(stream, settings, 8 * stream.size, bit, at) { return }
  next = meaning.token_end(stream, settings, bit)
  if meaning.token_at(stream, settings, bit) is :repeat(length, distance) {
    longest_repeat_is_longest(data, at, settings.window_size(), settings.max_length(), length)
    fewer_bytes_never_cost_more(data, settings, at + length, at + longest_token(data, settings, at))
    no_tokens_are_cheaper(stream, settings, data, next, at + length)
  } else {
    no_tokens_are_cheaper(stream, settings, data, next, at + 1)
  }
}

pub proof fn no_stream_is_shorter(stream: [u8], settings: Settings, data: [u8]) {
  require meaning.spells(stream, settings, data)
  claim shortest_size(data, settings) <= stream.size

  no_tokens_are_cheaper(stream, settings, data, 8, 0)
}
