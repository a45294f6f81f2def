// Why no stream is shorter than the encoder's plan.

part of encoder

// The length of the longest repeat at this position, up to `limit`.
spec fn longest_repeat(data: [u8], at: Int, window_size: Int, limit: Int) -> Int {
  opaque

  decreases max(limit, 0)
  claim 0 <= result <= max(limit, 0) and (result == 0 or at + result <= data.size)

  if limit <= 0 { return 0 }
  if matches.can_repeat(data, at, limit, window_size) { return limit }
  longest_repeat(data, at, window_size, limit - 1)
}

proof fn longest_repeat_is_longest(data: [u8], at: Int, window_size: Int, limit: Int, length: Int) {
  require 1 <= length <= limit
  decreases limit
  claim (length <= longest_repeat(data, at, window_size, limit))
    == matches.can_repeat(data, at, length, window_size)

  if length < limit {
    longest_repeat_is_longest(data, at, window_size, limit - 1, length)
  }
}

spec fn longest_token(data: [u8], widths: Widths, at: Int) -> Int {
  longest_repeat(data, at, widths.window_size(), widths.max_length())
}

proof fn match_is_longest_token(data: [u8], widths: Widths, at: Int, found: Match) {
  require found.is_longest(data, at, widths.window_size())
  claim longest_token(data, widths, at) == min(found.length, widths.max_length())
}

// The bits that the plan spends on data[at..].
spec fn fewest_bits(data: [u8], widths: Widths, at: Int) -> Int {
  opaque

  decreases max(data.size - at, 0)
  claim 0 <= result <= literal_bits * max(data.size - at, 0)

  if at >= data.size { return 0 }
  by_literal = literal_bits + fewest_bits(data, widths, at + 1)
  length = longest_token(data, widths, at)
  if length < widths.min_length() { return by_literal }
  min(by_literal, format.match_bits(widths) + fewest_bits(data, widths, at + length))
}

// Whether starting with the longest match, or else with a literal, takes the fewest bits.
spec fn is_best_choice(data: [u8], widths: Widths, at: Int, uses_match: Bool) -> Bool {
  opaque

  length = longest_token(data, widths, at)
  if uses_match {
    length >= widths.min_length()
      and fewest_bits(data, widths, at)
        == format.match_bits(widths) + fewest_bits(data, widths, at + length)
  } else {
    fewest_bits(data, widths, at) == literal_bits + fewest_bits(data, widths, at + 1)
  }
}

// All but the first byte of a match can still be matched at the next position.
proof fn next_match_is_nearly_as_long(data: [u8], widths: Widths, at: Int) {
  claim longest_token(data, widths, at + 1) >= longest_token(data, widths, at) - 1
}

// This is why a match is never worth cutting short.
proof fn fewer_bytes_never_cost_more(data: [u8], widths: Widths, at: Int, later: Int) {
  require at <= later
  decreases max(data.size - at, 0)
  claim fewest_bits(data, widths, later) <= fewest_bits(data, widths, at)

  if at == later or at >= data.size { return }
  fewer_bytes_never_cost_more(data, widths, at + 1, later)
  (length, next) = (longest_token(data, widths, at), longest_token(data, widths, at + 1))
  if length >= widths.min_length() {
    next_match_is_nearly_as_long(data, widths, at)
    if next >= widths.min_length() {
      fewer_bytes_never_cost_more(data, widths, at + length, at + 1 + next)
    }
  }
}

proof fn no_tokens_are_cheaper(stream: [u8], widths: Widths, data: [u8], bit: Int, at: Int) {
  require meaning.spells(stream, widths, data), meaning.is_boundary(stream, widths, bit, at)
  decreases 8 * stream.size - bit
  claim bit + fewest_bits(data, widths, at) + format.end_bits(widths) <= 8 * stream.size

  meaning.step_from(stream, widths, bit, at)
  if meaning.is_last(stream, widths, 8 * stream.size, bit, at) { return }
  next = meaning.token_end(stream, widths, bit)
  if meaning.token_at(stream, widths, bit) is :repeat(length, distance) {
    longest_repeat_is_longest(data, at, widths.window_size(), widths.max_length(), length)
    fewer_bytes_never_cost_more(data, widths, at + length, at + longest_token(data, widths, at))
    no_tokens_are_cheaper(stream, widths, data, next, at + length)
  } else {
    no_tokens_are_cheaper(stream, widths, data, next, at + 1)
  }
}

proof fn no_ordinary_stream_is_shorter(stream: [u8], widths: Widths, data: [u8]) {
  require meaning.spells(stream, widths, data)
  claim shortest_size(data, widths) <= stream.size

  no_tokens_are_cheaper(stream, widths, data, 8, 0)
}

pub proof fn no_stream_is_shorter(stream: [u8], settings: Settings, data: [u8]) {
  require meaning.spells_data(stream, settings, data)
  claim encoded_size(data, settings) <= stream.size

  widths = meaning.widths_of(settings)
  rest = if settings.differences is none { stream } else { stream[1..] }
  packed = meaning.outcome(rest, widths).bytes
  meaning.differences_are_unique(packed, settings.differences)
  no_ordinary_stream_is_shorter(rest, widths, packed)
}
