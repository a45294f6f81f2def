// Lemmas for stepping through a stream, a token at a time.

part of meaning

// Whether a token starts at `bit`, and the ones before it stand for `count` bytes.
pub spec fn is_boundary(stream: [u8], widths: Widths, bit: Int, count: Int) -> Bool {
  opaque

  claim if result { 8 <= bit <= 8 * stream.size and count >= 0 }

  stop = read_tokens(stream, widths, bit, 8, [])
  8 <= bit <= 8 * stream.size
    and stream[0] == widths_byte(widths)
    and stop.bit == bit
    and stop.bytes.size == count
}

// Whether two streams have the same bits up to `limit`.
pub spec fn have_same_bits(a: [u8], b: [u8], limit: Int) -> Bool {
  every i in 0..limit { bit_at(a, i) == bit_at(b, i) }
}

pub proof fn same_bits_give_same_token(a: [u8], b: [u8], widths: Widths, limit: Int, bit: Int) {
  require have_same_bits(a, b, limit), 0 <= bit, token_end(a, widths, bit) <= limit
  claim token_at(a, widths, bit) == token_at(b, widths, bit)
}

proof fn same_bits_read_alike(a: [u8], b: [u8], widths: Widths, limit: Int, bit: Int, bytes: [u8]) {
  require have_same_bits(a, b, limit), 0 <= bit
  decreases max(limit - bit, 0)
  claim read_tokens(a, widths, limit, bit, bytes) == read_tokens(b, widths, limit, bit, bytes)

  next = token_end(a, widths, bit)
  if token_end(b, widths, bit) <= limit { same_bits_give_same_token(b, a, widths, limit, bit) }
  if next <= limit {
    token = token_at(a, widths, bit)
    if token is :literal(byte) {
      same_bits_read_alike(a, b, widths, limit, next, bytes + [byte])
    }

    if token is :repeat(length, distance) and distance <= bytes.size {
      same_bits_read_alike(a, b, widths, limit, next, with_repeat(bytes, length, distance))
    }
  }
}

// Reading up to `pause` and then on to `limit` is the same as reading straight there.
proof fn reading_resumes(
  stream: [u8],
  widths: Widths,
  pause: Int,
  limit: Int,
  bit: Int,
  bytes: [u8],
) {
  require pause <= limit
  decreases max(pause - bit, 0)

  stop = read_tokens(stream, widths, pause, bit, bytes)
  claim read_tokens(stream, widths, limit, stop.bit, stop.bytes)
    == read_tokens(stream, widths, limit, bit, bytes)

  next = token_end(stream, widths, bit)
  if next <= pause {
    token = token_at(stream, widths, bit)
    if token is :literal(byte) {
      reading_resumes(stream, widths, pause, limit, next, bytes + [byte])
    }

    if token is :repeat(length, distance) and distance <= bytes.size {
      reading_resumes(stream, widths, pause, limit, next, with_repeat(bytes, length, distance))
    }
  }
}

// If reading stops before a lower limit, that limit would have done.
proof fn reading_needs_no_more(
  stream: [u8],
  widths: Widths,
  lower: Int,
  limit: Int,
  bit: Int,
  bytes: [u8],
) {
  require read_tokens(stream, widths, limit, bit, bytes).bit <= lower <= limit
  decreases max(limit - bit, 0)
  claim read_tokens(stream, widths, lower, bit, bytes)
    == read_tokens(stream, widths, limit, bit, bytes)

  next = token_end(stream, widths, bit)
  if next <= limit {
    token = token_at(stream, widths, bit)
    if token is :literal(byte) {
      reading_needs_no_more(stream, widths, lower, limit, next, bytes + [byte])
    }

    if token is :repeat(length, distance) and distance <= bytes.size {
      reading_needs_no_more(
        stream,
        widths,
        lower,
        limit,
        next,
        with_repeat(bytes, length, distance),
      )
    }
  }
}

// Whether the token at `bit` can't be added to `count` bytes.
pub spec fn is_last(stream: [u8], widths: Widths, limit: Int, bit: Int, count: Int) -> Bool {
  token = token_at(stream, widths, bit)
  token_end(stream, widths, bit) > limit
    or token is :end
    or (token is :repeat(_, distance) and distance > count)
}

proof fn reading_stops(stream: [u8], widths: Widths, limit: Int, bit: Int, bytes: [u8]) {
  decreases max(limit - bit, 0)

  stop = read_tokens(stream, widths, limit, bit, bytes)
  claim is_last(stream, widths, limit, stop.bit, stop.bytes.size)

  next = token_end(stream, widths, bit)
  if next <= limit {
    token = token_at(stream, widths, bit)
    if token is :literal(byte) { reading_stops(stream, widths, limit, next, bytes + [byte]) }
    if token is :repeat(length, distance) and distance <= bytes.size {
      reading_stops(stream, widths, limit, next, with_repeat(bytes, length, distance))
    }
  }
}

// The whole stream's bytes start with those before any boundary.
proof fn boundary_starts_outcome(stream: [u8], widths: Widths, bit: Int, count: Int) {
  require is_boundary(stream, widths, bit, count)

  data = outcome(stream, widths).bytes
  claim count <= data.size and data[..count] == read_tokens(stream, widths, bit, 8, []).bytes

  reading_resumes(stream, widths, bit, 8 * stream.size, 8, [])
}

proof fn boundary_after_literal(stream: [u8], widths: Widths, bit: Int, count: Int) {
  require is_boundary(stream, widths, bit, count), bit + 9 <= 8 * stream.size
  require token_at(stream, widths, bit) is :literal(_)

  data = outcome(stream, widths).bytes
  claim is_boundary(stream, widths, bit + 9, count + 1)
  claim count < data.size and token_at(stream, widths, bit) == :literal(data[count])

  reading_resumes(stream, widths, bit, bit + 9, 8, [])

  boundary_starts_outcome(stream, widths, bit + 9, count + 1)
}

proof fn boundary_after_repeat(
  stream: [u8],
  widths: Widths,
  bit: Int,
  count: Int,
  length: Int,
  distance: Int,
) {
  next = token_end(stream, widths, bit)

  require is_boundary(stream, widths, bit, count), next <= 8 * stream.size
  require token_at(stream, widths, bit) == :repeat(length, distance), distance <= count

  claim is_boundary(stream, widths, next, count + length)
  claim repeats(outcome(stream, widths).bytes, count, count + length, distance)

  reading_resumes(stream, widths, bit, next, 8, [])
  boundary_starts_outcome(stream, widths, next, count + length)
}

// The token at the last boundary decides how the stream ends.
proof fn last_boundary(stream: [u8], widths: Widths, bit: Int, count: Int) {
  require is_boundary(stream, widths, bit, count)
  require is_last(stream, widths, 8 * stream.size, bit, count)

  whole = outcome(stream, widths)
  claim whole.bytes.size == count and whole.ending == ending_at(stream, widths, bit)
  claim whole.size == min((token_end(stream, widths, bit) + 7) / 8, stream.size)

  reading_resumes(stream, widths, bit, 8 * stream.size, 8, [])
}

// A boundary and the bytes before it don't depend on any later bit.
pub proof fn same_bits_keep_boundary(a: [u8], b: [u8], widths: Widths, bit: Int, count: Int) {
  require is_boundary(a, widths, bit, count), have_same_bits(a, b, bit), bit <= 8 * b.size
  claim is_boundary(b, widths, bit, count)
  claim count <= outcome(a, widths).bytes.size and count <= outcome(b, widths).bytes.size
  claim outcome(a, widths).bytes[..count] == outcome(b, widths).bytes[..count]

  low_bits.same_bits_give_same_number(a, 0, b, 0, 8)
  same_bits_read_alike(a, b, widths, bit, 8, [])
  boundary_starts_outcome(a, widths, bit, count)
}

// All that a reader can find at a boundary.
pub proof fn step_from(stream: [u8], widths: Widths, bit: Int, count: Int) {
  require is_boundary(stream, widths, bit, count)

  whole = outcome(stream, widths)
  next = token_end(stream, widths, bit)
  claim if is_last(stream, widths, 8 * stream.size, bit, count) {
    whole.bytes.size == count
      and whole.ending == ending_at(stream, widths, bit)
      and whole.size == min((next + 7) / 8, stream.size)
  } else {
    match token_at(stream, widths, bit) {
      :literal(byte) => is_boundary(stream, widths, next, count + 1)
        and count < whole.bytes.size
        and whole.bytes[count] == byte
      :repeat(length, distance) => is_boundary(stream, widths, next, count + length)
        and repeats(whole.bytes, count, count + length, distance)
      :end => false
    }
  }

  if is_last(stream, widths, 8 * stream.size, bit, count) {
    last_boundary(stream, widths, bit, count)
  } else if token_at(stream, widths, bit) is :repeat(length, distance) {
    boundary_after_repeat(stream, widths, bit, count, length, distance)
  } else {
    boundary_after_literal(stream, widths, bit, count)
  }
}

// More input never takes back a byte, and changes nothing once a stream has finished or failed.
proof fn more_ordinary_input_only_adds(start: [u8], stream: [u8], widths: Widths) {
  require start.is_prefix_of(stream)
  claim outcome(start, widths).bytes.is_prefix_of(outcome(stream, widths).bytes)
  claim if outcome(start, widths).ending != :truncated {
    outcome(start, widths) == outcome(stream, widths)
  }

  unfold outcome(start, widths)
  if start.size > 0 and start[0] == widths_byte(widths) {
    limit = 8 * start.size
    same_bits_read_alike(start, stream, widths, limit, 8, [])
    reading_resumes(stream, widths, limit, 8 * stream.size, 8, [])
    reading_stops(start, widths, limit, 8, [])
    stop = read_tokens(start, widths, limit, 8, [])
    end = token_end(start, widths, stop.bit)
    if end <= limit {
      same_bits_give_same_token(start, stream, widths, limit, stop.bit)
    }
  }
}

// Nothing after the byte where a stream finishes or fails makes any difference.
proof fn later_ordinary_input_is_ignored(stream: [u8], other: [u8], widths: Widths) {
  whole = outcome(stream, widths)

  require whole.ending != :truncated, stream.first_items(max(whole.size, 0)).is_prefix_of(other)

  claim outcome(other, widths) == whole

  if stream[0] != widths_byte(widths) { return }
  unfold outcome(stream, widths)
  limit = 8 * whole.size
  same_bits_read_alike(stream, other, widths, limit, 8, [])
  stop = read_tokens(stream, widths, 8 * stream.size, 8, [])
  reading_stops(stream, widths, 8 * stream.size, 8, [])
  reading_needs_no_more(stream, widths, limit, 8 * stream.size, 8, [])
  reading_resumes(other, widths, limit, 8 * other.size, 8, [])
  same_bits_give_same_token(stream, other, widths, limit, stop.bit)
}
