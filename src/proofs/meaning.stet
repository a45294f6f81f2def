// Lemmas for stepping through a stream, a token at a time.

part of meaning

// Whether a token starts at `bit`, and the ones before it stand for `count` bytes.
pub spec fn is_boundary(stream: [u8], settings: Settings, bit: Int, count: Int) -> Bool {
  opaque

  claim if result { 8 <= bit <= 8 * stream.size and count >= 0 }

  stop = read_tokens(stream, settings, bit, 8, [])
  8 <= bit <= 8 * stream.size
    and stream[0] == header(settings)
    and stop.bit == bit
    and stop.bytes.size == count
}

// Whether two streams have the same bits up to `limit`.
pub spec fn have_same_bits(a: [u8], b: [u8], limit: Int) -> Bool {
  every i in 0..limit { bit_at(a, i) == bit_at(b, i) }
}

pub proof fn same_bytes_have_same_bits(a: [u8], b: [u8], size: Int) {
  require 0 <= size <= a.size, size <= b.size, a[..size] == b[..size]
  claim have_same_bits(a, b, 8 * size)
}

pub proof fn same_bits_give_same_token(a: [u8], b: [u8], settings: Settings, limit: Int, bit: Int) {
  require have_same_bits(a, b, limit), 0 <= bit, token_end(a, settings, bit) <= limit
  claim token_at(a, settings, bit) == token_at(b, settings, bit)
}

proof fn same_bits_read_alike(
  a: [u8],
  b: [u8],
  settings: Settings,
  limit: Int,
  bit: Int,
  bytes: [u8],
) {
  require have_same_bits(a, b, limit), 0 <= bit
  decreases max(limit - bit, 0)
  claim read_tokens(a, settings, limit, bit, bytes) == read_tokens(b, settings, limit, bit, bytes)

  next = token_end(a, settings, bit)
  if token_end(b, settings, bit) <= limit { same_bits_give_same_token(b, a, settings, limit, bit) }
  if next <= limit {
    token = token_at(a, settings, bit)
    if token is :literal(byte) {
      same_bits_read_alike(a, b, settings, limit, next, bytes + [byte])
    }

    if token is :repeat(length, distance) and distance <= bytes.size {
      same_bits_read_alike(a, b, settings, limit, next, with_repeat(bytes, length, distance))
    }
  }
}

// Reading up to `pause` and then on to `limit` is the same as reading straight there.
proof fn reading_resumes(
  stream: [u8],
  settings: Settings,
  pause: Int,
  limit: Int,
  bit: Int,
  bytes: [u8],
) {
  require pause <= limit
  decreases max(pause - bit, 0)

  stop = read_tokens(stream, settings, pause, bit, bytes)
  claim read_tokens(stream, settings, limit, stop.bit, stop.bytes)
    == read_tokens(stream, settings, limit, bit, bytes)

  next = token_end(stream, settings, bit)
  if next <= pause {
    token = token_at(stream, settings, bit)
    if token is :literal(byte) {
      reading_resumes(stream, settings, pause, limit, next, bytes + [byte])
    }

    if token is :repeat(length, distance) and distance <= bytes.size {
      reading_resumes(stream, settings, pause, limit, next, with_repeat(bytes, length, distance))
    }
  }
}

// If reading stops before a lower limit, that limit would have done.
proof fn reading_needs_no_more(
  stream: [u8],
  settings: Settings,
  lower: Int,
  limit: Int,
  bit: Int,
  bytes: [u8],
) {
  require read_tokens(stream, settings, limit, bit, bytes).bit <= lower <= limit
  decreases max(limit - bit, 0)
  claim read_tokens(stream, settings, lower, bit, bytes)
    == read_tokens(stream, settings, limit, bit, bytes)

  next = token_end(stream, settings, bit)
  if next <= limit {
    token = token_at(stream, settings, bit)
    if token is :literal(byte) {
      reading_needs_no_more(stream, settings, lower, limit, next, bytes + [byte])
    }

    if token is :repeat(length, distance) and distance <= bytes.size {
      reading_needs_no_more(
        stream,
        settings,
        lower,
        limit,
        next,
        with_repeat(bytes, length, distance),
      )
    }
  }
}

// Whether the token at `bit` can't be added to `count` bytes.
pub spec fn is_last(stream: [u8], settings: Settings, limit: Int, bit: Int, count: Int) -> Bool {
  token = token_at(stream, settings, bit)
  token_end(stream, settings, bit) > limit
    or token is :end
    or (token is :repeat(_, distance) and distance > count)
}

proof fn reading_stops(stream: [u8], settings: Settings, limit: Int, bit: Int, bytes: [u8]) {
  decreases max(limit - bit, 0)

  stop = read_tokens(stream, settings, limit, bit, bytes)
  claim is_last(stream, settings, limit, stop.bit, stop.bytes.size)

  next = token_end(stream, settings, bit)
  if next <= limit {
    token = token_at(stream, settings, bit)
    if token is :literal(byte) { reading_stops(stream, settings, limit, next, bytes + [byte]) }
    if token is :repeat(length, distance) and distance <= bytes.size {
      reading_stops(stream, settings, limit, next, with_repeat(bytes, length, distance))
    }
  }
}

// The whole stream's bytes start with those before any boundary.
proof fn boundary_starts_outcome(stream: [u8], settings: Settings, bit: Int, count: Int) {
  require is_boundary(stream, settings, bit, count)

  data = outcome(stream, settings).bytes
  claim count <= data.size and data[..count] == read_tokens(stream, settings, bit, 8, []).bytes

  reading_resumes(stream, settings, bit, 8 * stream.size, 8, [])
}

proof fn boundary_after_literal(stream: [u8], settings: Settings, bit: Int, count: Int) {
  require is_boundary(stream, settings, bit, count), bit + 9 <= 8 * stream.size
  require token_at(stream, settings, bit) is :literal(_)

  data = outcome(stream, settings).bytes
  claim is_boundary(stream, settings, bit + 9, count + 1)
  claim count < data.size and token_at(stream, settings, bit) == :literal(data[count])

  reading_resumes(stream, settings, bit, bit + 9, 8, [])

  boundary_starts_outcome(stream, settings, bit + 9, count + 1)
}

proof fn boundary_after_repeat(
  stream: [u8],
  settings: Settings,
  bit: Int,
  count: Int,
  length: Int,
  distance: Int,
) {
  next = token_end(stream, settings, bit)

  require is_boundary(stream, settings, bit, count), next <= 8 * stream.size
  require token_at(stream, settings, bit) == :repeat(length, distance), distance <= count

  claim is_boundary(stream, settings, next, count + length)
  claim repeats(outcome(stream, settings).bytes, count, count + length, distance)

  reading_resumes(stream, settings, bit, next, 8, [])
  boundary_starts_outcome(stream, settings, next, count + length)
}

// The token at the last boundary decides how the stream ends.
proof fn last_boundary(stream: [u8], settings: Settings, bit: Int, count: Int) {
  require is_boundary(stream, settings, bit, count)
  require is_last(stream, settings, 8 * stream.size, bit, count)

  whole = outcome(stream, settings)
  claim whole.bytes.size == count and whole.ending == ending_at(stream, settings, bit)
  claim whole.size == min((token_end(stream, settings, bit) + 7) / 8, stream.size)

  reading_resumes(stream, settings, bit, 8 * stream.size, 8, [])
}

// A boundary and the bytes before it don't depend on any later bit.
pub proof fn same_bits_keep_boundary(a: [u8], b: [u8], settings: Settings, bit: Int, count: Int) {
  require is_boundary(a, settings, bit, count), have_same_bits(a, b, bit), bit <= 8 * b.size
  claim is_boundary(b, settings, bit, count)
  claim count <= outcome(a, settings).bytes.size and count <= outcome(b, settings).bytes.size
  claim outcome(a, settings).bytes[..count] == outcome(b, settings).bytes[..count]

  low_bits.same_bits_give_same_number(a, 0, b, 0, 8)
  same_bits_read_alike(a, b, settings, bit, 8, [])
  boundary_starts_outcome(a, settings, bit, count)
}

// All that a reader can find in the first byte.
pub proof fn header_decides(stream: [u8], settings: Settings) {
  claim if stream.size == 0 {
    outcome(stream, settings) == Outcome { bytes: [], ending: :truncated, size: 0 }
  } else if stream[0] != header(settings) {
    outcome(stream, settings) == Outcome { bytes: [], ending: :damaged(:wrong_header), size: 1 }
  } else {
    is_boundary(stream, settings, 8, 0)
  }
}

// All that it can find at a boundary.
pub proof fn step_from(stream: [u8], settings: Settings, bit: Int, count: Int) {
  require is_boundary(stream, settings, bit, count)

  whole = outcome(stream, settings)
  next = token_end(stream, settings, bit)
  claim if is_last(stream, settings, 8 * stream.size, bit, count) {
    whole.bytes.size == count
      and whole.ending == ending_at(stream, settings, bit)
      and whole.size == min((next + 7) / 8, stream.size)
  } else {
    match token_at(stream, settings, bit) {
      :literal(byte) => is_boundary(stream, settings, next, count + 1)
        and count < whole.bytes.size
        and whole.bytes[count] == byte
      :repeat(length, distance) => is_boundary(stream, settings, next, count + length)
        and repeats(whole.bytes, count, count + length, distance)
      :end => false
    }
  }

  if is_last(stream, settings, 8 * stream.size, bit, count) {
    last_boundary(stream, settings, bit, count)
  } else if token_at(stream, settings, bit) is :repeat(length, distance) {
    boundary_after_repeat(stream, settings, bit, count, length, distance)
  } else {
    boundary_after_literal(stream, settings, bit, count)
  }
}
