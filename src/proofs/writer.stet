// Why the bits that the encoder writes stand for its data.

part of encoder

spec fn BitWriter.position(self) -> Int { 8 * @stream.size + @pending_bits }

// All that has been written, followed by zeros.
spec fn BitWriter.bytes(self) -> [u8] { with_word(@stream, @pending) }

spec fn BitWriter.is_tidy(self) -> Bool { @pending_bits < 32 and @pending >> @pending_bits == 0 }

spec fn with_word(stream: [u8], word: u64) -> [u8] {
  opaque

  claim result.size == stream.size + 8

  stream + range_list(0, 8).map(k => byte_of(word, k % 8))
}

proof fn word_follows_stream(stream: [u8], word: u64) {
  claim every i in 0..8 * stream.size + 64 {
    bit_at(with_word(stream, word), i) == low_bits.written_bit(stream, stream.size, word, i)
  }

  low_bits.same_bytes_match(word, with_word(stream, word), stream.size)
}

proof fn token_joins_pending(stream: [u8], word: u64, count: Int, token: u64, bits: Int) {
  require 0 <= count < 32, word >> count == 0, 0 <= bits <= 32, token >> bits == 0

  longer = word | (token <<% count)
  claim longer >> (count + bits) == 0 and (token << count) < 1 << 63
  claim have_same_bits(with_word(stream, word), with_word(stream, longer), 8 * stream.size + count)
  claim low_bits.word_matches(token, with_word(stream, longer), 8 * stream.size + count, 0, bits)

  word_follows_stream(stream, word)
  word_follows_stream(stream, longer)
}

// Moving the word's lowest bytes to the stream changes no bit.
proof fn flush_keeps_bits(stream: [u8], word: u64, longer: [u8], moved: Int) {
  require 0 <= moved <= 4, longer.size == stream.size + moved, stream.is_prefix_of(longer)
  require every k in 0..moved { longer[stream.size + k] == byte_of(word, k) }

  (before, after) = (with_word(stream, word), with_word(longer, word >> (8 * moved)))
  claim have_same_bits(before, after, 8 * stream.size + 64)
  claim have_same_bits(before, longer, 8 * longer.size)

  prove every k in moved..8 { byte_of(word >> (8 * moved), k - moved) == byte_of(word, k) }
}

// Whether the stream's widths byte and tokens, up to `bit`, stand for data[..count].
spec fn spells_start(stream: [u8], widths: Widths, bit: Int, data: [u8], count: Int) -> Bool {
  meaning.is_boundary(stream, widths, bit, count)
    and count <= data.size
    and data[..count].is_prefix_of(meaning.outcome(stream, widths).bytes)
}

proof fn literal_spells_byte(
  before: [u8],
  after: [u8],
  widths: Widths,
  bit: Int,
  data: [u8],
  at: Int,
) {
  require spells_start(before, widths, bit, data, at), have_same_bits(before, after, bit)
  require at < data.size, bit + literal_bits <= 8 * after.size

  token = u64(data[at]) << 1

  require low_bits.word_matches(u64(token), after, bit, 0, literal_bits)

  claim spells_start(after, widths, bit + literal_bits, data, at + 1)

  meaning.same_bits_keep_boundary(before, after, widths, bit, at)
  unfold meaning.token_at(after, widths, bit)
  meaning.step_from(after, widths, bit, at)
}

// Whether the word has the three fields of this match.
spec fn is_match_token(token: u64, length: Int, distance: Int, widths: Widths) -> Bool {
  token & 1 == 1
    and (token >> 1) & low_bits.low_mask(widths.length_bits) == length - widths.min_length() + 1
    and (token >> (1 + widths.length_bits)) & low_bits.low_mask(widths.window_bits) == distance - 1
    and token >> format.match_bits(widths) == 0
}

proof fn match_spells_repeat(
  before: [u8],
  after: [u8],
  widths: Widths,
  bit: Int,
  data: [u8],
  at: Int,
  token: u64,
  length: Int,
  distance: Int,
) {
  width = format.match_bits(widths)

  require spells_start(before, widths, bit, data, at), have_same_bits(before, after, bit)
  require length >= widths.min_length(), repeats(data, at, at + length, distance)
  require is_match_token(token, length, distance, widths)
  require bit + width <= 8 * after.size, low_bits.word_matches(token, after, bit, 0, width)

  claim spells_start(after, widths, bit + width, data, at + length)

  meaning.same_bits_keep_boundary(before, after, widths, bit, at)
  low_bits.field_is_number(token, after, bit, 0, 1)
  low_bits.field_is_number(token, after, bit, 1, widths.length_bits)
  low_bits.field_is_number(token, after, bit, 1 + widths.length_bits, widths.window_bits)
  meaning.step_from(after, widths, bit, at)
  same_repeat_gives_same_bytes(
    data,
    meaning.outcome(after, widths).bytes,
    at,
    at + length,
    distance,
  )
}

proof fn same_repeat_gives_same_bytes(a: [u8], b: [u8], start: Int, end: Int, distance: Int) {
  require start <= end, repeats(a, start, end, distance), repeats(b, start, end, distance)
  require a[..start] == b[..start]
  claim a[..end] == b[..end]

  prove every i in 0..end { a[i] == b[i] }
}

// The end marker is a 1, and then zeros to the end of a byte.
proof fn end_spells_all(before: [u8], stream: [u8], widths: Widths, bit: Int, data: [u8]) {
  end = bit + format.end_bits(widths)

  require spells_start(before, widths, bit, data, data.size), have_same_bits(before, stream, bit)
  require stream.size == (end + 7) / 8,
    low_bits.word_matches(1, stream, bit, 0, format.end_bits(widths))
  require every i in end..8 * stream.size { bit_at(stream, i) == 0 }

  claim meaning.spells(stream, widths, data)

  meaning.same_bits_keep_boundary(before, stream, widths, bit, data.size)
  low_bits.field_is_number(1, stream, bit, 1, widths.length_bits)
  low_bits.field_is_number(0, stream, end, 0, 8 * stream.size - end)
  meaning.step_from(stream, widths, bit, data.size)
}
