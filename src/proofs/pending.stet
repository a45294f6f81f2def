// What the decoder's words of bits say about the stream, on the careful path and on the fast one.

part of decoder

// Whether `word` is exactly the stream's `count` bits from `bit` on.
spec fn is_pending(word: u32, count: Int, stream: [u8], bit: Int) -> Bool {
  opaque

  claim if result { 0 <= count < 32 }
  claim if count == 0 { result == (word == 0) }

  0 <= count < 32 and word >> count == 0 and bit_stream.word_matches(word, stream, bit, 0, count)
}

proof fn pending_matches(word: u32, count: Int, stream: [u8], bit: Int) {
  require is_pending(word, count, stream, bit)

  about is_pending(word, count, stream, bit)
  claim bit_stream.word_matches(word, stream, bit, 0, count)
}

proof fn same_bits_keep_pending(word: u32, count: Int, a: [u8], b: [u8], bit: Int) {
  require 0 <= bit, is_pending(word, count, a, bit), meaning.have_same_bits(a, b, bit + count)
  claim is_pending(word, count, b, bit)
}

proof fn byte_has_bits(stream: [u8], at: Int) {
  require 0 <= at < stream.size
  claim every i in 0..8 {
    bit_stream.bit_at(stream, 8 * at + i) == Int(has_bit(stream[at], i))
  }
}

proof fn byte_extends_pending(word: u32, count: Int, stream: [u8], at: Int) {
  require 0 <= count < 24, 0 <= at < stream.size, is_pending(word, count, stream, 8 * at - count)

  longer = word | (u32(stream[at]) <<% count)
  claim is_pending(longer, count + 8, stream, 8 * at - count)

  byte_has_bits(stream, at)
}

proof fn rest_of_byte_is_pending(stream: [u8], at: Int, count: Int) {
  require 0 <= at < stream.size, 0 <= count < 8

  word = u32(stream[at]) >> (8 - count)
  claim is_pending(word, count, stream, 8 * at + 8 - count)
}

proof fn shift_drops_pending(word: u32, count: Int, stream: [u8], bit: Int, dropped: Int) {
  require is_pending(word, count, stream, bit), 0 <= dropped <= count
  claim is_pending(word >> dropped, count - dropped, stream, bit + dropped)
  claim word >> dropped == bit_stream.number_at(stream, bit + dropped, count - dropped)

  bit_stream.field_is_number(word, stream, bit, dropped, count - dropped)
}

spec fn Token.is_same(self, token: meaning.Token) -> Bool {
  match self {
    :literal(byte) => token == :literal(byte)
    :repeat(length, distance) => token == :repeat(length, distance)
    :end => token == :end
  }
}

// What the first `count` bits of a token say about it.
proof fn word_gives_token(word: u64, count: Int, stream: [u8], widths: Widths, bit: Int) {
  require count >= 1, bit_stream.word_matches(word, stream, bit, 0, count)

  token = token_at(stream, widths, bit)
  code = length_code(word, widths)
  claim (word & 1 == 0) == (token is :literal(_))
  claim if word & 1 == 0 and count >= 9 { token == :literal(u8.wrap(word >> 1)) }

  // A match's length is known before its distance. Without that, the search in `peek_token` is too
  // long for an importer.
  claim if word & 1 != 0 and count >= format.end_bits(widths) {
    (code == 0) == (token is :end)
      and if token is :repeat(length, _) { length == widths.min_length() + code - 1 }
  }

  claim if word & 1 != 0 and count >= format.match_bits(widths) and code != 0 {
    token == :repeat(widths.min_length() + code - 1, distance_of(word, widths))
  }

  if count >= 9 { bit_stream.field_is_number(word, stream, bit, 1, 8) }
  if count >= format.end_bits(widths) {
    bit_stream.field_is_number(word, stream, bit, 1, widths.length_bits)
  }

  if count >= format.match_bits(widths) {
    bit_stream.field_is_number(word, stream, bit, 1 + widths.length_bits, widths.window_bits)
  }
}

proof fn Machine.loaded_bits_match(self, word: u64, input: [u8], bit: Int) {
  (stream, first_bit) = (@stream(input), 8 * @consumed(Cursor {}))

  require 0 <= bit, bit / 8 + 8 <= input.size, word == input.load_le64(bit / 8) >> (bit % 8)
  require 0 <= first_bit + bit

  claim bit_stream.word_matches(word, stream, first_bit + bit, 0, 57)

  bit_stream.shifted_load_matches(input, bit)

  // The input's bits are the stream's. Without this, the search is too long for an importer.
  prove every i in bit..bit + 57 {
    bit_stream.bit_at(input, i) == bit_stream.bit_at(stream, first_bit + i)
  }
}

// The fast path takes the literals that start a word all at once.
proof fn step_over_literals(word: u64, stream: [u8], widths: Widths, bit: Int, count: Int) {
  require bit_stream.word_matches(word, stream, bit, 0, 57), bit + 54 <= 8 * stream.size
  require is_boundary(stream, widths, bit, count)

  run_bits = ((word & literal_flags) | after_six_literals).trailing_zeros()
  data = outcome(stream, widths).bytes
  claim run_bits <= 54 and run_bits % 9 == 0
  claim run_bits == 54 or bit_stream.bit_at(stream, bit + run_bits) == 1
  claim is_boundary(stream, widths, bit + run_bits, count + run_bits / 9)
  claim every k in 0..run_bits / 9 {
    count + k < data.size and data[count + k] == byte_of(literal_bytes(word), k)
  }

  step_over_some_literals(word, stream, widths, bit, count, run_bits / 9)
}

proof fn step_over_some_literals(
  word: u64,
  stream: [u8],
  widths: Widths,
  bit: Int,
  count: Int,
  literals: Int,
) {
  require bit_stream.word_matches(word, stream, bit, 0, 57), bit + 54 <= 8 * stream.size
  require is_boundary(stream, widths, bit, count), 0 <= literals <= 6
  require every k in 0..literals { (word >> (9 * k)) & 1 == 0 }
  decreases literals

  data = outcome(stream, widths).bytes
  claim is_boundary(stream, widths, bit + 9 * literals, count + literals)
  claim every k in 0..literals {
    count + k < data.size and data[count + k] == byte_of(literal_bytes(word), k)
  }

  if literals > 0 {
    last = literals - 1
    step_over_some_literals(word, stream, widths, bit, count, last)
    word_gives_token(word >> (9 * last), 57 - 9 * last, stream, widths, bit + 9 * last)
    meaning.step_from(stream, widths, bit + 9 * last, count + last)
  }
}
