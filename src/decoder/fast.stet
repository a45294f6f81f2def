// The fast path, which decodes a word at a time and never pauses inside a token.

part of decoder

// The fast path reads up to six literals from one word. These are the bits that start them, and the
// bit after the last.
const literal_flags: u64 = 1 | (1 << 9) | (1 << 18) | (1 << 27) | (1 << 36) | (1 << 45)
const after_six_literals: u64 = 1 << 54

// The input and the room that a pass of the fast path needs: two words to read, and a word of
// literals and one copy to write.
const copy_size = 16
const fast_input = 16
const fast_output = 8 + copy_size

// The fast path reads the pending bits again, so they have to be from the last byte of this input
// that was consumed.
inline fn Machine.can_run_fast(self, input: [u8], output: [u8], at: Cursor) -> Bool {
  at.consumed + fast_input <= input.size
    and at.produced + fast_output <= output.size
    and at.consumed > 0
    and @pending_bits < 8
}

// Decodes a word at a time while there's plenty of input and room. It stops before any token that
// needs care, such as the end, damage or a match that nearly fills the output.
fn Machine.run_fast(edit self, input: [u8], edit output: [u8], edit at: Cursor) {
  require @can_run_fast(input, output, at)
  proved require @match_left == 0 and @is_partway(input, output, at)
  claim terminates
  claim at.is_within(input, output)
  claim @bits_left(input, at) <= (old self).bits_left(input, old at)
  claim @is_partway(input, output, at)

  widths = @widths
  (min_length, match_bits) = (widths.min_length(), format.match_bits(widths))
  spec (stream, data) = (@stream(input), @data(input))
  spec (first_bit, offset) = (8 * @consumed(Cursor {}), @history.produced.size)
  var bit: Int = 8 * at.consumed - @pending_bits, produced = at.produced
  while (bit >> 3) + fast_input <= input.size and produced + fast_output <= output.size {
    // It only moves forward, and stays inside the input.
    invariant 8 * at.consumed - @pending_bits <= bit <= 8 * input.size

    // Each pass starts at a token of the stream, with all the bytes before it written.
    invariant is_boundary(stream, widths, first_bit + bit, offset + produced)
    invariant starts_with_data(output, produced, data, offset)
    decreases 8 * input.size - bit

    word = load_bits(input, bit)
    run_bits = ((word & literal_flags) | after_six_literals).trailing_zeros()
    proof {
      @loaded_bits_match(word, input, bit)
      step_over_literals(word, stream, widths, first_bit + bit, offset + produced)
    }

    output.store_le64(produced, literal_bytes(word))
    prove every k in 0..8 { output[produced + k] == byte_of(literal_bytes(word), k) }
    produced += run_bits / literal_bits
    bit += run_bits
    prove starts_with_data(output, produced, data, offset)

    // A shorter run was stopped by a match or the end.
    if run_bits == 6 * literal_bits { continue }
    token = load_bits(input, bit)
    code = length_code(token, widths)
    distance = distance_of(token, widths)
    end = produced + min_length + code - 1
    if code == 0 or end + copy_size > output.size { break }
    proof {
      @loaded_bits_match(token, input, bit)
      word_gives_token(token, 57, stream, widths, first_bit + bit)
      meaning.step_from(stream, widths, first_bit + bit, offset + produced)
    }

    if distance <= produced {
      copy_loosely(edit output, produced, end, distance)
    } else if distance <= @window_filled() + produced {
      @copy_match(edit output[..end], produced, distance)
    } else {
      break
    }

    proof @copy_gives_data(data, offset, output[..end], produced, distance)
    produced = end
    bit += match_bits
  }

  at = Cursor { consumed: bit.ceil_div(8), produced }
  @pending_bits = u8(8 * at.consumed - bit)
  @pending = u32(input[at.consumed - 1]) >> (8 - @pending_bits)
  proof rest_of_byte_is_pending(stream, @consumed(at) - 1, @pending_bits)
}

// Returns at least 57 bits of the input.
inline fn load_bits(input: [u8], bit: Int) -> u64 { input.load_le64(bit >> 3) >> (bit & 7) }

// Takes the flags out of six literals.
inline fn literal_bytes(word: u64) -> u64 {
  var bytes: u64 = 0
  for i in 0..6 { bytes |= (word >> (i + 1)) & (u64(0xff) << (8 * i)) }
  bytes
}

// Writes a match from earlier in the output, and may spoil up to copy_size bytes after `end`.
inline fn copy_loosely(edit output: [u8], start: Size, end: Size, distance: Distance) {
  proved require distance <= start <= end and end + copy_size <= output.size
  claim output[..start] == (old output)[..start] and repeats(output, start, end, distance)

  spec wanted = meaning.with_repeat(output[..start], end - start, distance)
  var to = start, gap = Int(distance)
  while to < end {
    invariant distance <= gap <= to - start + distance
    invariant every i in 0..min(to, end) { output[i] == wanted[i] }
    invariant repeats(wanted, start + gap - distance, end, gap)

    output.copy16(to - gap, to)

    // Only `gap` of those bytes are right if the copy overlapped. But then the pattern has been
    // written twice, so the next copy can start twice as far back.
    to += min(gap, copy_size)
    if gap < copy_size { gap *= 2 }
  }
}
