// The careful path, which decodes one token at a time and can pause anywhere. It hands over to the
// fast path whenever there's enough input and room.

part of decoder

type Token = literal(u8) | repeat(length: u16, distance: Distance) | end

// A token's bits are dropped only once it has been carried out. So after a pause, the end or any
// damage, the next call finds the same token.
fn Machine.run_tokens(edit self, input: [u8], edit output: [u8], edit at: Cursor) -> Status
    fails Damage {
  require at.is_within(input, output)
  proved require @is_partway(input, output, at)
  claim terminates
  claim at.is_within(input, output)
  claim @is_partway(input, output, at)
  claim if succeeds and result == :needs_input { at.consumed == input.size }
  claim if succeeds and result == :needs_output { at.produced == output.size }
  claim if fails damage { @ends_at(input, at, :damaged(damage)) }
  claim if succeeds {
    match result {
      :needs_input => @ends_at(input, at, :truncated)
      :needs_output => @produced(at) < @data(input).size
      :finished => @ends_at(input, at, :finished)
    }
  }

  loop {
    // The cursor never passes the end of either buffer.
    invariant at.is_within(input, output)
    invariant @is_partway(input, output, at)
    decreases @bits_left(input, at)

    if @match_left > 0 {
      count = min(Int(@match_left), output.size - at.produced)
      @copy_match(edit output[..at.produced + count], at.produced, @match_distance)
      proof @copy_gives_data(
        @data(input),
        @history.produced.size,
        output[..at.produced + count],
        at.produced,
        @match_distance,
      )

      at.produced += count
      @match_left -= u16(count)
      if @match_left > 0 { return :needs_output }
    }

    if @can_run_fast(input, output, at) { @run_fast(input, edit output, edit at) }

    spec (bit, count) = (@bit(@consumed(at)), @produced(at))
    proof meaning.step_from(@stream(input), @widths, bit, count)
    token = @peek_token(input, edit at) else return :needs_input
    proof {
      width = token_end(@stream(input), @widths, bit) - bit
      shift_drops_pending(@pending, @pending_bits, @stream(input), bit, width)
    }

    match token {
      :literal(byte) => {
        if at.produced == output.size { return :needs_output }
        output[at.produced] = byte
        at.produced += 1
        @drop_bits(literal_bits)
      }
      :repeat(length, distance) => {
        prove (distance > @window_filled() + at.produced) == (distance > count)
        if distance > @window_filled() + at.produced { fail :bad_distance }
        (@match_left, @match_distance) = (length, distance)
        @drop_bits(format.match_bits(@widths))
      }
      :end => {
        if @pending >> format.end_bits(@widths) != 0 { fail :bad_padding }
        return :finished
      }
    }
  }
}

// This isn't a spec function, because an importer's `must terminate` can't see into one.
fn Machine.bits_left(self, input: [u8], at: Cursor) -> Int {
  @pending_bits + 8 * (input.size - at.consumed)
}

// Consumes only the bytes that the next token needs. Returns none if the input ends first.
inline fn Machine.peek_token(edit self, input: [u8], edit at: Cursor) -> Token? {
  spec bit = (old self).bit((old self).consumed(old at))
  spec end = token_end((old self).stream(input), old @widths, bit)

  proved require at.consumed <= input.size
  proved require @has_pending(@stream(input), @consumed(at))
  proved require 8 * @consumed(at) < end + 8
  claim at.consumed <= input.size and at.produced == old at.produced
  claim @has_pending(@stream(input), @consumed(at))
  claim @bit(@consumed(at)) == bit and 8 * @consumed(at) < end + 8
  claim if result is some(token) {
    token.is_same(token_at(@stream(input), @widths, bit)) and end <= bit + @pending_bits
  } else {
    at.consumed == input.size and end > bit + @pending_bits
  }

  if not @refill(1, input, edit at) { return none }
  proof word_gives_token(@pending, @pending_bits, @stream(input), @widths, bit)
  if @pending & 1 == 0 {
    if not @refill(literal_bits, input, edit at) { return none }
    proof word_gives_token(@pending, @pending_bits, @stream(input), @widths, bit)
    return :literal(u8.wrap(@pending >> 1))
  }

  if not @refill(format.end_bits(@widths), input, edit at) { return none }
  proof word_gives_token(@pending, @pending_bits, @stream(input), @widths, bit)
  code = length_code(@pending, @widths)
  if code == 0 { return :end }
  if not @refill(format.match_bits(@widths), input, edit at) { return none }
  proof word_gives_token(@pending, @pending_bits, @stream(input), @widths, bit)
  :repeat(u16(@widths.min_length() + code - 1), distance_of(@pending, @widths))
}

// Consumes bytes until `bits` bits are pending. Returns false if the input ends first.
inline fn Machine.refill(edit self, bits: Size, input: [u8], edit at: Cursor) -> Bool {
  proved require bits <= 24 and at.consumed <= input.size
  proved require @has_pending(@stream(input), @consumed(at))
  claim old at.consumed <= at.consumed <= input.size and at.produced == old at.produced
  claim @has_pending(@stream(input), @consumed(at))
  claim @bit(at.consumed) == (old self).bit(old at.consumed)
  claim at.consumed == old at.consumed or @pending_bits < bits + 8
  claim result == (@pending_bits >= bits) and (result or at.consumed == input.size)

  while @pending_bits < bits {
    // The pending bits are always the last ones that were consumed.
    invariant @has_pending(@stream(input), @consumed(at))

    byte = input.get(at.consumed) else return false
    proof byte_extends_pending(@pending, @pending_bits, @stream(input), @consumed(at))
    @pending |= u32(byte) << @pending_bits
    @pending_bits += 8
    at.consumed += 1
  }

  true
}

inline fn Machine.drop_bits(edit self, bits: Size) {
  @pending >>= bits
  @pending_bits -= u8(bits)
}

inline fn length_code(token: u64, widths: Widths) -> Size {
  low_bits(token >> 1, widths.length_bits)
}

inline fn distance_of(token: u64, widths: Widths) -> Distance {
  u16(low_bits(token >> (1 + widths.length_bits), widths.window_bits) + 1)
}

inline fn low_bits(word: u64, count: u8) -> Size { Int(word & ((u64(1) << count) - 1)) }
