// How the decoder's state corresponds to a place in its stream.

part of decoder

// What the stream means, up to the end of a call's input.
spec fn Machine.whole(self, input: [u8]) -> meaning.Outcome {
  meaning.data_outcome(@history.consumed + input, @settings())
}

// Tokens are placed by the ordinary stream, which starts after any differences byte.
spec fn Machine.ordinary_start(self) -> Int {
  if @differences() is none { 0 } else { 1 }
}

spec fn Machine.ordinary(self, stream: [u8]) -> [u8] {
  stream[min(@ordinary_start(), stream.size)..]
}

// The ordinary stream up to the end of a call's input.
spec fn Machine.stream(self, input: [u8]) -> [u8] { @ordinary(@history.consumed + input) }

// The bytes that it stands for.
spec fn Machine.data(self, input: [u8]) -> [u8] { outcome(@stream(input), @widths).bytes }

// How far a call has come, counted from the start of the ordinary stream.
spec fn Machine.consumed(self, at: Cursor) -> Int {
  @history.consumed.size + at.consumed - @ordinary_start()
}

spec fn Machine.produced(self, at: Cursor) -> Int { @history.produced.size + at.produced }

// Where the pending bits start in the stream.
spec fn Machine.bit(self, consumed: Int) -> Int { 8 * consumed - @pending_bits }

spec fn Machine.has_pending(self, stream: [u8], consumed: Int) -> Bool {
  0 <= @bit(consumed)
    and consumed <= stream.size
    and is_pending(@pending, @pending_bits, stream, @bit(consumed))
}

// Whether the stage is the one that comes of consuming this much of a stream, header and all.
spec fn Machine.has_stage_for(self, stream: [u8], consumed: Int) -> Bool {
  start = @ordinary_start()
  if not 0 <= consumed <= stream.size { return false }
  if consumed < start { return @stage == :differences_byte }
  if start == 1 and stream[0] != @differences_byte {
    return @stage == :wrong_header and consumed == 1
  }

  if consumed == start { return @stage == :widths_byte }
  if stream[start] != meaning.widths_byte(@widths) {
    return @stage == :wrong_header and consumed == start + 1
  }

  @is_past_header()
}

// Whether it's as a reset left it, apart from the header.
spec fn Machine.is_before_tokens(self) -> Bool {
  @pending == 0
    and @pending_bits == 0
    and @match_left == 0
    and @window_next == 0
    and @history.produced == []
}

// Whether the machine is at the start of a token, and has consumed no byte after that token. It may
// still have some of the previous match to write.
spec fn Machine.is_at(self, stream: [u8], consumed: Int, produced: Int) -> Bool {
  bit = @bit(consumed)
  @has_pending(stream, consumed)
    and is_boundary(stream, @widths, bit, produced + @match_left)
    and 8 * consumed < token_end(stream, @widths, bit) + 8
    and (@match_left == 0
      or repeats(outcome(stream, @widths).bytes, produced, produced + @match_left, @match_distance))
}

spec fn Machine.has_decoded(self, stream: [u8], consumed: Int, produced: [u8]) -> Bool {
  @is_at(stream, consumed, produced.size)
    and produced.is_prefix_of(outcome(stream, @widths).bytes)
    and @remembers(produced, produced.size)
}

spec fn Machine.is_between_calls(self) -> Bool {
  @has_stage_for(@history.consumed, @history.consumed.size)
    and if @is_past_header() {
      @has_decoded(@ordinary(@history.consumed), @consumed(Cursor {}), @history.produced)
    } else {
      @is_before_tokens()
    }
}

spec fn Machine.recent_sums(self) -> [u8] { @block[@window_size()..] }

// Whether the recent sums are those of the differences so far.
spec fn Machine.can_undo(self) -> Bool {
  asked = @differences() else return @differences_byte == no_differences
  differences.has_recent_sums(@recent_sums(), @history.produced, asked)
}

// What's true among a call's tokens. The window and the history are still as the call found them.
spec fn Machine.is_partway(self, input: [u8], output: [u8], at: Cursor) -> Bool {
  @is_at(@stream(input), @consumed(at), @produced(at))
    and @remembers(@data(input), @history.produced.size)
    and starts_with_data(output, at.produced, @data(input), @history.produced.size)
}

// What's true wherever a call stops, in the header or among the tokens.
spec fn Machine.can_end_call(self, input: [u8], output: [u8], at: Cursor) -> Bool {
  @has_stage_for(@history.consumed + input, @history.consumed.size + at.consumed)
    and if @is_past_header() {
      @is_partway(input, output, at) and @history.produced.is_prefix_of(@data(input))
    } else {
      @is_before_tokens() and at.produced == 0
    }
}

// Whether the ordinary stream ends just where the cursor is, and in this way.
spec fn Machine.ends_at(self, input: [u8], at: Cursor, ending: meaning.Ending) -> Bool {
  whole = outcome(@stream(input), @widths)
  whole.ending == ending and whole.size == @consumed(at) and whole.bytes.size == @produced(at)
}

// The same for a stream with all of its header.
spec fn Machine.has_reached(
  self,
  whole: meaning.Outcome,
  at: Cursor,
  ending: meaning.Ending,
) -> Bool {
  whole.ending == ending
    and whole.size == @history.consumed.size + at.consumed
    and whole.bytes.size == @produced(at)
}

// Once the header is right, a stream means what the ordinary stream in it does.
proof fn Machine.means_ordinary_stream(self, input: [u8], at: Cursor) {
  require @is_past_header()
  require @has_stage_for(@history.consumed + input, @history.consumed.size + at.consumed)

  (whole, ordinary) = (@whole(input), outcome(@stream(input), @widths))
  claim whole.bytes == meaning.data_of(ordinary.bytes, @differences())
  claim whole.ending == ordinary.ending and whole.size == @ordinary_start() + ordinary.size
}

proof fn Machine.starts_partway(self, input: [u8], output: [u8]) {
  require @is_between_calls(), @is_past_header()
  claim @is_partway(input, output, Cursor {}) and @history.produced.is_prefix_of(@data(input))

  @only_depends_on_consumed(
    @ordinary(@history.consumed),
    @stream(input),
    @consumed(Cursor {}),
    @history.produced,
  )
}

// This is why it doesn't matter where the input is divided.
proof fn Machine.only_depends_on_consumed(self, a: [u8], b: [u8], consumed: Int, produced: [u8]) {
  require @has_decoded(a, consumed, produced), consumed <= b.size, a[..consumed] == b[..consumed]
  claim @has_decoded(b, consumed, produced)

  bit = @bit(consumed)
  same_bits_keep_pending(@pending, @pending_bits, a, b, bit)
  meaning.same_bits_keep_boundary(a, b, @widths, bit, produced.size + @match_left)
}
