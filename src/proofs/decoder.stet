// How the decoder's state corresponds to a place in its stream.

part of decoder

// The stream up to the end of a call's input.
spec fn History.stream(self, input: [u8]) -> [u8] { @consumed + input }

// Whether this is `before`, and then the start of each buffer.
spec fn History.has_added(
  self,
  before: History,
  input: [u8],
  consumed: Int,
  output: [u8],
  produced: Int,
) -> Bool {
  0 <= consumed <= input.size
    and 0 <= produced <= output.size
    and @consumed == before.consumed + input[..consumed]
    and @produced == before.produced + output[..produced]
}

// Whether it has come to where the ordinary stream ends, and that ends in this way.
spec fn History.is_all_of(self, whole: meaning.Outcome, ending: meaning.Ending) -> Bool {
  whole.bytes == @produced and whole.ending == ending and whole.size == @consumed.size
}

spec fn Machine.stream(self, input: [u8]) -> [u8] { @history.stream(input) }

// The bytes that it stands for.
spec fn Machine.data(self, input: [u8]) -> [u8] { outcome(@stream(input), @widths).bytes }

// How far a call has come, counted from the start of the stream.
spec fn Machine.consumed(self, at: Cursor) -> Int { @history.consumed.size + at.consumed }

spec fn Machine.produced(self, at: Cursor) -> Int { @history.produced.size + at.produced }

// Where the pending bits start in the stream.
spec fn Machine.bit(self, consumed: Int) -> Int { 8 * consumed - @pending_bits }

spec fn Machine.has_pending(self, stream: [u8], consumed: Int) -> Bool {
  0 <= @bit(consumed)
    and consumed <= stream.size
    and is_pending(@pending, @pending_bits, stream, @bit(consumed))
}

// Whether the machine is at the start of the header or of a token, and has consumed no byte after
// that token. It may still have some of the previous match to write.
spec fn Machine.is_at(self, stream: [u8], consumed: Int, produced: Int) -> Bool {
  bit = @bit(consumed)
  @has_pending(stream, consumed)
    and if @is_past_header() {
      is_boundary(stream, @widths, bit, produced + @match_left)
        and 8 * consumed < token_end(stream, @widths, bit) + 8
        and (@match_left == 0
          or repeats(
            outcome(stream, @widths).bytes,
            produced,
            produced + @match_left,
            @match_distance,
          ))
    } else {
      bit == 0 and consumed <= 1 and produced == 0 and @match_left == 0
    }
}

spec fn Machine.has_decoded(self, stream: [u8], consumed: Int, produced: [u8]) -> Bool {
  @is_at(stream, consumed, produced.size)
    and produced.is_prefix_of(outcome(stream, @widths).bytes)
    and @remembers(produced, produced.size)
}

spec fn Machine.is_between_calls(self) -> Bool {
  @has_decoded(@history.consumed, @history.consumed.size, @history.produced)
}

spec fn Machine.recent_sums(self) -> [u8] { @block[@window_size()..] }

// Whether the differences byte has been dealt with as the stage says, and the recent sums are
// those of the differences so far.
spec fn Machine.can_undo(self) -> Bool {
  asked = @differences()
    else return @differences_byte == no_differences
      and @history.first == []
      and @stage is not :differences_byte | :refused

  differences.has_recent_sums(@recent_sums(), @history.produced, asked) and match @stage {
    :differences_byte => @history.first == [] and @history.consumed == []
    :refused => @history.first.size == 1
      and @history.first[0] != @differences_byte
      and @history.consumed == []
    else => @history.first == [@differences_byte]
  }
}

// What's true during a call. The window and the history are still as the call found them.
spec fn Machine.is_partway(self, input: [u8], output: [u8], at: Cursor) -> Bool {
  @is_past_differences_byte()
    and @is_at(@stream(input), @consumed(at), @produced(at))
    and @remembers(@data(input), @history.produced.size)
    and starts_with_data(output, at.produced, @data(input), @history.produced.size)
}

// Whether the stream ends just where the cursor is, and in this way.
spec fn Machine.ends_at(self, input: [u8], at: Cursor, ending: meaning.Ending) -> Bool {
  whole = outcome(@stream(input), @widths)
  whole.ending == ending and whole.size == @consumed(at) and whole.bytes.size == @produced(at)
}

proof fn Machine.starts_partway(self, input: [u8], output: [u8]) {
  require @is_between_calls(), @is_past_differences_byte()
  claim @is_partway(input, output, Cursor {}) and @history.produced.is_prefix_of(@data(input))

  @only_depends_on_consumed(
    @history.consumed,
    @stream(input),
    @history.consumed.size,
    @history.produced,
  )
}

// This is why it doesn't matter where the input is divided.
proof fn Machine.only_depends_on_consumed(self, a: [u8], b: [u8], consumed: Int, produced: [u8]) {
  require @has_decoded(a, consumed, produced), consumed <= b.size, a[..consumed] == b[..consumed]
  claim @has_decoded(b, consumed, produced)

  bit = @bit(consumed)
  same_bits_keep_pending(@pending, @pending_bits, a, b, bit)
  if @is_past_header() {
    meaning.same_bits_keep_boundary(a, b, @widths, bit, produced.size + @match_left)
  }
}
