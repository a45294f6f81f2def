// A decoder's state, and the steps of one call.
//
// A call writes straight to its output, and matches copy from there when they can. The circular
// window holds only what earlier calls wrote, and is brought up to date as each call ends.
//
// With differences, all of that is done on the differences, since they're what matches repeat. The
// call's last step turns its output into the data.

part of decoder

// Everything that's kept between calls. The fields are in order of size, so that there's no padding
// between them, and Settings.decoder_memory has to change if their total does.
type Machine {
  block: List<u8>,       // The window, the recent sums that undo any differences, and any spare.
  pending: u32 = 0,      // Input that's been consumed but not yet decoded, lowest bit first.
  window_next: u16 = 0,  // Where the window's next byte goes.
  match_distance: Distance = 1,
  match_left: u16 = 0,  // The bytes of the current match that haven't been written yet.
  pending_bits: u8 = 0,
  stage: Stage,
  widths: Widths,
  differences_byte: u8,  // As in the header, or no_differences.

  // This takes one byte.
  history: ProofOnly<History> = proof_only(History {}),
}
  where block.size
      >= widths.window_size() + (header.from_differences_byte(differences_byte)?.sums_size() else 0)
    and window_next < widths.window_size()
    and match_distance <= widths.window_size()

// How far the stream has come, in order. This is one field so that it takes one byte.
type Stage =
  | differences_byte  // The header's differences byte is next.
  | widths_byte       // Its widths byte is next.
  | wrong_header      // One of them wasn't what the settings give.
  | filling           // Tokens are next, and the window isn't full yet.
  | wrapped           // The window has been filled, and window_next has started over.

// For claims, all that has been consumed and produced since the stream began. `produced` is from
// before any differences were undone.
spec data History { consumed: List<u8> = [], produced: List<u8> = [] }

// How far a call has come in its input and its output.
data Cursor { consumed: Size = 0, produced: Size = 0 }

fn Cursor.is_within(self, input: [u8], output: [u8]) -> Bool {
  @consumed <= input.size and @produced <= output.size
}

inline fn Machine.window_size(self) -> Size { @widths.window_size() }

inline fn Machine.differences(self) -> Differences? {
  header.from_differences_byte(@differences_byte)
}

spec fn Machine.settings(self) -> Settings {
  Widths { window_bits, length_bits } = @widths
  Settings { window_bits, length_bits, differences: @differences() }
}

spec fn Machine.all_produced(self) -> [u8] { meaning.data_of(@history.produced, @differences()) }

fn Machine.new(settings: Settings) -> Machine {
  block = List.filled(settings.block_size(), u8(0))
  differences_byte = header.to_differences_byte(settings.differences)
  stage = first_stage(differences_byte)
  Machine { block, stage, widths: settings.widths(), differences_byte }
}

fn Machine.reset(edit self) {
  (@pending, @pending_bits, @stage) = (0, 0, first_stage(@differences_byte))
  (@window_next, @match_left) = (0, 0)
  if @differences() is some(asked) { @block[@window_size()..][..asked.sums_size()].fill(0) }
  @history = proof_only(History {})
}

fn Machine.reset_to(edit self, settings: Settings) {
  require settings.block_size() <= @block.size

  // The old places in the window may be outside the new one.
  (@window_next, @match_distance) = (0, 1)
  (@widths, @differences_byte) =
    (settings.widths(), header.to_differences_byte(settings.differences))
  @reset()
}

// Decodes as far as the buffers allow. This is called from just one place, so that all of it is
// inlined.
inline fn Machine.run(edit self, input: [u8], edit output: [u8], edit at: Cursor) -> Status
    fails Damage {
  spec whole = (old self).whole(input)

  proved require at == Cursor {} and @is_between_calls()
  claim at.is_within(input, output) and @can_end_call(input, output, at)
  claim if fails damage { @has_reached(whole, at, :damaged(damage)) }
  claim if succeeds {
    match result {
      :needs_input => at.consumed == input.size and @has_reached(whole, at, :truncated)
      :needs_output => at.produced == output.size and @produced(at) < whole.bytes.size
      :finished => @has_reached(whole, at, :finished)
    }
  }

  proof if @is_past_header() { @starts_partway(input, output) }
  if not @is_past_header() and not @read_header(input, edit at) { return :needs_input }

  // From here on, the stream means whatever the ordinary stream in it does.
  proof @means_ordinary_stream(input, at)
  @run_tokens(input, edit output, edit at)
}

// Records a call, and then turns its output into data. Matches repeat the differences, so the
// window has to get those first.
inline fn Machine.end_call(edit self, input: [u8], edit output: [u8], at: Cursor) {
  proved require at.is_within(input, output) and @can_end_call(input, output, at) and @can_undo()
  claim @is_between_calls() and @can_undo()
  claim @history.consumed == old @history.consumed + input[..at.consumed]
  claim @all_produced() == (old self).all_produced() + output[..at.produced]
  claim @all_produced().is_prefix_of((old self).whole(input).bytes)

  spec earlier = @history.produced
  @record(input, output, at)
  proof if @is_past_header() {
    meaning.start_gives_start_of_data(@history.produced, (old self).data(input), @differences())
  }

  @undo(edit output[..at.produced], proof_only(earlier))
}

// Adds a call's output to the window, and both of its buffers to the history.
inline fn Machine.record(edit self, input: [u8], output: [u8], at: Cursor) {
  spec stream = (old self).stream(input)
  spec consumed = (old self).consumed(at)

  proved require at.is_within(input, output) and @can_end_call(input, output, at)
  claim @history.consumed == old @history.consumed + input[..at.consumed]
  claim @history.produced == old @history.produced + output[..at.produced]
  claim @history.produced.is_prefix_of((old self).data(input))
  claim @is_between_calls() and @is_past_header() == (old self).is_past_header()
  claim @recent_sums() == (old self).recent_sums()

  @remember(output[..at.produced])
  @history = proof_only(
    History {
      consumed: @history.consumed + input[..at.consumed],
      produced: @history.produced + output[..at.produced],
    }
  )

  proof if @is_past_header() {
    @only_depends_on_consumed(stream, @ordinary(@history.consumed), consumed, @history.produced)
  }
}

// Turns what a call has decoded into data, if it's differences.
inline fn Machine.undo(edit self, edit piece: [u8], earlier: ProofOnly<List<u8>>) {
  proved require @is_between_calls() and @history.produced == earlier + piece
  proved require if @differences() is some(asked) {
    differences.has_recent_sums(@recent_sums(), earlier, asked)
  }

  claim @is_between_calls()
  claim if @differences() is some(asked) {
    differences.has_recent_sums(@recent_sums(), @history.produced, asked)
  }

  claim @all_produced() == meaning.data_of(earlier, @differences()) + piece

  if @differences() is some(asked) {
    differences.undo(edit piece, edit @block[@window_size()..], asked, earlier)
  }
}
