// The decoder, which can pause at any input or output byte.
//
// A call writes straight to its output, and matches copy from there when they can. The circular
// window holds only what earlier calls wrote, and is brought up to date as each call ends.
//
// With differences, all of that is done on the differences, since they're what matches repeat. The
// call's last step turns its output into the data.

part proofs/decoder, proofs/pending, proofs/window

import cursor/low_bits as bit_stream
import ./differences
import ./format { Damage, Differences, Distance, Settings, Widths, literal_bits }
import ./header { no_differences }
import ./meaning { is_boundary, outcome, repeats, token_at, token_end }

// The fast path reads up to six literals from one word. These are the bits that start them, and the
// bit after the last.
const literal_flags: u64 = 1 | (1 << 9) | (1 << 18) | (1 << 27) | (1 << 36) | (1 << 45)
const after_six_literals: u64 = 1 << 54

// The input and the room that a pass of the fast path needs: two words to read, and a word of
// literals and one copy to write.
const copy_size = 16
const fast_input = 16
const fast_output = 8 + copy_size

// Why a call stopped.
pub type Status =
  | needs_input   // All of the input was consumed. If there's no more, the stream was cut short.
  | needs_output  // The output is full, and another byte is ready.
  | finished      // The stream has ended. Any input after its end wasn't consumed.

// A call read input[..consumed], and decoded output[..produced].
pub data Progress { status: Status, consumed: Size, produced: Size }

// The counts are as in Progress, so the bytes that came before the damage aren't lost.
pub data Damaged { damage: Damage, consumed: Size, produced: Size }

pub Damaged is Shown {
  fn text(self) -> Text { "{@damage}" }
}

// Why a decoder can't take new settings. Both sizes are counted as in Settings.decoder_memory.
pub data TooLittleMemory { needed: Size, available: Size }

pub TooLittleMemory is Shown {
  fn text(self) -> Text {
    "the settings need {@needed} bytes of memory, but the decoder was made with {@available}"
  }
}

pub type Decoder { machine: Machine }
  claim @machine.is_between_calls() and @machine.can_undo()

// For claims, a decoder records all that it has consumed and produced since its stream began.
// `produced` is from before any differences were undone.
spec data History { consumed: List<u8> = [], produced: List<u8> = [] }

pub spec fn Decoder.all_consumed(self) -> [u8] { @machine.history.consumed }

pub spec fn Decoder.all_produced(self) -> [u8] { @machine.all_produced() }

pub spec fn Decoder.settings(self) -> Settings { @machine.settings() }

// The decoder_memory() of the settings that it was made with.
pub spec fn Decoder.memory(self) -> Int { format.decoder_state_size + @machine.block.size }

// Everything that's kept between calls. The fields are in order of size, so that there's no padding
// between them, and Settings.decoder_memory has to change if their total does.
type Machine {
  block: List<u8>,       // The window, the recent sums that undo any differences, and any spare.
  pending: u32 = 0,      // Input that's been consumed but not yet decoded, lowest bit first.
  window_next: u16 = 0,  // Where the window's next byte goes.
  match_distance: Distance = 1,
  match_left: u16 = 0,  // The bytes of the current match that haven't been written yet.
  pending_bits: u8 = 0,
  stage: Stage,
  widths: Widths,
  differences_byte: u8,                                  // As in the header, or no_differences.
  history: ProofOnly<History> = proof_only(History {}),  // This takes one byte.
}
  where block.size
      >= widths.window_size() + (header.from_differences_byte(differences_byte)?.sums_size() else 0)
    and window_next < widths.window_size()
    and match_distance <= widths.window_size()

inline fn Machine.window_size(self) -> Size { @widths.window_size() }

inline fn Machine.differences(self) -> Differences? {
  header.from_differences_byte(@differences_byte)
}

// How far the stream has come, in order. This is one field so that it takes one byte.
type Stage =
  | differences_byte  // The header's differences byte is next.
  | widths_byte       // Its widths byte is next.
  | wrong_header      // One of them wasn't what the settings give.
  | filling           // Tokens are next, and the window isn't full yet.
  | wrapped           // The window has been filled, and window_next has started over.

fn first_stage(differences_byte: u8) -> Stage {
  if differences_byte == no_differences { :widths_byte } else { :differences_byte }
}

inline fn Machine.is_past_header(self) -> Bool { Int(@stage) >= Int(Stage.filling) }

type Token = literal(u8) | repeat(length: u16, distance: Distance) | end

// How far a call has come in its input and its output.
data Cursor { consumed: Size = 0, produced: Size = 0 }

fn Cursor.is_within(self, input: [u8], output: [u8]) -> Bool {
  @consumed <= input.size and @produced <= output.size
}

// Makes a decoder for streams that were encoded with these settings. This is the only call that
// allocates, and it takes one block. To serve several settings in turn, make it with those whose
// decoder_memory() is largest.
pub fn Decoder.new(settings: Settings = Settings {}) -> Decoder {
  claim result.settings() == settings
    and result.all_consumed() == []
    and result.all_produced() == []
  claim result.memory() == settings.decoder_memory()

  block = List.filled(settings.block_size(), u8(0))
  differences_byte = header.to_differences_byte(settings.differences)
  stage = first_stage(differences_byte)
  Decoder { machine: Machine { block, stage, widths: settings.widths(), differences_byte } }
}

// Gets ready for a new stream with the settings that it has now.
pub fn Decoder.reset(edit self) {
  claim never allocates
  claim @settings() == (old self).settings() and @all_consumed() == [] and @all_produced() == []
  claim @memory() == (old self).memory()

  @machine.reset()
}

// Gets ready for a new stream with these settings, as a new decoder would be. It never allocates,
// so it fails, and changes nothing, if they need more memory than it was made with.
pub fn Decoder.reset_to(edit self, settings: Settings) fails TooLittleMemory {
  claim never allocates
  claim never frees
  claim never panics
  claim terminates
  claim @memory() == (old self).memory()
  claim succeeds == (settings.decoder_memory() <= @memory())
  claim if succeeds {
    @settings() == settings and @all_consumed() == [] and @all_produced() == []
  }

  claim if fails e {
    identical(self, old self) and e.needed == settings.decoder_memory() and e.available == @memory()
  }

  needed = settings.decoder_memory()
  available = format.decoder_state_size + @machine.block.size
  if needed > available { fail TooLittleMemory { needed, available } }
  @machine.reset_to(settings)
}

// Decodes until the input runs out, the output is full or the stream ends. Either may have any
// size, even 0. Start the next call's input with whatever this one didn't consume.
//
// All of `output` may be used as scratch space, so only output[..produced] means anything
// afterward. Once a stream has finished or failed, later calls say so again, until a reset.
pub fn Decoder.decode(edit self, input: [u8], edit output: [u8]) -> Progress fails Damaged {
  // What the stream means as far as this input goes, however earlier calls divided it.
  spec whole = meaning.data_outcome((old self).all_consumed() + input, (old self).settings())

  claim never allocates
  claim never frees
  claim never panics
  claim terminates
  claim @settings() == (old self).settings()
  claim @memory() == (old self).memory()

  // It only asks for more input or room once it has used all that it was given.
  claim if succeeds {
    result.consumed <= input.size and result.produced <= output.size
  }

  claim if succeeds and result.status == :needs_input { result.consumed == input.size }
  claim if succeeds and result.status == :needs_output { result.produced == output.size }

  // The two records are of what the caller was told, and what's really in its buffers.
  claim output.size == (old output).size
  claim if succeeds {
    @has_added(old self, input, result.consumed, output, result.produced)
  }

  claim if fails e { @has_added(old self, input, e.consumed, output, e.produced) }

  // Its bytes are the stream's. Unless it needs room for another, it has produced all of them, and
  // has stopped where the stream does, for the same reason.
  claim @all_produced().is_prefix_of(whole.bytes)
  claim if fails e { whole == @outcome_so_far(:damaged(e.damage)) }
  claim if succeeds {
    match result.status {
      :needs_input => whole == @outcome_so_far(:truncated)
      :needs_output => @all_produced().size < whole.bytes.size
      :finished => whole == @outcome_so_far(:finished)
    }
  }

  var at = Cursor {}
  status = @machine.run(input, edit output, edit at) catch damage {
    @machine.end_call(input, edit output, at)
    fail Damaged { damage, consumed: at.consumed, produced: at.produced }
  }

  @machine.end_call(input, edit output, at)
  Progress { status, consumed: at.consumed, produced: at.produced }
}

// Whether this decoder's records are those of `before`, and then the start of each buffer.
pub spec fn Decoder.has_added(
  self,
  before: Decoder,
  input: [u8],
  consumed: Int,
  output: [u8],
  produced: Int,
) -> Bool {
  0 <= consumed <= input.size
    and 0 <= produced <= output.size
    and @all_consumed() == before.all_consumed() + input[..consumed]
    and @all_produced() == before.all_produced() + output[..produced]
}

pub spec fn Decoder.outcome_so_far(self, ending: meaning.Ending) -> meaning.Outcome {
  meaning.Outcome { bytes: @all_produced(), ending, size: @all_consumed().size }
}

// Consumes what's left of the header. Returns false if the input ends first.
inline fn Machine.read_header(edit self, input: [u8], edit at: Cursor) -> Bool fails Damage {
  spec stream = old @history.consumed + input
  spec before = old @history.consumed.size

  proved require at == Cursor {} and @has_stage_for(stream, before) and not @is_past_header()
  claim at.consumed <= input.size and at.produced == 0
  claim @has_stage_for(stream, before + at.consumed)
  claim if fails damage { damage == :wrong_header and @stage == :wrong_header }
  claim if succeeds and result {
    @stage == :filling and before + at.consumed == @ordinary_start() + 1
  }

  claim if succeeds and not result {
    at.consumed == input.size and @stage is :differences_byte | :widths_byte
  }

  if @stage == :differences_byte {
    if not @expect_byte(@differences_byte, :widths_byte, input, edit at) { return false }
  }

  if @stage == :widths_byte {
    if not @expect_byte(header.to_widths_byte(@widths), :filling, input, edit at) { return false }
  }

  if @stage == :wrong_header { fail :wrong_header }
  true
}

// Consumes one byte of the header, and moves on to `next` if it's the expected one. Returns false
// if there's no input.
inline fn Machine.expect_byte(
  edit self,
  expected: u8,
  next: Stage,
  input: [u8],
  edit at: Cursor,
) -> Bool {
  byte = input.get(at.consumed) else return false
  at.consumed += 1
  @stage = if byte == expected { next } else { :wrong_header }
  true
}

// Turns what a call has decoded into data, if it's differences.
inline fn Machine.undo(edit self, edit piece: [u8], earlier: ProofOnly<List<u8>>) {
  proved require @is_between_calls() and @history.produced == earlier + piece
  proved require if @differences() is some(asked) {
    differences.has_recent_sums(@recent_sums(), earlier, asked)
  }

  claim @is_between_calls()
  claim if @differences() is some(asked) {
    differences.has_recent_sums(@recent_sums(), @history.produced, asked)
  }

  claim @all_produced() == meaning.data_of(earlier, @differences()) + piece

  if @differences() is some(asked) {
    differences.undo(edit piece, edit @block[@window_size()..], asked, earlier)
  }
}

// Decodes as far as the buffers allow. This is called from just one place, so that all of it is
// inlined.
inline fn Machine.run(edit self, input: [u8], edit output: [u8], edit at: Cursor) -> Status
    fails Damage {
  spec whole = (old self).whole(input)

  proved require at == Cursor {} and @is_between_calls()
  claim at.is_within(input, output) and @can_end_call(input, output, at)
  claim if fails damage { @has_reached(whole, at, :damaged(damage)) }
  claim if succeeds {
    match result {
      :needs_input => at.consumed == input.size and @has_reached(whole, at, :truncated)
      :needs_output => at.produced == output.size and @produced(at) < whole.bytes.size
      :finished => @has_reached(whole, at, :finished)
    }
  }

  proof if @is_past_header() { @starts_partway(input, output) }
  if not @is_past_header() {
    if not @read_header(input, edit at) { return :needs_input }
    proof @starts_at_first_token(input, output, at)
  }

  // From here on, the stream means whatever the ordinary stream in it does.
  proof @means_ordinary_stream(input, at)
  @run_tokens(input, edit output, edit at)
}

// Records a call, and then turns its output into data. Matches repeat the differences, so the
// window has to get those first.
inline fn Machine.end_call(edit self, input: [u8], edit output: [u8], at: Cursor) {
  proved require at.is_within(input, output) and @can_end_call(input, output, at) and @can_undo()
  claim @is_between_calls() and @can_undo()
  claim @history.consumed == old @history.consumed + input[..at.consumed]
  claim @all_produced() == (old self).all_produced() + output[..at.produced]
  claim @all_produced().is_prefix_of((old self).whole(input).bytes)

  spec earlier = @history.produced
  proof if @is_past_header() { @means_ordinary_stream(input, at) }
  @record(input, output, at)
  proof if @is_past_header() {
    meaning.start_gives_start_of_data(@history.produced, (old self).data(input), @differences())
  }

  @undo(edit output[..at.produced], proof_only(earlier))
}

// Adds a call's output to the window, and both of its buffers to the history.
inline fn Machine.record(edit self, input: [u8], output: [u8], at: Cursor) {
  spec stream = (old self).stream(input)
  spec consumed = (old self).consumed(at)

  proved require at.is_within(input, output) and @can_end_call(input, output, at)
  claim @history.consumed == old @history.consumed + input[..at.consumed]
  claim @history.produced == old @history.produced + output[..at.produced]
  claim @history.produced.is_prefix_of((old self).data(input))
  claim @is_between_calls() and @is_past_header() == (old self).is_past_header()
  claim @recent_sums() == (old self).recent_sums()

  @remember(output[..at.produced])
  @history = proof_only(
    History {
      consumed: @history.consumed + input[..at.consumed],
      produced: @history.produced + output[..at.produced],
    }
  )

  proof if @is_past_header() {
    @only_depends_on_consumed(stream, @ordinary(@history.consumed), consumed, @history.produced)
  }
}

fn Machine.reset(edit self) {
  (@pending, @pending_bits, @stage) = (0, 0, first_stage(@differences_byte))
  (@window_next, @match_left) = (0, 0)
  if @differences() is some(asked) { @block[@window_size()..][..asked.sums_size()].fill(0) }
  @history = proof_only(History {})
}

fn Machine.reset_to(edit self, settings: Settings) {
  require settings.block_size() <= @block.size

  // The old places in the window may be outside the new one.
  (@window_next, @match_distance) = (0, 1)
  (@widths, @differences_byte) =
    (settings.widths(), header.to_differences_byte(settings.differences))
  @reset()
}

// A token's bits are dropped only once it has been carried out. So after a pause, the end or any
// damage, the next call finds the same token.
fn Machine.run_tokens(edit self, input: [u8], edit output: [u8], edit at: Cursor) -> Status
    fails Damage {
  require at.is_within(input, output)
  proved require @is_partway(input, output, at)
  claim terminates
  claim at.is_within(input, output)
  claim @is_partway(input, output, at)
  claim if succeeds and result == :needs_input { at.consumed == input.size }
  claim if succeeds and result == :needs_output { at.produced == output.size }
  claim if fails damage { @ends_at(input, at, :damaged(damage)) }
  claim if succeeds {
    match result {
      :needs_input => @ends_at(input, at, :truncated)
      :needs_output => @produced(at) < @data(input).size
      :finished => @ends_at(input, at, :finished)
    }
  }

  loop {
    // The cursor never passes the end of either buffer.
    invariant at.is_within(input, output)
    invariant @is_partway(input, output, at)
    decreases @bits_left(input, at)

    if @match_left > 0 {
      count = min(Int(@match_left), output.size - at.produced)
      @copy_match(edit output[..at.produced + count], at.produced, @match_distance)
      proof @copy_gives_data(
        @data(input),
        @history.produced.size,
        output[..at.produced + count],
        at.produced,
        @match_distance,
      )

      at.produced += count
      @match_left -= u16(count)
      if @match_left > 0 { return :needs_output }
    }

    prove @is_partway(input, output, at)
    if @can_run_fast(input, output, at) { @run_fast(input, edit output, edit at) }

    spec (bit, count) = (@bit(@consumed(at)), @produced(at))
    proof meaning.step_from(@stream(input), @widths, bit, count)
    token = @peek_token(input, edit at) else return :needs_input
    proof {
      width = token_end(@stream(input), @widths, bit) - bit
      shift_drops_pending(@pending, @pending_bits, @stream(input), bit, width)
    }

    match token {
      :literal(byte) => {
        if at.produced == output.size { return :needs_output }
        output[at.produced] = byte
        at.produced += 1
        @drop_bits(literal_bits)
      }
      :repeat(length, distance) => {
        prove (distance > @window_filled() + at.produced) == (distance > count)
        if distance > @window_filled() + at.produced { fail :bad_distance }
        (@match_left, @match_distance) = (length, distance)
        @drop_bits(format.match_bits(@widths))
      }
      :end => {
        if @pending >> format.end_bits(@widths) != 0 { fail :bad_padding }
        return :finished
      }
    }
  }
}

// This isn't a spec function, because an importer's `must terminate` can't see into one.
fn Machine.bits_left(self, input: [u8], at: Cursor) -> Int {
  @pending_bits + 8 * (input.size - at.consumed)
}

// The fast path reads the pending bits again, so they have to be from the last byte of this input
// that was consumed.
inline fn Machine.can_run_fast(self, input: [u8], output: [u8], at: Cursor) -> Bool {
  at.consumed + fast_input <= input.size
    and at.produced + fast_output <= output.size
    and at.consumed > 0
    and @pending_bits < 8
}

// Decodes a word at a time while there's plenty of input and room. It stops before any token that
// needs care, such as the end, damage or a match that nearly fills the output.
fn Machine.run_fast(edit self, input: [u8], edit output: [u8], edit at: Cursor) {
  require @can_run_fast(input, output, at)
  proved require @match_left == 0 and @is_partway(input, output, at)
  claim terminates
  claim at.is_within(input, output)
  claim @bits_left(input, at) <= (old self).bits_left(input, old at)
  claim @is_partway(input, output, at)

  widths = @widths
  (min_length, match_bits) = (widths.min_length(), format.match_bits(widths))
  spec (stream, data) = (@stream(input), @data(input))
  spec (first_bit, offset) = (8 * @consumed(Cursor {}), @history.produced.size)
  var bit: Int = 8 * at.consumed - @pending_bits, produced = at.produced
  while (bit >> 3) + fast_input <= input.size and produced + fast_output <= output.size {
    // It only moves forward, and stays inside the input.
    invariant 8 * at.consumed - @pending_bits <= bit <= 8 * input.size

    // Each pass starts at a token of the stream, with all the bytes before it written.
    invariant is_boundary(stream, widths, first_bit + bit, offset + produced)
    invariant starts_with_data(output, produced, data, offset)
    decreases 8 * input.size - bit

    word = load_bits(input, bit)
    run_bits = ((word & literal_flags) | after_six_literals).trailing_zeros()
    proof {
      @loaded_bits_match(word, input, bit)
      step_over_literals(word, stream, widths, first_bit + bit, offset + produced)
    }

    output.store_le64(produced, literal_bytes(word))
    prove every k in 0..8 { output[produced + k] == byte_of(literal_bytes(word), k) }
    produced += run_bits / literal_bits
    bit += run_bits
    prove starts_with_data(output, produced, data, offset)

    // A shorter run was stopped by a match or the end.
    if run_bits == 6 * literal_bits { continue }
    token = load_bits(input, bit)
    code = length_code(token, widths)
    distance = distance_of(token, widths)
    end = produced + min_length + code - 1
    if code == 0 or end + copy_size > output.size { break }
    proof {
      @loaded_bits_match(token, input, bit)
      word_gives_token(token, 57, stream, widths, first_bit + bit)
      meaning.step_from(stream, widths, first_bit + bit, offset + produced)
    }

    if distance <= produced {
      copy_loosely(edit output, produced, end, distance)
    } else if distance <= @window_filled() + produced {
      @copy_match(edit output[..end], produced, distance)
    } else {
      break
    }

    proof @copy_gives_data(data, offset, output[..end], produced, distance)
    produced = end
    bit += match_bits
  }

  at = Cursor { consumed: bit.ceil_div(8), produced }
  @pending_bits = u8(8 * at.consumed - bit)
  @pending = u32(input[at.consumed - 1]) >> (8 - @pending_bits)
  proof rest_of_byte_is_pending(stream, @consumed(at) - 1, @pending_bits)
}

// Returns at least 57 bits of the input.
inline fn load_bits(input: [u8], bit: Int) -> u64 { input.load_le64(bit >> 3) >> (bit & 7) }

// Takes the flags out of six literals.
inline fn literal_bytes(word: u64) -> u64 {
  var bytes: u64 = 0
  for i in 0..6 { bytes |= (word >> (i + 1)) & (u64(0xff) << (8 * i)) }
  bytes
}

// Writes a match from earlier in the output, and may spoil up to copy_size bytes after `end`.
inline fn copy_loosely(edit output: [u8], start: Size, end: Size, distance: Distance) {
  proved require distance <= start <= end and end + copy_size <= output.size
  claim output[..start] == (old output)[..start] and repeats(output, start, end, distance)

  spec wanted = meaning.with_repeat(output[..start], end - start, distance)
  var to = start, gap = Int(distance)
  while to < end {
    invariant distance <= gap <= to - start + distance
    invariant every i in 0..min(to, end) { output[i] == wanted[i] }
    invariant repeats(wanted, start + gap - distance, end, gap)

    output.copy16(to - gap, to)

    // Only `gap` of those bytes are right if the copy overlapped. But then the pattern has been
    // written twice, so the next copy can start twice as far back.
    to += min(gap, copy_size)
    if gap < copy_size { gap *= 2 }
  }
}

// Consumes only the bytes that the next token needs. Returns none if the input ends first.
inline fn Machine.peek_token(edit self, input: [u8], edit at: Cursor) -> Token? {
  spec bit = (old self).bit((old self).consumed(old at))
  spec end = token_end((old self).stream(input), old @widths, bit)

  proved require at.consumed <= input.size
  proved require @has_pending(@stream(input), @consumed(at))
  proved require 8 * @consumed(at) < end + 8
  claim at.consumed <= input.size and at.produced == old at.produced
  claim @has_pending(@stream(input), @consumed(at))
  claim @bit(@consumed(at)) == bit and 8 * @consumed(at) < end + 8
  claim if result is some(token) {
    token.is_same(token_at(@stream(input), @widths, bit)) and end <= bit + @pending_bits
  } else {
    at.consumed == input.size and end > bit + @pending_bits
  }

  if not @refill(1, input, edit at) { return none }
  proof word_gives_token(@pending, @pending_bits, @stream(input), @widths, bit)
  if @pending & 1 == 0 {
    if not @refill(literal_bits, input, edit at) { return none }
    proof word_gives_token(@pending, @pending_bits, @stream(input), @widths, bit)
    return :literal(u8.wrap(@pending >> 1))
  }

  if not @refill(format.end_bits(@widths), input, edit at) { return none }
  proof word_gives_token(@pending, @pending_bits, @stream(input), @widths, bit)
  code = length_code(@pending, @widths)
  if code == 0 { return :end }
  if not @refill(format.match_bits(@widths), input, edit at) { return none }
  proof word_gives_token(@pending, @pending_bits, @stream(input), @widths, bit)
  :repeat(u16(@widths.min_length() + code - 1), distance_of(@pending, @widths))
}

// Consumes bytes until `bits` bits are pending. Returns false if the input ends first.
inline fn Machine.refill(edit self, bits: Size, input: [u8], edit at: Cursor) -> Bool {
  proved require bits <= 24 and at.consumed <= input.size
  proved require @has_pending(@stream(input), @consumed(at))
  claim old at.consumed <= at.consumed <= input.size and at.produced == old at.produced
  claim @has_pending(@stream(input), @consumed(at))
  claim @bit(at.consumed) == (old self).bit(old at.consumed)
  claim at.consumed == old at.consumed or @pending_bits < bits + 8
  claim result == (@pending_bits >= bits) and (result or at.consumed == input.size)

  while @pending_bits < bits {
    // The pending bits are always the last ones that were consumed.
    invariant @has_pending(@stream(input), @consumed(at))

    byte = input.get(at.consumed) else return false
    proof byte_extends_pending(@pending, @pending_bits, @stream(input), @consumed(at))
    @pending |= u32(byte) << @pending_bits
    @pending_bits += 8
    at.consumed += 1
  }

  true
}

inline fn Machine.drop_bits(edit self, bits: Size) {
  @pending >>= bits
  @pending_bits -= u8(bits)
}

inline fn length_code(token: u64, widths: Widths) -> Size {
  low_bits(token >> 1, widths.length_bits)
}

inline fn distance_of(token: u64, widths: Widths) -> Distance {
  u16(low_bits(token >> (1 + widths.length_bits), widths.window_bits) + 1)
}

inline fn low_bits(word: u64, count: u8) -> Size { Int(word & ((u64(1) << count) - 1)) }

// Fills output[start..], each byte with the one that's `distance` before it.
fn Machine.copy_match(self, edit output: [u8], start: Size, distance: Distance) {
  require distance <= @window_size()
  claim every i in 0..min(start, output.size) { output[i] == (old output)[i] }
  claim every i in start..output.size { output[i] == @byte_before(output, i, distance) }

  size = @window_size()
  var to = start
  while to < min(distance, output.size) {
    invariant to == start or start <= to <= min(distance, output.size)

    from = @window_index(distance - to)
    count = min(min(distance, output.size) - to, size - from)
    output[to..to + count].copy_from(@block[from..from + count])
    to += count
  }

  for i in to..output.size { output[i] = output[i - distance] }
}

// How many of the window's bytes are from this stream.
inline fn Machine.window_filled(self) -> Size {
  if @stage == :wrapped { @window_size() } else { @window_next }
}

// Where the window has the byte that came `back` bytes before this call's output.
inline fn Machine.window_index(self, back: Size) -> Size {
  if back <= @window_next { @window_next - back } else { @window_next - back + @window_size() }
}

// Adds a call's output to the window.
fn Machine.remember(edit self, written: [u8]) {
  claim @window_filled() == min((old self).window_filled() + written.size, @window_size())
  claim every back in 1..=@window_size() {
    @recalled(back) == (old self).byte_before(written, written.size, back)
  }

  claim @stage == old @stage or (written.size > 0 and @stage == :wrapped)
  claim @recent_sums() == (old self).recent_sums()

  size = @window_size()
  if @window_next + written.size < size {
    @block[@window_next..@window_next + written.size].copy_from(written)
    @window_next += u16(written.size)
    return
  }

  kept = written.last_items(size)
  before_wrap = size - @window_next
  @block[@window_next..size].copy_from(kept[..before_wrap])
  @window_next = u16(kept.size - before_wrap)
  @block[..@window_next].copy_from(kept[before_wrap..])
  @stage = :wrapped
}
