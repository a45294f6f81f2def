// What a Decoder promises. It can pause at any input or output byte. How it works is in decoder/,
// starting with machine.stet.

part decoder/machine, decoder/header, decoder/careful, decoder/fast, decoder/window
part proofs/decoder, proofs/pending, proofs/window

import cursor/low_bits as bit_stream
import ./differences
import ./format { Damage, Differences, Distance, Settings, Widths, literal_bits }
import ./header { no_differences }
import ./meaning { is_boundary, outcome, repeats, token_at, token_end }

// Why a call stopped.
pub type Status =
  | needs_input   // All of the input was consumed. If there's no more, the stream was cut short.
  | needs_output  // The output is full, and another byte is ready.
  | finished      // The stream has ended. Any input after its end wasn't consumed.

// A call read input[..consumed], and decoded output[..produced].
pub data Progress { status: Status, consumed: Size, produced: Size }

// The counts are as in Progress, so the bytes that came before the damage aren't lost.
pub data Damaged { damage: Damage, consumed: Size, produced: Size }

pub Damaged is Shown {
  fn text(self) -> Text { "{@damage}" }
}

// Why a decoder can't take new settings. Both sizes are counted as in Settings.decoder_memory.
pub data TooLittleMemory { needed: Size, available: Size }

pub TooLittleMemory is Shown {
  fn text(self) -> Text {
    "the settings need {@needed} bytes of memory, but the decoder was made with {@available}"
  }
}

pub type Decoder { machine: Machine }
  claim @machine.is_between_calls() and @machine.can_undo()

// For claims, a decoder records all that it has consumed and produced since its stream began.
pub spec fn Decoder.all_consumed(self) -> [u8] { @machine.history.consumed }

pub spec fn Decoder.all_produced(self) -> [u8] { @machine.all_produced() }

pub spec fn Decoder.settings(self) -> Settings { @machine.settings() }

// The decoder_memory() of the settings that it was made with.
pub spec fn Decoder.memory(self) -> Int { format.decoder_state_size + @machine.block.size }

// Makes a decoder for streams that were encoded with these settings. This is the only call that
// allocates, and it takes one block. To serve several settings in turn, make it with those whose
// decoder_memory() is largest.
pub fn Decoder.new(settings: Settings = Settings {}) -> Decoder {
  claim result.settings() == settings
    and result.all_consumed() == []
    and result.all_produced() == []
  claim result.memory() == settings.decoder_memory()

  Decoder { machine: Machine(settings) }
}

// Gets ready for a new stream with the settings that it has now.
pub fn Decoder.reset(edit self) {
  claim never allocates
  claim @settings() == (old self).settings() and @all_consumed() == [] and @all_produced() == []
  claim @memory() == (old self).memory()

  @machine.reset()
}

// Gets ready for a new stream with these settings, as a new decoder would be. It never allocates,
// so it fails, and changes nothing, if they need more memory than it was made with.
pub fn Decoder.reset_to(edit self, settings: Settings) fails TooLittleMemory {
  claim never allocates
  claim never frees
  claim never panics
  claim terminates
  claim @memory() == (old self).memory()
  claim succeeds == (settings.decoder_memory() <= @memory())
  claim if succeeds {
    @settings() == settings and @all_consumed() == [] and @all_produced() == []
  }

  claim if fails e {
    identical(self, old self) and e.needed == settings.decoder_memory() and e.available == @memory()
  }

  needed = settings.decoder_memory()
  available = format.decoder_state_size + @machine.block.size
  if needed > available { fail TooLittleMemory { needed, available } }
  @machine.reset_to(settings)
}

// Decodes until the input runs out, the output is full or the stream ends. Either may have any
// size, even 0. Start the next call's input with whatever this one didn't consume.
//
// All of `output` may be used as scratch space, so only output[..produced] means anything
// afterward. Once a stream has finished or failed, later calls say so again, until a reset.
pub fn Decoder.decode(edit self, input: [u8], edit output: [u8]) -> Progress fails Damaged {
  // What the stream means as far as this input goes, however earlier calls divided it.
  spec whole = meaning.data_outcome((old self).all_consumed() + input, (old self).settings())

  claim never allocates
  claim never frees
  claim never panics
  claim terminates
  claim @settings() == (old self).settings()
  claim @memory() == (old self).memory()

  // It only asks for more input or room once it has used all that it was given.
  claim if succeeds {
    result.consumed <= input.size and result.produced <= output.size
  }

  claim if succeeds and result.status == :needs_input { result.consumed == input.size }
  claim if succeeds and result.status == :needs_output { result.produced == output.size }

  // The two records are of what the caller was told, and what's really in its buffers.
  claim output.size == (old output).size
  claim if succeeds {
    @has_added(old self, input, result.consumed, output, result.produced)
  }

  claim if fails e { @has_added(old self, input, e.consumed, output, e.produced) }

  // Its bytes are the stream's. Unless it needs room for another, it has produced all of them, and
  // has stopped where the stream does, for the same reason.
  claim @all_produced().is_prefix_of(whole.bytes)
  claim if fails e { whole == @outcome_so_far(:damaged(e.damage)) }
  claim if succeeds {
    match result.status {
      :needs_input => whole == @outcome_so_far(:truncated)
      :needs_output => @all_produced().size < whole.bytes.size
      :finished => whole == @outcome_so_far(:finished)
    }
  }

  var at = Cursor {}
  status = @machine.run(input, edit output, edit at) catch damage {
    @machine.end_call(input, edit output, at)
    fail Damaged { damage, consumed: at.consumed, produced: at.produced }
  }

  @machine.end_call(input, edit output, at)
  Progress { status, consumed: at.consumed, produced: at.produced }
}

// Whether this decoder's records are those of `before`, and then the start of each buffer.
pub spec fn Decoder.has_added(
  self,
  before: Decoder,
  input: [u8],
  consumed: Int,
  output: [u8],
  produced: Int,
) -> Bool {
  0 <= consumed <= input.size
    and 0 <= produced <= output.size
    and @all_consumed() == before.all_consumed() + input[..consumed]
    and @all_produced() == before.all_produced() + output[..produced]
}

pub spec fn Decoder.outcome_so_far(self, ending: meaning.Ending) -> meaning.Outcome {
  meaning.Outcome { bytes: @all_produced(), ending, size: @all_consumed().size }
}
