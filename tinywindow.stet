// A sliding-window codec for small devices. Its decoder needs a few hundred bytes, and can pause at
// any input or output byte. src/format.stet describes the stream.

pub module

// Every index, shift and sum in the package has to be proved safe.
must not panic

import system
import ./src/decoder
import ./src/encoder
import ./src/format
import ./src/header
import ./src/meaning
import ./src/tuner

pub type Settings = format.Settings
pub type WindowBits = format.WindowBits
pub type LengthBits = format.LengthBits
pub type Differences = format.Differences
pub type Stride = format.Stride
pub type Passes = format.Passes

pub type Decoder = decoder.Decoder
pub type Progress = decoder.Progress
pub type Status = decoder.Status
pub type Damaged = decoder.Damaged
pub type Damage = format.Damage
pub type TooLittleMemory = decoder.TooLittleMemory

// These are only for claims.
pub type Outcome = meaning.Outcome
pub type Ending = meaning.Ending

pub type Tuning = tuner.Tuning
pub type TuneError = tuner.TuneError

// All 3,168 settings: the 96 without differences, then those with one pass by rising stride, and
// then those with two.
pub const all_settings: List<Settings> = format.all_settings

// Just the 96 without differences, which are every pair of widths that the format allows.
pub const ordinary_settings: List<Settings> = format.ordinary_settings

// Tries each candidate whose decoder_memory() is at most memory_limit, and returns the one that
// encodes the sample smallest. A tie goes to less memory, and then to the earlier candidate.
//
// The limit counts a decoder's state and the one block that it asks for, and not what an allocator
// adds to that block. README.md shows how to tune for a hard budget.
pub fn tune(sample: [u8], memory_limit: Int, candidates: [Settings] = all_settings) -> Tuning
    fails TuneError {
  claim terminates
  claim succeeds == candidates.any(settings => settings.decoder_memory() <= memory_limit)

  // It picks a candidate that fits, and reports that one's memory and the size of its real stream.
  claim if succeeds {
    candidates.has(result.settings)
      and result.memory == result.settings.decoder_memory()
      and result.memory <= memory_limit
      and result.encoded_size == encode(sample, result.settings).size
  }

  // Nothing that fits gives a smaller stream, or one as small with less memory.
  claim if succeeds {
    every other in candidates {
      if other.decoder_memory() <= memory_limit {
        (result.encoded_size, result.memory) <= (encode(sample, other).size, other.decoder_memory())
      }
    }
  }

  // No candidate before it is as good in both ways.
  claim if succeeds {
    every other in candidates[..candidates.find(result.settings) else 0] {
      other.decoder_memory() != result.memory or encode(sample, other).size != result.encoded_size
    }
  }

  claim if fails e { e.is_true_of(candidates) }

  tuner.tune(sample, memory_limit, candidates)
}

// Compresses data into the shortest stream that these settings allow.
pub fn encode(data: [u8], settings: Settings = Settings {}) -> List<u8> {
  claim terminates

  // Even data with no repeats grows by only a bit for each byte, the header and the end marker.
  claim result.size <= data.size + data.size / 8 + if settings.differences is none { 3 } else { 4 }

  // The stream stands for the data, and no stream that does is shorter.
  claim meaning.spells_data(result, settings, data)
  claim result.size == encoder.encoded_size(data, settings)

  encoder.encode(data, settings)
}

// Returns the settings that a stream was encoded with, from its header of one byte or two. Returns
// none unless the whole header is there and valid.
pub fn settings_of(stream: [u8]) -> Settings? {
  // The claims on `decode` call this too, so it's held to the format's own header.
  claim every settings: Settings { (result == settings) == meaning.has_header(stream, settings) }

  header.parse(stream) catch _ { none }
}

pub type DecodeError =
  | truncated
  | damaged(damage: Damage, offset: Int)
  | trailing_bytes(offset: Int)
  | too_large(max_bytes: Size)

pub DecodeError is Shown {
  fn text(self) -> Text {
    match self {
      :truncated => "the stream is cut short"
      :damaged(damage, offset) => "{damage} (found at byte {offset})"
      :trailing_bytes(offset) => "there's more data after the stream's end, at byte {offset}"
      :too_large(max_bytes) => "the decoded data is larger than max_bytes, which is {max_bytes}"
    }
  }
}

// Decodes a whole stream into a new list. Where memory is short, use a Decoder.
pub fn decode(stream: [u8], max_bytes: Size = system.default_decode_limit) -> List<u8>
    fails DecodeError {
  // If there's no valid header, it's judged by settings that agree with as much of it as any do.
  spec whole =
    meaning.data_outcome(stream, settings_of(stream) else meaning.nearest_settings(stream))

  claim never panics
  claim terminates
  claim if succeeds { result.size <= max_bytes }

  // It accepts exactly the whole streams within the limit, and returns the bytes they stand for.
  claim succeeds
    == (whole.ending == :finished and whole.size == stream.size and whole.bytes.size <= max_bytes)
  claim if succeeds { result == whole.bytes }

  // What a failure says is true.
  claim if fails e {
    match e {
      :truncated => whole.ending == :truncated
      :damaged(damage, offset) => whole.ending == :damaged(damage) and offset == whole.size - 1
      :trailing_bytes(offset) =>
        whole.ending == :finished and offset == whole.size and offset < stream.size
      :too_large(limit) => limit == max_bytes and whole.bytes.size > max_bytes
    }
  }

  settings = header.parse(stream) catch e {
    match e {
      :truncated => fail :truncated
      :wrong_byte(offset) => fail :damaged(:wrong_header, offset)
    }
  }

  var state = Decoder(settings)
  var data = List<u8>(), buffer = [u8(0); 16_384], consumed = 0
  loop {
    invariant state.settings() == settings_of(stream) and 0 <= consumed <= stream.size
    invariant state.all_consumed() == stream[..consumed] and state.all_produced() == data
    decreases max_bytes - data.size

    prove state.all_consumed() + stream[consumed..] == stream
    progress = state.decode(stream[consumed..], edit buffer) catch e {
      fail :damaged(e.damage, consumed + e.consumed - 1)
    }

    if progress.produced > max_bytes - data.size { fail :too_large(max_bytes) }
    data.extend(buffer[..progress.produced])
    consumed += progress.consumed
    match progress.status {
      :needs_input => fail :truncated
      :needs_output => {}
      :finished => break
    }
  }

  if consumed < stream.size { fail :trailing_bytes(consumed) }
  data
}
