// A sliding-window codec for small devices. Its decoder needs a few hundred bytes, and can pause at
// any input or output byte. src/format.stet describes the stream.

pub module

import ./src/decoder
import ./src/encoder
import ./src/format

pub type Settings = format.Settings
pub type WindowBits = format.WindowBits
pub type LengthBits = format.LengthBits

pub type Decoder = decoder.Decoder
pub type Progress = decoder.Progress
pub type Status = decoder.Status
pub type Damaged = decoder.Damaged
pub type Damage = decoder.Damage

// Every pair of widths that the format allows.
pub const all_settings: List<Settings> = format.all_settings

// Compresses data into the shortest stream that these settings allow.
pub fn encode(data: [u8], settings: Settings = Settings {}) -> List<u8> {
  // Even data with no repeats grows by only a bit for each byte, the header and the end marker.
  tested claim result.size <= data.size + data.size / 8 + 3

  encoder.encode(data, settings)
}
