// The header, which holds a stream's settings. It ends with the widths byte, and if the settings
// ask for differences, the differences byte comes before that. format.stet describes both.

import ./format { Differences, LengthBits, Passes, Settings, Widths, WindowBits }

pub const widths_byte_bits = 8

// This stands in for the differences byte of a header that has none. It's never written.
pub const no_differences: u8 = 0

pub fn to_differences_byte(differences: Differences?) -> u8 {
  claim from_differences_byte(result) == differences
  claim (result == no_differences) == (differences is none)

  asked = differences else return no_differences
  16 * (asked.stride - 1) + asked.passes
}

pub fn from_differences_byte(byte: u8) -> Differences? {
  Differences { stride: byte / 16 + 1, passes: try Passes.of(byte % 16) }
}

pub fn to_widths_byte(widths: Widths) -> u8 {
  claim from_widths_byte(result) == widths

  widths.window_bits + 16 * widths.length_bits
}

pub fn from_widths_byte(byte: u8) -> Widths? {
  Widths { window_bits: try WindowBits.of(byte % 16), length_bits: try LengthBits.of(byte / 16) }
}

pub type HeaderError = truncated | wrong_byte(offset: Int)

// Returns the settings in the header that starts this stream.
pub fn parse(stream: [u8]) -> Settings fails HeaderError {
  differences = from_differences_byte(stream.first() else fail :truncated)
  Widths { window_bits, length_bits } = if differences is none {
    widths_at(stream, 0)
  } else {
    widths_at(stream, 1)
  }

  Settings { window_bits, length_bits, differences }
}

fn widths_at(stream: [u8], offset: Size) -> Widths fails HeaderError {
  from_widths_byte(stream.get(offset) else fail :truncated) else fail :wrong_byte(offset)
}
