// A sliding-window codec for small devices. Its decoder needs a few hundred bytes, and can pause at
// any input or output byte. src/format.stet describes the stream.

pub module

import ./src/format

pub type Settings = format.Settings
pub type WindowBits = format.WindowBits
pub type LengthBits = format.LengthBits

// Every pair of widths that the format allows.
pub const all_settings: List<Settings> = format.all_settings
