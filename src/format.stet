// The stream's format, and the settings that shape it.
//
// A stream is a row of fields, packed lowest bit first. It has a header, any number of literals and
// matches, and an end marker. The header is the widths byte, after a differences byte if the
// settings ask for differences.
//
//   differences byte  passes (4 bits), stride - 1 (4 bits)
//   widths byte       window_bits (4 bits), length_bits (4 bits)
//   literal           0, a byte (8 bits)
//   match             1, length - min_length + 1 (length_bits), distance - 1 (window_bits)
//   end               1, 0 (length_bits), and zeros up to a whole byte
//
// A match repeats `length` bytes, starting `distance` bytes back. It may be longer than its
// distance, and then repeats its own output. There's no checksum.
//
// An ordinary stream is one that starts at the widths byte. So a stream with differences is the
// differences byte, and then the ordinary stream of the differences. A byte's low four bits say
// which of the two it is, since passes is at most 2 and window_bits is at least 4.

pub const literal_bits = 9

// The most that window_size() and max_length() can be, for any settings.
pub const largest_window = 1 << 15
pub const longest_match = 257

// The size of a Decoder, apart from its block. test/reported_memory.sh measures it.
internal const decoder_state_size = 40

pub type WindowBits = u8 where 4 <= it <= 15
pub type LengthBits = u8 where 1 <= it <= 8
pub type Stride = u8 where 1 <= it <= 16
pub type Passes = u8 where 1 <= it <= 2

// How far back a match starts.
pub type Distance = u16 where it >= 1

// A pass replaces each byte with itself minus the one that's `stride` before it, modulo 256. Bytes
// before the start count as 0. For a table of numbers, the stride is the size of one entry.
pub data Differences { stride: Stride, passes: Passes = 1 }

// The bytes of recent sums that a decoder keeps in order to undo them.
internal fn Differences.sums_size(self) -> Size { Int(@stride) * @passes }

// The widths of a match's two fields. Wider ones reach farther and repeat more, but make every
// match cost more. With `differences`, those are packed in place of the data, which suits a table
// of numbers. Only length_bits doesn't affect the decoder's memory.
pub data Settings {
  window_bits: WindowBits = 8,
  length_bits: LengthBits = 4,
  differences: Differences? = none,
}

// The bytes in the decoder's window, which is also the farthest that a match can reach.
pub fn Settings.window_size(self) -> Size { @widths().window_size() }

// The exact bytes of a Decoder's state in a native build, and of the one block that it asks for,
// which holds its window and what it needs to undo any differences. An allocator may add to that.
pub fn Settings.decoder_memory(self) -> Size {
  claim result
    == 40 + pow2(@window_bits) + match @differences {
      some(differences) => Int(differences.stride) * differences.passes
      none => 0
    }

  decoder_state_size + @block_size()
}

// The part of that which is on the heap: the window, and then the recent sums.
internal fn Settings.block_size(self) -> Size {
  @window_size() + (@differences?.sums_size() else 0)
}

// The shortest match, which is the shortest that takes fewer bits than its bytes would as literals.
pub fn Settings.min_length(self) -> Size {
  claim (result - 1) * literal_bits <= match_bits(@widths()) < result * literal_bits

  @widths().min_length()
}

// The longest match. A longer repeat takes several.
pub fn Settings.max_length(self) -> Size {
  claim @min_length() <= result <= longest_match

  @widths().max_length()
}

// The part of the settings that shapes the tokens. The sizes below are worked out only here.
// Settings passes three of them on to users, and its claims about those hold for any Widths.
pub data Widths { window_bits: WindowBits, length_bits: LengthBits }

internal fn Settings.widths(self) -> Widths {
  Widths { window_bits: @window_bits, length_bits: @length_bits }
}

pub fn Widths.window_size(self) -> Size { 1 << Int(@window_bits) }

pub fn Widths.min_length(self) -> Size { match_bits(self) / literal_bits + 1 }

pub fn Widths.max_length(self) -> Size { @min_length() + (1 << Int(@length_bits)) - 2 }

pub fn match_bits(widths: Widths) -> Size { end_bits(widths) + Int(widths.window_bits) }

pub fn end_bits(widths: Widths) -> Size { 1 + Int(widths.length_bits) }

// Those without differences, ordered by length_bits, and then by window_bits.
pub const ordinary_settings: List<Settings> =
  List.filled_by(96, n => Settings { window_bits: u8(n % 12 + 4), length_bits: u8(n / 12 + 1) })

// Ordered by passes, and then by stride.
const all_differences: List<Differences> =
  List.filled_by(32, n => Differences { stride: u8(n % 16 + 1), passes: u8(n / 16 + 1) })

// The ordinary settings, and then those again with each kind of differences.
pub const all_settings: List<Settings> = ordinary_settings
  + all_differences.flat_map(differences => {
    ordinary_settings.map(settings => Settings { ..settings, differences })
  })

pub type Damage = wrong_header | bad_distance | bad_padding

pub Damage is Shown {
  fn text(self) -> Text {
    match self {
      :wrong_header => "the stream's header doesn't give the expected settings"
      :bad_distance => "a match reaches back before the start of the data"
      :bad_padding => "the bits after the end marker aren't zero"
    }
  }
}
