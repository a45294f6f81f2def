// Prints the memory that a decoder reports, and then what it really takes, which is how much the
// process grows for each of many live ones. Freed blocks would be used again, so each run measures
// just one setting. The arguments are window_bits, and then any stride and passes.
// test/allocator_overhead.sh runs it for every size of block. It isn't in test/, where stet would
// take it for a script of its own.

import io
import tinywindow { Decoder, Differences, Settings }

// The process can grow by 2 MB at a time, so it takes this much to measure to within about 2%.
const sample_bytes = 128 << 20

fn resident_bytes() -> Int {
  report = io.read("/proc/self/smaps_rollup").utf8_lossy()
  (_, rest) = report.cut_text("Rss:")
  kilobytes = rest?.words().first()?.to_int() else panic("the kernel gives no resident size")
  1024 * kilobytes
}

fn bytes_taken(settings: Settings) -> Int {
  // A page only counts once it's written to, so each decoder fills its window. That's much quicker
  // without differences, and the reset that brings them back writes the rest of the block.
  quick = Settings { window_bits: settings.window_bits, length_bits: 8 }
  stream = tinywindow.encode(List.filled(settings.window_size(), u8(1)), quick)

  // The spare input and room let all of it take the fast path.
  padded = concat([stream, List.filled(32, u8(0))])
  var output = List.filled(settings.window_size() + 32, u8(0))

  before = resident_bytes()
  count = sample_bytes / settings.decoder_memory()
  var decoders = List<Decoder>()
  decoders.reserve(count)
  for _ in 0..count {
    var decoder = Decoder(settings)
    decoder.reset_to(quick)
    _ = decoder.decode(padded, edit output)
    decoder.reset_to(settings)
    decoders.push(decoder)
  }

  (resident_bytes() - before).ceil_div(decoders.size)
}

fn main() {
  settings = match Env.args().map(word => u8(word.to_int() else panic("give numbers"))) {
    [window_bits] => Settings { window_bits }
    [window_bits, stride, passes] => Settings {
      window_bits,
      differences: Differences { stride, passes },
    }
    else => panic("give window_bits, and then any stride and passes")
  }

  Console.print("{settings.decoder_memory()} {bytes_taken(settings)}")
}
