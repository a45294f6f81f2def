// Times the codec on whatever is in standard input.

import io
import tinywindow { Decoder, Differences, Settings }

const rounds = 3

fn decode_in_pieces(stream: [u8], settings: Settings, edit piece: [u8]) -> Int {
  var decoder = Decoder(settings), consumed = 0, produced = 0
  loop {
    progress = decoder.decode(stream[consumed..].first_items(piece.size), edit piece)
    consumed += progress.consumed
    produced += progress.produced
    if progress.status == :finished { return produced }
  }
}

// Prints the best speed of a few rounds, and the size that the work returned.
fn report<E>(name: Str, data_size: Size, work: fn() -> Int fails E) fails E {
  var best = 24h, size = 0
  for _ in 0..rounds {
    start = Clock.monotonic()
    size = work()
    best = min(best, Clock.monotonic() - start)
  }

  speed = F64(data_size) / best.float_seconds() / 1e6
  Console.print("  {name.pad_end(28)}{speed.to_fixed(1).pad_start(8)} MB/s, to {size} bytes")
}

fn main() {
  data = io.read_stdin()
  largest = Settings { window_bits: 15, length_bits: 8 }
  with_differences = Settings { differences: Differences { stride: 2, passes: 2 } }
  for settings in [Settings {}, largest, with_differences] {
    Console.print("{settings}")
    report("encode", data.size, () => tinywindow.encode(data, settings).size)
    stream = tinywindow.encode(data, settings)
    for piece_size in [1, 64, 4096, 1 << 20] {
      var piece = List.filled(piece_size, u8(0))
      report(
        "decode by {piece_size}",
        data.size,
        () => decode_in_pieces(stream, settings, edit piece),
      )
    }
  }

  Console.print("The ordinary settings")
  for limit in [512, 65_536] {
    report(
      "tune for {limit} bytes",
      data.size,
      () => tinywindow.tune(data, limit, tinywindow.ordinary_settings).encoded_size,
    )
  }

  // This is slow, so it gets only the start of the data.
  sample = data.first_items(256 << 10)
  Console.print("All settings")
  report("tune for 512 bytes", sample.size, () => tinywindow.tune(sample, 512).encoded_size)
}
