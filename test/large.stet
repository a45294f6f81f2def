// Tunes, encodes and decodes an 8 MB image with built code. It spans many of the match finder's
// blocks, and has the kinds of table that tend to make one slow.

import random
import tinywindow { Decoder, Differences, Settings }

const section_size = 2 << 20

fn image() -> List<u8> {
  var rng = random.new(1)
  sparse =
    List.filled_by(section_size, _ => u8(if rng.below(200) == 0 { rng.below(256) } else { 0 }))
  counters = List.filled_by(section_size, at => u32(at / 4 % 7000).be_bytes()[at % 4])
  erased = List.filled(section_size, u8(0xff))
  concat([sparse, counters, rng.bytes(section_size), erased])
}

fn decode_bytewise(edit decoder: Decoder, stream: [u8], settings: Settings) -> List<u8> {
  decoder.reset_to(settings)
  var data = List<u8>(), byte = [u8(0)], offset = 0
  loop {
    progress = decoder.decode(stream[offset..].first_items(1), edit byte)
    offset += progress.consumed
    data.extend(byte[..progress.produced])
    if progress.status == :finished { return data }
    if progress.consumed + progress.produced == 0 { panic("the decoder is stuck") }
  }
}

fn check(edit decoder: Decoder, data: [u8], limit: Int, candidates: [Settings]) {
  tuning = tinywindow.tune(data, limit, candidates)
  stream = tinywindow.encode(data, tuning.settings)
  if stream.size != tuning.encoded_size { panic("the tuner's size is wrong") }
  if tinywindow.decode(stream) != data { panic("decoding it whole gave other bytes") }
  if decode_bytewise(edit decoder, stream, tuning.settings) != data {
    panic("decoding by bytes gave other bytes")
  }
}

fn main() {
  data = image()

  // One decoder takes all of the streams in turn.
  var decoder =
    Decoder(Settings { window_bits: 15, differences: Differences { stride: 16, passes: 2 } })
  for limit in [300, 40_000] {
    check(edit decoder, data, limit, tinywindow.ordinary_settings)
  }

  // All of the settings would take minutes on the whole image, so it gets two kinds of differences,
  // and they all get the place where its counters start.
  kinds = [Differences { stride: 4 }, Differences { stride: 16, passes: 2 }]
  for differences in kinds {
    check(edit decoder, data, 40_000, [Settings { window_bits: 15, differences }])
  }

  check(
    edit decoder,
    data[section_size - 50_000..section_size + 200_000],
    40_000,
    tinywindow.all_settings,
  )
}
