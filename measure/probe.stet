// The calls that reported_memory.c needs.

import tinywindow { Decoder, Progress, Settings }

export fn decoder_memory(settings: Settings) -> Int { settings.decoder_memory() }

export fn encode(data: [u8], settings: Settings) -> List<u8> { tinywindow.encode(data, settings) }

export fn new_decoder(settings: Settings) -> Decoder { Decoder(settings) }

export fn reset_to(edit decoder: Decoder, settings: Settings) -> Bool {
  decoder.reset_to(settings) catch _ { return false }
  true
}

export fn decode(edit decoder: Decoder, input: [u8], edit output: [u8]) -> Progress {
  decoder.decode(input, edit output) catch _ { panic("the stream came from the encoder") }
}

export fn is_too_large(stream: [u8], max_bytes: Size) -> Bool {
  _ = tinywindow.decode(stream, max_bytes) catch e { return e is :too_large(_) }
  false
}
