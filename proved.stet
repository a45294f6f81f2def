// Rules about several calls, proved of the functions that callers import. Nothing runs this code.

import ./src/meaning { outcome }
import ./tinywindow { Damage, Decoder, Settings }

// How much input one call is given, and what its output holds beforehand. Either may be empty.
pub data Piece { input_size: Size, output: List<u8> }

pub type Stop = finished | truncated | damaged(Damage)

// All that a caller gets from a stream.
pub data Decoded { bytes: List<u8>, stop: Stop, consumed: Size }

spec fn Decoded.is_outcome(self, whole: meaning.Outcome) -> Bool {
  whole.bytes == @bytes and whole.size == @consumed and match @stop {
    :finished => whole.ending == :finished
    :truncated => whole.ending == :truncated
    :damaged(damage) => whole.ending == :damaged(damage)
  }
}

// Decodes in these pieces, and then one byte at a time. The decoder may have been used before.
pub fn decode_in_pieces(take decoder: Decoder, stream: [u8], pieces: [Piece]) -> Decoded {
  spec whole = outcome(stream, (old decoder).settings())

  claim terminates
  claim result.is_outcome(whole)

  decoder.reset()
  var bytes = List<u8>(), consumed: Size = 0, done: Size = 0
  loop {
    invariant decoder.settings() == (old decoder).settings()
    invariant consumed <= stream.size and done <= pieces.size and bytes.size <= whole.bytes.size
    invariant decoder.all_consumed() == stream[..consumed] and decoder.all_produced() == bytes
    decreases pieces.size - done + stream.size - consumed + whole.bytes.size - bytes.size

    var piece = Piece { input_size: 1, output: [0] }
    if done < pieces.size {
      piece = pieces[done]
      done += 1
    }

    input = stream[consumed..].first_items(piece.input_size)
    proof meaning.more_input_only_adds(decoder.all_consumed() + input, stream, decoder.settings())
    prove if consumed + input.size == stream.size { decoder.all_consumed() + input == stream }
    progress = decoder.decode(input, edit piece.output) catch e {
      bytes.extend(piece.output[..e.produced])
      return Decoded { bytes, stop: :damaged(e.damage), consumed: consumed + e.consumed }
    }

    bytes.extend(piece.output[..progress.produced])
    consumed += progress.consumed
    if progress.status == :finished { return Decoded { bytes, stop: :finished, consumed } }
    if progress.status == :needs_input and consumed == stream.size {
      return Decoded { bytes, stop: :truncated, consumed }
    }
  }
}

// The bytes, the ending and the input used are the same however the input and output are divided.
// That's so for any stream, even a damaged one.
pub proof fn division_makes_no_difference(
  decoder: Decoder,
  stream: [u8],
  one_way: [Piece],
  another: [Piece],
) {
  claim decode_in_pieces(decoder, stream, one_way) == decode_in_pieces(decoder, stream, another)
}

// If a stream is cut before its end, it gives some of its own bytes, and then asks for more input.
pub proof fn cut_short_never_finishes(decoder: Decoder, stream: [u8], size: Size, pieces: [Piece]) {
  whole = decode_in_pieces(decoder, stream, [])

  require size <= stream.size

  claim if size < whole.consumed {
    cut = decode_in_pieces(decoder, stream[..size], pieces)
    cut.stop == :truncated and cut.bytes.is_prefix_of(whole.bytes)
  }

  meaning.more_input_only_adds(stream[..size], stream, decoder.settings())
  if size < whole.consumed {
    meaning.cut_short_is_truncated(stream, decoder.settings(), size)
  }
}
