// Checks a stream's header against the decoder's settings. It can pause between the two bytes.

part of decoder

fn first_stage(differences_byte: u8) -> Stage {
  if differences_byte == no_differences { :widths_byte } else { :differences_byte }
}

inline fn Machine.is_past_header(self) -> Bool { Int(@stage) >= Int(Stage.filling) }

// Consumes what's left of the header. Returns false if the input ends first.
inline fn Machine.read_header(edit self, input: [u8], edit at: Cursor) -> Bool fails Damage {
  spec stream = old @history.consumed + input
  spec before = old @history.consumed.size

  proved require at == Cursor {} and @has_stage_for(stream, before) and not @is_past_header()
  claim at.consumed <= input.size and at.produced == 0
  claim @has_stage_for(stream, before + at.consumed)
  claim if fails damage { damage == :wrong_header and @stage == :wrong_header }
  claim if succeeds and result {
    @stage == :filling and before + at.consumed == @ordinary_start() + 1
  }

  claim if succeeds and not result {
    at.consumed == input.size and @stage is :differences_byte | :widths_byte
  }

  if @stage == :differences_byte {
    if not @expect_byte(@differences_byte, :widths_byte, input, edit at) { return false }
  }

  if @stage == :widths_byte {
    if not @expect_byte(header.to_widths_byte(@widths), :filling, input, edit at) { return false }
  }

  if @stage == :wrong_header { fail :wrong_header }
  true
}

// Consumes one byte of the header, and moves on to `next` if it's the expected one. Returns false
// if there's no input.
inline fn Machine.expect_byte(
  edit self,
  expected: u8,
  next: Stage,
  input: [u8],
  edit at: Cursor,
) -> Bool {
  byte = input.get(at.consumed) else return false
  at.consumed += 1
  @stage = if byte == expected { next } else { :wrong_header }
  true
}
