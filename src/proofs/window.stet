// What the decoder's window holds.

part of decoder

// The byte that came `back` bytes before this call's output.
spec fn Machine.recalled(self, back: Int) -> u8 {
  at = @window_next - back
  byte_or_zero(@window, if at >= 0 { at } else { at + @window.size })
}

// The byte that came `distance` before output[at], which may be from an earlier call.
spec fn Machine.byte_before(self, output: [u8], at: Int, distance: Int) -> u8 {
  if at < distance { @recalled(distance - at) } else { byte_or_zero(output, at - distance) }
}
