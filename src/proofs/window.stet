// What the decoder's window holds.

part of decoder

// The byte that came `back` bytes before this call's output.
spec fn Machine.recalled(self, back: Int) -> u8 {
  at = @window_next - back
  byte_or_zero(@block, if at >= 0 { at } else { at + @window_size() })
}

// The byte that came `distance` before output[at], which may be from an earlier call.
spec fn Machine.byte_before(self, output: [u8], at: Int, distance: Int) -> u8 {
  if at < distance { @recalled(distance - at) } else { byte_or_zero(output, at - distance) }
}

// Whether the window has the end of data[..count], or as much of it as fits.
spec fn Machine.remembers(self, data: [u8], count: Int) -> Bool {
  0 <= count <= data.size
    and @window_filled() == min(count, @window_size())
    and every back in 1..=@window_filled() { @recalled(back) == data[count - back] }
}

// Whether output[..count] is the data from `offset` on.
spec fn starts_with_data(output: [u8], count: Int, data: [u8], offset: Int) -> Bool {
  0 <= count <= output.size
    and 0 <= offset
    and offset + count <= data.size
    and every i in 0..count { output[i] == data[offset + i] }
}

// If the data repeats, then copying a match into output[start..] gives more of it.
proof fn Machine.copy_gives_data(
  self,
  data: [u8],
  offset: Int,
  output: [u8],
  start: Int,
  distance: Int,
) {
  require @remembers(data, offset), starts_with_data(output, start, data, offset)
  require distance <= @window_size(), repeats(data, offset + start, offset + output.size, distance)
  require every i in start..output.size { output[i] == @byte_before(output, i, distance) }
  claim starts_with_data(output, output.size, data, offset)

  prove every i in 0..output.size { output[i] == data[offset + i] }
}
