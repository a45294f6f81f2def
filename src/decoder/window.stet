// The circular window, which is the start of the block and holds what earlier calls wrote.

part of decoder

// Fills output[start..], each byte with the one that's `distance` before it.
fn Machine.copy_match(self, edit output: [u8], start: Size, distance: Distance) {
  require distance <= @window_size()
  claim every i in 0..min(start, output.size) { output[i] == (old output)[i] }
  claim every i in start..output.size { output[i] == @byte_before(output, i, distance) }

  size = @window_size()
  var to = start
  while to < min(distance, output.size) {
    invariant to == start or start <= to <= min(distance, output.size)

    from = @window_index(distance - to)
    count = min(min(distance, output.size) - to, size - from)
    output[to..to + count].copy_from(@block[from..from + count])
    to += count
  }

  for i in to..output.size { output[i] = output[i - distance] }
}

// How many of the window's bytes are from this stream.
inline fn Machine.window_filled(self) -> Size {
  if @stage == :wrapped { @window_size() } else { @window_next }
}

// Where the window has the byte that came `back` bytes before this call's output.
inline fn Machine.window_index(self, back: Size) -> Size {
  if back <= @window_next { @window_next - back } else { @window_next - back + @window_size() }
}

// Adds a call's output to the window.
fn Machine.remember(edit self, written: [u8]) {
  claim @window_filled() == min((old self).window_filled() + written.size, @window_size())
  claim every back in 1..=@window_size() {
    @recalled(back) == (old self).byte_before(written, written.size, back)
  }

  claim @stage == old @stage or (written.size > 0 and @stage == :wrapped)
  claim @recent_sums() == (old self).recent_sums()

  size = @window_size()
  if @window_next + written.size < size {
    @block[@window_next..@window_next + written.size].copy_from(written)
    @window_next += u16(written.size)
    return
  }

  kept = written.last_items(size)
  before_wrap = size - @window_next
  @block[@window_next..size].copy_from(kept[..before_wrap])
  @window_next = u16(kept.size - before_wrap)
  @block[..@window_next].copy_from(kept[before_wrap..])
  @stage = :wrapped
}
