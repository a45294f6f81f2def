// Turns data into the differences between its neighbors, and back again a piece at a time.

import ./format { Differences, Stride }
import ./meaning { sums }

pub fn of(data: [u8], differences: Differences) -> List<u8> {
  claim result.size == data.size
  claim result == meaning.differences_of(data, differences)

  once = subtract(data, differences.stride)
  if differences.passes == 1 { once } else { subtract(once, differences.stride) }
}

fn subtract(bytes: [u8], stride: Stride) -> List<u8> {
  claim result.size == bytes.size
  claim result == meaning.one_pass(bytes, stride)

  List.filled_by(bytes.size, i => if i < stride { bytes[i] } else { bytes[i] -% bytes[i - stride] })
}

// Turns the next piece of the differences into data. `recent` starts as zeros, and carries the last
// `stride` sums of each pass from one piece to the next. Any bytes after those aren't used.
// `earlier` is the pieces before this one.
pub fn undo(
  edit piece: [u8],
  edit recent: [u8],
  differences: Differences,
  earlier: ProofOnly<List<u8>>,
) {
  require recent.size >= differences.sums_size()
  proved require has_recent_sums(recent, earlier, differences)
  claim has_recent_sums(recent, earlier + old piece, differences)
  claim meaning.data_of(earlier + old piece, differences)
    == meaning.data_of(earlier, differences) + piece

  stride = differences.stride
  add_back(edit piece, edit recent[..stride], earlier)
  if differences.passes == 2 {
    add_back(edit piece, edit recent[stride..2 * stride], proof_only(sums(earlier, stride)))
  }
}

// Undoes one pass, whose stride is the size of `recent`.
fn add_back(edit piece: [u8], edit recent: [u8], earlier: ProofOnly<List<u8>>) {
  spec whole = sums(earlier + old piece, recent.size)

  require recent.size >= 1
  proved require is_end_of(recent, sums(earlier, recent.size))
  claim is_end_of(recent, whole) and whole == sums(earlier, recent.size) + piece

  stride = recent.size
  count = min(stride, piece.size)
  proof meaning.start_gives_start_of_sums(earlier, earlier + piece, stride)
  for i in 0..count {
    // The bytes before i are sums, and the rest are still differences.
    invariant every j in 0..i { piece[j] == whole[earlier.size + j] }
      and every j in i..piece.size { piece[j] == (old piece)[j] }

    proof meaning.sum_at(earlier + old piece, stride, earlier.size + i)
    piece[i] = piece[i] +% recent[i]
  }

  for i in count..piece.size {
    invariant every j in 0..i { piece[j] == whole[earlier.size + j] }
    invariant every j in i..piece.size { piece[j] == (old piece)[j] }

    proof meaning.sum_at(earlier + old piece, stride, earlier.size + i)
    piece[i] = piece[i] +% piece[i - stride]
  }

  recent.copy_items(count, 0, stride - count)
  recent[stride - count..].copy_from(piece[piece.size - count..])
}

// Whether `recent` is what `undo` needs in order to go on after these differences.
pub spec fn has_recent_sums(recent: [u8], earlier: [u8], differences: Differences) -> Bool {
  stride = Int(differences.stride)
  once = sums(earlier, stride)
  recent.size >= stride * differences.passes
    and is_end_of(recent[..stride], once)
    and (differences.passes == 1 or is_end_of(recent[stride..2 * stride], sums(once, stride)))
}

// Whether `recent` is the last of the bytes, with zeros for any that are before the start.
spec fn is_end_of(recent: [u8], bytes: [u8]) -> Bool {
  every i in 0..recent.size {
    recent[i] == byte_or_zero(bytes, bytes.size - recent.size + i)
  }
}
