// Sorts the suffixes of a text in linear time, by induced sorting (SA-IS).
//
// A suffix *rises* if it sorts before the next one, and otherwise falls. A *valley* is one that
// rises after one that falls. The order of the valleys determines the order of all the rest.

const empty: i32 = -1

// Returns where each suffix starts, from the least suffix to the greatest. Each symbol has to be in
// 0..alphabet_size.
pub fn sort(text: [i32], alphabet_size: Size) -> List<i32> {
  require text.size < 1 << 31
  claim terminates
  decreases text.size

  if text.is_empty() { return [] }
  var rises = List.filled(text.size, false)
  for at in reverse 0..text.size - 1 {
    rises[at] = (text[at] < text[at + 1]) | ((text[at] == text[at + 1]) & rises[at + 1])
  }

  // With the valleys in any order, this sorts each one as far as the next valley.
  starts = bucket_starts(text, alphabet_size)
  valleys = only_valleys(List.filled_by(text.size, at => i32(at)), rises)
  var sorted = only_valleys(induce(text, rises, starts, valleys), rises)

  // Any ties are settled by sorting a shorter text, which has a symbol for each valley.
  (names, name_count) = name_valleys(text, valleys, sorted)

  // allow(deep-input): each level has at most half the symbols of the one above.
  if name_count < valleys.size { sorted = sort(names, name_count).map(i => valleys[i]) }
  induce(text, rises, starts, sorted)
}

// The suffixes that begin with symbol s belong at starts[s]..starts[s + 1] in the order.
fn bucket_starts(text: [i32], alphabet_size: Size) -> List<i32> {
  var starts = List.filled(alphabet_size + 1, i32(0))
  for symbol in text { starts[symbol + 1] += 1 }
  for symbol in 0..alphabet_size { starts[symbol + 1] += starts[symbol] }
  starts
}

// This stores every position and keeps some, because a branch here would be hard to predict.
fn only_valleys(take positions: List<i32>, rises: [Bool]) -> List<i32> {
  // Position 0 is never a valley, which is why the recursion in `sort` ends.
  claim if (old positions).first() == 0 { result.size < old positions.size }

  var count = 0
  for i in 0..positions.size {
    at = positions[i]
    positions[count] = at
    if at > 0 { count += Int(rises[at] & (not rises[at - 1])) }
  }

  positions.truncate(count)
  positions
}

// Puts the valleys at the ends of their buckets. Then each suffix places the one before it: those
// that fall in a pass forward, and those that rise in a pass backward.
fn induce(text: [i32], rises: [Bool], starts: [i32], valleys: [i32]) -> List<i32> {
  var order = List.filled(text.size, empty), ends = copy starts[1..]
  for at in reverse valleys { put_last(edit order, edit ends[text[at]], at) }

  var fronts = copy starts
  last = i32(text.size - 1)
  put_first(edit order, edit fronts[text[last]], last)
  for i in 0..order.size {
    at = order[i] - 1
    if at >= 0 and not rises[at] { put_first(edit order, edit fronts[text[at]], at) }
  }

  ends.copy_from(starts[1..])
  for i in reverse 0..order.size {
    at = order[i] - 1
    if at >= 0 and rises[at] { put_last(edit order, edit ends[text[at]], at) }
  }

  order
}

inline fn put_first(edit order: [i32], edit front: i32, at: i32) {
  order[front] = at
  front += 1
}

inline fn put_last(edit order: [i32], edit end: i32, at: i32) {
  end -= 1
  order[end] = at
}

// Numbers the stretches from each valley to the next in sorted order, giving equal stretches the
// same number. Returns the numbers in the text's order, and how many different ones there are.
fn name_valleys(text: [i32], valleys: [i32], sorted: [i32]) -> (List<i32>, Size) {
  // No two valleys are adjacent, so half of a valley's position is enough to identify it.
  var indexes = List.filled(text.size / 2, empty)
  for i, at in valleys { indexes[at / 2] = i32(i) }

  var names = List.filled(valleys.size, empty), count = 0, previous = text[..0]
  for at in sorted {
    i = indexes[at / 2]
    stretch = if valleys.get(i + 1) is some(next) { text[at..next + 1] } else { text[at..] }
    if stretch != previous { count += 1 }
    names[i] = i32(count - 1)
    previous = stretch
  }

  (names, count)
}
