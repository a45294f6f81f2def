// Sorts the suffixes of a text in linear time, by induced sorting (SA-IS).
//
// A suffix *rises* if it sorts before the next one, and otherwise falls. A *valley* is one that
// rises after one that falls. The order of the valleys determines the order of all the rest.

part proofs/buckets, proofs/induce

const empty: i32 = -1

// Returns where each suffix starts, from the least suffix to the greatest. Each symbol has to be in
// 0..alphabet_size.
pub fn sort(text: [i32], alphabet_size: Size) -> List<i32> {
  require text.size < 1 << 31
  claim terminates
  decreases text.size

  if text.is_empty() { return [] }
  var rises = List.filled(text.size, false)
  for at in reverse 0..text.size - 1 {
    rises[at] = (text[at] < text[at + 1]) | ((text[at] == text[at + 1]) & rises[at + 1])
  }

  // With the valleys in any order, this sorts each one as far as the next valley.
  starts = bucket_starts(text, alphabet_size)
  valleys = only_valleys(List.filled_by(text.size, at => i32(at)), rises)
  var sorted = only_valleys(induce(text, rises, starts, valleys), rises)

  // Any ties are settled by sorting a shorter text, which has a symbol for each valley.
  (names, name_count) = name_valleys(text, valleys, sorted)

  // allow(deep-input): each level has at most half the symbols of the one above.
  if name_count < valleys.size { sorted = sort(names, name_count).map(i => valleys[i]) }
  induce(text, rises, starts, sorted)
}

// The suffixes that begin with symbol s belong at starts[s]..starts[s + 1] in the order.
fn bucket_starts(text: [i32], alphabet_size: Size) -> List<i32> {
  proved require fits_alphabet(text, alphabet_size) and alphabet_size < 1 << 31
  claim never panics
  claim are_starts(text, result) and result.size == alphabet_size + 1

  var starts = List.filled(alphabet_size + 1, i32(0))
  for done, symbol in text {
    invariant starts[0] == 0
    invariant every other in 0..alphabet_size {
      starts[other + 1] == text[..done].count(each => each == other)
    }

    starts[symbol + 1] += 1
  }

  proof first_bucket_start(text)
  for symbol in 0..alphabet_size {
    invariant every other in 0..=symbol { starts[other] == half_start(text, 2 * other) }
    invariant every other in symbol..alphabet_size {
      starts[other + 1] == text.count(each => each == other)
    }

    proof next_bucket_start(text, symbol)
    starts[symbol + 1] += starts[symbol]
  }

  starts
}

// This stores every position and keeps some, because a branch here would be hard to predict.
fn only_valleys(take positions: List<i32>, rises: [Bool]) -> List<i32> {
  // Position 0 is never a valley, which is why the recursion in `sort` ends.
  claim if (old positions).first() == 0 { result.size < old positions.size }

  var count = 0
  for i in 0..positions.size {
    at = positions[i]
    positions[count] = at
    if at > 0 { count += Int(rises[at] & (not rises[at - 1])) }
  }

  positions.truncate(count)
  positions
}

// Puts the valleys at the ends of their buckets. Then each suffix places the one before it: those
// that fall in a pass forward, and those that rise in a pass backward.
fn induce(text: [i32], rises: [Bool], starts: [i32], valleys: [i32]) -> List<i32> {
  proved require text.size > 0 and are_rises(text, rises) and are_starts(text, starts)
  proved require lists_valleys(text, valleys)
  claim never panics

  var order = List.filled(text.size, empty)
  var slots: ProofOnly<List<Int>> = proof_only(text.map(_ => -1))
  proof nothing_is_placed(text, order, slots)
  place_valleys(text, starts, valleys, edit order, edit slots)
  place_falling(text, rises, starts, edit order, edit slots)

  spec halfway = slots
  proof backward_pass_starts(text, order, slots)
  slots = proof_only(without_rising(text, slots))
  place_rising(text, rises, starts, edit order, edit slots)
  order
}

// For the proof, `slots` says where each suffix has been put.
fn place_valleys(
  text: [i32],
  starts: [i32],
  valleys: [i32],
  edit order: [i32],
  edit slots: ProofOnly<List<Int>>,
) {
  proved require are_starts(text, starts) and lists_valleys(text, valleys)
  proved require is_placement(text, order, slots)
  proved require every at in 0..text.size { slots[at] < 0 and order[at] == empty }
  claim never panics
  claim is_placement(text, order, slots) and is_empty_elsewhere(text, order, slots)
  claim has_valleys(text, slots, valleys, 0)
  claim every at in 0..text.size { is_rising(text, at) or slots[at] < 0 }

  var ends = copy starts[1..]
  proof cursors_start(text, slots, starts, 1)
  for i, at in reverse valleys {
    invariant is_placement(text, order, slots) and is_empty_elsewhere(text, order, slots)
    invariant are_cursors(text, slots, ends, starts.size - 1, 1)
    invariant has_valleys(text, slots, valleys, i)
    invariant every other in 0..text.size { is_rising(text, other) or slots[other] < 0 }

    prove is_valley(text, at) and index_in(valleys, at) == i and slots[at] < 0
    proof {
      free_slot_fits(text, order, slots, at)
      cursor_moves(text, slots, ends, starts.size - 1, 1, at)
    }

    prove every other in 0..text.size {
      half_of(text, other) != half_of(text, at)
        or slots[other] < 0
        or slots[other] >= ends[text[at]]
    } by {
      placed_is_in_slot(text, order, slots, other)
      if slots[other] >= 0 { free_slot_is_past(text, slots, slots[other]) }
    }

    slots = proof_only(slots.with_item_at(at, free_slot(text, slots, half_of(text, at))))
    put_last(edit order, edit ends[text[at]], at)
  }
}

fn place_falling(
  text: [i32],
  rises: [Bool],
  starts: [i32],
  edit order: [i32],
  edit slots: ProofOnly<List<Int>>,
) {
  proved require text.size > 0 and are_rises(text, rises) and are_starts(text, starts)
  proved require is_placement(text, order, slots) and is_empty_elsewhere(text, order, slots)
  proved require every at in 0..text.size { (slots[at] >= 0) == is_valley(text, at) }
  claim never panics
  claim is_placement(text, order, slots) and follows_next(text, slots, false)
  claim every at in 0..text.size {
    if is_rising(text, at) { slots[at] == (old slots)[at] } else { slots[at] >= 0 }
  }

  var fronts = copy starts
  last = i32(text.size - 1)
  proof {
    next_half(text, last)
    cursors_start(text, slots, starts, 0)
    free_slot_fits(text, order, slots, last)
    cursor_moves(text, slots, fronts, starts.size - 1, 0, last)
    forward_pass_starts(text, slots, free_slot(text, slots, half_of(text, last)))
  }

  slots = proof_only(slots.with_item_at(last, free_slot(text, slots, half_of(text, last))))
  put_first(edit order, edit fronts[text[last]], last)
  for i in 0..order.size {
    invariant is_placement(text, order, slots) and is_empty_elsewhere(text, order, slots)
    invariant are_cursors(text, slots, fronts, starts.size - 1, 0)
    invariant is_forward_pass(text, slots, i)
    invariant every at in 0..text.size { not is_rising(text, at) or slots[at] == (old slots)[at] }

    proof forward_pass_steps(text, order, slots, i)
    at = order[i] - 1
    if at >= 0 and not rises[at] {
      proof {
        free_slot_fits(text, order, slots, at)
        cursor_moves(text, slots, fronts, starts.size - 1, 0, at)
      }

      slots = proof_only(slots.with_item_at(at, free_slot(text, slots, half_of(text, at))))
      put_first(edit order, edit fronts[text[at]], at)
    }
  }

  prove every at in 0..text.size { is_rising(text, at) or slots[at] >= 0 } by {
    if not is_rising(text, at) { forward_pass_places(text, order, slots, at) }
  }
}

fn place_rising(
  text: [i32],
  rises: [Bool],
  starts: [i32],
  edit order: [i32],
  edit slots: ProofOnly<List<Int>>,
) {
  proved require are_rises(text, rises) and are_starts(text, starts)
  proved require is_placement(text, order, slots) and is_backward_pass(text, slots, text.size)
  proved require every at in 0..text.size { not is_rising(text, at) or slots[at] < 0 }
  claim never panics
  claim is_placement(text, order, slots) and follows_next(text, slots, true)
  claim every at in 0..text.size {
    slots[at] >= 0 and (is_rising(text, at) or slots[at] == (old slots)[at])
  }

  var ends = copy starts[1..]
  proof cursors_start(text, slots, starts, 1)
  for i in reverse 0..order.size {
    invariant is_placement(text, order, slots) and is_backward_pass(text, slots, i)
    invariant are_cursors(text, slots, ends, starts.size - 1, 1)
    invariant every at in 0..text.size { is_rising(text, at) or slots[at] == (old slots)[at] }

    proof backward_pass_steps(text, order, slots, i)
    at = order[i] - 1
    if at >= 0 and rises[at] {
      proof {
        free_slot_fits(text, order, slots, at)
        cursor_moves(text, slots, ends, starts.size - 1, 1, at)
      }

      slots = proof_only(slots.with_item_at(at, free_slot(text, slots, half_of(text, at))))
      put_last(edit order, edit ends[text[at]], at)
    }
  }

  prove every at in 0..text.size { slots[at] >= 0 } by { backward_pass_places(text, slots, at) }
}

inline fn put_first(edit order: [i32], edit front: i32, at: i32) {
  order[front] = at
  front += 1
}

inline fn put_last(edit order: [i32], edit end: i32, at: i32) {
  end -= 1
  order[end] = at
}

// Numbers the stretches from each valley to the next in sorted order, giving equal stretches the
// same number. Returns the numbers in the text's order, and how many different ones there are.
fn name_valleys(text: [i32], valleys: [i32], sorted: [i32]) -> (List<i32>, Size) {
  // No two valleys are adjacent, so half of a valley's position is enough to identify it.
  var indexes = List.filled(text.size / 2, empty)
  for i, at in valleys { indexes[at / 2] = i32(i) }

  var names = List.filled(valleys.size, empty), count = 0, previous = text[..0]
  for at in sorted {
    i = indexes[at / 2]
    stretch = if valleys.get(i + 1) is some(next) { text[at..next + 1] } else { text[at..] }
    if stretch != previous { count += 1 }
    names[i] = i32(count - 1)
    previous = stretch
  }

  (names, count)
}
