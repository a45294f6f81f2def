// Sorts the suffixes of a text in linear time, by induced sorting (SA-IS).
//
// A suffix *rises* if it sorts before the next one, and otherwise falls. A *valley* is one that
// rises after one that falls. The order of the valleys determines the order of all the rest.

part proofs/buckets, proofs/induce, proofs/names, proofs/order

const empty: i32 = -1

// Whether the suffix at `a` sorts before the one at `b`.
pub spec fn is_less(text: [i32], a: Int, b: Int) -> Bool {
  opaque

  decreases max(text.size - a, 0)

  if a < 0 or b < 0 or b >= text.size { return false }
  a >= text.size or text[a] < text[b] or (text[a] == text[b] and is_less(text, a + 1, b + 1))
}

pub spec fn is_in_order(text: [i32], positions: [i32]) -> Bool {
  every j in 0..positions.size {
    every i in 0..j { is_less(text, positions[i], positions[j]) }
  }
}

// Where a list has this position, or -1.
pub spec fn index_in(positions: [i32], at: Int) -> Int {
  opaque

  claim -1 <= result < positions.size and (result < 0 or positions[result] == at)
  claim result >= 0 or every i in 0..positions.size { positions[i] != at }

  positions.find_where(each => each == at) else -1
}

// Whether the list has each of 0..size once, and nothing else.
pub spec fn lists_all(positions: [i32], size: Int) -> Bool {
  positions.size == size
    and (every i in 0..size {
      0 <= positions[i] < size and index_in(positions, positions[i]) == i
    })
    and every at in 0..size { index_in(positions, at) >= 0 }
}

// Returns where each suffix starts, from the least suffix to the greatest. Each symbol has to be in
// 0..alphabet_size. Each level of the recursion has at most half the symbols of the one above, and
// `size_bits` counts that down, so that its depth has a proved limit.
pub fn sort(text: [i32], alphabet_size: Size, size_bits: Size = 31) -> List<i32> {
  require size_bits <= 31 and text.size < 1 << size_bits
  proved require fits_alphabet(text, alphabet_size) and alphabet_size < 1 << 31
  claim terminates
  claim lists_all(result, text.size) and is_in_order(text, result)
  decreases size_bits

  if text.is_empty() { return [] }
  rises = find_rises(text)

  // With the valleys in any order, this sorts each one as far as the next valley.
  starts = bucket_starts(text, alphabet_size)
  valleys = only_valleys(List.filled_by(text.size, at => i32(at)), rises, proof_only(text))
  rough_order = induce(text, rises, starts, valleys)
  spec rough = rough_order
  var sorted = only_valleys(rough_order, rises, proof_only(text))
  prove is_increasing(valleys)
  proof {
    valleys_keep_stretch_order(text, rough, sorted)
    valley_lists_have_one_size(text, valleys, sorted)
    valleys_are_few(text, valleys)
  }

  // Any ties are settled by sorting a shorter text, which has a symbol for each valley.
  (names, name_count) = name_valleys(text, valleys, sorted)
  if name_count < valleys.size {
    name_order = sort(names, name_count, size_bits - 1)
    sorted = name_order.map(i => valleys[i])
    proof sorted_names_sort_valleys(text, valleys, names, name_order, sorted)
  }

  induce(text, rises, starts, sorted)
}

fn find_rises(text: [i32]) -> List<Bool> {
  require text.size > 0
  claim are_rises(text, result)

  var rises = List.filled(text.size, false)
  for at in reverse 0..text.size - 1 {
    rises[at] = (text[at] < text[at + 1]) | ((text[at] == text[at + 1]) & rises[at + 1])
  }

  rises
}

// The suffixes that begin with symbol s belong at starts[s]..starts[s + 1] in the order.
fn bucket_starts(text: [i32], alphabet_size: Size) -> List<i32> {
  proved require fits_alphabet(text, alphabet_size) and alphabet_size < 1 << 31
  claim never panics
  claim are_starts(text, result) and result.size == alphabet_size + 1

  var starts = List.filled(alphabet_size + 1, i32(0))
  for done, symbol in text {
    invariant starts[0] == 0
    invariant every other in 0..alphabet_size {
      starts[other + 1] == text[..done].count(each => each == other)
    }

    starts[symbol + 1] += 1
  }

  for symbol in 0..alphabet_size {
    invariant every other in 0..=symbol { starts[other] == half_start(text, 2 * other) }
    invariant every other in symbol..alphabet_size {
      starts[other + 1] == text.count(each => each == other)
    }

    proof next_bucket_start(text, symbol)
    starts[symbol + 1] += starts[symbol]
  }

  starts
}

// This stores every position and keeps some, because a branch here would be hard to predict.
fn only_valleys(take positions: List<i32>, rises: [Bool], text: ProofOnly<List<i32>>) -> List<i32> {
  proved require lists_all(positions, text.size) and are_rises(text, rises)
  claim lists_valleys(text, result) and keeps_order(old positions, result)

  // Position 0 is never a valley.
  claim if (old positions).first() == 0 { result.size < old positions.size }

  spec all = positions
  var count = 0
  for i in 0..positions.size {
    invariant 0 <= count <= i and (count < i or i == 0 or all[0] != 0)
    invariant every k in i..all.size { positions[k] == all[k] }
    invariant every k in 0..count {
      is_valley(text, positions[k]) and index_in(all, positions[k]) < i
    }

    invariant keeps_order(all, positions[..count])
    invariant every k in 0..i {
      not is_valley(text, all[k]) or positions[..count].has(all[k])
    }

    at = positions[i]
    positions[count] = at
    if at > 0 { count += Int(rises[at] & (not rises[at - 1])) }
  }

  positions.truncate(count)
  positions
}

// Puts the valleys at the ends of their buckets. Then each suffix places the one before it: those
// that fall in a pass forward, and those that rise in a pass backward.
fn induce(text: [i32], rises: [Bool], starts: [i32], valleys: [i32]) -> List<i32> {
  proved require text.size > 0 and are_rises(text, rises) and are_starts(text, starts)
  proved require lists_valleys(text, valleys)
  claim never panics
  claim lists_all(result, text.size) and is_in_order_by_stretch(text, result)
  claim if is_in_order(text, valleys) { is_in_order(text, result) }

  var order = List.filled(text.size, empty)
  var slots: ProofOnly<List<Int>> = proof_only(text.map(_ => -1))
  proof nothing_is_placed(text, order, slots)
  place_valleys(text, starts, valleys, edit order, edit slots)
  place_falling(text, rises, starts, edit order, edit slots)

  spec (first_order, first) = (order, slots)
  proof backward_pass_starts(text, order, slots)
  slots = proof_only(without_rising(text, slots))
  place_rising(text, rises, starts, edit order, edit slots)
  proof {
    passes_induce(text, first_order, first, order, slots)
    induced_order(text, valleys, first, order, slots)
  }

  order
}

// For the proof, `slots` says where each suffix has been put.
fn place_valleys(
  text: [i32],
  starts: [i32],
  valleys: [i32],
  edit order: [i32],
  edit slots: ProofOnly<List<Int>>,
) {
  proved require are_starts(text, starts) and lists_valleys(text, valleys)
  proved require is_placement(text, order, slots)
  proved require every at in 0..text.size { slots[at] < 0 and order[at] == empty }
  claim never panics
  claim is_placement(text, order, slots) and is_empty_elsewhere(text, order, slots)
  claim has_valleys(text, slots, valleys, 0)
  claim every at in 0..text.size { is_rising(text, at) or slots[at] < 0 }

  var ends = copy starts[1..]
  for i, at in reverse valleys {
    // The valleys that have been placed so far keep the order that they were given in.
    invariant has_valleys(text, slots, valleys, i)

    proof {
      free_slot_fits(text, order, slots, at)
      cursor_moves(text, slots, ends, starts.size - 1, 1, at)
    }

    prove every other in 0..text.size {
      half_of(text, other) != half_of(text, at)
        or slots[other] < 0
        or slots[other] >= ends[text[at]]
    }

    slots = proof_only(slots.with_item_at(at, free_slot(text, slots, half_of(text, at))))
    put_last(edit order, edit ends[text[at]], at)
  }
}

fn place_falling(
  text: [i32],
  rises: [Bool],
  starts: [i32],
  edit order: [i32],
  edit slots: ProofOnly<List<Int>>,
) {
  proved require text.size > 0 and are_rises(text, rises) and are_starts(text, starts)
  proved require is_placement(text, order, slots) and is_empty_elsewhere(text, order, slots)
  proved require every at in 0..text.size { (slots[at] >= 0) == is_valley(text, at) }
  claim never panics
  claim is_placement(text, order, slots) and follows_next(text, slots, false)
  claim every at in 0..text.size {
    if is_rising(text, at) { slots[at] == (old slots)[at] } else { slots[at] >= 0 }
  }

  var fronts = copy starts
  last = i32(text.size - 1)
  proof {
    cursors_start(text, slots, starts, 0)
    free_slot_fits(text, order, slots, last)
    cursor_moves(text, slots, fronts, starts.size - 1, 0, last)
  }

  slots = proof_only(slots.with_item_at(last, free_slot(text, slots, half_of(text, last))))
  put_first(edit order, edit fronts[text[last]], last)
  for i in 0..order.size {
    invariant is_placement(text, order, slots) and is_empty_elsewhere(text, order, slots)
    invariant is_forward_pass(text, slots, i)
    invariant every at in 0..text.size { not is_rising(text, at) or slots[at] == (old slots)[at] }

    proof forward_pass_steps(text, order, slots, i)
    at = order[i] - 1
    if at >= 0 and not rises[at] {
      proof {
        free_slot_fits(text, order, slots, at)
        cursor_moves(text, slots, fronts, starts.size - 1, 0, at)
      }

      slots = proof_only(slots.with_item_at(at, free_slot(text, slots, half_of(text, at))))
      put_first(edit order, edit fronts[text[at]], at)
    }
  }

  prove every at in 0..text.size { is_rising(text, at) or slots[at] >= 0 } by {
    if not is_rising(text, at) { forward_pass_places(text, order, slots, at) }
  }
}

fn place_rising(
  text: [i32],
  rises: [Bool],
  starts: [i32],
  edit order: [i32],
  edit slots: ProofOnly<List<Int>>,
) {
  proved require are_rises(text, rises) and are_starts(text, starts)
  proved require is_placement(text, order, slots) and is_backward_pass(text, slots, text.size)
  proved require every at in 0..text.size { not is_rising(text, at) or slots[at] < 0 }
  claim never panics
  claim is_placement(text, order, slots) and follows_next(text, slots, true)
  claim every at in 0..text.size {
    slots[at] >= 0 and (is_rising(text, at) or slots[at] == (old slots)[at])
  }

  var ends = copy starts[1..]
  for i in reverse 0..order.size {
    // A rising suffix has been placed exactly when the pass has read the one after it.
    invariant is_placement(text, order, slots) and is_backward_pass(text, slots, i)
    invariant every at in 0..text.size { is_rising(text, at) or slots[at] == (old slots)[at] }

    proof backward_pass_steps(text, order, slots, i)
    at = order[i] - 1
    if at >= 0 and rises[at] {
      proof {
        free_slot_fits(text, order, slots, at)
        cursor_moves(text, slots, ends, starts.size - 1, 1, at)
      }

      slots = proof_only(slots.with_item_at(at, free_slot(text, slots, half_of(text, at))))
      put_last(edit order, edit ends[text[at]], at)
    }
  }

  prove every at in 0..text.size { slots[at] >= 0 } by { backward_pass_places(text, slots, at) }
}

inline fn put_first(edit order: [i32], edit front: i32, at: i32) {
  order[front] = at
  front += 1
}

inline fn put_last(edit order: [i32], edit end: i32, at: i32) {
  end -= 1
  order[end] = at
}

// Numbers the stretches from each valley to the next in sorted order, giving equal stretches the
// same number. Returns the numbers in the text's order, and how many different ones there are.
fn name_valleys(text: [i32], valleys: [i32], sorted: [i32]) -> (List<i32>, Size) {
  proved require text.size < 1 << 31 and lists_valleys(text, valleys) and is_increasing(valleys)
  proved require lists_valleys(text, sorted) and is_in_order_by_stretch(text, sorted)
  proved require valleys.size == sorted.size and valleys.size < 1 << 31
  claim never panics
  claim are_names(text, valleys, result.0) and fits_alphabet(result.0, result.1)
  claim result.1 < sorted.size or is_in_order(text, sorted)

  // No two valleys are adjacent, so half of a valley's position is enough to identify it.
  var indexes = List.filled(text.size / 2, empty)
  for i, at in valleys {
    invariant every k in 0..i { indexes[valleys[k] / 2] == k }

    indexes[at / 2] = i32(i)
  }

  var names = List.filled(valleys.size, empty), count = 0, previous = text[..0]
  spec var given: List<Int> = [], run = 0
  for done, at in sorted {
    invariant given.size == done and is_named_so_far(text, sorted, given, run, count)
    invariant previous == if done == 0 { [] } else { stretch_at(text, sorted[done - 1]) }

    prove index_in(valleys, at) >= 0 and indexes[at / 2] == index_in(valleys, at)
    i = indexes[at / 2]
    proof stretch_is_to_next(text, valleys, i)
    stretch = if valleys.get(i + 1) is some(next) { text[at..next + 1] } else { text[at..] }
    proof naming_steps(text, sorted, given, run, count, stretch != previous)
    spec run = if stretch != previous { done } else { run }
    if stretch != previous { count += 1 }
    names[i] = i32(count - 1)
    spec given = given + [count - 1]
    previous = stretch
  }

  proof naming_ends(text, valleys, sorted, names, given, run, count)
  (names, count)
}
