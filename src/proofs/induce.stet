// Why the two passes of `induce` place every suffix, and each by the one that follows it.

part of suffixes

// Whether the list has each valley once, and nothing else.
spec fn lists_valleys(text: [i32], valleys: [i32]) -> Bool {
  (every i in 0..valleys.size {
    is_valley(text, valleys[i]) and index_in(valleys, valleys[i]) == i
  }) and every at in 0..text.size { not is_valley(text, at) or index_in(valleys, at) >= 0 }
}

// Whether each symbol's cursor is at the free slot of its falling half, or just after that of its
// rising half.
spec fn are_cursors(text: [i32], slots: [Int], cursors: [i32], count: Int, side: Int) -> Bool {
  count <= cursors.size and every symbol in 0..count {
    cursors[symbol] == free_slot(text, slots, 2 * symbol + side) + side
  }
}

proof fn cursor_moves(text: [i32], slots: [Int], cursors: [i32], count: Int, side: Int, at: Int) {
  require slots.size == text.size, 0 <= at < text.size, slots[at] < 0, fits_alphabet(text, count)
  require are_cursors(text, slots, cursors, count, side), side == Int(is_rising(text, at))

  slot = free_slot(text, slots, half_of(text, at))

  require 0 <= slot < text.size

  claim are_cursors(
    text,
    slots.with_item_at(at, slot),
    cursors.with_item_at(text[at], i32(slot + 1 - side)),
    count,
    side,
  )

  prove every symbol in 0..count {
    placed(text, slots.with_item_at(at, slot), 2 * symbol + side)
      == placed(text, slots, 2 * symbol + side) + Int(symbol == text[at])
  } by {
    placed_adds_one(text, slots, at, slot, 2 * symbol + side)
  }
}

// While no suffix of one side has been placed, that side's cursors are at the edges of the buckets.
proof fn cursors_start(text: [i32], slots: [Int], starts: [i32], side: Int) {
  require are_starts(text, starts), slots.size == text.size, 0 <= side <= 1
  require every at in 0..text.size { Int(is_rising(text, at)) != side or slots[at] < 0 }
  claim are_cursors(text, slots, starts[side..], starts.size - 1, side)
}

spec fn is_empty_elsewhere(text: [i32], order: [i32], slots: [Int]) -> Bool {
  every slot in 0..order.size { is_taken(text, slots, slot) or order[slot] == empty }
}

// The suffix's slot, or -1 for the empty suffix.
spec fn slot_of(slots: [Int], at: Int) -> Int {
  if 0 <= at < slots.size { slots[at] } else { -1 }
}

// Whether the suffixes of one side that have been placed in the same half are in the same order as
// the suffixes after them.
spec fn follows_next(text: [i32], slots: [Int], side: Bool) -> Bool {
  opaque

  every a in 0..text.size {
    every b in 0..text.size { pair_follows_next(text, slots, side, a, b) }
  }
}

spec fn pair_follows_next(text: [i32], slots: [Int], side: Bool, a: Int, b: Int) -> Bool {
  if is_rising(text, a) == side and half_of(text, a) == half_of(text, b) {
    if 0 <= slot_of(slots, a) < slot_of(slots, b) { slot_of(slots, a + 1) < slot_of(slots, b + 1) }
  }
}

// The forward pass has read the slots before `done`.
spec fn is_forward_pass(text: [i32], slots: [Int], done: Int) -> Bool {
  follows_next(text, slots, false) and every at in 0..text.size {
    is_rising(text, at)
      or (slot_of(slots, at) >= 0) == (at + 1 == text.size or 0 <= slot_of(slots, at + 1) < done)
  }
}

proof fn forward_pass_steps(text: [i32], order: [i32], slots: [Int], done: Int) {
  require is_placement(text, order, slots), is_empty_elsewhere(text, order, slots)
  require 0 <= done < text.size, text.size < 1 << 31, is_forward_pass(text, slots, done)

  at = order[done] - 1
  slot = free_slot(text, slots, half_of(text, at))
  claim -2 <= at < text.size - 1
  claim if at >= 0 and not is_rising(text, at) {
    slots[at] < 0 and is_forward_pass(text, slots.with_item_at(at, slot), done + 1)
  } else {
    is_forward_pass(text, slots, done + 1)
  }

  taken_has_suffix(text, order, slots, done)
  if at >= 0 and not is_rising(text, at) {
    prove slots[at + 1] == done and slots[at] < 0
    free_slot_fits(text, order, slots, i32(at))

    // The pass has yet to read the slot that it writes.
    next_half(text, at)
    free_slot_is_past(text, slots, done)
    prove slot > done

    prove every other in 0..text.size {
      half_of(text, other) != half_of(text, at) or slots[other] < slot
    }

    unfold follows_next(text, slots, false)
  }
}

// Each falling suffix leads through others to a valley, or to the text's end.
proof fn forward_pass_places(text: [i32], order: [i32], slots: [Int], at: Int) {
  require is_placement(text, order, slots), is_forward_pass(text, slots, text.size)
  require every valley in 0..text.size { not is_valley(text, valley) or slots[valley] >= 0 }
  require 0 <= at < text.size, not is_rising(text, at)
  decreases text.size - at
  claim slots[at] >= 0

  if at + 1 < text.size {
    if not is_rising(text, at + 1) { forward_pass_places(text, order, slots, at + 1) }
  }
}

// The backward pass writes over the valleys, so it starts as if they'd never been placed.
spec fn without_rising(text: [i32], slots: [Int]) -> [Int] {
  opaque

  claim result.size == slots.size
  claim every at in 0..slots.size {
    result[at] == if is_rising(text, at) { -1 } else { slots[at] }
  }

  range_list(0, slots.size).map(at => if is_rising(text, at) { -1 } else { slots[at] })
}

// The backward pass has read the slots from `done` on.
spec fn is_backward_pass(text: [i32], slots: [Int], done: Int) -> Bool {
  follows_next(text, slots, true) and every at in 0..text.size {
    (slot_of(slots, at) >= 0) == (not is_rising(text, at) or slot_of(slots, at + 1) >= done)
  }
}

proof fn backward_pass_starts(text: [i32], order: [i32], slots: [Int]) {
  require is_placement(text, order, slots)
  require every at in 0..text.size { is_rising(text, at) or slots[at] >= 0 }

  after = without_rising(text, slots)
  claim is_placement(text, order, after) and is_backward_pass(text, after, text.size)

  prove every slot in 0..text.size {
    is_taken(text, after, slot) == (half_at(text, slot) & 1 == 0)
      and (half_at(text, slot) & 1 != 0 or is_taken(text, slots, slot))
  } by {
    placed_fills_half(text, after, half_at(text, slot))
  }
}

// If the pass reaches a slot that isn't taken, it has read every suffix of that half and the later
// ones. So that half is full, which is why this never happens.
proof fn gap_is_after_all(text: [i32], order: [i32], slots: [Int], slot: Int, at: Int) {
  require is_placement(text, order, slots), is_backward_pass(text, slots, slot + 1)
  require 0 <= slot < text.size, half_at(text, slot) & 1 == 1, not is_taken(text, slots, slot)
  require 0 <= at < text.size, half_of(text, at) >= half_at(text, slot)
  decreases text.size - at
  claim slots[at] > slot

  if is_rising(text, at) { gap_is_after_all(text, order, slots, slot, at + 1) }
  if half_of(text, at) > half_at(text, slot) { halves_are_in_order(text, slot, slots[at]) }
}

proof fn backward_pass_finds_no_gap(text: [i32], order: [i32], slots: [Int], slot: Int) {
  require is_placement(text, order, slots), is_backward_pass(text, slots, slot + 1)
  require 0 <= slot < text.size
  claim is_taken(text, slots, slot)

  half = half_at(text, slot)
  if not is_taken(text, slots, slot) {
    prove every at in 0..text.size { half_of(text, at) != half or slots[at] >= 0 } by {
      if half_of(text, at) == half and is_rising(text, at) {
        gap_is_after_all(text, order, slots, slot, at)
      }
    }
  }
}

proof fn backward_pass_steps(text: [i32], order: [i32], slots: [Int], next: Int) {
  require is_placement(text, order, slots), is_backward_pass(text, slots, next + 1)
  require 0 <= next < text.size, text.size < 1 << 31

  at = order[next] - 1
  slot = free_slot(text, slots, half_of(text, at))
  claim -1 <= at < text.size - 1
  claim if at >= 0 and is_rising(text, at) {
    slots[at] < 0 and is_backward_pass(text, slots.with_item_at(at, slot), next)
  } else {
    is_backward_pass(text, slots, next)
  }

  backward_pass_finds_no_gap(text, order, slots, next)
  taken_has_suffix(text, order, slots, next)
  if at >= 0 and is_rising(text, at) {
    prove slots[at + 1] == next and slots[at] < 0
    free_slot_fits(text, order, slots, i32(at))

    // The pass has yet to read the slot that it writes.
    next_half(text, at)
    free_slot_is_past(text, slots, next)
    prove slot < next

    prove every other in 0..text.size {
      half_of(text, other) != half_of(text, at) or slots[other] < 0 or slots[other] > slot
    } by {
      placed_is_in_slot(text, order, slots, other)
    }

    unfold follows_next(text, slots, true)
  }
}

proof fn backward_pass_places(text: [i32], slots: [Int], at: Int) {
  require slots.size == text.size, is_backward_pass(text, slots, 0), 0 <= at < text.size
  decreases text.size - at
  claim slots[at] >= 0

  if is_rising(text, at) { backward_pass_places(text, slots, at + 1) }
}

// Whether the valleys, and no other rising suffixes, have been placed, in the list's order.
spec fn has_valleys(text: [i32], slots: [Int], valleys: [i32], from: Int) -> Bool {
  slots.size == text.size
    and (every at in 0..text.size {
      not is_rising(text, at) or (slots[at] >= 0) == (index_in(valleys, at) >= from)
    })
    and every a in 0..text.size {
      every b in 0..text.size {
        if half_of(text, a) == half_of(text, b)
            and from <= index_in(valleys, a) < index_in(valleys, b) {
          slots[a] < slots[b]
        }
      }
    }
}
