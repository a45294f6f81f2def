// Where each suffix may go in the order, and why there's always a free slot for it.

part of suffixes

// Whether the suffix at `at` rises. The last one falls, since the empty suffix is the least.
spec fn is_rising(text: [i32], at: Int) -> Bool {
  opaque

  decreases max(text.size - at, 0)

  if at < 0 or at + 1 >= text.size { return false }
  text[at] < text[at + 1] or (text[at] == text[at + 1] and is_rising(text, at + 1))
}

spec fn is_valley(text: [i32], at: Int) -> Bool {
  0 < at < text.size and is_rising(text, at) and not is_rising(text, at - 1)
}

spec fn are_rises(text: [i32], rises: [Bool]) -> Bool {
  rises.size == text.size and every at in 0..text.size { rises[at] == is_rising(text, at) }
}

spec fn fits_alphabet(text: [i32], alphabet_size: Int) -> Bool {
  text.size < 1 << 31 and every at in 0..text.size { 0 <= text[at] < alphabet_size }
}

// Each symbol's bucket has two halves, and the falling suffixes come first. This numbers the
// halves.
spec fn half_of(text: [i32], at: Int) -> Int {
  if 0 <= at < text.size { 2 * Int(text[at]) + Int(is_rising(text, at)) } else { 0 }
}

proof fn next_half(text: [i32], at: Int) {
  require 0 <= at < text.size
  claim if is_rising(text, at) {
    at + 1 < text.size and half_of(text, at) <= half_of(text, at + 1)
  } else {
    at + 1 == text.size or half_of(text, at) >= half_of(text, at + 1)
  }
}

// How many of the first `count` suffixes belong before this half.
spec fn count_before(text: [i32], half: Int, count: Int) -> Int {
  decreases max(count, 0)
  claim 0 <= result <= max(count, 0)

  if count <= 0 { return 0 }
  count_before(text, half, count - 1) + Int(half_of(text, count - 1) < half)
}

spec fn half_start(text: [i32], half: Int) -> Int {
  opaque

  claim 0 <= result <= text.size

  count_before(text, half, text.size)
}

spec fn half_from(text: [i32], slot: Int, half: Int) -> Int {
  opaque

  decreases max((1 << 32) - half, 0)
  claim if half_start(text, half) <= slot < half_start(text, 1 << 32) and half < 1 << 32 {
    half_start(text, result) <= slot < half_start(text, result + 1)
  }

  if half >= 1 << 32 or slot < half_start(text, half + 1) { return half }
  half_from(text, slot, half + 1)
}

// The half that a slot of the order is in.
spec fn half_at(text: [i32], slot: Int) -> Int {
  opaque

  half_from(text, slot, -(1 << 32))
}

proof fn slot_is_in_its_half(text: [i32], slot: Int) {
  require 0 <= slot < text.size

  about half_at(text, slot)
  claim half_start(text, half_at(text, slot)) <= slot < half_start(text, half_at(text, slot) + 1)
}

proof fn slot_is_before_half(text: [i32], slot: Int, half: Int) {
  require 0 <= slot < text.size
  claim (half_at(text, slot) < half) == (slot < half_start(text, half))
}

proof fn halves_are_in_order(text: [i32], slot: Int, later: Int) {
  require 0 <= slot < text.size, 0 <= later < text.size, half_at(text, slot) < half_at(text, later)
  claim slot < later
}

// A suffix's entry in `slots` is where it has been put in the order, or -1. This counts those of
// the first `count` suffixes that have been put in this half.
spec fn count_placed(text: [i32], slots: [Int], half: Int, count: Int) -> Int {
  decreases max(count, 0)
  claim result >= 0

  if count <= 0 or count > slots.size { return 0 }
  count_placed(text, slots, half, count - 1)
    + Int(half_of(text, count - 1) == half and slots[count - 1] >= 0)
}

spec fn placed(text: [i32], slots: [Int], half: Int) -> Int {
  opaque

  claim result >= 0

  count_placed(text, slots, half, text.size)
}

// A half is full exactly when all of its suffixes have been placed.
proof fn placed_fills_half(text: [i32], slots: [Int], half: Int) {
  require slots.size == text.size

  room = half_start(text, half + 1) - half_start(text, half)
  claim placed(text, slots, half) <= room
  claim (placed(text, slots, half) == room)
    == every at in 0..text.size { half_of(text, at) != half or slots[at] >= 0 }
  claim if every at in 0..text.size { half_of(text, at) != half or slots[at] < 0 } {
    placed(text, slots, half) == 0
  }
}

proof fn placed_adds_one(text: [i32], slots: [Int], at: Int, slot: Int, half: Int) {
  require slots.size == text.size, 0 <= at < slots.size, slots[at] < 0, slot >= 0
  claim placed(text, slots.with_item_at(at, slot), half)
    == placed(text, slots, half) + Int(half_of(text, at) == half)
}

// The next slot that a half gives out. Falling halves fill from the front, and rising ones from the
// back.
spec fn free_slot(text: [i32], slots: [Int], half: Int) -> Int {
  if half & 1 == 0 {
    half_start(text, half) + placed(text, slots, half)
  } else {
    half_start(text, half + 1) - placed(text, slots, half) - 1
  }
}

spec fn is_taken(text: [i32], slots: [Int], slot: Int) -> Bool {
  opaque

  half = half_at(text, slot)
  free = free_slot(text, slots, half)
  if half & 1 == 0 { slot < free } else { slot > free }
}

// Whether `order` and `slots` agree, and each placed suffix is in the taken part of its own half.
spec fn is_placement(text: [i32], order: [i32], slots: [Int]) -> Bool {
  opaque

  claim if result { order.size == text.size and slots.size == text.size }

  order.size == text.size
    and slots.size == text.size
    and (every at in 0..text.size { slots[at] < 0 or is_in_slot(text, order, slots, at) })
    and every slot in 0..text.size {
      not is_taken(text, slots, slot)
        or (0 <= order[slot] < text.size and slots[order[slot]] == slot)
    }
}

spec fn is_in_slot(text: [i32], order: [i32], slots: [Int], at: Int) -> Bool {
  0 <= at < slots.size
    and 0 <= slots[at] < order.size
    and order[slots[at]] == at
    and half_at(text, slots[at]) == half_of(text, at)
    and is_taken(text, slots, slots[at])
}

proof fn placed_is_in_slot(text: [i32], order: [i32], slots: [Int], at: Int) {
  require is_placement(text, order, slots), 0 <= at < text.size
  claim slots[at] < 0 or is_in_slot(text, order, slots, at)
}

proof fn taken_has_suffix(text: [i32], order: [i32], slots: [Int], slot: Int) {
  require is_placement(text, order, slots), 0 <= slot < text.size
  claim if is_taken(text, slots, slot) {
    0 <= order[slot] < text.size
      and slots[order[slot]] == slot
      and half_of(text, order[slot]) == half_at(text, slot)
  }

  claim every at in 0..text.size {
    if slots[at] == slot { is_taken(text, slots, slot) and order[slot] == at }
  }
}

proof fn nothing_is_placed(text: [i32], order: [i32], slots: [Int]) {
  require order.size == text.size,
    slots.size == text.size,
    every at in 0..text.size { slots[at] < 0 }
  claim is_placement(text, order, slots)

  prove every slot in 0..text.size { not is_taken(text, slots, slot) }
}

// A suffix that hasn't been placed has a free slot in its half, and taking it disturbs nothing.
proof fn free_slot_fits(text: [i32], order: [i32], slots: [Int], at: i32) {
  require is_placement(text, order, slots), 0 <= at < text.size, slots[at] < 0

  half = half_of(text, at)
  slot = free_slot(text, slots, half)
  after = slots.with_item_at(at, slot)
  claim 0 <= slot < text.size and half_at(text, slot) == half
  claim is_placement(text, order.with_item_at(slot, at), after)
  claim every other in 0..text.size {
    is_taken(text, after, other) == (other == slot or is_taken(text, slots, other))
  }

  claim not is_taken(text, slots, slot)

  placed_fills_half(text, slots, half)
  slot_is_before_half(text, slot, half)
  slot_is_before_half(text, slot, half + 1)
  prove every other in 0..text.size {
    is_taken(text, after, other) == (other == slot or is_taken(text, slots, other))
  } by {
    placed_adds_one(text, slots, at, slot, half_at(text, other))
  }
}

// The free slot is on the far side of every taken slot in its half.
proof fn free_slot_is_past(text: [i32], slots: [Int], slot: Int) {
  require is_taken(text, slots, slot)

  half = half_at(text, slot)
  claim if half & 1 == 0 {
    slot < free_slot(text, slots, half)
  } else {
    slot > free_slot(text, slots, half)
  }
}

// Whether `starts` is where each symbol's bucket starts.
spec fn are_starts(text: [i32], starts: [i32]) -> Bool {
  starts.size > 0
    and fits_alphabet(text, starts.size - 1)
    and every symbol in 0..starts.size { starts[symbol] == half_start(text, 2 * symbol) }
}

proof fn next_bucket_start(text: [i32], symbol: Int) {
  claim half_start(text, 2 * symbol + 2)
    == half_start(text, 2 * symbol) + text.count(each => each == symbol)
}
