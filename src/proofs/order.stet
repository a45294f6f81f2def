// Why `induce` sorts.

part of suffixes

pub proof fn order_is_total(text: [i32], a: Int, b: Int) {
  require 0 <= a <= text.size, 0 <= b <= text.size
  decreases text.size - a
  claim is_less(text, a, b) == (a != b and not is_less(text, b, a))

  if a < text.size and b < text.size { order_is_total(text, a + 1, b + 1) }
}

proof fn halves_sort(text: [i32], a: Int, b: Int) {
  require 0 <= a < text.size, 0 <= b < text.size, half_of(text, a) < half_of(text, b)
  decreases text.size - a
  claim is_less(text, a, b)

  if text[a] == text[b] and a + 1 < text.size { halves_sort(text, a + 1, b + 1) }
}

proof fn same_start_is_skipped(text: [i32], a: Int, b: Int, count: Int) {
  require 0 <= a, 0 <= b, 0 <= count, a + count <= text.size, b + count <= text.size
  require every at in a..a + count { text[at] == text[at - a + b] }
  decreases count
  claim is_less(text, a, b) == is_less(text, a + count, b + count)

  if count > 0 { same_start_is_skipped(text, a, b, count - 1) }
}

// Just after the first valley that's after `at`, or the text's end if there's none.
spec fn stretch_end(text: [i32], at: Int) -> Int {
  opaque

  decreases max(text.size - at, 0)
  claim if at < text.size { at < result <= text.size }
  claim result == text.size or (result > at + 1 and is_valley(text, result - 1))
  claim every between in at + 1..result - 1 { not is_valley(text, between) }

  if at + 1 >= text.size { return text.size }
  if is_valley(text, at + 1) { at + 2 } else { stretch_end(text, at + 1) }
}

spec fn stretch_at(text: [i32], at: Int) -> [i32] {
  opaque

  if 0 <= at < text.size { text[at..stretch_end(text, at)] } else { [] }
}

// Where `induce` read a suffix, to place the one before it. A valley was read where it was first
// put.
spec fn read_at(text: [i32], first: [Int], slots: [Int], at: Int) -> Int {
  slot_of(if is_valley(text, at) { first } else { slots }, at)
}

// Whether the slots are in order of their halves, and then of where the next suffixes were read.
spec fn is_induced(text: [i32], first: [Int], slots: [Int]) -> Bool {
  opaque

  claim if result { slots.size == text.size }

  slots.size == text.size and every a in 0..text.size {
    every b in 0..text.size { pair_is_induced(text, first, slots, a, b) }
  }
}

spec fn pair_is_induced(text: [i32], first: [Int], slots: [Int], a: Int, b: Int) -> Bool {
  slot_of(slots, a) >= 0
    and read_at(text, first, slots, a) >= 0
    and (slot_of(slots, a) != slot_of(slots, b) or a == b)
    and if half_of(text, a) < half_of(text, b) {
      slot_of(slots, a) < slot_of(slots, b)
        and read_at(text, first, slots, a) < read_at(text, first, slots, b)
    } else if half_of(text, a) == half_of(text, b) and slot_of(slots, a) < slot_of(slots, b) {
      read_at(text, first, slots, a + 1) < read_at(text, first, slots, b + 1)
    } else {
      true
    }
}

proof fn induced_pair(text: [i32], first: [Int], slots: [Int], a: Int, b: Int) {
  require is_induced(text, first, slots), 0 <= a < text.size, 0 <= b < text.size
  claim pair_is_induced(text, first, slots, a, b) and pair_is_induced(text, first, slots, b, a)
}

// `first` is the slots after the forward pass, and `slots` is after the backward one.
proof fn passes_induce(text: [i32], first_order: [i32], first: [Int], order: [i32], slots: [Int]) {
  require is_placement(text, first_order, first), follows_next(text, first, false)
  require is_placement(text, order, slots), follows_next(text, slots, true)
  require every at in 0..text.size { slots[at] >= 0 }
  require every at in 0..text.size { is_rising(text, at) or slots[at] == first[at] }
  require every at in 0..text.size { not is_valley(text, at) or first[at] >= 0 }
  claim is_induced(text, first, slots)

  prove every a in 0..text.size {
    every b in 0..text.size { pair_is_induced(text, first, slots, a, b) }
  } by {
    if half_of(text, a) < half_of(text, b) { halves_are_in_order(text, slots[a], slots[b]) }
  }
}

// If the valleys were put in their true order, then so is everything.
proof fn induced_is_sorted(
  text: [i32],
  valleys: [i32],
  first: [Int],
  slots: [Int],
  a: Int,
  b: Int,
) {
  require is_induced(text, first, slots), has_valleys(text, first, valleys, 0)
  require lists_valleys(text, valleys), is_in_order(text, valleys)
  require 0 <= a < text.size, 0 <= b < text.size, slot_of(slots, a) < slot_of(slots, b)
  decreases text.size - a
  claim is_less(text, a, b)

  // Suffixes in different halves of buckets sort as those halves do.
  if half_of(text, a) < half_of(text, b) {
    halves_sort(text, a, b)
    return
  }

  if a + 1 == text.size { return }

  // The next suffixes are in order by their halves, or as valleys, or else by induction.
  if half_of(text, a + 1) >= half_of(text, b + 1) and not is_valley(text, a + 1) {
    induced_is_sorted(text, valleys, first, slots, a + 1, b + 1)
  }
}

// However the valleys were put, two suffixes can only be out of order if everything from one to the
// other has the same stretch.
proof fn induced_sorts_stretches(text: [i32], first: [Int], slots: [Int], a: Int, x: Int, b: Int) {
  require is_induced(text, first, slots)
  require 0 <= a < text.size, 0 <= x < text.size, 0 <= b < text.size
  require slot_of(slots, a) <= slot_of(slots, x) < slot_of(slots, b)
  decreases text.size - a
  claim is_less(text, a, b) or stretch_at(text, x) == stretch_at(text, b)

  induced_pair(text, first, slots, a, x)
  induced_pair(text, first, slots, x, b)
  if half_of(text, a) < half_of(text, b) {
    halves_sort(text, a, b)
    return
  }

  if a + 1 == text.size { return }

  induced_pair(text, first, slots, a + 1, x + 1)
  induced_pair(text, first, slots, x + 1, b + 1)
  if half_of(text, a + 1) < half_of(text, b + 1) { return }

  if not is_valley(text, a + 1) {
    induced_sorts_stretches(text, first, slots, a + 1, x + 1, b + 1)
  }
}

// Whether the positions are in their true order, apart from runs that have the same stretch.
spec fn is_in_order_by_stretch(text: [i32], positions: [i32]) -> Bool {
  opaque

  every k in 0..positions.size {
    every j in 0..k {
      every i in 0..=j {
        is_less_or_tied(text, positions[i], positions[j], positions[k])
      }
    }
  }
}

spec fn is_less_or_tied(text: [i32], a: Int, between: Int, b: Int) -> Bool {
  opaque

  is_less(text, a, b) or stretch_at(text, between) == stretch_at(text, b)
}

// All that `induce` claims.
proof fn induced_order(text: [i32], valleys: [i32], first: [Int], order: [i32], slots: [Int]) {
  require is_induced(text, first, slots), is_placement(text, order, slots)
  require has_valleys(text, first, valleys, 0), lists_valleys(text, valleys)
  require every at in 0..text.size { slots[at] >= 0 }
  claim lists_all(order, text.size) and is_in_order_by_stretch(text, order)
  claim if is_in_order(text, valleys) { is_in_order(text, order) }

  prove every slot in 0..text.size {
    0 <= order[slot] < text.size and slots[order[slot]] == slot
  } by {
    placed_fills_half(text, slots, half_at(text, slot))
  }

  prove every k in 0..order.size {
    every j in 0..k {
      every i in 0..=j { is_less_or_tied(text, order[i], order[j], order[k]) }
    }
  } by {
    induced_sorts_stretches(text, first, slots, order[i], order[j], order[k])
  }

  if is_in_order(text, valleys) {
    prove every j in 0..order.size {
      every i in 0..j { is_less(text, order[i], order[j]) }
    } by {
      induced_is_sorted(text, valleys, first, slots, order[i], order[j])
    }
  }
}
