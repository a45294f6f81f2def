// Why a position's two neighbors in the sorted order have its longest match.

part of matches

// Whether the block is for the positions from `offset` on, and has the bytes around them.
spec fn Block.is_part_of(self, data: [u8], offset: Int) -> Bool {
  @start == min(offset, largest_window)
    and @end == @start + min(block_size, data.size - offset)
    and offset < data.size
    and @text == data[offset - @start..min(offset + block_size + longest_match, data.size)]
}

spec fn are_inverses(order: [i32], ranks: [i32], size: Int) -> Bool {
  order.size == size
    and ranks.size == size
    and (every rank in 0..size { 0 <= order[rank] < size and ranks[order[rank]] == rank })
    and every at in 0..size { 0 <= ranks[at] < size and order[ranks[at]] == at }
}

// Whether the suffixes are ranked by their first bytes, and then by the suffixes after those.
spec fn are_ranks(text: [u8], ranks: [i32]) -> Bool {
  opaque

  every a in 0..text.size {
    every b in 0..text.size { pair_is_ranked(text, ranks, a, b) }
  }
}

spec fn rank_of(ranks: [i32], at: Int) -> Int {
  if 0 <= at < ranks.size { ranks[at] } else { -1 }
}

spec fn pair_is_ranked(text: [u8], ranks: [i32], a: Int, b: Int) -> Bool {
  (first, second) = (byte_or_zero(text, a), byte_or_zero(text, b))
  (rank_of(ranks, a) < rank_of(ranks, b))
    == (first < second or (first == second and rank_of(ranks, a + 1) < rank_of(ranks, b + 1)))
}

proof fn ranks_compare(symbols: [i32], order: [i32], ranks: [i32], a: Int, b: Int) {
  require are_inverses(order, ranks, symbols.size), suffixes.is_in_order(symbols, order)
  require 0 <= a <= symbols.size, 0 <= b <= symbols.size
  claim (rank_of(ranks, a) < rank_of(ranks, b)) == suffixes.is_less(symbols, a, b)

  suffixes.order_is_total(symbols, a, b)
}

proof fn order_gives_ranks(text: [u8], symbols: [i32], order: [i32], ranks: [i32]) {
  require symbols.size == text.size, every at in 0..text.size { symbols[at] == text[at] }
  require suffixes.lists_all(order, text.size), suffixes.is_in_order(symbols, order)
  require ranks.size == text.size, every rank in 0..text.size { ranks[order[rank]] == rank }
  claim are_inverses(order, ranks, text.size) and are_ranks(text, ranks)

  prove every a in 0..text.size {
    every b in 0..text.size { pair_is_ranked(text, ranks, a, b) }
  } by {
    ranks_compare(symbols, order, ranks, a, b)
  }
}

// Whether the set has the ranks of the positions first..end.
spec fn Block.is_window(self, window: RankSet, first: Int, end: Int) -> Bool {
  every rank in 0..rank_set.capacity {
    window.has(rank) == (rank < @order.size and first <= @order[rank] < end)
  }
}

spec fn Block.is_lower(self, a: Int, b: Int) -> Bool { rank_of(@ranks, a) < rank_of(@ranks, b) }

// Whether `near` is no farther from `at` in the order than `far` is, on the same side.
spec fn Block.is_between(self, far: Int, near: Int, at: Int) -> Bool {
  (f, n, a) = (rank_of(@ranks, far), rank_of(@ranks, near), rank_of(@ranks, at))
  f <= n < a or f >= n > a
}

// A suffix that's between two others starts with all that they share.
proof fn Block.nearer_shares_more(self, far: Int, near: Int, at: Int, length: Int) {
  require 0 <= near < at, 0 <= length, @is_between(far, near, at)
  require repeats(@text, at, at + length, at - far)
  decreases length
  claim repeats(@text, at, at + length, at - near)

  if length > 0 {
    if length > 1 { @nearer_shares_more(far + 1, near + 1, at + 1, length - 1) }
  }
}

// Whether this is the rank in the window that's nearest to that of `at`, on one side.
spec fn Block.is_nearest(self, neighbor: Int?, at: Int, window_size: Int, is_lower: Bool) -> Bool {
  first = max(at - window_size, 0)
  (neighbor is none
      or (neighbor is some(rank)
        and 0 <= rank < @order.size
        and first <= @order[rank] < at
        and @is_lower(@order[rank], at) == is_lower))
    and every other in first..at {
      @is_lower(other, at) != is_lower
        or (neighbor is some(rank) and @is_between(other, @order[rank], at))
    }
}

proof fn Block.neighbors_are_nearest(
  self,
  window: RankSet,
  at: Int,
  window_size: Int,
  lower: Int?,
  higher: Int?,
) {
  require 0 <= at < @text.size, @is_window(window, at - window_size, at)
  require if lower is some(rank) { 0 <= rank < @ranks[at] and window.has(rank) }
  require if higher is some(rank) { @ranks[at] < rank < rank_set.capacity and window.has(rank) }
  require every rank in (lower else -1) + 1..@ranks[at] { not window.has(rank) }
  require every rank in @ranks[at] + 1..(higher else rank_set.capacity) { not window.has(rank) }
  claim @is_nearest(lower, at, window_size, true) and @is_nearest(higher, at, window_size, false)
}

// Whether the match is empty, or is real and from a suffix on that side.
spec fn Block.is_on_side(self, found: Match, at: Int, window_size: Int, is_lower: Bool) -> Bool {
  found.length == 0
    or (found.length <= longest_match
      and found.distance <= window_size
      and repeats(@text, at, at + found.length, found.distance)
      and @is_lower(at - found.distance, at) == is_lower)
}

// Whether the suffix with this rank is in reach of `at`, and starts with the same `length` bytes.
spec fn Block.shares(self, neighbor: Int?, at: Int, length: Int) -> Bool {
  neighbor is some(rank)
    and 0 <= rank < @order.size
    and at - @order[rank] <= largest_window
    and repeats(@text, at, at + length, at - @order[rank])
}

proof fn Block.neighbor_keeps_match(
  self,
  neighbor: Int?,
  at: Int,
  previous: Match,
  window_size: Int,
  is_lower: Bool,
) {
  require 0 <= at < @text.size, window_size <= largest_window
  require @is_nearest(neighbor, at, window_size, is_lower)
  require @is_on_side(previous, at - 1, window_size, is_lower)
  claim neighbor is none or @shares(neighbor, at, max(previous.length - 1, 0))

  if neighbor is some(rank) and previous.length > 1 {
    far = at - previous.distance
    @nearer_shares_more(far, @order[rank], at, previous.length - 1)
  }
}

// Whether the match is all that `at` shares with this neighbor.
spec fn Block.is_match_with(self, found: Match, neighbor: Int?, at: Int) -> Bool {
  if neighbor is some(rank) {
    @shares(neighbor, at, found.length)
      and found.distance == at - @order[rank]
      and found.length <= longest_match
      and (found.length == longest_match or not @shares(neighbor, at, found.length + 1))
  } else {
    found.length == 0
  }
}

proof fn Block.neighbors_have_longest(
  self,
  lower: Int?,
  higher: Int?,
  before: Match,
  after: Match,
  at: Int,
  window_size: Int,
) {
  require 0 <= at < @text.size
  require @is_nearest(lower, at, window_size, true), @is_match_with(before, lower, at)
  require @is_nearest(higher, at, window_size, false), @is_match_with(after, higher, at)

  best = if before.length >= after.length { before } else { after }
  claim best.is_longest(@text, at, window_size)
  claim @is_on_side(before, at, window_size, true) and @is_on_side(after, at, window_size, false)

  if best.length < longest_match {
    prove every distance in 1..=window_size {
      not repeats(@text, at, at + best.length + 1, distance)
    } by {
      if repeats(@text, at, at + best.length + 1, distance) {
        is_lower = @is_lower(at - distance, at)
        (neighbor, found) = if is_lower { (lower, before) } else { (higher, after) }
        if neighbor is some(rank) {
          @nearer_shares_more(at - distance, @order[rank], at, found.length + 1)
        }
      }
    }
  }
}

// The lowest bit where two words differ is in the first byte where they do.
proof fn difference_counts_bytes(data: [u8], a: Int, b: Int) {
  require 0 <= a, a + 8 <= data.size, 0 <= b, b + 8 <= data.size

  (x, y) = (data.load_le64(a), data.load_le64(b))
  same = (x ^ y).trailing_zeros() / 8
  claim (same < 8) == (x ^ y != 0)
  claim every i in b..b + same { data[i] == data[i - b + a] }
  claim same == 8 or data[a + same] != data[b + same]

  words_differ_at(x, y)
  prove every k in 0..8 {
    byte_of(x, k) == data[a + k] and byte_of(y, k) == data[b + k]
  }
}

proof fn words_differ_at(x: u64, y: u64) {
  same = (x ^ y).trailing_zeros() / 8
  claim (same < 8) == (x ^ y != 0) by bits
  claim every k in 0..8 { k > same or (byte_of(x, k) == byte_of(y, k)) == (k < same) } by bits
}
