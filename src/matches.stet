// Finds the longest match at every position of the data, in linear time.
//
// Of all the suffixes that start in the window, the one that shares most with a position's own is
// next to it in sorted order. So the suffixes are sorted once, for any size of window, and the
// window is a set of their ranks.

part proofs/matches

import ./format { Distance, largest_window, longest_match }
import ./meaning { repeats }
import ./rank_set { RankSet }
import ./suffixes

// The data is sorted in blocks that fit in the processor's cache, each with enough of the bytes
// around it that no match is lost.
const block_size = rank_set.capacity - largest_window - longest_match

// A length of 0 means that nothing in the window matches.
pub data Match { length: u16 = 0, distance: Distance = 1 }

// Whether the `length` bytes at `at` repeat some that start in the window before them.
pub spec fn can_repeat(data: [u8], at: Int, length: Int, window_size: Int) -> Bool {
  any distance in 1..=window_size { repeats(data, at, at + length, distance) }
}

// Whether the match is real and in the window, and no match there is longer.
pub spec fn Match.is_longest(self, data: [u8], at: Int, window_size: Int) -> Bool {
  @length <= longest_match
    and (@length == 0 or (@distance <= window_size and repeats(data, at, at + @length, @distance)))
    and (@length == longest_match or not can_repeat(data, at, @length + 1, window_size))
}

pub spec fn are_longest(found: [Match], data: [u8], window_size: Int) -> Bool {
  found.size == data.size
    and every at in 0..data.size { found[at].is_longest(data, at, window_size) }
}

pub type Finder {
  blocks: List<Block>,
  pub readonly size: Size,
  pub readonly data: ProofOnly<List<u8>>,
}
  claim @size == @data.size and @blocks.size == @data.size.ceil_div(block_size)
  claim every i in 0..@blocks.size { @blocks[i].is_part_of(@data, i * block_size) }

// The block's own positions are start..end in `text`. `order` gives the position that has each
// rank, and `ranks` is its inverse.
type Block { text: List<u8>, start: Size, end: Size, order: List<i32>, ranks: List<i32> }
  claim @start <= @end <= @text.size <= rank_set.capacity
  claim are_inverses(@order, @ranks, @text.size) and are_ranks(@text, @ranks)

pub fn Finder.new(data: [u8]) -> Finder {
  claim result.size == data.size
  claim result.data == data

  Finder {
    blocks: List.filled_by(data.size.ceil_div(block_size), i => Block(data, i * block_size)),
    size: data.size,
    data: proof_only(data),
  }
}

// Returns a match for each byte of the data. None is longer than longest_match.
pub fn Finder.longest(self, window_size: Size) -> List<Match> {
  require 1 <= window_size <= largest_window
  claim result.size == @size
  claim are_longest(result, @data, window_size)

  var found = List.filled(@size, Match {})
  for i, block in @blocks {
    // The blocks so far have set their own positions' matches.
    invariant every at in 0..min(i * block_size, @size) {
      found[at].is_longest(@data, at, window_size)
    }

    offset = i * block_size
    block.find_matches(window_size, edit found[offset..min(offset + block_size, @size)])
  }

  found
}

fn Block.new(data: [u8], offset: Size) -> Block {
  require offset < data.size
  claim result.is_part_of(data, offset)

  start = min(offset, largest_window)
  text = data[offset - start..].first_items(start + block_size + longest_match)
  symbols = text.map(byte => i32(byte))
  order = suffixes.sort(symbols, 256)
  var ranks = List.filled(text.size, i32(0))
  for rank, at in order { ranks[at] = i32(rank) }

  proof order_gives_ranks(text, symbols, order, ranks)
  Block { text, start, end: min(start + block_size, text.size), order, ranks }
}

// Sets a match for each of the block's own positions.
fn Block.find_matches(self, window_size: Size, edit found: [Match]) {
  require 1 <= window_size <= largest_window and found.size == @end - @start
  claim every i in 0..found.size { found[i].is_longest(@text, @start + i, window_size) }

  var window = RankSet(@text.size)
  first = max(@start - window_size, 0)
  for at in first..@start {
    // The set holds the ranks of the positions from `first` up to this one.
    invariant window.room() >= @text.size and @is_window(window, first, at)

    window.add(@ranks[at])
  }

  var before = Match {}, after = Match {}
  for at in @start..@end {
    // The set has slid with the window.
    invariant window.room() >= @text.size and @is_window(window, at - window_size, at)

    // Each match so far is the longest.
    invariant every i in 0..at - @start { found[i].is_longest(@text, @start + i, window_size) }

    // The last position's two matches are real, which is what lets `match_with` skip bytes.
    invariant @is_on_side(before, at - 1, window_size, true)
      and @is_on_side(after, at - 1, window_size, false)

    rank = @ranks[at]
    (lower, higher) = (window.before(rank), window.after(rank))
    proof {
      @neighbors_are_nearest(window, at, window_size, lower, higher)
      @neighbor_keeps_match(lower, at, before, window_size, true)
      @neighbor_keeps_match(higher, at, after, window_size, false)
    }

    before = @match_with(lower, at, before)
    after = @match_with(higher, at, after)
    proof @neighbors_have_longest(lower, higher, before, after, at, window_size)
    found[at - @start] = if before.length >= after.length { before } else { after }
    window.add(rank)
    if at >= window_size { window.remove(@ranks[at - window_size]) }
  }
}

// `previous` is the last position's match on the same side. All but its first byte still match, and
// this neighbor is at least as near in the order, so those bytes needn't be compared again.
inline fn Block.match_with(self, neighbor: Int?, at: Size, previous: Match) -> Match {
  proved require at < @text.size and previous.length <= longest_match
  proved require neighbor is none or @shares(neighbor, at, max(previous.length - 1, 0))
  claim @is_match_with(result, neighbor, at)

  earlier = Int(@order[neighbor else return Match {}])
  known = max(Int(previous.length) - 1, 0)
  length = shared_length(@text, earlier, at, known, min(longest_match, @text.size - at))
  Match { length: u16(length), distance: u16(at - earlier) }
}

// Counts the bytes that agree from two positions on, up to `limit`. The first `known` are skipped.
inline fn shared_length(data: [u8], earlier: Size, later: Size, known: Size, limit: Size) -> Size {
  proved require known <= limit and later + limit <= data.size
  proved require repeats(data, later, later + known, later - earlier)
  claim result <= limit and repeats(data, later, later + result, later - earlier)
  claim result == limit or data[earlier + result] != data[later + result]

  var length = known
  while length + 8 <= limit {
    invariant length <= limit and repeats(data, later, later + length, later - earlier)

    difference = data.load_le64(earlier + length) ^ data.load_le64(later + length)
    proof difference_counts_bytes(data, earlier + length, later + length)
    if difference != 0 { return length + difference.trailing_zeros() / 8 }
    length += 8
  }

  while length < limit and data[earlier + length] == data[later + length] { length += 1 }

  length
}
