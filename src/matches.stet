// Finds the longest match at every position of the data, in linear time.
//
// Of all the suffixes that start in the window, the one that shares most with a position's own is
// next to it in sorted order. So the suffixes are sorted once, for any size of window, and the
// window is a set of their ranks.

import ./format { largest_window, longest_match }
import ./rank_set { RankSet }
import ./suffixes

// The data is sorted in blocks that fit in the processor's cache, each with enough of the bytes
// around it that no match is lost.
const block_size = rank_set.capacity - largest_window - longest_match

// A length of 0 means that nothing in the window matches.
pub data Match { length: u16 = 0, distance: u16 = 0 }

pub type Finder { blocks: List<Block> }

// The block's own positions are start..end in `text`. `order` gives the position that has each
// rank, and `ranks` is its inverse.
type Block { text: List<u8>, start: Size, end: Size, order: List<i32>, ranks: List<i32> }

pub fn Finder.new(data: [u8]) -> Finder {
  Finder {
    blocks: List.filled_by(data.size.ceil_div(block_size), i => Block(data, i * block_size)),
  }
}

// Returns a match for each byte of the data. None is longer than longest_match.
pub fn Finder.longest(self, window_size: Size) -> List<Match> {
  require 1 <= window_size <= largest_window

  var found = List<Match>()
  found.reserve(@blocks.sum(block => block.end - block.start))
  for block in @blocks { block.add_matches(window_size, edit found) }
  found
}

fn Block.new(data: [u8], offset: Size) -> Block {
  start = min(offset, largest_window)
  text = data[offset - start..].first_items(start + block_size + longest_match)
  order = suffixes.sort(text.map(byte => i32(byte)), 256)
  var ranks = List.filled(text.size, i32(0))
  for rank, at in order { ranks[at] = i32(rank) }
  Block { text, start, end: min(start + block_size, text.size), order, ranks }
}

fn Block.add_matches(self, window_size: Size, edit found: List<Match>) {
  var window = RankSet(@text.size)
  for rank in @ranks[..@start].last_items(window_size) { window.add(rank) }

  var before = Match {}, after = Match {}
  for at in @start..@end {
    rank = @ranks[at]
    before = @match_with(window.before(rank), at, before)
    after = @match_with(window.after(rank), at, after)
    found.push(if before.length >= after.length { before } else { after })
    window.add(rank)
    if at >= window_size { window.remove(@ranks[at - window_size]) }
  }
}

// `previous` is the last position's match on the same side. All but its first byte still match, and
// this neighbor is at least as near in the order, so those bytes needn't be compared again.
inline fn Block.match_with(self, neighbor: Int?, at: Size, previous: Match) -> Match {
  earlier = Int(@order[neighbor else return Match {}])
  known = max(Int(previous.length) - 1, 0)
  length = shared_length(@text, earlier, at, known, min(longest_match, @text.size - at))
  Match { length: u16(length), distance: u16(at - earlier) }
}

// Counts the bytes that agree from two positions on, up to `limit`. The first `known` are skipped.
inline fn shared_length(data: [u8], earlier: Size, later: Size, known: Size, limit: Size) -> Size {
  var length = known
  while length + 8 <= limit {
    difference = data.load_le64(earlier + length) ^ data.load_le64(later + length)
    if difference != 0 { return length + difference.trailing_zeros() / 8 }
    length += 8
  }

  while length < limit and data[earlier + length] == data[later + length] { length += 1 }
  length
}
