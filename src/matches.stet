// Finds the longest match at every position of the data.
//
// The positions in the window are kept in binary trees, one for each first byte, and sorted by the
// bytes that follow. Each new position becomes its tree's root, by splitting the old tree into what
// sorts before it and what sorts after. That walk passes its two nearest neighbors, one of which is
// its longest match. Nodes get older with depth, so a walk ends at the first that has left the
// window, and nothing is ever deleted.

import ./format { longest_match }

// A length of 0 means that nothing in the window matches.
pub data Match { length: u16 = 0, distance: u16 = 0 }

const no_node = -1

// Returns a match for each byte of the data. None is longer than longest_match.
pub fn find_longest(data: [u8], window_size: Size) -> List<Match> {
  require window_size.is_power_of_two(), window_size <= 1 << 15

  var roots = [no_node; 256]

  // A ring with two links for each position. It's longer than the window, so that the newest
  // position doesn't share its links with the oldest.
  var links = List.filled(4 * window_size, no_node)
  List.filled_by(data.size, at => {
    root = replace(edit roots[data[at]], at)
    insert(data, at, root, edit links, window_size)
  })
}

// Splits the tree at `root` into the two children of `at`, and returns the longest match in it.
inline fn insert(data: [u8], at: Size, root: Int, edit links: [Int], window_size: Size) -> Match {
  oldest = max(at - window_size, 0)
  limit = min(longest_match, data.size - at)
  mask = links.size - 1

  // Each side has a link that's waiting for its next node. Every node that's left sorts between the
  // sides, so it shares at least as many bytes with `at` as both of them do.
  var left_link = (2 * at) & mask, left_shared = 0
  var right_link = left_link + 1, right_shared = 0
  var best = Match {}, node = root
  while node >= oldest {
    length = shared_length(data, node, at, min(left_shared, right_shared), limit)
    if length > best.length {
      best = Match { length: u16(length), distance: u16(at - node) }
    }

    children = (2 * node) & mask
    if length == limit {
      // No later search could tell the two apart, so the newer takes the older one's place.
      links[left_link] = links[children]
      links[right_link] = links[children + 1]
      return best
    }

    if data[node + length] < data[at + length] {
      links[left_link] = node
      (left_link, left_shared) = (children + 1, length)
      node = links[left_link]
    } else {
      links[right_link] = node
      (right_link, right_shared) = (children, length)
      node = links[right_link]
    }
  }

  links[left_link] = no_node
  links[right_link] = no_node
  best
}

// Counts the bytes that agree from two positions on, up to `limit`. The first `known` are skipped.
inline fn shared_length(data: [u8], earlier: Size, later: Size, known: Size, limit: Size) -> Size {
  var length = known
  while length + 8 <= limit {
    difference = data.load_le64(earlier + length) ^ data.load_le64(later + length)
    if difference != 0 { return length + difference.trailing_zeros() / 8 }
    length += 8
  }

  while length < limit and data[earlier + length] == data[later + length] { length += 1 }
  length
}
