// A set of small numbers that finds the nearest member on either side in a few steps.

pub const capacity = 1 << 18

pub type Rank = Int where 0 <= it < capacity

// A tree of bits, with 64 children to a node. Each bit of `leaves` is a rank, and each bit above
// says whether a word of the level below has any set.
pub type RankSet { leaves: List<u64>, branches: [u64; 64] = [0; 64], root: u64 = 0 }
  claim @leaves.size <= 64 * 64
  claim every leaf in 0..64 * 64 {
    has_bit(@branches[leaf / 64], leaf % 64) == (@leaf(leaf) != 0)
  }
  claim every branch in 0..64 { has_bit(@root, branch) == (@branches[branch] != 0) }

spec fn RankSet.leaf(self, at: Int) -> u64 {
  if 0 <= at < @leaves.size { @leaves[at] } else { 0 }
}

pub spec fn RankSet.has(self, rank: Int) -> Bool {
  rank >= 0 and has_bit(@leaf(rank / 64), rank % 64)
}

// The set has room for the ranks below this.
pub spec fn RankSet.room(self) -> Int { 64 * @leaves.size }

// Makes an empty set for the ranks below `size`.
pub fn RankSet.new(size: Size) -> RankSet {
  require size <= capacity
  claim result.room() >= size and every rank in 0..capacity { not result.has(rank) }

  RankSet { leaves: List.filled(size.ceil_div(64), u64(0)) }
}

pub inline fn RankSet.add(edit self, rank: Rank) {
  proved require rank < @room()
  claim every other in 0..capacity { @has(other) == (other == rank or (old self).has(other)) }

  (leaf, branch) = (rank >> 6, rank >> 12)
  @leaves[leaf] |= bit(rank)
  @branches[branch] |= bit(leaf)
  @root |= bit(branch)
}

pub inline fn RankSet.remove(edit self, rank: Rank) {
  proved require rank < @room()
  claim every other in 0..capacity { @has(other) == (other != rank and (old self).has(other)) }

  (leaf, branch) = (rank >> 6, rank >> 12)
  @leaves[leaf] &= ~bit(rank)
  @branches[branch] &= ~(u64(@leaves[leaf] == 0) << (leaf % 64))
  @root &= ~(u64(@branches[branch] == 0) << branch)
}

// Returns the greatest member that's less than `rank`.
pub inline fn RankSet.before(self, rank: Rank) -> Int? {
  proved require rank < @room()
  claim if result is some(member) { 0 <= member < rank and @has(member) }
  claim every other in (result else -1) + 1..rank { not @has(other) }

  @nearest(rank, :before)
}

// Returns the least member that's greater than `rank`.
pub inline fn RankSet.after(self, rank: Rank) -> Int? {
  proved require rank < @room()
  claim if result is some(member) { rank < member < capacity and @has(member) }
  claim every other in rank + 1..(result else capacity) { not @has(other) }

  @nearest(rank, :after)
}

type Side = before | after

spec fn Side.has(self, from: Int, other: Int) -> Bool {
  if self == :before { other < from } else { other > from }
}

// Climbs until a word has a bit on the wanted side, and then follows the nearest bits down.
inline fn RankSet.nearest(self, rank: Rank, side: Side) -> Int? {
  proved require rank < @room()
  claim never panics
  claim if result is some(member) {
    member < capacity and @has(member) and side.has(rank, member)
  }

  claim every other in 0..capacity {
    if @has(other) and side.has(rank, other) {
      result is some(member) and not side.has(other, member)
    }
  }

  // Each member has a bit at all three levels.
  prove every other in 0..capacity {
    if @has(other) {
      has_bit(@branches[other / 4096], other / 64 % 64) and has_bit(@root, other / 4096)
    }
  }

  var leaf = rank >> 6, ranks = side.bits_beside(@leaves[leaf], rank)
  if ranks == 0 {
    var branch = rank >> 12, leaves = side.bits_beside(@branches[branch], leaf)
    if leaves == 0 {
      branches = side.bits_beside(@root, branch)
      if branches == 0 { return none }
      branch = side.nearest_bit(branches)
      leaves = @branches[branch]
    }

    leaf = 64 * branch + side.nearest_bit(leaves)
    prove @leaf(leaf) != 0
    ranks = @leaves[leaf]
  }

  64 * leaf + side.nearest_bit(ranks)
}

// Keeps the bits that are on this side of the one for `at`.
inline fn Side.bits_beside(self, word: u64, at: Rank) -> u64 {
  claim every k in 0..64 {
    has_bit(result, k) == (has_bit(word, k) and @has(at % 64, k))
  }

  word & if self == :before { bit(at) - 1 } else { ~u64(1) <<% (at % 64) }
}

// Of the bits that are all on this side, returns the nearest.
inline fn Side.nearest_bit(self, word: u64) -> Int {
  proved require word != 0
  claim 0 <= result < 64 and has_bit(word, result)
  claim every k in 0..64 { not (has_bit(word, k) and @has(k, result)) }

  if self == :before { word.bit_width() - 1 } else { word.trailing_zeros() }
}

inline fn bit(at: Rank) -> u64 { u64(1) << (at % 64) }
