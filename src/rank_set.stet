// A set of small numbers that finds the nearest member on either side in a few steps.

pub const capacity = 1 << 18

pub type Rank = Int where 0 <= it < capacity

// A tree of bits, with 64 children to a node. Each bit of `leaves` is a rank, and each bit above
// says whether a word of the level below has any set.
pub type RankSet { leaves: List<u64>, branches: [u64; 64] = [0; 64], root: u64 = 0 }

// Makes an empty set for the ranks below `size`.
pub fn RankSet.new(size: Size) -> RankSet {
  require size <= capacity

  RankSet { leaves: List.filled(size.ceil_div(64), u64(0)) }
}

pub inline fn RankSet.add(edit self, rank: Rank) {
  (leaf, branch) = (rank >> 6, rank >> 12)
  @leaves[leaf] |= bit(rank)
  @branches[branch] |= bit(leaf)
  @root |= bit(branch)
}

pub inline fn RankSet.remove(edit self, rank: Rank) {
  (leaf, branch) = (rank >> 6, rank >> 12)
  @leaves[leaf] &= ~bit(rank)
  @branches[branch] &= ~(u64(@leaves[leaf] == 0) << (leaf % 64))
  @root &= ~(u64(@branches[branch] == 0) << branch)
}

// Returns the greatest member that's less than `rank`.
pub inline fn RankSet.before(self, rank: Rank) -> Int? {
  @nearest(rank, at => bit(at) - 1, word => word.bit_width() - 1)
}

// Returns the least member that's greater than `rank`.
pub inline fn RankSet.after(self, rank: Rank) -> Int? {
  @nearest(rank, at => ~u64(1) <<% (at % 64), word => word.trailing_zeros())
}

// Climbs until a word has a bit on the wanted side, and then follows the nearest bits down.
inline fn RankSet.nearest(
  self,
  rank: Rank,
  side_of: fn(Rank) -> u64,
  nearest_bit: fn(u64) -> Int,
) -> Int? {
  var leaf = rank >> 6, ranks = @leaves[leaf] & side_of(rank)
  if ranks == 0 {
    var branch = rank >> 12, leaves = @branches[branch] & side_of(leaf)
    if leaves == 0 {
      branches = @root & side_of(branch)
      if branches == 0 { return none }
      branch = nearest_bit(branches)
      leaves = @branches[branch]
    }

    leaf = 64 * branch + nearest_bit(leaves)
    ranks = @leaves[leaf]
  }

  64 * leaf + nearest_bit(ranks)
}

inline fn bit(at: Rank) -> u64 { u64(1) << (at % 64) }
