// Ranks at the edges of each level's words.
const ranks = [0, 1, 63, 64, 127, 128, 4095, 4096, 4160, 100_000, capacity - 64, capacity - 1]

test "a RankSet agrees with a plain list" (steps: List<(Bool, u8)>) {
  var set = RankSet(capacity), model = List<Int>()
  for (is_added, choice) in steps {
    chosen = ranks[choice % ranks.size]
    if is_added {
      set.add(chosen)
      model.push(chosen)
    } else {
      set.remove(chosen)
      model.retain(member => member != chosen)
    }

    for rank in ranks {
      expect set.before(rank) == model.filter(member => member < rank).max()
      expect set.after(rank) == model.filter(member => member > rank).min()
    }
  }
}
