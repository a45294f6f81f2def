import random
import ./plain

test "differences are the ones that were worked by hand" {
  expect of([0x10, 0, 0x13, 0, 0x16, 0, 0x19, 0, 0x1c], Differences { stride: 2 })
    == [0x10, 0, 3, 0, 3, 0, 3, 0, 3]

  // The step from FE to 01 borrows nothing from its neighbor.
  expect of([0xfe, 7, 0x01, 7], Differences { stride: 2 }) == [0xfe, 7, 3, 0]

  squares = List.filled_by(19, i => u8.wrap(i * i))
  expect of(squares, Differences { stride: 1, passes: 2 }) == concat([[0, 1], [u8(2); 17]])
  expect of([5, 6, 7], Differences { stride: 16, passes: 2 }) == [5, 6, 7]
}

test "differences are the model's, and are undone in pieces of any size" {
  differences = Differences { stride: u8(each(1..17)), passes: each(1, 2) }
  var rng = random.new(1), recent = List.filled(differences.sums_size(), u8(0))
  data = rng.bytes(1001)
  var bytes = of(data, differences), at = 0
  expect bytes == plain.differences(data, differences.stride, differences.passes)

  while at < bytes.size {
    end = min(at + rng.below(2 * differences.stride + 2), bytes.size)
    undo(edit bytes[at..end], edit recent, differences, proof_only([]))
    at = end
  }

  expect bytes == data
}
