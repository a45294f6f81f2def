// Slow and obvious versions to test against. They call none of the package's code.

// Tries every distance.
pub fn longest_match(data: [u8], at: Int, window_size: Int, max_length: Int) -> Int {
  var longest = 0
  for distance in 1..=min(at, window_size) {
    var end = at
    while end < min(data.size, at + max_length) and data[end] == data[end - distance] { end += 1 }
    longest = max(longest, end - at)
  }

  longest
}
