import ./samples

fn check_order(text: [i32], alphabet_size: Size) {
  var expected = List.filled_by(text.size, at => i32(at))
  expected.sort_with((a, b) => text[a..] < text[b..])
  expect sort(text, alphabet_size) == expected
}

test "suffixes are sorted in every text of up to eight symbols from an alphabet of three" {
  for size in 0..=8 {
    for digits in 0..3.pow(size) {
      check_order(List.filled_by(size, i => i32(digits / 3.pow(i) % 3)), 3)
    }
  }
}

test "suffixes are sorted in repetitive data" (seed: u16) {
  check_order(samples.repetitive(seed, 600).map(byte => i32(byte)), 256)
}

test "suffixes are sorted in a Fibonacci word, which has ties at every level" {
  var shorter: List<i32> = [0], word: List<i32> = [0, 1]
  while word.size < 1000 { (shorter, word) = (word, word + shorter) }
  check_order(word, 2)
}
