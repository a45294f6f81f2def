test "the probe calls a stream too large only if it's over the limit" {
  stream = encode("abc", Settings {})
  expect is_too_large(stream, 2) and not is_too_large(stream, 3)
  expect not is_too_large(stream[..1], 0)
}
