import bytes

test "the live state fits in 256 bytes" {
  size = bytes.memory_size(Board.new(0)) else panic("a Board can be measured")
  expect size <= 256
}
