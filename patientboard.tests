import bytes

test "the live state fits in 640 bytes" {
  size = bytes.memory_size(Board.new(0)) else panic("a Board can be measured")
  expect size <= 640
}

test "the default settings are those that README.md gives" {
  expect Settings {} == Settings { notice_time: 150ms, settle_time: 1s, allows_take_back: true }
  expect Settings {}.doze_time is none
}

test "a refusal names the first move that can't be played" {
  var board = Board.new(0b01)
  table = [Move { from: 0b01, to: 0b10 }, Move { from: 0b10 }, Move { to: 0b01 }]
  expect board.step(0b01, 1s, table) fails UnplayableMove { index: 1 }
  expect "{UnplayableMove { index: 1 }}" == "move 1 of the table can't be played in this position"
}
