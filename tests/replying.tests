// A finished reply answers the question about the pending move.
import ../helpers { at, move }
import ./hands { Hands }
import ./program { Program }
import ./rig { prompt }

test "a reply accepts the pending move, and is accepted a scan later" {
  var game = Program.chess()
  game.play("e2-e3 g8")
  game.scan(1h)
  game.change("f6")
  game.scan(999ms)
  expect game.news() == ""
  game.scan(1ms)
  expect game.news() == "e2-e3" and game.pending() == ""
  expect game.board.position() == game.pieces ^ at("g8 f6")
  game.scan()
  expect game.news() == "g8-f6" and game.board.position() == game.pieces
}

test "a recapture is pending in its turn, without being acted out again" {
  var game = Program.chess()
  game.play("e2-e4 d7-d5 e4xd5")
  game.play(each("d8 d5 d5", "d8xd5"))
  expect game.news() == "e2-e4 d7-d5 e4xd5" and game.pending() == "d8xd5"
  expect game.prompt == prompt(:confirm, lift: "d5", place: "d6 d7 d8")
  game.play("b1-c3")
  expect game.news() == "d8xd5 b1-c3"
}

test "a reply that's made during a repair is asked about" {
  var game = Program.chess()
  game.play("e2-e4 d7-d5 e4xd5 g8-g6 g6-f6")
  expect game.news() == "e2-e4 d7-d5 e4xd5" and game.pending() == "g8-f6"
  expect game.prompt == prompt(:confirm, lift: "f6", place: "g8")

  // The reply to that one isn't.
  game.play("b1")
  expect game.prompt == prompt(:moving, place: "a3 c3")
  game.play("c3")
  expect game.news() == "g8-f6 b1-c3"
}

test "one that's made after a repair isn't" {
  var game = Program.chess()
  game.play("e2-e3 g8-g6 g6")
  game.play("g8", each(200ms, 2s))
  game.play("g8-f6")
  expect game.news() == "e2-e3 g8-f6"
}

test "a reply that's made before the replies arrive is asked about" {
  var game = Program.chess()
  game.gives_replies = false
  game.play("e2-e3 g8-f6")
  game.gives_replies = true
  game.wait(1s)
  expect game.news() == "e2-e3" and game.pending() == "g8-f6"
}

fn paused() -> Program {
  slides = [move("a1", "a2"), move("a1", "a3", via: "a2")]
  var game = Program.scripted("a1 h8", [slides, [move("h8", "h7")]])
  game.play("a1-a2 h8")
  game
}

test "the pending move is accepted by its index in the latest table" {
  var game = paused()
  game.rules = :script([game.table().reversed(), [move("h8", "h7")]])
  game.play("h7")
  expect game.news() == "a1-a2 h8-h7"
}

test "a pending move that has left the table isn't accepted" {
  var game = paused()
  game.rules = :script([[move("a1", "a3", via: "a2")], [move("h8", "h7")]])
  game.play("h7")
  expect game.news() == "" and game.prompt == prompt(:repair, lift: "a2 h7", place: "a1 h8")
}

test "narrowing the table doesn't accept the pending move" {
  var game = paused()
  game.rules = :script([[move("a1", "a2")], [move("h8", "h7")]])
  game.play("h8")
  expect game.news() == "" and game.prompt.kind == :confirm
}

test "a board that fits one of the mover's moves and a reply is asked about as that move" {
  table = [move("a1", "a2"), move("a1", "a3", via: "a2")]
  var game = Program.scripted("a1", [table, [move("a2", "a3")]])
  game.play("a1-a2 a2-a3")
  expect game.news() == "" and game.prompt.kind == :confirm and game.pending() == "a1-a2"
  game.play("tap:a3")
  expect game.news() == "a1-a3"
}
