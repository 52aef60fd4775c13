// The stages of a reply, and repairs while a move is pending.
import patientboard { Move, Settings, UnplayableMove, UnplayableReply }
import ../helpers { at, move }
import ./hands { Hands }
import ./program { Program }
import ./pushed_pawn { push_pawn }
import ./rig { prompt }

test "a reply's piece can be held for any time, and put back" {
  var game = Program.chess()
  game.play("e2-e3")
  expect game.prompt.kind == :confirm and game.pending() == "e2-e3"
  game.play("g8")
  game.scan(1h)
  expect game.prompt == prompt(:moving, place: "f6 h6") and game.news() == ""
  game.play("g8")
  expect game.prompt == prompt(:confirm, lift: "e3", place: "e2 e4") and game.news() == ""
  game.play("e3-e4")
  expect game.news() == "e2-e4"
}

test "a recapture doesn't go by the square that the first capture emptied" {
  var game = Program.chess()
  game.play("e2-e4 d7-d5 e4xd5 d8")
  expect game.prompt == prompt(:moving, lift: "d5", place: "d6 d7")
  expect game.news() == "e2-e4 d7-d5" and game.pending() == "e4xd5"
}

test "nor by one that was emptied before the pending move's board showed again" {
  var game = Program.chess()
  game.play("e2-e4 d7-d5 e4xd5 d8 d5 d8 d5 d8")
  expect game.prompt == prompt(:moving, lift: "d5", place: "d6 d7")
  expect game.news() == "e2-e4 d7-d5"
}

test "a stage that's also one of the mover's has the mover's prompt" {
  var game = Program.chess()
  game.play("d2-d4 h7-h6 tap:h6 c1-g5 h6")
  expect game.prompt == prompt(:moving, place: "h6")
}

test "a tap still answers the question" {
  var game = Program.chess()
  game.play("e2-e4 d7-d5 e4xd5 d5")
  game.scan(1h)
  expect game.prompt.kind == :confirm
  game.play("d5")
  expect game.news() == "e2-e4 d7-d5 e4xd5"
}

test "the move before the pending one can still be taken back" {
  var game = Program.chess()
  game.play("g1-f3 e7-e6")
  game.bump("e6 e7 f3 g1")
  expect game.news() == "g1-f3 back" and game.pending() == ""
}

test "a repair leads to the pending move's board, whose question is asked again" {
  var game = Program.chess()
  game.play("e2-e4 d7-d5 e4xd5 g8-g6")
  expect game.prompt == prompt(:repair, lift: "g6", place: "g8")
  game.play("g6")
  expect game.prompt == prompt(:repair, place: "g8")
  game.play("g8")
  expect game.prompt == prompt(:confirm, lift: "d5", place: "e4 e5")
  expect game.news() == "e2-e4 d7-d5"

  // That's the end of the repair.
  game.kinds_shown = Set()
  game.play("g8 g8 g8")
  expect game.prompt == prompt(:moving, place: "f6 h6") and not game.kinds_shown.has(:repair)
}

test "after a repair, the mover's other moves still need a tap" {
  var game = Program.chess()
  game.play("e2-e3 a5 a5 e3-e4")
  expect game.news() == "" and game.pending() == "e2-e4"
}

test "a move that may be a push isn't answered" {
  var game = Program.chess()
  game.play("e2-e4 d7-d5")
  push_pawn(edit game)
  expect game.prompt.kind == :confirm and game.pending() == ""
  game.play("g8-f6")
  expect game.prompt == prompt(:repair, lift: "e5 f6", place: "e4 g8")
}

test "with take-backs off or no replies, both moves have to go back" {
  allows_take_back = each(true, false)
  var game = Program.chess(Settings { allows_take_back })
  game.gives_replies = not allows_take_back
  game.play("e2-e3 g8-f6")
  expect game.prompt == prompt(:repair, lift: "e3 f6", place: "e2 g8") and game.news() == ""
}

fn slides() -> List<Move> { [move("a1", "a2"), move("a1", "a3", via: "a2")] }

test "an unplayable reply is refused, but only while a move is pending" {
  var board = Program.scripted("a1 h8", [slides()]).board
  replies = [move("h8", "h7"), move("g8", "g7")]
  for scan in ["h8", "h8", "a2 h8", "a2 h8"] {
    expect board.pending() is none
    expect board.step_with_replies(at(scan), 1s, slides(), replies) succeeds
  }

  before = board
  scan = at(each("a2 h8", "a2"))
  expect board.step_with_replies(scan, 1s, slides(), replies) fails UnplayableReply { index: 1 }
  expect board.step_with_replies(scan, 1s, replies, replies) fails UnplayableMove { index: 1 }
  expect board == before and board.pending() == move("a1", "a2")
  expect "{UnplayableReply { index: 1 }}" == "reply 1 can't be played after the pending move"
}

test "a reply that only adds a piece is ignored" {
  var game = Program.scripted("a1 h8", [slides(), [move("h8", "h7"), move("", "d4")]])
  game.play("a1-a2 d4")
  expect game.prompt == prompt(:repair, lift: "d4")
  game.play("d4")
  expect game.prompt == prompt(:confirm, lift: "a2", place: "a1 a3") and game.news() == ""
}

test "so is one that only takes a piece off" {
  replies = [move("h8", "h7"), move("", "", captured: "d4")]
  var game = Program.scripted("a1 d4 h8", [slides(), replies])
  game.play("a1-a2 d4")
  expect game.prompt == prompt(:repair, place: "d4") and game.news() == ""
}

test "replies that are all ignored are the same as none" {
  var game = Program.scripted("a1 h8", [slides(), [move("", "d4")]])
  game.play("a1-a2 d4")
  expect game.prompt == prompt(:repair, lift: "a2 d4", place: "a1")
}
