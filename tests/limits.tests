// Where the board can go wrong. These follow from the owner's decisions, and README.md lists them.
import patientboard { Board, Move, Settings }
import ../helpers { at, move }
import ./hands { Hands }
import ./program { Program, dozes_in_ten_minutes }
import ./pushed_pawn { advance_or_capture, push_pawn, two_pawns }
import ./rig { Rig, prompt }

test "a new piece that's taken away from a repeat is answered by the next one on its square" {
  var rig = Rig("", [move("", "a1"), move("", "a1 b1")])
  rig.play("a1 tap:a1 a1", 1m)
  expect rig.events.is_empty() and rig.report.prompt.kind == :ready

  // The player means to go on to b1.
  rig.play("a1")
  expect rig.events == [:accepted(0)]
}

test "lifting another piece drops that hidden question" {
  var rig = Rig("h8", [move("", "a1"), move("", "a1 b1")])
  rig.play("a1 tap:a1 a1 h8 h8 a1")
  expect rig.events == [:restored]
    and rig.report.prompt == prompt(:confirm, lift: "a1", place: "b1")
}

test "a pushed piece that's taken off during a repeat doesn't bring the capture's question" {
  var rig = Rig(two_pawns, advance_or_capture)
  push_pawn(edit rig)
  rig.play("e5 e5 e5", 1m)
  expect rig.events.is_empty() and rig.report.prompt == prompt(:confirm, lift: "e5", place: "e4")

  // Lifting the capturing piece and putting it back does.
  rig.play("tap:d5")
  expect rig.events.is_empty() and rig.report.prompt == prompt(:confirm, lift: "d5", place: "e4 e5")
}

test "a bump that pushes one piece onto another's square can make two moves" {
  var rig = Rig("a1 b2", [move("a1", "b3")])
  rig.bump("a1 b3")
  rig.table = [move("b2", "a1")]
  rig.play("b2 a1 b3 b2")
  expect rig.events == [:accepted(0), :accepted(0)] and rig.pieces == at("a1 b2")
  expect rig.report.prompt == prompt(:repair, lift: "b2", place: "b3")

  // The undo button goes back with a new Board.
  rig.board = Board.new(at("a1 b2"))
  rig.table = [move("a1", "b3")]
  rig.events.clear()
  rig.wait(1s)
  expect rig.events == [:restored] and rig.report.prompt == prompt(:ready, lift: "a1")
}

test "a reply that leaves the board as it was before the last move is asked about" {
  turns: List<List<Move>> = [
    [move("h8", "h7")],
    [move("", "h8")],
    [move("h7", "h8", captured: "h8")],
  ]
  var game = Program.scripted("h8", turns)
  game.play("h8-h7 h8")
  game.play("h7 h8 h8", 300ms)
  game.wait(2s)
  expect game.news() == "h8-h7" and game.prompt == prompt(:confirm, lift: "h8", place: "h7")
}

test "a real take-back that looks like a stage of a reply is treated as one" {
  var game = Program.scripted("f1", [[move("f1", "h2")], [move("", "f1")], [move("h2", "g4")]])
  game.play("f1-h2 f1 h2")
  expect game.news() == "f1-h2" and game.prompt == prompt(:moving, place: "g4")

  // It works if the piece is lifted before its old square is filled.
  game.play("h2 f1 h2-f1")
  expect game.news() == "back"
}

test "lifting a pending new piece to capture it shows the position" {
  var game = Program.scripted("h8", [[move("", "h7"), move("", "h7 h6")], [move("h8", "h7", "h7")]])
  game.play("h7 h7")
  expect game.news() == "" and game.pending() == "" and game.prompt.kind == :ready
}

test "with no replies, two real moves that swap two pieces are a take-back" {
  var game = Program.chess_after("b1-c3 d7-d6 c3-d5 c8-e6 d5-f4 e6-d5")
  game.gives_replies = false
  game.play("f4-e6")
  expect game.news() == "back back" and game.prompt.kind == :confirm
}

test "after an undo, the prompts can lead back to the move that it undid" {
  var game = Program.chess_after("e2-e4")
  game = Program { ..game, played: [], board: Board.new(game.start) }
  game.wait(2s)
  expect game.prompt == prompt(:confirm, lift: "e4", place: "e2") and game.pending() == "e2-e4"
  if each(true, false) {
    game.play("tap:e4")
    expect game.news() == "e2-e4"
  } else {
    game.play("e4-d3")
    expect game.prompt == prompt(:repair, lift: "d3", place: "e4")
  }
}

test "a capture that's begun too soon and put back is a tap" {
  var game = Program.chess_after("d2-d4 h7-h6")
  game.play("h6 h6")
  expect game.news() == "h7-h6"
}

test "an opponent who begins before the board has settled gets both moves undone" {
  var game = Program.chess_after("")
  game.play("g1-f3", 600ms)
  game.play("g8-f6")
  expect game.news() == "" and game.prompt == prompt(:repair, lift: "f3 f6", place: "g1 g8")
}

test "touching another piece can cancel a pending capture" {
  var game = Program.chess_after("e2-e4 d7-d5 b1-c3 f7-f5 e4xd5")
  game.play("f5 f5")
  expect game.prompt.kind == :choose and game.pending() == ""
}

test "a reply can accept a capture that was just taken back" {
  var game = Program.chess_after("e2-e4 d7-d5 e4xd5 tap:d5 d5-e4 d5")
  game.play("e4 g8-f6")
  expect game.news() == "e4xd5 g8-f6"
}

test "a piece that's knocked off while another bounces can accept a pending move" {
  var game = Program.chess_after("e2-e4 d7-d5 a2-a3")
  game.change("d5 e4")
  game.play("e4")
  expect game.news() == "a2-a3"
  game.play("d5")
  expect game.news() == "back"
}

test "a piece that came off its sensor before a doze answers when it's nudged back" {
  var game = Program.chess_after("e2-e3 e3", dozes_in_ten_minutes).left_for_an_hour()
  game.play("e3")
  expect game.news() == "e2-e3"
}

test "a sensor that glitches now and then keeps the board awake" {
  var game = Program.chess_after("", dozes_in_ten_minutes)
  for _ in 0..12 {
    game.leave(5m)
    expect not game.is_dozing
    game.bounce("a1", 0s)
  }
}

test "no tap answers a board that has woken, until it has settled" {
  var game =
    Program.chess_after("e2-e3", Settings { doze_time: 10m, settle_time: 1.5s }).left_for_an_hour()
  game.play("tap:e3 ".repeat(4), 1s)
  game.wait(2s)
  expect game.news() == "" and not game.kinds_shown.has(:wobbling)
  game.play("tap:e3")
  expect game.news() == "e2-e3"
}

test "a slow waking tap answers if its piece rocks as it's put down" {
  var game = Program.chess_after("e2-e3", dozes_in_ten_minutes).left_for_an_hour()
  game.play("e3")
  game.play("e3 e3", 250ms)
  game.play("e3")
  expect game.news() == "e2-e3"
}

test "a waking tap on a lone new piece can end a repair" {
  var game = Program.scripted("a1 h8", [[move("", "h4")]], dozes_in_ten_minutes)
  game.play("h8 h4 h8")
  game = game.left_for_an_hour()
  game.play("tap:h4", 300ms)
  game.wait(2s)
  game.play("a1 a1", 300ms)
  game.wait(2s)
  expect game.news() == "restored -h4"
}

test "a bump that replies during a question about another board leaves the answered move standing" {
  var game = Program.chess_after("d2-d4 h7-h6")
  game.tap("h6")
  game.play("c1-g5 h6xg5")
  expect game.news() == "h7-h6" and game.prompt.kind == :confirm and game.pending() == "c1-g5"
  game.bump("h6 g8 f6")
  expect game.news() == "c1-g5 g8-f6"
  game.bump("h6 g8 f6")
  expect game.news() == "back" and game.pending() == "h6xg5"
  expect game.prompt == prompt(:confirm, lift: "g5", place: "h5 h6")
  game.tap("g5")
  expect game.news() == "h6xg5"
}

test "with no replies after an undo, a repair leads to the position" {
  var game = Program.chess_after("e2-e4")
  game = Program { ..game, played: [], board: Board.new(game.start), gives_replies: false }
  game.wait(2s)
  expect game.prompt == prompt(:confirm, lift: "e4", place: "e2")
  game.play("e4-d3")
  expect game.prompt == prompt(:repair, lift: "d3", place: "e2")
  game.play("d3-e2")
  expect game.news() == "restored" and game.prompt.kind == :ready
}

test "after a slow tap has ended a question, a tap only counts once the piece blinks again" {
  var game = Program.chess_after("e2-e4 d7-d5")
  push_pawn(edit game, 260ms - game.scan_period)
  expect game.prompt.lift == at("e5")
  game.play("e5")
  expect game.prompt.kind == :confirm and game.pending() == "e4xd5"
  game.play("e5", 300ms)
  game.tap("e5")
  expect game.news() == "" and game.prompt == prompt(:confirm, lift: "e5", place: "e4")
  game.tap("e5")
  expect game.news() == "e4-e5"
}
