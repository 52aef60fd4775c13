// Where the board can go wrong. These follow from the owner's decisions, and README.md lists them.
import patientboard { Board, Move }
import ../helpers { at, move }
import ./program { Program }
import ./rig { Rig, prompt }

test "a new piece that's taken away from a repeat is answered by the next one on its square" {
  var rig = Rig("", [move("", "a1"), move("", "a1 b1")])
  rig.flip_each("a1 a1 a1 a1", 1m)
  expect rig.events.is_empty() and rig.report.prompt.kind == :ready

  // The player means to go on to b1.
  rig.flip("a1")
  expect rig.events == [:accepted(0)]
}

test "lifting another piece drops that hidden question" {
  var rig = Rig("h8", [move("", "a1"), move("", "a1 b1")])
  rig.flip_each("a1 a1 a1 a1 h8 h8 a1")
  expect rig.events == [:restored]
    and rig.report.prompt == prompt(:confirm, lift: "a1", place: "b1")
}

test "a pushed piece that's taken off during a repeat doesn't bring the capture's question" {
  var rig = Rig("e4 d5", [move("e4", "e5"), move("e4", "d5", captured: "d5")])
  rig.flip_each("e4 d5 e5 d5", 250ms)
  rig.wait(1s)
  rig.flip_each("e5 e5 e5", 1m)
  expect rig.events.is_empty() and rig.report.prompt == prompt(:confirm, lift: "e5", place: "e4")

  // Lifting the capturing piece and putting it back does.
  rig.flip_each("d5 d5")
  expect rig.events.is_empty() and rig.report.prompt == prompt(:confirm, lift: "d5", place: "e4 e5")
}

test "a bump that pushes one piece onto another's square can make two moves" {
  var rig = Rig("a1 b2", [move("a1", "b3")])
  rig.flip("a1 b3")
  rig.table = [move("b2", "a1")]
  rig.flip_each("b2 a1 b3 b2")
  expect rig.events == [:accepted(0), :accepted(0)] and rig.pieces == at("a1 b2")
  expect rig.report.prompt == prompt(:repair, lift: "b2", place: "b3")

  // The undo button goes back with a new Board.
  rig.board = Board.new(at("a1 b2"))
  rig.table = [move("a1", "b3")]
  rig.events.clear()
  rig.wait(1s)
  expect rig.events == [:restored] and rig.report.prompt == prompt(:ready, lift: "a1")
}

test "a reply that leaves the board as it was before the last move is asked about" {
  turns: List<List<Move>> = [
    [move("h8", "h7")],
    [move("", "h8")],
    [move("h7", "h8", captured: "h8")],
  ]
  var game = Program.scripted("h8", turns)
  game.play("h8-h7 h8")
  game.play("h7 h8 h8", 300ms)
  game.wait(2s)
  expect game.news() == "h8-h7" and game.prompt == prompt(:confirm, lift: "h8", place: "h7")
}

test "a real take-back that looks like a stage of a reply is treated as one" {
  var game = Program.scripted("f1", [[move("f1", "h2")], [move("", "f1")], [move("h2", "g4")]])
  game.play("f1-h2 f1 h2")
  expect game.news() == "f1-h2" and game.prompt == prompt(:moving, place: "g4")

  // It works if the piece is lifted before its old square is filled.
  game.play("h2 f1 h2-f1")
  expect game.news() == "back"
}

test "lifting a pending new piece to capture it shows the position" {
  var game = Program.scripted("h8", [[move("", "h7"), move("", "h7 h6")], [move("h8", "h7", "h7")]])
  game.play("h7 h7")
  expect game.news() == "" and game.pending() == "" and game.prompt.kind == :ready
}
