// Which move the opponent's reply would accept.
import patientboard { Settings }
import ../helpers { move }
import ./hands { Hands }
import ./rig { Rig, prompt }

fn pawn(settings: Settings = Settings {}) -> Rig {
  table = [move("e2", "e3"), move("e2", "e4", via: "e3"), move("e2", "d3", captured: "d3")]
  Rig("e2 d3 h8", table, settings)
}

test "a move is pending once it's asked about" {
  var rig = pawn()
  rig.bump("e2 e3", 500ms)
  expect rig.board.pending() is none
  rig.wait(1s)
  expect rig.report.prompt.kind == :confirm and rig.board.pending() == move("e2", "e3")
}

test "it stays pending when its question is dropped" {
  var rig = pawn()
  rig.play("e2 e3 h8")
  expect rig.report.prompt.kind == :repair and rig.board.pending() == move("e2", "e3")
}

test "it stops being pending when the game changes or the board shows the position" {
  var rig = pawn()
  rig.play("e2 e3 e3")
  rig.play(each("e2", "e3", "e4"))
  expect rig.board.pending() is none
}

test "a button ends it too" {
  var rig = pawn()
  rig.play("e2 e3")
  rig.board.choose(rig.table, 0)
  expect rig.board.pending() is none
}

test "nothing is pending with take-backs off" {
  var rig = pawn(Settings { allows_take_back: false })
  rig.play("e2 e3")
  expect rig.report.prompt.kind == :confirm and rig.board.pending() is none
}

test "nothing is pending while several moves fit" {
  var rig = Rig("a7", [move("a7", "a8"), move("a7", "a8")])
  rig.play("a7 a8")
  expect rig.report.prompt.kind == :choose and rig.board.pending() is none
}

test "a capture is pending, though its own square was seen empty" {
  var rig = pawn()
  rig.play("d3 e2 d3")
  expect rig.board.pending() == move("e2", "d3", captured: "d3")
}

test "a move is judged afresh once a piece that it could capture has been lifted" {
  var rig = pawn()
  rig.play("e2 e3 d3")
  expect rig.board.pending() == move("e2", "e3")
  rig.play("d3")
  expect rig.report.prompt == prompt(:confirm, lift: "e3", place: "e2 e4")
  expect rig.board.pending() is none
}
