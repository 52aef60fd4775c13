// Bumps that look just like a legal move.
import patientboard { Settings }
import ../helpers { at, move }
import ./hands { Hands }
import ./rig { Rig, prompt }

// A bump has pushed a pawn from e3 to e4, and now it's the other player's turn.
fn bumped(settings: Settings = Settings {}) -> Rig {
  var rig = Rig("e3 d5", [move("e3", "e4")], settings)
  rig.bump("e3 e4")
  expect rig.events == [:accepted(0)]
  rig.table = [move("d5", "d4"), move("d5", "e4", captured: "e4")]
  rig
}

test "putting the piece back takes the move back" {
  var rig = bumped()
  rig.play("e4 e3", each(1s, 1m))
  expect rig.events == [:accepted(0), :taken_back] and rig.board.position() == at("e3 d5")
}

test "a move can be taken back after a further muddle" {
  var rig = bumped()
  rig.play("d5 h1 e4 h1 d5 e3")
  expect rig.events == [:accepted(0), :taken_back]
}

test "passing over the old square doesn't take it back" {
  var rig = bumped()
  rig.play("e4 e3 e3 e4", 500ms)
  expect rig.events == [:accepted(0)]
}

test "only the last move can be taken back" {
  var rig = bumped()
  rig.play("d5 d4 d4 d5 e4 e3")
  expect rig.events == [:accepted(0), :accepted(0), :taken_back]
  expect rig.report.prompt == prompt(:repair, lift: "e3", place: "e4")
}

test "a capture can be taken back" {
  var rig = bumped()
  rig.play("e4 d5 e4 tap:e4")
  rig.play("e4 d5 e4")
  expect rig.events == [:accepted(0), :accepted(1), :taken_back]
  expect rig.board.position() == at("e4 d5")
}

test "if a stray piece takes a capture back, removing it offers the capture again" {
  var rig = bumped()
  table = rig.table
  rig.play("e4 d5 e4 tap:e4 d5")
  rig.table = table
  rig.wait(2s)
  rig.play("d5")
  expect rig.report.prompt == prompt(:confirm, lift: "e4", place: "d4 d5")
  rig.play("tap:e4")
  expect rig.events == [:accepted(0), :accepted(1), :taken_back, :accepted(1)]
}

test "with the setting off, an accepted move stands" {
  var rig = bumped(Settings { allows_take_back: false })
  rig.play("e4 e3")
  expect rig.events == [:accepted(0)]
  expect rig.report.prompt == prompt(:repair, lift: "e3", place: "e4")
}

test "knocking off a piece that was just added doesn't take it back" {
  var rig = Rig("", [move("", "a1")])
  rig.play("a1 a1")
  expect rig.report.prompt == prompt(:repair, place: "a1")
  rig.play("a1")
  expect rig.events == [:accepted(0), :restored]
}

test "if the way back is also a legal move, the board asks" {
  var rig = bumped()
  rig.table = [move("e4", "e3")]
  rig.play("e4 e3")
  expect rig.events == [:accepted(0)] and rig.report.prompt.kind == :confirm
}

test "putting right a bump that took a move back doesn't add a new piece on the way" {
  table = [move("e2", "e3"), move("", "e3")]
  var rig = Rig("e2", table)
  rig.bump("e2 e3")
  rig.bump("e2 e3")
  rig.table = copy table
  rig.play("e3", 1m)
  expect rig.events == [:accepted(0), :taken_back] and rig.report.prompt.kind == :confirm
  rig.play("e2")
  expect rig.events == [:accepted(0), :taken_back, :accepted(0)]
}

test "putting right a bump that made a move doesn't add a new piece on the way" {
  var rig = bumped()
  rig.table = [move("", "e3")]
  rig.play("e3", 1m)
  expect rig.events == [:accepted(0)] and rig.report.prompt.kind == :confirm
  rig.play("e4")
  expect rig.events == [:accepted(0), :taken_back]
}

test "a new piece on the square that was just left needs a tap, and one elsewhere doesn't" {
  var rig = bumped()
  rig.table = [move("", "e3"), move("", "a1")]
  (square, tap, index) = each(("e3", "tap:e3", 0), ("a1", "", 1))
  rig.play(square)
  rig.play(tap, 500ms)
  rig.wait(1s)
  expect rig.events == [:accepted(0), :accepted(index)] and rig.report.prompt.kind == :ready
}
