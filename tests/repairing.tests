// Mistakes, bumps and setting up.
import patientboard { Board }
import ../helpers { at, move }
import ./hands { Hands }
import ./rig { Rig, prompt }

fn game() -> Rig {
  Rig("b1 c3 h7 h8", [move("b1", "a3"), move("b1", "d2"), move("b1", "c3", captured: "c3")])
}

test "an illegal move is guided back, and then the turn goes on" {
  var rig = game()
  rig.play("b1 b5")
  expect rig.report.prompt == prompt(:repair, lift: "b5", place: "b1")
  rig.play("b5", 200ms)
  expect rig.report.prompt == prompt(:repair, place: "b1")
  rig.play("b1")
  expect rig.events == [:restored] and rig.report.prompt == prompt(:ready, lift: "b1")
  rig.play("b1 d2")
  expect rig.events == [:restored, :accepted(1)]
}

test "a piece that passes over a wrong square brings no repair prompt" {
  var rig = game()
  rig.play("b1")
  rig.play("b2", 900ms)
  expect rig.report.prompt == prompt(:moving, lift: "c3", place: "a3 d2")
}

test "a piece that's moved on from a wrong square to a legal one only needs a tap" {
  var rig = game()
  rig.play("b1 b2 b2 a3")
  expect rig.events.is_empty() and rig.report.prompt.kind == :confirm
  rig.play("tap:a3")
  expect rig.events == [:accepted(0)]
}

test "a repair that passes through a legal move doesn't play it" {
  var rig = game()
  rig.bump("b1 d2 h7 h8 g5")
  expect rig.report.prompt == prompt(:repair, lift: "d2 g5", place: "b1 h7 h8")
  rig.play("g5 h7 h8 d2 b1", 1m)
  expect rig.events == [:restored] and plays_on_as_usual(rig)
}

// Whether the board will treat the next moves as it would have if nothing had been touched.
fn plays_on_as_usual(rig: Rig) -> Bool {
  var holding = copy rig, moving = copy rig
  holding.play("b1")
  moving.play("b1 a3")
  rig.report.prompt == game().report.prompt
    and holding.report.prompt.kind == :moving
    and moving.events == rig.events + [:accepted(0)]
}

test "knocking off both pieces of a capture and putting them back doesn't play it" {
  var rig = game()
  rig.bump("b1 c3")
  rig.play(each("b1 c3", "c3 b1"), 1m)
  expect rig.events.is_empty() and plays_on_as_usual(rig)
}

test "a bump in the middle of a move doesn't lose the move" {
  var rig = game()
  rig.play("b1 h8 a3 h8 tap:a3")
  expect rig.events == [:accepted(0)]
}

test "setting up is guided, and never plays a move" {
  var rig = game()
  rig.board = Board.new(rig.pieces)
  rig.pieces = 0
  rig.wait(200ms)
  expect rig.report.prompt == prompt(:repair, place: "b1 c3 h7 h8")
  rig.play("c3 h7 h8 a3 a3 b1")
  expect rig.events == [:restored] and rig.report.prompt.kind == :ready
}

test "a move that's made before its table arrives is asked about" {
  var rig = Rig("b1", [])
  rig.play("b1 a3")
  expect rig.report.prompt == prompt(:repair, lift: "a3", place: "b1")
  rig.table = [move("b1", "a3")]
  rig.wait(50ms)
  expect rig.report.prompt == prompt(:confirm, lift: "a3", place: "b1")
}

test "every square can be missing, or taken" {
  var rig = game()
  rig.pieces = ~rig.pieces
  rig.wait(2s)
  expect rig.report.prompt.lift == rig.pieces and rig.report.prompt.place == at("b1 c3 h7 h8")
}

test "a piece that a bump knocked off and that was put back hasn't been turned over" {
  var rig = Rig("a1 b1", [move("", "b1 c1", captured: "b1")])
  rig.bump("b1 c1 h8")
  rig.play("b1 h8 c1")
  expect rig.events == [:restored] and rig.report.prompt.kind == :ready
  rig.play("c1")
  expect rig.events == [:restored] and rig.report.prompt == prompt(:moving, lift: "b1")
}
