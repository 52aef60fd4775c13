// Captures that slide onto the captured piece's square, and push it onto another.
import ../helpers { move }
import ./hands { Hands }
import ./pushed_pawn { advance_or_capture, push_pawn, two_pawns }
import ./rig { Rig, prompt }

fn pawns() -> Rig { Rig(two_pawns, advance_or_capture) }

// The white pawn has taken d5, and pushed the black one onto e5.
fn pushed() -> Rig {
  var rig = pawns()
  push_pawn(edit rig)
  rig
}

test "a pushed piece isn't taken for the capturer's other move" {
  rig = pushed()
  expect rig.events.is_empty() and rig.report.prompt == prompt(:confirm, lift: "e5", place: "e4")
}

test "a tap says that it was the other move after all" {
  var rig = pushed()
  rig.play("e5", 250ms)
  expect rig.events.is_empty()
  rig.play("e5")
  expect rig.events == [:accepted(0)]
}

test "taking the pushed piece off brings the question about the capture" {
  var rig = pushed()
  rig.play("e5")
  expect rig.events.is_empty() and rig.report.prompt == prompt(:confirm, lift: "d5", place: "e4 e5")
  rig.play("tap:d5")
  expect rig.events == [:accepted(1)]
}

test "a slow tap looks like that, so it takes a second one" {
  var rig = pushed()
  rig.play("e5", 1m)
  expect rig.report.prompt == prompt(:confirm, lift: "d5", place: "e4 e5")
  rig.play("e5")
  expect rig.events.is_empty() and rig.report.prompt == prompt(:confirm, lift: "e5", place: "e4")
  rig.play("e5", 1m)
  expect rig.events.is_empty() and rig.report.prompt == prompt(:confirm, lift: "e5", place: "e4")
  rig.play("e5")
  expect rig.events == [:accepted(0)]
}

test "the question isn't a repeat if anything else happened before the piece was put back" {
  var rig = pushed()
  rig.play("e5")
  rig.play(each("h8 h8", "e5 e5", "d5 e4 e4 d5"), 200ms)
  rig.play("e5 e5")
  expect rig.events.is_empty() and rig.report.prompt == prompt(:confirm, lift: "d5", place: "e4 e5")
}

test "a bounce before the piece is put back doesn't cost a third tap" {
  var rig = pushed()
  rig.play("e5")
  rig.bounce("d5", 0s)
  rig.play("e5 tap:e5")
  expect rig.events == [:accepted(0)]
}

test "the other move needs no tap if the piece that it could capture was left alone" {
  var rig = pawns()
  rig.play(each("", "d5 d5"))
  rig.play("e4 e5")
  expect rig.events == [:accepted(0)]
}

test "a piece that only another could capture brings no question" {
  var rig = Rig("e4 c4 b5", [move("e4", "e5"), move("c4", "b5", captured: "b5")])
  rig.play("e4 b5 b5 e5", 250ms)
  rig.wait(1s)
  expect rig.events == [:accepted(0)]
}

test "a piece that's captured without landing on it can't have been pushed" {
  var rig = Rig("e5 d5", [move("e5", "e6"), move("e5", "d6", captured: "d5")])
  rig.play("e5 d5 d5 e6")
  expect rig.events == [:accepted(0)]
}

test "a move that a bump took back is made again unasked, though its piece could capture" {
  var rig = pawns()
  table = rig.table
  rig.play("e4 e5")
  rig.bump("e4 e5")
  rig.table = table
  rig.bump("e4 e5")
  expect rig.events == [:accepted(0), :taken_back, :accepted(0)]
}
