// Captures that slide onto the captured piece's square, and push it onto another.
import ../helpers { move }
import ./rig { Rig, prompt }

fn pawns() -> Rig {
  Rig("e4 d5", [move("e4", "e5"), move("e4", "d5", captured: "d5")])
}

// The white pawn has taken d5, and pushed the black one onto e5.
fn pushed() -> Rig {
  var rig = pawns()
  rig.flip_each("e4 d5 e5 d5", 250ms)
  rig.wait(1s)
  rig
}

test "a pushed piece isn't taken for the capturer's other move" {
  rig = pushed()
  expect rig.events.is_empty() and rig.report.prompt == prompt(:confirm, lift: "e5", place: "e4")
}

test "a tap says that it was the other move after all" {
  var rig = pushed()
  rig.flip("e5", 250ms)
  expect rig.events.is_empty()
  rig.flip("e5")
  expect rig.events == [:accepted(0)]
}

test "the other move needs no tap if the piece that it could capture was left alone" {
  var rig = pawns()
  rig.flip_each(each("", "d5 d5"))
  rig.flip_each("e4 e5")
  expect rig.events == [:accepted(0)]
}
