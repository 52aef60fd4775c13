// Where the board goes wrong today. Each of these is an open question for the owner, in NOTES.md.
import ../helpers { at, move }
import ./rig { Rig, prompt }

test "a bump that pushes one piece onto another's square can make two moves" {
  var rig = Rig("a1 b2", [move("a1", "b3")])
  rig.flip("a1 b3")
  rig.table = [move("b2", "a1")]
  rig.flip_each("b2 a1 b3 b2")
  expect rig.events == [:accepted(0), :accepted(0)] and rig.pieces == at("a1 b2")
  expect rig.report.prompt == prompt(:repair, lift: "b2", place: "b3")
}
