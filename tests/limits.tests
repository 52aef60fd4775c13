// Where the board goes wrong today. Each of these is an open question for the owner, in NOTES.md.
import ../helpers { at, move }
import ./rig { Rig, prompt }

test "a question about a new piece that was taken away is answered by the next one on its square" {
  var rig = Rig("", [move("", "a1"), move("", "a1 b1")])
  rig.flip_each("a1 a1", 1m)
  expect rig.events.is_empty() and rig.report.prompt.kind == :ready

  // The player means to go on to b1.
  rig.flip("a1")
  expect rig.events == [:accepted(0)]
}

test "a bump that pushes one piece onto another's square can make two moves" {
  var rig = Rig("a1 b2", [move("a1", "b3")])
  rig.flip("a1 b3")
  rig.table = [move("b2", "a1")]
  rig.flip_each("b2 a1 b3 b2")
  expect rig.events == [:accepted(0), :accepted(0)] and rig.pieces == at("a1 b2")
  expect rig.report.prompt == prompt(:repair, lift: "b2", place: "b3")
}
