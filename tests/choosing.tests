// Answers from a menu or a button.
import ../helpers { at, move }
import ./rig { Rig }

fn promotions() -> Rig {
  Rig("a7 h2", [move("a7", "a8"), move("h2", "h3"), move("a7", "a8")])
}

test "a menu picks between the moves that fit" {
  var rig = promotions()
  rig.flip_each("a7 a8")
  expect rig.table.map(each_move => rig.board.fits(each_move)) == [true, false, true]
  rig.board.choose(rig.table, each(0, 2))
  expect rig.board.position() == at("a8 h2")
}

test "a choice is refused unless the settled board shows that move" {
  var rig = promotions()
  rig.flip("a7 a8", 500ms)
  expect not rig.board.fits(rig.table[0])
  expect rig.board.choose(rig.table, 0) fails :not_settled
  rig.wait(1s)
  before = rig.board
  expect rig.board.choose(rig.table, 1) fails :does_not_fit
  expect rig.board.choose([move("a6 a7", "a8")], 0) fails :does_not_fit
  expect rig.board.choose(rig.table, each(-1, 3)) fails :no_such_move
  expect rig.board == before
}

test "a pass is never played unasked, and can be chosen" {
  var rig = Rig("a1", [move("", "")])
  rig.scan(24h)
  expect rig.events.is_empty() and rig.board.fits(rig.table[0])
  rig.board.choose(rig.table, 0)
  expect rig.board.position() == at("a1")
}

test "a move that only takes a piece off has to be chosen" {
  var rig = Rig("a1 b1", [move("", "", captured: "a1")])
  expect rig.report.prompt.lift == at("a1")
  rig.flip("a1")
  expect rig.events.is_empty() and rig.report.prompt.kind == :confirm
  rig.board.choose(rig.table, 0)
  expect rig.board.position() == at("b1")
}
