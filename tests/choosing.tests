// Answers from a menu or a button.
import ../helpers { at, move }
import ./hands { Hands }
import ./program { Program }
import ./rig { Rig }

fn promotions() -> Rig {
  Rig("a7 h2", [move("a7", "a8"), move("h2", "h3"), move("a7", "a8")])
}

test "a menu picks between the moves that fit" {
  var rig = promotions()
  rig.play("a7 a8")
  expect rig.table.map(each_move => rig.board.fits(each_move)) == [true, false, true]
  rig.board.choose(rig.table, each(0, 2))
  expect rig.board.position() == at("a8 h2")
}

test "a choice is refused unless the settled board shows that move" {
  var rig = promotions()
  rig.bump("a7 a8", 500ms)
  expect not rig.board.fits(rig.table[0])
  expect rig.board.choose(rig.table, 0) fails :not_settled
  rig.wait(1s)
  before = rig.board
  expect rig.board.choose(rig.table, 1) fails :does_not_fit
  expect rig.board.choose([move("a6 a7", "a8")], 0) fails :does_not_fit
  expect rig.board.choose(rig.table, each(-1, 3)) fails :no_such_move
  expect rig.board == before
}

test "a pass is never played unasked, and can be chosen" {
  var rig = Rig("a1", [move("", "")])
  rig.scan(24h)
  expect rig.events.is_empty() and rig.board.fits(rig.table[0])
  rig.board.choose(rig.table, 0)
  expect rig.board.position() == at("a1")
}

test "a move that only takes a piece off has to be chosen" {
  var rig = Rig("a1 b1", [move("", "", captured: "a1")])
  expect rig.report.prompt.lift == at("a1")
  rig.play("a1")
  expect rig.events.is_empty() and rig.report.prompt.kind == :confirm
  rig.board.choose(rig.table, 0)
  expect rig.board.position() == at("b1")
}

// Returns the indexes that a menu would offer, having checked that `choose` takes just those.
fn menu(rig: Rig) -> List<Int> {
  var offered = List<Int>()
  for index, each_move in rig.table {
    var board = copy rig.board
    if board.fits(each_move) {
      expect board.choose(rig.table, index) succeeds
      offered.push(index)
    } else {
      expect board.choose(rig.table, index) fails :does_not_fit
    }
  }

  offered
}

fn fork() -> Rig {
  Rig("b1 a3 c3", [move("b1", "a3", captured: "a3"), move("b1", "c3", captured: "c3")])
}

test "a swap is on the menu whenever the board shows the position" {
  var rig = Rig("a1 b1", [move("a1", "a2"), move("a1 b1", "a1 b1")])
  expect menu(rig) == [1]
  rig.bump("a1 b1")
  expect menu(rig) == []
  rig.play("a1 b1")
  expect menu(rig) == [1] and rig.events.is_empty()
}

test "a capture is only on the menu once its square has been seen empty" {
  var rig = fork()
  rig.play("b1")
  expect menu(rig) == []
  rig.bounce("c3")
  expect menu(rig) == [1]
}

test "a capture that a stray piece took back is on the menu again" {
  var rig = fork()
  table = rig.table
  rig.play("b1 c3 c3 tap:c3 b1")
  expect rig.events == [:accepted(1), :taken_back]
  rig.table = table
  rig.play("b1")
  expect menu(rig) == [0, 1]
}

test "a move that can't be played isn't on the menu, though the board shows its result" {
  var rig = promotions()
  rig.play("a7 a8")
  rig.table = [move("a6 a7", "a8")]
  expect menu(rig) == []
}

test "a question that's given back has just its own move on the menu" {
  var game = Program.chess_after("e2-e3")
  game.bump("e3 e4")
  game.play("e4-e3")
  expect game.table().filter(row => game.board.fits(row)) == [move("e2", "e3")]
  expect game.choose(move("e2", "e4", via: "e3")) fails :does_not_fit
  game.choose(move("e2", "e3"))
  expect game.news() == "e2-e4 back e2-e3" and game.pending() == ""
}
