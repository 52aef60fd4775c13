// Boards that could mean more than one thing.
import ../helpers { at, move }
import ./hands { Hands }
import ./rig { Rig, prompt }

fn rook() -> Rig {
  Rig("a1 h8", [move("a1", "a2"), move("a1", "a3", via: "a2"), move("a1", "a4", via: "a2 a3")])
}

fn fork() -> Rig {
  Rig("b1 a3 c3", [
    move("b1", "a3", captured: "a3"),
    move("b1", "c3", captured: "c3"),
    move("b1", "d2"),
  ])
}

test "a slide can rest for an hour on each square of its way" {
  var rig = rook()
  rig.play("a1 a2")
  rig.scan(1h)
  expect rig.report.prompt == prompt(:confirm, lift: "a2", place: "a1 a3 a4")
  rig.play("a2 a3")
  rig.scan(1h)
  expect rig.events.is_empty()
  rig.play("a3 a4")
  expect rig.events == [:accepted(2)]
}

test "a tap confirms the move, however slow it is" {
  var rig = rook()
  rig.play("a1 a3")
  rig.play("a3", each(150ms, 2s, 1m))
  expect rig.events.is_empty() and rig.report.prompt.kind == :confirm
  rig.play("a3")
  expect rig.events == [:accepted(1)]
}

test "a move that was tapped by accident is taken back by putting the piece where it started" {
  var rig = rook()
  rig.play("a1 a2 tap:a2")
  rig.play("a2 a1")
  expect rig.events == [:accepted(0), :taken_back]
}

test "a bounce isn't a tap" {
  var rig = rook()
  rig.play("a1 a3")
  rig.play("a3", 100ms)
  rig.play("a3")
  expect rig.events.is_empty() and rig.report.prompt.kind == :confirm
}

test "a wobble before the question isn't a tap" {
  var rig = rook()
  rig.play("a1 a3 a3", 500ms)
  rig.play("a3")
  expect rig.events.is_empty() and rig.report.prompt.kind == :confirm
}

test "going to another square and back isn't a tap" {
  var rig = rook()
  rig.play("a1 a3")
  rig.play("a3 a2 a2", 200ms)
  rig.play("a3")
  expect rig.events.is_empty() and rig.report.prompt.kind == :confirm
}

test "lifting another piece isn't a tap" {
  var rig = rook()
  rig.play("a1 a3")
  rig.bump(each("h8", "h8 a3"))
  rig.pieces = at("a3 h8")
  rig.wait(2s)
  expect rig.events.is_empty() and rig.report.prompt.kind == :confirm
}

test "castling can begin with the rook" {
  var rig = Rig("e1 h1", [move("h1", "f1", via: "g1"), move("e1 h1", "f1 g1")])
  rig.play("h1 f1 e1")
  expect rig.events.is_empty()
  rig.play("g1")
  expect rig.events == [:accepted(1)]
}

test "a held piece isn't taken for a capture" {
  var rig = fork()
  rig.play("b1")
  rig.scan(24h)
  expect rig.events.is_empty() and rig.report.prompt == prompt(:moving, lift: "a3 c3", place: "d2")
}

test "a capture is confirmed by a tap, whichever piece is lifted first" {
  var rig = fork()
  rig.play(each("b1 c3 c3", "c3 b1 c3"))
  expect rig.events.is_empty() and rig.report.prompt == prompt(:confirm, lift: "c3", place: "b1 d2")
  rig.play("tap:c3")
  expect rig.events == [:accepted(1)] and rig.board.position() == at("a3 c3")
}

test "one empty scan is enough to show which piece was captured" {
  var rig = fork()
  rig.play("b1")
  rig.bounce("a3")
  expect rig.report.prompt == prompt(:confirm, lift: "a3", place: "b1 d2")
}

test "a piece that was lifted before the board was put right isn't taken for a captured one" {
  var rig = fork()
  rig.play("a3 a3 b1")
  expect rig.report.prompt.kind == :moving
}

test "a tap picks between two captures" {
  var rig = fork()
  rig.play("b1 a3 a3")
  rig.play("c3 c3")
  expect rig.report.prompt == prompt(:choose, lift: "a3 c3", place: "b1 d2")
  (square, index) = each(("a3", 0), ("c3", 1))
  rig.play("tap:{square}")
  expect rig.events == [:accepted(index)]
}

test "only the first slow tap is interrupted by a question about the lifted piece" {
  var rig = Rig("a1 a4", [move("a1", "a2"), move("a1", "a4", captured: "a4", via: "a2 a3")])
  rig.play("a1 a4 a4 a2")
  rig.play("a2", 10s)
  expect rig.report.prompt == prompt(:confirm, lift: "a4", place: "a1 a2")
  rig.play("a2")
  expect rig.events.is_empty()
  rig.play("tap:a2", 10s)
  expect rig.events == [:accepted(0)]
}

fn one_or_two_new_pieces() -> Rig { Rig("", [move("", "a1"), move("", "a1 b1")]) }

test "a new piece can be tapped, though lifting it shows the old position" {
  var rig = one_or_two_new_pieces()
  rig.play("a1")
  rig.play("a1", each(150ms, 950ms))
  expect rig.events.is_empty() and rig.report.prompt.kind == :ready
  rig.play("a1")
  expect rig.events == [:accepted(0)]
}

test "a new piece that was taken away doesn't make the next one an answer" {
  var rig = one_or_two_new_pieces()
  rig.play("a1")
  expect rig.report.prompt == prompt(:confirm, lift: "a1", place: "b1")
  rig.play("a1", 1m)
  expect rig.report.prompt.kind == :ready
  rig.play("a1")
  expect rig.events.is_empty() and rig.report.prompt == prompt(:confirm, lift: "a1", place: "b1")
  (touches, index) = each(("b1", 1), ("tap:a1", 0))
  rig.play(touches, 1m)
  expect rig.events == [:accepted(index)]
}

test "a slow tap on a new piece plays it, if it's no longer in doubt once it's put back" {
  var rig = Rig("", [move("", "a1")])
  rig.play("h8 a1 h8")
  expect rig.report.prompt == prompt(:confirm, lift: "a1")
  rig.play("tap:a1", 1m)
  expect rig.events == [:restored, :accepted(0)]
}

test "no tap can pick between promotions" {
  var rig = Rig("a7", [move("a7", "a8"), move("a7", "a8")])
  rig.play("a7 a8 tap:a8")
  expect rig.events.is_empty() and rig.report.prompt == prompt(:choose, place: "a7 a8")
}

test "a question still needs its answer if the table shrinks" {
  var rig = rook()
  rig.play("a1 a2")
  rig.table.truncate(1)
  rig.wait(1m)
  expect rig.events.is_empty() and rig.report.prompt == prompt(:confirm, lift: "a2", place: "a1")
}

test "a new piece that turns others over is confirmed by a tap on one of those" {
  var rig = Rig("a1 b1 c1", [move("", "b1 c1 d1", captured: "b1 c1")])
  rig.play("h8 d1 h8 b1 b1 c1 c1")
  expect rig.report.prompt == prompt(:confirm, lift: "b1 c1", place: "d1")
  square = each("b1", "c1")
  rig.play("tap:{square}")
  expect rig.events.last() == :accepted(0)
}

test "pieces that were turned over for a move that was given up don't count toward another" {
  var rig = Rig("b1", [move("", "b1 c1", captured: "b1"), move("", "a1 b1", captured: "b1")])
  rig.play("h8 c1 h8 b1 b1 c1 a1")
  expect rig.events == [:restored] and rig.report.prompt == prompt(:moving, lift: "b1")
}

test "castling can pause for an hour at every touch, whichever piece slides first" {
  var rig = Rig("e1 h1", [
    move("e1", "f1"),
    move("h1", "g1"),
    move("h1", "f1", via: "g1"),
    move("e1 h1", "f1 g1"),
  ])

  touches = each("e1 f1 f1 g1 h1", "h1 g1 g1 f1 e1", "e1 h1 g1", "h1 e1 f1")
  for name in touches.words() {
    rig.play(name)
    rig.scan(1h)
    expect rig.events.is_empty() and rig.report.prompt.kind != :repair
  }

  rig.pieces = at("f1 g1")
  rig.wait(2s)
  expect rig.events == [:accepted(3)]
}

fn slide_or_capture() -> Rig {
  Rig("a1 a3", [move("a1", "a2"), move("a1", "a3", captured: "a3", via: "a2")])
}

test "a quick capture after a pause in the slide is asked about" {
  var rig = slide_or_capture()
  rig.play("a1 a2 a2")
  rig.bounce("a3")
  expect rig.events.is_empty() and rig.report.prompt == prompt(:confirm, lift: "a3", place: "a1 a2")
  rig.play("tap:a3")
  expect rig.events == [:accepted(1)]
}

test "a quick capture is asked about, though its square had bounced before the pause" {
  var rig = slide_or_capture()
  rig.play("a1")
  rig.bounce("a3", 0s)
  rig.play("a2")
  expect rig.report.prompt == prompt(:confirm, lift: "a2", place: "a1")
  rig.play("a2", 0s)
  rig.bounce("a3")
  expect rig.events.is_empty() and rig.report.prompt == prompt(:confirm, lift: "a3", place: "a1 a2")
  rig.play("tap:a3")
  expect rig.events == [:accepted(1)]
}

test "a bounce that looks like a capture only spoils the first tap" {
  var rig = slide_or_capture()
  rig.play("a1 a2")
  for _ in 0..2 {
    expect rig.events.is_empty() and rig.report.prompt == prompt(:confirm, lift: "a2", place: "a1")
    rig.play("a2")
    rig.play("a3", 0s)
    rig.play("a3 a2")
  }

  expect rig.events == [:accepted(0)]
}

test "a bounce that makes no move fit doesn't spoil a tap" {
  var rig = rook()
  rig.play("a1 a2 a2")
  rig.play("h8", 0s)
  rig.play("h8 a2")
  expect rig.events == [:accepted(0)]
}

test "a bounce of the captured square doesn't spoil a tap that's over before the board settles" {
  var rig = slide_or_capture()
  rig.play("a1 a2")
  rig.play("a2", 200ms)
  rig.bounce("a3", 200ms)
  rig.play("a2")
  expect rig.events == [:accepted(0)]
}

test "a bounce doesn't spoil a tap if it's another piece that could capture there" {
  var rig = Rig("a1 h1 h3", [
    move("a1", "a2"),
    move("a1", "a3", via: "a2"),
    move("h1", "h3", captured: "h3", via: "h2"),
  ])

  rig.play("a1 a2")
  rig.play("a2", 0s)
  rig.bounce("h3", 5s)
  expect rig.report.prompt == prompt(:confirm, lift: "a2", place: "a1 a3")
  rig.play("a2")
  expect rig.events == [:accepted(0)]
}

test "a capture whose square is first seen empty during a repeat is still asked about" {
  var rig = Rig("e4 d5 f5", [
    move("e4", "e5"),
    move("e4", "d5", captured: "d5"),
    move("e4", "f5", captured: "f5"),
  ])

  rig.play("d5 e4 d5 e5 tap:e5 e5")
  expect rig.report.prompt == prompt(:confirm, lift: "e5", place: "e4")
  rig.bounce("f5")
  expect rig.events.is_empty()
  expect rig.report.prompt == prompt(:choose, lift: "d5 f5", place: "e4 e5")
}

test "only the first slow tap is taken for a capture that was taken back" {
  var rig = slide_or_capture()
  table = rig.table
  rig.play("a1 a3 a3 tap:a3 a1")
  rig.table = table
  rig.bump("a1 a2")
  rig.play("a2", 1m)
  expect rig.report.prompt == prompt(:confirm, lift: "a3", place: "a1 a2")
  rig.play("a2")
  expect rig.events == [:accepted(1), :taken_back]
  rig.play("tap:a2", 1m)
  expect rig.events == [:accepted(1), :taken_back, :accepted(0)]
}

test "a piece that wobbles during a pause hasn't been tapped" {
  var rig = rook()
  rig.play("a1 a2")
  for _ in 0..10 { rig.play("a2 a2", 300ms) }
  expect rig.report.prompt == prompt(:wobbling, lift: "a2")
  rig.wait(2s)
  expect rig.events.is_empty() and rig.report.prompt.kind == :confirm
  rig.play("tap:a2")
  expect rig.events == [:accepted(0)]
}

test "lifting a wobbling piece to center it isn't a tap" {
  var rig = rook()
  rig.play("a1 a2")
  for _ in 0..50 { rig.bounce("a2", 0s) }
  expect rig.report.prompt == prompt(:wobbling, lift: "a2")
  rig.play("a2", each(300ms, 1m))
  rig.play("a2")
  expect rig.events.is_empty() and rig.report.prompt.kind == :confirm
  rig.play("a2 a4")
  expect rig.events == [:accepted(2)]
}
