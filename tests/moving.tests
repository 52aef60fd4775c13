// Moves that the board can be sure of.
import patientboard { Move, Settings, UnplayableMove }
import ../helpers { at, move }
import ./hands { Hands }
import ./rig { Rig, prompt }

fn knights(settings: Settings = Settings {}) -> Rig {
  Rig("b1 g1 h8", [move("b1", "a3"), move("b1", "c3"), move("g1", "f3")], settings)
}

test "the prompt narrows as a piece is lifted, and the move is accepted when it lands" {
  var rig = knights()
  expect rig.report.prompt == prompt(:ready, lift: "b1 g1")
  rig.play("b1")
  expect rig.report.prompt == prompt(:moving, place: "a3 c3")
  rig.play("c3")
  expect rig.events == [:accepted(1)] and rig.board.position() == at("c3 g1 h8")
}

test "a move isn't accepted until the settle time is up" {
  settle_time = each(1s, 5s)
  var rig = knights(Settings { settle_time })
  rig.bump("b1 c3", settle_time - 50ms)
  expect rig.events.is_empty()
  rig.wait(50ms)
  expect rig.events == [:accepted(1)]
}

test "a piece may slide over other squares, legal or not" {
  var rig = knights()
  rig.play("b1 b2 b2 a3 a3 b3 b3", 400ms)
  rig.play("c3")
  expect rig.events == [:accepted(1)]
}

test "a bounce doesn't change the prompt" {
  var rig = knights()
  rig.play("b1", 100ms)
  expect rig.report.prompt == prompt(:ready, lift: "b1 g1")
}

test "the prompt follows the board once the notice time is up" {
  notice_time = each(50ms, 800ms)
  var rig = knights(Settings { notice_time })
  rig.play("b1", notice_time - 50ms)
  expect rig.report.prompt.kind == :ready
  rig.wait(50ms)
  expect rig.report.prompt.kind == :moving
}

test "a player can hold a piece for a day, put it back and move another" {
  var rig = knights()
  rig.play("b1")
  rig.scan(24h)
  rig.play("b1")
  expect rig.events.is_empty() and rig.report.prompt == prompt(:ready, lift: "b1 g1")
  rig.play("g1 f3")
  expect rig.events == [:accepted(2)]
}

test "a jump waits for the captured piece to be taken off" {
  var rig = Rig("a1 b2", [move("a1", "c3", captured: "b2")])
  rig.play("a1 c3")
  expect rig.events.is_empty() and rig.report.prompt == prompt(:moving, lift: "b2")
  rig.play("b2")
  expect rig.events == [:accepted(0)]
}

test "a new piece can be put on the board" {
  var rig = Rig("", [move("", "a1"), move("", "b1")])
  expect rig.report.prompt == prompt(:ready, place: "a1 b1")
  rig.play("b1")
  expect rig.events == [:accepted(1)]
}

test "a move that turns pieces over waits for each of them" {
  var rig = Rig("a1 b1 c1", [move("", "b1 c1 d1", captured: "b1 c1")])
  expect rig.report.prompt == prompt(:ready, place: "d1")
  rig.play("d1 b1 b1")
  expect rig.events.is_empty() and rig.report.prompt == prompt(:moving, lift: "c1")
  rig.play("c1 c1")
  expect rig.events == [:accepted(0)]
}

test "a table can be any size" {
  var table = List.filled(5000, move("a1", "a2"))
  table.push(Move { from: at("a1"), to: at("h8") })
  var rig = Rig("a1", table)
  rig.bump("a1 h8")
  expect rig.events == [:accepted(5000)]
}

test "last turn's table is refused, and nothing changes" {
  var rig = knights()
  stale = rig.table
  rig.play("g1 f3")
  before = rig.board
  expect rig.board.step(0, 1s, stale) fails UnplayableMove { index: 2 }
  expect rig.board == before
}

test "a piece that's turned over before the new one is placed has to be lifted again" {
  var rig = Rig("a1 b1", [move("", "b1 c1", captured: "b1")])
  rig.play("b1 b1 c1")
  expect rig.events.is_empty() and rig.report.prompt == prompt(:moving, lift: "b1")
  rig.play("b1 b1")
  expect rig.events == [:accepted(0)]
}
