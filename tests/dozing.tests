// A board that's left alone goes dark, and keeps its game.
import patientboard { Board, Settings, UnplayableMove }
import sim
import tasks
import ../helpers { at, move }
import ./hands { Hands }
import ./program { Program }
import ./rig { prompt }

pub const ten_minutes = Settings { doze_time: 10m }
const first_pieces = "b1 g1 a2 b2 c2 d2 e2 f2 g2 h2"

// Plays some chess, with two seconds after each touch, and forgets its events and tones.
pub fn chess_after(touches: Str, settings: Settings = ten_minutes) -> Program {
  var game = Program { ..Program.chess(settings), scan_period: 20ms }
  game.play(touches)
  Program { ..game, events: [], tones: [] }
}

// A long wait takes a hundred scans, to keep the tests quick.
pub fn leave(edit game: Program, time: Duration) {
  for _ in 0..100 { game.scan(time / 100) }
}

pub fn left_for_an_hour(take game: Program) -> Program {
  leave(edit game, 1h)
  expect game.is_dozing and game.lights == 0
  game
}

test "the board dozes after the doze time, in silence" {
  var game = chess_after("")
  leave(edit game, 9m + 57s)  // Setting up took two seconds.
  expect not game.is_dozing and game.lights == at(first_pieces)
  game.wait(2s)
  expect game.is_dozing and game.lights == 0 and game.prompt == prompt(:ready, lift: first_pieces)
  expect game.tones.is_empty() and game.news() == ""
}

test "with no doze time it never does" {
  var game = chess_after("", Settings {})
  leave(edit game, 24h)
  expect not game.is_dozing and game.lights == at(first_pieces)
}

test "a doze time has to be longer than the settle time" {
  sim.allow_panics(1)
  doze_time = each(0s, 1s)
  expect tasks.isolated(() => Settings { doze_time }) fails tasks.StopReport { .. }
  expect Settings { doze_time: 1001ms }.doze_time == 1001ms
}

test "a move wakes it and counts, and so does a take-back" {
  var game = left_for_an_hour(chess_after(""))
  game.change("g1")
  expect not game.is_dozing
  game.wait(2s)
  expect game.prompt == prompt(:moving, place: "f3 h3") and game.lights == at("f3 h3")
  expect game.tones.is_empty()
  game.play("f3")
  expect game.news() == "g1-f3"
  game = left_for_an_hour(game)
  game.play("f3-g1")
  expect game.news() == "back"
}

test "a pending move can still be answered by a reply, or carried on" {
  (touches, news) = each(("g8-f6", "e2-e3 g8-f6"), ("e3-e4", "e2-e4"))
  var game = left_for_an_hour(chess_after("e2-e3"))
  expect game.prompt.kind == :confirm and game.pending() == "e2-e3"
  game.play(touches)
  expect game.news() == news
}

fn press(edit game: Program, from: Str, to: Str) {
  table = game.table()
  index = table.find(move(from, to)) else panic("it's legal")
  game.board.choose(table, index)
  game.follow(:accepted(index), table)
}

test "a button that accepts a move wakes it, and starts the count again" {
  var game = left_for_an_hour(chess_after("e2-e3"))
  press(edit game, "e2", "e3")
  game.scan(each(20ms, 1h))
  expect not game.is_dozing and game.tones == [523]
  leave(edit game, 9m + 59s)
  expect not game.is_dozing and game.lights != 0
  game.wait(2s)
  expect game.is_dozing
}

test "a button that's refused doesn't" {
  var game = left_for_an_hour(chess_after("e2-e3"))
  expect press(edit game, "d2", "d3") fails :does_not_fit
  game.scan()
  expect game.is_dozing
}

test "one different scan starts the count again" {
  var game = chess_after("e2-e3")
  leave(edit game, 9m)
  game.bounce("g8", 0s)
  leave(edit game, 9m)
  expect not game.is_dozing
  game.play("tap:e3", 300ms)
  game.wait(2s)
  expect game.news() == "e2-e3"
}

test "one different scan wakes it, with no chime" {
  var game = left_for_an_hour(chess_after(each("", "g1", "e2-e3", "g1-g3")))
  shown = game.prompt
  game.change("g8")
  expect not game.is_dozing and game.lights != 0
  game.play("g8")
  expect not game.is_dozing and game.prompt == shown and game.tones.is_empty() and game.news() == ""
}

test "a repair goes on afterward" {
  var game = left_for_an_hour(chess_after("g1-g3"))
  expect game.prompt.kind == :repair
  game.play("g3")
  expect game.prompt == prompt(:repair, place: "g1") and game.lights == at("g1")
  game.play("g1")
  expect game.news() == "restored" and game.prompt.kind == :ready
}

test "both moves of a reply are accepted before it dozes, however late the scan" {
  var game = chess_after("e2-e3 g8")
  game.change("f6")
  for news in ["e2-e3", "g8-f6"] {
    game.scan(1h)
    expect game.news() == news and not game.is_dozing
  }

  game.scan()
  expect game.is_dozing and game.prompt.kind == :ready and game.prompt.lift != 0
}

test "a reply that a bump took back is asked about again before it dozes" {
  var game = chess_after("d2-d4 h7-h6 tap:h6 c1-g5 h6xg5 tap:g5 h6")
  game.change("h6")
  game.scan(1h)
  expect not game.is_dozing and game.pending() == "c1-g5"
  game.scan()
  expect game.is_dozing and game.prompt == prompt(:confirm, lift: "g5", place: "h5 h6")
}

test "replies that arrive while it dozes wait until it wakes" {
  var game = Program { ..chess_after(""), gives_replies: false }
  game.play("e2-e3 g8-f6")
  game = Program { ..left_for_an_hour(game), gives_replies: true }
  game = left_for_an_hour(game)
  expect game.news() == "" and game.prompt.kind == :repair and game.pending() == "e2-e3"
  game.bounce("a1")
  expect game.news() == "e2-e3" and game.prompt.kind == :confirm
}

test "a dozing board still refuses an unplayable move" {
  var board = Board.new(at("a1"), ten_minutes)
  expect board.step(at("a1"), 1h, []).is_dozing
  expect board.step(at("a1"), 1h, [move("b1", "b2")]) fails UnplayableMove { index: 0 }
}
