// A board that's left alone goes dark, and keeps its game.
import patientboard { Board, Settings, UnplayableMove }
import sim
import tasks
import ../helpers { at, move }
import ./hands { Hands }
import ./program { Program, dozes_in_ten_minutes }
import ./rig { prompt }

const first_pieces = "b1 g1 a2 b2 c2 d2 e2 f2 g2 h2"

test "the board dozes after the doze time, in silence" {
  var game = Program.chess_after("", dozes_in_ten_minutes)
  game.leave(9m + 57s)  // Setting up took two seconds.
  expect not game.is_dozing and game.lights == at(first_pieces)
  game.wait(2s)
  expect game.is_dozing and game.lights == 0 and game.prompt == prompt(:ready, lift: first_pieces)
  expect game.tones.is_empty() and game.news() == ""
}

test "with no doze time it never does" {
  var game = Program.chess_after("")
  game.leave(24h)
  expect not game.is_dozing and game.lights == at(first_pieces)
}

test "a doze time has to be longer than the settle time" {
  sim.allow_panics(1)
  doze_time = each(0s, 1s)
  expect tasks.isolated(() => Settings { doze_time }) fails tasks.StopReport { .. }
  expect Settings { doze_time: 1001ms }.doze_time == 1001ms
}

test "a move wakes it and counts, and so does a take-back" {
  var game = Program.chess_after("", dozes_in_ten_minutes).left_for_an_hour()
  game.change("g1")
  expect not game.is_dozing
  game.wait(2s)
  expect game.prompt == prompt(:moving, place: "f3 h3") and game.lights == at("f3 h3")
  expect game.tones.is_empty()
  game.play("f3")
  expect game.news() == "g1-f3"
  game = game.left_for_an_hour()
  game.play("f3-g1")
  expect game.news() == "back"
}

test "a pending move can still be answered by a reply, or carried on" {
  (touches, news) = each(("g8-f6", "e2-e3 g8-f6"), ("e3-e4", "e2-e4"))
  var game = Program.chess_after("e2-e3", dozes_in_ten_minutes).left_for_an_hour()
  expect game.prompt.kind == :confirm and game.pending() == "e2-e3"
  game.play(touches)
  expect game.news() == news
}

test "a button that accepts a move wakes it, and starts the count again" {
  var game = Program.chess_after("e2-e3", dozes_in_ten_minutes).left_for_an_hour()
  game.choose(move("e2", "e3"))
  game.scan(each(20ms, 1h))
  expect not game.is_dozing and game.tones == [523]
  game.leave(9m + 59s)
  expect not game.is_dozing and game.lights != 0
  game.wait(2s)
  expect game.is_dozing
}

test "a button that's refused doesn't" {
  var game = Program.chess_after("e2-e3", dozes_in_ten_minutes).left_for_an_hour()
  expect game.choose(move("d2", "d3")) fails :does_not_fit
  game.scan()
  expect game.is_dozing
}

test "one different scan starts the count again" {
  var game = Program.chess_after("e2-e3", dozes_in_ten_minutes)
  game.leave(9m)
  game.bounce("g8", 0s)
  game.leave(9m)
  expect not game.is_dozing
  game.play("tap:e3", 300ms)
  game.wait(2s)
  expect game.news() == "e2-e3"
}

test "one different scan wakes it, with no chime" {
  var game =
    Program.chess_after(each("", "g1", "e2-e3", "g1-g3"), dozes_in_ten_minutes).left_for_an_hour()
  shown = game.prompt
  game.change("g8")
  expect not game.is_dozing and game.lights != 0
  game.play("g8")
  expect not game.is_dozing and game.prompt == shown and game.tones.is_empty() and game.news() == ""
}

test "a repair goes on afterward" {
  var game = Program.chess_after("g1-g3", dozes_in_ten_minutes).left_for_an_hour()
  expect game.prompt.kind == :repair
  game.play("g3")
  expect game.prompt == prompt(:repair, place: "g1") and game.lights == at("g1")
  game.play("g1")
  expect game.news() == "restored" and game.prompt.kind == :ready
}

test "both moves of a reply are accepted before it dozes, however late the scan" {
  var game = Program.chess_after("e2-e3 g8", dozes_in_ten_minutes)
  game.change("f6")
  for news in ["e2-e3", "g8-f6"] {
    game.scan(1h)
    expect game.news() == news and not game.is_dozing
  }

  game.scan()
  expect game.is_dozing and game.prompt.kind == :ready and game.prompt.lift != 0
}

test "a reply that a bump took back is asked about again before it dozes" {
  var game = Program.chess_after("d2-d4 h7-h6 tap:h6 c1-g5 h6xg5 tap:g5 h6", dozes_in_ten_minutes)
  game.change("h6")
  game.scan(1h)
  expect not game.is_dozing and game.pending() == "c1-g5"
  game.scan()
  expect game.is_dozing and game.prompt == prompt(:confirm, lift: "g5", place: "h5 h6")
}

test "replies that arrive while it dozes wait until it wakes" {
  var game = Program { ..Program.chess_after("", dozes_in_ten_minutes), gives_replies: false }
  game.play("e2-e3 g8-f6")
  game = Program { ..game.left_for_an_hour(), gives_replies: true }
  game = game.left_for_an_hour()
  expect game.news() == "" and game.prompt.kind == :repair and game.pending() == "e2-e3"
  game.bounce("a1")
  expect game.news() == "e2-e3" and game.prompt.kind == :confirm
}

test "a dozing board still refuses an unplayable move" {
  var board = Board.new(at("a1"), dozes_in_ten_minutes)
  expect board.step(at("a1"), 1h, []).is_dozing
  expect board.step(at("a1"), 1h, [move("b1", "b2")]) fails UnplayableMove { index: 0 }
}
