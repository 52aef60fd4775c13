// A bump that makes a move while a question is open.
import patientboard { Settings }
import ./dozing { chess_after }
import ./program { Program }
import ./rig { prompt }

fn bump(edit game: Program, names: Str) {
  game.change(names)
  game.wait(2s)
}

fn pushed_on(settings: Settings = Settings {}) -> Program {
  var game = Program { ..chess_after("e2-e3", settings), gives_replies: each(true, false) }
  bump(edit game, "e3 e4")
  expect game.news() == "e2-e4"
  game
}

test "putting the piece back takes the bump's move back, and asks again" {
  var game = pushed_on()
  game.play("e4-e3", 2s)
  expect game.news() == "back" and game.pending() == "e2-e3"
  expect game.prompt == prompt(:confirm, lift: "e3", place: "e2 e4")
  (touches, pause, made) = each(("e3 e3", 300ms, "e2-e3"), ("e3-e4", 2s, "e2-e4"))
  game.play(touches, pause)
  game.wait(2s)
  expect game.news() == made
}

test "the bumped piece needn't be the blinking one" {
  (opening, asked, bumped, made, way_back) = each(
    ("", "f2-f3", "g1 f2", "g1-f3", "f2-g1"),
    ("g1-f3 g8-f6 g2-g4 b8-c6 f1-h3 a7-a5", "h1-f1", "e1 g1", "e1-g1", "g1-e1"),
  )
  var game = chess_after("{opening} {asked}", Settings {})
  game.gives_replies = each(true, false)
  question = game.prompt
  bump(edit game, bumped)
  expect game.news() == made
  game.play(way_back, 2s)
  expect game.news() == "back" and game.pending() == asked
  expect game.prompt == question and question.kind == :confirm
}

test "a question about a reply is asked again too, with its move pending" {
  var game = chess_after("g1-f3 h7-h6 h6 h6 d2-d4 a7-a5 c1-g5 h6xg5", Settings {})
  question = game.prompt
  bump(edit game, "c1 h6 f3")
  expect game.news() == "f3-g5"
  bump(edit game, "c1 h6 f3")
  expect game.news() == "back" and game.prompt == question and game.pending() == "c1-g5"
  game.play("g5 g5")
  expect game.news() == "c1-g5 h6xg5"
}

test "the move stands if the position has shown since the question" {
  var game = chess_after("e2-e3 e3-e2 e2-e4", Settings {})
  game.play("e4-e3", 2s)
  expect game.news() == "" and game.prompt == prompt(:repair, lift: "e3", place: "e4")
}

test "or if take-backs are off" {
  var game = pushed_on(Settings { allows_take_back: false })
  game.play("e4-e3", 2s)
  expect game.news() == "" and game.prompt == prompt(:repair, lift: "e3", place: "e4")
}

test "or if it was asked about itself" {
  var game = chess_after("e2-e3 a5 a5 e3-e4 e4 e4", Settings {})
  game.play("e4-e3", 2s)
  expect game.news() == "" and game.prompt == prompt(:repair, lift: "e3", place: "e4")
}

test "or if another move has been accepted since" {
  var game = pushed_on()
  game.play("g8-f6 f6-g8 e4-e3", 2s)
  expect game.news() == "g8-f6 back" and game.prompt == prompt(:repair, lift: "e3", place: "e4")
}
