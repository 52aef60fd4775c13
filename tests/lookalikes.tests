// A reply, or a stage of one, that looks like a take-back or like another of the mover's moves.
import patientboard { Settings }
import ../helpers { at, move }
import ./hands { Hands }
import ./program { Program }
import ./rig { prompt }

// The knight and the bishop end up on each other's squares, as they were two moves ago.
fn swapped() -> Program {
  var game = Program.chess_after("b1-c3 d7-d6 c3-d5 c8-e6 d5-f4 e6-d5")
  game.play("f4-e6")
  expect game.news() == "" and game.pending() == "e6-d5"
  expect game.prompt == prompt(:confirm, lift: "e6", place: "f4")
  game
}

test "a reply that looks like a take-back is asked about, and a tap accepts both moves" {
  var game = swapped()
  game.tap("e6", each(300ms, 2s))
  expect game.news() == "e6-d5 f4-e6"
}

test "putting each piece back in turn still takes the earlier moves back" {
  var game = swapped()
  game.play("e6-f4")
  expect game.news() == "" and game.prompt.kind == :confirm and game.prompt.lift == at("d5")
  game.play("d5-e6 f4-d5")
  expect game.news() == "back back" and game.pending() == "c8-e6"
}

// Black drops a knight on the square that a white piece has just left.
fn dropped(moves: Str, square: Str) -> Program {
  var game = Program { ..Program.chess_with_drops(), scan_period: 20ms }
  game.play("e2-e4 d7-d5 e4xd5 tap:d5 g8-f6 {moves} {square}")
  expect game.pending() == "-{square}"
  Program { ..game, events: [] }
}

// White has lifted a knight to capture it, which looks as if that knight had gone to d5.
fn capturing() -> Program {
  var game = dropped("d1-f3 tap:f3 a7-a5 d5-d6", "d5")
  game.play("f6")
  game.scan(1h)
  expect game.news() == "" and game.pending() == "-d5"
  expect game.prompt == prompt(:confirm, lift: "d5", place: "f6")
  game
}

test "a pause in a reply that fits another of the mover's moves is asked about" {
  var game = capturing()
  game.play("f3-f6")
  expect game.news() == "-d5" and game.pending() == "f3xf6"
  expect game.prompt.kind == :confirm and game.prompt.lift == at("f6")
}

test "putting that reply back asks about the pending move again" {
  var game = capturing()
  game.play("f6")
  expect game.news() == ""
    and game.pending() == "-d5"
    and game.prompt == prompt(:confirm, lift: "d5")
}

test "a tap accepts the other move" {
  var game = capturing()
  game.tap("d5", each(300ms, 2s))
  expect game.news() == "f6-d5"
}

test "a repair leads to that question, and the same move is still pending" {
  var game = capturing()
  game.play("a1")
  expect game.prompt == prompt(:repair, place: "a1")
  game.play("a1")
  expect game.prompt == prompt(:confirm, lift: "d5", place: "f6") and game.pending() == "-d5"
  game.play("f3-f6")
  expect game.news() == "-d5" and game.pending() == "f3xf6"
}

test "if the other move leaves the table, its board is a stage of the reply" {
  drops = [move("", "d5"), move("", "d5 d6")]
  replies = [move("f3", "f6", captured: "f6")]
  var game = Program.scripted("f3 f6 h8", [drops + [move("f6", "d5")], replies])
  game.play("d5 f6")
  expect game.prompt == prompt(:confirm, lift: "d5", place: "f6") and game.pending() == "-d5"
  game.rules = :script([drops, replies])
  game.wait(1s)
  expect game.prompt == prompt(:moving, lift: "f3", place: "f6")
    and not game.kinds_shown.has(:repair)
}

test "that move's question keeps the same move pending, even after questions about replies" {
  drops = [move("", "d5"), move("", "d5 d6")]
  other = move("f6", "d5")
  replies = [move("f6", "f3", captured: "f3"), move("f6", "g1")]
  var game = Program.scripted("f3 f6 h8", [drops + [other], replies])
  game.play("d5 f6")

  // Either reply could be a pause in this move.
  longer = move("f6", "a1 d5 g1")
  game.rules = :script([drops + [longer], replies])
  game.play("g1")
  expect game.prompt.kind == :confirm and game.prompt.lift == at("g1")
  game.bounce("f3")
  game.play("g1")
  expect game.prompt.kind == :confirm and game.prompt.lift == at("f3")

  game.rules = :script([drops + [longer, other], replies])
  game.wait(1s)
  expect game.prompt.lift == at("d5") and game.pending() == "-d5" and game.news() == ""
}

test "knocking a piece off isn't a take-back if it could be a stage of a reply" {
  var game = dropped("g1-f3", "g1")
  game.play("f3")
  expect game.news() == "" and game.prompt.kind == :moving
  if each(true, false) {
    game.play("f3")
    expect game.news() == ""
      and game.pending() == "-g1"
      and game.prompt == prompt(:confirm, lift: "g1")
  } else {
    game.play("e5")
    expect game.news() == "-g1 f3-e5"
  }
}

test "with no replies it is" {
  var game = Program { ..dropped("g1-f3", "g1"), gives_replies: false }
  game.play("f3")
  expect game.news() == "back"
}
