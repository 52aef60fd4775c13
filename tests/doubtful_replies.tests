// A reply that could be something else is asked about.
import ../helpers { at, move }
import ./hands { Hands }
import ./program { Program }
import ./rig { prompt }

// The piece on g5 may be the pawn, or the bishop on its way to take that pawn on h6.
fn doubtful() -> Program {
  var game = Program.chess()
  game.play("d2-d4 h7-h6 tap:h6 c1-g5 h6xg5")
  expect game.news() == "d2-d4 h7-h6"
  game
}

test "a reply that could be the mover's pause is asked about, however long it stands" {
  var game = doubtful()
  game.scan(1h)
  expect game.prompt == prompt(:confirm, lift: "g5", place: "h5 h6")
  expect game.news() == "" and game.pending() == "c1-g5"
  expect not game.table().any(each_move => game.board.fits(each_move))
}

test "a tap accepts both moves, a scan apart" {
  var game = doubtful()
  game.change("g5")
  game.scan(each(150ms, 1h))
  expect game.prompt == prompt(:confirm, lift: "g5", place: "h5 h6")
  game.change("g5")
  game.scan(1s)
  expect game.news() == "c1-g5"
  game.scan()
  expect game.news() == "h6xg5"
}

test "the mover can carry on instead" {
  var game = doubtful()
  game.play("g5-h6")
  expect game.prompt.kind == :confirm and game.prompt.lift == at("h6")
  expect game.news() == "" and game.pending() == "c1xh6"
}

test "a repair leads to the reply, whose question is asked again" {
  var game = doubtful()

  // That's so even if the pending move's board has shown for a moment.
  game.play(each("", "h6 g1 h6 g1"), 200ms)
  game.play("g1-f3")
  expect game.prompt == prompt(:repair, lift: "f3", place: "g1")
  game.play("f3-g1")
  expect game.prompt == prompt(:confirm, lift: "g5", place: "h5 h6") and game.news() == ""
  game.play("tap:g5")
  expect game.news() == "c1-g5 h6xg5"
}

test "a wobble isn't a tap" {
  var game = doubtful()
  game.play("g5 ".repeat(20), 250ms)
  expect game.prompt.kind == :wobbling
  game.wait(2s)
  expect game.prompt == prompt(:confirm, lift: "g5", place: "h5 h6") and game.news() == ""
}

test "the question goes if the replies do" {
  var game = doubtful()
  game.play("g5")
  game.gives_replies = false
  game.play("g5")
  expect game.prompt == prompt(:moving, place: "h6")
  game.gives_replies = true
  game.scan()
  expect game.prompt.kind == :confirm and game.news() == ""
}

test "a repair doesn't lead to a reply that's no longer legal" {
  table = [move("a1", "a2"), move("a1", "a4", captured: "a4", via: "a2 a3")]
  var game = Program.scripted("a1 a4", [table, [move("a4", "a2", captured: "a2")]])
  game.play("a1-a2 a4xa2")
  expect game.prompt == prompt(:confirm, lift: "a2", place: "a4")
  game.rules = :script([[move("a1", "a2")], [move("a2", "b2")]])
  game.scan()
  expect game.prompt == prompt(:repair, place: "a4")
}

test "the opera game takes one tap" {
  opening = "e2-e4 e7-e5 g1-f3 d7-d6 d2-d4 c8-g4 d4xe5 g4xf3 d1xf3 d6xe5"
  middle = "f1-c4 g8-f6 f3-b3 d8-e7 b1-c3 c7-c6 c1-g5 b7-b5 c3xb5 c6xb5 c4xb5 b8-d7"
  ending = "a8-d8 d1xd7 d8xd7 h1-d1 e7-e6 b5xd7 f6xd7 b3-b8 d7xb8 d1-d8"
  var game = Program.chess()
  game.play("{opening} tap:e5 {middle} a1 e1 c1 d1 {ending}")
  expect game.news() == "{opening} {middle} e1-c1 {ending}" and not game.kinds_shown.has(:repair)
}

// The pawn on d6 has taken e5 and pushed its pawn onto d5, or else the queen is on its way to d6.
fn pushed() -> Program {
  var game = Program.chess()
  game.play("e2-e4 e7-e5 g1-f3 d7-d6 d2-d4 c8-g4 d4xe5 g4xf3 d1xf3")
  _ = game.news()
  game.play("d6 e5 d5 e5", 250ms)
  game.wait(1s)
  expect game.prompt == prompt(:confirm, lift: "d5", place: "d6")
  game.play("d5")
  expect game.prompt == prompt(:confirm, lift: "e5", place: "d5 d6")
  game
}

test "taking off a piece that a reply pushed brings the question about the capture" {
  var game = pushed()
  game.play("tap:e5")
  expect game.news() == "d1xf3 d6xe5"
}

test "a slow tap looks like that, so it takes a second one" {
  var game = pushed()
  game.play("d5 d5")
  expect game.prompt == prompt(:confirm, lift: "d5", place: "d6") and game.news() == ""
  game.play("d5")
  expect game.news() == "d1xf3 d6-d5"
}

test "a reply that could be the way back from the last move is asked about" {
  bump = [move("a1 b1", "a2 b2")]
  var game = Program.scripted("a1 b1", [bump, [move("", "a1")], [move("b2", "b1")]])
  game.bump("a1 b1 a2 b2")
  game.play("a1 b2-b1")
  expect game.news() == "a1b1-a2b2" and game.prompt == prompt(:confirm, lift: "b1", place: "b2")
  game.play("a2")
  expect game.news() == "back"
}

test "so is one that could be the way back from the pending move" {
  table = [move("a1 b1", "a2 b2"), move("a1 b1", "a2 b3", via: "b2")]
  var game = Program.scripted("a1 b1", [table, [move("a2", "a1 b1")]])
  game.play("a1-a2 b1-b2 a2-a1 b1")
  expect game.news() == "" and game.prompt == prompt(:confirm, lift: "a1 b1", place: "a2")
}

// The rest are games in which both players move the same pieces.

test "a slow tap accepts both moves even if its first half fits one of the mover's" {
  table = [move("a1", "a2"), move("a1", "a4", captured: "a4", via: "a2 a3")]
  var game = Program.scripted("a1 a4", [table, [move("a2", "a3")]])
  game.play("a1-a2 a4 a2-a3 a4 a3")
  expect game.prompt == prompt(:confirm, lift: "a3", place: "a2") and game.pending() == "a1-a2"
  game.play("a3")
  expect game.news() == "a1-a2 a2-a3"
}

test "a piece doesn't blink if lifting it would show the position" {
  var game = Program.scripted("", [[move("", "a1"), move("", "a1 b1")], [move("a1", "b1")]])
  game.play("a1")
  game.play("b1 a1", 200ms)
  game.wait(1s)
  expect game.prompt == prompt(:confirm, place: "a1 b1") and game.pending() == "-a1"
}
