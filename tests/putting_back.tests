// Putting a reply back gives the mover their turn again.
import ../helpers { at, move }
import ./hands { Hands }
import ./program { Program }
import ./rig { prompt }

fn too_soon() -> Program {
  var game = Program.chess()
  game.play("e2-e3 g8-f6")
  expect game.news() == "e2-e3 g8-f6"
  game
}

test "both moves are taken back a scan apart, and the first is asked about" {
  var game = too_soon()
  game.play("f6")
  game.change("g8")
  game.scan(1s)
  expect game.news() == "back" and game.board.position() == game.pieces
  game.scan()
  expect game.news() == "back" and game.board.position() == game.start
  game.scan()
  expect game.prompt == prompt(:confirm, lift: "e3", place: "e2 e4") and game.pending() == "e2-e3"
  game.scan(1h)
  expect game.news() == ""
}

test "then the mover can carry on, or the reply can be made again" {
  var game = too_soon()
  (touches, moves) = each(("e3-e4", "e2-e4"), ("g8-f6", "e2-e3 g8-f6"))
  game.play("f6-g8 {touches}")
  expect game.news() == "back back {moves}"
}

test "a capture that's taken back takes one tap, and needn't be acted out again" {
  var game = Program.chess()
  game.play("e2-e4 d7-d5 e4xd5 d8 d5 d5 d5-d8 d5")
  expect game.news() == "e2-e4 d7-d5 e4xd5 back"
  expect game.prompt == prompt(:confirm, lift: "d5", place: "e4 e5")
  game.play("tap:d5")
  expect game.news() == "e4xd5"
}

test "it isn't confused with its piece's other capture" {
  var game = Program.chess()
  game.play("e2-e4 d7-d5 a2-a4 f7-f5 e4xd5 g8-f6 f6-g8")
  expect game.prompt.lift == at("d5") and game.pending() == "e4xd5"
}

test "it isn't pending again if it could have captured the piece that replied" {
  var game = Program.chess()
  game.play("d2-d4 h7-h6 tap:h6 c1-g5 h6-h5 h5-h6")
  expect game.news() == "d2-d4 h7-h6 c1-g5 h6-h5 back back"
  expect game.prompt.kind == :confirm and game.prompt.lift == at("g5") and game.pending() == ""
}

test "a turn that had a repair is still wary" {
  var game = Program.chess()
  game.play("a5 e2-e3 a5 g8-f6 f6-g8 e3-e4")
  expect game.news() == "e2-e3 g8-f6 back back" and game.pending() == "e2-e4"
}

test "passing over the answered move's board doesn't take it back" {
  var game = Program.chess()
  game.play("e2-e3 e7-e6")
  game.play("e6-e7 g8", 500ms)
  game.play("f6")
  expect game.news() == "e2-e3 g8-f6"
  game.play("f6-g8")
  expect game.news() == "back back"
}

test "the answered move stands once a move after the reply is accepted" {
  var game = too_soon()
  game.play("b1-c3 c3-b1 f6-g8")
  expect game.news() == "b1-c3 back" and game.prompt == prompt(:repair, lift: "g8", place: "f6")
}

test "only the latest answered move is remembered" {
  var game = Program.chess()
  game.play("e2-e3 e7-e6 b1-c3 c3-b1 e6-e7")
  expect game.news() == "e2-e3 e7-e6 b1-c3 back back" and game.prompt.kind == :ready

  // The one before is the last move again, so it can be put back as any move can.
  game.play("e3-e2")
  expect game.news() == "back"
}

test "a reply that a button accepted can be put back too" {
  var game = Program.chess()
  game.play("e2-e3 e7-e6")
  game.choose(move("e7", "e6"))
  game.play("e6-e7")
  expect game.news() == "e2-e3 e7-e6 back back"
}

// The first move has been answered, and the reply is being asked about.
fn answered() -> Program {
  replies = [
    move("", ""),
    move("h8", "h7"),
    move("h8", "h6", via: "h7"),
    move("", "d4"),
    move("", "d4 d5"),
  ]
  var game = Program.scripted("a1 h8", [[move("a1", "a2"), move("a1", "a3", via: "a2")], replies])
  game.play("a1-a2 h8-h7")
  expect game.news() == "a1-a2"
  game
}

test "a pass between the two take-backs isn't taken back" {
  var game = answered()
  game.play("h7-h6 h6")
  game.change("h8")
  game.scan(1s)
  game.choose(move("", ""))
  game.wait(2s)
  expect game.news() == "h8-h6 back -"
}

test "a slow tap on a new piece doesn't take the answered move back" {
  var game = answered()
  game.play("h7-h8", 200ms)
  game.play("d4 tap:d4 tap:d4")
  expect game.news() == "-d4"
}

test "narrowing the table doesn't accept the move that was taken back" {
  var game = answered()
  game.rules = :script([[move("a1", "a2")], game.table()])
  game.play("h7-h8")
  expect game.news() == "back" and game.pending() == "a1-a2"
}

test "a bump that replies is put right like any other" {
  var game = Program.chess()
  game.play("e2-e3")
  for _ in 0..2 { game.bump("g8 f6") }

  expect game.news() == "e2-e3 g8-f6 back back" and game.pending() == "e2-e3"
}

fn recaptured() -> Program {
  var game = Program.chess()
  game.play("e2-e4 d7-d5 e4xd5 d8xd5 tap:d5")
  expect game.news() == "e2-e4 d7-d5 e4xd5 d8xd5"
  game
}

test "if a stray piece takes back a recapture, removing it offers both moves again" {
  var game = recaptured()
  game.play("d8 d8")
  game.scan(1h)
  expect game.news() == "back back"
    and game.prompt == prompt(:confirm, lift: "d5", place: "d6 d7 d8")
  game.play("tap:d5")
  expect game.news() == "e4xd5 d8xd5"
}

test "a recapture that's really put back has to be acted out again" {
  var game = recaptured()
  game.play("d5-d8 d5 d8")
  game.scan(1h)
  expect game.news() == "back back" and game.prompt == prompt(:moving, lift: "d5", place: "d6 d7")
}

test "a bump costs no move that could have captured the piece that replied" {
  (touches, moves, bump, square) = each(
    ("d2-d4 h7-h6 tap:h6 c1-g5 h6-h5", "c1-g5 h6-h5", "h5 h6", "h5"),
    ("d2-d4 h7-h6 tap:h6 c1-g5 h6xg5 tap:g5", "c1-g5 h6xg5", "h6", "g5"),
  )
  var game = Program.chess()
  game.play(touches)
  game.bump(bump)
  expect game.news() == "d2-d4 h7-h6 {moves} back back" and game.pending() == ""
  game.bump(bump)
  expect game.news() == "" and game.prompt.kind == :confirm and game.prompt.lift == at(square)
  game.play("tap:{square}")
  expect game.news() == moves
}

test "nor does it swap that move for another capture" {
  (capture, reply, square) = each(("e4xd5", "f5-f4", "f4"), ("e4xf5", "d5-d4", "d4"))
  var game = Program.chess()
  game.play("e2-e4 d7-d5 a2-a4 f7-f5 {capture}")
  for _ in 0..3 { game.bump(reply.replace("-", " ")) }

  expect game.news() == "e2-e4 d7-d5 a2-a4 f7-f5 {capture} {reply} back back"
  game.play("tap:{square}")
  expect game.news() == "{capture} {reply}"
}

test "that move isn't pending again if a capture was really put back" {
  var game = Program.chess()
  game.play("d2-d4 h7-h6 tap:h6 c1-g5 h6xg5 tap:g5 g5-h6 g5 h6")
  expect game.news() == "d2-d4 h7-h6 c1-g5 h6xg5 back back"
  expect game.prompt == prompt(:moving, place: "h6") and game.pending() == ""
}

test "a move on the way back to a reply that a bump undid is asked about" {
  table = [move("a1", "a2"), move("a1", "a3", via: "a2"), move("", "a2")]
  var game = Program.scripted("a1 b1", [table, [move("b1", "a1")]])
  game.play("a1-a2 b1-a1 a1-b1 a1")
  expect game.news() == "a1-a2 b1-a1 back back" and game.pending() == "-a2"
  game.play("b1 tap:a1")
  expect game.news() == "a1-a2 b1-a1"
}
