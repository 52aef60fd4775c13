// A tap on a dozing board only wakes it, since nobody could see the question.
import ../helpers { at, move }
import ./hands { Hands }
import ./program { Program, dozes_in_ten_minutes }
import ./pushed_pawn { advance_or_capture, push_pawn, two_pawns }
import ./rig { prompt }

fn dozing_pawn() -> Program {
  Program.chess_after("e2-e3", dozes_in_ten_minutes).left_for_an_hour()
}

test "a tap on a dozing board accepts nothing, and the next one does" {
  var game = dozing_pawn()
  expect game.prompt.kind == :confirm and game.pending() == "e2-e3"
  game.tap("e3", each(300ms, 2s))
  expect game.news() == "" and not game.is_dozing and game.tones.is_empty()
  expect game.prompt == prompt(:confirm, lift: "e3", place: "e2 e4") and game.pending() == "e2-e3"
  var frames = Set<u64>()
  for _ in 0..250 {
    game.scan()
    frames.add(game.lights)
  }

  expect frames == Set.of([at("e2 e3 e4"), at("e2 e4")])
  game.tap("e3")
  expect game.news() == "e2-e3"
}

test "so it is with a question about a reply" {
  var game =
    Program.chess_after("d2-d4 h7-h6 tap:h6 c1-g5 h6xg5", dozes_in_ten_minutes).left_for_an_hour()
  game.tap("g5", each(300ms, 2s))
  expect game.news() == "" and game.prompt == prompt(:confirm, lift: "g5", place: "h5 h6")
  expect game.pending() == "c1-g5"
  game.wait(5s)
  game.tap("g5")
  expect game.news() == "c1-g5 h6xg5"
}

test "a tap only counts if the board has settled since it woke" {
  (wait, news) = each((980ms, ""), (1s, "e2-e3"))
  var game = dozing_pawn()
  if each(true, false) { game.tap("e3", 300ms, wait) } else { game.bounce("g8", wait) }
  game.tap("e3")
  expect game.news() == news
}

test "it may have settled while the piece was off" {
  var game = dozing_pawn()
  game.tap("e3", 2s, 300ms)
  game.tap("e3")
  expect game.news() == "e2-e3"
}

test "a waking tap stays one through a bounce or another doze" {
  var game = dozing_pawn()
  game.play("e3")
  if each(true, false) { game.bounce(each("e3", "g8")) } else { game.leave(1h) }
  game.play("e3")
  expect game.news() == "" and game.prompt.kind == :confirm
}

test "a tap that began before the doze counts" {
  var game = Program.chess_after("e2-e3", dozes_in_ten_minutes)
  game.change("e3")
  game = game.left_for_an_hour()
  if each(true, false) { game.bounce("g8", 300ms) }
  game.play("e3")
  expect game.news() == "e2-e3"
}

// The new piece is asked about because of the repair before it. Lifting it ends that repair.
fn new_piece() -> Program {
  var game = Program.scripted("h8", [[move("", "a1")]], dozes_in_ten_minutes)
  game.play("h8 a1 h8")
  expect game.prompt == prompt(:confirm, lift: "a1")
  game.left_for_an_hour()
}

test "a waking tap on a new piece doesn't make the move afresh" {
  var game = new_piece()
  game.tap("a1", each(300ms, 2s))
  expect game.news() == "restored" and game.prompt == prompt(:confirm, lift: "a1")
  game.tap("a1")
  expect game.news() == "-a1"
}

// The pawn on e5 may have been pushed there by a capture on d5.
fn pushed() -> Program {
  var game = Program.scripted(two_pawns, [advance_or_capture], dozes_in_ten_minutes)
  push_pawn(edit game)
  game.left_for_an_hour()
}

test "taking off a pushed piece counts as usual, even after a tap in the dark" {
  var game = pushed()
  if each(true, false) { game.tap("e5") }
  game.play("e5")
  expect game.prompt == prompt(:confirm, lift: "d5", place: "e4 e5")
  game.tap("d5")
  expect game.news() == "e4xd5"
}

test "two taps on a blinking piece are enough, even if the first came too soon after waking" {
  var game = pushed()
  game.bounce("h1", 300ms)
  game.tap("e5", each(300ms, 2s))
  expect game.news() == ""
  game.tap("e5", 1m)
  expect game.news() == "e4-e5"
}

test "or if a doze and a waking tap come between them" {
  var game = pushed()
  game.bounce("h1")
  game.tap("e5", 2s)
  game = game.left_for_an_hour()
  game.tap("e5", each(300ms, 2s))
  expect game.news() == ""
  game.tap("e5", 1m)
  expect game.news() == "e4-e5"
}
