// Taps that follow each other before the board has settled.
import patientboard { Settings }
import ./dozing { chess_after }
import ./program { Program }
import ./rig { prompt }

const slow = Settings { settle_time: 3s }

fn asked_after(touches: Str) -> Program {
  var game = chess_after("", slow)
  game.play(touches, 4s)
  expect game.prompt.kind == :confirm
  Program { ..game, events: [], tones: [] }
}

// Ends with the first scan of the last placing. Each time includes the scan that begins it.
fn tap(edit game: Program, name: Str, taps: Int, held: Duration, rested: Duration) {
  for done in 0..taps {
    if done > 0 { game.wait(rested - game.scan_period) }
    game.play(name, held - game.scan_period)
    game.change(name)
  }
}

test "clean taps aren't a wobble, and accept the move once the board settles" {
  (taps, held, rested) =
    each((2, 2s, 2s), (5, 2s, 2s), (9, 300ms, 600ms), (2, 2.9s, 200ms), (12, 300ms, 500ms))
  var game = asked_after("e2-e3")
  tap(edit game, "e3", taps, held, rested)
  game.wait(3s - game.scan_period)
  expect not game.kinds_shown.has(:wobbling) and game.tones.is_empty() and game.news() == ""
  game.scan()
  expect game.news() == "e2-e3"
}

test "so it is with a question about a reply" {
  var game = asked_after("d2-d4 h7-h6 h6 h6 c1-g5 h6xg5")
  tap(edit game, "g5", each(2, 5), 2s, 2s)
  game.wait(4s)
  expect not game.kinds_shown.has(:wobbling) and game.news() == "c1-g5 h6xg5"
}

test "any other flicker is pointed out, and drops the question" {
  (taps, held, rested) = each(
    (25, 200ms, 200ms),
    (12, 300ms, 480ms),
    (3, 2.9s, 200ms),
    (9, 100ms, 900ms),
    (2, 2.98s, 100ms),
  )
  var game = asked_after("e2-e3")
  tap(edit game, "e3", taps, held, rested)
  game.wait(1s)
  expect game.prompt == prompt(:wobbling, lift: "e3")
  game.wait(3s)
  expect game.news() == "" and game.prompt == prompt(:confirm, lift: "e3", place: "e2 e4")
}

test "a piece that isn't blinking can't be tapped" {
  var game = asked_after("e2-e3")
  tap(edit game, "a1", 2, 2s, 2s)
  expect game.prompt == prompt(:wobbling, lift: "a1")
}
