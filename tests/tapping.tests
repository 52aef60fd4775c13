// Several taps in a row, whether or not the board settles between them.
import patientboard { Board, Settings, Squares }
import random
import ../helpers { move }
import ./hands { Hands }
import ./model { set_of }
import ./program { Program }
import ./pushed_pawn { advance_or_capture, push_pawn, two_pawns }
import ./rig { prompt }
import ./world { Tapper, World, next_board, random_table, wander }

const slow = Settings { settle_time: 3s }

fn asked_after(touches: Str) -> Program {
  var game = Program.chess_after("", slow)
  game.play(touches, 4s)
  expect game.prompt.kind == :confirm
  Program { ..game, events: [], tones: [] }
}

// Ends with the first scan of the last placing. The times are from one change to the next.
fn keep_tapping(edit game: Program, name: Str, taps: Int, held: Duration, rested: Duration) {
  for count in 1..=taps {
    game.tap(
      name,
      held - game.scan_period,
      if count < taps { rested - game.scan_period } else { 0s },
    )
  }
}

test "clean taps aren't a wobble, and accept the move once the board settles" {
  (taps, held, rested) =
    each((2, 2s, 2s), (5, 2s, 2s), (9, 300ms, 600ms), (2, 2.9s, 200ms), (12, 300ms, 500ms))
  var game = asked_after("e2-e3")
  keep_tapping(edit game, "e3", taps, held, rested)
  game.wait(3s - game.scan_period)
  expect not game.kinds_shown.has(:wobbling) and game.tones.is_empty() and game.news() == ""
  game.scan()
  expect game.news() == "e2-e3"
}

test "so it is with a question about a reply" {
  var game = asked_after("d2-d4 h7-h6 tap:h6 c1-g5 h6xg5")
  keep_tapping(edit game, "g5", each(2, 5), 2s, 2s)
  game.wait(4s)
  expect not game.kinds_shown.has(:wobbling) and game.news() == "c1-g5 h6xg5"
}

test "any other flicker is pointed out, and drops the question" {
  (taps, held, rested) = each(
    (25, 200ms, 200ms),
    (12, 300ms, 480ms),
    (3, 2.9s, 200ms),
    (9, 100ms, 900ms),
    (2, 2.98s, 100ms),
  )
  var game = asked_after("e2-e3")
  keep_tapping(edit game, "e3", taps, held, rested)
  game.wait(1s)
  expect game.prompt == prompt(:wobbling, lift: "e3")
  game.wait(3s)
  expect game.news() == "" and game.prompt == prompt(:confirm, lift: "e3", place: "e2 e4")
}

test "another square's flicker drops a tap that the board hasn't settled on" {
  var game = asked_after("e2-e3")
  game.tap("e3", 2s)
  game.play("a1 ".repeat(50), 200ms - game.scan_period)
  expect game.prompt == prompt(:wobbling, lift: "a1")
  game.wait(3s)
  expect game.news() == "" and game.prompt.kind == :confirm and game.pending() == "e2-e3"
}

test "a piece that isn't blinking can't be tapped" {
  var game = asked_after("e2-e3")
  keep_tapping(edit game, "a1", 2, 2s, 2s)
  expect game.prompt == prompt(:wobbling, lift: "a1")
}

// Returns a player who makes two clean taps at any pace, or more with half a second's rest after
// each.
fn clean_tapper(edit rng: random.Rng, settings: Settings) -> Tapper {
  Settings { notice_time, settle_time, .. } = settings
  taps = [2, 2, 3, 8][rng.below(4)]
  holds =
    [notice_time, 500ms, 2s, settle_time * 9 / 10, settle_time].filter(time => time >= notice_time)
  Tapper { taps, holds, rests: holds.filter(time => taps == 2 or time >= 500ms), settle_time }
}

// Returns how many blinking pieces were tried.
fn tap_every_question(seed: u64) -> Int {
  var rng = random.new(seed), tried = 0
  settings = Settings {
    notice_time: [20ms, 150ms, 700ms][rng.below(3)],
    settle_time: [1s, 3s, 10s, 1m][rng.below(4)],
  }

  for stop in wander(seed, settings).filter(stop => stop.is_question()) {
    for square in set_of(stop.report.prompt.lift) {
      _ = clean_tapper(edit rng, settings).answer(stop.world, stop.scan, u64(1) << square)
      tried += 1
    }
  }

  tried
}

test "clean taps answer any question, whatever the pace and the settings" (seed: u64) {
  _ = tap_every_question(seed)
}

test "the first runs have many questions to tap" {
  expect List.filled_by(500, seed => tap_every_question(u64(seed))).sum() > 2000
}

test "a slow second tap doesn't end the question that the first has answered" {
  var game = Program.scripted(two_pawns, [advance_or_capture])
  push_pawn(edit game)
  game.play("tap:e5", 600ms)
  expect game.prompt == prompt(:confirm, lift: "e5", place: "e4")
  game.play("tap:e5")
  expect game.news() == "e4-e5"
}

const patient_tapper = Tapper { holds: [150ms, 999ms, 1s, 1h], rests: [1s], settle_time: 1s }

// Plays at random, and tries each blinking piece of each question. Returns the taps that each took.
fn answer_every_question(seed: u64, touches: Int) -> List<Int> {
  var rng = random.new(seed), counts = List<Int>()
  var board = Board.new(u64(rng.below(32))), visited: List<Squares> = [board.position()]
  var table = random_table(edit rng, board.position())
  for _ in 0..touches {
    position = board.position()
    scan = next_board(edit rng, visited, position, table)
    visited.push(scan)
    _ = board.step(scan, 10ms, table)
    if board.position() == position {
      prompt = board.step(scan, [0s, 200ms, 1s][rng.below(3)], table).prompt
      if prompt.kind is :confirm | :choose
          and table.any(move => board.fits(move))
          and (prompt.lift & ~scan) == 0 {
        for square in set_of(prompt.lift) {
          var world = World {
            rng: random.new(u64(rng.below(1 << 32))),
            board,
            gives_replies: false,
          }

          world.tables[position] = table
          counts.push(patient_tapper.answer(world, scan, u64(1) << square))
        }
      }
    }

    if board.position() != position { table = random_table(edit rng, board.position()) }
  }

  counts
}

test "two taps answer any question" (seed: u64) { _ = answer_every_question(seed, 100) }

test "many questions take a second tap" {
  counts = List.filled_by(2000, seed => answer_every_question(u64(seed), 100)).flat_map(run => run)
  expect counts.count(taps => taps == 2) > 100
}
