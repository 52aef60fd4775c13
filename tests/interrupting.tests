// A bump that makes a move while a question is open.
import patientboard { Settings, Squares }
import random
import ./hands { Hands }
import ./model { is_on_the_way, is_stage_of, set_of }
import ./program { Program, dozes_in_ten_minutes }
import ./rig { prompt }
import ./world { Stop, World, wander }

fn pushed_on(settings: Settings = Settings {}) -> Program {
  var game = Program { ..Program.chess_after("e2-e3", settings), gives_replies: each(true, false) }
  game.bump("e3 e4")
  expect game.news() == "e2-e4"
  game
}

test "putting the piece back takes the bump's move back, and asks again" {
  var game = pushed_on()
  game.play("e4-e3")
  expect game.news() == "back" and game.pending() == "e2-e3"
  expect game.prompt == prompt(:confirm, lift: "e3", place: "e2 e4")
  (touches, pause, made) = each(("tap:e3", 300ms, "e2-e3"), ("e3-e4", 2s, "e2-e4"))
  game.play(touches, pause)
  game.wait(2s)
  expect game.news() == made
}

test "so it does if the board has dozed since, and one tap then answers" {
  var game = pushed_on(dozes_in_ten_minutes).left_for_an_hour()
  game.play("e4-e3")
  expect game.news() == "back" and game.pending() == "e2-e3"
  expect game.prompt == prompt(:confirm, lift: "e3", place: "e2 e4")
  game.tap("e3")
  expect game.news() == "e2-e3"
}

test "the bumped piece needn't be the blinking one" {
  (opening, asked, bumped, made, way_back) = each(
    ("", "f2-f3", "g1 f2", "g1-f3", "f2-g1"),
    ("g1-f3 g8-f6 g2-g4 b8-c6 f1-h3 a7-a5", "h1-f1", "e1 g1", "e1-g1", "g1-e1"),
  )
  var game = Program.chess_after("{opening} {asked}")
  game.gives_replies = each(true, false)
  question = game.prompt
  game.bump(bumped)
  expect game.news() == made
  game.play(way_back)
  expect game.news() == "back" and game.pending() == asked
  expect game.prompt == question and question.kind == :confirm
}

test "a question about a reply is asked again too, with its move pending" {
  var game = Program.chess_after("g1-f3 h7-h6 tap:h6 d2-d4 a7-a5 c1-g5 h6xg5")
  question = game.prompt
  game.bump("c1 h6 f3")
  expect game.news() == "f3-g5"
  game.bump("c1 h6 f3")
  expect game.news() == "back" and game.prompt == question and game.pending() == "c1-g5"
  game.play("tap:g5")
  expect game.news() == "c1-g5 h6xg5"
}

test "a bump from a real move to the board that was asked about can be put right too" {
  var game = Program.chess_after("e2-e3 e3-e4")
  game.bump("e3 e4")
  expect game.news() == "back" and game.pending() == "e2-e3"
  game.play("e3-e4")
  expect game.news() == "e2-e4"
}

test "the move stands if the position has shown since the question" {
  var game = Program.chess_after("e2-e3 e3-e2 e2-e4")
  game.play("e4-e3")
  expect game.news() == "" and game.prompt == prompt(:repair, lift: "e3", place: "e4")
}

test "or if take-backs are off" {
  var game = pushed_on(Settings { allows_take_back: false })
  game.play("e4-e3")
  expect game.news() == "" and game.prompt == prompt(:repair, lift: "e3", place: "e4")
}

test "or if it was asked about itself" {
  var game = Program.chess_after("e2-e3 a5 a5 e3-e4 tap:e4")
  game.play("e4-e3")
  expect game.news() == "" and game.prompt == prompt(:repair, lift: "e3", place: "e4")
}

test "or if another move has been accepted since" {
  var game = pushed_on()
  game.play("g8-f6 f6-g8 e4-e3")
  expect game.news() == "g8-f6 back" and game.prompt == prompt(:repair, lift: "e3", place: "e4")
}

// Bumps a question's board. If that makes a move, the squares are put right in any order and at any
// pace. Returns whether that was tried, since the usual limits on take-backs apply.
fn put_right(stop: Stop, bumped: Squares) -> Bool {
  var world = copy stop.world
  position = world.board.position()
  events = world.hold(bumped, 1s).filter_map(report => report.event)
  if events is not [:accepted(_)] or world.board.position() != bumped { return false }
  is_play =
    world.table_for(bumped).any(move => is_stage_of(move, set_of(bumped), set_of(stop.scan)))
  if is_play or (stop.scan & ~bumped) == 0 { return false }

  var scan = bumped, squares = set_of(bumped ^ stop.scan).keys(), showed_position = false
  world.rng.shuffle(edit squares)
  for square in squares[1..] {
    scan ^= u64(1) << square
    pause = [0s, 200ms, 1h][world.rng.below(3)]
    reports = world.hold(scan, pause)
    if scan == position and pause == 1h {
      // If a reply had answered the move before, that's taken back too (README.md).
      if reports.count(report => report.event == :taken_back) == 2 { return false }
      showed_position = true
    }
  }

  // A way back that could be a reply is treated as one.
  if world.board.pending() is not none and world.board.position() == bumped {
    start = world.latest()
    if world.table_for(start).any(reply => is_stage_of(reply, set_of(start), set_of(stop.scan))) {
      return false
    }
  }

  prompt = world.hold(stop.scan, 1s)[3].prompt
  expect world.board.position() == position
  if not showed_position {
    expect prompt == stop.report.prompt and world.board.pending() == stop.world.board.pending()
  }

  true
}

// Returns how many bumps made a move and were put right. Lifting just a blinking piece is a tap.
fn bump_every_question(seed: u64) -> Int {
  wander(seed).filter(stop => stop.is_question()).sum(stop => {
    List.filled_by(32, board => u64(board)).count(bumped => {
      changed = bumped ^ stop.scan
      is_tap = changed.is_power_of_two() and (changed & stop.report.prompt.lift) != 0
      not is_tap and put_right(stop, bumped)
    })
  })
}

test "any bump that makes a move during any question can be put right" (seed: u64) {
  _ = bump_every_question(seed)
}

test "the first runs have many such bumps" {
  expect List.filled_by(3000, seed => bump_every_question(u64(seed))).sum() > 1000
}

test "a run in which the bump empties a square that another move would need" {
  _ = bump_every_question(17_440_905_911_052_606_035)
}

// Puts each square right in turn, in any order and at any pace.
fn walk(edit world: World, from: Squares, to: Squares) {
  var scan = from, squares = set_of(from ^ to).keys()
  world.rng.shuffle(edit squares)
  for square in squares {
    scan ^= u64(1) << square
    _ = world.hold(scan, [0s, 200ms, 1h][world.rng.below(3)])
  }
}

// Makes a bump whose way home passes a board that was asked about, which `a_bump_is_undone` leaves
// out. Returns whether that gave the question back.
fn pass_question(take world: World, bumped: Squares, asked: Squares) -> Bool {
  home = world.board.position()
  played = world.played.map(each => each.move)
  world.gives_replies = false
  _ = world.hold(bumped, [0s, 200ms, 1h][world.rng.below(3)])
  walk(edit world, bumped, asked)
  is_given_back = world.played.size < played.size and world.board.position() != asked
  walk(edit world, asked, home)
  prompt = world.hold(home, 1s)[3].prompt

  // It's the same game, with the law's two exceptions.
  now = world.played.map(each => each.move)
  position = world.board.position()
  if now.size < played.size {
    last = played[played.size - 1]
    expect now + [last] == played and world.board.fits(last)
    expect prompt.kind is :confirm | :choose and (prompt.lift & ~home) == 0
  } else if now.size > played.size {
    expect now[..now.size - 1] == played
    expect (home & ~position) == 0
      or world.table_for(position).any(move => is_stage_of(move, set_of(position), set_of(home)))
  } else {
    expect now == played and position == home and prompt.kind == :ready
  }

  is_given_back
}

// Tries every such bump wherever the law's other conditions hold, so with no open question and no
// answered move to take back. Returns how many gave a question back.
fn pass_every_question(seed: u64, settings: Settings = Settings {}) -> Int {
  var question: Stop? = none, last_turn = 0, given_back = 0
  for stop in wander(seed, settings) {
    played = stop.world.played
    is_closed = played.size > last_turn or stop.report.prompt.kind is :moving | :repair
    last_turn = played.size
    if stop.is_question() { question = stop }
    asked = question else continue
    if not is_closed or played.size != asked.world.played.size + 1 { continue }
    if played.last_items(2).any(each => each.is_answered) { continue }

    home = set_of(stop.world.board.position())
    for bumped in List.filled_by(32, board => u64(board)) {
      if is_on_the_way(set_of(asked.scan), set_of(bumped), home) {
        world = World { ..stop.world, rng: random.new(seed *% 32 +% bumped) }
        if pass_question(world, bumped, asked.scan) { given_back += 1 }
      }
    }
  }

  given_back
}

test "a bump that passes the board of an interrupted question can be put right" (seed: u64) {
  _ = pass_every_question(seed, each(Settings {}, dozes_in_ten_minutes))
}

test "the first runs give many questions back on the way" {
  expect List.filled_by(10_000, seed => pass_every_question(u64(seed))).sum() > 4000
}
