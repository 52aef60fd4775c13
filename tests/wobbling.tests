// Pieces on the edge of a sensor.
import patientboard { Settings, Squares }
import random
import ../helpers { at, move }
import ./hands { Hands }
import ./rig { Rig, prompt }

fn game() -> Rig { Rig("b1 g8 h8", [move("b1", "a3")]) }

test "a flickering piece is pointed out, and the move is accepted once it's steady" {
  var rig = game()
  rig.play("b1 a3", 200ms)
  pause = each(0s, 400ms)
  for _ in 0..50 { rig.play("h8 h8", pause) }
  expect rig.events.is_empty() and rig.report.prompt == prompt(:wobbling, lift: "h8")
  expect rig.notes == [392, 330]
  rig.wait(1s)
  expect rig.events == [:accepted(0)] and rig.report.prompt.kind == :ready
}

test "two pieces that flicker in turn are both pointed out" {
  var rig = game()
  for _ in 0..50 { rig.play("g8 h8", 0s) }
  expect rig.report.prompt == prompt(:wobbling, lift: "g8 h8")
}

test "a brief rattle, or a long slide, isn't a wobble" {
  var rig = game()
  for _ in 0..20 { rig.bounce("h8", 0s) }
  rig.play("b1 b2 b2 b3 b3 b4 b4 b5 b5 b6 b6 a6 a6 a5 a5 a4 a4", 500ms)
  expect rig.notes.is_empty() and rig.report.prompt == prompt(:moving, place: "a3")
}

test "a square is called wobbling three seconds after the settle time, whatever that is" {
  settle_time = each(200ms, 1s, 10s)
  var rig = Rig("b1 h8", [move("b1", "a3")], Settings { settle_time })
  rig.play("h8", 0s)
  for _ in 1..(settle_time + 3s) / 50ms { rig.play("h8", 0s) }
  expect rig.report.prompt.kind == :ready
  rig.play("h8", 0s)
  expect rig.report.prompt == prompt(:wobbling, lift: "h8")
}

test "rattles don't add up if the board settles between them" {
  var rig = game()
  for _ in 0..5 {
    for _ in 0..30 { rig.bounce("h8", 0s) }
    expect rig.report.prompt.kind == :ready
    rig.wait(1s)
  }
}

test "a repair hint stays up while the pieces are put back without a pause" {
  var rig = Rig("a1 b1 c1 d1 e1 f1 g1 h1", [move("a1", "a2")])
  rig.play("h8")
  rig.bump("a1 b1 c1 d1 e1 f1 g1 h1 h8", 800ms)
  rig.play("a1 b1 c1 d1 e1 f1", 800ms)
  expect rig.report.prompt == prompt(:repair, place: "g1 h1")
}

test "a slide there and back isn't a wobble" {
  var rig = Rig("a1", [move("a1", "a4", via: "a2 a3")])
  rig.play("a1 a2 a2 a3 a3 a4 a4 a3 a3 a2 a2 a1", 800ms)
  expect rig.notes.is_empty() and rig.report.prompt.kind == :ready
}

test "a slow tap isn't a wobble, though the settle time is long" {
  var rig = Rig("a1", [move("a1", "a2"), move("a1", "a3", via: "a2")], Settings { settle_time: 5s })
  rig.bump("a1 a2", 6s)
  rig.play("tap:a2", 4.5s)
  expect rig.notes == [587, 784] and rig.report.prompt.kind == :confirm
}

test "a piece that was lifted and put back isn't blamed for another's flicker" {
  var rig = game()
  rig.play("h8 b1 b1", 0s)
  for _ in 0..100 { rig.play("h8", 0s) }
  expect rig.report.prompt == prompt(:wobbling, lift: "h8")
}

// Changes the squares, which may bounce for up to 300 ms first.
fn Rig.rattle(edit self, squares: Squares, edit rng: random.Rng) {
  for _ in 0..1 + 2 * rng.below(4) {
    @pieces ^= squares
    @scan(50ms)
    expect @report.prompt.kind != :wobbling
  }
}

test "no bump or repair is a wobble, at any pace and though the pieces bounce" (seed: u64) {
  var rng = random.new(seed)
  settle_time = [500ms, 1s, 3s, 10s][rng.below(4)]
  var rig = Rig("a1 b1 c1 d1 e1 f1 g1 h1", [], Settings { settle_time })
  var squares = List.filled_by(16, square => u64(1) << square)
  rng.shuffle(edit squares)
  squares.truncate(1 + rng.below(16))
  rig.rattle(squares.sum(), edit rng)
  for square in squares {
    rig.wait(settle_time * rng.below(12) / 10)
    expect rig.report.prompt.kind != :wobbling
    rig.rattle(square, edit rng)
  }

  rig.wait(settle_time)
  expect rig.report.prompt.kind == :ready
}

test "a slow flicker is pointed out once it has changed in four different seconds" {
  var rig = Rig("b1 h8", [move("b1", "a3")], Settings { settle_time: 10s })
  rig.play("h8 h8 h8", 9s)
  expect rig.report.prompt.kind != :wobbling
  rig.play("h8", 0s)
  expect rig.report.prompt == prompt(:wobbling, lift: "h8")
}

test "slow flickers that only keep the board from settling between them are pointed out" {
  var rig = game()
  for _ in 0..5 { rig.play("g8 h8", 800ms) }
  expect rig.report.prompt == prompt(:wobbling, lift: "g8 h8")
}
