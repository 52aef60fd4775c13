// What the players see and hear.
import patientboard { Settings, Squares }
import ../helpers { at, move }
import ./hands { Hands }
import ./rig { Rig }

fn game() -> Rig {
  Rig("e2 h8", [move("e2", "e3"), move("e2", "e4", via: "e3")])
}

// Returns the lights at each of the next second's scans.
fn lights_for_a_second(edit rig: Rig) -> List<Squares> {
  var frames = List<Squares>()
  for _ in 0..20 {
    rig.wait(50ms)
    frames.push(rig.report.lights)
  }

  frames
}

test "a thinking player gets steady lights and silence" {
  var rig = game()
  rig.wait(1m)
  expect lights_for_a_second(edit rig) == List.filled(20, at("e2"))
  rig.play("e2", 1m)
  expect lights_for_a_second(edit rig) == List.filled(20, at("e3 e4"))
  expect rig.notes.is_empty()
}

test "a piece to lift blinks once a second, and a square to fill stays lit" {
  var rig = game()
  rig.bump("e2 a5")
  frames = lights_for_a_second(edit rig)
  expect frames.count(lit => lit == at("e2 a5")) == 12 and frames.count(lit => lit == at("e2")) == 8
  expect frames.chunks_by(lit => lit).size <= 3
  expect lights_for_a_second(edit rig) == frames
}

test "each chime plays once, however long the player takes" {
  (touches, notes) = each(
    ("e2 e4", List<u16>() + [523, 659, 784]),
    ("e2 e3", List<u16>() + [587, 784]),
    ("h8", List<u16>() + [392, 330]),
    ("h8 a5 a5 h8", List<u16>() + [392, 330, 392, 523]),
    ("e2 e4 e4 e2", List<u16>() + [523, 659, 784, 392, 330, 784, 659, 523]),
  )

  var rig = game()
  rig.play(touches, 1m)
  expect rig.notes == notes and rig.report.tone is none
}

test "a chosen move chimes, even if the next scan is late" {
  var rig = game()
  rig.play("e2 e3")
  rig.board.choose(rig.table, 0)
  rig.table.clear()
  rig.scan(1h)
  expect rig.report.tone == 523
}

test "pieces to lift blink in every prompt but the first" {
  (touches, blinking, steady) =
    each(("e2", "d3", "e3 e4"), ("e2 e3", "e3", "e2 e4"), ("e2 d3 d3 f3 f3", "d3 f3", "e2 e3 e4"))

  var rig = Rig("e2 d3 f3", [
    move("e2", "e3"),
    move("e2", "e4", via: "e3"),
    move("e2", "d3", captured: "d3"),
  ])

  if blinking.contains("f3") { rig.table.push(move("e2", "f3", captured: "f3")) }
  rig.play(touches)
  frames = lights_for_a_second(edit rig)
  expect frames.count(lit => lit == at(blinking) | at(steady)) == 12
  expect frames.count(lit => lit == at(steady)) == 8
}

test "a choice of moves gets the question's chime" {
  var rig = Rig("a7", [move("a7", "a8"), move("a7", "a8")])
  rig.play("a7 a8")
  expect rig.report.prompt.kind == :choose and rig.notes == [587, 784]
}

test "each note lasts for 200 ms" {
  var rig = game()
  rig.bump("e2 e4", 1s)
  var tones = List<u16?>()
  for _ in 0..14 {
    tones.push(rig.report.tone)
    rig.wait(50ms)
  }

  expect tones.chunks_by(tone => tone).map(run => (run[0], run.size))
    == [(some(523), 4), (some(659), 4), (some(784), 4), (none, 2)]
}

test "an event's chime comes before a new prompt's" {
  var rig = Rig("e2 h8", [move("e2", "e3")], Settings { notice_time: 0s, settle_time: 0s })
  rig.board.choose([move("", "")], 0)
  rig.play("h8", 0s)
  expect rig.report.prompt.kind == :repair and rig.report.tone == 523
}

test "a chime plays to its end though the board dozes" {
  var rig = Rig("a1", [move("a1", "a2")], Settings { doze_time: 1100ms })
  rig.change("a1 a2")
  for scan in 1..=100 {
    time = 20ms * scan
    rig.scan(20ms)
    expect (rig.report.event == :accepted(0)) == (time == 1s)
    expect rig.report.is_dozing == (time >= 1100ms)
    tone: u16? = match time.ms() {
      1000..=1199 => 523
      1200..=1399 => 659
      1400..=1599 => 784
      else => none
    }

    expect rig.report.tone == tone
  }
}
