// The lights have to be safe for photosensitive players, whatever the pieces do.
import patientboard { Board, Settings, Squares }
import random
import ../helpers { at, move }
import ./games { Game }
import ./hands { Hands }
import ./rig { Rig, prompt }

test "a flickering knight doesn't make the lights strobe" {
  (notice_time, period) = each((150ms, 160ms), (0s, 20ms))
  chess = Game.new(:chess)
  table = chess.plays().map(play => play.move())
  var rig = Rig.of(chess.occupied(), table, Settings { notice_time })
  ready = rig.report
  var held_for = 1s
  for scan in 0..800 {
    time = 10ms * scan
    lights = rig.report.lights
    if time % period == 0s { rig.pieces ^= at("g1") }
    rig.scan(10ms)
    held_for += 10ms
    if rig.report.lights != lights {
      expect held_for >= 250ms
      held_for = 0s
    }

    expect (rig.report.prompt == prompt(:wobbling, lift: "g1")) == (time >= 4s)
  }

  rig.wait(1s)
  expect rig.report.prompt == ready.prompt
  expect rig.report.lights == at("b1 g1 a2 b2 c2 d2 e2 f2 g2 h2")
}

test "the lights hold for 250 ms, and then show what's called for" (seed: u64) {
  var rng = random.new(seed)
  notice_time = [0s, 20ms, 150ms][rng.below(3)]
  settle_time = notice_time + [0s, 100ms, 1s][rng.below(3)]
  var board = Board.new(at("a1 c1"), Settings { notice_time, settle_time })
  table = [move("a1", "b1"), move("a1", "c1", captured: "c1", via: "b1"), move("", "d1")]
  var scan = at("a1 c1"), lights: Squares = 0, now = 0s, held_until = 0s
  for _ in 0..200 {
    if rng.below(3) == 0 { scan ^= u64(1) << rng.below(4) }
    elapsed = [0s, 1ms, 10ms, 50ms, 249ms, 250ms, 1s][rng.below(7)]
    now += elapsed
    report = board.step(scan, elapsed, table.filter(row => row.is_playable(board.position())))
    shows_lifts = report.prompt.kind == :ready or now % 1s < 600ms
    called_for = report.prompt.place | if shows_lifts { report.prompt.lift } else { 0 }
    if called_for != lights and now >= held_until {
      lights = called_for
      held_until = now + 250ms
    }

    expect report.lights == lights
  }
}

test "dozing cuts a light short, and waking doesn't bring it back within half a second" {
  settings = Settings { notice_time: 0s, settle_time: 0s, doze_time: 50ms }
  var board = Board.new(at("a1 c1"), settings), scan = at("a1 c1"), lit = List<Duration>()
  table = [move("a1", "b1"), move("c1", "b1")]
  for count in 0..120 {
    if count % 10 == 0 { scan ^= at("a1") }
    report = board.step(scan, 10ms, table)
    expect report.is_dozing == (count % 10 >= 5)
    if report.lights != 0 { lit.push(10ms * count) }
  }

  expect lit == [0ms, 500ms, 1s].flat_map(start => List.filled_by(5, count => start + 10ms * count))
}
