// The lights have to be safe for photosensitive players, whatever the pieces do.
import patientboard { Settings }
import ../helpers { at }
import ./games { Game }
import ./rig { Rig, prompt }

test "a flickering knight doesn't make the lights strobe" {
  (notice_time, period) = each((150ms, 160ms), (0s, 20ms))
  chess = Game.new(:chess)
  table = chess.plays().map(play => play.move())
  var rig = Rig.of(chess.occupied(), table, Settings { notice_time })
  ready = rig.report
  var held_for = 1s
  for scan in 0..800 {
    time = 10ms * scan
    lights = rig.report.lights
    if time % period == 0s { rig.pieces ^= at("g1") }
    rig.scan(10ms)
    held_for += 10ms
    if rig.report.lights != lights {
      expect held_for >= 250ms
      held_for = 0s
    }

    expect (rig.report.prompt == prompt(:wobbling, lift: "g1")) == (time >= 4s)
  }

  rig.wait(1s)
  expect rig.report.prompt == ready.prompt
  expect rig.report.lights == at("b1 g1 a2 b2 c2 d2 e2 f2 g2 h2")
}
