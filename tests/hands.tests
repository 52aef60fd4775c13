// The ways to touch the pieces, which are the same for a Rig and a Program. Each pause is counted
// from the scan that shows the change.
import patientboard { UnplayableMove, UnplayableReply }

// This is long enough for a board with the default settings to settle.
const rest = 2s

pub trait Hands {
  // Lifts the pieces on these squares, and puts pieces on those that are empty, in just one scan.
  change(edit self, names: Str) fails UnplayableMove | UnplayableReply
  wait(edit self, time: Duration) fails UnplayableMove | UnplayableReply
}

// Changes the squares all at once.
pub fn Hands.bump(edit self, names: Str, pause: Duration = rest) {
  @change(names)
  @wait(pause)
}

// Lifts a piece and puts it back.
pub fn Hands.tap(edit self, name: Str, held: Duration = 300ms, pause: Duration = rest) {
  @bump(name, held)
  @bump(name, pause)
}

// Empties a square for one scan, which is too short to be noticed.
pub fn Hands.bounce(edit self, name: Str, pause: Duration = rest) { @tap(name, 0s, pause) }

// Makes each touch in turn, with the pause after each lift and each placing. "e2" lifts a piece or
// places one, "e2-e4" is a move, "e4xd5" is a capture that lifts the captured piece first, and
// "tap:d5" is a tap at the same pace as the rest.
pub fn Hands.play(edit self, touches: Str, pause: Duration = rest) {
  for touch in touches.words() {
    if touch.strip_prefix("tap:") is some(name) {
      @tap(name, held: pause, pause: pause)
      continue
    }

    (_, captured) = touch.cut('x')
    for name in "{captured else ""} {touch.replace("x", " ").replace("-", " ")}".words() {
      @bump(name, pause)
    }
  }
}
