// The lights never flash fast enough to trouble a photosensitive player.
part of proved

// Whatever the scans, tables and settings, no light comes on twice within half a second.
pub fn no_light_strobes(edit board: Board, calls: [Call], square: Squares) -> ProofOnly<Bool> {
  claim if succeeds { result }

  // These are the last report's lights. A new Board's are all off.
  spec var lights = board.lights()

  // The time since the square's light was seen to come on, if it has been.
  spec var since_on: Duration? = none
  spec var is_safe = true
  for call in calls {
    invariant is_safe and lights == board.lights()

    // A light that's on has yet to go off, and that will be held too.
    invariant if since_on is some(time) {
      time + board.hold_left() >= if (lights & square) != 0 { 250ms } else { 500ms }
    }

    report = board.step_with_replies(call.scan, call.elapsed, call.table, call.replies)
    spec comes_on = (lights & square) == 0 and (report.lights & square) != 0
    spec lights = report.lights
    spec gap: Duration? = if since_on is some(time) { time + call.elapsed } else { none }
    spec is_safe = is_safe and not (comes_on and gap is some(time) and time < 500ms)
    spec since_on = if comes_on { some(0s) } else { gap }
  }

  proof_only(is_safe)
}
