// The lights never flash fast enough to trouble a photosensitive player.
part of proved

// The arguments of one call of `step`.
pub data Call { scan: Squares, elapsed: Span, table: List<Move> }

// Whatever the scans, tables and settings, no light comes on twice within half a second.
pub fn no_light_strobes(edit board: Board, calls: [Call], square: Squares) -> ProofOnly<Bool> {
  claim if succeeds { result }

  first = calls.first() else return proof_only(true)
  var lights = board.step(first.scan, first.elapsed, first.table).lights

  // The time since the square's light was seen to come on, if it has been.
  spec var since_on: Duration? = none
  spec var is_safe = true
  for call in calls[1..] {
    invariant is_safe and lights == board.lights()

    // A light that's on has yet to go off, and that will be held too.
    invariant if since_on is some(time) {
      time + board.hold_left() >= if (lights & square) != 0 { 250ms } else { 500ms }
    }

    spec was_on = (lights & square) != 0
    lights = board.step(call.scan, call.elapsed, call.table).lights
    spec comes_on = not was_on and (lights & square) != 0
    spec gap: Duration? = if since_on is some(time) { time + call.elapsed } else { none }
    spec is_safe = is_safe and not (comes_on and gap is some(time) and time < 500ms)
    spec since_on = if comes_on { some(0s) } else { gap }
  }

  proof_only(is_safe)
}
