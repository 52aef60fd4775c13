// A piece that keeps the board from settling is pointed out at the right time, and no other is.
part of proved

// The board has settled on `steady`. Then some squares change, and go on changing back and forth
// in `scans`, so that it never settles again. They're pointed out once they've done so for long
// enough, and in four different seconds.
pub fn a_wobble_is_pointed_out(
  edit board: Board,
  table: [Move],
  steady: Squares,
  squares: Squares,
  elapsed: Span,
  scans: [Scan],
) -> ProofOnly<Bool> {
  claim if succeeds { result }

  _ = board.step(steady, elapsed, table)
  spec patience = board.settle_time() + 3s
  spec var is_flickering = board.has_settled() and squares != 0
  proof flicker_bits(steady, squares)
  var prompt = board.step(steady ^ squares, elapsed, table).prompt
  spec is_flickering = is_flickering and not board.has_settled()

  // The later seconds in which they've changed, and the last of those.
  spec var seconds = 0, last = 0
  var time = 0s
  for scan in scans {
    invariant if is_flickering {
      squares != 0
        and (board.scan() == steady ^ squares or board.scan() == steady)
        and board.settle_time() == (old board).settle_time()
        and board.has_unrest(squares, time, seconds, last == time / 1s)
        and shows_wobble(prompt, squares, seconds >= 3 and time >= patience)
    }

    spec changed = scan.squares ^ board.scan()
    prompt = flicker_once(
      edit board,
      table,
      scan,
      proof_only(squares),
      time,
      proof_only(seconds),
      proof_only(last),
    )
    time += scan.elapsed
    spec seconds += if changed != 0 and last != time / 1s { 1 } else { 0 }
    spec last = if changed != 0 { time / 1s } else { last }
    spec is_flickering = is_flickering
      and (scan.squares == steady or scan.squares == steady ^ squares)
      and not board.has_settled()
  }

  proof_only(
    if is_flickering {
      shows_wobble(prompt, squares, seconds >= 3 and time >= patience)
    }
  )
}

spec fn shows_wobble(prompt: Prompt, squares: Squares, is_due: Bool) -> Bool {
  if is_due {
    prompt == Prompt { kind: :wobbling, lift: squares }
  } else {
    prompt.kind != :wobbling
  }
}

// The board has settled on `steady`, and then anything at all happens. Lifting a piece and putting
// it back is two changes, and so is a bump and its repair. It takes four to be called wobbling.
pub fn only_flicker_is_blamed(
  edit board: Board,
  table: [Move],
  steady: Squares,
  elapsed: Span,
  scans: [Scan],
  square: Squares,
) -> ProofOnly<Bool> {
  claim if succeeds { result }

  var prompt = board.step(steady, elapsed, table).prompt
  spec applies = board.has_settled() and square.is_power_of_two()
  spec var changes = 0
  for scan in scans {
    invariant if applies {
      board.fewest_changes(square) <= changes and if is_blamed(prompt, square) { changes >= 4 }
    }

    spec changes += if ((scan.squares ^ board.scan()) & square) != 0 { 1 } else { 0 }
    prompt = board.step(scan.squares, scan.elapsed, table).prompt
  }

  proof_only(if applies and is_blamed(prompt, square) { changes >= 4 })
}

spec fn is_blamed(prompt: Prompt, square: Squares) -> Bool {
  prompt.kind == :wobbling and (prompt.lift & square) != 0
}

// The rest of this file is the proof.

fn flicker_once(
  edit board: Board,
  table: [Move],
  scan: Scan,
  squares: ProofOnly<Squares>,
  time: Duration,
  seconds: ProofOnly<Int>,
  last: ProofOnly<Int>,
) -> Prompt {
  spec before = old board
  spec changed = scan.squares ^ before.scan()
  spec now = time + scan.elapsed
  spec now_seconds = seconds + if changed != 0 and last != now / 1s { 1 } else { 0 }
  spec applies = before.has_unrest(squares, time, seconds, last == time / 1s)
    and 0 <= seconds
    and time >= 0s
    and last <= time / 1s
    and squares != 0
    and (changed == 0 or changed == squares)

  claim if succeeds and applies and not board.has_settled() {
    board.has_unrest(squares, now, now_seconds, changed != 0 or last == now / 1s)
  }

  claim if succeeds and applies and not board.has_settled() {
    shows_wobble(result, squares, now_seconds >= 3 and now >= board.settle_time() + 3s)
  }

  claim if succeeds {
    board.scan() == scan.squares and board.settle_time() == before.settle_time()
  }

  proof tally_bits(squares)
  prove if applies { time / 1s <= now / 1s }
  board.step(scan.squares, scan.elapsed, table).prompt
}

proof fn tally_bits(squares: Squares) {
  claim squares & ~u64(0) == squares
    and squares & ~squares == 0
    and squares & squares == squares by bits
  claim squares | squares == squares and squares ^ squares == 0 by bits
}

proof fn flicker_bits(steady: Squares, squares: Squares) {
  claim (steady ^ squares) ^ steady == squares and steady ^ (steady ^ squares) == squares by bits
  claim squares & ~u64(0) == squares and 0 | squares == squares and squares & ~squares == 0 by bits
  claim steady ^ steady == 0
    and (steady ^ squares) ^ (steady ^ squares) == 0
    and squares | squares == squares by bits
}
