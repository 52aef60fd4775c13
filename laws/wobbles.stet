// A piece that keeps the board from settling is pointed out at the right time, and no other is.
part of proved

// The board has settled on `steady`. Then some squares change, and go on changing back and forth
// in `scans`, so that it never settles again. They're pointed out once they've done so for long
// enough, and in four different seconds. Only a blinking piece's clean taps may be left out.
pub fn a_wobble_is_pointed_out(
  edit board: Board,
  table: [Move],
  steady: Squares,
  squares: Squares,
  elapsed: Span,
  scans: [Scan],
) -> ProofOnly<Bool> {
  claim if succeeds { result }

  _ = board.step(steady, elapsed, table)
  spec patience = board.settle_time() + 3s
  spec var is_flickering = board.has_settled() and squares != 0
  spec blinking = board.blinking()
  spec piece = squares & blinking
  spec var tally = TapTally {}
  proof flicker_bits(steady, squares)
  spec settled = board
  first = Scan { squares: steady ^ squares, elapsed }
  var prompt = board.step(first.squares, elapsed, table).prompt
  spec is_flickering = is_flickering and not board.has_settled()
  prove is_rhythm_step(settled, board, first)
  prove if is_flickering { keeps_blinking(settled, board) }
  proof begins_following_taps(settled, board, first, squares)
  prove if is_flickering { board.has_unrest(squares, 0s, 0, true) }
  prove if is_flickering { prompt.kind != :wobbling }

  // The later seconds in which they've changed, and the last of those.
  spec var seconds = 0, last = 0
  var time = 0s
  for scan in scans {
    invariant if is_flickering {
      squares != 0
        and (board.scan() == steady ^ squares or board.scan() == steady)
        and board.settle_time() == (old board).settle_time()
        and board.has_unrest(squares, time, seconds, last == time / 1s)
        and not board.has_settled()
        and follows_taps(board, blinking, squares, tally)
        and shows_wobble(
          prompt,
          squares & ~board.rhythm().tapping(),
          seconds >= 3 and time >= patience,
        )
    }

    spec changed = scan.squares ^ board.scan()
    spec last_board = board
    prompt = flicker_once(
      edit board,
      table,
      scan,
      proof_only(squares),
      time,
      proof_only(seconds),
      proof_only(last),
    )
    prove is_rhythm_step(last_board, board, scan)
    prove if not board.has_settled() { keeps_blinking(last_board, board) }
    proof keeps_following_taps(last_board, board, scan, blinking, squares, tally)
    spec tally = tally.after(last_board, scan, piece)
    time += scan.elapsed
    spec seconds += if changed != 0 and last != time / 1s { 1 } else { 0 }
    spec last = if changed != 0 { time / 1s } else { last }
    spec is_flickering = is_flickering
      and (scan.squares == steady or scan.squares == steady ^ squares)
      and not board.has_settled()
  }

  spec is_due = seconds >= 3 and time >= patience
  spec may_be_taps = piece.is_power_of_two() and tally.are_no_wobble()
  proof_only(
    if is_flickering {
      shows_wobble(prompt, squares, is_due)
        or (may_be_taps and shows_wobble(prompt, squares & ~piece, is_due))
    }
  )
}

spec fn shows_wobble(prompt: Prompt, squares: Squares, is_due: Bool) -> Bool {
  if is_due and squares != 0 {
    prompt == Prompt { kind: :wobbling, lift: squares }
  } else {
    prompt.kind != :wobbling
  }
}

// The board has settled on `steady`, and then anything at all happens. Lifting a piece and putting
// it back is two changes, and so is a bump and its repair. It takes four to be called wobbling.
pub fn only_flicker_is_blamed(
  edit board: Board,
  table: [Move],
  steady: Squares,
  elapsed: Span,
  scans: [Scan],
  square: Squares,
) -> ProofOnly<Bool> {
  claim if succeeds { result }

  var prompt = board.step(steady, elapsed, table).prompt
  spec applies = board.has_settled() and square.is_power_of_two()
  spec var changes = 0
  for scan in scans {
    invariant if applies {
      board.fewest_changes(square) <= changes and if is_blamed(prompt, square) { changes >= 4 }
    }

    spec changes += if ((scan.squares ^ board.scan()) & square) != 0 { 1 } else { 0 }
    prompt = board.step(scan.squares, scan.elapsed, table).prompt
  }

  proof_only(if applies and is_blamed(prompt, square) { changes >= 4 })
}

spec fn is_blamed(prompt: Prompt, square: Squares) -> Bool {
  prompt.kind == :wobbling and (prompt.lift & square) != 0
}

// The rest of this file is the proof.

// Whether the board only lets a piece off if these taps are no wobble.
spec fn follows_taps(board: Board, blinking: Squares, squares: Squares, tally: TapTally) -> Bool {
  piece = squares & blinking
  (board.blinking() == blinking or board.blinking() == 0)
    and board.rhythm().square == (if piece.is_power_of_two() { piece } else { 0 })
    and match board.rhythm().pace {
      :first_tap => tally == TapTally {} and piece.is_power_of_two()
      :rested_taps => tally.is_clean and tally.has_rested and piece.is_power_of_two()
      :hurried_second_tap => tally.is_clean and tally.count == 2 and piece.is_power_of_two()
      :flicker => true
    }
}

spec fn keeps_blinking(before: Board, board: Board) -> Bool {
  board.blinking() == before.blinking() or board.blinking() == 0
}

proof fn begins_following_taps(before: Board, board: Board, scan: Scan, squares: Squares) {
  claim if before.has_settled()
      and squares != 0
      and scan.squares == before.scan() ^ squares
      and is_rhythm_step(before, board, scan)
      and keeps_blinking(before, board) {
    follows_taps(board, before.blinking(), squares, TapTally {})
  }

  flicker_bits(before.scan(), squares)
}

proof fn keeps_following_taps(
  before: Board,
  board: Board,
  scan: Scan,
  blinking: Squares,
  squares: Squares,
  tally: TapTally,
) {
  spec changed = scan.squares ^ before.scan()

  claim if follows_taps(before, blinking, squares, tally)
      and not before.has_settled()
      and is_rhythm_step(before, board, scan)
      and keeps_blinking(before, board)
      and (changed == 0 or changed == squares) {
    follows_taps(board, blinking, squares, tally.after(before, scan, squares & blinking))
  }
}

fn flicker_once(
  edit board: Board,
  table: [Move],
  scan: Scan,
  squares: ProofOnly<Squares>,
  time: Duration,
  seconds: ProofOnly<Int>,
  last: ProofOnly<Int>,
) -> Prompt {
  spec before = old board
  spec changed = scan.squares ^ before.scan()
  spec now = time + scan.elapsed
  spec now_seconds = seconds + if changed != 0 and last != now / 1s { 1 } else { 0 }
  spec applies = before.has_unrest(squares, time, seconds, last == time / 1s)
    and 0 <= seconds
    and time >= 0s
    and last <= time / 1s
    and squares != 0
    and (changed == 0 or changed == squares)

  claim if succeeds and applies and not board.has_settled() {
    board.has_unrest(squares, now, now_seconds, changed != 0 or last == now / 1s)
  }

  claim if succeeds and applies and not board.has_settled() {
    shows_wobble(
      result,
      squares & ~board.rhythm().tapping(),
      now_seconds >= 3 and now >= board.settle_time() + 3s,
    )
  }

  claim if succeeds {
    board.scan() == scan.squares and board.settle_time() == before.settle_time()
  }

  proof tally_bits(squares)
  prove if applies { time / 1s <= now / 1s }
  board.step(scan.squares, scan.elapsed, table).prompt
}

proof fn tally_bits(squares: Squares) {
  claim squares & ~u64(0) == squares
    and squares & ~squares == 0
    and squares & squares == squares by bits
  claim squares | squares == squares and squares ^ squares == 0 by bits
}

proof fn flicker_bits(steady: Squares, squares: Squares) {
  claim (steady ^ squares) ^ steady == squares and steady ^ (steady ^ squares) == squares by bits
  claim squares & ~u64(0) == squares and 0 | squares == squares and squares & ~squares == 0 by bits
  claim steady ^ steady == 0
    and (steady ^ squares) ^ (steady ^ squares) == 0
    and squares | squares == squares by bits
}
