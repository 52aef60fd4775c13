// Clean taps are never a wobble, and accept the move even if the board doesn't settle between them.
part of proved

// One scan of a piece that's being tapped.
pub data Touch { is_lifted: Bool, wait: Wait }

// A settled board brings a question to the mover, and isn't dozing. A blinking piece is lifted, and
// `touches` are the scans from then on. There are one or two clean taps, or more with half a
// second's rest after each. If the first is slow enough to end the question, see taps.stet.
pub fn clean_taps_are_enough(
  edit board: Board,
  table: [Move],
  scan: Squares,
  elapsed: Span,
  replies: [Move],
  square: Squares,
  touches: [Touch],
) -> ProofOnly<Bool> {
  claim if succeeds { result }

  spec seen = evidence(old board, scan)
  prompt = show_question(edit board, table, scan, elapsed, replies, square)
  spec asking = board
  spec var is_clean = asks_to_tap(old board, scan, board, prompt, square)
    and not board.is_dozing()
    and touches.first()?.is_lifted == true
  spec var tally = TapTally {}, is_kept = true
  for done, touch in touches {
    invariant if is_clean {
      is_tapping(asking, board, table, scan, square)
        and board.position() == seen.position
        and board.question_lifted() == seen.lifted
        and if done == 0 {
          awaits_lift(board, scan) and tally == TapTally {} and touches.first()?.is_lifted == true
        } else {
          has_tapped(board, scan, square, tally)
        }
    }

    spec last = board
    next = Scan {
      squares: if touch.is_lifted { scan ^ square } else { scan },
      elapsed: touch.wait.elapsed,
    }

    report =
      tap_once(edit board, table, next, touch.wait.replies, proof_only(scan), proof_only(square))
    proof keeps_tapping(asking, last, board, report, table, next, scan, square, tally, done == 0)
    spec tally = if done == 0 { tally } else { tally.after(last, next, square) }
    spec has_ended = tally.count == 1
      and touch.is_lifted
      and board.has_settled()
      and may_end(last, table, scan ^ square)
    spec is_clean = is_clean and tally.are_no_wobble() and not has_ended

    // There's no wobble, and the game changes just when the board settles with the piece back.
    spec is_done = not touch.is_lifted and board.has_settled()
    spec is_right = report.prompt.kind != :wobbling
      and if is_done {
        plays(report.event, seen, table, square)
      } else {
        not changes_game(report.event)
      }

    spec is_kept = is_kept and if is_clean { is_right }
    if report.event is some(:accepted(_) | :taken_back) { break }
  }

  proof_only(is_kept)
}

// The rest of this file is the proof.

spec fn is_tapping(
  before: Board,
  board: Board,
  table: [Move],
  asked: Squares,
  square: Squares,
) -> Bool {
  awaits_tap(board, table, asked, square) and is_same_question(before, board, asked)
}

spec fn awaits_lift(board: Board, asked: Squares) -> Bool {
  board.scan() == asked
    and board.has_settled()
    and board.restless() == 0
    and board.any_tap() == 0
    and board.alertness() == :awake
}

spec fn has_tapped(board: Board, asked: Squares, square: Squares, tally: TapTally) -> Bool {
  is_lifted = board.scan() == asked ^ square
  (is_lifted or (board.scan() == asked and not board.has_settled()))
    and tally.count >= 1
    and (if is_lifted and tally.count == 1 and not board.has_noticed() {
      board.any_tap() == 0 and board.touched_while(board.scan()) == :awake
    } else {
      board.answering_tap() == square
    })
    and (if tally.count > 1 or (not is_lifted and board.has_noticed()) { board.is_repeat() })
    and if board.has_settled() { board.restless() == 0 } else { is_excused(board, square, tally) }
}

// Whether only this piece has changed, and it's let off for as long as the taps stay clean.
spec fn is_excused(board: Board, square: Squares, tally: TapTally) -> Bool {
  (board.restless() & ~square) == 0
    and board.rhythm().square == square
    and match board.rhythm().pace {
      :first_tap => true
      :rested_taps => tally.count >= 2
      :hurried_second_tap => tally.count >= 2 and not tally.has_rested
      :flicker => false
    }
}

fn tap_once(
  edit board: Board,
  table: [Move],
  scan: Scan,
  replies: [Move],
  asked: ProofOnly<Squares>,
  square: ProofOnly<Squares>,
) -> Report {
  spec before = old board
  spec is_watched = not before.dozes_through(scan.squares)
  spec applies = awaits_tap(before, table, asked, square) and is_watched

  claim if succeeds {
    board.scan() == scan.squares and follows_sensor(before, board)
  }

  claim if succeeds { is_rhythm_step(before, board, scan) }
  claim if succeeds { blames_the_restless(before, board, result) }
  claim if succeeds and not is_watched { result.event is none and has_dozed_on(before, board) }
  claim if succeeds and applies and scan.squares == asked ^ square {
    follows_lift(before, board, result, table, asked, square)
  }

  claim if succeeds and applies and scan.squares == asked {
    follows_return(before, board, result, table, asked, square)
  }

  proof tap_bits(before.position(), before.lifted(), before.question_lifted(), asked, square)
  proof return_bits(asked, square, 0)
  report = board.step_with_replies(scan.squares, scan.elapsed, table, replies)
  spec is_calm = applies and report.prompt.kind != :wobbling
  spec is_held = is_calm
    and scan.squares == asked ^ square
    and not (board.has_settled() and may_end(before, table, scan.squares))
  prove if is_held {
    not evidence(before, scan.squares).lands_among(table, before.newly_seen_empty(scan.squares))
  }

  report
}

spec fn blames_the_restless(before: Board, board: Board, report: Report) -> Bool {
  (board.restless() & ~(before.restless() | (board.scan() ^ before.scan()))) == 0
    and (board.restless() == 0 or not board.has_settled())
    and if report.prompt.kind == :wobbling {
      not board.has_settled() and (board.restless() & ~board.rhythm().tapping()) != 0
    }
}

spec fn follows_lift(
  before: Board,
  board: Board,
  report: Report,
  table: [Move],
  asked: Squares,
  square: Squares,
) -> Bool {
  if report.prompt.kind == :wobbling { return true }
  if board.has_settled() and may_end(before, table, board.scan()) { return true }
  not changes_game(report.event)
    and is_same_question(before, board, asked)
    and board.is_repeat() == before.is_repeat()
    and if board.has_noticed() and before.any_tap() != square {
      board.any_tap() == square and board.tapped_while() == before.touched_while(board.scan())
    } else {
      board.any_tap() == before.any_tap() and board.tapped_while() == before.tapped_while()
    }
}

spec fn follows_return(
  before: Board,
  board: Board,
  report: Report,
  table: [Move],
  asked: Squares,
  square: Squares,
) -> Bool {
  if report.prompt.kind == :wobbling or before.answering_tap() != square { return true }
  if board.has_settled() { return answers_tap(report.event, before, table, asked) }
  report.event is none
    and is_same_question(before, board, asked)
    and board.answering_tap() == square
    and board.is_repeat() == (before.is_repeat() or board.has_noticed())
}

proof fn keeps_tapping(
  asking: Board,
  before: Board,
  board: Board,
  report: Report,
  table: [Move],
  scan: Scan,
  asked: Squares,
  square: Squares,
  tally: TapTally,
  is_first: Bool,
) {
  spec held = asked ^ square
  spec next = if is_first { tally } else { tally.after(before, scan, square) }
  spec applies = is_tapping(asking, before, table, asked, square)
    and (if is_first {
      awaits_lift(before, asked) and tally == TapTally {} and scan.squares == held
    } else {
      has_tapped(before, asked, square, tally) and (scan.squares == held or scan.squares == asked)
    })
    and board.scan() == scan.squares
    and follows_sensor(before, board)
    and is_rhythm_step(before, board, scan)
    and blames_the_restless(before, board, report)
    and (if before.dozes_through(scan.squares) {
      report.event is none and has_dozed_on(before, board)
    } else if scan.squares == held {
      follows_lift(before, board, report, table, asked, square)
    } else {
      follows_return(before, board, report, table, asked, square)
    })
    and next.are_no_wobble()
    and not (next.count == 1
      and scan.squares == held
      and board.has_settled()
      and may_end(before, table, held))
  spec is_done = scan.squares == asked and board.has_settled()

  claim held != asked or square == 0
  claim if applies { report.prompt.kind != :wobbling }
  claim if applies and is_done {
    answers_tap(report.event, before, table, asked) and before.answering_tap() == square
  }

  claim if applies and not is_done {
    not changes_game(report.event)
      and is_tapping(asking, board, table, asked, square)
      and has_tapped(board, asked, square, next)
  }

  touch_bits(asked, square, before.taps(), before.restless(), board.restless())
  prove if applies and not board.has_settled() { is_excused(board, square, next) }
}

proof fn touch_bits(
  asked: Squares,
  square: Squares,
  taps: Squares,
  earlier: Squares,
  restless: Squares,
) {
  spec held = asked ^ square

  claim held ^ asked == square
    and asked ^ held == square
    and asked ^ asked == 0
    and held ^ held == 0 by bits
  claim if square.is_power_of_two() and (taps & square) != 0 and (taps & ~asked) == 0 {
    square & taps == square
      and (held & square) == 0
      and (asked & square) != 0
      and (square & square) != 0
      and held != asked
  } by bits

  claim if (earlier & ~square) == 0
      and ((restless & ~(earlier | square)) == 0 or (restless & ~(earlier | 0)) == 0) {
    (restless & ~square) == 0
  } by bits

  claim (0 & ~square) == 0 by bits
}
