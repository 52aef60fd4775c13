// The first half of a tap. The question stays up while the piece is off, or else it ends.
part of proved

// Scans the board with the piece lifted, and returns the first event that changes the game.
fn lift(
  edit board: Board,
  table: [Move],
  asked: Squares,
  square: Squares,
  waits: [Wait],
) -> Event? {
  spec before = old board
  spec is_invited = awaits_tap(before, table, asked, square)
    and before.scan() == asked
    and is_calm_lift(before, asked)
    and before.any_tap() == 0

  claim if succeeds and is_invited {
    result is none and is_lifting(before, board, table, asked, square)
  }

  for wait in waits {
    invariant if is_invited { is_lifting(before, board, table, asked, square) }

    spec last = board
    event = scan_for_taps(edit board, asked ^ square, wait, table)
    proof keeps_lifting(before, last, board, event, table, asked, square)
    if event is some(:accepted(_) | :taken_back) { return event }
  }

  none
}

// The tap is under way once the lift has been noticed, until the question ends, if it does.
spec fn is_lifting(
  before: Board,
  board: Board,
  table: [Move],
  asked: Squares,
  square: Squares,
) -> Bool {
  held = asked ^ square
  board.position() == before.position()
    and board.undone() == before.undone()
    and (board.scan() == asked or board.scan() == held)
    and is_calm_lift(board, asked)
    and has_same_evidence(before, board, held)
    and board.touched_while(held) == before.alertness()
    and if board.scan() == held and board.has_settled() and may_end(before, table, held) {
      has_ended(board, table, asked)
        and board.is_slow_waking_tap(held) == (before.alertness() != :awake)
    } else {
      is_same_question(before, board, asked)
        and board.is_repeat() == before.is_repeat()
        and if board.scan() == held and board.has_noticed() {
          board.any_tap() == square and board.tapped_while() == before.alertness()
        } else {
          board.any_tap() == 0
        }
    }
}

// Lifting the piece shows its square empty. It only loses evidence if that gives the position.
spec fn has_same_evidence(before: Board, board: Board, held: Squares) -> Bool {
  board.lifted() == before.lifted()
    or board.lifted() == before.seen_empty(held)
    or (held == before.position() and board.lifted() == 0)
}

proof fn keeps_lifting(
  before: Board,
  last: Board,
  board: Board,
  event: Event?,
  table: [Move],
  asked: Squares,
  square: Squares,
) {
  spec held = asked ^ square
  spec position = before.position()
  spec applies = awaits_tap(before, table, asked, square)
    and is_lifting(before, last, table, asked, square)
    and board.scan() == held
    and is_tap_step(last, board, event, table)

  claim if applies {
    not changes_game(event) and is_lifting(before, board, table, asked, square)
  }

  tap_bits(position, before.lifted(), before.question_lifted(), asked, square)
  tap_bits(position, last.lifted(), before.question_lifted(), asked, square)
  repeat_bits(before.lifted(), position & ~held)
  half_tap_is_a_stage(
    Evidence { position, board: asked, lifted: before.question_lifted() },
    table,
    square,
  )
  prove if applies { held != asked and is_unfinished(table, position, held) }
  prove if applies { not changes_game(event) }
  prove if applies { has_same_evidence(before, board, held) }
  prove if applies and last.asked_about() == asked {
    is_bare_lift(last, asked, held) and may_end(last, table, held) == may_end(before, table, held)
  }
}

// Each part of `is_tap_step` has its own claim, since they're quicker to prove apart.
fn scan_for_taps(edit board: Board, scan: Squares, wait: Wait, table: [Move]) -> Event? {
  claim if succeeds { board.scan() == scan and follows_sensor(old board, board) }
  claim if succeeds { table.all(move => move.is_playable((old board).position())) }
  claim if succeeds { waits_for_move(old board, board, result, table) }
  claim if succeeds and not (old board).dozes_through(scan) {
    follows_half_a_tap(old board, board, table)
  }

  claim if succeeds and (old board).dozes_through(scan) {
    result is none and has_dozed_on(old board, board)
  }

  claim if succeeds { stays_ended(old board, board, result, table) }

  spec before = board
  event = scan_for_endings(edit board, scan, wait, table)

  // These keep the proof of `waits_for_move` quick.
  spec position = before.position()
  spec is_pause = is_unfinished(table, position, scan)
    and not is_answer(before, scan)
    and before.reply_asked_about() is none
  prove if is_pause and scan == position and is_held(before, scan) { event != :taken_back }
  prove if is_pause { event is not some(:accepted(_)) }
  prove if not changes_game(event) { has_added_evidence(before, board) }

  event
}

// A question that ends leaves the position or a new question, so no reply is followed.
fn scan_for_endings(edit board: Board, scan: Squares, wait: Wait, table: [Move]) -> Event? {
  spec before = old board
  spec asked = before.asked_about() else 0
  spec is_tapping = is_bare_lift(before, asked, scan) and not before.dozes_through(scan)

  claim if succeeds { board.scan() == scan and follows_sensor(before, board) }
  claim if succeeds and changes_game(result) { board.position() != before.position() }
  claim if succeeds { stays_ended(before, board, result, table) }
  claim if succeeds and is_tapping {
    if board.has_settled() and may_end(before, table, scan) {
      changes_game(result) or has_ended(board, table, asked)
    } else {
      board.asked_about() == asked
    }
  }

  prove if is_tapping {
    not evidence(before, scan).lands_among(table, before.newly_seen_empty(scan))
  }

  prove if is_tapping { before.reply_asked_about() is none }

  report = ends_few_questions(edit board, scan, wait.elapsed, table, wait.replies)
  prove follows_sensor(before, board)
  spec ends = board.has_settled() and may_end(before, table, scan)
  spec has_just_ended = is_tapping and ends and not changes_game(report.event)
  prove if has_just_ended and scan != before.position() { board.asked_about() == scan }
  proof evidence_bits(before.position() & ~scan, before.lifted(), before.question_lifted())
  prove if has_just_ended and scan != before.position() {
    board.lifted_for(scan) == before.lifted_for(scan)
  }

  prove if has_just_ended { board.reply_asked_about() is none }

  // A question about the board that ended another is asked again at each scan.
  proof repeat_bits(before.lifted(), before.position() & ~scan)
  proof return_bits(scan, 0, 0)
  spec is_again = before.asked_about() == scan
    and before.answering_tap() == 0
    and table.any(move => before.would_fit(move, scan))
    and board.has_settled()
    and not before.dozes_through(scan)
  prove if is_again { report.event is none }
  prove if is_again { board.asked_about() == scan }
  spec stays = before.ended_about() is some(ended)
    and has_ended(before, table, ended)
    and scan == before.scan()
    and board.has_settled()
    and not changes_game(report.event)
  prove if stays {
    board.ended_about() == before.ended_about() and board.missing() == before.missing()
  }

  report.event
}

spec fn is_tap_step(before: Board, board: Board, event: Event?, table: [Move]) -> Bool {
  follows_sensor(before, board)
    and table.all(move => move.is_playable(before.position()))
    and waits_for_move(before, board, event, table)
    and stays_ended(before, board, event, table)
    and if before.dozes_through(board.scan()) {
      event is none and has_dozed_on(before, board)
    } else {
      follows_half_a_tap(before, board, table)
    }
}

spec fn follows_half_a_tap(before: Board, board: Board, table: [Move]) -> Bool {
  scan = board.scan()
  asked = before.asked_about() else return true
  if not is_bare_lift(before, asked, scan) { return true }
  is_new = before.any_tap() != scan ^ asked
  began = if is_new { before.touched_while(scan) } else { before.tapped_while() }
  if board.has_settled() and may_end(before, table, scan) {
    board.position() != before.position()
      or (has_ended(board, table, asked) and board.is_slow_waking_tap(scan) == (began != :awake))
  } else {
    board.asked_about() == asked
      and board.taps() == before.taps()
      and board.is_repeat() == before.is_repeat()
      and board.question_lifted() == before.question_lifted()
      and if board.has_noticed() {
        board.any_tap() == scan ^ asked and board.tapped_while() == began
      } else {
        board.any_tap() == before.any_tap()
      }
  }
}

// Whether a question has ended on the latest scan, about which there may be a new one.
spec fn has_ended(board: Board, table: [Move], asked: Squares) -> Bool {
  board.ended_about() == asked
    and board.missing() == board.scan() ^ asked
    and board.reply_asked_about() is none
    and if board.asked_about() is none {
      not may_follow_replies(board, table)
    } else {
      board.asked_about() == board.scan()
        and board.answering_tap() == 0
        and table.any(move => board.would_fit(move, board.scan()))
    }
}

spec fn may_follow_replies(board: Board, table: [Move]) -> Bool {
  board.pending() is some(move) and table.has(move)
}

spec fn stays_ended(before: Board, board: Board, event: Event?, table: [Move]) -> Bool {
  if before.ended_about() is some(asked)
      and has_ended(before, table, asked)
      and board.scan() == before.scan()
      and board.has_settled()
      and not changes_game(event) {
    has_ended(board, table, asked)
      and board.is_slow_waking_tap(board.scan()) == before.is_slow_waking_tap(board.scan())
  }
}

// With its piece lifted, a move that fits is only unfinished.
proof fn half_tap_is_a_stage(seen: Evidence, table: [Move], square: Squares) {
  claim if square.is_power_of_two()
      and seen.landing_on(table, square) > 0
      and table.all(move => move.is_playable(seen.position)) {
    is_unfinished(table, seen.position, seen.board ^ square)
  }

  prove every move in table {
    if square.is_power_of_two()
        and seen.fits(move)
        and (square & move.to) == square
        and move.is_playable(seen.position) {
      move.explains(seen.position, seen.board ^ square)
        and move.after(seen.position) != seen.board ^ square
    }
  } by {
    stage_bits(move, seen.position, square)
  }
}
