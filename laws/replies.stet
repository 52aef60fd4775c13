// A reply answers a question, and putting it back gives the mover their turn again.
part of proved

// So each law about `step_with_replies` holds of `step` too.
pub fn step_has_no_replies(
  edit board: Board,
  scan: Squares,
  elapsed: Span,
  table: [Move],
) -> ProofOnly<Bool> {
  claim if succeeds { result }

  var other = copy board
  report = board.step(scan, elapsed, table)
  other_report = other.step_with_replies(scan, elapsed, table, [])
  proof_only(report == other_report and identical(board, other))
}

pub fn tracks_the_pending_move(
  edit board: Board,
  scan: Squares,
  elapsed: Span,
  table: [Move],
  replies: [Move],
) -> Report {
  spec before = old board
  spec is_watched = not before.dozes_through(scan)
  spec seen_empty = before.seen_empty(scan)

  claim if succeeds and (changes_game(result.event) or shows_position(board)) {
    board.pending() is none or gives_back(before, result.event, board)
  }

  claim if succeeds
      and not changes_game(result.event)
      and not shows_position(board)
      and not is_asked(board) {
    board.pending() == before.pending() or is_pending_again(before, board)
  }

  // It's judged afresh at each question, unless that's only asked because it may be a reply.
  claim if succeeds and is_watched and is_asked(board) and board.pending() is some(move) {
    result.prompt.kind == :confirm and before.allows_take_back() and table.has(move)
  }

  claim if succeeds
      and is_watched
      and is_asked(board)
      and board.pending_board() == scan
      and board.pending() is some(move) {
    before.would_fit(move, scan) and not captures_among(table, move, seen_empty & ~move.to)
  }

  claim if succeeds
      and is_watched
      and is_asked(board)
      and board.pending_board() is some(start)
      and start != scan {
    board.pending() == before.pending() and is_like_reply(before, scan, table, replies)
  }

  claim if succeeds
      and is_watched
      and is_asked(board)
      and result.event is none
      and result.prompt.kind == :confirm
      and before.allows_take_back()
      and board.pending() is none {
    table.any(
      move => before.would_fit(move, scan) and captures_among(table, move, seen_empty & ~move.to)
    )
  }

  board.step_with_replies(scan, elapsed, table, replies)
}

// Whether the move's piece could capture by landing on one of the squares.
spec fn captures_among(table: [Move], move: Move, squares: Squares) -> Bool {
  table.any(other => (other.from & move.from) != 0 and (other.to & other.captured & squares) != 0)
}

// Whether the scan shows a finished reply, whose captured pieces have been seen lifted.
spec fn shows_reply(board: Board, scan: Squares, replies: [Move]) -> Bool {
  start = board.pending_board() else return false
  seen = Evidence { position: start, board: scan, lifted: board.reply_seen_empty(scan) }
  replies.any(reply => seen.fits_reply(reply))
}

spec fn may_be_undoing(board: Board, scan: Squares) -> Bool {
  may_be_going_back(board, scan)
    or (board.pending_board() is some(start) and is_between(scan, start, board.position()))
}

pub fn only_a_reply_answers(
  edit board: Board,
  scan: Squares,
  elapsed: Span,
  table: [Move],
  replies: [Move],
) -> Report {
  spec before = old board

  // The game only changes to something that the board doesn't show in these two ways, or by giving
  // a question back.
  claim if succeeds and is_by_reply(before, result.event, board) {
    if result.event is some(:accepted(index)) {
      before.pending() == table[index] and has_replies(before, replies)
    } else {
      before.shows_answered_move(scan)
    }
  }

  // No wait accepts a pending move, and nor does a piece that's only being held.
  claim if succeeds
      and has_replies(before, replies)
      and result.event is some(:accepted(index))
      and before.pending() == table[index] {
    is_answer(before, scan) or is_reply_answer(before, scan) or shows_reply(before, scan, replies)
  }

  // Neither the mover's pause nor a bump that's being put right is taken for a reply unasked. Nor
  // is a reply that has been in doubt.
  claim if succeeds
      and result.event is some(:accepted(_))
      and board.position() != scan
      and not is_reply_answer(before, scan) {
    not table.any(move => move.explains(before.position(), scan))
      and not may_be_undoing(before, scan)
      and before.last_asked() != scan
  }

  board.step_with_replies(scan, elapsed, table, replies)
}

// A player who means to make one reply may pause at any stage of it, or at its end, for any time.
pub fn pausing_in_a_reply_is_free(
  edit board: Board,
  scan: Squares,
  elapsed: Span,
  table: [Move],
  replies: [Move],
  meant: Int,
) -> Report {
  spec before = old board
  spec start = before.pending_board() else 0
  spec is_pause = follows_replies(before, table, replies)
    and 0 <= meant < replies.size
    and replies[meant].can_answer(start)
    and replies[meant].is_stage(start, scan)

  claim if succeeds and is_pause and scan != before.position() { result.event != :taken_back }

  // Without a tap, the only move that can be accepted is the pending one, by a finished reply.
  claim if succeeds
      and is_pause
      and result.event is some(:accepted(index))
      and not is_answer(before, scan)
      and not is_reply_answer(before, scan) {
    before.pending() == table[index] and shows_reply(before, scan, replies)
  }

  report = board.step_with_replies(scan, elapsed, table, replies)
  prove if is_pause { is_stage_of_reply(before, scan, replies) }
  report
}

pub fn a_reply_is_answer_enough(
  edit board: Board,
  scan: Squares,
  elapsed: Span,
  table: [Move],
  replies: [Move],
) -> Report {
  spec before = old board
  spec is_watched = not before.dozes_through(scan)
  spec start = before.pending_board() else 0
  spec is_reply = follows_replies(before, table, replies) and shows_reply(before, scan, replies)
  spec ends_repair_at_reply = before.pending() is not none
    and before.is_repairing()
    and before.last_asked() == scan
    and scan != start

  // A reply that can be nothing else accepts the pending move, if it hasn't been in doubt before.
  claim if succeeds
      and is_watched
      and board.has_settled()
      and is_reply
      and not table.any(move => move.explains(before.position(), scan))
      and not may_be_undoing(before, scan)
      and not may_be_tapping(before, scan)
      and before.last_asked() != scan
      and not is_tapping_reply(before, scan)
      and before.answered_but_taken_back() is none
      and not before.is_slow_waking_tap(scan) {
    result.event is some(:accepted(_)) and board.position() == start
  }

  // The next turn has the reply's evidence, and is wary if there was a repair.
  claim if succeeds and result.event is some(:accepted(_)) and board.position() != scan {
    board.lifted() == before.reply_seen_empty(scan)
      and board.is_disturbed() == before.is_repairing()
  }

  // That evidence is the squares that have been seen empty since the pending move's board showed.
  // But a repair that ends at a reply brings back what that reply was asked on.
  claim if succeeds
      and is_watched
      and board.pending_board() is some(pending)
      and not gives_back(before, result.event, board)
      and not is_pending_again(before, board)
      and not ends_repair_at_reply {
    board.reply_lifted()
      == if scan == pending and board.has_noticed() { 0 } else { before.reply_seen_empty(scan) }
  }

  board.step_with_replies(scan, elapsed, table, replies)
}

pub fn remembers_the_answered_move(
  edit board: Board,
  scan: Squares,
  elapsed: Span,
  table: [Move],
  replies: [Move],
) -> Report {
  spec before = old board
  spec is_watched = not before.dozes_through(scan)

  claim if succeeds and result.event is some(:accepted(_)) and board.position() != scan {
    board.answered() == board.position() and board.answered_from() == before.position()
  }

  // It's kept while the reply is accepted or taken back, but not through any other move.
  claim if succeeds and not is_by_reply(before, result.event, board) {
    is_kept = match result.event {
      some(:accepted(_)) => before.answered() == before.position()
      some(:taken_back) => before.answered() == board.position()
      else => true
    }

    board.answered() == (if is_kept { before.answered() } else { none })
      and if board.answered() is not none { board.answered_from() == before.answered_from() }
  }

  // Settling on its board takes it back, unless that's half of a tap on a new piece.
  claim if succeeds
      and is_watched
      and board.has_settled()
      and before.shows_answered_move(scan)
      and not may_be_tapping(before, scan)
      and before.ended_about() != scan ^ before.missing() {
    result.event == :taken_back
      and before.answered_from() == board.position()
      and board.answered_but_taken_back() == scan
  }

  // It then needs a tap, whatever the table. So does a move on the way back to a bumped reply.
  claim if succeeds
      and (before.answered_but_taken_back() == scan or before.is_retracing(scan))
      and result.event is some(:accepted(_))
      and board.position() == scan {
    is_answer(before, scan)
  }

  board.step_with_replies(scan, elapsed, table, replies)
}
