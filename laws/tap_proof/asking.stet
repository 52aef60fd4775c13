// How every law about a tap begins, and the words for both of the tap's halves.
part of proved

// Makes the scan that may bring a question.
fn show_question(
  edit board: Board,
  table: [Move],
  scan: Squares,
  elapsed: Span,
  replies: [Move],
  square: Squares,
) -> Prompt {
  spec before = old board
  spec seen = evidence(before, scan)

  claim if succeeds and asks_to_tap(before, scan, board, result, square) {
    awaits_tap(board, table, scan, square)
      and is_calm_lift(board, scan)
      and has_just_asked(board, seen, table)
  }

  prompt = asks_for_taps(edit board, table, scan, elapsed, replies).prompt
  proof landing_was_lifted(seen, table, square)
  prompt
}

spec fn has_just_asked(board: Board, seen: Evidence, table: [Move]) -> Bool {
  board.scan() == seen.board
    and board.restless() == 0
    and board.alertness() != :waking
    and evidence(board, seen.board) == seen
    and board.question_lifted() == seen.lifted
    and board.any_tap() == 0
    and seen.has_taps(table, board.taps())
}

// Whether a tap on the square would pick one move, as the answer to a question about `asked`.
spec fn awaits_tap(board: Board, table: [Move], asked: Squares, square: Squares) -> Bool {
  seen = Evidence { position: board.position(), board: asked, lifted: board.question_lifted() }
  board.asked_about() == asked
    and asked != board.position()
    and square.is_power_of_two()
    and (board.taps() & square) != 0
    and board.lifted_for(asked) == seen.lifted
    and (square & seen.position & ~seen.lifted) == 0
    and seen.landing_on(table, square) == 1
}

// A tap is two changes, which is too few for a wobble. These count them, before and after the piece
// is put back.
spec fn is_calm_lift(board: Board, asked: Squares) -> Bool {
  board.most_busy_seconds() <= if board.scan() == asked { 0 } else { 1 }
}

spec fn is_calm_rest(board: Board, asked: Squares) -> Bool {
  board.most_busy_seconds() <= if board.scan() == asked { 2 } else { 1 }
}

spec fn is_same_question(before: Board, board: Board, asked: Squares) -> Bool {
  board.position() == before.position()
    and board.asked_about() == asked
    and board.taps() == before.taps()
    and board.question_lifted() == before.question_lifted()
    and board.lifted_for(asked) == before.question_lifted()
}

// Whether the scan lacks just a blinking piece, and shows nothing that the question didn't know.
spec fn is_bare_lift(board: Board, asked: Squares, scan: Squares) -> Bool {
  board.asked_about() == asked
    and (scan ^ asked).is_power_of_two()
    and ((scan ^ asked) & board.taps()) != 0
    and board.newly_seen_empty(scan) == 0
    and board.most_busy_seconds() <= 1
}

// Whether the scan is half of a tap, whose question may have ended.
spec fn is_held(board: Board, scan: Squares) -> Bool {
  (board.asked_about() is some(asked) and is_bare_lift(board, asked, scan))
    or (board.ended_about() is some(ended)
      and board.missing() == scan ^ ended
      and board.missing() != 0
      and board.most_busy_seconds() <= 1)
}

spec fn is_unfinished(table: [Move], position: Squares, scan: Squares) -> Bool {
  table.any(move => move.explains(position, scan) and move.after(position) != scan)
}

spec fn waits_for_move(before: Board, board: Board, event: Event?, table: [Move]) -> Bool {
  scan = board.scan()
  position = before.position()
  (if is_unfinished(table, position, scan)
      and not is_answer(before, scan)
      and before.reply_asked_about() is none
      and (scan != position or is_held(before, scan)) {
    not changes_game(event)
  })
    and if not changes_game(event) {
      board.position() == position
        and board.undone() == before.undone()
        and has_added_evidence(before, board)
    }
}

// If a fitting move lands on one of the position's squares, that square has been seen empty.
proof fn landing_was_lifted(seen: Evidence, table: [Move], square: Squares) {
  claim if seen.landing_on(table, square) > 0 { (square & seen.position & ~seen.lifted) == 0 }
}
