// If a bump makes a move during a question, putting the pieces back brings a question again.
part of proved

// Whether a question about the latest scan has just been put, about a move or a reply.
spec fn is_questioned(board: Board) -> Bool {
  is_asked(board) or (board.reply_asked_about() == board.scan() and board.has_settled())
}

pub fn remembers_the_question(
  edit board: Board,
  scan: Squares,
  elapsed: Span,
  table: [Move],
  replies: [Move],
) -> Report {
  spec before = old board
  spec is_watched = not before.dozes_through(scan)

  // The board that was last asked about is kept until the position shows. It's also given up if it
  // was about a reply, and no longer fits the tables.
  claim if succeeds
      and is_watched
      and not changes_game(result.event)
      and (is_questioned(board) or shows_position(board)) {
    board.last_asked() == scan
  }

  claim if succeeds
      and not changes_game(result.event)
      and not is_questioned(board)
      and not shows_position(board)
      and not is_pending_again(before, board) {
    board.last_asked() == before.last_asked()
      or (before.last_asked() == scan
        and follows_replies(before, table, replies)
        and not is_stage_of_reply(before, scan, replies))
  }

  // A move that's accepted unasked remembers it until the game next changes, and no other does.
  claim if succeeds and result.event is some(:accepted(_)) {
    is_interrupted = board.position() == scan
      and not is_answer(before, scan)
      and before.allows_take_back()
      and before.last_asked() != before.position()
    board.interrupted() == if is_interrupted { some(before.last_asked()) } else { none }
  }

  claim if succeeds and not changes_game(result.event) {
    board.interrupted() == before.interrupted()
  }

  board.step_with_replies(scan, elapsed, table, replies)
}

// The board settles as it was when that question was asked, and the usual limits on take-backs are
// met. The move is taken back, and the next scan accepts nothing in its place. It asks about the
// board if any move of `earlier` fits.
pub fn a_question_comes_back(
  edit board: Board,
  scan: Squares,
  elapsed: Span,
  table: [Move],
  replies: [Move],
  earlier: [Move],
  wait: Wait,
) -> ProofOnly<Bool> {
  claim if succeeds { result }

  spec bumped = board
  first = give_back(edit board, scan, elapsed, table, replies)
  spec applies = is_put_right(bumped, scan, table, replies) and board.has_settled()
  spec is_taken_back = first == :taken_back and bumped.previous() == board.position()
  spec fits = earlier.any(move => board.would_fit(move, scan))
  second = ask_again(edit board, scan, wait, earlier)
  proof_only(
    if applies {
      is_taken_back and second is none and if fits { is_asked(board) }
    }
  )
}

spec fn is_put_right(board: Board, scan: Squares, table: [Move], replies: [Move]) -> Bool {
  may_give_back(board, scan)
    and has_landing(board.position(), scan)
    and table.all(move => not move.explains(board.position(), scan))
    and not is_like_reply(board, scan, table, replies)
    and not may_be_tapping(board, scan)
    and not is_tapping_reply(board, scan)
    and not board.dozes_through(scan)
}

// The rest of this file is the proof.

spec fn is_given_back(board: Board, scan: Squares) -> Bool {
  board.scan() == scan
    and board.has_settled()
    and not board.is_dozing()
    and board.interrupted() == scan
    and board.position() != scan
    and board.previous() is none
    and board.undone() != scan
    and board.asked_about() is none
    and board.reply_asked_about() is none
}

fn give_back(
  edit board: Board,
  scan: Squares,
  elapsed: Span,
  table: [Move],
  replies: [Move],
) -> Event? {
  spec before = old board

  claim if succeeds and is_put_right(before, scan, table, replies) and board.has_settled() {
    result == :taken_back and before.previous() == board.position() and is_given_back(board, scan)
  }

  event = always_responds(edit board, scan, elapsed, table, replies).event
  spec applies = is_put_right(before, scan, table, replies) and board.has_settled()
  prove if applies { event == :taken_back }
  prove if applies {
    before.previous() == board.position() and board.position() != scan
  }

  prove if applies { board.reply_asked_about() is none }
  event
}

fn ask_again(edit board: Board, scan: Squares, wait: Wait, table: [Move]) -> Event? {
  spec before = old board
  spec applies = is_given_back(before, scan)

  claim if succeeds and applies { result is none }
  claim if succeeds and applies and table.any(move => before.would_fit(move, scan)) {
    is_asked(board)
  }

  prove if applies { may_be_going_back(before, scan) }
  event = board.step_with_replies(scan, wait.elapsed, table, wait.replies).event
  prove if applies { board.has_settled() }
  prove if applies { event is not some(:accepted(_)) }
  event
}
