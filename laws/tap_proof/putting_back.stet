// The second half of a tap. It answers the question, or repeats one that the first half ended.
part of proved

// Scans the board with the piece back on it, and returns the first event.
fn put_back(
  edit board: Board,
  table: [Move],
  asked: Squares,
  square: Squares,
  waits: [Wait],
) -> Event? {
  spec before = old board
  spec is_tapped = awaits_tap(before, table, asked, before.answering_tap())
    and before.scan() != asked
    and is_calm_lift(before, asked)
  spec afresh = evidence(before, asked)
  spec is_ended = awaits_return(before, table, asked, square) and before.scan() != asked

  claim if succeeds and is_tapped and board.scan() == asked and board.has_settled() {
    answers_tap(result, before, table, asked)
  }

  claim if succeeds and is_ended and board.scan() == asked {
    has_returned(board, result, afresh, table, square)
  }

  for wait in waits {
    invariant if is_tapped {
      is_same_question(before, board, asked)
        and board.answering_tap() == before.answering_tap()
        and is_calm_rest(board, asked)
        and not (board.scan() == asked and board.has_settled())
    }

    invariant if is_ended {
      if board.scan() == asked {
        has_returned(board, none, afresh, table, square)
      } else {
        identical(board, before)
      }
    }

    spec last = board
    event = rest_once(edit board, table, asked, wait)
    proof keeps_returning(last, board, event, table, square)
    if event is not none { return event }
  }

  none
}

spec fn answers_tap(event: Event?, board: Board, table: [Move], asked: Squares) -> Bool {
  event is some(:accepted(index))
    and 0 <= index < table.size
    and table[index].fits(board.position(), asked, board.question_lifted())
    and (board.answering_tap() & table[index].to) == board.answering_tap()
}

fn rest_once(edit board: Board, table: [Move], asked: Squares, wait: Wait) -> Event? {
  spec before = old board
  spec is_watched = not before.dozes_through(asked)
  spec is_tapped = awaits_tap(before, table, asked, before.answering_tap())
    and is_calm_rest(before, asked)
    and is_watched

  claim if succeeds and is_tapped {
    if board.has_settled() {
      answers_tap(result, before, table, asked)
    } else {
      result is none
        and is_same_question(before, board, asked)
        and board.answering_tap() == before.answering_tap()
        and is_calm_rest(board, asked)
    }
  }

  // Each part of `is_return_step` has its own claim too.
  claim if succeeds { board.scan() == asked and follows_sensor(before, board) }
  claim if succeeds { waits_for_move(before, board, result, table) }
  claim if succeeds { waits_afresh(before, board, result) }
  claim if succeeds { accepts_afresh(before, board, result, table) }
  claim if succeeds and not is_watched { result is none and has_dozed_on(before, board) }
  claim if succeeds and is_watched { asks_afresh(before, board, result, table) }
  claim if succeeds and is_watched { repeats_afresh(before, board) }

  proof tap_bits(
    before.position(),
    before.lifted(),
    before.question_lifted(),
    asked,
    before.answering_tap(),
  )
  event = board.step_with_replies(asked, wait.elapsed, table, wait.replies).event
  prove if is_tapped and not board.has_settled() {
    event is none and board.answering_tap() == before.answering_tap()
  }

  // This keeps the proof that it's the same question quick.
  prove if is_tapped and not board.has_settled() {
    board.asked_about() == asked
      and board.question_lifted() == before.question_lifted()
      and board.lifted() == before.seen_empty(asked)
  }

  // This keeps the proof of `waits_for_move` quick.
  prove if not changes_game(event) { has_added_evidence(before, board) }

  event
}

// Whether a tap on the square has ended the question, and putting the piece back would repeat it.
spec fn awaits_return(board: Board, table: [Move], asked: Squares, square: Squares) -> Bool {
  is_returning(board, asked, square)
    and asked != board.position()
    and square.is_power_of_two()
    and (square & asked) == square
    and evidence(board, asked).landing_on(table, square) == 1
}

spec fn is_returning(board: Board, asked: Squares, square: Squares) -> Bool {
  board.ended_about() == asked
    and (board.asked_about() is none or board.asked_about() == asked ^ square)
    and board.reply_asked_about() is none
    and is_calm_rest(board, asked)
}

spec fn is_repeated(board: Board, seen: Evidence, table: [Move]) -> Bool {
  board.asked_about() == seen.board
    and board.is_repeat()
    and board.any_tap() == 0
    and board.alertness() != :waking
    and board.question_lifted() == seen.lifted
    and board.scan() == seen.board
    and board.has_settled()
    and board.most_busy_seconds() == 0
    and seen.has_taps(table, board.taps())
}

// What a scan of the board that was asked about leads to, after the question has ended.
spec fn has_returned(
  board: Board,
  event: Event?,
  seen: Evidence,
  table: [Move],
  square: Squares,
) -> Bool {
  if event is not none {
    return board.has_settled() and plays(event, seen, table, square)
  }

  evidence(board, seen.board) == seen
    and if board.has_settled() {
      is_repeated(board, seen, table)
    } else {
      is_returning(board, seen.board, square)
    }
}

spec fn may_repeat(board: Board, table: [Move], asked: Squares, square: Squares) -> Bool {
  seen = evidence(board, asked)
  (awaits_return(board, table, asked, square) and not board.dozes_through(asked))
    or (is_repeated(board, seen, table) and seen.landing_on(table, square) == 1)
}

spec fn is_return_step(before: Board, board: Board, event: Event?, table: [Move]) -> Bool {
  follows_sensor(before, board)
    and waits_for_move(before, board, event, table)
    and waits_afresh(before, board, event)
    and accepts_afresh(before, board, event, table)
    and if before.dozes_through(board.scan()) {
      event is none and has_dozed_on(before, board)
    } else {
      asks_afresh(before, board, event, table) and repeats_afresh(before, board)
    }
}

// Whether the scan is neither half of a tap, nor the position, and there's no wobble and no
// question about a reply.
spec fn is_afresh(before: Board, board: Board) -> Bool {
  scan = board.scan()
  scan != before.position()
    and not is_answer(before, scan)
    and before.reply_asked_about() is none
    and ((scan ^ (before.asked_about() else scan)) & before.taps()) == 0
    and board.most_busy_seconds() <= 2
}

spec fn waits_afresh(before: Board, board: Board, event: Event?) -> Bool {
  if is_afresh(before, board) and not board.has_settled() and before.ended_about() == board.scan() {
    event is none
      and board.ended_about() == board.scan()
      and board.reply_asked_about() is none
      and (board.asked_about() is none or board.asked_about() == before.asked_about())
  }
}

spec fn accepts_afresh(before: Board, board: Board, event: Event?, table: [Move]) -> Bool {
  scan = board.scan()
  if is_afresh(before, board)
      and event is not none
      and table.any(move => move.explains(before.position(), scan)) {
    event is some(:accepted(index)) and 0 <= index < table.size and every other in 0..table.size {
      other == index or not table[other].explains(before.position(), scan)
    }
  }
}

spec fn asks_afresh(before: Board, board: Board, event: Event?, table: [Move]) -> Bool {
  scan = board.scan()
  if is_afresh(before, board)
      and board.has_settled()
      and event is none
      and table.any(move => before.would_fit(move, scan)) {
    board.asked_about() == scan
      and board.any_tap() == 0
      and board.question_lifted() == before.lifted_for(scan)
      and evidence(before, scan).has_taps(table, board.taps())
  }
}

spec fn repeats_afresh(before: Board, board: Board) -> Bool {
  scan = board.scan()
  if is_afresh(before, board)
      and board.has_settled()
      and board.asked_about() == scan
      and (before.ended_about() == scan or (before.asked_about() == scan and before.is_repeat())) {
    board.is_repeat()
  }
}

proof fn keeps_returning(
  before: Board,
  board: Board,
  event: Event?,
  table: [Move],
  square: Squares,
) {
  spec asked = board.scan()
  spec seen = evidence(before, asked)
  spec applies =
    may_repeat(before, table, asked, square) and is_return_step(before, board, event, table)

  claim if applies { has_returned(board, event, seen, table, square) }

  return_bits(asked, square, before.taps())
  repeat_bits(before.lifted(), before.position() & ~asked)
  evidence_bits(before.position() & ~asked, before.lifted(), before.question_lifted())
  prove if applies { is_afresh(before, board) }
  prove if applies { table.any(move => before.would_fit(move, asked)) }
  prove if applies { table.any(move => move.explains(before.position(), asked)) }
  prove if applies and event is not none { plays(event, seen, table, square) }
}
