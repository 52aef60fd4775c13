// A board that's left alone dozes on time, stays dark and keeps its game. A tap only wakes it.
part of proved

pub fn dozes_on_time(
  edit board: Board,
  scan: Squares,
  elapsed: Span,
  table: [Move],
  replies: [Move],
) -> Report {
  spec before = old board
  spec is_watched = not before.dozes_through(scan)

  // So without a doze time, no law's exception for dozing or a waking tap ever applies.
  claim if succeeds and before.settings().doze_time is none {
    not result.is_dozing and before.is_wide_awake() and board.is_wide_awake()
  }

  // The count starts again at any scan that differs, and at the first one after a button.
  claim if succeeds and is_watched and before.settings().doze_time is not none {
    board.idle_for()
      == if scan == before.scan() and before.idle_for() is some(time) { time + elapsed } else { 0s }
  }

  claim if succeeds and is_watched and result.is_dozing {
    is_due(board) and not changes_game(result.event)
  }

  claim if succeeds
      and is_due(board)
      and not changes_game(result.event)
      and not is_pending_again(before, board) {
    result.is_dozing
  }

  claim if succeeds and scan != before.scan() { not result.is_dozing }
  claim if succeeds and result.is_dozing { result.lights == 0 }

  // It's then waking until it has next settled.
  claim if succeeds {
    board.is_dozing() == result.is_dozing
      and (board.alertness() == :waking)
        == (before.alertness() != :awake and not board.has_settled())
  }

  board.step_with_replies(scan, elapsed, table, replies)
}

spec fn is_due(board: Board) -> Bool {
  board.settings().doze_time is some(limit) and board.idle_for() is some(time) and time >= limit
}

// Once a report says that the board is dozing, nothing happens until a scan differs, whatever the
// times, tables and replies.
pub fn a_dozing_board_keeps_its_game(
  edit board: Board,
  first: Call,
  later: [Call],
) -> ProofOnly<Bool> {
  claim if succeeds { result }

  dozed = doze_once(edit board, first)
  spec left = board
  spec var is_left = dozed.is_dozing
  spec var is_kept = if is_left { dozed.lights == 0 }
  for call in later {
    invariant if is_left {
      has_dozed_on(left, board)
        and board.scan() == first.scan
        and board.referee_prompt() == dozed.prompt
    }

    report = doze_once(edit board, call)
    spec is_left = is_left and call.scan == first.scan
    spec is_kept = is_kept
      and if is_left {
        report.is_dozing
          and report.lights == 0
          and report.event is none
          and report.prompt == dozed.prompt
          and board.position() == left.position()
          and board.pending() == left.pending()
          and board.has_same_play(left)
      }
  }

  proof_only(is_kept)
}

// These cover a question about a reply too, and any bounces or changes of table.
pub fn only_a_seen_tap_answers(
  edit board: Board,
  scan: Squares,
  elapsed: Span,
  table: [Move],
  replies: [Move],
) -> Report {
  spec before = old board

  // A lift only begins an answer if the board was awake, and had settled since any doze.
  claim if succeeds
      and not changes_game(result.event)
      and board.answering_tap() != 0
      and board.answering_tap() != before.answering_tap() {
    before.touched_while(scan) == :awake
  }

  claim if succeeds
      and board.reply_answering_tap() != 0
      and board.reply_answering_tap() != before.reply_answering_tap() {
    before.touched_while(scan) == :awake
  }

  // Without an answer, a board that's being asked about isn't accepted.
  claim if succeeds and result.event is some(:accepted(_)) and before.asked_about() == scan {
    is_answer(before, scan)
  }

  claim if succeeds
      and result.event is some(:accepted(_))
      and before.reply_asked_about() == scan
      and board.position() != scan {
    is_reply_answer(before, scan)
  }

  board.step_with_replies(scan, elapsed, table, replies)
}

// A settled board brings a question to the mover, and dozes. One of the question's pieces is lifted
// for any time, and put back. The game doesn't change, and once it has settled the question is
// open.
pub fn a_tap_only_wakes(
  edit board: Board,
  table: [Move],
  scan: Squares,
  elapsed: Span,
  replies: [Move],
  square: Squares,
  tap: Tap,
) -> ProofOnly<Bool> {
  claim if succeeds { result }

  spec seen = evidence(old board, scan)
  prompt = show_question(edit board, table, scan, elapsed, replies, square)
  spec asking = board
  spec is_dark = asks_to_tap(old board, scan, board, prompt, square)
    and remembers_evidence(board, scan)
    and board.is_dozing()

  while_held = lift(edit board, table, scan, square, tap.held)
  spec was_lifted = is_dark and board.scan() == scan ^ square
  spec is_ended = was_lifted and board.has_settled() and may_end(asking, table, scan ^ square)
  proof fits_afresh(asking, board, table, scan, square)
  proof return_bits(scan, square, board.taps())
  prove if is_ended {
    has_ended(board, table, scan) and board.asked_about() != scan
  }

  prove if is_ended { is_returning(board, scan, square) }
  prove if is_ended {
    awaits_return(board, table, scan, square) and board.is_slow_waking_tap(scan)
  }

  prove if was_lifted and not is_ended { awaits_question(board, table, scan, square) }

  for wait in tap.rested {
    invariant if was_lifted {
      awaits_question(board, table, scan, square) and board.position() == asking.position()
    }

    event = wake_once(edit board, table, scan, wait, proof_only(square))
    if event is not none { return proof_only(not was_lifted) }
  }

  proof_only(
    if was_lifted {
      while_held is none
        and if board.scan() == scan and board.has_settled() { board.asked_about() == scan }
    }
  )
}

// The rest of this file is the proof.

fn doze_once(edit board: Board, call: Call) -> Report {
  claim if succeeds {
    board.scan() == call.scan and board.is_dozing() == result.is_dozing
  }

  claim if succeeds and result.is_dozing {
    result.lights == 0 and result.prompt == board.referee_prompt()
  }

  claim if succeeds and (old board).dozes_through(call.scan) {
    result.event is none and has_dozed_on(old board, board)
  }

  board.step_with_replies(call.scan, call.elapsed, call.table, call.replies)
}

// Whether `asked` would be asked about and not accepted, if the board settled on it.
spec fn awaits_question(board: Board, table: [Move], asked: Squares, square: Squares) -> Bool {
  asked != board.position()
    and table.any(move => board.would_fit(move, asked))
    and is_calm_rest(board, asked)
    and if board.asked_about() == asked {
      board.answering_tap() == 0
    } else {
      is_returning(board, asked, square)
        and (square & asked) == square
        and board.is_slow_waking_tap(asked)
        and not (board.scan() == asked and board.has_settled())
    }
}

fn wake_once(
  edit board: Board,
  table: [Move],
  asked: Squares,
  wait: Wait,
  square: ProofOnly<Squares>,
) -> Event? {
  spec before = old board
  spec applies = awaits_question(before, table, asked, square)

  claim if succeeds and applies {
    result is none
      and board.position() == before.position()
      and awaits_question(board, table, asked, square)
  }

  proof return_bits(asked, square, before.taps())
  proof repeat_bits(before.lifted(), before.position() & ~asked)
  proof evidence_bits(before.position() & ~asked, before.lifted(), before.question_lifted())
  prove if applies { table.any(move => move.explains(before.position(), asked)) }
  event = board.step_with_replies(asked, wait.elapsed, table, wait.replies).event
  prove if applies { is_calm_rest(board, asked) }
  prove if applies { event is not some(:accepted(_)) }
  prove if applies { event is none }
  prove if applies and (board.has_settled() or before.asked_about() == asked) {
    board.asked_about() == asked and board.answering_tap() == 0
  }

  prove if applies { board.lifted_for(asked) == before.lifted_for(asked) }
  event
}
