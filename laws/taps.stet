// A question can be answered by tapping, however slow the player is. The proof is in tap_proof/.
part of proved

pub fn asks_for_taps(
  edit board: Board,
  table: [Move],
  scan: Squares,
  elapsed: Span,
  replies: [Move],
) -> Report {
  spec before = old board
  spec seen = evidence(before, scan)

  claim if succeeds and replies.is_empty() and shows_question(before, scan, board, result.prompt) {
    asks_mover(before, scan, board, result.prompt)
  }

  // A piece blinks if just one of the fitting moves lands on its square, and not otherwise. A lone
  // new piece only blinks if no other does.
  claim if succeeds and asks_mover(before, scan, board, result.prompt) {
    seen.has_taps(table, result.prompt.lift)
  }

  claim if succeeds and asks_mover(before, scan, board, result.prompt) {
    (result.prompt.kind == :confirm) == (table.count(move => seen.fits(move)) == 1)
  }

  claim if succeeds and asks_mover(before, scan, board, result.prompt) {
    board.asked_about() == scan
      and board.taps() == result.prompt.lift
      and board.question_lifted() == seen.lifted
      and evidence(board, scan) == seen
      and scan != board.position()
      and board.any_tap() == 0
      and board.tapped_while() == :awake
      and board.alertness() != :waking
  }

  report = board.step_with_replies(scan, elapsed, table, replies)
  spec asks = asks_mover(before, scan, board, report.prompt)
  prove if asks { scan != before.position() and not changes_game(report.event) }
  prove if asks { board.asked_about() == scan }

  proof evidence_bits(before.position() & ~scan, before.lifted(), before.question_lifted())
  prove if asks { board.question_lifted() == seen.lifted }
  report
}

// A settled board brings a question to the mover, and isn't dozing. Any blinking piece is lifted
// for long enough to notice, and put back. `held` and `rested` are the scans of each half.
pub fn a_tap_is_accepted(
  edit board: Board,
  table: [Move],
  scan: Squares,
  elapsed: Span,
  replies: [Move],
  square: Squares,
  held: [Wait],
  rested: [Wait],
) -> ProofOnly<Bool> {
  claim if succeeds { result }

  spec seen = evidence(old board, scan)
  prompt = show_question(edit board, table, scan, elapsed, replies, square)
  spec is_invited = asks_to_tap(old board, scan, board, prompt, square) and not board.is_dozing()

  // The only time limit is the settle time, on a first question whose tap could be something else.
  spec has_limit = may_end(board, table, scan ^ square)
  while_held = lift(edit board, table, scan, square, held)
  spec was_noticed = board.scan() == scan ^ square and board.has_noticed()
  spec is_in_time = not (has_limit and board.has_settled())
  prove if is_invited and was_noticed and is_in_time {
    board.answering_tap() == square and board.scan() != scan
  }

  outcome = put_back(edit board, table, scan, square, rested)
  spec has_settled = board.scan() == scan and board.has_settled()

  // Nothing happens early, and then a move that fits and lands on the tapped square is accepted.
  proof_only(
    if is_invited {
      while_held is none
        and if was_noticed and is_in_time and has_settled { plays(outcome, seen, table, square) }
    }
  )
}

// A settled board brings a question, and one of the blinking pieces is tapped. If the game doesn't
// change, that piece is still the one to tap, and is tapped again. Neither tap begins in the dark,
// but the board may doze during either.
pub fn two_taps_are_enough(
  edit board: Board,
  table: [Move],
  scan: Squares,
  elapsed: Span,
  replies: [Move],
  square: Squares,
  first: Tap,
  second: Tap,
) -> ProofOnly<Bool> {
  claim if succeeds { result }

  spec seen = evidence(old board, scan)
  prompt = show_question(edit board, table, scan, elapsed, replies, square)
  spec asking = board
  spec is_invited = asks_to_tap(old board, scan, board, prompt, square)
    and remembers_evidence(board, scan)
    and not board.is_dozing()

  while_held = lift(edit board, table, scan, square, first.held)
  spec holding = board
  spec was_noticed = is_invited and board.scan() == scan ^ square and board.has_noticed()
  spec is_ended = was_noticed and board.has_settled() and may_end(asking, table, scan ^ square)
  spec afresh = evidence(board, scan)
  proof fits_afresh(asking, holding, table, scan, square)
  proof return_bits(scan, square, board.taps())
  prove if is_ended {
    has_ended(board, table, scan) and board.asked_about() != scan
  }

  prove if is_ended { awaits_return(board, table, scan, square) }
  prove if was_noticed and not is_ended {
    awaits_tap(board, table, scan, square)
      and board.answering_tap() == square
      and board.scan() != scan
  }

  outcome = put_back(edit board, table, scan, square, first.rested)
  spec is_clean = was_noticed and board.scan() == scan and board.has_settled()
  if outcome is not none {
    return proof_only(if is_clean { while_held is none and plays(outcome, seen, table, square) })
  }

  prove if is_clean { is_ended and is_repeated(board, afresh, table) }
  proof blinks_again(afresh, table, board.taps(), square)
  proof landing_was_lifted(afresh, table, square)
  spec is_blinking = (board.taps() & square) != 0
  spec is_lit = not board.is_dozing()
  prove if is_clean {
    awaits_tap(board, table, scan, square) and is_calm_lift(board, scan)
  }

  while_held_again = lift(edit board, table, scan, square, second.held)
  spec was_noticed_again = board.scan() == scan ^ square and board.has_noticed()
  prove if is_clean and is_lit and was_noticed_again {
    awaits_tap(board, table, scan, square)
      and board.answering_tap() == square
      and board.scan() != scan
  }

  last_outcome = put_back(edit board, table, scan, square, second.rested)
  spec is_clean_again =
    is_lit and was_noticed_again and board.scan() == scan and board.has_settled()
  proof_only(
    if is_clean {
      while_held is none
        and is_blinking
        and while_held_again is none
        and if is_clean_again { plays(last_outcome, seen, table, square) }
    }
  )
}

// Whether a scan has brought a question about itself.
spec fn shows_question(before: Board, scan: Squares, after: Board, prompt: Prompt) -> Bool {
  prompt.kind is :confirm | :choose
    and after.has_settled()
    and not may_be_tapping(before, scan)
    and not before.dozes_through(scan)
}

// The same, if it's about the mover's moves and not about a reply.
spec fn asks_mover(before: Board, scan: Squares, after: Board, prompt: Prompt) -> Bool {
  shows_question(before, scan, after, prompt)
    and after.position() == before.position()
    and after.reply_asked_about() is none
}

// The same, if the square has one of the pieces to tap.
spec fn asks_to_tap(
  before: Board,
  scan: Squares,
  after: Board,
  prompt: Prompt,
  square: Squares,
) -> Bool {
  asks_mover(before, scan, after, prompt)
    and square.is_power_of_two()
    and (prompt.lift & square) != 0
}

// Whether the event accepts a move that fits, and lands on the square.
spec fn plays(event: Event?, seen: Evidence, table: [Move], square: Squares) -> Bool {
  event is some(:accepted(index))
    and 0 <= index < table.size
    and seen.fits(table[index])
    and (square & table[index].to) == square
}

// Whether the question would end if the board settled with a piece off, as `held` shows.
spec fn may_end(board: Board, table: [Move], held: Squares) -> Bool {
  not board.is_repeat() and evidence(board, held).has_own_meaning(table)
}

// Whether the open question goes by nothing that the board has forgotten. A tap on a new piece
// forgets, so this leaves out a question that such a tap failed to answer because the table
// changed.
spec fn remembers_evidence(board: Board, asked: Squares) -> Bool {
  board.question_lifted() == board.lifted() or board.undone() == asked
}
