// However slow a player is, two clean taps on a blinking piece are enough.
part of proved

// The scans while the piece is off, and once it's back.
pub data Tap { held: List<Wait>, rested: List<Wait> }

// A settled board brings a question, and one of the blinking pieces is tapped. If the game doesn't
// change, that piece is still the one to tap, and is tapped again. Neither tap begins in the dark,
// but the board may doze during either.
pub fn two_taps_are_enough(
  edit board: Board,
  table: [Move],
  scan: Squares,
  elapsed: Span,
  replies: [Move],
  square: Squares,
  first: Tap,
  second: Tap,
) -> ProofOnly<Bool> {
  claim if succeeds { result }

  spec seen = evidence(old board, scan)
  prompt = asks_for_taps(edit board, table, scan, elapsed, replies).prompt
  spec asking = board
  spec is_invited = asks_mover(old board, scan, board, prompt)
    and square.is_power_of_two()
    and (prompt.lift & square) != 0
    and remembers_evidence(board, scan)
    and not board.is_dozing()
  proof landing_was_lifted(seen, table, square)
  prove if is_invited {
    awaits_tap(board, table, scan, square) and is_calm_lift(board, scan)
  }

  while_held = lift(edit board, table, scan, square, first.held)
  spec holding = board
  spec was_noticed = is_invited and board.scan() == scan ^ square and board.has_noticed()
  spec is_ended = was_noticed and board.has_settled() and may_end(asking, table, scan ^ square)
  spec afresh = evidence(board, scan)
  proof fits_afresh(asking, holding, table, scan, square)
  proof return_bits(scan, square, board.taps())
  prove if is_ended {
    has_ended(board, table, scan) and board.asked_about() != scan
  }

  prove if is_ended { is_returning(board, scan, square) }
  prove if is_ended { awaits_return(board, table, scan, square) }
  prove if was_noticed and not is_ended {
    awaits_tap(board, table, scan, square)
      and board.answering_tap() == square
      and board.scan() != scan
  }

  outcome = put_back(edit board, table, scan, square, first.rested)
  spec is_clean = was_noticed and board.scan() == scan and board.has_settled()
  if outcome is not none {
    return proof_only(if is_clean { while_held is none and plays(outcome, seen, table, square) })
  }

  prove if is_clean { is_ended and is_repeated(board, afresh, table) }
  proof blinks_again(afresh, table, board.taps(), square)
  proof landing_was_lifted(afresh, table, square)
  spec is_blinking = (board.taps() & square) != 0
  spec is_lit = not board.is_dozing()
  prove if is_clean {
    awaits_tap(board, table, scan, square) and is_calm_lift(board, scan)
  }

  while_held_again = lift(edit board, table, scan, square, second.held)
  spec was_noticed_again = board.scan() == scan ^ square and board.has_noticed()
  prove if is_clean and is_lit and was_noticed_again {
    awaits_tap(board, table, scan, square)
      and board.answering_tap() == square
      and board.scan() != scan
  }

  last_outcome = put_back(edit board, table, scan, square, second.rested)
  spec is_clean_again =
    is_lit and was_noticed_again and board.scan() == scan and board.has_settled()
  proof_only(
    if is_clean {
      while_held is none
        and is_blinking
        and while_held_again is none
        and if is_clean_again { plays(last_outcome, seen, table, square) }
    }
  )
}

// Whether the open question goes by nothing that the board has forgotten. A tap on a new piece
// forgets, so this leaves out a question that such a tap failed to answer because the table
// changed.
spec fn remembers_evidence(board: Board, asked: Squares) -> Bool {
  board.question_lifted() == board.lifted() or board.undone() == asked
}

// The rest of this file is the proof.

// Whether a tap on the square has ended the question, and putting the piece back would repeat it.
spec fn awaits_return(board: Board, table: [Move], asked: Squares, square: Squares) -> Bool {
  is_returning(board, asked, square)
    and asked != board.position()
    and square.is_power_of_two()
    and (square & asked) == square
    and evidence(board, asked).landing_on(table, square) == 1
}

spec fn is_returning(board: Board, asked: Squares, square: Squares) -> Bool {
  board.ended_about() == asked
    and (board.asked_about() is none or board.asked_about() == asked ^ square)
    and board.reply_asked_about() is none
    and is_calm_rest(board, asked)
}

spec fn is_repeated(board: Board, seen: Evidence, table: [Move]) -> Bool {
  board.asked_about() == seen.board
    and board.is_repeat()
    and board.any_tap() == 0
    and board.alertness() != :waking
    and board.question_lifted() == seen.lifted
    and board.scan() == seen.board
    and board.has_settled()
    and board.most_busy_seconds() == 0
    and seen.has_taps(table, board.taps())
}

// What a scan of the board that was asked about leads to, after the question has ended.
spec fn has_returned(
  board: Board,
  event: Event?,
  seen: Evidence,
  table: [Move],
  square: Squares,
) -> Bool {
  if event is not none {
    return board.has_settled() and plays(event, seen, table, square)
  }

  evidence(board, seen.board) == seen
    and if board.has_settled() {
      is_repeated(board, seen, table)
    } else {
      is_returning(board, seen.board, square)
    }
}

spec fn may_repeat(board: Board, table: [Move], asked: Squares, square: Squares) -> Bool {
  seen = evidence(board, asked)
  (awaits_return(board, table, asked, square) and not board.dozes_through(asked))
    or (is_repeated(board, seen, table) and seen.landing_on(table, square) == 1)
}

spec fn is_return_step(before: Board, board: Board, event: Event?, table: [Move]) -> Bool {
  follows_sensor(before, board)
    and waits_for_move(before, board, event, table)
    and waits_afresh(before, board, event)
    and accepts_afresh(before, board, event, table)
    and if before.dozes_through(board.scan()) {
      event is none and has_dozed_on(before, board)
    } else {
      asks_afresh(before, board, event, table) and repeats_afresh(before, board)
    }
}

// Whether the scan is neither half of a tap, nor the position, and there's no wobble and no
// question about a reply.
spec fn is_afresh(before: Board, board: Board) -> Bool {
  scan = board.scan()
  scan != before.position()
    and not is_answer(before, scan)
    and before.reply_asked_about() is none
    and ((scan ^ (before.asked_about() else scan)) & before.taps()) == 0
    and board.most_busy_seconds() <= 2
}

spec fn waits_afresh(before: Board, board: Board, event: Event?) -> Bool {
  if is_afresh(before, board) and not board.has_settled() and before.ended_about() == board.scan() {
    event is none
      and board.ended_about() == board.scan()
      and board.reply_asked_about() is none
      and (board.asked_about() is none or board.asked_about() == before.asked_about())
  }
}

spec fn accepts_afresh(before: Board, board: Board, event: Event?, table: [Move]) -> Bool {
  scan = board.scan()
  if is_afresh(before, board)
      and event is not none
      and table.any(move => move.explains(before.position(), scan)) {
    event is some(:accepted(index)) and 0 <= index < table.size and every other in 0..table.size {
      other == index or not table[other].explains(before.position(), scan)
    }
  }
}

spec fn asks_afresh(before: Board, board: Board, event: Event?, table: [Move]) -> Bool {
  scan = board.scan()
  if is_afresh(before, board)
      and board.has_settled()
      and event is none
      and table.any(move => before.would_fit(move, scan)) {
    board.asked_about() == scan
      and board.any_tap() == 0
      and board.question_lifted() == before.lifted_for(scan)
      and evidence(before, scan).has_taps(table, board.taps())
  }
}

spec fn repeats_afresh(before: Board, board: Board) -> Bool {
  scan = board.scan()
  if is_afresh(before, board)
      and board.has_settled()
      and board.asked_about() == scan
      and (before.ended_about() == scan or (before.asked_about() == scan and before.is_repeat())) {
    board.is_repeat()
  }
}

proof fn keeps_returning(
  before: Board,
  board: Board,
  event: Event?,
  table: [Move],
  square: Squares,
) {
  spec asked = board.scan()
  spec seen = evidence(before, asked)
  spec applies =
    may_repeat(before, table, asked, square) and is_return_step(before, board, event, table)

  claim if applies { has_returned(board, event, seen, table, square) }

  return_bits(asked, square, before.taps())
  repeat_bits(before.lifted(), before.position() & ~asked)
  evidence_bits(before.position() & ~asked, before.lifted(), before.question_lifted())
  prove if applies { is_afresh(before, board) }
  prove if applies { table.any(move => before.would_fit(move, asked)) }
  prove if applies { table.any(move => move.explains(before.position(), asked)) }
  prove if applies and event is not none { plays(event, seen, table, square) }
}

// The move that the square picks still fits once the question has ended, and no other has begun to.
proof fn fits_afresh(before: Board, board: Board, table: [Move], asked: Squares, square: Squares) {
  spec position = before.position()
  spec seen = Evidence { position, board: asked, lifted: before.question_lifted() }
  spec afresh = evidence(board, asked)
  spec applies = awaits_tap(before, table, asked, square)
    and seen.has_taps(table, before.taps())
    and remembers_evidence(before, asked)
    and is_lifting(before, board, table, asked, square)
    and board.asked_about() != asked

  claim if applies {
    every move in table { afresh.fits(move) == seen.fits(move) }
  }

  claim if applies {
    afresh.landing_on(table, square) == 1 and (square & asked) == square
  }

  claim if applies and square == asked ^ position { lands_alone(afresh, table, square) }

  tap_bits(position, before.lifted(), before.question_lifted(), asked, square)
  afresh_bits(position, before.lifted(), asked, square, before.taps())
  new_piece_is_alone(seen, table, before.taps(), square)
  prove if applies and asked ^ square != position { afresh == seen }
  prove if applies and asked ^ square == position { lands_alone(seen, table, square) }
  prove if applies and asked ^ square == position {
    every move in table { afresh.fits(move) == seen.fits(move) }
  } by {
    evidence_is_idle(seen, afresh, table, square)
  }
}

spec fn lands_alone(seen: Evidence, table: [Move], square: Squares) -> Bool {
  every move in table {
    if seen.fits(move) { move.to == square }
  }
}

// A new piece only blinks if its move lands nowhere else.
proof fn new_piece_is_alone(seen: Evidence, table: [Move], taps: Squares, square: Squares) {
  spec applies = square.is_power_of_two()
    and square == seen.board ^ seen.position
    and (square & seen.board) == square
    and (taps & square) != 0
    and seen.has_taps(table, taps)

  claim if applies { lands_alone(seen, table, square) }

  prove if applies {
    seen.landing_on(table, square) == 1 and (taps & ~square) == 0
  }

  prove every move in table {
    if applies and seen.fits(move) { (square & move.to) == square }
  } by {
    new_piece_bits(move, seen.position, square)
  }

  prove if applies { table.count(move => seen.fits(move)) == 1 }
  prove every move in table {
    if applies and seen.fits(move) { move.to == square }
  } by {
    spec other = lowest(move.to & ~square)
    other_bits(move.to, square, taps)
    prove seen.landing_on(table, other) <= table.count(each => seen.fits(each))
    prove if move.to != square { seen.landing_on(table, other) == 1 }
  }
}

// Such a move needs no square to have been seen empty.
proof fn evidence_is_idle(seen: Evidence, afresh: Evidence, table: [Move], square: Squares) {
  claim if afresh == Evidence { ..seen, lifted: afresh.lifted }
      and (afresh.lifted & ~seen.lifted) == 0
      and (square & seen.position) == 0
      and lands_alone(seen, table, square) {
    every move in table { afresh.fits(move) == seen.fits(move) }
  }
}

proof fn blinks_again(seen: Evidence, table: [Move], taps: Squares, square: Squares) {
  spec other = lowest(taps & ~square)

  claim if square.is_power_of_two()
      and seen.has_taps(table, taps)
      and seen.landing_on(table, square) == 1
      and (square != seen.board ^ seen.position or lands_alone(seen, table, square)) {
    (taps & square) != 0
  }

  other_bits(taps, square, taps)
  prove if lands_alone(seen, table, square) and (taps & ~square) != 0 {
    seen.landing_on(table, other) == 0
  }
}

spec fn lowest(squares: Squares) -> Squares { squares & (~squares +% 1) }

proof fn other_bits(squares: Squares, square: Squares, taps: Squares) {
  spec other = lowest(squares & ~square)

  claim if (squares & ~square) != 0 {
    other.is_power_of_two()
      and (other & squares) == other
      and (squares & other) != 0
      and (other & square) != other
      and ((taps & other) == 0 or (taps & ~square) != 0)
  } by bits

  claim if (squares & ~square) == 0 and (square & squares) == square { squares == square } by bits
}

proof fn new_piece_bits(move: Move, position: Squares, square: Squares) {
  spec board = move.after(position)

  claim if square == board ^ position and (square & board) == square {
    (square & move.to) == square
  } by bits
}

proof fn afresh_bits(
  position: Squares,
  lifted: Squares,
  asked: Squares,
  square: Squares,
  taps: Squares,
) {
  spec missing = position & ~asked

  claim if square.is_power_of_two() and (taps & square) != 0 and (taps & ~asked) == 0 {
    (square & asked) == square
  } by bits

  claim (asked ^ square == position) == (square == asked ^ position) by bits
  claim if asked ^ square == position and (square & asked) == square {
    missing == 0 and (square & position) == 0
  } by bits

  claim if lifted | missing | lifted == lifted and (square & position & ~lifted) == 0 {
    lifted | missing == lifted and lifted | (position & ~(asked ^ square)) | missing == lifted
  } by bits
}

proof fn return_bits(asked: Squares, square: Squares, taps: Squares) {
  spec held = asked ^ square

  claim if (square & asked) == square and (taps & ~held) == 0 {
    ((asked ^ held) & taps) == 0
  } by bits

  claim if (square & asked) == square { ((held ^ asked) & held) == 0 } by bits
  claim (held == asked) == (square == 0) and asked ^ asked == 0 by bits
}
