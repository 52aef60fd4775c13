// A question can be answered by a tap, however slow the tap is.
part of proved

// A settled board brings a question. Any of the blinking pieces is then lifted for long enough to
// notice, and put back. `held` and `rested` are the times between the scans of each half.
pub fn a_tap_is_accepted(
  edit board: Board,
  table: [Move],
  scan: Squares,
  elapsed: Span,
  square: Squares,
  held: [Span],
  rested: [Span],
) -> ProofOnly<Bool> {
  claim if succeeds { result }

  spec seen = evidence(old board, scan)
  prompt = asks_for_taps(edit board, table, scan, elapsed).prompt
  spec is_invited = is_asking(old board, scan, board, prompt)
    and square.is_power_of_two()
    and (prompt.lift & square) != 0
  proof landing_was_lifted(seen, table, square)
  prove if is_invited {
    awaits_tap(board, table, scan, square) and is_calm_lift(board, scan)
  }

  while_held = lift(edit board, table, scan, square, held)
  spec was_noticed = board.scan() == scan ^ square and board.has_noticed()
  prove if is_invited and was_noticed { board.tapped() == square and board.scan() != scan }
  outcome = put_back(edit board, table, scan, rested)
  spec has_settled = board.scan() == scan and board.has_settled()

  // Nothing happens early, and then a move that fits and lands on the tapped square is accepted.
  proof_only(
    if is_invited {
      while_held is none
        and if was_noticed and has_settled {
          outcome is some(:accepted(index))
            and 0 <= index < table.size
            and seen.fits(table[index])
            and (square & table[index].to) == square
        }
    }
  )
}

pub fn asks_for_taps(edit board: Board, table: [Move], scan: Squares, elapsed: Span) -> Report {
  spec before = old board
  spec seen = evidence(before, scan)

  // A piece blinks if just one of the fitting moves lands on its square, and not otherwise. A lone
  // new piece only blinks if no other does.
  claim if succeeds and is_asking(before, scan, board, result.prompt) {
    seen.has_taps(table, result.prompt.lift)
  }

  claim if succeeds and is_asking(before, scan, board, result.prompt) {
    (result.prompt.kind == :confirm) == (table.count(move => seen.fits(move)) == 1)
  }

  claim if succeeds and is_asking(before, scan, board, result.prompt) {
    board.asked_about() == scan
      and board.taps() == result.prompt.lift
      and board.asked_on() == seen.lifted
      and evidence(board, scan) == seen
      and scan != board.position()
  }

  report = board.step(scan, elapsed, table)
  spec asks = is_asking(before, scan, board, report.prompt)
  prove if asks { scan != before.position() and not changes_game(report.event) }
  prove if asks { board.asked_about() == scan }

  proof evidence_bits(before.position() & ~scan, before.lifted(), before.asked_on())
  prove if asks { board.asked_on() == seen.lifted }
  report
}

// Whether a scan has brought a question about itself.
spec fn is_asking(before: Board, scan: Squares, after: Board, prompt: Prompt) -> Bool {
  prompt.kind is :confirm | :choose and after.has_settled() and not may_be_tapping(before, scan)
}

// The rest of this file is the proof.

// Whether a tap on the square would pick one move, as the answer to a question about `asked`.
spec fn awaits_tap(board: Board, table: [Move], asked: Squares, square: Squares) -> Bool {
  seen = Evidence { position: board.position(), board: asked, lifted: board.asked_on() }
  board.asked_about() == asked
    and asked != board.position()
    and square.is_power_of_two()
    and (board.taps() & square) != 0
    and board.lifted_for(asked) == seen.lifted
    and (square & seen.position & ~seen.lifted) == 0
    and seen.landing_on(table, square) == 1
}

// A tap is two changes, which is too few for a wobble. These count them, before and after the piece
// is put back.
spec fn is_calm_lift(board: Board, asked: Squares) -> Bool {
  board.most_busy_seconds() <= if board.scan() == asked { 0 } else { 1 }
}

spec fn is_calm_rest(board: Board, asked: Squares) -> Bool {
  board.most_busy_seconds() <= if board.scan() == asked { 2 } else { 1 }
}

spec fn is_same_question(before: Board, board: Board, asked: Squares) -> Bool {
  board.position() == before.position()
    and board.asked_about() == asked
    and board.taps() == before.taps()
    and board.asked_on() == before.asked_on()
    and board.lifted_for(asked) == before.asked_on()
}

// Scans the board with the piece lifted, and returns the first event that changes the game.
fn lift(
  edit board: Board,
  table: [Move],
  asked: Squares,
  square: Squares,
  times: [Span],
) -> Event? {
  spec before = old board
  spec is_invited = awaits_tap(before, table, asked, square)
    and before.scan() == asked
    and is_calm_lift(before, asked)

  claim if succeeds and is_invited { result is none and is_lifting(before, board, asked, square) }

  for elapsed in times {
    // The question stays up, and the tap is under way once the lift has been noticed.
    invariant if is_invited { is_lifting(before, board, asked, square) }

    event = lift_once(edit board, table, asked, square, elapsed)
    if event is some(:accepted(_) | :taken_back) { return event }
  }

  none
}

spec fn is_lifting(before: Board, board: Board, asked: Squares, square: Squares) -> Bool {
  is_same_question(before, board, asked)
    and (board.scan() == asked or board.scan() == asked ^ square)
    and is_calm_lift(board, asked)
    and if board.scan() != asked and board.has_noticed() { board.tapped() == square }
}

fn lift_once(
  edit board: Board,
  table: [Move],
  asked: Squares,
  square: Squares,
  elapsed: Span,
) -> Event? {
  spec before = old board
  spec is_invited = awaits_tap(before, table, asked, square)
    and (before.scan() == asked or before.scan() == asked ^ square)
    and is_calm_lift(before, asked)

  claim if succeeds and is_invited {
    not changes_game(result) and is_lifting(before, board, asked, square)
  }

  proof tap_bits(before.position(), before.lifted(), before.asked_on(), asked, square)
  hold_once(edit board, table, asked, asked ^ square, elapsed)
}

// Whether the scan lacks just a blinking piece, and shows nothing that the question didn't know.
spec fn is_half_a_tap(board: Board, asked: Squares, scan: Squares) -> Bool {
  board.asked_about() == asked
    and (scan ^ asked).is_power_of_two()
    and ((scan ^ asked) & board.taps()) != 0
    and ((board.lifted() | (board.position() & ~scan)) & ~board.asked_on()) == 0
    and board.most_busy_seconds() <= 1
}

fn hold_once(
  edit board: Board,
  table: [Move],
  asked: Squares,
  scan: Squares,
  elapsed: Span,
) -> Event? {
  spec before = old board

  claim if succeeds {
    board.scan() == scan
      and board.most_busy_seconds()
        <= before.most_busy_seconds() + if scan != before.scan() { 1 } else { 0 }
  }

  claim if succeeds and is_half_a_tap(before, asked, scan) {
    not changes_game(result)
      and board.position() == before.position()
      and board.undone() == before.undone()
      and board.asked_about() == asked
      and board.taps() == before.taps()
      and board.asked_on() == before.asked_on()
      and (board.lifted() == 0 or board.lifted() == before.lifted() | (before.position() & ~scan))
      and if board.has_noticed() { board.tapped() == scan ^ asked }
  }

  board.step(scan, elapsed, table).event
}

// Scans the board with the piece back on it, and returns the first event.
fn put_back(edit board: Board, table: [Move], asked: Squares, times: [Span]) -> Event? {
  spec before = old board
  spec is_tapped = awaits_tap(before, table, asked, before.tapped())
    and before.scan() != asked
    and is_calm_lift(before, asked)

  claim if succeeds and is_tapped and board.scan() == asked and board.has_settled() {
    answers_tap(result, before, table, asked)
  }

  for elapsed in times {
    invariant if is_tapped {
      is_same_question(before, board, asked)
        and board.tapped() == before.tapped()
        and is_calm_rest(board, asked)
        and not (board.scan() == asked and board.has_settled())
    }

    if rest_once(edit board, table, asked, elapsed) is some(event) { return event }
  }

  none
}

spec fn answers_tap(event: Event?, board: Board, table: [Move], asked: Squares) -> Bool {
  event is some(:accepted(index))
    and 0 <= index < table.size
    and table[index].fits(board.position(), asked, board.asked_on())
    and (board.tapped() & table[index].to) == board.tapped()
}

fn rest_once(edit board: Board, table: [Move], asked: Squares, elapsed: Span) -> Event? {
  spec before = old board
  spec is_tapped = awaits_tap(before, table, asked, before.tapped()) and is_calm_rest(before, asked)

  claim if succeeds and is_tapped {
    if board.has_settled() {
      answers_tap(result, before, table, asked)
    } else {
      result is none
        and is_same_question(before, board, asked)
        and board.tapped() == before.tapped()
        and is_calm_rest(board, asked)
    }
  }

  proof tap_bits(before.position(), before.lifted(), before.asked_on(), asked, before.tapped())
  event = board.step(asked, elapsed, table).event
  prove if is_tapped and board.has_settled() { event is some(:accepted(_)) }
  prove if is_tapped and not board.has_settled() {
    event is none and board.tapped() == before.tapped()
  }

  event
}

// If a fitting move lands on one of the position's squares, that square has been seen empty.
proof fn landing_was_lifted(seen: Evidence, table: [Move], square: Squares) {
  claim if seen.landing_on(table, square) > 0 { (square & seen.position & ~seen.lifted) == 0 }
}

// So lifting it again adds no evidence.
proof fn tap_bits(
  position: Squares,
  lifted: Squares,
  kept: Squares,
  asked: Squares,
  square: Squares,
) {
  spec held = asked ^ square
  spec missing = position & ~asked

  claim held ^ asked == square and (held == asked) == (square == 0) by bits
  claim if (lifted & ~position) == 0 { (lifted | (position & ~held)) & ~position == 0 } by bits
  claim if lifted | missing | kept == kept and (square & position & ~kept) == 0 {
    lifted | (position & ~held) | missing | kept == kept
      and 0 | missing | kept == kept
      and lifted | missing | missing | kept == kept
      and (lifted | (position & ~held)) & ~kept == 0
  } by bits
}

// The evidence that a question is asked on already has all that the referee has seen.
proof fn evidence_bits(missing: Squares, lifted: Squares, kept: Squares) {
  spec seen = lifted | missing

  claim seen | missing | seen == seen and seen | missing | (seen | kept) == seen | kept by bits
}
