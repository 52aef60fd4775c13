// A question can be answered by tapping, however slow the player is.
part of proved

// The time until another scan of the same board, and the replies that are given with it.
pub data Wait { elapsed: Span, replies: List<Move> }

// A settled board brings a question to the mover, and isn't dozing. Any blinking piece is lifted
// for long enough to notice, and put back. `held` and `rested` are the scans of each half.
pub fn a_tap_is_accepted(
  edit board: Board,
  table: [Move],
  scan: Squares,
  elapsed: Span,
  replies: [Move],
  square: Squares,
  held: [Wait],
  rested: [Wait],
) -> ProofOnly<Bool> {
  claim if succeeds { result }

  spec seen = evidence(old board, scan)
  prompt = asks_for_taps(edit board, table, scan, elapsed, replies).prompt
  spec is_invited = asks_mover(old board, scan, board, prompt)
    and square.is_power_of_two()
    and (prompt.lift & square) != 0
    and not board.is_dozing()
  proof landing_was_lifted(seen, table, square)
  prove if is_invited {
    awaits_tap(board, table, scan, square) and is_calm_lift(board, scan)
  }

  // The only time limit is the settle time, on a first question whose tap could be something else.
  spec has_limit = may_end(board, table, scan ^ square)
  while_held = lift(edit board, table, scan, square, held)
  spec was_noticed = board.scan() == scan ^ square and board.has_noticed()
  spec is_in_time = not (has_limit and board.has_settled())
  prove if is_invited and was_noticed and is_in_time {
    board.answering_tap() == square and board.scan() != scan
  }

  outcome = put_back(edit board, table, scan, square, rested)
  spec has_settled = board.scan() == scan and board.has_settled()

  // Nothing happens early, and then a move that fits and lands on the tapped square is accepted.
  proof_only(
    if is_invited {
      while_held is none
        and if was_noticed and is_in_time and has_settled { plays(outcome, seen, table, square) }
    }
  )
}

// Whether the event accepts a move that fits, and lands on the square.
spec fn plays(event: Event?, seen: Evidence, table: [Move], square: Squares) -> Bool {
  event is some(:accepted(index))
    and 0 <= index < table.size
    and seen.fits(table[index])
    and (square & table[index].to) == square
}

pub fn asks_for_taps(
  edit board: Board,
  table: [Move],
  scan: Squares,
  elapsed: Span,
  replies: [Move],
) -> Report {
  spec before = old board
  spec seen = evidence(before, scan)

  claim if succeeds and replies.is_empty() and shows_question(before, scan, board, result.prompt) {
    asks_mover(before, scan, board, result.prompt)
  }

  // A piece blinks if just one of the fitting moves lands on its square, and not otherwise. A lone
  // new piece only blinks if no other does.
  claim if succeeds and asks_mover(before, scan, board, result.prompt) {
    seen.has_taps(table, result.prompt.lift)
  }

  claim if succeeds and asks_mover(before, scan, board, result.prompt) {
    (result.prompt.kind == :confirm) == (table.count(move => seen.fits(move)) == 1)
  }

  claim if succeeds and asks_mover(before, scan, board, result.prompt) {
    board.asked_about() == scan
      and board.taps() == result.prompt.lift
      and board.question_lifted() == seen.lifted
      and evidence(board, scan) == seen
      and scan != board.position()
      and board.any_tap() == 0
      and board.tapped_while() == :awake
      and board.alertness() != :waking
  }

  report = board.step_with_replies(scan, elapsed, table, replies)
  spec asks = asks_mover(before, scan, board, report.prompt)
  prove if asks { scan != before.position() and not changes_game(report.event) }
  prove if asks { board.asked_about() == scan }

  proof evidence_bits(before.position() & ~scan, before.lifted(), before.question_lifted())
  prove if asks { board.question_lifted() == seen.lifted }
  report
}

// Whether a scan has brought a question about itself.
spec fn shows_question(before: Board, scan: Squares, after: Board, prompt: Prompt) -> Bool {
  prompt.kind is :confirm | :choose
    and after.has_settled()
    and not may_be_tapping(before, scan)
    and not before.dozes_through(scan)
}

// The same, if it's about the mover's moves and not about a reply.
spec fn asks_mover(before: Board, scan: Squares, after: Board, prompt: Prompt) -> Bool {
  shows_question(before, scan, after, prompt)
    and after.position() == before.position()
    and after.reply_asked_about() is none
}

// Whether the question would end if the board settled with a piece off, as `held` shows.
spec fn may_end(board: Board, table: [Move], held: Squares) -> Bool {
  not board.is_repeat() and evidence(board, held).has_own_meaning(table)
}

// The rest of this file is the proof.

// Whether a tap on the square would pick one move, as the answer to a question about `asked`.
spec fn awaits_tap(board: Board, table: [Move], asked: Squares, square: Squares) -> Bool {
  seen = Evidence { position: board.position(), board: asked, lifted: board.question_lifted() }
  board.asked_about() == asked
    and asked != board.position()
    and square.is_power_of_two()
    and (board.taps() & square) != 0
    and board.lifted_for(asked) == seen.lifted
    and (square & seen.position & ~seen.lifted) == 0
    and seen.landing_on(table, square) == 1
}

// A tap is two changes, which is too few for a wobble. These count them, before and after the piece
// is put back.
spec fn is_calm_lift(board: Board, asked: Squares) -> Bool {
  board.most_busy_seconds() <= if board.scan() == asked { 0 } else { 1 }
}

spec fn is_calm_rest(board: Board, asked: Squares) -> Bool {
  board.most_busy_seconds() <= if board.scan() == asked { 2 } else { 1 }
}

spec fn is_same_question(before: Board, board: Board, asked: Squares) -> Bool {
  board.position() == before.position()
    and board.asked_about() == asked
    and board.taps() == before.taps()
    and board.question_lifted() == before.question_lifted()
    and board.lifted_for(asked) == before.question_lifted()
}

// Scans the board with the piece lifted, and returns the first event that changes the game.
fn lift(
  edit board: Board,
  table: [Move],
  asked: Squares,
  square: Squares,
  waits: [Wait],
) -> Event? {
  spec before = old board
  spec is_invited = awaits_tap(before, table, asked, square)
    and before.scan() == asked
    and is_calm_lift(before, asked)
    and before.any_tap() == 0

  claim if succeeds and is_invited {
    result is none and is_lifting(before, board, table, asked, square)
  }

  for wait in waits {
    invariant if is_invited { is_lifting(before, board, table, asked, square) }

    spec last = board
    event = scan_for_taps(edit board, asked ^ square, wait, table)
    proof keeps_lifting(before, last, board, event, table, asked, square)
    if event is some(:accepted(_) | :taken_back) { return event }
  }

  none
}

// The tap is under way once the lift has been noticed, until the question ends, if it does.
spec fn is_lifting(
  before: Board,
  board: Board,
  table: [Move],
  asked: Squares,
  square: Squares,
) -> Bool {
  held = asked ^ square
  board.position() == before.position()
    and board.undone() == before.undone()
    and (board.scan() == asked or board.scan() == held)
    and is_calm_lift(board, asked)
    and has_same_evidence(before, board, held)
    and board.touched_while(held) == before.alertness()
    and if board.scan() == held and board.has_settled() and may_end(before, table, held) {
      has_ended(board, table, asked)
        and board.is_slow_waking_tap(held) == (before.alertness() != :awake)
    } else {
      is_same_question(before, board, asked)
        and board.is_repeat() == before.is_repeat()
        and if board.scan() == held and board.has_noticed() {
          board.any_tap() == square and board.tapped_while() == before.alertness()
        } else {
          board.any_tap() == 0
        }
    }
}

// Lifting the piece shows its square empty. It only loses evidence if that gives the position.
spec fn has_same_evidence(before: Board, board: Board, held: Squares) -> Bool {
  board.lifted() == before.lifted()
    or board.lifted() == before.lifted() | (before.position() & ~held)
    or (held == before.position() and board.lifted() == 0)
}

proof fn keeps_lifting(
  before: Board,
  last: Board,
  board: Board,
  event: Event?,
  table: [Move],
  asked: Squares,
  square: Squares,
) {
  spec held = asked ^ square
  spec position = before.position()
  spec applies = awaits_tap(before, table, asked, square)
    and is_lifting(before, last, table, asked, square)
    and board.scan() == held
    and is_tap_step(last, board, event, table)

  claim if applies {
    not changes_game(event) and is_lifting(before, board, table, asked, square)
  }

  tap_bits(position, before.lifted(), before.question_lifted(), asked, square)
  tap_bits(position, last.lifted(), before.question_lifted(), asked, square)
  repeat_bits(before.lifted(), position & ~held)
  half_tap_is_a_stage(
    Evidence { position, board: asked, lifted: before.question_lifted() },
    table,
    square,
  )
  prove if applies { held != asked and is_unfinished(table, position, held) }
  prove if applies { not changes_game(event) }
  prove if applies { has_same_evidence(before, board, held) }
  prove if applies and last.asked_about() == asked {
    is_bare_lift(last, asked, held) and may_end(last, table, held) == may_end(before, table, held)
  }
}

// Whether the scan lacks just a blinking piece, and shows nothing that the question didn't know.
spec fn is_bare_lift(board: Board, asked: Squares, scan: Squares) -> Bool {
  board.asked_about() == asked
    and (scan ^ asked).is_power_of_two()
    and ((scan ^ asked) & board.taps()) != 0
    and ((board.lifted() | (board.position() & ~scan)) & ~board.question_lifted()) == 0
    and board.most_busy_seconds() <= 1
}

spec fn is_unfinished(table: [Move], position: Squares, scan: Squares) -> Bool {
  table.any(move => move.explains(position, scan) and move.after(position) != scan)
}

// Each part of `is_tap_step` has its own claim, since they're quicker to prove apart.
fn scan_for_taps(edit board: Board, scan: Squares, wait: Wait, table: [Move]) -> Event? {
  claim if succeeds { board.scan() == scan and follows_sensor(old board, board) }
  claim if succeeds { table.all(move => move.is_playable((old board).position())) }
  claim if succeeds { waits_for_move(old board, board, result, table) }
  claim if succeeds and not (old board).dozes_through(scan) {
    follows_half_a_tap(old board, board, table)
  }

  claim if succeeds and (old board).dozes_through(scan) {
    result is none and has_dozed_on(old board, board)
  }

  claim if succeeds { stays_ended(old board, board, result, table) }

  spec before = board
  event = scan_for_endings(edit board, scan, wait, table)

  // These keep the proof of `waits_for_move` quick.
  spec position = before.position()
  spec is_pause = is_unfinished(table, position, scan)
    and not is_answer(before, scan)
    and before.reply_asked_about() is none
  prove if is_pause and scan == position and is_held(before, scan) { event != :taken_back }
  prove if is_pause { event is not some(:accepted(_)) }

  event
}

// A question that ends leaves the position or a new question, so no reply is followed.
fn scan_for_endings(edit board: Board, scan: Squares, wait: Wait, table: [Move]) -> Event? {
  spec before = old board
  spec asked = before.asked_about() else 0
  spec is_tapping = is_bare_lift(before, asked, scan) and not before.dozes_through(scan)

  claim if succeeds { board.scan() == scan and follows_sensor(before, board) }
  claim if succeeds and changes_game(result) { board.position() != before.position() }
  claim if succeeds { stays_ended(before, board, result, table) }
  claim if succeeds and is_tapping {
    if board.has_settled() and may_end(before, table, scan) {
      changes_game(result) or has_ended(board, table, asked)
    } else {
      board.asked_about() == asked
    }
  }

  spec glimpsed = (before.lifted() | (before.position() & ~scan)) & ~before.question_lifted()
  prove if is_tapping { not evidence(before, scan).lands_among(table, glimpsed) }
  prove if is_tapping { before.reply_asked_about() is none }

  report = ends_few_questions(edit board, scan, wait.elapsed, table, wait.replies)
  prove follows_sensor(before, board)
  spec ends = board.has_settled() and may_end(before, table, scan)
  spec has_just_ended = is_tapping and ends and not changes_game(report.event)
  prove if has_just_ended and scan != before.position() { board.asked_about() == scan }
  proof evidence_bits(before.position() & ~scan, before.lifted(), before.question_lifted())
  prove if has_just_ended and scan != before.position() {
    board.lifted_for(scan) == before.lifted_for(scan)
  }

  prove if has_just_ended { board.reply_asked_about() is none }

  // A question about the board that ended another is asked again at each scan.
  proof repeat_bits(before.lifted(), before.position() & ~scan)
  proof return_bits(scan, 0, 0)
  spec is_again = before.asked_about() == scan
    and before.answering_tap() == 0
    and table.any(move => before.would_fit(move, scan))
    and board.has_settled()
    and not before.dozes_through(scan)
  prove if is_again { report.event is none }
  prove if is_again { board.asked_about() == scan }
  spec stays = before.ended_about() is some(ended)
    and has_ended(before, table, ended)
    and scan == before.scan()
    and board.has_settled()
    and not changes_game(report.event)
  prove if stays {
    board.ended_about() == before.ended_about() and board.missing() == before.missing()
  }

  report.event
}

spec fn is_tap_step(before: Board, board: Board, event: Event?, table: [Move]) -> Bool {
  follows_sensor(before, board)
    and table.all(move => move.is_playable(before.position()))
    and waits_for_move(before, board, event, table)
    and stays_ended(before, board, event, table)
    and if before.dozes_through(board.scan()) {
      event is none and has_dozed_on(before, board)
    } else {
      follows_half_a_tap(before, board, table)
    }
}

spec fn follows_sensor(before: Board, board: Board) -> Bool {
  is_same = board.scan() == before.scan()
  board.most_busy_seconds() <= before.most_busy_seconds() + (if is_same { 0 } else { 1 })
    and (if is_same and before.has_settled() { board.has_settled() })
    and (if is_same and before.has_noticed() { board.has_noticed() })
    and board.touched_while(board.scan()) == before.touched_while(board.scan())
    and if board.has_settled() {
      board.has_noticed() and board.most_busy_seconds() == 0 and board.alertness() != :waking
    }
}

spec fn waits_for_move(before: Board, board: Board, event: Event?, table: [Move]) -> Bool {
  scan = board.scan()
  position = before.position()
  (if is_unfinished(table, position, scan)
      and not is_answer(before, scan)
      and before.reply_asked_about() is none
      and (scan != position or is_held(before, scan)) {
    not changes_game(event)
  })
    and if not changes_game(event) {
      board.position() == position
        and board.undone() == before.undone()
        and board.lifted()
          == if scan == position and board.has_noticed() {
            0
          } else {
            before.lifted() | (position & ~scan)
          }
    }
}

// Whether the scan is half of a tap, whose question may have ended.
spec fn is_held(board: Board, scan: Squares) -> Bool {
  (board.asked_about() is some(asked) and is_bare_lift(board, asked, scan))
    or (board.ended_about() is some(ended)
      and board.missing() == scan ^ ended
      and board.missing() != 0
      and board.most_busy_seconds() <= 1)
}

spec fn follows_half_a_tap(before: Board, board: Board, table: [Move]) -> Bool {
  scan = board.scan()
  asked = before.asked_about() else return true
  if not is_bare_lift(before, asked, scan) { return true }
  is_new = before.any_tap() != scan ^ asked
  began = if is_new { before.touched_while(scan) } else { before.tapped_while() }
  if board.has_settled() and may_end(before, table, scan) {
    board.position() != before.position()
      or (has_ended(board, table, asked) and board.is_slow_waking_tap(scan) == (began != :awake))
  } else {
    board.asked_about() == asked
      and board.taps() == before.taps()
      and board.is_repeat() == before.is_repeat()
      and board.question_lifted() == before.question_lifted()
      and if board.has_noticed() {
        board.any_tap() == scan ^ asked and board.tapped_while() == began
      } else {
        board.any_tap() == before.any_tap()
      }
  }
}

// Whether a question has ended on the latest scan, about which there may be a new one.
spec fn has_ended(board: Board, table: [Move], asked: Squares) -> Bool {
  board.ended_about() == asked
    and board.missing() == board.scan() ^ asked
    and board.reply_asked_about() is none
    and if board.asked_about() is none {
      not may_follow_replies(board, table)
    } else {
      board.asked_about() == board.scan()
        and board.answering_tap() == 0
        and table.any(move => board.would_fit(move, board.scan()))
    }
}

spec fn may_follow_replies(board: Board, table: [Move]) -> Bool {
  board.pending() is some(move) and table.has(move)
}

spec fn stays_ended(before: Board, board: Board, event: Event?, table: [Move]) -> Bool {
  if before.ended_about() is some(asked)
      and has_ended(before, table, asked)
      and board.scan() == before.scan()
      and board.has_settled()
      and not changes_game(event) {
    has_ended(board, table, asked)
      and board.is_slow_waking_tap(board.scan()) == before.is_slow_waking_tap(board.scan())
  }
}

// Scans the board with the piece back on it, and returns the first event.
fn put_back(
  edit board: Board,
  table: [Move],
  asked: Squares,
  square: Squares,
  waits: [Wait],
) -> Event? {
  spec before = old board
  spec is_tapped = awaits_tap(before, table, asked, before.answering_tap())
    and before.scan() != asked
    and is_calm_lift(before, asked)
  spec afresh = evidence(before, asked)
  spec is_ended = awaits_return(before, table, asked, square) and before.scan() != asked

  claim if succeeds and is_tapped and board.scan() == asked and board.has_settled() {
    answers_tap(result, before, table, asked)
  }

  claim if succeeds and is_ended and board.scan() == asked {
    has_returned(board, result, afresh, table, square)
  }

  for wait in waits {
    invariant if is_tapped {
      is_same_question(before, board, asked)
        and board.answering_tap() == before.answering_tap()
        and is_calm_rest(board, asked)
        and not (board.scan() == asked and board.has_settled())
    }

    invariant if is_ended {
      if board.scan() == asked {
        has_returned(board, none, afresh, table, square)
      } else {
        identical(board, before)
      }
    }

    spec last = board
    event = rest_once(edit board, table, asked, wait)
    proof keeps_returning(last, board, event, table, square)
    if event is not none { return event }
  }

  none
}

spec fn answers_tap(event: Event?, board: Board, table: [Move], asked: Squares) -> Bool {
  event is some(:accepted(index))
    and 0 <= index < table.size
    and table[index].fits(board.position(), asked, board.question_lifted())
    and (board.answering_tap() & table[index].to) == board.answering_tap()
}

fn rest_once(edit board: Board, table: [Move], asked: Squares, wait: Wait) -> Event? {
  spec before = old board
  spec is_watched = not before.dozes_through(asked)
  spec is_tapped = awaits_tap(before, table, asked, before.answering_tap())
    and is_calm_rest(before, asked)
    and is_watched

  claim if succeeds and is_tapped {
    if board.has_settled() {
      answers_tap(result, before, table, asked)
    } else {
      result is none
        and is_same_question(before, board, asked)
        and board.answering_tap() == before.answering_tap()
        and is_calm_rest(board, asked)
    }
  }

  // Each part of `is_return_step` has its own claim too.
  claim if succeeds { board.scan() == asked and follows_sensor(before, board) }
  claim if succeeds { waits_for_move(before, board, result, table) }
  claim if succeeds { waits_afresh(before, board, result) }
  claim if succeeds { accepts_afresh(before, board, result, table) }
  claim if succeeds and not is_watched { result is none and has_dozed_on(before, board) }
  claim if succeeds and is_watched { asks_afresh(before, board, result, table) }
  claim if succeeds and is_watched { repeats_afresh(before, board) }

  proof tap_bits(
    before.position(),
    before.lifted(),
    before.question_lifted(),
    asked,
    before.answering_tap(),
  )
  event = board.step_with_replies(asked, wait.elapsed, table, wait.replies).event
  prove if is_tapped and not board.has_settled() {
    event is none and board.answering_tap() == before.answering_tap()
  }

  // This keeps the proof that it's the same question quick.
  prove if is_tapped and not board.has_settled() {
    board.asked_about() == asked
      and board.question_lifted() == before.question_lifted()
      and board.lifted() == before.lifted() | (before.position() & ~asked)
  }

  // These keep the proof of `waits_for_move` quick.
  spec position = before.position()
  prove if not changes_game(event) {
    board.lifted()
      == if asked == position and board.has_noticed() {
        0
      } else {
        before.lifted() | (position & ~asked)
      }
  }

  event
}

// If a fitting move lands on one of the position's squares, that square has been seen empty.
proof fn landing_was_lifted(seen: Evidence, table: [Move], square: Squares) {
  claim if seen.landing_on(table, square) > 0 { (square & seen.position & ~seen.lifted) == 0 }
}

// So lifting it again adds no evidence.
proof fn tap_bits(
  position: Squares,
  lifted: Squares,
  kept: Squares,
  asked: Squares,
  square: Squares,
) {
  spec held = asked ^ square
  spec missing = position & ~asked

  claim held ^ asked == square and (held == asked) == (square == 0) by bits
  claim if (lifted & ~position) == 0 { (lifted | (position & ~held)) & ~position == 0 } by bits
  claim if lifted | missing | kept == kept and (square & position & ~kept) == 0 {
    lifted | (position & ~held) | missing | kept == kept
      and 0 | missing | kept == kept
      and lifted | missing | missing | kept == kept
      and (lifted | (position & ~held)) & ~kept == 0
  } by bits
}

// The evidence that a question is asked on already has all that the referee has seen.
proof fn evidence_bits(missing: Squares, lifted: Squares, kept: Squares) {
  spec seen = lifted | missing

  claim seen | missing | seen == seen and seen | missing | (seen | kept) == seen | kept by bits
}

proof fn repeat_bits(lifted: Squares, missing: Squares) {
  claim lifted | missing | missing == lifted | missing by bits
}

// With its piece lifted, a move that fits is only unfinished.
proof fn half_tap_is_a_stage(seen: Evidence, table: [Move], square: Squares) {
  claim if square.is_power_of_two()
      and seen.landing_on(table, square) > 0
      and table.all(move => move.is_playable(seen.position)) {
    is_unfinished(table, seen.position, seen.board ^ square)
  }

  prove every move in table {
    if square.is_power_of_two()
        and seen.fits(move)
        and (square & move.to) == square
        and move.is_playable(seen.position) {
      move.explains(seen.position, seen.board ^ square)
        and move.after(seen.position) != seen.board ^ square
    }
  } by {
    stage_bits(move, seen.position, square)
  }
}

proof fn stage_bits(move: Move, position: Squares, square: Squares) {
  spec held = move.after(position) ^ square

  claim if move.is_playable(position) and square != 0 and (square & move.to) == square {
    move.is_stage(position, held) and held != move.after(position)
  } by bits
}
