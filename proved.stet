// The rules of NOTES.md, as laws about the real `step` and `step_with_replies`. Each holds for
// every state of the Board, every scan and every table. This file is only here for its proofs, and
// users can't import it.
import ./moves { has, is_between }
import ./patientboard { Board, Event, Move, Prompt, Report, Span, Squares }
import ./referee { changes_game }
import ./rhythm { Change, Rhythm }
import ./survey { Evidence }

// The laws here are about one scan or two. Those in laws/ follow a player through any number.
part laws/bumps
part laws/clean_taps
part laws/dozing
part laws/interruptions
part laws/lights
part laws/one_scan
part laws/replies
part laws/tap_proof/asking
part laws/tap_proof/bits
part laws/tap_proof/lifting
part laws/tap_proof/putting_back
part laws/tap_proof/repeating
part laws/taps
part laws/wobbles
part laws/words

pub fn never_guesses(
  edit board: Board,
  scan: Squares,
  elapsed: Span,
  table: [Move],
  replies: [Move],
) -> Report {
  spec before = old board
  spec position = before.position()

  // A move is only accepted unasked if no other move gives that board, or could be pausing on it.
  // `explains` claims to cover both of those. laws/replies.stet covers a move that's accepted while
  // the board shows something else.
  claim if succeeds
      and result.event is some(:accepted(index))
      and board.position() == scan
      and not is_answer(before, scan) {
    not before.is_disturbed() and every other in 0..table.size {
      other == index or not table[other].explains(position, scan)
    }
  }

  // Nor if its piece may have pushed another off a square to capture it.
  claim if succeeds
      and result.event is some(:accepted(index))
      and board.position() == scan
      and not is_answer(before, scan) {
    not may_be_pushed(before, scan, table, table[index])
  }

  // An answer picks the only fitting move that lands on the tapped square.
  claim if succeeds
      and result.event is some(:accepted(index))
      and board.position() == scan
      and is_answer(before, scan) {
    every each in 0..table.size {
      (each == index)
        == (before.would_fit(table[each], scan)
          and (table[each].to & before.answering_tap()) == before.answering_tap())
    }
  }

  // A tap is only made by lifting one piece from the board that was asked about.
  claim if succeeds
      and board.answering_tap() != 0
      and board.answering_tap() != before.answering_tap() {
    board.has_noticed()
      and if changes_game(result.event) {
        before.reply_asked_about() == scan and board.answering_tap() == before.reply_answering_tap()
      } else {
        may_be_tapping(before, scan) and before.asked_about() == scan ^ board.answering_tap()
      }
  }

  // A question can only be answered while the players are being shown it. The exception is one
  // about a single new piece, since lifting that shows the position and brings the ready prompt.
  // That only lasts until the board settles, unless the question is a repeat.
  claim if succeeds and board.asked_about() is some(asked) {
    result.prompt.kind is :confirm | :choose
      or (result.prompt.kind == :ready
        and (asked ^ position).is_power_of_two()
        and has_landing(position, asked)
        and (board.is_repeat() or not board.has_settled()))
  }

  // No question is asked until the board has settled.
  claim if succeeds and before.asked_about() is none and not board.has_settled() {
    board.asked_about() is none
  }

  // Pieces that are in a hand or on the floor don't change the game.
  claim if succeeds
      and changes_game(result.event)
      and not is_by_reply(before, result.event, board) {
    has_landing(position, scan) or is_answer(before, scan)
  }

  board.step_with_replies(scan, elapsed, table, replies)
}

pub fn a_plain_move_is_accepted(
  edit board: Board,
  scan: Squares,
  elapsed: Span,
  table: [Move],
  replies: [Move],
) -> Report {
  spec before = old board
  spec is_move = not before.dozes_through(scan)
    and is_plain(before, scan, table, replies)
    and not is_tapping_reply(before, scan)
  spec may_be_reply = is_like_reply(before, scan, table, replies)

  claim if succeeds and board.has_settled() and is_move and not may_be_reply {
    result.event is some(:accepted(_))
  }

  // If it could be a reply, it's asked about instead, and the pending move stays pending.
  claim if succeeds and board.has_settled() and is_move and may_be_reply {
    result.event is none and board.asked_about() == scan and board.pending() == before.pending()
  }

  report = board.step_with_replies(scan, elapsed, table, replies)
  spec decides = is_move and board.has_settled()
  prove if decides {
    scan != before.position() and table.any(move => before.would_fit(move, scan))
  }

  prove if decides and may_be_reply { report.event is none }
  report
}

// A board that goes on dozing has already responded, at the scan with which it began to.
pub fn always_responds(
  edit board: Board,
  scan: Squares,
  elapsed: Span,
  table: [Move],
  replies: [Move],
) -> Report {
  spec before = old board
  spec is_watched = not before.dozes_through(scan)
  spec position = before.position()
  spec is_new_board =
    scan != position and not may_be_tapping(before, scan) and not is_tapping_reply(before, scan)

  // A board that fits a move is accepted or asked about.
  claim if succeeds
      and is_watched
      and board.has_settled()
      and is_new_board
      and table.any(move => before.would_fit(move, scan)) {
    result.event is some(:accepted(_)) or result.prompt.kind is :confirm | :choose
  }

  // So is one that looks like half of a tap, if it fits a capture that lands on an occupied square
  // and the question isn't a repeat.
  claim if succeeds
      and is_watched
      and board.has_settled()
      and scan != position
      and not is_tapping_reply(before, scan)
      and not before.is_repeat()
      and table.any(move => before.would_fit(move, scan) and (move.to & move.captured) != 0) {
    result.event is some(:accepted(_)) or board.asked_about() == scan
  }

  // Or if it fits any move that lands on a square that has only been seen empty since the question.
  claim if succeeds
      and is_watched
      and board.has_settled()
      and scan != position
      and not is_tapping_reply(before, scan)
      and table.any(
        move => before.would_fit(move, scan)
          and (move.to & before.lifted() & ~before.question_lifted()) != 0
      ) {
    result.event is some(:accepted(_)) or board.asked_about() == scan
  }

  // A board that no move or reply explains is a take-back, or gets a repair prompt.
  claim if succeeds
      and is_watched
      and board.has_settled()
      and is_new_board
      and table.all(move => not move.explains(position, scan))
      and not is_like_reply(before, scan, table, replies) {
    if is_earlier_board(before, scan) and has_landing(position, scan) {
      result.event == :taken_back
    } else {
      result.prompt.kind == :repair
    }
  }

  prove if table.any(
    move => before.would_fit(move, scan)
      and (move.to & before.lifted() & ~before.question_lifted()) != 0
  ) {
    evidence(before, scan).lands_among(table, before.newly_seen_empty(scan))
  }

  board.step_with_replies(scan, elapsed, table, replies)
}

// When a question ends in the middle of a tap, and when it's repeated.
pub fn ends_few_questions(
  edit board: Board,
  scan: Squares,
  elapsed: Span,
  table: [Move],
  replies: [Move],
) -> Report {
  spec before = old board
  spec is_watched = not before.dozes_through(scan)
  spec seen = evidence(before, scan)
  spec missing = scan ^ (before.asked_about() else scan)
  spec is_tapping = missing.is_power_of_two() and (missing & before.taps()) != 0
  spec would_end = is_tapping
    and ((seen.has_own_meaning(table) and not before.is_repeat())
      or seen.lands_among(table, before.newly_seen_empty(scan)))

  // Short of a wobble, no other wait or bounce spoils a tap.
  claim if succeeds and is_watched and is_tapping and result.prompt.kind != :wobbling {
    (board.asked_about() != before.asked_about()) == (would_end and board.has_settled())
  }

  // An ended question is only remembered until something happens other than its piece going back.
  claim if succeeds and is_watched and board.ended_about() is some(ended) {
    if would_end and board.has_settled() {
      before.asked_about() == ended and board.missing() == missing
    } else if before.reply_asked_about() == ended
        and is_tapping_reply(before, scan)
        and board.has_settled() {
      board.missing() == scan ^ ended
    } else {
      before.ended_about() == ended
        and board.missing() == (if board.has_noticed() { scan ^ ended } else { before.missing() })
        and (board.missing() == 0 or board.missing() == before.missing())
    }
  }

  // Only that question is a repeat, or one whose piece has been lifted while it was lit, and put
  // back. A tapped reply takes its question into its own turn.
  claim if succeeds and board.is_repeat() and not is_reply_answer(before, scan) {
    (before.is_repeat() and board.asked_about() == before.asked_about())
      or (board.asked_about() == scan and before.ended_about() == scan)
      or (board.asked_about() == scan
        and before.asked_about() == scan
        and before.any_tap() != 0
        and before.tapped_while() != :dozing)
  }

  board.step_with_replies(scan, elapsed, table, replies)
}

// A player who means to make one move may pause at any stage of it, for any time. The move may have
// any number of pieces. Putting a reply all the way back isn't a pause.
pub fn pausing_is_free(
  edit board: Board,
  scan: Squares,
  elapsed: Span,
  table: [Move],
  replies: [Move],
  meant: Int,
) -> Report {
  spec before = old board
  spec is_pause = 0 <= meant < table.size
    and table[meant].is_stage(before.position(), scan)
    and not before.shows_answered_move(scan)

  // Unless they tap a piece, the only thing that can happen to the game is that move.
  claim if succeeds and is_pause and changes_game(result.event) {
    result.event == :accepted(meant)
      or (result.event is some(:accepted(_))
        and (is_answer(before, scan) or is_reply_answer(before, scan)))
  }

  // Nor are they told that they've made a mistake.
  claim if succeeds and is_pause and not before.is_disturbed() {
    not board.is_disturbed() and result.prompt.kind != :repair
  }

  report = board.step_with_replies(scan, elapsed, table, replies)
  prove if is_pause { table[meant].explains(before.position(), scan) }
  report
}

// If a settled board didn't change the game, then neither does the next scan of it, however late.
// That scan is settled too, so the same goes for every later one.
pub fn waiting_is_free(
  edit board: Board,
  scan: Squares,
  elapsed: Span,
  wait: Span,
  table: [Move],
  replies: [Move],
) -> ProofOnly<Bool> {
  claim if succeeds { result }

  first = board.step_with_replies(scan, elapsed, table, replies)
  spec is_waiting = board.has_settled() and not changes_game(first.event)
  second = wait_once(edit board, scan, wait, table, replies)
  spec is_settled = board.has_settled()
  spec is_unchanged = not changes_game(second.event)
  proof_only(not is_waiting or (is_settled and is_unchanged))
}

fn wait_once(
  edit board: Board,
  scan: Squares,
  wait: Span,
  table: [Move],
  replies: [Move],
) -> Report {
  claim if succeeds and (old board).scan() == scan and (old board).is_at_rest(table, replies) {
    board.has_settled() and not changes_game(result.event)
  }

  board.step_with_replies(scan, wait, table, replies)
}

spec fn repair_goal(board: Board, table: [Move], replies: [Move]) -> Squares {
  if follows_replies(board, table, replies) { board.last_asked() } else { board.position() }
}

pub fn putting_back_restores(
  edit board: Board,
  scan: Squares,
  elapsed: Span,
  table: [Move],
  replies: [Move],
) -> Report {
  spec before = old board
  spec is_watched = not before.dozes_through(scan)
  spec position = before.position()

  claim if succeeds and board.has_settled() and scan == position and before.answered() != scan {
    not changes_game(result.event) and result.prompt.kind == :ready and not board.is_disturbed()
  }

  // No question outlasts that, unless it's a repeat, which a slow player has to be able to answer.
  claim if succeeds and board.has_settled() and scan == position and not before.is_repeat() {
    board.asked_about() is none
  }

  // None stays open once the position has been noticed, unless its only answer is a new piece on an
  // empty square. So a move that also turns pieces over has to be made afresh.
  claim if succeeds
      and board.has_noticed()
      and scan == position
      and board.asked_about() is some(asked) {
    board.taps() == asked & ~position
  }

  // A repair prompt names exactly the squares that are wrong. A scan that makes a move pending
  // again has yet to be given its replies.
  claim if succeeds and result.prompt.kind == :repair { board.is_disturbed() }
  claim if succeeds
      and is_watched
      and board.has_noticed()
      and result.prompt.kind == :repair
      and not is_pending_again(before, board) {
    home = repair_goal(board, table, replies)
    every i in 0..64 {
      has(result.prompt.lift, i) == (has(scan, i) and not has(home, i))
        and has(result.prompt.place, i) == (has(home, i) and not has(scan, i))
    }
  }

  // The board stays wary until it's back in order, or the game has changed.
  claim if succeeds and before.is_disturbed() and not board.is_disturbed() {
    scan == position or changes_game(result.event)
  }

  // The way back from an accepted move is remembered until the game next changes.
  claim if succeeds {
    match result.event {
      some(:accepted(_)) => board.previous()
        == if before.allows_take_back() { some(position) } else { none }
      some(:taken_back) if scan == position => before.answered() == scan
      some(:taken_back) => is_earlier_board(before, scan)
        and before.previous() == board.position()
        and board.previous() is none
      else => board.previous() == before.previous()
    }
  }

  report = board.step_with_replies(scan, elapsed, table, replies)

  // With the prompt known as whole bitboards, the proof for each square is quick.
  prove if is_watched
      and board.has_noticed()
      and report.prompt.kind == :repair
      and not is_pending_again(before, board) {
    home = repair_goal(board, table, replies)
    report.prompt.lift == scan & ~home and report.prompt.place == home & ~scan
  }

  report
}

// `would_fit` goes by `lifted`, `question_lifted` and `undone`, so this says just what those hold.
pub fn keeps_the_evidence(
  edit board: Board,
  scan: Squares,
  elapsed: Span,
  table: [Move],
  replies: [Move],
) -> Report {
  spec before = old board
  spec is_watched = not before.dozes_through(scan)
  spec position = before.position()

  // One scan is enough to show a square empty. That's remembered until the game changes, or the
  // board is noticed to show the position. laws/replies.stet has what a reply hands on. A question
  // that's given back has its old evidence, which is only tested.
  claim if succeeds
      and not is_by_reply(before, result.event, board)
      and not gives_back(before, result.event, board) {
    board.lifted()
      == if changes_game(result.event) or (scan == position and board.has_noticed()) {
        0
      } else {
        before.seen_empty(scan)
      }
  }

  // A question keeps the evidence that it was asked on, and makes none up.
  claim if succeeds
      and is_watched
      and board.asked_about() is some(asked)
      and board.undone() != asked
      and not is_by_reply(before, result.event, board) {
    kept = if before.asked_about() == asked { before.question_lifted() } else { 0 }
    board.question_lifted()
      == if scan == asked and board.has_settled() { kept | board.lifted() } else { kept }
  }

  // A move that's taken back is remembered until the next is accepted.
  claim if succeeds {
    match result.event {
      some(:accepted(_)) => board.undone() is none
      some(:taken_back) => board.undone() == position or before.shows_answered_move(scan)
      else => board.undone() == before.undone()
    }
  }

  board.step_with_replies(scan, elapsed, table, replies)
}

// A prompt only helps if the lights show it.
pub fn lights_show_the_prompt(
  edit board: Board,
  scan: Squares,
  elapsed: Span,
  table: [Move],
  replies: [Move],
) -> Report {
  spec before = old board
  spec is_held = elapsed < before.hold_left()

  // Squares to fill are steady. Pieces to lift are lit for 600 ms of each second, or all of the
  // time while a player is thinking.
  claim if succeeds and not is_held and not result.is_dozing {
    is_lit = result.prompt.kind == :ready or board.blink_time() < 600ms
    result.lights
      == if is_lit { result.prompt.lift | result.prompt.place } else { result.prompt.place }
  }

  // But each change is held for 250 ms, and no longer. If dozing cuts that short, the rest of it is
  // added to the dark's.
  claim if succeeds and is_held and not result.is_dozing { result.lights == before.lights() }
  claim if succeeds {
    board.lights() == result.lights
      and board.hold_left()
        == max(before.hold_left() - elapsed, 0s)
          + if result.lights != before.lights() { 250ms } else { 0s }
  }

  // Nothing but time moves the blinking on, so no change of prompt can make it flash faster.
  claim if succeeds {
    board.blink_time() == ((old board).blink_time() + elapsed % 1s) % 1s
  }

  board.step_with_replies(scan, elapsed, table, replies)
}
