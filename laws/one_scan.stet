// What one scan does to a Board, in the form that the proofs about many scans need.
part of proved

// Each case of `is_step` has its own claim, since they're quicker to prove apart.
fn scan_once(edit board: Board, scan: Squares, elapsed: Span, table: [Move]) -> Event? {
  spec is_watched = not (old board).dozes_through(scan)

  claim if succeeds {
    board.scan() == scan and board.allows_take_back() == (old board).allows_take_back()
  }

  claim if succeeds { table.all(move => move.is_playable((old board).position())) }
  claim if succeeds and result is some(:accepted(index)) {
    is_accepting(old board, board, table, index)
  }

  claim if succeeds and (old board).answered() is none { board.answered() is none }
  claim if succeeds and result == :taken_back and (old board).answered() is none {
    is_taking_back(old board, board)
  }

  claim if succeeds and not changes_game(result) { is_waiting(old board, board) }
  claim if succeeds and not is_watched { result is none and has_dozed_on(old board, board) }
  claim if succeeds and is_watched and not changes_game(result) {
    keeps_or_asks_question(old board, board)
  }

  claim if succeeds and is_watched and not changes_game(result) and board.has_settled() {
    leaves_nothing_to_do(old board, board, table)
  }

  event = board.step(scan, elapsed, table).event

  // These keep the proofs about a new turn and about the question quick.
  prove if changes_game(event) and board.position() == scan { is_fresh_turn(old board, board) }

  prove if board.asked_about() is some(asked) and not (asked == scan and board.has_settled()) {
    (old board).asked_about() == asked
      and board.taps() == (old board).taps()
      and board.question_lifted() == (old board).question_lifted()
  }

  event
}

spec fn is_step(before: Board, board: Board, event: Event?, table: [Move]) -> Bool {
  if before.answered() is not none { return true }
  board.allows_take_back() == before.allows_take_back()
    and board.answered() is none
    and table.all(move => move.is_playable(before.position()))
    and match event {
      _ if before.dozes_through(board.scan()) => event is none and has_dozed_on(before, board)
      some(:accepted(index)) => is_accepting(before, board, table, index)
      some(:taken_back) => is_taking_back(before, board)
      some(:restored) | none => is_waiting(before, board)
        and keeps_or_asks_question(before, board)
        and if board.has_settled() { leaves_nothing_to_do(before, board, table) }
    }
}

spec fn is_fresh_turn(before: Board, board: Board) -> Bool {
  board.position() == board.scan()
    and board.scan() != before.position()
    and board.lifted() == 0
    and board.asked_about() is none
    and not board.is_disturbed()
}

spec fn is_accepting(before: Board, board: Board, table: [Move], index: Int) -> Bool {
  is_fresh_turn(before, board)
    and 0 <= index < table.size
    and table[index].after(before.position()) == board.scan()
    and board.undone() is none
    and (if before.allows_take_back() { board.previous() == before.position() })
    and (is_answer(before, board.scan())
      or (not may_be_going_back(before, board.scan()) and every other in 0..table.size {
        other == index or not table[other].explains(before.position(), board.scan())
      }))
}

spec fn is_taking_back(before: Board, board: Board) -> Bool {
  (is_fresh_turn(before, board)
      or (gives_back(before, :taken_back, board)
        and board.asked_about() is none
        and board.scan() != board.position()))
    and before.previous() == board.position()
    and board.previous() is none
    and board.undone() == before.position()
}

spec fn is_waiting(before: Board, board: Board) -> Bool {
  board.position() == before.position()
    and board.previous() == before.previous()
    and board.undone() == before.undone()
    and board.interrupted() == before.interrupted()
    and (board.lifted() == 0 or board.lifted() == before.seen_empty(board.scan()))
}

spec fn keeps_or_asks_question(before: Board, board: Board) -> Bool {
  scan = board.scan()
  asked = board.asked_about() else return true
  if asked == scan and board.has_settled() and scan != board.position() {
    board.answering_tap() == 0
      and board.question_lifted() == before.lifted_for(scan)
      and (board.taps() & board.position() & ~board.question_lifted()) == 0
  } else {
    before.asked_about() == asked
      and board.taps() == before.taps()
      and board.question_lifted() == before.question_lifted()
      and (board.answering_tap() == before.answering_tap() or scan != asked)
      and if scan != asked and board.has_settled() { ((scan ^ asked) & board.taps()) != 0 }
  }
}

spec fn leaves_nothing_to_do(before: Board, board: Board, table: [Move]) -> Bool {
  scan = board.scan()
  position = before.position()
  if scan == position { return not board.is_disturbed() }
  is_tapping = board.asked_about() is some(asked) and asked != scan
  may_take_back = before.previous() == scan and has_landing(position, scan) and not is_tapping
  (board.asked_about() is not none or not table.any(move => before.would_fit(move, scan)))
    and (not may_take_back or table.any(move => move.explains(position, scan)))
}

spec fn follows_sensor(before: Board, board: Board) -> Bool {
  is_same = board.scan() == before.scan()
  board.most_busy_seconds() <= before.most_busy_seconds() + (if is_same { 0 } else { 1 })
    and (if is_same and before.has_settled() { board.has_settled() })
    and (if is_same and before.has_noticed() { board.has_noticed() })
    and board.touched_while(board.scan()) == before.touched_while(board.scan())
    and if board.has_settled() {
      board.has_noticed() and board.most_busy_seconds() == 0 and board.alertness() != :waking
    }
}

spec fn is_rhythm_step(before: Board, board: Board, scan: Scan) -> Bool {
  if scan.squares == before.scan() { return board.rhythm() == before.rhythm() }
  change = Change {
    squares: scan.squares ^ before.scan(),
    scan: scan.squares,
    gap: before.still_for() + scan.elapsed,
    was_noticed: before.has_noticed(),
  }

  rhythm = if before.has_settled() { Rhythm.new() } else { before.rhythm() }
  board.rhythm() == rhythm.after(change, before.blinking())
}

spec fn has_added_evidence(before: Board, board: Board) -> Bool {
  is_home = board.scan() == before.position() and board.has_noticed()
  board.lifted() == if is_home { 0 } else { before.seen_empty(board.scan()) }
}
