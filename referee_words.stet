// The vocabulary of the claims about one look at the board. It's never compiled. A function that
// takes `before` is about a call that has turned that Referee into this one.
part of referee

// Whether the scan's empty squares are among those that have been seen empty.
pub spec fn Referee.has_glimpsed(self, scan: Squares) -> Bool {
  (@position & ~scan & ~@lifted) == 0
    and (if @pending is some(move) { (move.board & ~scan & ~move.lifted) == 0 })
    and if @answered is some(move) { (move.position & ~scan & ~move.lifted) == 0 }
}

// What `look` would go by, once the scan has been glimpsed.
pub spec fn Referee.evidence_after(self, scan: Squares) -> Evidence {
  var lifted = @lifted | (@position & ~scan)
  if @question is some(asked) and asked.board == scan { lifted |= asked.lifted }
  if @undone == scan { lifted = @position }
  Evidence { position: @position, board: scan, lifted, tapped: @question?.tapped else 0 }
}

spec fn Referee.evidence(self, board: Squares) -> Evidence {
  Evidence { position: @position, board, lifted: @lifted_for(board) }
}

// Whether the scan is half of a tap, and would end the question if the board settled on it.
spec fn Referee.would_end(self, table: [Move], scan: Squares) -> Bool {
  asked = @question else return false
  seen = Evidence { ..@evidence_after(scan), tapped: 0 }
  missing = scan ^ asked.board
  glimpsed = (@lifted | (@position & ~scan)) & ~asked.lifted
  missing.is_power_of_two()
    and (missing & asked.taps) != 0
    and ((seen.has_own_meaning(table) and not asked.is_repeat) or seen.lands_among(table, glimpsed))
}

spec fn Referee.is_half_a_tap(self, board: Squares) -> Bool {
  @question_after(board) is some(kept) and kept.board != board
}

// Whether the board has settled on something other than the position or half of a tap.
spec fn Referee.decides(self, board: Squares, is_settled: Bool) -> Bool {
  is_settled and board != @position and not @is_half_a_tap(board)
}

// The square that has been lifted to answer the question. A waking tap doesn't count.
pub spec fn Question.answering_tap(self) -> Squares {
  if @tapped_while == :awake { @tapped } else { 0 }
}

spec fn Referee.is_end_of_tap(self, board: Squares) -> Bool {
  @question is some(asked) and asked.board == board and asked.answering_tap() != 0
}

// Whether there's no trace of a waking tap.
pub spec fn Referee.is_wide_awake(self) -> Bool {
  @touched_while == :awake
    and (@question?.tapped_while else :awake) == :awake
    and (@pending?.question?.tapped_while else :awake) == :awake
    and @ended?.is_waking_tap != true
}

spec fn Referee.is_explained(self, table: [Move], board: Squares) -> Bool {
  table.any(move => move.explains(@position, board))
}

// The position has the ready prompt, and any other settled board shows its question.
spec fn Referee.prompts_for(self, before: Referee, board: Squares, is_settled: Bool) -> Bool {
  if board == before.position {
    @prompt.kind == :ready and if @question is some(asked) { asked.taps == asked.board & ~board }
  } else {
    if is_settled and @question is not none { @prompt.kind != :ready }
  }
}

spec fn Referee.may_ask(self, found: Survey, seen: Evidence) -> Bool {
  seen.board != @position
    and @pending?.question is none
    and (found.landings & ~seen.board) == 0
    and (found.landings & @position & ~seen.lifted) == 0
}

// A question about this board blinks the pieces that a tap could pick a move by. It's a repeat if
// it already was, or if its board has just been put back.
spec fn Referee.has_asked(self, before: Referee, table: [Move], board: Squares) -> Bool {
  seen = before.evidence(board)
  @question is some(asked)
    and asked.lifted == seen.lifted
    and asked.tapped == 0
    and asked.tapped_while == :awake
    and asked.is_repeat
      == (before.question_after(board)?.is_repeat == true or @ended?.board == board)
    and @prompt.kind is :confirm | :choose
    and @prompt.lift == asked.taps
    and (@prompt.kind == :confirm) == (table.count(move => seen.fits(move)) == 1)
    and table.any(move => seen.fits(move))
    and seen.has_taps(table, asked.taps)
}

// Each question makes its move pending afresh, if it can be.
spec fn Referee.has_judged(self, before: Referee, table: [Move], board: Squares) -> Bool {
  seen = before.evidence(board)
  if @pending is some(pending) {
    pending == Pending { move: pending.move, board }
      and @prompt.kind == :confirm
      and table.has(pending.move)
      and seen.fits(pending.move)
      and not could_capture_on(table, pending.move, before.lifted & ~pending.move.to)
  } else {
    if @prompt.kind == :confirm and @allows_take_back {
      table.any(move => seen.fits(move) and could_capture_on(table, move, before.lifted & ~move.to))
    }
  }
}

// Whether a question about a board that may be a reply would leave the pending move as it is.
spec fn Referee.would_ask_aside(self, table: [Move], replies: [Move], board: Squares) -> Bool {
  opaque
  seen = @evidence(board)
  (@has_plain_move(table, board) and not @was_asked(replies, board))
    or (@has_asked_aside(board) and table.count(move => seen.fits(move)) == 1)
}

// Whether the board that was last asked about is right. One that `may_lapse` no longer fits a
// reply.
spec fn Referee.keeps_last_asked(
  self,
  before: Referee,
  board: Squares,
  is_settled: Bool,
  may_lapse: Bool,
) -> Bool {
  opaque
  if board == before.position
      or (is_settled and (@question?.board == board or @pending?.question?.board == board)) {
    @asked.board == board
  } else {
    @asked.board == before.asked.board or (may_lapse and before.asked.board == board)
  }
}

// Nothing is decided during a tap, or until the board has settled on something new. Otherwise a
// question that's left is about this board.
spec fn Referee.follows_question(
  self,
  before: Referee,
  event: Event?,
  board: Squares,
  is_settled: Bool,
) -> Bool {
  if before.is_half_a_tap(board) or not is_settled or board == before.position {
    not changes_game(event) and @question == before.question_after(board)
  } else {
    if @question is some(asked) { asked.board == board }
  }
}

// A settled board that fits a move is accepted or asked about. One that no move explains is taken
// back if it can be, unless it's like a reply.
spec fn Referee.has_responded(
  self,
  before: Referee,
  event: Event?,
  table: [Move],
  board: Squares,
  is_like_reply: Bool,
) -> Bool {
  seen = before.evidence(board)
  if table.any(move => seen.fits(move)) {
    (event is some(:accepted(_)) and @position == board)
      or (event is none and @question?.board == board)
  } else {
    if not before.is_explained(table, board) and before.is_way_back(board) and not is_like_reply {
      event == :taken_back
    }
  }
}

// Whether a move is the only one that explains the board, and there's no other doubt about it.
spec fn Referee.is_only_move(self, table: [Move], board: Squares, index: Int) -> Bool {
  0 <= index < table.size
    and @is_in_order(board)
    and not @may_have_pushed(table, table[index])
    and every other in 0..table.size {
      other == index or not table[other].explains(@position, board)
    }
}

spec fn Referee.has_plain_move(self, table: [Move], board: Squares) -> Bool {
  seen = @evidence(board)
  @question_after(board) is none
    and @is_in_order(board)
    and table.count(move => move.explains(@position, board)) == 1
    and table.any(move => seen.fits(move) and not @may_have_pushed(table, move))
}

spec fn Referee.is_in_order(self, board: Squares) -> Bool {
  not @is_disturbed and @has_landing(board) and not @is_going_back(board)
}

// Whether the board ends a tap that picks just one move.
spec fn Referee.has_tapped_move(self, table: [Move], board: Squares) -> Bool {
  @is_end_of_tap(board) and @evidence(board).landing_on(table, @question?.tapped else 0) == 1
}

// Whether the board ends a tap that picks this move, and no other.
spec fn Referee.is_picked(self, table: [Move], board: Squares, index: Int) -> Bool {
  seen = Evidence { ..@evidence(board), tapped: @question?.tapped else 0 }
  @is_end_of_tap(board)
    and every each in 0..table.size { (each == index) == seen.picks(table[each]) }
}

// Whether the game has changed to what the board shows, or to the turn that asked about it.
spec fn Referee.begins_turn(self, before: Referee, event: Event?, board: Squares) -> Bool {
  board != before.position
    and not @is_disturbed
    and @prompt.kind == :ready
    and @question is none
    and @ended is none
    and @asked.board == board
    and (if @position == board {
      @lifted == 0 and @pending is none
    } else {
      event == :taken_back
        and before.interrupted is some(turn)
        and @has_given_question_back(turn, board)
    })
    and if event == :taken_back {
      before.is_way_back(board)
        and before.previous == @position
        and @previous is none
        and @undone == before.position
        and @interrupted == before.interrupted
        and @keeps_answered(before, @position)
    } else {
      @previous == (if @allows_take_back { some(before.position) } else { none })
        and @undone is none
        and @remembers_question(before, board)
        and @keeps_answered(before, before.position)
    }
}

// Whether a move that has just been accepted remembers the last question, if it should.
spec fn Referee.remembers_question(self, before: Referee, board: Squares) -> Bool {
  opaque
  if before.is_end_of_tap(board) or not @allows_take_back or before.asked.board == before.position {
    return @interrupted is none
  }

  @interrupted is some(turn)
    and turn.asked == before.asked
    and turn.pending == (before.pending?.move else Move {})
}

// Whether an interrupted turn has just been picked up again, on the board that it asked about.
spec fn Referee.has_given_question_back(self, turn: Interrupted, board: Squares) -> Bool {
  opaque
  turn.asked.board == board
    and @lifted == turn.asked.lifted | (@position & ~board)
    and (@pending?.move else Move {}) == turn.pending
    and @pending?.question is none
}

// Takes the position that the turn began from.
spec fn Interrupted.is_sound(self, position: Squares) -> Bool {
  opaque
  start = @pending.after(position)
  @asked.board != position
    and (@asked.lifted & ~position) == 0
    and if @pending != Move {} { start != position and (@asked.reply_lifted & ~start) == 0 }
}

// Whether it's the same turn, which the position puts back in order.
spec fn Referee.keeps_turn(self, before: Referee, event: Event?, board: Squares) -> Bool {
  @position == before.position
    and @previous == before.previous
    and @undone == before.undone
    and @interrupted == before.interrupted
    and if board == before.position {
      @lifted == 0 and not @is_disturbed and @pending is none
    } else {
      event is none
        and @lifted == before.lifted
        and @is_disturbed == (before.is_disturbed or @is_repairing())
    }
}

// Whether there's nothing more to make of the settled board, however long it stays.
pub spec fn Referee.is_at_rest(self, table: [Move], replies: [Move], board: Squares) -> Bool {
  if @is_half_a_tap(board) { return not @is_more_than_a_tap(table, board) }
  if board == @position {
    return not @is_left_in_position(board) or @answered_on(board) is none
  }

  if @question is some(asked) {
    asked.board == board
      and asked.tapped == 0
      and (@is_explained(table, board) or not @is_way_back(board))
  } else if @follows(table, replies) {
    @rests_on(table, replies, board)
  } else {
    not @is_for_mover(table, replies, board)
  }
}

// Whether the settled board can neither accept one of the mover's moves nor take one back.
spec fn Referee.is_mover_at_rest(self, table: [Move], board: Squares) -> Bool {
  seen = @evidence(board)
  not @is_end_of_tap(board)
    and (@question?.board == board or not table.any(move => seen.fits(move)))
    and (@is_explained(table, board) or not @is_way_back(board))
}

// What holds after any look at a settled board that didn't change the game, whatever the tables.
pub spec fn Referee.has_looked_at(self, board: Squares) -> Bool {
  (if @prompt.kind == :ready and @question is some(asked) { asked.is_repeat })
    and if board == @position {
      @lifted == 0
        and not @is_disturbed
        and @pending is none
        and @prompt.kind == :ready
        and if @question is some(asked) { asked.taps == asked.board & ~board }
    }
}

// The rest are about replies.

spec fn Referee.may_have(self, pending: Pending) -> Bool {
  @allows_take_back
    and pending.board == pending.move.after(@position)
    and pending.board != @position
    and (pending.lifted & ~pending.board) == 0
    and (@asked.reply_lifted & ~pending.board) == 0
    and (if @question is some(asked) {
      @asked.board == asked.board
        and (pending.move.fits(@position, asked.board, asked.lifted)
          or pending.board != asked.board)
        and pending.question is none
    })
    and if pending.question is some(asked) {
      @prompt.kind is :confirm | :choose
        and @asked.board == asked.board
        and asked.board != pending.board
        and (asked.taps == 0 or (pending.board & ~asked.board) != 0)
        and (asked.lifted & ~pending.board) == 0
        and (asked.taps & ~asked.board) == 0
        and (asked.taps & pending.board & ~asked.lifted) == 0
    }
}

// Whether a move is pending, and has replies that aren't ignored.
spec fn Referee.has_replies(self, replies: [Move]) -> Bool {
  @pending is some(pending) and replies.any(reply => reply.can_answer(pending.board))
}

spec fn Referee.follows(self, table: [Move], replies: [Move]) -> Bool {
  @has_replies(replies) and @pending is some(pending) and table.has(pending.move)
}

spec fn Referee.is_like_reply(self, table: [Move], replies: [Move], board: Squares) -> Bool {
  @follows(table, replies) and @pending?.has_stage(replies, board) == true
}

// Whether the board has had a question that's no longer open, and still needs its answer.
spec fn Referee.was_asked(self, replies: [Move], board: Squares) -> Bool {
  (@has_replies(replies) and @pending?.board == board)
    or @is_retracing(board)
    or @is_slow_waking_tap(board)
}

spec fn Referee.may_leave_pending(self, pending: Pending, seen: Evidence) -> Bool {
  @allows_take_back
    and pending.board == pending.move.after(@position)
    and pending.board != @position
    and (pending.lifted & ~pending.board) == 0
    and pending.question is none
    and (pending.move.fits(@position, seen.board, seen.lifted) or pending.board != seen.board)
}

// Whether the board is either half of a tap on a reply that's being asked about.
spec fn Pending.is_tapped(self, board: Squares) -> Bool {
  @question is some(asked) and asked.after(board, :awake) is some(kept) and kept.tapped != 0
}

spec fn Referee.taps_reply(self, table: [Move], replies: [Move], board: Squares) -> Bool {
  @follows(table, replies) and @pending?.is_tapped(board) == true
}

// Whether the board has settled as the answered move left it.
spec fn Referee.puts_reply_back(self, board: Squares, is_settled: Bool) -> Bool {
  is_settled and @is_left_in_position(board) and @answered_on(board) is not none
}

// An answered move that has been taken back is forgotten once the position shows.
spec fn Referee.answered_after(self, board: Squares) -> Answered? {
  if board == @position and @answered_but_taken_back() is not none { none } else { @answered }
}

// Whether just the pending and answered moves have been brought up to date with the board.
spec fn Referee.has_noticed(self, before: Referee, board: Squares) -> Bool {
  identical(self, Referee { ..before, pending: @pending, answered: @answered })
    and @answered == before.answered_after(board)
    and @keeps_pending(before, board)
    and if before.pending is some(was) and @pending is some(kept) {
      kept.question
        == if was.question is some(asked) { asked.after(board, @touched_while) } else { none }
    }
}

// Whether a move is pending, and there's nothing more to make of the settled board.
spec fn Referee.rests_on(self, table: [Move], replies: [Move], board: Squares) -> Bool {
  pending = @pending else return false
  if pending.is_tapped(board) and pending.question is some(asked) {
    asked.board != board
      and (not pending.is_more_than_a_tap(asked, replies, board)
        or @is_for_mover(table, replies, board))
  } else {
    not @is_for_mover(table, replies, board)
      and (@asked.board == board or not pending.is_answered_by(replies, board))
  }
}

spec fn Pending.is_answered_by(self, replies: [Move], board: Squares) -> Bool {
  replies.any(reply => Evidence { position: @board, board, lifted: @lifted }.fits_reply(reply))
}

spec fn Answered.is_sound(self) -> Bool {
  @board != @position and (@lifted & ~@position) == 0 and (@refilled & ~@board) == 0
}

// Whether the pending move has just been accepted by a reply on this board.
spec fn Referee.has_answered(self, before: Referee, pending: Pending, board: Squares) -> Bool {
  @position == pending.board
    and board != pending.board
    and @lifted == pending.lifted
    and @is_disturbed == before.is_repairing()
    and @previous == before.position
    and @undone is none
    and @pending is none
    and @interrupted is none
    and @asked.board == before.asked.board
    and (@question is none
      or (@question == pending.question?.put_back()
        and pending.is_end_of_tap(board)
        and @prompt.kind != :ready))
    and @prompt.kind != :repair
    and @answered_on(pending.board)?.position == before.position
}

// Whether the answered move has just been taken back, and its turn restored.
spec fn Referee.has_taken_back_answered_move(self, answered: Answered) -> Bool {
  @position == answered.position
    and @position != answered.board
    and @lifted == answered.lifted
    and @previous == answered.previous
    and @undone == answered.undone
    and @question is none
    and @ended is none
    and @pending is none
    and @interrupted is none
    and @answered_but_taken_back()?.board == answered.board
}

// Whether the answered move has just become pending again, on the board that its reply had left.
spec fn Referee.has_made_pending_again(
  self,
  before: Referee,
  table: [Move],
  board: Squares,
) -> Bool {
  not before.has_unfinished_question()
    and not before.looks_like_take_back(table, board)
    and @pending is some(pending)
    and before.bumped_from(board)?.board == pending.board
    and before.pending?.move != pending.move
    and table.has(pending.move)
    and pending.lifted == pending.board & ~board
    and @asked.board == board
    and pending.question is none
}

// Whether nothing of the mover's has changed, but that any question is dropped and a repair noted.
spec fn Referee.has_waited(self, before: Referee, pending: Pending) -> Bool {
  @position == before.position
    and @lifted == before.lifted
    and @question is none
    and @is_disturbed == (before.is_disturbed or @is_repairing())
    and @previous == before.previous
    and @undone == before.undone
    and @answered == before.answered
    and @interrupted == before.interrupted
    and @pending is some(kept)
    and kept.move == pending.move
    and kept.board == pending.board
    and kept.lifted == pending.lifted
}

// Whether an answered move is still remembered if it left this board, and not otherwise.
spec fn Referee.keeps_answered(self, before: Referee, board: Squares) -> Bool {
  kept = before.answered_on(board) else return @answered is none
  @answered_on(board)?.position == kept.position
}

spec fn Pending.has_stage(self, replies: [Move], board: Squares) -> Bool {
  replies.any(reply => reply.can_answer(@board) and reply.explains(@board, board))
}

// Returns the squares that count as lifted for the replies, once the board has been noticed.
spec fn Referee.reply_lifted_at(self, pending: Pending, board: Squares) -> Squares {
  if board == pending.board { return 0 }
  if @is_repairing() and @asked.board == board {
    pending.lifted | @asked.reply_lifted
  } else {
    pending.lifted
  }
}

spec fn Pending.is_end_of_tap(self, board: Squares) -> Bool {
  @question is some(asked) and asked.board == board and asked.answering_tap() != 0
}

// Whether the same move is pending, if any was, now that the board has been noticed.
spec fn Referee.keeps_pending(self, before: Referee, board: Squares) -> Bool {
  was = before.pending else return @pending is none
  @pending is some(kept)
    and kept.move == was.move
    and kept.board == was.board
    and kept.lifted == before.reply_lifted_at(was, board)
}

// Whether a board that fits a reply could also be the mover's pause, or the undoing of a bump.
spec fn Referee.doubts_reply(self, table: [Move], pending: Pending, board: Squares) -> Bool {
  @is_explained(table, board)
    or @is_going_back(board)
    or is_between(board, pending.board, @position)
}

// A reply accepts the pending move, or else it's asked about because of some doubt, now or earlier.
spec fn Referee.has_responded_to_reply(
  self,
  before: Referee,
  is_accepted: Bool,
  table: [Move],
  pending: Pending,
  board: Squares,
) -> Bool {
  if is_accepted { return @position == pending.board }
  @pending?.question?.board == board
    and (before.doubts_reply(table, pending, board)
      or before.asked.board == board
      or before.answered_but_taken_back() is not none
      or before.is_slow_waking_tap(board))
}
