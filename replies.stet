// Lets the opponent's reply answer a question about a move.
part of referee

// A move that has been asked about, and what has been seen of a reply to it.
pub data Pending {
  move: Move,
  // The board that the move leaves.
  board: Squares,
  // That board's squares that have been seen empty since it last showed.
  lifted: Squares = 0,
  // The open question about a reply.
  question: Question? = none,
}

// The latest move that a reply accepted. It's forgotten once a move after the reply is accepted.
pub data Answered {
  // The board that the move left, and where it landed. Two captures can leave the same board.
  board: Squares,
  to: Squares,
  // Its turn, as the Referee would have it if the move had never been accepted.
  position: Squares,
  lifted: Squares,
  previous: Squares?,
  undone: Squares?,
  is_disturbed: Bool,
  is_taken_back: Bool = false,
  // Whether an accepted reply was taken back without any of `refilled` being emptied, as a bump
  // could do.
  may_be_bumped: Bool = false,
  // The board that such a reply left, and the squares that it emptied and filled again.
  reply_board: Squares = 0,
  refilled: Squares = 0,
}

// A reply is only answer enough if it can be taken back. Nor can it say whether a piece was pushed.
fn Referee.pending_for(self, table: [Move], found: Survey) -> Pending? {
  if found.fitting != 1 or not @allows_take_back { return none }
  move = found.last_fit
  if could_capture_on(table, move, @lifted & ~move.to) { return none }
  Pending { move, board: move.after(@position) }
}

// Brings the pending and answered moves up to date with a board that has been noticed.
fn Referee.notice(edit self, board: Squares) {
  spec before = old self

  claim if before.has_glimpsed(board) { @has_glimpsed(board) }
  claim if before.is_wide_awake() { @is_wide_awake() }
  claim @has_noticed(before, board)

  if board == @position and @answered_but_taken_back() is not none { @answered = none }

  // Doing what the repair prompt showed has to be enough to bring its question back.
  recalled = if @is_repairing() and @asked.board == board { @asked.reply_lifted } else { 0 }
  if edit @pending is some(pending) { pending.notice(board, recalled, @touched_while) }
}

// For replies a repair ends at the board that was last asked about, though `is_disturbed` doesn't.
pub fn Referee.is_repairing(self) -> Bool { @prompt.kind == :repair }

// Returns the pending move, unless it has no replies to follow.
fn Referee.answerable(self, replies: [Move]) -> Pending? {
  pending = try @pending
  if replies.any(reply => reply.can_answer(pending.board)) { pending } else { none }
}

// Whether the board fits a reply to the pending move, or could be a stage of one.
fn Referee.may_be_reply(self, table: [Move], replies: [Move], board: Squares) -> Bool {
  pending = @pending else return false
  replies.any(reply => reply.can_answer(pending.board) and reply.explains(pending.board, board))
    and table.has(pending.move)
}

// Whether the last question was about another of the mover's moves that gives this board, and left
// the pending move as it was. Asking it again does the same.
fn Referee.has_asked_aside(self, board: Squares) -> Bool {
  @asked.is_to_mover_about(board) and @pending is some(pending) and pending.board != board
}

// Whether the board is half of a tap on a reply, or the end of one that picks a reply.
fn Referee.has_tap_on_reply(self, pending: Pending, replies: [Move], board: Squares) -> Bool {
  asked = pending.question else return false
  asked.board != board
    or (asked.tapped != 0 and survey_replies(replies, @reply_evidence(pending, board)).picked == 1)
}

// A stray piece can take back a capture and the move that it answered. Putting that right shouldn't
// mean acting out the capture again, so it's asked about on its old evidence.
fn Referee.reply_evidence(self, pending: Pending, board: Squares) -> Evidence {
  var lifted = pending.lifted
  if @bumped_from(board) is some(move) and move.board == pending.board { lifted |= move.refilled }

  Evidence { position: pending.board, board, lifted, tapped: pending.question?.tapped else 0 }
}

// Reads the board as the opponent's doing. Returns whether the pending move was accepted.
fn Referee.look_for_reply(
  edit self,
  table: [Move],
  replies: [Move],
  take pending: Pending,
  board: Squares,
  is_settled: Bool,
) -> Bool {
  spec before = old self
  spec was = old pending
  spec is_pause = before.is_explained(table, board)
  spec is_tapping = was.question is some(asked) and asked.board != board

  proved require @pending == pending and table.has(pending.move)
  proved require not @is_half_a_tap(board)
  proved require if pending.question is some(asked) { asked.after(board, @touched_while) == asked }

  proved require @has_tap_on_reply(pending, replies, board)
    or not (is_settled and @is_for_mover(table, replies, board))

  claim if before.has_glimpsed(board) { @has_glimpsed(board) }
  claim @allows_take_back
  claim if before.is_wide_awake() { @is_wide_awake() }
  claim if result { is_settled and @has_answered(before, was, board) }
  claim if result and not was.is_end_of_tap(board) {
    @question is none
      and was.is_answered_by(replies, board)
      and not before.doubts_reply(table, was, board)
      and board != before.asked.board
      and @ended?.is_waking_tap != true
  }

  claim if not result { @has_waited(before, was) }
  claim if not result and not (is_settled and @pending?.question?.board == board) {
    @asked.board == before.asked.board
      or (before.asked.board == board and not was.has_stage(replies, board))
  }

  claim if @pending?.question is some(asked) and asked.tapped != 0 { was.question == asked }
  claim if not is_settled and was.question is none { @pending?.question is none }
  claim if @is_repairing() {
    @pending is not none
      and @prompt == repair_prompt(board, @asked.board)
      and (before.is_repairing() or not is_pause)
  }

  claim if is_settled and not is_pause and not is_tapping {
    @is_repairing() or was.has_stage(replies, board)
  }

  claim if is_settled and not is_tapping and was.is_answered_by(replies, board) {
    @has_responded_to_reply(before, result, table, was, board)
  }

  claim if is_settled and not result and @prompt.kind is :confirm | :choose {
    @pending?.question is not none
  }

  claim if is_settled and not result { @rests_on(table, replies, board) }
  claim if before.rests_on(table, replies, board) { not result }
  claim @ended == before.ended_after(board)
    or (is_settled
      and was.question is some(asked)
      and asked.board != board
      and @ended == asked.ended_on(board))

  @question = none
  @ended = @ended_after(board)

  // The question stays up during a tap. Going by the mover's moves then could end the pending one,
  // and with it any hope of a repeat.
  if pending.question is some(asked) and asked.stays_up(board, is_settled) {
    ends = is_settled
      and pending.is_more_than_a_tap(asked, replies, board)
      and not @is_for_mover(table, replies, board)
    if not ends { return false }
    pending.question = none
    @ended = asked.ended_on(board)
  }

  seen = @reply_evidence(pending, board)
  found = survey_replies(replies, seen)
  own = survey(table, Evidence { position: @position, board, lifted: @lifted_for(board) })
  if is_settled and found.fitting > 0 { return @answer_or_ask(pending, own, found, seen) }

  pending.question = none
  @pending = pending
  is_explained = own.possible > 0 or found.possible > 0

  // If the tables have changed, the reply that was asked about may be what's out of order.
  if board == @asked.board and not is_explained {
    @asked = @asked.then_about_reply(pending.board, 0)
  }

  if (is_settled and not is_explained) or (@is_repairing() and board != @asked.board) {
    @is_disturbed = true
    @prompt = repair_prompt(board, @asked.board)
  } else if own.possible > 0 {
    @prompt = moving_prompt(own)
  } else if found.possible > 0 {
    @prompt = moving_prompt(found)
  }

  false
}

fn Referee.answer_or_ask(
  edit self,
  pending: Pending,
  own: Survey,
  found: Survey,
  seen: Evidence,
) -> Bool {
  proved require @question is none and @may_have(pending)
  proved require (pending.board & ~seen.board) != 0 and (seen.lifted & ~pending.board) == 0
  proved require (found.landings & ~seen.board) == 0
  proved require (found.landings & pending.board & ~seen.lifted) == 0

  // Once a reply has been asked about, only a tap will do, and not a waking one.
  is_meant = if @asked.board == seen.board or @is_slow_waking_tap(seen.board) {
    seen.tapped != 0 and found.picked == 1
  } else {
    @is_certain_reply(pending, own, found, seen.board)
  }

  if is_meant {
    @accept_pending_move(pending)
    return true
  }

  // A tap that showed the position would end the pending move, so it isn't offered.
  changed = seen.board ^ @position
  taps = found.sole_landings() & ~(if changed.is_power_of_two() { changed } else { 0 })
  is_repeat = pending.question?.is_repeat == true or @ended?.board == seen.board
  question = Question { board: seen.board, taps, lifted: seen.lifted, is_repeat }
  @pending = Pending { ..pending, question }
  @asked = @asked.then_about_reply(seen.board, seen.lifted)
  @prompt = question_prompt(found, seen, taps)
  false
}

// Whether a board that fits a reply can't be the mover's pause, or the undoing of a bump. The
// pending move may be such a bump itself.
fn Referee.is_certain_reply(
  self,
  pending: Pending,
  own: Survey,
  found: Survey,
  board: Squares,
) -> Bool {
  own.possible == 0
    and not @is_going_back(board)
    and not is_between(board, pending.board, @position)
    and (found.landings & pending.board & ~pending.lifted) == 0
}

// A bump can take back a reply and the move that it answered, which may then not be pending. So
// that move is pending again once the board has settled as it was, and the next scan asks about the
// reply. Returns whether that has happened.
pub fn Referee.make_pending_again(edit self, table: [Move], board: Squares) -> Bool {
  claim identical(self, Referee { ..old self, pending: @pending, asked: @asked })
  claim if (old self).is_wide_awake() { @is_wide_awake() }
  claim if result {
    @has_made_pending_again(old self, table, board)
  } else {
    identical(self, old self)
  }

  answered = @bumped_from(board) else return false

  // If only a reply to the pending move keeps this from being a take-back, that move has to stay.
  if @has_unfinished_question() or @looks_like_take_back(table, board) { return false }

  index = table.find_where(
    move => move.after(@position) == answered.board and move.to == answered.to
  ) else return false
  lifted = answered.board & ~board
  if lifted == 0 or @pending?.move == table[index] { return false }

  // The reply counts as having been asked about, so that only a tap accepts it.
  @pending = Pending { move: table[index], board: answered.board, lifted }
  @asked = @asked.then_about_reply(board, lifted)
  true
}

// Whether any question is open, or may yet be repeated.
fn Referee.has_unfinished_question(self) -> Bool {
  @question is not none or @pending?.question is not none or @ended is not none
}

// Returns the answered move, if a bump may have taken it back with a reply that left this board.
pub fn Referee.bumped_from(self, board: Squares) -> Answered? {
  answered = try @answered_but_taken_back()
  if answered.may_be_bumped and answered.reply_board == board { answered } else { none }
}

// Whether the board shows an answered move that was taken back, or is on the way from there to a
// reply that a bump may have undone.
pub fn Referee.is_retracing(self, board: Squares) -> Bool {
  move = @answered_but_taken_back() else return false
  board == move.board or (move.may_be_bumped and is_between(board, move.board, move.reply_board))
}

// Returns the answered move, if it left this board and still stands.
fn Referee.answered_on(self, board: Squares) -> Answered? {
  answered = try @answered
  if answered.board == board and not answered.is_taken_back { answered } else { none }
}

// Returns the answered move, if it has been taken back since the board last showed the position.
pub fn Referee.answered_but_taken_back(self) -> Answered? {
  if @answered?.is_taken_back == true { @answered } else { none }
}

// Whether the board shows the position, and not just as half of a tap on a new piece.
fn Referee.is_left_in_position(self, board: Squares) -> Bool {
  board == @position
    and @question_after(board) is none
    and (@ended_after(board)?.missing else 0) == 0
}

fn Pending.notice(edit self, board: Squares, recalled: Squares, touched_while: Alertness) {
  @lifted = if board == @board { 0 } else { @lifted | recalled }
  if @question is some(asked) { @question = asked.after(board, touched_while) }
}

fn Pending.is_more_than_a_tap(self, asked: Question, replies: [Move], board: Squares) -> Bool {
  replies.any(reply => {
    reply.can_answer(@board)
      and asked.is_ended_by(reply, @lifted)
      and reply.fits(@board, board, @lifted)
  })
}
