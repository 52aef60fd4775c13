// Lets the opponent's reply answer a question about a move.
part of referee

// A move that has been asked about, and that a reply would accept.
pub data Pending {
  move: Move,
  // The board that the move leaves.
  board: Squares,
  // That board's squares that have been seen empty since it last showed.
  lifted: Squares = 0,
  phase: Phase = :waiting,
}

// The mover's `is_disturbed` lasts until the board shows the position, but a repair is over sooner.
pub type Phase = waiting | repairing

// A reply is only answer enough if it can be taken back. Nor can it say whether a piece was pushed.
fn Referee.pending_for(self, table: [Move], move: Move) -> Pending? {
  if not @allows_take_back or could_capture_on(table, move, @lifted & ~move.to) { return none }
  Pending { move, board: move.after(@position) }
}

// Looks at a board as `look` does, but also follows the replies to a pending move.
pub fn Referee.follow(
  edit self,
  table: [Move],
  replies: [Move],
  board: Squares,
  is_settled: Bool,
) -> Event? {
  if edit @pending is some(pending) { pending.notice(board) }
  answerable = @answerable(replies)
  if answerable is some(pending)
      and table.find(pending.move) is some(index)
      and not @is_for_mover(table, board, is_settled) {
    is_answered = @look_for_reply(table, replies, pending, board, is_settled)
    return if is_answered { :accepted(index) } else { none }
  }

  event = @look(table, board, is_settled, needs_answer: answerable?.board == board)

  // The replies may only begin to arrive in the middle of a repair.
  if edit @pending is some(pending) {
    pending.phase = if @prompt.kind == :repair { :repairing } else { :waiting }
  }

  event
}

// Returns the pending move, unless it has no replies to follow.
fn Referee.answerable(self, replies: [Move]) -> Pending? {
  pending = try @pending
  if replies.any(reply => reply.can_answer(pending.board)) { pending } else { none }
}

fn Pending.notice(edit self, board: Squares) {
  if board == @board {
    @lifted = 0
    @phase = :waiting
  }
}

// Whether the board is the position, a tap, a finished move or a take-back. Replies change none of
// those.
fn Referee.is_for_mover(self, table: [Move], board: Squares, is_settled: Bool) -> Bool {
  if board == @position or @question_after(board) is not none { return true }
  if not is_settled { return false }
  lifted = @lifted_for(board)
  table.any(move => move.fits(@position, board, lifted))
    or (@is_way_back(board) and not table.any(move => move.explains(@position, board)))
}

// Returns whether the pending move was accepted.
fn Referee.look_for_reply(
  edit self,
  table: [Move],
  replies: [Move],
  take pending: Pending,
  board: Squares,
  is_settled: Bool,
) -> Bool {
  @question = none
  @ended = @ended_after(board)
  own = survey(table, Evidence { position: @position, board, lifted: @lifted_for(board) })
  found =
    survey_replies(replies, Evidence { position: pending.board, board, lifted: pending.lifted })
  if is_settled and found.fitting > 0 and @is_certain_reply(pending, own, board) {
    @answer(pending)
    return true
  }

  if is_settled and own.possible == 0 and found.possible == 0 {
    @is_disturbed = true
    pending.phase = :repairing
  }

  if pending.phase == :repairing {
    @prompt = repair_prompt(board, pending.board)
  } else if own.possible > 0 {
    @prompt = moving_prompt(own)
  } else if found.possible > 0 {
    @prompt = moving_prompt(found)
  }

  @pending = pending
  false
}

// Whether a board that fits a reply can't be the mover's pause, or the undoing of a bump. The
// pending move may be such a bump itself.
fn Referee.is_certain_reply(self, pending: Pending, own: Survey, board: Squares) -> Bool {
  own.possible == 0
    and not @is_going_back(board)
    and not is_between(board, pending.board, @position)
}

// Accepts the pending move. The next turn begins with what has been seen of the reply.
fn Referee.answer(edit self, pending: Pending) {
  self = Referee {
    position: pending.board,
    lifted: pending.lifted,
    is_disturbed: pending.phase == :repairing,
    allows_take_back: @allows_take_back,
    previous: @position,
  }
}
