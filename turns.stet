// The four ways in which the game changes. Each begins a turn, and keeps only what's listed here.
//
//                          The turn begins with      It can go back to      Answered  Interrupted
// accept                   nothing                   the last position      if reply  this turn
// accept_pending_move      what's seen of the reply  the last position      this one  none
// take_back                any interrupted question  the move's board       if reply  as it was
// take_back_answered_move  what it had seen before   where it could before  this one  none
//
// "If reply" keeps the answered move only if the move that's accepted or taken back is its reply.
part of referee

// Returns a turn in which nothing has happened, and that remembers nothing of this one.
fn Referee.new_turn(self, position: Squares) -> Referee {
  Referee { position, asked: Asked.nothing(position), allows_take_back: @allows_take_back }
}

// Accepts the move that has left this board.
pub fn Referee.accept(edit self, board: Squares, interrupted: Interrupted? = none) {
  proved require if interrupted is some(turn) {
    @allows_take_back and board != @position and turn.is_sound(@position)
  }

  previous = if @allows_take_back { some(@position) } else { none }

  // A pass or a swap can't be put back, so nor can the move before it.
  kept = if board == @position { none } else { @answered_on(@position) }
  answered = kept.map(move => Answered { ..move, reply_board: board, refilled: @lifted & board })
  self = Referee { ..@new_turn(board), previous, answered, interrupted }
}

// The reply that accepts it becomes the next turn's move, along with any question and tap.
fn Referee.accept_pending_move(edit self, pending: Pending) {
  proved require @may_have(pending)

  self = Referee {
    ..@new_turn(pending.board),
    prompt: if pending.question is not none { @prompt } else { Prompt { kind: :ready } },
    lifted: pending.lifted,
    question: pending.question,
    asked: Asked.about_move(@asked.board, @asked.reply_lifted),
    ended: @ended,
    is_disturbed: @is_repairing(),
    previous: @position,
    answered: Answered {
      board: pending.board,
      to: pending.move.to,
      position: @position,
      lifted: @lifted,
      previous: @previous,
      undone: @undone,
      is_disturbed: @is_disturbed,
    },
  }
}

// The board shows the position before the last move, or the question that this move interrupted.
fn Referee.take_back(edit self, board: Squares) {
  position = @previous else return
  answered = @answered_on(position)
    .map(move => Answered { ..move, may_be_bumped: (move.refilled & @lifted) == 0 })
  self = Referee { ..@new_turn(position), undone: @position, answered, interrupted: @interrupted }
  if @interrupted is some(turn) and turn.asked.board == board { @give_question_back(turn) }
}

// Picks the turn up again, once its move has been taken back. The next scan asks its question, when
// its table is passed again.
fn Referee.give_question_back(edit self, turn: Interrupted) {
  proved require @allows_take_back and turn.is_sound(@position)
  proved require @question is none and @pending is none

  @lifted = turn.asked.lifted
  @asked = Asked { ..turn.asked, movers_board: turn.asked.board }
  if turn.pending != Move {} {
    @pending = Pending {
      move: turn.pending,
      board: turn.pending.after(@position),
      lifted: turn.asked.reply_lifted,
    }
  }

  @glimpse(turn.asked.board)
}

// The next scan asks about the move, once its table is passed again.
fn Referee.take_back_answered_move(edit self, answered: Answered) {
  proved require @answered == answered

  self = Referee {
    ..@new_turn(answered.position),
    lifted: answered.lifted,
    is_disturbed: answered.is_disturbed,
    previous: answered.previous,
    undone: answered.undone,
    answered: Answered { ..answered, is_taken_back: true },
  }
}
