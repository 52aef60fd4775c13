// Gives a question back, if a bump makes a move while it's being asked and is then put right.
part of referee

// A turn that had a question, and was ended by a move that was accepted unasked.
pub data Interrupted {
  // The board that was last asked about, and the mover's evidence at the time.
  board: Squares,
  lifted: Squares,
  // The pending move, and the evidence for its replies. To keep a Board small, a pass stands for
  // none, since it's never pending.
  pending: Move = Move {},
  reply_lifted: Squares = 0,
}

// Returns the board that was last asked about, whether that was for a move or a reply. It's the
// position if that has shown since.
pub fn Referee.last_asked(self) -> Squares { @pending?.home() else @asked }

// Returns what has to be remembered of this turn, if a move is accepted unasked.
fn Referee.interruption(self) -> Interrupted? {
  board = @last_asked()
  if board == @position or not @allows_take_back { return none }
  pending = @pending else return Interrupted { board, lifted: @asked_on }
  Interrupted {
    board,
    lifted: @asked_on,
    pending: pending.move,
    reply_lifted: pending.home_lifted(),
  }
}

// Picks the turn up again, once its move has been taken back. The next scan asks its question, when
// its table is passed again.
fn Referee.carry_on(edit self, turn: Interrupted) {
  proved require @allows_take_back and turn.is_sound(@position) and @question is none

  @lifted = turn.lifted
  @asked = turn.board
  @asked_on = turn.lifted
  if turn.pending != Move {} {
    pending = Pending {
      move: turn.pending,
      board: turn.pending.after(@position),
      lifted: turn.reply_lifted,
    }

    @pending = if pending.board == turn.board { pending } else { pending.leading_to(turn.board) }
  }

  @glimpse(turn.board)
}
