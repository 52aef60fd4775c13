// Remembers the board that was last asked about, so that a repair can lead there, and a question
// can be given back if a bump makes a move and is then put right.
part of referee

// What's remembered of the turn's latest question, even once it has been dropped.
pub data Asked {
  // The board that was last asked about, whether for a move or a reply. It's the position if that
  // has shown since.
  board: Squares,
  // The same, if only questions to the mover are counted. A flag wouldn't do, since questions about
  // replies can leave this board and come back to it.
  movers_board: Squares,
  // The squares that have to count as lifted to ask again, for the mover's moves and for replies.
  lifted: Squares,
  reply_lifted: Squares = 0,
}

// A turn that had a question, and was ended by a move that was accepted unasked. To keep a Board
// small, a pass stands for no pending move, since it's never pending.
pub data Interrupted { asked: Asked, pending: Move }

fn Asked.nothing(position: Squares) -> Asked { Asked.about_move(position, 0) }

fn Asked.about_move(board: Squares, lifted: Squares) -> Asked {
  Asked { board, movers_board: board, lifted }
}

fn Asked.then_about_reply(self, board: Squares, reply_lifted: Squares) -> Asked {
  Asked { ..self, board, reply_lifted }
}

// Whether this is the board that was last asked about, and the mover was asked about it.
fn Asked.is_to_mover_about(self, board: Squares) -> Bool { board == @board == @movers_board }

// Returns what has to be remembered of this turn, if a move is accepted unasked.
fn Referee.interruption(self) -> Interrupted? {
  if @asked.board == @position or not @allows_take_back { return none }
  Interrupted { asked: @asked, pending: @pending?.move else Move {} }
}
