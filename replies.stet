// Lets the opponent's reply answer a question about a move.
part of referee

// A move that has been asked about, and that a reply would accept.
pub data Pending {
  move: Move,
  // The board that the move leaves.
  board: Squares,
}

// A reply is only answer enough if it can be taken back. Nor can it say whether a piece was pushed.
fn Referee.pending_for(self, table: [Move], move: Move) -> Pending? {
  if not @allows_take_back or could_capture_on(table, move, @lifted & ~move.to) { return none }
  Pending { move, board: move.after(@position) }
}
