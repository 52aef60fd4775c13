// The types and words that several laws are stated in.
part of proved

// The arguments of one call of `step_with_replies`.
pub data Call { scan: Squares, elapsed: Span, table: List<Move>, replies: List<Move> }

pub data Scan { squares: Squares, elapsed: Span }

// The time until another scan of the same board, and the replies that are given with it.
pub data Wait { elapsed: Span, replies: List<Move> }

// The scans of one tap, while the piece is off and once it's back.
pub data Tap { held: List<Wait>, rested: List<Wait> }

// How many taps a piece has had since it was first lifted, and at what pace.
spec data TapTally {
  count: Int = 1,
  // Whether each lift and each return has lasted the notice time, with no bounce.
  is_clean: Bool = true,
  // Whether it has rested for half a second before each later lift.
  has_rested: Bool = true,
}

spec fn TapTally.after(self, before: Board, scan: Scan, square: Squares) -> TapTally {
  if ((scan.squares ^ before.scan()) & square) == 0 { return self }
  is_lift = (scan.squares & square) == 0
  TapTally {
    count: if is_lift { @count + 1 } else { @count },
    is_clean: @is_clean and before.has_noticed(),
    has_rested: @has_rested and (not is_lift or before.still_for() + scan.elapsed >= 500ms),
  }
}

spec fn TapTally.are_no_wobble(self) -> Bool { @is_clean and (@count <= 2 or @has_rested) }

// Whether some piece stands on a square that the position leaves empty.
spec fn has_landing(position: Squares, scan: Squares) -> Bool { (scan & ~position) != 0 }

// A question stays up while a piece is lifted to answer it, so some laws leave that time out.
spec fn may_be_tapping(board: Board, scan: Squares) -> Bool {
  board.asked_about() is some(asked)
    and (asked ^ scan).is_power_of_two()
    and ((asked ^ scan) & asked) != 0
}

spec fn lacks_blinking_piece(board: Board, scan: Squares) -> Bool {
  board.asked_about() is some(asked)
    and (scan ^ asked).is_power_of_two()
    and ((scan ^ asked) & board.taps()) != 0
}

spec fn is_answer(board: Board, scan: Squares) -> Bool {
  board.asked_about() == scan and board.answering_tap() != 0
}

// Whether the scan is either half of a tap on a reply that's being asked about.
spec fn is_tapping_reply(board: Board, scan: Squares) -> Bool {
  asked = board.reply_asked_about() else return false
  is_reply_answer(board, scan)
    or ((asked ^ scan).is_power_of_two() and ((asked ^ scan) & board.reply_taps()) != 0)
}

spec fn is_reply_answer(board: Board, scan: Squares) -> Bool {
  board.reply_asked_about() == scan and board.reply_answering_tap() != 0
}

// Whether a move is pending, and has replies that aren't ignored.
spec fn has_replies(board: Board, replies: [Move]) -> Bool {
  board.pending_board() is some(start) and replies.any(reply => reply.can_answer(start))
}

spec fn follows_replies(board: Board, table: [Move], replies: [Move]) -> Bool {
  has_replies(board, replies) and board.pending() is some(move) and table.has(move)
}

spec fn is_stage_of_reply(board: Board, scan: Squares, replies: [Move]) -> Bool {
  board.pending_board() is some(start)
    and replies.any(reply => reply.can_answer(start) and reply.explains(start, scan))
}

spec fn is_like_reply(board: Board, scan: Squares, table: [Move], replies: [Move]) -> Bool {
  follows_replies(board, table, replies) and is_stage_of_reply(board, scan, replies)
}

// Whether the scan is the position before the last move, or the board that was being asked about
// when that move was accepted unasked.
spec fn is_earlier_board(board: Board, scan: Squares) -> Bool {
  board.previous() is some(previous) and (scan == previous or board.interrupted() == scan)
}

// Whether the scan is on the way to either of those, or from one to a move that was taken back.
spec fn may_be_going_back(board: Board, scan: Squares) -> Bool {
  (board.previous() is some(home) and is_between(scan, board.position(), home))
    or (board.undone() is some(home) and scan != home and is_between(scan, board.position(), home))
    or (board.interrupted() is some(asked)
      and board.undone() != scan
      and is_between(scan, asked, board.undone() else board.position()))
}

// Whether the move's piece could have captured instead, by landing on a square that has been seen
// empty. It may then have pushed the captured piece to where the move ends.
spec fn may_be_pushed(board: Board, scan: Squares, table: [Move], move: Move) -> Bool {
  seen_empty = board.seen_empty(scan)
  table.any(
    other => (other.from & move.from) != 0 and (other.to & other.captured & seen_empty) != 0
  )
}

// Whether the scan is a plain move on a board that's in order, and can't be part of putting a bump
// right, or a capture that has pushed a piece. A move that's pending or was answered has had its
// question already, and so has one that a waking tap has lifted.
spec fn is_plain(board: Board, scan: Squares, table: [Move], replies: [Move]) -> Bool {
  has_landing(board.position(), scan)
    and board.asked_about() != scan
    and not lacks_blinking_piece(board, scan)
    and not (has_replies(board, replies) and board.pending_board() == scan)
    and not board.is_retracing(scan)
    and not board.is_slow_waking_tap(scan)
    and not board.is_disturbed()
    and not may_be_going_back(board, scan)
    and table.count(move => move.explains(board.position(), scan)) == 1
    and table.any(
      move => board.would_fit(move, scan) and not may_be_pushed(board, scan, table, move)
    )
}

// Whether the game has changed to something that the board doesn't show, because a reply has been
// made or put back.
spec fn is_by_reply(before: Board, event: Event?, after: Board) -> Bool {
  changes_game(event) and after.position() != after.scan() and not gives_back(before, event, after)
}

// Whether it has done so by going back to the turn that was asking about this board.
spec fn gives_back(before: Board, event: Event?, after: Board) -> Bool {
  event == :taken_back
    and before.interrupted() == after.scan()
    and after.scan() != before.position()
}

// Whether a scan has left a dozing board as it was.
spec fn has_dozed_on(before: Board, board: Board) -> Bool {
  board.has_same_play(before)
    and board.scan() == before.scan()
    and board.touched_while(board.scan()) == before.touched_while(board.scan())
    and board.is_dozing()
}

spec fn evidence(board: Board, scan: Squares) -> Evidence {
  Evidence { position: board.position(), board: scan, lifted: board.lifted_for(scan) }
}

spec fn shows_position(board: Board) -> Bool {
  board.scan() == board.position() and board.has_noticed()
}

spec fn is_asked(board: Board) -> Bool {
  board.asked_about() == board.scan() and board.has_settled()
}

// Whether the board has settled as it was before a bump took back a reply and the move that it
// answered, and that move has become pending again.
spec fn is_pending_again(before: Board, board: Board) -> Bool {
  board.has_settled()
    and board.pending() != before.pending()
    and board.pending() is not none
    and board.last_asked() == board.scan()
    and board.pending_board() == before.bumped_from(board.scan())
}

spec fn may_give_back(board: Board, scan: Squares) -> Bool {
  board.previous() is not none and board.interrupted() == scan and scan != board.position()
}
